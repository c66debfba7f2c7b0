# Notes

## Open questions about the spec
- **Can every answer shorten the next walk?** Not without extra trips to the panel. One answer can
  at best halve an outlet's candidates, so with 20 breakers an outlet takes four or five visits.
  The program puts the fewest trips first, and drops an outlet from the walk as soon as it's
  settled. So the early walks are as long as each other, and the last ones are shorter.
- **Is one fitting breaker enough to assign an outlet?** The spec says "only when", and the program
  asks for more: the lamp must have been both lit and dark there. Otherwise a broken outlet, or one
  on another panel, would be given a breaker that doesn't control it. For a few sizes of panel, such
  as 16 or 32, this costs one more round.
- **What becomes of contradictory answers after a retest?** If they still counted, no breaker could
  ever fit. So the owner, and only she, can set them aside. They stay in the record and on show.
- **Should the double-check be compulsory?** The fewest rounds leave no answer to spare, so a wrong
  answer usually gives a wrong breaker and not a contradiction. Catching it costs one to three more
  trips, so it's offered and not required. The directory says how many outlets have had it.
- **What about breakers that are tied together, or have to stay on?** She can flip them to match,
  but that isn't remembered. An outlet on one is never assigned, and testing goes on proposing a
  setting that she can't make. She could be allowed to mark such breakers.
- **Should work that can't be saved go to a second file?** It's printed on quitting, so it's lost if
  the terminal is closed instead. A second file would need leave to write in the house's folder.

## Rules that must always hold
1. An outlet is given a breaker only when that breaker, and no other, fits all my answers there.
2. If my answers contradict each other, I'm shown them and asked to retest. No answer is ever
   erased, and none stops counting unless I say so.
3. An answer is recorded against the breakers that I confirmed were off when I gave it.
4. No trip is wasted: every stop on a walk tells me something, and if I follow the proposals, the
   house takes as few rounds as its panel allows.
5. My work survives quitting, and a crash loses only the last moment's keys. A house's file that the
   program can't read, or that something else has changed, is left alone.
6. Nothing on the screen or on paper tells me that wiring is safe to touch.
7. Pressing a key twice never confirms a setting of the panel that the first press brought up.
8. The card never says "no outlet found" beside a breaker that an assigned or unsettled outlet fits.
9. A printout that I've changed is replaced only when I say so.

## Other rules
- A panel has breakers numbered from 1 to at most 99, and each outlet is taken to be on just one.
- The sheet is 199 cells square, with two floors below the ground floor and five above.
- Rooms are rectangles that may share walls. For an L, draw two and join them with doors.
- Outlets, stairs and the panel stand on a room's floor, so an outdoor outlet needs a "room" too.
- Testing opens only when the figure can walk from the panel to every outlet.
- Outlets get letters in the order they're sketched, and a letter is never used again.
- An outlet that's moved keeps its answers, even in another room.
- An outlet can't be erased while it has answers that count. Once they're set aside it can, and they
  then stay in the file, though nothing shows them.
- Erasing a room leaves what stood in it, and removes doors that no longer have a wall.
- The number of breakers can be changed at any time. Added ones count as on in the earlier rounds,
  and an outlet that only a removed one fitted needs a retest. A setting that she hasn't confirmed
  yet loses the removed ones.
- Any outlet can be answered during a walk, even a settled one. The same answer twice running in a
  round is kept once, and the opposite answer is a contradiction until it's taken back.
- Only an answer from the current round can be taken back. A retest sets aside all of an outlet's.
- Only `m` confirms the panel, whether the round is new, resumed, a retest or a double-check. Enter
  there changes nothing, and says to set the breakers and then press `m`.
- Each sitting's testing begins at the panel, since the breakers may have been switched meanwhile.
- The walk is short but not always the shortest. A flight of stairs counts as 12 paces.
- A long list of candidates or answers is cut short in the sidebar, and `r` shows all of it. On a
  floor with many circuits the legend is cut short too, but the map and the directory have them all.
- A breaker's entry on the card ends with a line such as "Maybe: 2 unsettled outlets" if it fits any,
  going by their answers that count. An outlet with no such answers fits every breaker, and one that
  needs a retest fits none. An entry with no assigned outlet and no such line is "no outlet found".
- A change is saved within about a fifth of a second. If saving fails, the screen says so and it's
  tried again. If it still fails on quitting, the exit code is 1, and the work is printed as one
  line of JSON. Copied into a new file, that opens as the house.
- Quitting after any change looks at the file again. If it has been deleted, it's saved again, and
  if something else has changed it, the work is printed.
- `p` asks "Replace panel-directory.txt?" if that file is there, and either can't be read or differs
  at all from the page, even if only the house has changed. Quitting at the question keeps the file.
  If it's the house's own file, `p` refuses without asking. A house with no file yet is saved first.
