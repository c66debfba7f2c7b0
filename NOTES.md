# Notes

## Open questions about the spec
- Should a setting from `c` be worked out again if you change a mark before you confirm it? You said
  earlier that a setting you haven't confirmed just leaves on what the marks rule out, so that's
  what it does, even after a tie that unsettles outlets. Esc, or `c` again, gives a fresh one.

## Rules that must always hold
1. An outlet is given a breaker only when that breaker, and no other, fits all my answers there.
2. If my answers contradict each other, I'm shown them and asked to retest. No answer is ever
   erased, and none stops counting unless I say so.
3. An answer is recorded against the breakers that I confirmed were off when I gave it.
4. No trip is wasted: every stop on a walk tells me something, and if I follow the proposals, the
   house takes as few rounds as its panel allows.
5. My work survives quitting, and a crash loses only the last moment's keys. A house's file that the
   program can't read, or that something else has changed, is left alone.
6. Nothing on the screen or on paper tells me that wiring is safe to touch.
7. Pressing a key twice never confirms a setting of the panel that the first press brought up.
8. The card never says "no outlet found" beside a breaker that an assigned or unsettled outlet fits.
9. A printout that I've changed is replaced only when I say so.
10. I can never confirm a setting that switches off an empty slot or a breaker that stays on, or
    splits a pair.
11. Describing the panel changes no round or answer, so undoing a mark brings back the earlier
    findings.
12. Following the proposals always ends. From the start, it takes no more rounds than a plain panel
    of just the breakers that can be switched.
13. `o` never proposes switching off any breaker but the one that the outlet is mapped to.
14. Unless I've flipped a breaker, its walk never sends me to an outlet that isn't mapped to that
    breaker.
15. With true answers, and every pair marked, however late, no outlet is given a wrong breaker,
    whichever way its pair stood in a round that split it.
16. The count at the panel is the number of stops on the walk.
17. Once the house is mapped, true answers and unfinished rounds never make `c` take more rounds
    than it would have straight after mapping.

## Other rules
- A panel is numbered from 1 to at most 99, and each outlet is taken to be on just one breaker. The
  sketch's "Panel of 12 breakers" gives the highest number, whatever the marks.
- An empty slot fits no outlet, and can't have another mark or a label. The mark or label that
  comes second is refused, and so is marking the last breaker as empty.
- A number can be tied to the one below it, which is two higher, if that's on the panel and is
  neither empty nor tied. `t` on either half unties them.
- A pair is one breaker. Findings and the legend call it "5+7", and the map shows 5. In a list it
  comes at its lower number, and never inside a range: "1-4, 5+7, 6, 8".
- In a round that lists just one of a pair's numbers as off, either answer fits the pair, at any
  outlet. Both lit and dark at one outlet in one round still needs a retest.
- If a tie leaves outlets unsettled that were mapped, it says how many, and that `2` goes on
  testing. If breakers that stay on keep them all unsettled, it says to clear that mark first.
- A breaker that stays on fits outlets as any other does. On a pair, `k` marks or clears both
  halves. Tying spreads the mark to both, and untying leaves it on both.
- Each number has its own old label, and a blank one removes it.
- The sheet is 199 cells square, with two floors below the ground floor and five above.
- Rooms are rectangles that may share walls. For an L, draw two and join them with doors.
- Outlets, stairs and the panel stand on a room's floor, so an outdoor outlet needs a "room" too.
- Testing opens only when the figure can walk from the panel to every outlet.
- Outlets get letters in the order they're sketched, and a letter is never used again.
- An outlet that's moved keeps its answers, even in another room.
- An outlet can't be erased while it has answers that count. Once they're set aside it can, and they
  then stay in the file, though nothing shows them.
- Erasing a room leaves what stood in it, and removes doors that no longer have a wall.
- The panel's size can be changed at any time, unless that would cut off a number with a mark or a
  label, or leave only empty slots. Added numbers count as on in the earlier rounds, and an outlet
  that only a removed one fitted needs a retest.
- A setting that she goes back to, or has changed or asked for and not yet confirmed, leaves on
  whatever is by then removed, empty, staying on or half of a split pair. Any other proposal is
  worked out again. So is one from `o`, for the same outlet, and it's dropped if `o` would refuse.
- At the panel, Space flips both halves of a pair, and refuses on an empty slot or a breaker that
  stays on. The list to switch off names both halves.
- Setting or clearing a mark ends any walk, and testing reopens at the panel with what suits the
  marks as she has left them. That's an ordinary round if an outlet can be settled. Otherwise, if a
  double-check was under way, it's what `c` would offer, or after `o`, what `o` would offer at the
  walk's next stop. A label, or a mark that's refused, doesn't end the walk.
- That offer follows any later marks, until she confirms it, flips a breaker, drops it or asks for
  another. If there's nothing to offer, `2` shows the plan, and that double-check is over.
- The fewest trips come before the shortest walks. An outlet leaves the walk once it's settled, so
  the early walks are as long as each other, and the last ones are shorter.
- An outlet needs both a lit and a dark answer to be assigned, so a broken one, or one on another
  panel, gets no breaker. For a few sizes of panel, such as 16 or 32, this costs one more round.
- The double-check is optional. The directory says how many outlets have had it.
- `c` goes back to a round from an earlier plan only if that saves a trip. If its proposal is the
  round that she left unfinished, `m` resumes it.
- `o` switches off both halves of a pair, and refuses if the breaker stays on. Otherwise it's like
  `c`: it can be had before the house is mapped, it ends any walk, and Esc drops it.
- `o` skips an outlet where the answer could tell her nothing, and refuses if no stop is left.
- A flip makes the round from `o` an ordinary double-check, even if it's flipped back. A flip that's
  refused doesn't.
- If the last round came from `o` and has stops left, `b` resumes its short walk, and so does `o` at
  any outlet that's mapped to that breaker, even in a later sitting. `b` keeps to that breaker's
  outlets even if a mark has changed the setting.
- Testing ends when no allowed setting could tell her more, and so does the double-check. If that
  leaves outlets unsettled, the plan opens at the first of them, unless one needs a retest. Their
  finding is "Could be 4, which stays on." or "Could be 1, 4, which stay on."
- The plan always says how many outlets are unsettled because of breakers that stay on, if any are.
  It never calls them mapped, or an unfinished double-check done.
- Only the owner sets answers aside. They stay in the record and on show.
- Any outlet can be answered during a walk, even a settled one. The same answer twice running in a
  round is kept once, and the opposite answer is a contradiction until it's taken back.
- Only an answer from the current round can be taken back. A retest sets aside all of an outlet's.
- Only `m` confirms the panel, whether the round is new, resumed, a retest or a double-check. Enter
  there changes nothing, and says to set the breakers and then press `m`.
- Each sitting's testing begins at the panel, since the breakers may have been switched meanwhile.
- The walk is short but not always the shortest. A flight of stairs counts as 12 paces.
- On the walk and the plan, an outlet's room, letter and note are shown whole, unless they come to
  more than 60 columns. No name pushes the finding, the question about the lamp or the keys out of
  sight, so the name after "Next:" is cut short if the outlet underfoot needs its rows.
- A long list of candidates or answers is cut short in the sidebar, and `r` shows all of it.
- If a breaker fits any unsettled outlets, going by their answers that count, its entry on the card
  has a line such as "Maybe: 2 unsettled outlets". An outlet with no such answers fits every
  breaker, and one that needs a retest fits none. Only an entry with no assigned outlet and no such
  line says "no outlet found".
- On the card, an empty slot says just "Empty slot". A pair's outlets, "Maybe" or "no outlet found"
  go beside its lower number, and the higher says "Tied to 5". Then come "Stays on" and "Old label:
  Kitchen", beside each number that has them.
- A change is saved within about a fifth of a second. If saving fails, the screen says so and it's
  tried again. If it still fails on quitting, the exit code is 1, and the work is printed as one
  line of JSON. Copied into a new file, that opens as the house. It goes to no second file, so it's
  lost if the terminal is closed instead.
- Quitting after any change looks at the file again. If it has been deleted, it's saved again, and
  if something else has changed it, the work is printed.
- `p` asks "Replace panel-directory.txt?" if that file is there, and either can't be read or differs
  at all from the page, even if only the house has changed. Quitting at the question keeps the file.
  If it's the house's own file, `p` refuses without asking. A house with no file yet is saved first.
