# Notes

## Rules that must always hold
1. An outlet is given a breaker only when that breaker, and no other, fits all my answers there. So
   with true answers, and every pair marked, however late, no outlet is given a wrong breaker,
   whichever way its pair stood in a round that split it.
2. If my answers contradict each other, I'm shown them and asked to retest. No answer is ever
   erased, and none stops counting unless I say so. Those that I set aside stay on show.
3. An answer is recorded against the breakers that I confirmed were off when I gave it.
4. No trip is wasted. Following the proposals always ends, and from the start it takes as few rounds
   as a plain panel of just the breakers that can be switched allows. Once the house is mapped, true
   answers and unfinished rounds don't make `c` take more rounds than it would have straight after
   mapping. The one exception is in README.md's limits: more answers on the walk that settles the
   last outlet, if that's a double-check or already had an answer at an outlet that wasn't a stop.
5. Every stop on a walk tells me something, and the count at the panel is the number of stops.
6. Nothing on the screen or on paper tells me that wiring is safe to touch.
7. Pressing a key twice never confirms a setting of the panel that the first press brought up.
8. I can never confirm a setting that switches off an empty slot or a breaker that stays on, or
   splits a pair.
9. Describing the panel changes no round or answer, so undoing a mark brings back the earlier
   findings.
10. `o` never proposes switching off any breaker but the one that the outlet is mapped to. Unless
    I've flipped a breaker, its walk goes only to outlets that are mapped to that one.
11. The card never says "no outlet found" beside a breaker that an assigned or unsettled outlet
    fits.
12. My work survives quitting, and a crash loses only the last moment's keys. A house's file that
    the program can't read, or that something else has changed, is left alone.
13. A printout that I've changed is replaced only when I say so.

## Other rules

### The sketch
- The sheet is 199 cells square, with two floors below the ground floor and five above.
- Rooms are named rectangles with some floor, which may share walls but not overlap. For an L, draw
  two and join them with doors. A door is on a wall, and no stairs go up from the top floor.
- Outlets, stairs and the panel each stand on their own cell of a room's floor, so an outdoor outlet
  needs a "room" too.
- Outlets get letters in the order they're sketched, and a letter is never used again. A new outlet
  has no answers, and one that's moved keeps its own, even in another room.
- An outlet can't be erased while it has answers that count. Once they're set aside it can, and they
  then stay in the file, though nothing shows them.
- Erasing a room leaves what stood in it, and removes doors that no longer have a wall.
- Testing opens only when the figure can walk from the panel to every outlet.

### The panel
- A panel is numbered from 1 to its size, which is at most 99. Each outlet is taken to be on just
  one breaker.
- The size can be changed at any time, unless that would cut off a number with a mark or a label, or
  leave only empty slots. Added numbers count as on in the earlier rounds, and an outlet that only a
  removed one fitted needs a retest.
- An empty slot fits no outlet, and can't have another mark or a label. The mark or label that
  comes second is refused, and so is marking the last breaker as empty.
- A number can be tied to the one below it, which is two higher, if that's on the panel and is
  neither empty nor tied. `t` on either half unties them.
- A pair is one breaker. Findings and the legend call it "5+7", and the map shows 5. In a list it
  comes at its lower number, and never inside a range: "1-4, 5+7, 6, 8". A setting names both
  halves.
- In a round that lists just one of a pair's numbers as off, either answer fits the pair, at any
  outlet. Both lit and dark at one outlet in one round still needs a retest.
- If a tie leaves outlets unsettled that were mapped, it says how many, and that `2` goes on
  testing. If breakers that stay on keep them all unsettled, it says to clear that mark first.
- On a pair, `k` marks or clears both halves. Tying spreads "stays on" to both, and untying leaves
  it on both.
- Each number has its own old label, and a blank one removes it.

### Proposals
- Each time the program is started, testing begins at the panel, since the breakers may have been
  switched meanwhile.
- Only `m` confirms a setting. If that's the round that I left unfinished, it's resumed. Enter
  changes nothing, and says to set the breakers and then press `m`.
- Space flips both halves of a pair, and refuses on an empty slot or a breaker that stays on.
- Until I confirm it, a setting from `c` or `b`, or one in which I've flipped a breaker, is just
  trimmed by later changes: it leaves on whatever is by then removed, empty, staying on or half of a
  split pair. Any other proposal is worked out again when testing reopens. One from `o` is worked
  out for the same outlet, and is dropped if `o` would refuse.
- Setting or clearing a mark ends any walk, though a label or a refused mark doesn't. Testing
  reopens with an ordinary round if an outlet can be settled. Otherwise, if a double-check was under
  way, it has what `c` would offer, or after `o`, what `o` would offer at the walk's next stop.
- That offer follows any later marks, until I confirm it, flip a breaker, drop it or ask for
  another. If there's nothing to offer, `2` shows the plan, and that double-check is over.
- The fewest trips come before the shortest walks. An outlet leaves the walk once it's settled, so
  the early walks are as long as each other, and the last ones are shorter.
- Testing ends when no allowed setting could tell me more, and so does the double-check. The plan
  then opens at the first outlet that needs a retest, or else at the first that's unsettled.

### Double-checks
- `c` and `o` can be had before the house is mapped. They end any walk, and Esc drops their setting.
- `c` goes back to a round from an earlier plan only if that saves a trip.
- `o` switches off both halves of a pair. It refuses if the breaker stays on, or if its walk would
  have no stops.
- A flip makes the round from `o` an ordinary double-check, even if it's flipped back. A flip that's
  refused doesn't.
- If the last round came from `o` and has stops left, `b` resumes its short walk, and so does `o` at
  any outlet that's mapped to that breaker, even after quitting. `b` keeps to that breaker's outlets
  even if a mark has changed the setting.

### Walks and answers
- A mapped outlet is a stop only in a double-check, and one that needs a retest never is.
- The walk is short but not always the shortest. A flight of stairs counts as 12 paces.
- Any outlet can be answered during a walk, even a settled one. The same answer twice running in a
  round is kept once, and the opposite answer is a contradiction until it's taken back.
- `u` sets aside the last answer that counts at the outlet underfoot, but only if it's from the
  current round. A retest sets aside all of an outlet's, and `r` still shows them afterward.
- An outlet needs both a lit and a dark answer to be assigned, so a broken one, or one on another
  panel, gets no breaker. For a few sizes of panel, such as 16 or 32, this costs one more round.

### The screen and the card
- On the walk and the plan, an outlet's room, letter and note are shown whole, unless they come to
  more than 60 columns. No name pushes the finding, the question about the lamp or the keys out of
  sight, so the name after "Next:" is cut short if the outlet underfoot needs its rows.
- A long list of candidates or answers is cut short in the sidebar, and `r` shows all of it.
- If breakers that stay on keep an outlet unsettled, its finding is "Could be 4, which stays on." or
  "Could be 1, 4, which stay on." The plan always says how many such outlets there are, if any. It
  never calls them mapped, or an unfinished double-check done.
- The directory says how many outlets have been double-checked.
- If a breaker fits any unsettled outlets, going by their answers that count, its entry on the card
  has a line such as "Maybe: 2 unsettled outlets". An outlet with no such answers fits every
  breaker, and one that needs a retest fits none. Only an entry with no assigned outlet and no such
  line says "no outlet found".
- On the card, an empty slot says just "Empty slot". A pair's outlets, "Maybe" or "no outlet found"
  go beside its lower number, and the higher says "Tied to 5". Then come "Stays on" and "Old label:
  Kitchen", beside each number that has them.

### Files
- A file is refused if a number is out of range, if two things share a cell, or if its rooms, doors,
  stairs, marks or labels break the rules above. So is one whose answers are out of order, or belong
  to a round that it doesn't have, or to a missing outlet, unless that was erased and they're all
  set aside.
- A change is saved within about a fifth of a second. If saving fails, the screen says NOT SAVED and
  it's tried again. If it still fails on quitting, the exit code is 1, and the work is printed as
  one line of JSON. Copied into a new file, that opens as the house.
- Quitting after any change looks at the file again. If it has been deleted, it's saved again, and
  if something else has changed it, the work is printed.
- `p` asks even if the printout differs only because the house has changed, and quitting at that
  question keeps the file. If it's the house's own file, `p` refuses without asking. A house with no
  file yet is saved first.
