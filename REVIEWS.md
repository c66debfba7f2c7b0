# Reviews

## 2027-01-09, at 019ddc9

Two bugs, of which the first can cost a trip. Neither loses data or gives an outlet a wrong breaker.

Every case starts from examples/cottage.json, with outlets A to P on breakers 3, 3, 7, 3, 1, 2, 4,
1, 7, 9, 9, 7, 6, 10, 10 and 12. To map it is to follow the proposals until they end.

### Bug 1: after two marks that interrupt a double-check, the proposal isn't fresh

**Input.** Mark 4 as staying on, and map the cottage, which leaves G unsettled. Press `c` and `m`.
On screen 5, mark 11 as empty, and then clear the mark on 4. Press `2`.

**Right answer.** "Round 6", "Switch OFF 4" and one outlet to visit, which is what the same two
changes give in the other order. NOTES.md says that testing reopens "with a fresh proposal", which
is a double-check only if "no outlet can still be settled", and G now can be. Its exception for a
setting that she asked for and hasn't yet confirmed doesn't fit, since she confirmed hers, and has
never seen this one.

**What it did.** "Round 6, a double-check", "Switch OFF 1, 6, 7, 9, 10" and 15 outlets to visit.
Breaker 4 is on in that round, so it can't settle G.

Two more inputs:
- Map the plain cottage, and do one round of `c`. Press `c` and `m` again. Mark 11 as empty, then 4
  and 7 as staying on, and press `2`. It says "Switch every breaker on", with 3 stops, and the
  double-check then needs another trip. Pressing `c` in its place gives "Switch OFF 5, 8, 10", which
  finishes it in one.
- In the first input, in place of the two changes, press `k` twice on 4, which leaves the panel as
  it was. The double-check should reopen, since no outlet can be settled. `2` shows the plan.

### Bug 2: a resumed double-check promises more visits than its walk has

**Input.** Do the first three rounds. Press `o` at G, flip 2, and press `m`. Answer the first three
stops, H, G and F, which leaves "7 stops left". Quit, open it again, and press `2` and `b`.

**Right answer.** "Then visit 7 outlets", since that's the walk that `m` resumes.

**What it did.** "Round 4, a double-check. Then visit 9 outlets." After `m` it says "Round 4: 7
stops left". The closing note on the ticket for `o` suspected this, but hadn't run it.

### For the owner to decide

Each of these is a gap that README.md or NOTES.md names, or is close to one. I saw them all.

1. **`o` often won't do what the ticket wanted,** which was to see the lamp go dark with only its
   breaker off. After one round of `c`, it refuses at A, J and E, though none of their breakers has
   been off alone, and E isn't even double-checked. It can also accept, and then skip the outlet
   that you're at: answer only J in its check, do another round, and `o` at J visits only K. This is
   the open question in NOTES.md.
2. **A pair that's marked late can leave a wrong card, with no warning.** Say that 9 and 11 really
   share a handle, and you map the cottage without noticing, giving true answers. J and K get
   "Breaker 7". Tying 9+11 afterwards changes nothing: all 16 are mapped, and the pair has "no
   outlet found". Should a tie warn that earlier rounds split the pair?
3. **"No outlet found" can stand beside the real breaker of an outlet that needs a retest.** With
   5+7 as the pair above, C, I and L need a retest, and the card has "no outlet found" at 5. The
   page lists them under TO RETEST, but the card itself doesn't say so.
4. **Closing the terminal while NOT SAVED is showing loses that work.** An added newline in the file
   was enough to stop the saving, and a round's 16 answers were then lost.
5. **`b` can offer a round with no stops,** and `m` records it. Press `o` and `m` at J, tie 9+11,
   and press `2` and `b`. It says "Switch every breaker on" and "Then visit 0 outlets".
6. **Neighbors run together on the plan too,** and not just on paper. Outlets on 1 and 10, side by
   side, read "110", with only their colors to part them.

### Tried, with nothing else found

All of it was in the built program, through a terminal.
- Mapping, `o` at every outlet, a slip and its retest, twenty contrary answers and taking them back,
  and quitting in the middle of a round.
- Marks during the walks of `c` and `o`, and erasing and shrinking the panel during an ordinary one.
- A file that's linked, cut short, empty, replaced while in use, open twice, edited by hand or saved
  by the program from before the Panel screen. A missing folder, a hangup, Ctrl-C in a dialog, the
  page piped back in, and a printout with additions.
- Labels that are wide, joined, right to left, pasted, very long or "no outlet found".
- 400 runs of 600 random keys at three screen sizes. None panicked, and every file opened again.
- 288 outlets on 99 breakers, at about 7 ms a key, and test/large.py, which fills the sheet.
