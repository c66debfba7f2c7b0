# Reviews

Bugs 1 to 3 below have since been fixed, as have gap 7 and the late tie in gaps 2 and 3. The owner
has settled gap 1: `o` stays as built.

## 2027-01-09, at 019ddc9

Two bugs, of which the first can cost a trip. Neither loses data or gives an outlet a wrong breaker.

Every case starts from examples/cottage.json, with outlets A to P on breakers 3, 3, 7, 3, 1, 2, 4,
1, 7, 9, 9, 7, 6, 10, 10 and 12. To map it is to follow the proposals until they end.

### Bug 1: after two marks that interrupt a double-check, the proposal isn't fresh

**Input.** Mark 4 as staying on, and map the cottage, which leaves G unsettled. Press `c` and `m`.
On screen 5, mark 11 as empty, and then clear the mark on 4. Press `2`.

**Right answer.** "Round 6", "Switch OFF 4" and one outlet to visit, which is what the same two
changes give in the other order. NOTES.md says that testing reopens "with a fresh proposal", which
is a double-check only if "no outlet can still be settled", and G now can be. Its exception for a
setting that she asked for and hasn't yet confirmed doesn't fit, since she confirmed hers, and has
never seen this one.

**What it did.** "Round 6, a double-check", "Switch OFF 1, 6, 7, 9, 10" and 15 outlets to visit.
Breaker 4 is on in that round, so it can't settle G.

Two more inputs:
- Map the plain cottage, and do one round of `c`. Press `c` and `m` again. Mark 11 as empty, then 4
  and 7 as staying on, and press `2`. It says "Switch every breaker on", with 3 stops, and the
  double-check then needs another trip. Pressing `c` in its place gives "Switch OFF 5, 8, 10", which
  finishes it in one.
- In the first input, in place of the two changes, press `k` twice on 4, which leaves the panel as
  it was. The double-check should reopen, since no outlet can be settled. `2` shows the plan.

### Bug 2: a resumed double-check promises more visits than its walk has

**Input.** Do the first three rounds. Press `o` at G, flip 2, and press `m`. Answer the first three
stops, H, G and F, which leaves "7 stops left". Quit, open it again, and press `2` and `b`.

**Right answer.** "Then visit 7 outlets", since that's the walk that `m` resumes.

**What it did.** "Round 4, a double-check. Then visit 9 outlets." After `m` it says "Round 4: 7
stops left". The closing note on the ticket for `o` suspected this, but hadn't run it.

### For the owner to decide

Each of these is a gap that README.md or NOTES.md names, or is close to one. I saw them all.

1. **`o` often won't do what the ticket wanted,** which was to see the lamp go dark with only its
   breaker off. After one round of `c`, it refuses at A, J and E, though none of their breakers has
   been off alone, and E isn't even double-checked. It can also accept, and then skip the outlet
   that you're at: answer only J in its check, do another round, and `o` at J visits only K. This is
   the open question in NOTES.md.
2. **A pair that's marked late can leave a wrong card, with no warning.** Say that 9 and 11 really
   share a handle, and you map the cottage without noticing, giving true answers. J and K get
   "Breaker 7". Tying 9+11 afterwards changes nothing: all 16 are mapped, and the pair has "no
   outlet found". Should a tie warn that earlier rounds split the pair?
3. **"No outlet found" can stand beside the real breaker of an outlet that needs a retest.** With
   5+7 as the pair above, C, I and L need a retest, and the card has "no outlet found" at 5. The
   page lists them under TO RETEST, but the card itself doesn't say so.
4. **Closing the terminal while NOT SAVED is showing loses that work.** An added newline in the file
   was enough to stop the saving, and a round's 16 answers were then lost.
5. **`b` can offer a round with no stops,** and `m` records it. Press `o` and `m` at J, tie 9+11,
   and press `2` and `b`. It says "Switch every breaker on" and "Then visit 0 outlets".
6. **Neighbors run together on the plan too,** and not just on paper. Outlets on 1 and 10, side by
   side, read "110", with only their colors to part them.

### Tried, with nothing else found

All of it was in the built program, through a terminal.
- Mapping, `o` at every outlet, a slip and its retest, twenty contrary answers and taking them back,
  and quitting in the middle of a round.
- Marks during the walks of `c` and `o`, and erasing and shrinking the panel during an ordinary one.
- A file that's linked, cut short, empty, replaced while in use, open twice, edited by hand or saved
  by the program from before the Panel screen. A missing folder, a hangup, Ctrl-C in a dialog, the
  page piped back in, and a printout with additions.
- Labels that are wide, joined, right to left, pasted, very long or "no outlet found".
- 400 runs of 600 random keys at three screen sizes. None panicked, and every file opened again.
- 288 outlets on 99 breakers, at about 7 ms a key, and test/large.py, which fills the sheet.

## 2027-01-09, a second look, at c6fc771

One new bug, which costs a trip. It loses no data, and gives no outlet a wrong breaker. The code is
as it was for the review above, so its bugs and gaps still stand. The cottage's wiring is the same.

### Bug 3: after a half-done double-check, or after `o`, `c` takes an extra trip

**Input.** Map the cottage. Press `c` and `m`, give true answers at every stop but the last, M, and
quit. Open it again, and press `2`. It says "Press c to double-check". Follow `c` until it's done.

**Right answer.** Two more rounds. The whole double-check takes just two from the start, with 1, 2,
6, 9, 11 and 12 off and then 4 and 7, and true answers can't make those do less. Pressing `b` after
the first `c` does finish in two. SPEC.md has each round "chosen to save trips", and rule 4 in
NOTES.md says that no trip is wasted.

**What it did.** Three more rounds: "Switch OFF 3, 4, 7", then "Switch OFF 5" and "Switch OFF 6",
each of the last two for M alone. With the first, that's four rounds, where README.md gives three
at most for a double-check. The plan doesn't say that a round was left unfinished.

Three more inputs:
- Stop after 8 of the 16 stops, by quitting or by Enter and `y`. It also takes three more rounds.
- Map the cottage, and do the checks that `o` gives at A and at J. `c` then takes three rounds, the
  last for F alone. Flipping its proposals to the two settings above finishes in two.
- Make the panel 30 breakers, and map the cottage. The double-check takes one round. But press `c`
  and `m` and quit with no answer given, and it then takes two, though nothing new is known.

### For the owner to decide

None of these breaks a written rule. I saw them all.

7. **An outlet's note is cut off just when you stand at it.** Give A and D the notes "behind the
   sofa, upper socket" and "behind the sofa, lower socket". At both stops the note reads "(behind
   the so…", and in round 1 `r` has nothing to show. The whole name is under "Next:" only until
   you get there. Even the cottage's own note at D is cut, on the plan too.
8. **"Up the stairs" can point the wrong way.** Sketch a loft over a garage that's reached only
   through the cellar. In the hall, standing on stairs that go down, it says "Next: Loft A, up the
   stairs", and `+` is refused. The figure hides the ▼. Space still gets you there.
9. **Different breakers can have the same color.** With TERM=xterm or linux, the cottage's 1 and 7
   do, as do 2 and 6, and 4 and 10, all on one floor. The numbers still tell them apart, but color
   may not part the neighbors in gap 6 at all.

### Tried, with nothing else found

In the built program, through a terminal:
- Sketching from an empty file, odd panel sizes, and room names that are wide, invisible, joined,
  unprintable or 5,000 letters long. Command keys typed into a dialog.
- An outlet that's added after two rounds, a dead one, and one on a breaker beyond the panel's size,
  which is then enlarged.
- Ctrl keys, capitals, function keys, mouse reports and a paste during a walk. None gave an answer.
- SIGTERM, SIGINT, SIGQUIT and closing the terminal straight after an answer. Each kept it.
- Files with a byte order mark, CRLF, UTF-16, the house twice, or a repeated or unknown entry. A
  private file stays private. A printout that's a folder, a pipe, or a link to the house.
- That the plan's colors match its legend, on five kinds of terminal and with NO_COLOR.
- 200 runs of 800 random keys, resizing between 1 by 1 and 300 by 70. None panicked, and every file
  opened again.

I also ran a few thousand random houses through a copy of the planner in Python, which gives the
same rounds for the cottage. Outlets added late, and quitting during an ordinary round, never cost a
round more than the halving needs. That search found bug 3's inputs, which I then ran in the
program.
