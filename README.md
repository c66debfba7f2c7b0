# Which Breaker Is It

Maps a home's outlets to its circuit breakers, in a terminal of 80 by 24 or more. You sketch the
rooms, the program says which breakers to switch off together, and you carry a lamp around, marking
each outlet lit or dark. Twenty breakers take five trips to the panel.

It records lamp tests and nothing more. Treat all wiring as live.

    Off: 1-6                                      Round 1: 9 stops left
    ┌─────────────────────┬───────────────────┐
    │ ?         ?         │ @●      ●         │   Kitchen E
    │                   ? │ ·                 │   Could be 1-6.
    │                   · │ ·               ● │
    │     Living room   · │ ·    Kitchen      │   Next: Living room C
    │                   · · ·                 │
    │ ?                   │                 ● │
    └───────  ────────────┴─────  ────────────┘

## Running it

    stet build
    cp examples/cottage.json tmp/house.json
    tmp/main tmp/house.json            # or name a new file, to sketch your own house
    tmp/main tmp/house.json --print    # prints the panel directory

Your work is saved in that file as you go. Each screen lists its keys, and `q` quits.

1. **Sketch.** Press `r` at one corner of a room and Enter at the opposite one. Add doors with `d`,
   outlets with `o`, stairs with `s` and the panel with `p`.
2. **Test.** Set your breakers as shown and press `m`, for "my panel matches". Walk with the arrows,
   or jump to the next stop with Space, and press `l` for lit or `d` for dark. Enter ends the round.
3. **Plan.** Each outlet has its breaker's number and color. `!!` means that no breaker fits its
   answers, and `r` shows them and offers a retest. Press `c` for a double-check round, since one
   wrong answer can otherwise lead to the wrong breaker. Press `o` at a mapped outlet to check its
   breaker by itself: only that one goes off, and the walk has just its outlets. It skips those
   where an answer couldn't tell you more, such as ones that are already double-checked.
4. **Directory.** "Maybe" counts the unsettled outlets that could be on a breaker. `p` saves the
   page as panel-directory.txt, to print. If that file differs or can't be read, it asks first: `y`
   replaces it, and Esc keeps it.
5. **Panel.** Describe your real panel, before testing or at any time. Choose a number with the
   arrows. `e` marks an empty slot, `t` ties it to the number below, as 5+7, and `k` says that it
   stays on. The same key clears the mark. `n` types its old label, for the card. An outlet on a
   breaker that stays on may be left unsettled, and clearing the mark lets testing go on.

## Limits

- Until a pair is marked, the card can be wrong, even if every answer was true. Once you tie it, an
  outlet that fits both the pair and another breaker is unsettled, and `2` goes on testing.
- After the last outlet is settled, more answers on that same walk can in rare cases add a trip to
  the double-check. That can happen only if the walk is itself a double-check, or you had already
  answered on it at an outlet that wasn't a stop.
- Tandem breakers, two to a slot, are left out. Each number is one breaker, or half of a pair.
- A file from before the Panel screen opens with no marks. Once it's saved again, that older
  program can't open it. Nor can a program from before `o` open a file that has a round from `o`.
- On a floor with many circuits the plan's legend is cut short. The map and the directory have them
  all.
- On paper, the letters of outlets in neighboring cells can run together, as AK and AW do in "AKAW".

## What's proved

The proofs cover the record, the sketch and the commands that change them. They stop short of the
screen: which key runs which command, and the text that's drawn or printed, are only tested.

They take your word for how the breakers were set, and for which of them are pairs. If a round lists
just one number of a pair as off, they hold whichever way the pair really stood.

**Verdicts** (src/survey.stet, src/project.stet)
- An outlet is assigned to a breaker exactly when that's the only one that fits all of its answers
  that count, and they include both lit and dark. It's marked for a retest exactly when none fits.
  An empty slot never fits. A pair is one breaker, and in a round that split it, either answer fits
  it, but not both.
- Take an outlet that's on one of the panel's breakers. If its answers are right, it's never
  assigned to another or marked for a retest, however late its pair was tied. If it's
  double-checked, its breaker is right even if one answer was wrong.
- The lists that the printed card and the plan's legend are made from have an outlet under a breaker
  exactly when it's assigned to it. The legend's has just the outlets on its floor.
- Beside each breaker, the card's list also has just the unsettled outlets that it fits, once each.
  It has a breaker as unused exactly when that fits no outlet at all. An outlet that needs a retest
  fits none, so its real breaker can show as unused. Printing these as "Maybe" and "no outlet
  found", with a pair's beside its lower number, is only tested.
- A newly sketched outlet has no answers, and an outlet can't be erased while one of its own counts.

**Your panel** (src/panel.stet, src/survey.stet, src/app.stet, src/planner.stet)
- No setting that's proposed, shown for confirming or walked switches off an empty slot or a breaker
  that stays on, or splits a pair. When an earlier setting is reused, it loses just the numbers that
  would break this rule, and any that the panel no longer has.
- A mark is set or cleared on the whole breaker and nowhere else, except that a tie spreads "stays
  on". Clearing one is never refused. Setting one is refused, with no change, just when it would
  break the rules for a file below.
- Marks and labels change no round or answer, and a verdict doesn't depend on the labels or on what
  stays on. A mark that's set or cleared ends any walk.
- The planner runs out of rounds exactly when each outlet that's still unsettled has been lit, and
  fits only breakers that stay on. No allowed setting could then tell you more about those. When it
  runs out of double-checks, none could tell you more about a mapped outlet.
- It's only tested that a mark goes to the number that you chose, that a proposal is a good one, and
  that it's worked out again when it should be.

**Answers** (src/survey.stet, src/app.stet, src/testing.stet)
- Only confirming the panel starts a round or a walk, and the walk is of the group that was
  confirmed. Each sitting begins with no walk.
- The group that you're asked to confirm has only breakers that are on your panel.
- An answer is added to that round, at the outlet that the figure stands on and no other, even if it
  contradicts the rest. The one exception is the same answer twice running, which is kept once.
- No round or answer is ever removed or rewritten, and an answer that's set aside never counts
  again.
- Taking back sets aside the last answer that counts at the outlet underfoot, and only if it's from
  the current round. Confirming a retest sets aside all of that outlet's. Nothing else sets one
  aside.
- The review opens at any outlet that has answers, even if they're all set aside.
- The ranges in a list of breakers, such as 1-6, cover just the breakers that were meant.

**Walks** (src/app.stet, src/planner.stet)
- A walk's stops are exactly the outlets that have no answer yet in this round, and where one would
  tell you something. At an unsettled outlet, that means that either answer narrows down what feeds
  it. At a mapped one, it means that the round is a double-check, and could catch a single wrong
  answer. An outlet that needs a retest is never a stop.
- The count of outlets to visit at the panel is the number of stops that confirming it gives you,
  whether the round is new or resumed.
- A check of one breaker has just those stops that are mapped to that breaker.
- `o` proposes a check of the breaker that your outlet is mapped to, or else changes nothing but the
  message. Unless you flip a breaker, that proposal has the outlet's breaker off, and no other. This
  doesn't cover a setting that you bring back with `b`.
- `o` offers a check only if it has a stop, though the outlet that you're at may not be one. That it
  offers one whenever it can is only tested.

**Files** (src/house.stet, src/project.stet, src/storage.stet, src/main.stet)
- No edit makes a house that breaks the rules for a file, which are listed below.
- A house is saved only after its file has been read, or was found to be missing. `--print` writes
  no file.
- `p` saves the printout only after finding that panel-directory.txt isn't the house's file. If the
  house has no file yet, it first tries to save one.
- The printout is saved only once you've said to replace it, which is good for one save, or else
  just after panel-directory.txt was found to be missing or the same. That only `y` at the question
  says so is only tested.
- When you quit after making a change, your work is found in the file, or saved again, or else
  printed in the terminal, where it's lost if that closes. What a save writes, and that the house
  reads back from the file or from the print, is only tested.

## What's checked as it runs

- A file is tested as it's read, and left alone if it fails. Its numbers have to be in range. Each
  room has a name and some floor, and overlaps no other. Doors are on walls, stairs don't go up from
  the top floor, and no two outlets, stairs or panel share a cell. An outlet's answers are in order,
  and belong to rounds that the file has. They're for an outlet that the house has, or else for an
  erased one and all set aside. Marks and labels are on numbers that the panel has, and it has at
  least one breaker. An empty slot has no other mark or label, and no label is blank. A number is in
  one pair at most, whose halves are one above the other, and both stay on or neither does.
- The sketch and the panel's size change only on the sketch screen, marks and labels only on the
  Panel screen, and a setting is confirmed only on the test screen. The proofs about stops and
  settings rely on this.
- No retest is confirmed while a setting is on show. The proof about `o`'s setting relies on this.
- The number that you flip, mark or label is one of the panel's. The proofs about the group and the
  marks rely on this.

## What's only tested

- That each key runs the right command. Random keys are checked against the rules in NOTES.md, on
  small panels and on one of 99 breakers, and the stops are compared with a separate model.
- That only `m` confirms the panel, and that no key pressed twice confirms a setting that its first
  press brought up.
- That `o` refuses only when it has nothing to offer, that only a flip makes its round an ordinary
  double-check, and that it can be resumed.
- That the card, the plan and the counts show what's in the proved lists. The tests read them back.
- That at 80 by 24 or more, the whole list of breakers to switch off is in sight unless a dialog is
  open, and the warning, NOT SAVED and the count to retest always are. An outlet's name is whole
  up to 60 columns, and no name hides its finding, the question about the lamp or the keys.
- That every size of plain panel is mapped in the fewest rounds, and double-checked in three more at
  most.
- That true answers and unfinished rounds never make `c` take more trips than it would have straight
  after mapping.
- That a tie says how many outlets it has unsettled, and that after any marks during a double-check,
  testing reopens with what a new sitting would offer.
- That following the proposals always ends, whatever was answered before the marks. From the start,
  a marked panel takes the same walks as a plain one of just the breakers that can be switched.
- That undoing a mark brings back the earlier page, unless a tie has spread "stays on".
- That the plan counts the outlets that are unsettled because of breakers that stay on, and never
  calls them mapped, or an unfinished double-check done.
- The rest of sketching, the routes between stops, and that a walk is short.
- Saving, through kills, power cuts and a full disk, and that a file which an editor or a second
  copy of the program has changed is left alone.
- That a house of up to 200 outlets that can't be saved can be copied from a terminal that keeps
  2,000 lines.
- That no screen or printout calls anything safe, and that they carry the warning above.

## The code

| In src/ | What it has |
|-|-|
| survey | The rounds and answers, and each outlet's verdict |
| panel | The marks and old labels on the panel's numbers |
| planner | The choice of breakers for a round |
| house, routes | The sketch, and the ways through it |
| project, storage | The two together, and their file |
| app, sketching, testing, describing | The state of the interface, and what the owner can do |
| view and its parts, drawing, wording | The screens and their keys |
| directory | The printout |
| main | The command line, the terminal and saving |
