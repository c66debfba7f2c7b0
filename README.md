# Which Breaker Is It

Maps a home's outlets to its circuit breakers, in a terminal of 80 by 24 or more. You sketch the
rooms, the program says which breakers to switch off together, and you carry a lamp around, marking
each outlet lit or dark. Twenty breakers take five trips to the panel.

It records lamp tests and nothing more. Treat all wiring as live.

    ┌─────────────────────┬───────────────────┐   Round 1: 9 stops left
    │ ?         ?         │ @●      ●         │   Off: 1-6
    │                   ? │ ·                 │
    │                   · │ ·               ● │   Kitchen E
    │     Living room   · │ ·    Kitchen      │   Could be 1-6.
    │                   · · ·                 │
    │ ?                   │                 ● │   Next: Living room C
    └───────  ────────────┴─────  ────────────┘

## Running it

    stet build
    cp examples/cottage.json tmp/house.json
    tmp/main tmp/house.json            # or name a new file, to sketch your own house
    tmp/main tmp/house.json --print    # prints the panel directory

Your work is saved in that file as you go. Each screen lists its keys, and `q` quits.

1. **Sketch.** Press `r` at one corner of a room and Enter at the opposite one. Add doors with `d`,
   outlets with `o`, stairs with `s` and the panel with `p`.
2. **Test.** Set your breakers as shown and press Enter. Walk with the arrows, or jump to the next
   stop with Space, and press `l` for lit or `d` for dark. Enter ends the round.
3. **Plan.** Each outlet has its breaker's number and color. `!!` means that no breaker fits its
   answers, and `r` shows them and offers a retest. Press `c` for a double-check round, since one
   wrong answer can otherwise lead to the wrong breaker.
4. **Directory.** `p` saves it as panel-directory.txt, to print.

## What's proved

These hold for the record of rounds and answers, in src/survey.stet.

- An outlet is assigned to a breaker exactly when that's the only one that fits all of its answers
  that count, and they include both lit and dark. It's marked for a retest exactly when none fits.
- If an outlet is on one of the panel's breakers and its answers are right, it's never assigned to
  another or marked for a retest. If it's double-checked, its breaker is right even if one answer
  was wrong.
- Recording an answer always adds it, even if it contradicts the others. No round or answer is ever
  removed or rewritten. Only taking back and retesting make answers stop counting, and only at the
  outlet that they're for.

## What's only tested

- That the keys record the right answer for the right outlet and round, and that the screens and the
  directory show the verdicts. Random keys are checked against the rules in NOTES.md.
- That every size of panel is mapped in the fewest rounds, and double-checked in three more at most.
- Sketching, and the routes between stops.
- Saving, through kills, power cuts, a full disk and a second copy of the program. A file's ranges
  and references are checked when it's read.
- That no screen or printout calls anything safe, and that they carry the warning above.

## The code

| In src/ | What it has |
|-|-|
| survey | The rounds and answers, and each outlet's verdict |
| planner | The choice of breakers for a round |
| house, routes | The sketch, and the ways through it |
| project, storage | The two together, and their file |
| app, sketching, testing | The state of the interface, and what the owner can do |
| view and its parts, drawing, wording | The screens and their keys |
| directory | The printout |
| main | The command line, the terminal and saving |
