# Which Breaker Is It

This program finds out which circuit breaker feeds each outlet in your home. You sketch the rooms,
and it tells you which breakers to switch off together. You then carry a lamp around the house, and
say whether it's lit or dark at each outlet. That's one *round*, and twenty breakers take five. At
the end you have a colored plan, and a directory to print and tape inside the panel's door.

It records lamp tests and nothing more. Treat all wiring as live.

## Try it

You need a terminal of 80 by 24 or more. These commands build the program and open a sample cottage:

    stet build
    cp examples/cottage.json tmp/house.json
    tmp/main tmp/house.json

1. Press `2` to start testing. It says "Switch OFF 1-6. Switch all the others on."
2. Press `m` to say that your panel matches.
3. Press Space to go to the first outlet, which is the washer's.
4. Press `l` to say that the lamp is lit there.

The lamp was lit with 1 to 6 off, so the screen now says that this outlet could be on 7 to 12:

     1 Sketch  2 Test  3 Plan  4 Directory  5 Panel  q Quit              0/16 mapped
    Off: 1-6                                          Round 1: 15 stops left
    ╭ Basement ─────────────────────────────────────╮
    │                                               │ Cellar P (washer)
    │                                               │ Could be 7-12.
    │                                               │
    │                                               │ Next: Study N, up the stairs
    │                      ┌───────────────────┐    │
    │                      │ []            · @☼│    │
    │                      │               ·   │    │
    │                      │       Cellar  ·   │    │
    │                      │               ·   │    │
    │                      │               ·   │    │
    │                      │               ▲   │    │
    │                      └───────────────────┘    │ Arrows walk
    │                                               │ + -    go up or down stairs
    │                                               │ Space  go to the next stop
    │                                               │ l      the lamp is lit  ☼
    │                                               │ d      the lamp is dark ●
    │                                               │ u      take that answer back
    │                                               │ r      review, and retest
    ╰───────────────────────────────────────────────╯ Enter  end the round
    Cellar P (washer): Could be 7-12.
    These are lamp test results only. Treat all wiring as live.

Press `q` to quit. Your work is saved in the file as you go, and this prints its directory:

    tmp/main tmp/house.json --print

## Map your own house

Start the program with the name of a new file. The keys `1` to `5` open its five screens, and each
screen lists its own keys.

1. **Sketch.** Press `r` at one corner of a room and Enter at the opposite one. Add doors with `d`,
   outlets with `o`, stairs with `s` and the panel with `p`.
2. **Test.** Set your breakers as shown and press `m`. Space flips a breaker in that setting, and
   `b` brings back the last round's. The outlets that are worth a visit are the round's *stops*.
   Walk with the arrows, or jump to the next stop with Space, and press `l` for lit or `d` for dark.
   `u` takes an answer back, and Enter ends the round. An outlet is *unsettled* until its breaker is
   found, and is then *mapped*.
3. **Plan.** Each mapped outlet has its breaker's number and color. `!!` means that no breaker fits
   an outlet's answers, and `r` shows them and offers a *retest*, which starts that outlet again.
   One wrong answer can lead to the wrong breaker, so you can press `c` for a *double-check* round.
   Press `o` at a mapped outlet to check its breaker by itself. Only that one goes off, and the walk
   has just its outlets, apart from those where an answer couldn't tell you more.
4. **Directory.** Its card lists each breaker's outlets, and "Maybe" counts the unsettled ones that
   could be on it. `p` saves the page as panel-directory.txt, to print. If that file differs or
   can't be read, it asks first: `y` replaces it, and Esc keeps it.
5. **Panel.** You can describe your real panel here at any time, by choosing a number with the
   arrows and giving it a *mark*. `e` marks an empty slot, `t` ties it to the number below as a
   *pair* with one handle, and `k` says that it has to stay on. The same key clears the mark. `n`
   types its old label, for the card. An outlet on a breaker that stays on may be left unsettled,
   and clearing the mark lets testing go on.

## Limits

- Until a pair is marked, the card can be wrong, even if every answer was true. Once you tie it, an
  outlet that fits both the pair and another breaker is unsettled, and `2` goes on testing.
- After the last outlet is settled, more answers on that same walk can in rare cases add a trip to
  the double-check. That can happen only if the walk is itself a double-check, or you had already
  answered on it at an outlet that wasn't a stop.
- After a round of `c`, `o` often refuses, even at an outlet whose breaker has never been off alone.
- After a mark, `b` can offer a round with no stops.
- "No outlet found" can stand beside the real breaker of an outlet that needs a retest.
- Closing the terminal while NOT SAVED is showing loses that work. Quit with `q` instead, which
  prints it for you to copy into a new file.
- "Up the stairs" goes by the next stop's floor, even if the way there starts by going down.
- Tandem breakers, two to a slot, are left out. Each number is one breaker, or half of a pair.
- A file from before the Panel screen opens with no marks. Once it's saved again, that older
  program can't open it. Nor can a program from before `o` open a file that has a round from `o`.
- On a floor with many circuits the plan's legend is cut short. The map and the directory have them
  all.
- On paper, the letters of outlets in neighboring cells can run together, as AK and AW do in "AKAW".
  Neighbors run together on the plan too, as 1 and 10 do in "110". In a terminal with 16 colors,
  some breakers share a color.

## What's proved

The compiler proves these rules for every house. The proofs take your word for how the breakers were
set and which are pairs, and they stop short of the keys and of the text that's drawn or printed.

- An outlet is mapped exactly when one breaker alone fits its answers, and the lamp has been both
  lit and dark there. It needs a retest exactly when no breaker fits.
- If an outlet is on your panel and your answers there are true, it never gets the wrong breaker.
  Once it's double-checked, that holds even if one answer was wrong.
- An answer is recorded at the outlet where your figure stands, against the setting that you
  confirmed, unless it just repeats the last one there. It's never erased, and it's ignored only
  once you take it back or confirm a retest.
- You're never asked to switch off an empty slot, a breaker that stays on, or half of a pair.
- An answer at any stop would tell you something, and a walk has as many stops as were counted for
  it. The rounds run out only when no allowed setting could tell you more about an unsettled outlet.
- Unless you flip a breaker, the check that `o` offers switches off just that outlet's breaker, and
  stops only at outlets that are mapped to it.
- The list that the card is made from has an outlet under a breaker exactly when it's mapped to it.
- A house's file that can't be read is left alone. When you quit after a change, your work is found
  in the file, or saved, or else printed in the terminal.

Some rules are checked as the program runs instead. A file is tested as it's read, and some commands
check that they're run from the right screen and with one of the panel's numbers, which the proofs
rely on.

## What's only tested

- Each key runs the right command, and a key that's pressed twice doesn't confirm a setting unseen.
  Random keys are checked against the rules in NOTES.md and a separate model.
- The screens and the printout show what was worked out, and never call anything safe. The breakers
  to switch off, the warnings and names of up to 60 columns stay in sight.
- Following the proposals always ends, and maps a house in the fewest rounds. On a panel with no
  marks, the double-check takes three more at most. True answers and unfinished rounds don't
  lengthen it, apart from the limit above.
- A proposal is brought up to date after a change, and undoing a mark brings back the findings.
- Sketching works, and the walks are short.
- Saved work reads back, and survives kills, power cuts and a full disk. A file that something else
  has changed is left alone, and a printout that you've changed is replaced only by `y`.

`stet prove` checks the proofs, and `stet prove --list-claims` lists all of them. To run the tests,
use `stet test --scripts`.

## The code

| In src/ | What it has |
|-|-|
| survey | The rounds and answers, and what they say about each outlet |
| panel | The marks and old labels on the panel's numbers |
| planner, mapping_planner, check_planner | The choice of breakers for a round |
| house, routes | The sketch, and the ways through it |
| project, storage | The house and its survey together, and their file |
| app | The state of the interface. The next four rows are its parts |
| sketching, describing, asking | Sketching the house, marking the panel, and typed questions |
| testing, closing | Opening the Test screen, and the messages when testing ends |
| proposing, lone_check | The setting at the panel, and the one from `o` |
| stops, walking, answering | A round's stops, the walk between them, and the answers |
| view, the files that end in _view, drawing | The screens and their keys |
| directory, wording | The printout, and the words that it shares with the screens |
| main | The command line, the terminal and saving |

A feature's tests are in the .tests file that's named for it, and those of `c` are in double_check.
These .tests files have what the tests share:

| In src/ | What it has |
|-|-|
| samples | Houses, and the true answer at an outlet |
| typing, reading | Pressing keys with no terminal, and reading the screen back |
| moves, rules, model | The random keys, the checks after each one, and a slow model |
