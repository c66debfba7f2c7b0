import ./house { Outline }
import ./samples { at, flat }
import ./survey { Lamp, Round, Survey }

// Breaker 1 is off in the first round and breaker 2 in the second. Each outlet has two answers.
fn tested(answers: [(Lamp, Lamp)]) -> Project {
  var record = Survey.new(3)
  record.start_round(Round { off: [1] })
  for outlet, (first, _) in answers { record.record(outlet, first) }
  record.start_round(Round { off: [2] })
  for outlet, (_, second) in answers { record.record(outlet, second) }
  Project { sketch: flat(), survey: record }
}

test "the directory lists each breaker's outlets, and shows where they are" {
  var current = tested([(:dark, :lit), (:dark, :lit), (:lit, :dark)])
  current.sketch.rename(at(1, 1), "behind the refrigerator")
  expect text(current) == """
    PANEL DIRECTORY
    These are lamp test results only. Treat all wiring as live.
    Mapped: 3 of 3 outlets. Double-checked: 0.

    ┌─────────────────────────────────┬────┬────┬─────────────────────────────────┐
    │ Kitchen: A (behind the          │  1 │  2 │ Den: C                          │
    │ refrigerator), B                │    │    │                                 │
    ├─────────────────────────────────┼────┼────┼─────────────────────────────────┤
    │ no outlet found                 │  3 │    │                                 │
    └─────────────────────────────────┴────┴────┴─────────────────────────────────┘
    A breaker may also feed lights, appliances, and outlets that weren't tested.

    Ground floor
    ┌───────┬───────┐
    │ A     │     C │
    │ []Kit…   Den  │
    │     B │       │
    └───────┴───────┘

    """
}

test "an outlet that isn't assigned is under no breaker, and its answers are printed" {
  var current = tested([(:dark, :lit), (:lit, :lit)])
  current.survey.record(0, :dark)
  page = text(current)
  expect page.count("no outlet found") == 3
  expect page.contains("""
    TO RETEST
    Kitchen A: No breaker fits all of its answers.
        Round 1: dark with 1 off
        Round 2: lit with 2 off
        Round 2: dark with 2 off

    NOT SETTLED YET
    Kitchen B: Could be 3, but not yet seen dark.
        Round 1: lit with 1 off
        Round 2: lit with 2 off
    Den C: Could be 1-3.
    """)

  current.survey.take_back(0)
  expect text(current).contains("SET ASIDE\nKitchen A: Breaker 1.")
  expect text(current).contains("Round 2 (set aside): dark with 2 off")
}

test "long names and a wide house still fit the page" {
  var current = tested([(:dark, :lit)])
  current.sketch.rename(at(2, 2), "台所".repeat(60))
  current.sketch.add_room("Barn", Outline.between(at(8, 0), at(70, 4)))
  current.sketch.add_outlet(at(69, 1))
  page = text(current)
  expect page.lines().all(line => tui.display_width(line) <= page_columns)
  expect page.contains("Ground floor, further right") and page.contains("D │")
}
