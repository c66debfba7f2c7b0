import ./reading { sidebar_words }
import ./samples { Fates, at, cottage, cottage_wiring, room_names, tested_house }
import ./typing { Sitting, in_cottage, in_mapped_flat, left, right }

test "the last round ends in a plan, with each outlet in its breaker's color" {
  var sitting = in_mapped_flat([:breaker(2), :breaker(4), :breaker(2)])
  screen = sitting.press("")
  expect screen.contains("Every outlet is mapped.") and screen.contains("3/3 mapped")
  expect screen.contains(" 2 Kitchen, Den") and screen.contains(" 4 Kitchen")

  chips =
    sitting.frame().runs().flat_map(row => row.filter(run => run.style.background is not :usual))
  expect chips.count(chip => chip == breaker_mark(2)) == 3  // two outlets and the legend
  expect chips.count(chip => chip == breaker_mark(4)) == 2
  expect breaker_color(2) != breaker_color(4)
}

// The map begins inside a border, below the tabs.
fn cell_at(screen: Str, window: Window, spot: Spot) -> Text {
  row = screen.lines()[2 + spot.y - window.top].char_list()
  column = 1 + (spot.x - window.left) * 2
  "{row[column]}{row[column + 1]}"
}

test "the plan marks each outlet with its breaker, and its legend has that floor's" (fates: Fates) {
  for floor in [0, 1] {
    var sitting = Sitting.new(tested_house(fates))
    screen = sitting.press(if floor == 0 { "3" } else { "3+" })
    window = sitting.state.window else panic("the plan has been drawn")
    var rooms = Map<Int, List<Text>>()
    for id, fate in fates {
      spot = sitting.state.project.sketch.outlets[id].at
      if spot.floor != floor { continue }
      mark = cell_at(screen, window, spot)
      if fate.breaker() is some(breaker) {
        expect mark.trim() == "{breaker}"
        rooms.get_or_insert(breaker, []).push_unique(room_names[id % 3])
      } else {
        expect mark.trim() == if fate is :contradicted(_) { "!!" } else { "○" }
      }
    }

    beside_map = screen.lines().map(line => line.split_text("│").last()?.trim() else "")
    expect beside_map[2..].filter(line => line.get(0) is some('1'..='9')).join("\n")
      == rooms.keys().sorted().map(breaker => "{breaker} {rooms[breaker].join(", ")}").join("\n")
  }
}

test "the legend and the finding name a pair, and the map shows its lower number" {
  var current = tested_house([:mapped(7)])
  current.toggle_mark(:tied, 5)
  var sitting = Sitting.new(current)
  screen = sitting.press("3")
  window = sitting.state.window else panic("the plan has been drawn")
  expect screen.contains("5+7 Hall") and cell_at(screen, window, at(1, 1)) == " 5"
  expect sitting.press(" ").contains("Breaker 5+7.")
}

test "an outlet that's never lit or never dark gets no breaker, and can be retested alone" {
  (feed, reason) =
    each((survey.Feed.nothing, "Never lit."), (survey.Feed.elsewhere, "Never went dark."))
  var sitting = in_mapped_flat([:breaker(2), feed, :breaker(2)])
  screen = sitting.press("")
  expect screen.contains("1 to retest  2/3 mapped") and screen.contains(reason)
  expect sitting.press("ry2").contains("Then visit 1 outlet.")
  expect sitting.map_house([:breaker(2), :breaker(3), :breaker(2)]).contains("3/3 mapped")
}

test "Space on the plan goes to the conflicts first, and then to each other outlet" {
  var sitting = in_mapped_flat([:breaker(1), :breaker(1), :nothing])
  expect sitting.press("{left} ").contains("Den C")
  expect sitting.press(" ").contains("Kitchen A") and sitting.press(" ").contains("Kitchen B")
}

test "the directory screen counts the unsettled outlets, and has none once the cottage is mapped" {
  var sitting = in_cottage()
  screen = sitting.press("4")
  expect screen.contains("│ Maybe: 16 unsettled outlets     │  1 │")
  expect not screen.contains("no outlet found")

  _ = sitting.map_house(cottage_wiring)
  expect not sitting.press("4").contains("Maybe")
  expect sitting.state.directory == """
    PANEL DIRECTORY
    These are lamp test results only. Treat all wiring as live.
    Mapped: 16 of 16 outlets. Double-checked: 0.

    ┌─────────────────────────────────┬────┬────┬─────────────────────────────────┐
    │ Kitchen: E, H                   │  1 │  2 │ Kitchen: F (by the sink)        │
    ├─────────────────────────────────┼────┼────┼─────────────────────────────────┤
    │ Living room: A, B, D (behind    │  3 │  4 │ Kitchen: G (refrigerator)       │
    │ the sofa)                       │    │    │                                 │
    ├─────────────────────────────────┼────┼────┼─────────────────────────────────┤
    │ no outlet found                 │  5 │  6 │ Bath: M                         │
    ├─────────────────────────────────┼────┼────┼─────────────────────────────────┤
    │ Living room: C                  │  7 │  8 │ no outlet found                 │
    │ Hall: I                         │    │    │                                 │
    │ Bedroom: L                      │    │    │                                 │
    ├─────────────────────────────────┼────┼────┼─────────────────────────────────┤
    │ Bedroom: J, K                   │  9 │ 10 │ Study: N, O (desk)              │
    ├─────────────────────────────────┼────┼────┼─────────────────────────────────┤
    │ no outlet found                 │ 11 │ 12 │ Cellar: P (washer)              │
    └─────────────────────────────────┴────┴────┴─────────────────────────────────┘
    A breaker may also feed lights, appliances, and outlets that weren't tested.

    Basement
    ┌───────────────────┐
    │ []              P │
    │                   │
    │       Cellar      │
    │                   │
    │                   │
    │               ▲   │
    └───────────────────┘

    Ground floor
    ┌─────────────────────┬───────────────────┐
    │ A         B         │ E       F         │
    │                   C │                   │
    │                     │                 G │
    │     Living room     │      Kitchen      │
    │                                         │
    │                     │                   │
    │ D                   │                 H │
    ├───────  ────────────┴─────  ────────────┤
    │     Hall    I                           │
    │                                     ▼   │
    ├───────────  ────┬───  ────┬───  ────────┤
    │                 │         │             │
    │ J               │         │           O │
    │     Bedroom     │  Bath M │    Study    │
    │                 │         │             │
    │   K           L │         │ N           │
    └─────────────────┴─────────┴─────────────┘

    """
}

test "the tabs close up to keep long counts in sight" {
  var sitting = in_cottage()
  expect sitting.press("2m{" dl".repeat(12)}").lines()[0]
    == " 1 Sketch 2 Test 3 Plan 4 Directory 5 Panel q Quit     12 to retest  0/16 mapped"
}

// Opens the cottage's first walk, with these notes at A and D.
fn walking_with_notes(at_a: Str, at_d: Str, columns: Size = 80) -> Sitting {
  var current = cottage()
  current.change_sketch(:rename(at(1, 1), at_a))
  current.change_sketch(:rename(at(1, 7), at_d))
  var sitting = Sitting.new(current, columns)
  _ = sitting.press("2m")
  sitting
}

test "a note can be read whole at its stop, and on the plan" {
  (upper, lower) = ("behind the sofa, upper socket", "behind the sofa, lower socket")
  columns: Size = each(80, 132)
  var sitting = walking_with_notes(upper, lower, columns)
  for (letter, note) in [("A", upper), ("D", lower)] {
    name = "Living room {letter} ({note})"
    _ = sitting.press("2")
    expect sidebar_words(sitting.answer_at(letter, ""), columns).contains(name)
    expect sidebar_words(sitting.press_at(letter, ""), columns).contains(name)
  }
}

test "a note of 500 letters leaves the finding, the question and the keys in sight" {
  var sitting = walking_with_notes("x".repeat(500), "")
  while sitting.state.outlet_underfoot() != 0 {
    expect sitting.press(" ").contains("end the round")
  }

  words = sidebar_words(sitting.press(""), 80)
  expect words.contains("Could be 1-12.") and words.contains("Is it lit or dark?")
  expect words.contains("Arrows walk") and words.contains("Enter end the round")

  // It's also the next stop, once she steps away.
  words_beside = sidebar_words(sitting.press(right), 80)
  expect words_beside.contains("Next: Living room A (x") and words_beside.contains("end the round")
}

test "two names of 60 columns are whole, underfoot and as the next stop, and so is a retest's" {
  note = "behind the big sofa by the window, upper socket"
  var current = cottage()
  for spot in [at(1, 1), at(6, 1)] { current.change_sketch(:rename(spot, note)) }
  var sitting = Sitting.new(current)
  sitting.state.save_problem = "the disk is full"
  _ = sitting.press("2m")
  words = sidebar_words(sitting.answer_at("B", "d"), 80)
  expect words.contains("Living room B ({note}) Could be 1-6. Next: Living room A ({note})")
  expect sitting.press("r").contains("Retest Living room B ({note})?")
}
