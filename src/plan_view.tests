// The colored plan, and its legend.
import ./samples { Fates, at, room_names, tested_house }
import ./typing { Sitting, in_mapped_flat, left }

// The map begins inside a border, below the tabs.
fn cell_at(screen: Str, window: Window, spot: Spot) -> Text {
  row = screen.lines()[2 + spot.y - window.top].char_list()
  column = 1 + (spot.x - window.left) * 2
  "{row[column]}{row[column + 1]}"
}

test "the last round ends in a plan, with each outlet in its breaker's color" {
  var sitting = in_mapped_flat([:breaker(2), :breaker(4), :breaker(2)])
  screen = sitting.press("")
  expect screen.contains("Every outlet is mapped.") and screen.contains("3/3 mapped")
  expect screen.contains(" 2 Kitchen, Den") and screen.contains(" 4 Kitchen")

  chips =
    sitting.frame().runs().flat_map(row => row.filter(run => run.style.background is not :usual))
  expect chips.count(chip => chip == breaker_mark(2)) == 3  // two outlets and the legend
  expect chips.count(chip => chip == breaker_mark(4)) == 2
  expect breaker_color(2) != breaker_color(4)
}

test "the plan marks each outlet with its breaker, and its legend has that floor's" (fates: Fates) {
  for floor in [0, 1] {
    var sitting = Sitting.new(tested_house(fates))
    screen = sitting.press(if floor == 0 { "3" } else { "3+" })
    window = sitting.state.window else panic("the plan has been drawn")
    var rooms = Map<Int, List<Text>>()
    for id, fate in fates {
      spot = sitting.state.project.sketch.outlets[id].at
      if spot.floor != floor { continue }
      mark = cell_at(screen, window, spot)
      if fate.breaker() is some(breaker) {
        expect mark.trim() == "{breaker}"
        rooms.get_or_insert(breaker, []).push_unique(room_names[id % 3])
      } else {
        expect mark.trim() == if fate is :contradicted(_) { "!!" } else { "○" }
      }
    }

    beside_map = screen.lines().map(line => line.split_text("│").last()?.trim() else "")
    expect beside_map[2..].filter(line => line.get(0) is some('1'..='9')).join("\n")
      == rooms.keys().sorted().map(breaker => "{breaker} {rooms[breaker].join(", ")}").join("\n")
  }
}

test "the legend and the finding name a pair, and the map shows its lower number" {
  var current = tested_house([:mapped(7)])
  current.toggle_mark(:tied, 5)
  var sitting = Sitting.new(current)
  screen = sitting.press("3")
  window = sitting.state.window else panic("the plan has been drawn")
  expect screen.contains("5+7 Hall") and cell_at(screen, window, at(1, 1)) == " 5"
  expect sitting.press(" ").contains("Breaker 5+7.")
}

test "an outlet that's never lit or never dark gets no breaker, and can be retested alone" {
  (feed, reason) =
    each((survey.Feed.nothing, "Never lit."), (survey.Feed.elsewhere, "Never went dark."))
  var sitting = in_mapped_flat([:breaker(2), feed, :breaker(2)])
  screen = sitting.press("")
  expect screen.contains("1 to retest  2/3 mapped") and screen.contains(reason)
  expect sitting.press("ry2").contains("Then visit 1 outlet.")
  expect sitting.map_house([:breaker(2), :breaker(3), :breaker(2)]).contains("3/3 mapped")
}

test "Space on the plan goes to the conflicts first, and then to each other outlet" {
  var sitting = in_mapped_flat([:breaker(1), :breaker(1), :nothing])
  expect sitting.press("{left} ").contains("Den C")
  expect sitting.press(" ").contains("Kitchen A") and sitting.press(" ").contains("Kitchen B")
}
