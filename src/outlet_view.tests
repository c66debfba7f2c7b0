// An outlet's name in the sidebar, and what it must leave in sight.
import ./reading { sidebar_words }
import ./rules { check_keys }
import ./samples { at, cottage, crowded_flat, longest_pattern }
import ./typing { Sitting, right, up }

// Opens the cottage's first walk, with these notes at A and D.
fn walking_with_notes(at_a: Str, at_d: Str, columns: Size = 80) -> Sitting {
  var current = cottage()
  current.change_sketch(:rename(at(1, 1), at_a))
  current.change_sketch(:rename(at(1, 7), at_d))
  var sitting = Sitting.new(current, columns)
  _ = sitting.press("2m")
  sitting
}

fn check_names(room: Str, note: Str, pattern: u8) {
  var current = crowded_flat(pattern)
  for spot in [at(2, 1), at(6, 2)] { current.change_sketch(:rename(spot, room)) }
  for spot in [at(1, 1), at(3, 3), at(7, 1)] { current.change_sketch(:rename(spot, note)) }
  var sitting = Sitting.new(current)
  sitting.state.save_problem = "the disk is full"

  // These stop at A on the sketch, on the walk with each kind of finding, and on the plan.
  check_keys(edit sitting, "{up}2bm dlu l3   ")
}

test "a note can be read whole at its stop, and on the plan" {
  (upper, lower) = ("behind the sofa, upper socket", "behind the sofa, lower socket")
  columns: Size = each(80, 132)
  var sitting = walking_with_notes(upper, lower, columns)
  for (letter, note) in [("A", upper), ("D", lower)] {
    name = "Living room {letter} ({note})"
    _ = sitting.press("2")
    expect sidebar_words(sitting.answer_at(letter, ""), columns).contains(name)
    expect sidebar_words(sitting.press_at(letter, ""), columns).contains(name)
  }
}

test "a note of 500 letters leaves the finding, the question and the keys in sight" {
  var sitting = walking_with_notes("x".repeat(500), "")
  while sitting.state.outlet_underfoot() != 0 {
    expect sitting.press(" ").contains("end the round")
  }

  words = sidebar_words(sitting.press(""), 80)
  expect words.contains("Could be 1-12.") and words.contains("Is it lit or dark?")
  expect words.contains("Arrows walk") and words.contains("Enter end the round")

  // It's also the next stop, once she steps away.
  words_beside = sidebar_words(sitting.press(right), 80)
  expect words_beside.contains("Next: Living room A (x") and words_beside.contains("end the round")
}

test "two names of 60 columns are whole, underfoot and as the next stop, and so is a retest's" {
  note = "behind the big sofa by the window, upper socket"
  var current = cottage()
  for spot in [at(1, 1), at(6, 1)] { current.change_sketch(:rename(spot, note)) }
  var sitting = Sitting.new(current)
  sitting.state.save_problem = "the disk is full"
  _ = sitting.press("2m")
  words = sidebar_words(sitting.answer_at("B", "d"), 80)
  expect words.contains("Living room B ({note}) Could be 1-6. Next: Living room A ({note})")
  expect sitting.press("r").contains("Retest Living room B ({note})?")
}

type WordLength = Int where 1 <= it <= 35

test "any name is whole up to 60 columns, and none hides a finding, the question or a key" (
  room: WordLength,
  note: List<WordLength>,
  is_wide: Bool,
  pattern: u8,
) {
  set_time_limit(120s)
  words = note.map(length => if is_wide { "台".repeat(length / 2) } else { "n".repeat(length) })
  check_names("R".repeat(room), words.join(" "), pattern)
}

test "so are the names that take the most rows, or are far too long" {
  (room, note) = each(
    ("R " + "R".repeat(28), "{"n".repeat(27)} n"),
    ("R".repeat(14), "{"n".repeat(14)} {"n".repeat(15)} {"n".repeat(14)}"),
    ("R".repeat(500), "n ".repeat(500)),
  )
  check_names(room, note, each(0, longest_pattern))
}
