import json
import ./moves { general_moves }
import ./reading { check_in_sight, has_dialog }
import ./rules { check_keys }
import ./samples { at, finish_testing, flat, great_hall }
import ./typing { Sitting, escape, in_flat, right, up }

test "the rules hold whatever keys are pressed" (choices: List<u8>) {
  set_time_limit(120s)
  var sitting = in_flat()
  _ = sitting.press("2m")
  for choice in choices {
    check_keys(edit sitting, general_moves[choice % general_moves.size])
  }

  expect json.decode<Project>(json.encode(sitting.state.project)) == sitting.state.project
}

// Returns the flat on the largest panel, with stairs, a long note and a contradiction at outlet B.
// In its one round, the pattern's low six bits say which of every six breakers are off.
fn crowded_flat(pattern: u8) -> Project {
  var current = Project.untested(flat(), 99), off = List<Breaker>()
  current.change_sketch(:add_room("Cellar", Outline.between(at(0, 0, -1), at(4, 4, -1))))
  current.change_sketch(:add_stairs(at(2, 2, -1)))
  current.change_sketch(:rename(at(7, 1), "behind the bookcase, ".repeat(9)))
  for breaker in 1..=99 {
    if ((pattern >> (breaker % 6)) & 1) == 1 { off.push(breaker) }
  }

  current.start_round(Round { off })
  for lamp in [Lamp.dark, :lit] { current.record(1, lamp) }
  current
}

// Two of every three, which makes the longest list.
const longest_pattern: u8 = 0b110110

// These keys visit every screen and dialog of a `crowded_flat`, and each leads to the words beside
// it.
const grand_tour: List<(Text, Text)> = [
  ("", "erase what's here"),
  ("p", "What's the highest number on the panel?"),
  (escape, "Panel of 99 breakers"),
  ("{right}{up}x", "Erase Kitchen?"),
  (escape, "Kitchen"),
  ("2", "Round 2"),
  ("b", "drop this setting"),
  ("m", "Round 1: 2 stops left"),
  (" dl", "No breaker fits"),
  ("uududud", "Could be 1, 2, 4, 5"),
  ("r", "leave them as they are"),
  (escape, "Round 1: 1 stop left"),
  ("\r", "1 stop has no answer yet"),
  ("y", "my panel matches"),
  ("\r", "and then press m."),
  ("m ", "or dark?"),
  ("3 ", "Round 1: dark with 1, 2, 4"),
  ("r", "Round 1: lit with 1, 2, 4"),
  (escape, "Kitchen B"),
  ("4", "PANEL DIRECTORY"),
  ("5k", "1 Stays on"),
  ("n", "What does the old label at 1 say?"),
  ("Oven\re", "clear those first"),
]

test "the longest list of breakers, the warnings and the count to retest all stay in sight" {
  var sitting = Sitting.new(crowded_flat(longest_pattern))
  sitting.state.save_problem = each("", "the disk is full")
  for (keys, words) in grand_tour {
    check_keys(edit sitting, keys)
    expect sitting.press("").contains(words)
  }
}

fn check_names(room: Str, note: Str, pattern: u8) {
  var current = crowded_flat(pattern)
  for spot in [at(2, 1), at(6, 2)] { current.change_sketch(:rename(spot, room)) }
  for spot in [at(1, 1), at(3, 3), at(7, 1)] { current.change_sketch(:rename(spot, note)) }
  var sitting = Sitting.new(current)
  sitting.state.save_problem = "the disk is full"

  // These stop at A on the sketch, on the walk with each kind of finding, and on the plan.
  check_keys(edit sitting, "{up}2bm dlu l3   ")
}

type WordLength = Int where 1 <= it <= 35

test "any name is whole up to 60 columns, and none hides a finding, the question or a key" (
  room: WordLength,
  note: List<WordLength>,
  is_wide: Bool,
  pattern: u8,
) {
  set_time_limit(120s)
  words = note.map(length => if is_wide { "台".repeat(length / 2) } else { "n".repeat(length) })
  check_names("R".repeat(room), words.join(" "), pattern)
}

test "so are the names that take the most rows, or are far too long" {
  (room, note) = each(
    ("R " + "R".repeat(28), "{"n".repeat(27)} n"),
    ("R".repeat(14), "{"n".repeat(14)} {"n".repeat(15)} {"n".repeat(14)}"),
    ("R".repeat(500), "n ".repeat(500)),
  )
  check_names(room, note, each(0, longest_pattern))
}

test "the question about the printout leaves the warnings in sight" {
  var sitting = Sitting.new(crowded_flat(longest_pattern))
  _ = sitting.press("4")
  (sitting.state.save_problem, sitting.state.printout) = ("the disk is full", :asking)
  screen = sitting.press("")
  expect screen.contains("Replace panel-directory.txt?")
    and not screen.lower_ascii().contains("safe")
  check_in_sight(sitting.state, screen, sitting.columns)
}

test "each group that's proposed for the largest panel is all in sight" {
  var current = great_hall(99, 99)
  finish_testing(edit current, (before, round) => {
    var sitting = Sitting.new(before)
    for keys in [if round.is_check { "3c" } else { "2" }, "m d"] {
      screen = sitting.press(keys)
      check_in_sight(sitting.state, screen, sitting.columns)
    }

    expect sitting.state.current_round() == round
  })

  expect current.double_checked_count() == 99
}

type FewChoices = List<u8> where it.size <= 12

test "the rules hold whatever keys are pressed on a large panel" (
  pattern: u8,
  is_saved: Bool,
  choices: FewChoices,
) {
  set_time_limit(120s)
  var sitting = Sitting.new(crowded_flat(pattern))
  if not is_saved { sitting.state.save_problem = "the disk is full" }
  check_keys(edit sitting, "2bm")
  for choice in choices {
    check_keys(edit sitting, general_moves[choice % general_moves.size])
  }
}

test "every screen can be drawn at any size, and the keys do the same there" (
  columns: u8,
  rows: u8,
) {
  set_time_limit(120s)
  var usual = Sitting.new(crowded_flat(longest_pattern)), resized = Sitting.new(usual.state.project)
  resized.session.resize((Int(columns), Int(rows)))
  for (keys, words) in grand_tour {
    _ = usual.press(keys)
    screen = resized.press(keys)
    expect resized.state.project == usual.state.project
      and resized.state.screen == usual.state.screen
    if columns >= 80 and rows >= 24 {
      expect screen.contains(words)
      check_in_sight(resized.state, screen, columns)
    } else if columns >= 60 and rows >= 6 and not has_dialog(resized.state) {
      // This is smaller than README.md asks for, but the caution still has a row.
      expect screen.contains(wording.caution)
    }
  }
}

test "every screen is whole at the sizes just above the smallest" {
  var sitting = Sitting.new(crowded_flat(longest_pattern), each(80, 81, 132), each(24, 25, 26))
  sitting.state.save_problem = "the disk is full"
  for (keys, words) in grand_tour {
    screen = sitting.press(keys)
    expect screen.contains(words)
    check_in_sight(sitting.state, screen, sitting.columns)
  }
}
