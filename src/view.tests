// What stays in sight on every screen, at every size.
import ./reading { check_in_sight, has_dialog }
import ./rules { check_keys }
import ./samples { crowded_flat, finish_testing, great_hall, longest_pattern }
import ./typing { Sitting, escape, in_cottage, right, up }

// These keys visit every screen and dialog of a `crowded_flat`, and each leads to the words beside
// it.
const grand_tour: List<(Text, Text)> = [
  ("", "erase what's here"),
  ("p", "What's the highest number on the panel?"),
  (escape, "Panel of 99 breakers"),
  ("{right}{up}x", "Erase Kitchen?"),
  (escape, "Kitchen"),
  ("2", "Round 2"),
  ("b", "drop this setting"),
  ("m", "Round 1: 2 stops left"),
  (" dl", "No breaker fits"),
  ("uududud", "Could be 1, 2, 4, 5"),
  ("r", "leave them as they are"),
  (escape, "Round 1: 1 stop left"),
  ("\r", "1 stop has no answer yet"),
  ("y", "my panel matches"),
  ("\r", "and then press m."),
  ("m ", "or dark?"),
  ("3 ", "Round 1: dark with 1, 2, 4"),
  ("r", "Round 1: lit with 1, 2, 4"),
  (escape, "Kitchen B"),
  ("4", "PANEL DIRECTORY"),
  ("5k", "1 Stays on"),
  ("n", "What does the old label at 1 say?"),
  ("Oven\re", "clear those first"),
]

test "the longest list of breakers, the warnings and the count to retest all stay in sight" {
  var sitting = Sitting.new(crowded_flat(longest_pattern))
  sitting.state.save_problem = each("", "the disk is full")
  for (keys, words) in grand_tour {
    check_keys(edit sitting, keys)
    expect sitting.press("").contains(words)
  }
}

test "the question about the printout leaves the warnings in sight" {
  var sitting = Sitting.new(crowded_flat(longest_pattern))
  _ = sitting.press("4")
  (sitting.state.save_problem, sitting.state.printout) = ("the disk is full", :asking)
  screen = sitting.press("")
  expect screen.contains("Replace panel-directory.txt?")
    and not screen.lower_ascii().contains("safe")
  check_in_sight(sitting.state, screen, sitting.columns)
}

test "each group that's proposed for the largest panel is all in sight" {
  var current = great_hall(99, 99)
  finish_testing(edit current, (before, round) => {
    var sitting = Sitting.new(before)
    for keys in [if round.is_check { "3c" } else { "2" }, "m d"] {
      screen = sitting.press(keys)
      check_in_sight(sitting.state, screen, sitting.columns)
    }

    expect sitting.state.current_round() == round
  })

  expect current.double_checked_count() == 99
}

test "the tabs close up to keep long counts in sight" {
  var sitting = in_cottage()
  expect sitting.press("2m{" dl".repeat(12)}").lines()[0]
    == " 1 Sketch 2 Test 3 Plan 4 Directory 5 Panel q Quit     12 to retest  0/16 mapped"
}

test "every screen can be drawn at any size, and the keys do the same there" (
  columns: u8,
  rows: u8,
) {
  set_time_limit(120s)
  var usual = Sitting.new(crowded_flat(longest_pattern)), resized = Sitting.new(usual.state.project)
  resized.session.resize((Int(columns), Int(rows)))
  for (keys, words) in grand_tour {
    _ = usual.press(keys)
    screen = resized.press(keys)
    expect resized.state.project == usual.state.project
      and resized.state.screen == usual.state.screen
    if columns >= 80 and rows >= 24 {
      expect screen.contains(words)
      check_in_sight(resized.state, screen, columns)
    } else if columns >= 60 and rows >= 6 and not has_dialog(resized.state) {
      // This is smaller than README.md asks for, but the caution still has a row.
      expect screen.contains(wording.caution)
    }
  }
}

test "every screen is whole at the sizes just above the smallest" {
  var sitting = Sitting.new(crowded_flat(longest_pattern), each(80, 81, 132), each(24, 25, 26))
  sitting.state.save_problem = "the disk is full"
  for (keys, words) in grand_tour {
    screen = sitting.press(keys)
    expect screen.contains(words)
    check_in_sight(sitting.state, screen, sitting.columns)
  }
}
