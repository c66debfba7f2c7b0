// Random keys on every screen. The tests of a feature are in the file that's named for it.
import json
import ./moves { general_moves }
import ./rules { check_keys }
import ./samples { crowded_flat }
import ./typing { Sitting, in_flat }

test "the rules hold whatever keys are pressed" (choices: List<u8>) {
  set_time_limit(120s)
  var sitting = in_flat()
  _ = sitting.press("2m")
  for choice in choices {
    check_keys(edit sitting, general_moves[choice % general_moves.size])
  }

  expect json.decode<Project>(json.encode(sitting.state.project)) == sitting.state.project
}

type FewChoices = List<u8> where it.size <= 12

test "the rules hold whatever keys are pressed on a large panel" (
  pattern: u8,
  is_saved: Bool,
  choices: FewChoices,
) {
  set_time_limit(120s)
  var sitting = Sitting.new(crowded_flat(pattern))
  if not is_saved { sitting.state.save_problem = "the disk is full" }
  check_keys(edit sitting, "2bm")
  for choice in choices {
    check_keys(edit sitting, general_moves[choice % general_moves.size])
  }
}
