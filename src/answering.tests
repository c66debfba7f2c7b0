// Giving answers, taking them back, and retesting an outlet.
import ./typing { Sitting, down, escape, in_cottage, in_flat, up }

test "an answer is recorded against the breakers that she confirmed" {
  var sitting = in_flat()
  expect sitting.press("2 {down} ").contains("Switch OFF 2, 3.")
  expect sitting.press("12").contains("Switch OFF 2, 3.")
  expect sitting.press("m{up}d").contains("Kitchen A: Could be 2, 3.")
}

test "no answer can be given at the panel, or in a new sitting, until the round is confirmed" {
  var sitting = in_flat()
  _ = sitting.press("2m{up}d")
  before = copy sitting.state.project
  sitting = Sitting.new(before)
  expect sitting.press("2{up}l").contains("At the panel") and sitting.state.project == before
  expect sitting.press("bm").contains("Round 1: 2 stops left")
}

test "a repeated answer is kept once, and a contrary one is kept and shown" {
  var sitting = in_flat()
  expect sitting.press("2m{up}dddl").contains("No breaker fits all of its answers.")
  expect sitting.state.project.survey.answers_at(0).map(answer => answer.lamp) == [:dark, :lit]
}

test "a slip of the finger can be taken back, which makes the outlet a stop again" {
  var sitting = in_flat()
  expect sitting.press("2m u").contains("Stand on an outlet that you've answered")
  expect sitting.press("dl").contains("1 to retest")
  expect not sitting.press("u").contains("to retest")
  expect sitting.press("u").contains("Round 1: 3 stops left")
}

test "contradictory answers are shown, and count until she confirms a retest" {
  var sitting = in_flat()
  review = sitting.press("2m dlr")
  expect review.contains("Round 1: dark with 1, 2 off")
    and review.contains("Round 1: lit with 1, 2 off")
  expect sitting.press(escape).contains("1 to retest")
  expect sitting.press("ry").contains("Kitchen A: Could be 1-4.")
  expect sitting.press("lr").contains("Round 1 (set aside): dark with 1, 2 off")
}

test "a long record doesn't hide the retest's keys, the caution or the answers that count" {
  var sitting = in_flat()
  review = sitting.press("2m {"dl".repeat(15)}rydr")
  expect review.contains("Round 1: dark with 1, 2 off")
    and review.contains("leave them as they are")
  expect review.contains(wording.caution)
  expect sitting.press("y").contains("Kitchen A: Could be 1-4.")
}

test "answers can still be reviewed once they've all been set aside" {
  var sitting = in_flat()
  review = sitting.press("2m dlryr")
  expect review.contains("Round 1 (set aside): dark with 1, 2 off")
    and review.contains("Round 1 (set aside): lit with 1, 2 off")
  expect not review.contains("set them aside")
  expect sitting.press(escape).contains("Plug in the lamp.")
}

test "an outlet with no answers has nothing to retest" {
  var sitting = in_cottage()
  sitting.look_at("A")
  sitting.expect_refused("r", "There are no answers here to retest.")
}
