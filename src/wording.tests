import ./reading { read_numbers }
import ./survey { Round }

// There are few, so that they often make runs.
type Neighbor = Int where 90 <= it <= 99

test "a list of breakers reads back as the same ones, in order" (
  scattered: List<Breaker>,
  neighbors: List<Neighbor>,
) {
  breakers = scattered + neighbors.map(number => Breaker(number))
  expect read_numbers(numbers(breakers))
    == Set.of(breakers.map(breaker => Int(breaker))).keys().sorted()
}

test "a finding names both halves of a pair, and no range takes in a pair or an empty slot" {
  var survey = Survey.new(14)
  survey.toggle_mark(:tied, 5)
  survey.toggle_mark(:empty, 11)
  expect finding(survey, 0) == "Could be 1-4, 5+7, 6, 8-10, 12-14."
  survey.start_round(Round { off: [5, 7] })
  survey.record(0, :dark)
  expect finding(survey, 0) == "Could be 5+7, but not yet seen lit."
}

test "a finding blames breakers that stay on only once no setting could tell more" {
  var survey = Survey.new(4)
  for number in [1, 4] { survey.toggle_mark(:stays_on, number) }
  survey.start_round(Round { off: [2] })
  survey.record(0, :lit)
  expect finding(survey, 0) == "Could be 1, 3, 4."
  survey.start_round(Round { off: [3] })
  survey.record(0, :lit)
  expect finding(survey, 0) == "Could be 1, 4, which stay on."
  survey.toggle_mark(:stays_on, 1)
  expect finding(survey, 0) == "Could be 1, 4."
  survey.toggle_mark(:empty, 1)
  expect finding(survey, 0) == "Could be 4, which stays on."
}
