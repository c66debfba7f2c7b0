// Each pair is the breakers that were off in a round, and the answer at outlet 0.
fn surveyed(breaker_count: Breaker, tests: [(List<Breaker>, Lamp)]) -> Survey {
  var survey = Survey.new(breaker_count)
  for (off, lamp) in tests {
    survey.start_round(Round { off })
    survey.record(0, lamp)
  }

  survey
}

test "each answer narrows the candidates, until one is left" {
  expect surveyed(4, []).candidates(0) == [1, 2, 3, 4]
  expect surveyed(4, [([1, 2], :dark)]).candidates(0) == [1, 2]
  expect surveyed(4, [([1, 2], :dark)]).verdict(0) == :open
  expect surveyed(4, [([1, 2], :dark), ([1, 3], :lit)]).verdict(0) == :assigned(2)
}

test "an answer says nothing about another outlet" {
  expect surveyed(4, [([1], :dark)]).candidates(1) == [1, 2, 3, 4]
}

test "an outlet that has only been dark, or only lit, isn't assigned" {
  dark = surveyed(2, [([1], :dark)])
  expect dark.suspects(0) == [:breaker(1), :nothing] and dark.verdict(0) == :open
  lit = surveyed(2, [([1], :lit)])
  expect lit.suspects(0) == [:breaker(2), :elsewhere] and lit.verdict(0) == :open
  expect surveyed(1, []).verdict(0) == :open
}

test "a contradiction takes an assignment away, however many answers agree with it" {
  survey = surveyed(2, [([1], :dark), ([2], :lit), ([1], :dark), ([1], :lit), ([1], :dark)])
  expect survey.verdict(0) == :conflict and survey.answers_at(0).size == 5
}

test "a breaker that's counted later was on in the earlier rounds" {
  var survey = surveyed(2, [([1], :lit), ([2], :lit)])
  expect survey.verdict(0) == :conflict
  survey.set_breaker_count(3)
  expect survey.suspects(0) == [:breaker(3), :elsewhere]
}

test "an answer can be taken back only in its own round, and stays in the record" {
  var survey = surveyed(4, [([1, 2], :dark), ([1, 3], :lit)])
  survey.record(0, :dark)
  survey.take_back(0)
  expect survey.verdict(0) == :assigned(2) and survey.latest_lamp(0) == :lit
  survey.take_back(0)
  survey.take_back(0)
  expect survey.candidates(0) == [1, 2] and survey.latest_lamp(0) is none
  expect survey.answers_at(0).map(answer => answer.is_set_aside) == [false, true, true]
}

test "a retest starts an outlet again, and keeps its old answers" {
  var survey = surveyed(2, [([1], :dark), ([1], :lit)])
  survey.retest(0)
  expect survey.candidates(0) == [1, 2] and survey.answers_at(0).size == 2
}

test "an answer from an earlier round can't be taken back, and one that's set aside stays so" {
  var survey = surveyed(4, [([1, 2], :dark), ([1, 3], :lit)])
  survey.take_back(0)
  survey.start_round(Round { off: [1] })
  before = copy survey
  survey.take_back(each(0, 1))  // Outlet 1 has no answers.
  expect survey == before
}

test "an empty slot fits no outlet" {
  var survey = surveyed(4, [([1, 2], :dark), ([3], :lit)])
  survey.toggle_mark(:empty, 1)
  expect survey.verdict(0) == :assigned(2) and survey.candidates(1) == [2, 3, 4]
  survey.toggle_mark(:empty, 2)
  expect survey.verdict(0) == :conflict
}

test "a pair takes the outlets of both its numbers, even from before the tie" {
  var survey = surveyed(4, [([each(1, 3)], :dark), ([], :lit)])
  survey.toggle_mark(:tied, 1)
  expect survey.verdict(0) == :assigned(1) and survey.candidates(1) == [1, 2, 4]
}

test "either answer fits a pair in a round that split it, but not both" {
  var survey = surveyed(4, [([1], each(Lamp.lit, Lamp.dark)), ([3], each(Lamp.lit, Lamp.dark))])
  survey.toggle_mark(:tied, 1)
  expect survey.candidates(0).has(1)

  survey.record(0, if survey.latest_lamp(0) == :lit { :dark } else { :lit })
  expect survey.verdict(0) == :conflict
  survey.take_back(0)
  expect survey.candidates(0).has(1)
}

test "a round that lists both halves of a pair, or neither, can still rule it out" {
  var survey = surveyed(4, [([1], :dark), each(([1, 3], Lamp.lit), ([2], Lamp.dark))])
  survey.toggle_mark(:tied, 1)
  expect survey.verdict(0) == :conflict
}

test "a pair is a rival if either number is one slip away, but isn't its own" {
  var survey = surveyed(4, [([1, 3], :dark), ([1], :dark), ([], :lit), ([4], :lit)])
  survey.toggle_mark(:tied, 2)
  expect survey.rivals(0) == [:breaker(3)]
  survey.toggle_mark(:tied, 1)
  expect survey.is_double_checked(0)

  survey = surveyed(4, [([1, 4], :dark), ([1], :dark), ([], :lit), ([], :lit)])
  survey.toggle_mark(:tied, 2)
  expect survey.rivals(0) == [:breaker(2)]
}

test "a round that split a pair doesn't help to double-check an outlet against it" {
  var survey = surveyed(4, [([1], :dark), ([1, 2], :dark), ([4], :lit), ([2], :lit), ([3], :lit)])
  expect survey.is_double_checked(0)
  survey.toggle_mark(:tied, 2)
  expect survey.verdict(0) == :assigned(1) and survey.rivals(0) == [:breaker(2)]
}

test "a breaker that stays on fits outlets as any other does" {
  var survey = surveyed(4, [([1], :dark), ([], :lit)])
  survey.toggle_mark(:stays_on, 1)
  expect survey.verdict(0) == :assigned(1) and survey.candidates(1) == [1, 2, 3, 4]
}
