// A slow model of the rules, to compare the program with. It works from the bare answers, and has
// to stay apart from the survey's verdicts and the planner, or one slip would change both.
import ./project { Project }
import ./reading { can_be_set }
import ./survey { Breaker, OutletId, Round, Survey }

// Returns how many answers that count would be wrong, for each thing that might feed the outlet:
// the numbers in order, then nothing, then another panel. In each round a pair stands as whichever
// half does better there, and an empty slot has too many ever to be in question.
fn wrong_answers(record: Survey, outlet: OutletId) -> List<Int> {
  counted = record.answers_at(outlet).filter(answer => not answer.is_set_aside)
  var wrong: List<Int> = List.filled(record.breaker_count + 2, 0)
  for round, answers in counted.group_by(answer => answer.round) {
    var in_round: List<Int> = List.filled_by(wrong.size, feed => answers.count(answer => {
      (answer.lamp is :dark) != is_dark(record, feed, record.rounds[round])
    }))

    for number, other in record.panel.partners {
      in_round[number - 1] = min(in_round[number - 1], in_round[other - 1])
    }

    for feed, count in in_round { wrong[feed] += count }
  }

  for number in record.panel.empty { wrong[number - 1] = Int.max_value() }
  wrong
}

fn is_dark(record: Survey, feed: Int, round: Round) -> Bool {
  if feed >= record.breaker_count { return feed == record.breaker_count }
  round.off.any(breaker => breaker == feed + 1)
}

// Works out from the bare answers the numbers of the outlet's breaker. It has none if it isn't
// mapped.
fn mapped_numbers(record: Survey, outlet: OutletId) -> List<Breaker> {
  var numbers = List<Breaker>()
  for feed, count in wrong_answers(record, outlet) {
    if count > 0 { continue }
    if feed >= record.breaker_count { return [] }
    numbers.push(feed + 1)
  }

  match numbers {
    [_] => numbers
    [lower, higher] if record.panel.partners.get(lower) == higher => numbers
    else => []
  }
}

// Works out from the bare answers whether only breakers that stay on keep the outlet unsettled.
pub fn is_left_unsettled(record: Survey, outlet: OutletId) -> Bool {
  wrong = wrong_answers(record, outlet)
  var fitting = Set<Breaker>()
  for number in 1..=record.breaker_count {
    if wrong[number - 1] == 0 { fitting.add(min(number, record.panel.other_half(number))) }
  }

  (was_lit, was_dark) = (wrong[record.breaker_count] > 0, wrong[record.breaker_count + 1] > 0)
  was_lit
    and fitting.size > (if was_dark { 1 } else { 0 })
    and record.panel.staying_on.has_all(fitting)
}

// Works out from the bare answers whether a visit in the latest round would tell her something.
pub fn is_due(record: Survey, outlet: OutletId) -> Bool {
  latest = record.rounds.size - 1
  is_answered =
    record.answers_at(outlet).any(answer => { answer.round == latest and not answer.is_set_aside })

  not is_answered and is_due_in(record, outlet, record.rounds[latest])
}

fn is_due_in(record: Survey, outlet: OutletId, round: Round) -> Bool {
  wrong = wrong_answers(record, outlet)
  if not wrong[..record.breaker_count].has(0) { return false }
  if round.lone_breaker is some(breaker) and mapped_numbers(record, outlet).first() != breaker {
    return false
  }

  // Once a single feed is left, only a double-check goes on, to those that one slip would allow.
  fitting_pairs = record.panel.partners.count((number, _) => wrong[number - 1] == 0) / 2
  is_settled = wrong.count(count => count == 0) - fitting_pairs == 1
  allowed = if is_settled and round.is_check { 1 } else { 0 }
  var lamps = Set<Bool>()
  for feed, count in wrong {
    if count <= allowed { lamps.add(is_dark(record, feed, round)) }
  }

  lamps.size == 2
}

// Works out from the bare answers the round that o should offer at this outlet, if any.
pub fn expected_lone_check(current: Project, outlet: OutletId) -> Round? {
  off = mapped_numbers(current.survey, outlet)
  round = Round { lone_breaker: try off.first(), is_check: true, off }
  has_stop = current.sketch.outlets.any((id, _) => is_due_in(current.survey, id, round))
  if has_stop and can_be_set(current.survey.panel, round.off) { round } else { none }
}
