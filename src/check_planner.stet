// Plans the double-check, which catches a wrong answer at an outlet that's already mapped.
//
// Halving leaves no answer to spare, so a wrong one leads to a wrong breaker and not to a
// contradiction. Each feed that's just one wrong answer away is a doubt, which a round clears if
// the lamp would differ between that feed and the outlet's breaker. A plan is a list of rounds that
// clears every doubt, and a shorter one saves trips.
part of planner

// An outlet's breaker, and a rival that would fit if one of its answers were wrong.
type Doubt = (Feed, Feed)

// Returns a round that tells assigned breakers from their rivals, or none if no allowed one could.
//
// A plan that's made afresh can be longer than an earlier one, though there's less left to check.
// So the earlier plans are made again, and it follows whichever has the fewest rounds to go.
pub fn propose_check(survey: Survey, outlets: [OutletId]) -> Round? {
  claim if result is some(round) { can_be_proposed(survey, round) }
  claim (result is none) == every outlet in outlets { doubts_at(survey, outlet).is_empty() }

  doubts = doubts_in(survey, outlets)
  if doubts.is_empty() { return none }

  var best = plan_checks(survey, doubts)
  for earlier in since_mapping(survey, outlets) {
    invariant every round in best { can_be_proposed(survey, round) }

    if best.size == 1 { break }
    rest = still_needed(plan_checks(earlier, doubts_in(earlier, outlets)), doubts)
    if rest.size < best.size { best = rest }
  }

  best[0]
}

// Returns the rounds that clear all of these doubts, if she finishes each and no answer was wrong.
//
// Rivals differ in one round, so most are told apart by switching off the breakers that have been
// off an odd number of times, as a parity bit would.
fn plan_checks(survey: Survey, doubts: Set<Doubt>) -> List<Round> {
  claim every round in result { can_be_proposed(survey, round) }

  choices = survey.switchable()
  var plan = List<Round>(), left = copy doubts, history = copy survey.rounds
  while not left.is_empty() {
    invariant every round in plan { can_be_proposed(survey, round) }

    parity = choices.filter(breaker => history.count(round => round.off.has(breaker)) % 2 == 1)

    // The second part of the cost leaves a breaker on if switching it off would add nothing.
    off = improve(parity, choices, group => {
      (left.count(doubt => not clears(group, doubt)), group.size)
    })

    next = Round { off: survey.panel.numbers_of(off), is_check: true }
    left.retain(doubt => not clears(next.off, doubt))
    if history.last() != next { history.push(next) }  // Otherwise she'd resume the last round.
    plan.push(next)
  }

  plan
}

// Returns the earlier surveys that are worth planning from, newest first. They go back a round at a
// time, to the moment when the house was mapped. In each, every outlet that's mapped now has the
// same suspects as now, and only answers that it still has.
fn since_mapping(survey: Survey, outlets: [OutletId]) -> List<Survey> {
  claim every state in result {
    state.breaker_count == survey.breaker_count and identical(state.panel, survey.panel)
  }

  var states = List<Survey>(), later = copy survey
  while later.before_latest_round() is some(earlier) {
    narrowed = outlets.filter(outlet => earlier.suspects(outlet) != later.suspects(outlet))
    if not narrowed.is_empty() {
      if when_just_mapped(earlier, later, narrowed) is some(mapped) { states.push(mapped) }
      break
    }

    states.push(earlier)
    later = earlier
  }

  states
}

// Rebuilds the survey as it was when the last round of the mapping had done its job. The surveys
// are from before and after that round, which narrowed down these outlets.
//
// On that walk she may also have answered at outlets that were already mapped. Those answers clear
// some doubts, which can lead `plan_checks` to a longer plan than it would have made without them.
// The shorter plan still clears all that's left, so making it again saves that trip. True answers
// narrow down just an ordinary round's stops, so replaying only those leaves out the extra ones.
//
// It's none for a double-check, whose stops include mapped outlets. The file doesn't keep the order
// of answers across outlets, so there's no telling which came first. README.md's limits say so.
fn when_just_mapped(before: Survey, after: Survey, narrowed: [OutletId]) -> Survey? {
  round = try after.rounds.last()
  if round.is_check { return none }

  var mapped = copy before
  mapped.start_round(round)
  for outlet in narrowed {
    if after.latest_lamp(outlet) is some(lamp) { mapped.record(outlet, lamp) }
  }

  mapped
}

// Returns the rounds of an earlier plan that it takes to clear today's doubts.
//
// The plan clears them all, since each was a doubt when it was made. By `since_mapping`, a mapped
// outlet had the same breaker then, and no other feed fitted, so each of today's rivals had at
// least one answer against it. The outlet has only gained answers since, and the rival has just one
// against it now. So it had just one then, and was a rival then too.
fn still_needed(plan: [Round], doubts: Set<Doubt>) -> List<Round> {
  claim every round in result { plan.has(round) }

  var needed = List<Round>(), left = copy doubts
  for round in plan {
    if left.any(doubt => clears(round.off, doubt)) { needed.push(round) }
    left.retain(doubt => not clears(round.off, doubt))
  }

  if not left.is_empty() { panic("an earlier plan clears every doubt that's left") }
  needed
}

fn clears(off: [Breaker], doubt: Doubt) -> Bool { doubt.0.lamp(off) != doubt.1.lamp(off) }

fn doubts_in(survey: Survey, outlets: [OutletId]) -> Set<Doubt> {
  claim result.is_empty() == every outlet in outlets { doubts_at(survey, outlet).is_empty() }

  var doubts = Set<Doubt>()
  for index, outlet in outlets {
    invariant doubts.is_empty()
      == every done in outlets[..index] { doubts_at(survey, done).is_empty() }

    for doubt in doubts_at(survey, outlet) { doubts.add(doubt) }
  }

  doubts
}

// Pairs the outlet's breaker, if it has one, with each rival that an allowed setting can tell from
// it.
pub fn doubts_at(survey: Survey, outlet: OutletId) -> List<Doubt> {
  :assigned(breaker) = survey.verdict(outlet) else return []
  assigned = Feed.breaker(breaker)
  rivals = survey.rivals(outlet).filter(rival => {
    not (survey.is_always_lit(assigned) and survey.is_always_lit(rival))
  })

  rivals.map(rival => (assigned, rival))
}
