// Plans the double-check, which catches a wrong answer at an outlet that's already mapped.
//
// Halving leaves no answer to spare, so a wrong one leads to a wrong breaker and not to a
// contradiction. Each feed that's just one wrong answer away is a doubt, which a round clears if
// the lamp would differ between that feed and the outlet's breaker. A plan is a list of rounds that
// clears every doubt, and a shorter one saves trips.
part of planner

// An outlet's breaker, and a rival that would fit if one of its answers were wrong.
type Doubt = (Feed, Feed)

// Returns a round that tells assigned breakers from their rivals, or none if no allowed one could.
//
// A plan that's made afresh can be longer than an earlier one, though there's less left to check.
// So the earlier plans are made again, and it follows whichever has the fewest rounds to go.
pub fn propose_check(survey: Survey, outlets: [OutletId]) -> Round? {
  claim if result is some(round) { can_be_proposed(survey, round) }
  claim (result is none) == every outlet in outlets { doubts_at(survey, outlet).is_empty() }

  doubts = doubts_in(survey, outlets)
  if doubts.is_empty() { return none }

  var best = plan_checks(survey, doubts)
  for earlier in since_mapping(survey, outlets) {
    invariant every round in best { can_be_proposed(survey, round) }

    if best.size == 1 { break }
    rest = still_needed(plan_checks(earlier, doubts_in(earlier, outlets)), doubts)
    if rest.size < best.size { best = rest }
  }

  best[0]
}

// Returns the rounds that clear all of these doubts, if she finishes each and no answer was wrong.
//
// Rivals differ in one round, so most are told apart by switching off the breakers that have been
// off an odd number of times, as a parity bit would.
fn plan_checks(survey: Survey, doubts: Set<Doubt>) -> List<Round> {
  claim every round in result { can_be_proposed(survey, round) }

  choices = survey.switchable()
  var plan = List<Round>(), left = copy doubts, history = copy survey.rounds
  while not left.is_empty() {
    invariant every round in plan { can_be_proposed(survey, round) }

    parity = choices.filter(breaker => history.count(round => round.off.has(breaker)) % 2 == 1)

    // The second part of the cost leaves a breaker on if switching it off would add nothing.
    off = improve(parity, choices, group => {
      (left.count(doubt => not clears(group, doubt)), group.size)
    })

    next = Round { off: survey.panel.numbers_of(off), is_check: true }
    left.retain(doubt => not clears(next.off, doubt))
    if history.last() != next { history.push(next) }  // Otherwise she'd resume the last round.
    plan.push(next)
  }

  plan
}

// Returns the survey as it stood before each of the latest rounds that changed no outlet's
// suspects, newest first. Last comes the moment when the last ordinary round had done its job,
// without any extra answers that she gave on that walk.
fn since_mapping(survey: Survey, outlets: [OutletId]) -> List<Survey> {
  claim every state in result {
    state.breaker_count == survey.breaker_count and identical(state.panel, survey.panel)
  }

  var states = List<Survey>(), later = copy survey
  while later.before_latest_round() is some(before) {
    var earlier = before
    narrowed = outlets.filter(outlet => earlier.suspects(outlet) != later.suspects(outlet))
    if narrowed.is_empty() {
      states.push(earlier)
      later = earlier
      continue
    }

    if later.rounds.last() is some(round) and not round.is_check {
      earlier.start_round(round)
      for outlet in narrowed {
        if later.latest_lamp(outlet) is some(lamp) { earlier.record(outlet, lamp) }
      }

      states.push(earlier)
    }

    break
  }

  states
}

// Returns the plan's rounds that it takes to clear these doubts, which are among its own.
fn still_needed(plan: [Round], doubts: Set<Doubt>) -> List<Round> {
  claim every round in result { plan.has(round) }

  var needed = List<Round>(), left = copy doubts
  for round in plan {
    if left.any(doubt => clears(round.off, doubt)) { needed.push(round) }
    left.retain(doubt => not clears(round.off, doubt))
  }

  if not left.is_empty() { panic("answers that change no suspects add no doubts") }
  needed
}

fn clears(off: [Breaker], doubt: Doubt) -> Bool { doubt.0.lamp(off) != doubt.1.lamp(off) }

fn doubts_in(survey: Survey, outlets: [OutletId]) -> Set<Doubt> {
  claim result.is_empty() == every outlet in outlets { doubts_at(survey, outlet).is_empty() }

  var doubts = Set<Doubt>()
  for index, outlet in outlets {
    invariant doubts.is_empty()
      == every done in outlets[..index] { doubts_at(survey, done).is_empty() }

    for doubt in doubts_at(survey, outlet) { doubts.add(doubt) }
  }

  doubts
}

// Pairs the outlet's breaker, if it has one, with each rival that an allowed setting can tell from
// it.
pub fn doubts_at(survey: Survey, outlet: OutletId) -> List<Doubt> {
  :assigned(breaker) = survey.verdict(outlet) else return []
  assigned = Feed.breaker(breaker)
  rivals = survey.rivals(outlet).filter(rival => {
    not (survey.is_always_lit(assigned) and survey.is_always_lit(rival))
  })

  rivals.map(rival => (assigned, rival))
}
