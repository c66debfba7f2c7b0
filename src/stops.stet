// Which outlets a round sends her to.
part of app

fn stops_in(current: Project) -> List<OutletId> {
  claim are_stops_of(current, result)

  current.sketch.outlets.keys().filter(outlet => is_stop(current, outlet))
}

// Returns whether the outlet still needs a visit in the current round.
fn is_stop(current: Project, outlet: OutletId) -> Bool {
  claim result == needs_visit(current, outlet)

  current.sketch.outlets.has(outlet)
    and current.survey.latest_lamp(outlet) is none
    and current.survey.rounds.last() is some(round)
    and is_useful_visit(current.survey, outlet, round)
}

// Returns whether the round may go to this outlet, and an answer there would tell her something.
fn is_useful_visit(record: Survey, outlet: OutletId, round: Round) -> Bool {
  claim result == is_useful(record, outlet, round)

  if round.lone_breaker is some(breaker) and record.verdict(outlet) != :assigned(breaker) {
    return false
  }

  planner.is_worth_visiting(record, outlet, round)
}

// Returns whether this is just the current round, with stops left to visit.
pub fn App.would_resume(self, round: Round) -> Bool {
  @project.survey.rounds.last() == round and not stops_in(@project).is_empty()
}

// Returns how many outlets she's told that she'll visit, before she confirms this round.
pub fn App.visit_count(self, round: Round) -> Size {
  var confirmed = copy @project
  if not @would_resume(round) { confirmed.start_round(round) }
  stops_in(confirmed).size
}

// The stops are just the outlets in this round's scope that have no answer in it, and where one
// would tell her something.
spec fn are_stops_of(current: Project, stops: [OutletId]) -> Bool {
  every outlet: OutletId { stops.has(outlet) == needs_visit(current, outlet) }
}

spec fn needs_visit(current: Project, outlet: OutletId) -> Bool {
  opaque
  current.sketch.outlets.has(outlet)
    and current.survey.rounds.last() is some(round)
    and current.survey.latest_lamp(outlet) is none
    and is_useful(current.survey, outlet, round)
}

spec fn is_useful(record: Survey, outlet: OutletId, round: Round) -> Bool {
  planner.would_tell(record, outlet, round)
    and if round.lone_breaker is some(breaker) { record.verdict(outlet) == :assigned(breaker) }
}

// **No stray stop.** A check of one breaker never sends her to an outlet that isn't mapped to it.
pub proof fn lone_walk_keeps_to_its_breaker(state: App, walk: Walk, breaker: Breaker) {
  require state.screen is :test and state.stage == :walking(walk)
  require state.project.survey.rounds.last() is some(round) and round.lone_breaker == breaker

  claim every outlet in walk.stops { state.project.survey.verdict(outlet) == :assigned(breaker) }
}

// Changing one outlet's answers doesn't add or remove a stop at any other.
proof fn other_stops_stay(was: Project, now: Project, changed: OutletId) {
  require identical(now.sketch, was.sketch)
  require now.survey.breaker_count == was.survey.breaker_count
  require identical(now.survey.panel, was.survey.panel) and now.survey.rounds == was.survey.rounds
  require every outlet: OutletId {
    outlet == changed or now.survey.answers_at(outlet) == was.survey.answers_at(outlet)
  }

  claim every outlet: OutletId {
    if outlet != changed { needs_visit(now, outlet) == needs_visit(was, outlet) }
  } by {
    survey.outlets_are_independent(was.survey, now.survey, outlet)
  }
}
