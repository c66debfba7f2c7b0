// What the owner can do while she tests: set the panel, then walk the house with a lamp.
part of app

// Answers can be given only while walking, and the only way there is to confirm a round at the
// panel. A stage isn't saved, since the breakers may have been switched back on between sittings.
pub type Stage = idle | interrupted(Check) | at_panel(Proposal) | walking(Walk)

// What she was double-checking when a mark ended her walk.
pub type Check = whole_house | breaker_of(OutletId)

// `selected` is the position of a breaker, counted from 0. A proposal that she changed or asked
// for is kept while she looks at other screens, and any other is worked out again. So is a check of
// one outlet's breaker, from its `lone_outlet`, since a mark or a retest can change that breaker.
// And so is what's offered in place of an `interrupted` check, until she flips a breaker.
pub data Proposal {
  round: Round,
  selected: Size = 0,
  is_her_own: Bool = false,
  lone_outlet: OutletId? = none,
  interrupted: Check? = none,
}

// `stops` has the outlets that are still to be visited, in the order that's suggested.
pub data Walk { figure: Spot, stops: List<OutletId>, is_confirming_end: Bool = false }

// Returns the outlets in this round's scope where an answer would tell her something.
fn useful_outlets(current: Project, round: Round) -> List<OutletId> {
  claim every outlet: OutletId {
    result.has(outlet)
      == (current.sketch.outlets.has(outlet) and is_useful(current.survey, outlet, round))
  }

  current.sketch.outlets.keys().filter(outlet => {
    planner.is_in_scope(current.survey, outlet, round)
      and planner.is_worth_visiting(current.survey, outlet, round)
  })
}

spec fn is_useful(record: Survey, outlet: OutletId, round: Round) -> Bool {
  planner.would_tell(record, outlet, round)
    and if round.lone_breaker is some(breaker) { record.verdict(outlet) == :assigned(breaker) }
}

// Returns how many outlets she's told that she'll visit, before she confirms this round.
pub fn App.visit_count(self, round: Round) -> Size {
  var confirmed = copy @project
  if not @would_resume(round) { confirmed.start_round(round) }
  stops_in(confirmed).size
}

// The stops are just the outlets in this round's scope that have no answer in it, and where one
// would tell her something.
spec fn are_stops_of(current: Project, stops: [OutletId]) -> Bool {
  every outlet: OutletId { stops.has(outlet) == needs_visit(current, outlet) }
}

spec fn needs_visit(current: Project, outlet: OutletId) -> Bool {
  opaque
  current.sketch.outlets.has(outlet)
    and current.survey.rounds.last() is some(round)
    and current.survey.latest_lamp(outlet) is none
    and is_useful(current.survey, outlet, round)
}

// **No stray stop.** A check of one breaker never sends her to an outlet that isn't mapped to it.
pub proof fn lone_walk_keeps_to_its_breaker(state: App, walk: Walk, breaker: Breaker) {
  require state.screen is :test and state.stage == :walking(walk)
  require state.project.survey.rounds.last() is some(round) and round.lone_breaker == breaker

  claim every outlet in walk.stops { state.project.survey.verdict(outlet) == :assigned(breaker) }
}

// Changing one outlet's answers doesn't add or remove a stop at any other.
proof fn other_stops_stay(was: Project, now: Project, changed: OutletId) {
  require identical(now.sketch, was.sketch)
  require now.survey.breaker_count == was.survey.breaker_count
  require identical(now.survey.panel, was.survey.panel) and now.survey.rounds == was.survey.rounds
  require every outlet: OutletId {
    outlet == changed or now.survey.answers_at(outlet) == was.survey.answers_at(outlet)
  }

  claim every outlet: OutletId {
    if outlet != changed { needs_visit(now, outlet) == needs_visit(was, outlet) }
  } by {
    survey.outlets_are_independent(was.survey, now.survey, outlet)
  }
}

// Returns whether the outlet still needs a visit in the current round.
fn is_stop(current: Project, outlet: OutletId) -> Bool {
  claim result == needs_visit(current, outlet)

  current.sketch.outlets.has(outlet)
    and current.survey.latest_lamp(outlet) is none
    and current.survey.rounds.last() is some(round)
    and planner.is_in_scope(current.survey, outlet, round)
    and planner.is_worth_visiting(current.survey, outlet, round)
}

fn stops_in(current: Project) -> List<OutletId> {
  claim are_stops_of(current, result)

  current.sketch.outlets.keys().filter(outlet => is_stop(current, outlet))
}

// Returns whether this is just the current round, with stops left to visit.
pub fn App.would_resume(self, round: Round) -> Bool {
  @project.survey.rounds.last() == round and not stops_in(@project).is_empty()
}

pub fn App.current_round(self) -> Round {
  @project.survey.rounds.last() else panic("walks and answers come after a round has started")
}

fn App.panel_spot(self) -> Spot { @project.sketch.panel else panic("testing needs a panel") }

// Shows the round that's under way, or else proposes one. If the sketch isn't ready to be walked,
// it shows what's missing instead.
pub fn App.open_testing(edit self) {
  @routes = Frozen.of(Routes.new(@project.sketch))
  if @sketch_problem() is some((problem, spot)) {
    (@screen, @notice, @cursor) = (:sketch, problem, spot)
    return
  }

  match @stage {
    :interrupted(check) | :at_panel(Proposal { interrupted: some(check), .. }) => {
      match proposal_after(@project, check) {
        some(proposal) => @stage = :at_panel(proposal)
        none => @show_results()
      }
    }
    :at_panel(proposal) if proposal.is_her_own => {
      @stage = :at_panel(brought_up_to_date(@project, proposal))
    } catch refusal {
      @notice = refusal.message
      @go_to_panel()
    }
    :idle | :at_panel(_) => @go_to_panel()
    :walking(walk) => {
      // The room that she was in may have been erased.
      is_stranded = @routes.trail(walk.figure, @panel_spot()) is none
      @walk_from(if is_stranded { @panel_spot() } else { walk.figure })
    }
  }

  if @stage is not :idle { @screen = :test }
}

// Returns an ordinary round if an outlet can be settled, and otherwise what `c` or `o` would offer.
fn proposal_after(current: Project, interrupted: Check) -> Proposal? {
  outlets = current.sketch.outlets.keys()
  if planner.propose(current.survey, outlets) is some(round) {
    return Proposal { round, interrupted }
  }

  match interrupted {
    :whole_house => {
      round = try planner.propose_check(current.survey, outlets)
      Proposal { round, is_her_own: true, interrupted }
    }
    :breaker_of(outlet) => {
      round = lone_check(current, outlet) catch _ { return none }
      Proposal { round, is_her_own: true, lone_outlet: outlet, interrupted }
    }
  }
}

// Fails if it's a check of one outlet's breaker, and that's no longer on offer.
fn brought_up_to_date(current: Project, proposal: Proposal) -> Proposal {
  round = match proposal.lone_outlet {
    some(outlet) => lone_check(current, outlet)
    none => current.survey.on_panel(proposal.round)
  }

  Proposal { ..proposal, round, selected: min(proposal.selected, current.survey.breaker_count - 1) }
}

// Plans the rest of the round's walk, which ends back at the panel.
fn App.walk_from(edit self, figure: Spot) {
  proved require @project.survey.rounds.last() is some(round)
    and @project.survey.panel.allows(round.off)
  claim @stage is :walking(walk) and are_stops_of(@project, walk.stops)

  stops = stops_in(@project)
  order = @routes.tour(figure, stops.map(id => @project.sketch.outlets[id].at), @panel_spot())
  @stage = :walking(Walk { figure, stops: order.map(position => stops[position]) })
}

// Returns the next stop, or the panel if there are none left.
pub fn App.destination(self, walk: Walk) -> Spot {
  if walk.stops.first() is some(id) { @project.sketch.outlets[id].at } else { @panel_spot() }
}

// Returns the spots on the way from the figure to its destination.
pub fn App.trail(self, walk: Walk) -> List<Spot> {
  @routes.trail(walk.figure, @destination(walk)) else panic("a walk starts only if it can be done")
}

// Moves the figure to its destination. If it's there already, that stop is left for last.
pub fn App.go_on(edit self) {
  :walking(current) = @stage else return
  var walk = current
  if not walk.stops.is_empty() and walk.figure == @destination(walk) {
    walk.stops.push(walk.stops.remove(0))
  }

  walk.figure = @destination(walk)
  @stage = :walking(walk)
}

// Returns what stops the sketch from being walked, and where to mend it.
fn App.sketch_problem(self) -> (Text, Spot)? {
  sketch = @project.sketch
  if sketch.outlets.is_empty() {
    return ("First sketch a room with an outlet in it.", @cursor)
  }

  panel = sketch.panel else return ("First press p where the breaker panel is.", @cursor)
  if sketch.room_at(panel) is none { return ("The panel has to be inside a room.", panel) }

  distances = @routes.distances(panel, sketch.outlets.map((_, outlet) => outlet.at))
  id = sketch.outlets.keys()[try distances.find(none)]
  spot = sketch.outlets[id].at
  remedy = if sketch.room_at(spot) is none {
    "Move it into a room."
  } else {
    "Add a door or stairs."
  }

  ("No way from the panel to {sketch.outlet_name(id)}. {remedy}", spot)
}

// Ends any walk, and proposes the next round.
pub fn App.go_to_panel(edit self) {
  match planner.propose(@project.survey, @project.sketch.outlets.keys()) {
    some(round) => @stage = :at_panel(Proposal { round })
    none => @show_results()
  }
}

fn App.show_results(edit self) {
  (@stage, @screen) = (:idle, :plan)
  if @project.outlets_that_are(:conflict).first() is some(outlet) {
    @cursor = @project.sketch.outlets[outlet].at
    @notice = "Switch your breakers back on. No breaker fits this outlet: press r to retest it."
  } else if @project.blocked_outlets().first() is some(outlet) {
    @cursor = @project.sketch.outlets[outlet].at
    @notice = if @can_check() {
      "No test can settle more. Press c to double-check, or switch your breakers on."
    } else {
      "No test can tell you more. Switch your breakers back on."
    }
  } else {
    @cursor = @panel_spot()
    @notice = if @can_check() {
      "Every outlet is mapped. Press c to double-check, or switch your breakers on."
    } else if @unchecked_count() > 0 {
      "Every outlet is mapped. {@unchecked_count()} can't be double-checked. Switch your breakers on."
    } else {
      "Every outlet is mapped and double-checked. Switch your breakers back on."
    }
  }
}

fn App.can_check(self) -> Bool {
  @project.sketch.outlets.any((id, _) => not planner.doubts_at(@project.survey, id).is_empty())
}

// Returns how many outlets are mapped, but not double-checked.
fn App.unchecked_count(self) -> Int { @project.assigned_count() - @project.double_checked_count() }

pub fn App.propose_check(edit self) {
  round = planner.propose_check(@project.survey, @project.sketch.outlets.keys()) else {
    @notice = match @unchecked_count() {
      0 => "No mapped outlet is waiting for a double-check."
      count => "{count.with_noun("mapped outlet")} can't be double-checked because of breakers that stay on."
    }

    return
  }

  @stage = :at_panel(Proposal { round, is_her_own: true })
  @open_testing()
}

// Why an outlet's breaker can't be checked by itself.
table NoLoneCheck | message: Str {
  unsettled       | "That outlet isn't mapped yet, so it has no breaker to check."
  conflict        | "No breaker fits that outlet, so it needs a retest first."
  stays_on        | "That outlet's breaker stays on. To check it, first press 5 and clear its mark."
  all_checked     | "Every outlet that's mapped to that breaker is already double-checked."
  nothing_to_tell | "Switching off just that breaker can't tell you more, but a double-check could."
}

// The round is a double-check of the outlet's breaker, with all of that off and nothing else.
spec fn is_lone_check_of(record: Survey, outlet: OutletId, round: Round) -> Bool {
  record.verdict(outlet) is :assigned(breaker)
    and round.is_check
    and round.lone_breaker == breaker
    and every number: Breaker {
      round.off.has(number) == (number == breaker or record.panel.partners.get(breaker) == number)
    }
}

// Returns a double-check with just this outlet's breaker off. It fails if that would have no stops.
fn lone_check(current: Project, outlet: OutletId) -> Round {
  claim if succeeds {
    is_lone_check_of(current.survey, outlet, result)
      and current.survey.has_breakers(result.off)
      and current.survey.panel.allows(result.off)
  }

  // **No trip for nothing.**
  claim if succeeds {
    any id, _ in current.sketch.outlets { is_useful(current.survey, id, result) }
  }

  record = current.survey
  breaker = match record.verdict(outlet) {
    :assigned(found) => found
    :open => fail NoLoneCheck.unsettled
    :conflict => fail NoLoneCheck.conflict
  }

  if not record.panel.can_switch(breaker) { fail NoLoneCheck.stays_on }
  round = Round { off: record.panel.numbers_of([breaker]), is_check: true, lone_breaker: breaker }
  if not useful_outlets(current, round).is_empty() { return round }

  is_done = current.outlets_that_are(:assigned(breaker)).all(id => record.is_double_checked(id))
  fail if is_done { NoLoneCheck.all_checked } else { NoLoneCheck.nothing_to_tell }
}

pub fn App.propose_lone_check(edit self, spot: Spot) {
  // **It's a check of the outlet that she's at,** or else a refusal that changes just the notice.
  claim identical(self, App { ..old self, notice: @notice })
    or (@stage is :at_panel(proposal)
      and proposal.lone_outlet is some(id)
      and @project.sketch.outlets.get(id)?.at == spot)

  outlet = @project.sketch.outlet_at(spot) else {
    @notice = "Put the cursor on the outlet to check."
    return
  }

  round = lone_check(@project, outlet) catch refusal {
    @notice = refusal.message
    return
  }

  @stage = :at_panel(Proposal { round, is_her_own: true, lone_outlet: outlet })
  @open_testing()
}

pub fn App.select_breaker(edit self, position: Size) {
  if edit @stage is :at_panel(proposal) { proposal.selected = position }
}

// She has the last word on the group, within what her panel allows. A flip turns a check of one
// breaker into an ordinary double-check.
pub fn App.flip_selected(edit self) {
  require if @stage is :at_panel(proposal) { proposal.selected < @project.survey.breaker_count }

  :at_panel(proposal) = edit @stage else return
  marks = @project.survey.panel
  number = Breaker(proposal.selected + 1)
  if marks.empty.has(number) {
    @notice = "{number} is an empty slot, so there's nothing to flip."
  } else if marks.staying_on.has(number) {
    @notice = "{number} stays on. To switch it off, first press 5 and clear its mark."
  } else {
    proposal.round.off = with_breaker_flipped(@project.survey, proposal.round.off, number)
    proposal.round.lone_breaker = none
    proposal.lone_outlet = none
    proposal.interrupted = none
    proposal.is_her_own = true
  }
}

// Returns the setting with this number switched the other way, and its other half too.
fn with_breaker_flipped(record: Survey, off: [Breaker], number: Breaker) -> List<Breaker> {
  proved require number <= record.breaker_count and record.panel.can_switch(number)
  claim if record.has_breakers(off) and record.panel.allows(off) {
    record.has_breakers(result) and record.panel.allows(result)
  }

  claim every other: Breaker {
    (result.has(other) != off.has(other))
      == (other == number or record.panel.partners.get(number) == other)
  }

  half_flipped = planner.flipped(off, number)
  other = record.panel.partners.get(number) else return half_flipped
  proof panel.other_half_is_on_panel(record.panel, record.breaker_count, number)
  planner.flipped(half_flipped, other)
}

// For when the breakers are still as they were at the end of the last sitting.
pub fn App.propose_last_round(edit self) {
  if @project.survey.rounds.last() is some(round) {
    @stage = :at_panel(Proposal { round: @project.survey.on_panel(round), is_her_own: true })
  }
}

// She says that the panel matches the proposal. If that's how it was already, the round goes on.
pub fn App.confirm_panel(edit self) {
  require @screen is :test  // A setting is brought up to date when its screen opens.

  spec rounds = (old @project).survey.rounds

  // **The walk is of the round that was on show.**
  claim if old @stage is :at_panel(proposal) {
    @stage is :walking(_)
      and @project.survey.panel.allows(proposal.round.off)
      and @project.survey.rounds.last() == proposal.round
      and (@project.survey.rounds == rounds or @project.survey.rounds == rounds + [proposal.round])
  } else {
    identical(self, old self)
  }

  // **It has as many stops as she was promised.**
  claim if old @stage is :at_panel(proposal) and @stage is :walking(walk) {
    walk.stops.size == (old self).visit_count(proposal.round)
  }

  :at_panel(proposal) = @stage else return
  if not @would_resume(proposal.round) { @project.start_round(proposal.round) }
  @walk_from(@panel_spot())
}

pub fn App.step(edit self, right: Int, down: Int, floors_up: Int) {
  :walking(walk) = edit @stage else return
  if walk.figure.moved(right, down, floors_up) is some(to) and @routes.can_step(walk.figure, to) {
    walk.figure = to
  } else if floors_up != 0 {
    @notice = "Stand on stairs that go that way."
  }
}

// Returns the outlet that the figure is standing at.
pub fn App.outlet_underfoot(self) -> OutletId? {
  claim every id: OutletId { (result == id) == @is_standing_at(id) }

  :walking(walk) = @stage else return none
  @project.sketch.outlet_at(walk.figure)
}

spec fn App.is_standing_at(self, id: OutletId) -> Bool {
  @stage is :walking(walk) and @project.sketch.outlets.get(id)?.at == walk.figure
}

// Any outlet can be answered, even one that's settled, and even against an earlier answer.
pub fn App.answer(edit self, lamp: Lamp) {
  spec was = (old @project).survey

  // **It's recorded against the confirmed round,** at the outlet underfoot and nowhere else.
  claim every id: OutletId {
    if (old self).is_standing_at(id) and was.latest_lamp(id) != lamp {
      @project.survey.answers_at(id)
        == was.answers_at(id) + [Answer { round: was.rounds.size - 1, lamp }]
    } else {
      @project.survey.answers_at(id) == was.answers_at(id)
    }
  }

  // **It's never ignored.** Dark rules out each breaker that's on, and lit each one that's off.
  claim every id: OutletId {
    every breaker: Breaker {
      if (old self).is_standing_at(id) and @project.survey.explains(id, breaker) {
        (lamp is :dark) == was.rounds[was.rounds.size - 1].off.has(breaker)
      }
    }
  }

  outlet = @outlet_underfoot() else {
    @notice = "Walk onto an outlet first."
    return
  }

  // Otherwise a key that's held down would fill the record.
  if @project.survey.latest_lamp(outlet) != lamp { @project.record(outlet, lamp) }
  proof other_stops_stay(old @project, @project, outlet)
  @stage.update_stop(@project, outlet)
  @announce(outlet)
}

pub fn App.take_back(edit self) {
  spec was = (old @project).survey
  claim every id: OutletId {
    if (old self).is_standing_at(id) {
      @project.survey.has_taken_back(was, id)
    } else {
      @project.survey.answers_at(id) == was.answers_at(id)
    }
  }

  if @outlet_underfoot() is some(outlet) and @project.survey.latest_lamp(outlet) is not none {
    @project.take_back(outlet)
    proof other_stops_stay(old @project, @project, outlet)
    @stage.update_stop(@project, outlet)
    @announce(outlet)
  } else {
    @notice = "Stand on an outlet that you've answered in this round."
  }
}

pub fn App.ask_to_retest(edit self, spot: Spot) {
  // **Every answer can be reviewed,** and the retest on offer is of the outlet that she's at.
  claim every id, outlet in @project.sketch.outlets {
    if outlet.at == spot and not @project.survey.answers_at(id).is_empty() { @retesting == id }
  }

  claim @retesting == old @retesting or @retesting == @project.sketch.outlet_at(spot)

  if @project.sketch.outlet_at(spot) is some(outlet)
      and not @project.survey.answers_at(outlet).is_empty() {
    @retesting = outlet
  } else {
    @notice = "There are no answers here to retest."
  }
}

pub fn App.cancel_retest(edit self) { @retesting = none }

pub fn App.confirm_retest(edit self) {
  // A setting on show may rest on these answers.
  require @screen is not :test or @stage is :walking(_)

  spec was = (old @project).survey
  claim every id: OutletId {
    if old @retesting == id {
      @project.survey.answers_at(id)
        == was.answers_at(id).map(answer => Answer { ..answer, is_set_aside: true })
    } else {
      @project.survey.answers_at(id) == was.answers_at(id)
    }
  }

  outlet = @retesting.take() else return
  @project.retest(outlet)
  proof other_stops_stay(old @project, @project, outlet)
  @stage.update_stop(@project, outlet)
  @announce(outlet)
}

// Brings any walk up to date, after this outlet's answers have changed.
fn Stage.update_stop(edit self, current: Project, outlet: OutletId) {
  :walking(walk) = edit self else return
  walk.stops.retain(stop => stop != outlet)
  if is_stop(current, outlet) { walk.stops.insert(0, outlet) }
}

// Says what's now known about the outlet.
fn App.announce(edit self, outlet: OutletId) {
  @notice = "{@project.sketch.outlet_name(outlet)}: {wording.finding(@project.survey, outlet)}"
}

// Asks first if there are stops that she hasn't answered.
pub fn App.end_round(edit self) {
  if stops_in(@project).is_empty() { return @go_to_panel() }
  @set_confirming_end(true)
}

pub fn App.set_confirming_end(edit self, is_confirming: Bool) {
  if edit @stage is :walking(walk) { walk.is_confirming_end = is_confirming }
}
