// What the owner can do while she tests: set the panel, then walk the house with a lamp.
part of app

// Answers can be given only while walking, and the only way there is to confirm a round at the
// panel. A stage isn't saved, since the breakers may have been switched back on between sittings.
pub type Stage = idle | interrupted(Check) | at_panel(Proposal) | walking(Walk)

// What she was double-checking when a mark ended her walk.
pub type Check = whole_house | breaker_of(OutletId)

// `selected` is the position of a breaker, counted from 0. A proposal that she changed or asked
// for is kept while she looks at other screens, and any other is worked out again. So is a check of
// one outlet's breaker, from its `lone_outlet`, since a mark or a retest can change that breaker.
// And so is what's offered in place of an `interrupted` check, until she flips a breaker.
pub data Proposal {
  round: Round,
  selected: Size = 0,
  is_her_own: Bool = false,
  lone_outlet: OutletId? = none,
  interrupted: Check? = none,
}

pub fn App.current_round(self) -> Round {
  @project.survey.rounds.last() else panic("walks and answers come after a round has started")
}

fn App.panel_spot(self) -> Spot { @project.sketch.panel else panic("testing needs a panel") }

// Shows the round that's under way, or else proposes one. If the sketch isn't ready to be walked,
// it shows what's missing instead.
pub fn App.open_testing(edit self) {
  @routes = Frozen.of(Routes.new(@project.sketch))
  if @sketch_problem() is some((problem, spot)) {
    (@screen, @notice, @cursor) = (:sketch, problem, spot)
    return
  }

  match @stage {
    :interrupted(check) | :at_panel(Proposal { interrupted: some(check), .. }) => {
      match proposal_after(@project, check) {
        some(proposal) => @stage = :at_panel(proposal)
        none => @show_results()
      }
    }
    :at_panel(proposal) if proposal.is_her_own => {
      @stage = :at_panel(brought_up_to_date(@project, proposal))
    } catch refusal {
      @notice = refusal.message
      @go_to_panel()
    }
    :idle | :at_panel(_) => @go_to_panel()
    :walking(walk) => {
      // The room that she was in may have been erased.
      is_stranded = @routes.trail(walk.figure, @panel_spot()) is none
      @walk_from(if is_stranded { @panel_spot() } else { walk.figure })
    }
  }

  if @stage is not :idle { @screen = :test }
}

// Returns an ordinary round if an outlet can be settled, and otherwise what `c` or `o` would offer.
fn proposal_after(current: Project, interrupted: Check) -> Proposal? {
  outlets = current.sketch.outlets.keys()
  if planner.propose(current.survey, outlets) is some(round) {
    return Proposal { round, interrupted }
  }

  match interrupted {
    :whole_house => {
      round = try planner.propose_check(current.survey, outlets)
      Proposal { round, is_her_own: true, interrupted }
    }
    :breaker_of(outlet) => {
      round = lone_check(current, outlet) catch _ { return none }
      Proposal { round, is_her_own: true, lone_outlet: outlet, interrupted }
    }
  }
}

// Fails if it's a check of one outlet's breaker, and that's no longer on offer.
fn brought_up_to_date(current: Project, proposal: Proposal) -> Proposal {
  round = match proposal.lone_outlet {
    some(outlet) => lone_check(current, outlet)
    none => current.survey.on_panel(proposal.round)
  }

  Proposal { ..proposal, round, selected: min(proposal.selected, current.survey.breaker_count - 1) }
}

// Returns what stops the sketch from being walked, and where to mend it.
fn App.sketch_problem(self) -> (Text, Spot)? {
  sketch = @project.sketch
  if sketch.outlets.is_empty() {
    return ("First sketch a room with an outlet in it.", @cursor)
  }

  panel = sketch.panel else return ("First press p where the breaker panel is.", @cursor)
  if sketch.room_at(panel) is none { return ("The panel has to be inside a room.", panel) }

  distances = @routes.distances(panel, sketch.outlets.map((_, outlet) => outlet.at))
  id = sketch.outlets.keys()[try distances.find(none)]
  spot = sketch.outlets[id].at
  remedy = if sketch.room_at(spot) is none {
    "Move it into a room."
  } else {
    "Add a door or stairs."
  }

  ("No way from the panel to {sketch.outlet_name(id)}. {remedy}", spot)
}

// Ends any walk, and proposes the next round.
pub fn App.go_to_panel(edit self) {
  match planner.propose(@project.survey, @project.sketch.outlets.keys()) {
    some(round) => @stage = :at_panel(Proposal { round })
    none => @show_results()
  }
}

fn App.show_results(edit self) {
  (@stage, @screen) = (:idle, :plan)
  if @project.outlets_that_are(:conflict).first() is some(outlet) {
    @cursor = @project.sketch.outlets[outlet].at
    @notice = "Switch your breakers back on. No breaker fits this outlet: press r to retest it."
  } else if @project.blocked_outlets().first() is some(outlet) {
    @cursor = @project.sketch.outlets[outlet].at
    @notice = if @can_check() {
      "No test can settle more. Press c to double-check, or switch your breakers on."
    } else {
      "No test can tell you more. Switch your breakers back on."
    }
  } else {
    @cursor = @panel_spot()
    @notice = if @can_check() {
      "Every outlet is mapped. Press c to double-check, or switch your breakers on."
    } else if @unchecked_count() > 0 {
      "Every outlet is mapped. {@unchecked_count()} can't be double-checked. Switch your breakers on."
    } else {
      "Every outlet is mapped and double-checked. Switch your breakers back on."
    }
  }
}

fn App.can_check(self) -> Bool {
  @project.sketch.outlets.any((id, _) => not planner.doubts_at(@project.survey, id).is_empty())
}

// Returns how many outlets are mapped, but not double-checked.
fn App.unchecked_count(self) -> Int { @project.assigned_count() - @project.double_checked_count() }

pub fn App.propose_check(edit self) {
  round = planner.propose_check(@project.survey, @project.sketch.outlets.keys()) else {
    @notice = match @unchecked_count() {
      0 => "No mapped outlet is waiting for a double-check."
      count => "{count.with_noun("mapped outlet")} can't be double-checked because of breakers that stay on."
    }

    return
  }

  @stage = :at_panel(Proposal { round, is_her_own: true })
  @open_testing()
}

// Why an outlet's breaker can't be checked by itself.
table NoLoneCheck | message: Str {
  unsettled       | "That outlet isn't mapped yet, so it has no breaker to check."
  conflict        | "No breaker fits that outlet, so it needs a retest first."
  stays_on        | "That outlet's breaker stays on. To check it, first press 5 and clear its mark."
  all_checked     | "Every outlet that's mapped to that breaker is already double-checked."
  nothing_to_tell | "Switching off just that breaker can't tell you more, but a double-check could."
}

// The round is a double-check of the outlet's breaker, with all of that off and nothing else.
spec fn is_lone_check_of(record: Survey, outlet: OutletId, round: Round) -> Bool {
  record.verdict(outlet) is :assigned(breaker)
    and round.is_check
    and round.lone_breaker == breaker
    and every number: Breaker {
      round.off.has(number) == (number == breaker or record.panel.partners.get(breaker) == number)
    }
}

// Returns a double-check with just this outlet's breaker off. It fails if that would have no stops.
fn lone_check(current: Project, outlet: OutletId) -> Round {
  claim if succeeds {
    is_lone_check_of(current.survey, outlet, result)
      and current.survey.has_breakers(result.off)
      and current.survey.panel.allows(result.off)
  }

  // **No trip for nothing.**
  claim if succeeds {
    any id, _ in current.sketch.outlets { is_useful(current.survey, id, result) }
  }

  record = current.survey
  breaker = match record.verdict(outlet) {
    :assigned(found) => found
    :open => fail NoLoneCheck.unsettled
    :conflict => fail NoLoneCheck.conflict
  }

  if not record.panel.can_switch(breaker) { fail NoLoneCheck.stays_on }
  round = Round { off: record.panel.numbers_of([breaker]), is_check: true, lone_breaker: breaker }
  if not useful_outlets(current, round).is_empty() { return round }

  is_done = current.outlets_that_are(:assigned(breaker)).all(id => record.is_double_checked(id))
  fail if is_done { NoLoneCheck.all_checked } else { NoLoneCheck.nothing_to_tell }
}

pub fn App.propose_lone_check(edit self, spot: Spot) {
  // **It's a check of the outlet that she's at,** or else a refusal that changes just the notice.
  claim identical(self, App { ..old self, notice: @notice })
    or (@stage is :at_panel(proposal)
      and proposal.lone_outlet is some(id)
      and @project.sketch.outlets.get(id)?.at == spot)

  outlet = @project.sketch.outlet_at(spot) else {
    @notice = "Put the cursor on the outlet to check."
    return
  }

  round = lone_check(@project, outlet) catch refusal {
    @notice = refusal.message
    return
  }

  @stage = :at_panel(Proposal { round, is_her_own: true, lone_outlet: outlet })
  @open_testing()
}

pub fn App.select_breaker(edit self, position: Size) {
  if edit @stage is :at_panel(proposal) { proposal.selected = position }
}

// She has the last word on the group, within what her panel allows. A flip turns a check of one
// breaker into an ordinary double-check.
pub fn App.flip_selected(edit self) {
  require if @stage is :at_panel(proposal) { proposal.selected < @project.survey.breaker_count }

  :at_panel(proposal) = edit @stage else return
  marks = @project.survey.panel
  number = Breaker(proposal.selected + 1)
  if marks.empty.has(number) {
    @notice = "{number} is an empty slot, so there's nothing to flip."
  } else if marks.staying_on.has(number) {
    @notice = "{number} stays on. To switch it off, first press 5 and clear its mark."
  } else {
    proposal.round.off = with_breaker_flipped(@project.survey, proposal.round.off, number)
    proposal.round.lone_breaker = none
    proposal.lone_outlet = none
    proposal.interrupted = none
    proposal.is_her_own = true
  }
}

// Returns the setting with this number switched the other way, and its other half too.
fn with_breaker_flipped(record: Survey, off: [Breaker], number: Breaker) -> List<Breaker> {
  proved require number <= record.breaker_count and record.panel.can_switch(number)
  claim if record.has_breakers(off) and record.panel.allows(off) {
    record.has_breakers(result) and record.panel.allows(result)
  }

  claim every other: Breaker {
    (result.has(other) != off.has(other))
      == (other == number or record.panel.partners.get(number) == other)
  }

  half_flipped = planner.flipped(off, number)
  other = record.panel.partners.get(number) else return half_flipped
  proof panel.other_half_is_on_panel(record.panel, record.breaker_count, number)
  planner.flipped(half_flipped, other)
}

// For when the breakers are still as they were at the end of the last sitting.
pub fn App.propose_last_round(edit self) {
  if @project.survey.rounds.last() is some(round) {
    @stage = :at_panel(Proposal { round: @project.survey.on_panel(round), is_her_own: true })
  }
}

// She says that the panel matches the proposal. If that's how it was already, the round goes on.
pub fn App.confirm_panel(edit self) {
  require @screen is :test  // A setting is brought up to date when its screen opens.

  spec rounds = (old @project).survey.rounds

  // **The walk is of the round that was on show.**
  claim if old @stage is :at_panel(proposal) {
    @stage is :walking(_)
      and @project.survey.panel.allows(proposal.round.off)
      and @project.survey.rounds.last() == proposal.round
      and (@project.survey.rounds == rounds or @project.survey.rounds == rounds + [proposal.round])
  } else {
    identical(self, old self)
  }

  // **It has as many stops as she was promised.**
  claim if old @stage is :at_panel(proposal) and @stage is :walking(walk) {
    walk.stops.size == (old self).visit_count(proposal.round)
  }

  :at_panel(proposal) = @stage else return
  if not @would_resume(proposal.round) { @project.start_round(proposal.round) }
  @walk_from(@panel_spot())
}
