// The setting that she's shown at the panel, and what she can do with it.
part of app

// `selected` is the position of a breaker, counted from 0. A proposal that she changed or asked
// for is kept while she looks at other screens, and any other is worked out again. So is a check of
// one outlet's breaker, from its `lone_outlet`, since a mark or a retest can change that breaker.
// And so is what's offered in place of an `interrupted` check, until she flips a breaker.
pub data Proposal {
  round: Round,
  selected: Size = 0,
  is_her_own: Bool = false,
  lone_outlet: OutletId? = none,
  interrupted: Check? = none,
}

// What she was double-checking when a mark ended her walk.
pub type Check = whole_house | breaker_of(OutletId)

// Returns an ordinary round if an outlet can be settled, and otherwise what `c` or `o` would offer.
fn proposal_after(current: Project, interrupted: Check) -> Proposal? {
  outlets = current.sketch.outlets.keys()
  if planner.propose(current.survey, outlets) is some(round) {
    return Proposal { round, interrupted }
  }

  match interrupted {
    :whole_house => {
      round = try planner.propose_check(current.survey, outlets)
      Proposal { round, is_her_own: true, interrupted }
    }
    :breaker_of(outlet) => {
      round = lone_check(current, outlet) catch _ { return none }
      Proposal { round, is_her_own: true, lone_outlet: outlet, interrupted }
    }
  }
}

// Fails if it's a check of one outlet's breaker, and that's no longer on offer.
fn brought_up_to_date(current: Project, proposal: Proposal) -> Proposal {
  round = match proposal.lone_outlet {
    some(outlet) => lone_check(current, outlet)
    none => current.survey.on_panel(proposal.round)
  }

  Proposal { ..proposal, round, selected: min(proposal.selected, current.survey.breaker_count - 1) }
}

// Ends any walk, and proposes the next round.
pub fn App.go_to_panel(edit self) {
  match planner.propose(@project.survey, @project.sketch.outlets.keys()) {
    some(round) => @stage = :at_panel(Proposal { round })
    none => @show_results()
  }
}

pub fn App.propose_check(edit self) {
  round = planner.propose_check(@project.survey, @project.sketch.outlets.keys()) else {
    @notice = match @unchecked_count() {
      0 => "No mapped outlet is waiting for a double-check."
      count => "{count.with_noun("mapped outlet")} can't be double-checked because of breakers that stay on."
    }

    return
  }

  @stage = :at_panel(Proposal { round, is_her_own: true })
  @open_testing()
}

// For when the breakers are still as they were at the end of the last sitting.
pub fn App.propose_last_round(edit self) {
  if @project.survey.rounds.last() is some(round) {
    @stage = :at_panel(Proposal { round: @project.survey.on_panel(round), is_her_own: true })
  }
}

pub fn App.select_breaker(edit self, position: Size) {
  if edit @stage is :at_panel(proposal) { proposal.selected = position }
}

// She has the last word on the group, within what her panel allows. A flip turns a check of one
// breaker into an ordinary double-check.
pub fn App.flip_selected(edit self) {
  require if @stage is :at_panel(proposal) { proposal.selected < @project.survey.breaker_count }

  :at_panel(proposal) = edit @stage else return
  marks = @project.survey.panel
  number = Breaker(proposal.selected + 1)
  if marks.empty.has(number) {
    @notice = "{number} is an empty slot, so there's nothing to flip."
  } else if marks.staying_on.has(number) {
    @notice = "{number} stays on. To switch it off, first press 5 and clear its mark."
  } else {
    proposal.round.off = with_breaker_flipped(@project.survey, proposal.round.off, number)
    proposal.round.lone_breaker = none
    proposal.lone_outlet = none
    proposal.interrupted = none
    proposal.is_her_own = true
  }
}

// Returns the setting with this number switched the other way, and its other half too.
fn with_breaker_flipped(record: Survey, off: [Breaker], number: Breaker) -> List<Breaker> {
  proved require number <= record.breaker_count and record.panel.can_switch(number)
  claim if record.has_breakers(off) and record.panel.allows(off) {
    record.has_breakers(result) and record.panel.allows(result)
  }

  claim every other: Breaker {
    (result.has(other) != off.has(other))
      == (other == number or record.panel.partners.get(number) == other)
  }

  half_flipped = planner.flipped(off, number)
  other = record.panel.partners.get(number) else return half_flipped
  proof panel.other_half_is_on_panel(record.panel, record.breaker_count, number)
  planner.flipped(half_flipped, other)
}

// She says that the panel matches the proposal. If that's how it was already, the round goes on.
pub fn App.confirm_panel(edit self) {
  require @screen is :test  // A setting is brought up to date when its screen opens.

  spec rounds = (old @project).survey.rounds

  // **The walk is of the round that was on show.**
  claim if old @stage is :at_panel(proposal) {
    @stage is :walking(_)
      and @project.survey.panel.allows(proposal.round.off)
      and @project.survey.rounds.last() == proposal.round
      and (@project.survey.rounds == rounds or @project.survey.rounds == rounds + [proposal.round])
  } else {
    identical(self, old self)
  }

  // **It has as many stops as she was promised.**
  claim if old @stage is :at_panel(proposal) and @stage is :walking(walk) {
    walk.stops.size == (old self).visit_count(proposal.round)
  }

  :at_panel(proposal) = @stage else return
  if not @would_resume(proposal.round) { @project.start_round(proposal.round) }
  @walk_from(@panel_spot())
}
