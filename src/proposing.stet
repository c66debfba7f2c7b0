// The setting that she's shown at the panel, and what she can do with it.
part of app

// Why a setting is proposed.
pub type Reason =
  | next_round                        // It's the planner's next ordinary round.
  | chosen                            // She pressed c or b, or flipped a breaker.
  | lone_check(OutletId)              // She pressed o at this outlet.
  | interrupted_check                 // A mark ended a double-check's walk.
  | interrupted_lone_check(OutletId)  // A mark ended a walk from o, whose next stop was this.

// `selected` is the position of a breaker, counted from 0. While she's on another screen, the round
// may be out of date, so it's renewed before she sees it.
pub data Proposal { round: Round, reason: Reason, selected: Size = 0 }

// Returns what to show when testing reopens, since the sketch, the marks or the answers may have
// changed. It's none if there's nothing left to offer. It fails if she asked for a check of one
// breaker that `o` would now refuse, so that she can be told why.
fn Proposal.renewed(self, current: Project) -> Proposal? {
  record = current.survey
  outlets = current.sketch.outlets.keys()
  round = match @reason {
    :next_round => try planner.propose(record, outlets)
    // Only this one isn't worked out again. It just loses what she can no longer switch off.
    :chosen => record.on_panel(@round)
    :lone_check(outlet) => lone_check(current, outlet)
    // An outlet that can be settled comes before a double-check that was interrupted.
    :interrupted_check =>
      try (planner.propose(record, outlets) else planner.propose_check(record, outlets))
    :interrupted_lone_check(outlet) =>
      planner.propose(record, outlets) else (lone_check(current, outlet) catch _ { return none })
  }

  // In a setting that she asked for, she keeps her place among the breakers.
  selected = if @reason is :chosen | :lone_check(_) { @selected } else { 0 }
  Proposal { round, reason: @reason, selected: min(selected, record.breaker_count - 1) }
}

// Returns what a walk leaves when a mark ends it. More marks may come, so its round stays as it was
// until it's renewed.
fn proposal_after_mark(current: Project, walk: Walk) -> Proposal {
  round = current.survey.rounds.last() else panic("a walk comes after a round has started")
  reason: Reason = if not round.is_check {
    :next_round
  } else if round.lone_breaker is none {
    :interrupted_check
  } else if walk.stops.first() is some(next_stop) {
    :interrupted_lone_check(next_stop)
  } else {
    :next_round
  }

  Proposal { round, reason }
}

// Dropping a setting brings up the planner's next round, so there's no dropping that round itself.
pub fn Proposal.can_be_dropped(self) -> Bool { @reason is :chosen or @round.is_check }

// Returns the outlet whose breaker this is meant to check by itself, if any.
spec fn Proposal.lone_outlet(self) -> OutletId? {
  match @reason {
    :lone_check(outlet) => outlet
    :interrupted_lone_check(outlet) if @round.is_check => outlet
    else => none
  }
}

// Ends any walk, and proposes the next round.
pub fn App.go_to_panel(edit self) {
  match planner.propose(@project.survey, @project.sketch.outlets.keys()) {
    some(round) => @stage = :at_panel(Proposal { round, reason: :next_round })
    none => @show_results()
  }
}

pub fn App.propose_check(edit self) {
  round = planner.propose_check(@project.survey, @project.sketch.outlets.keys()) else {
    @notice = match @unchecked_count() {
      0 => "No mapped outlet is waiting for a double-check."
      count => "{count.with_noun("mapped outlet")} can't be double-checked because of breakers that stay on."
    }

    return
  }

  @stage = :at_panel(Proposal { round, reason: :chosen })
  @open_testing()
}

// For when the breakers are still as they were at the end of the last sitting.
pub fn App.propose_last_round(edit self) {
  if @project.survey.rounds.last() is some(round) {
    @stage = :at_panel(Proposal { round: @project.survey.on_panel(round), reason: :chosen })
  }
}

pub fn App.select_breaker(edit self, position: Size) {
  if edit @stage is :at_panel(proposal) { proposal.selected = position }
}

// She has the last word on the group, within what her panel allows. A flip turns a check of one
// breaker into an ordinary double-check.
pub fn App.flip_selected(edit self) {
  require if @stage is :at_panel(proposal) { proposal.selected < @project.survey.breaker_count }

  :at_panel(proposal) = edit @stage else return
  marks = @project.survey.panel
  number = Breaker(proposal.selected + 1)
  if marks.empty.has(number) {
    @notice = "{number} is an empty slot, so there's nothing to flip."
  } else if marks.staying_on.has(number) {
    @notice = "{number} stays on. To switch it off, first press 5 and clear its mark."
  } else {
    off = with_breaker_flipped(@project.survey, proposal.round.off, number)
    proposal.round = Round { off, is_check: proposal.round.is_check }
    proposal.reason = :chosen
  }
}

// Returns the setting with this number switched the other way, and its other half too.
fn with_breaker_flipped(record: Survey, off: [Breaker], number: Breaker) -> List<Breaker> {
  proved require number <= record.breaker_count and record.panel.can_switch(number)
  claim if record.has_breakers(off) and record.panel.allows(off) {
    record.has_breakers(result) and record.panel.allows(result)
  }

  claim every other: Breaker {
    (result.has(other) != off.has(other))
      == (other == number or record.panel.partners.get(number) == other)
  }

  half_flipped = planner.flipped(off, number)
  other = record.panel.partners.get(number) else return half_flipped
  proof panel.other_half_is_on_panel(record.panel, record.breaker_count, number)
  planner.flipped(half_flipped, other)
}

// She says that the panel matches the proposal. If that's how it was already, the round goes on.
pub fn App.confirm_panel(edit self) {
  require @screen is :test  // A setting is brought up to date when its screen opens.

  spec rounds = (old @project).survey.rounds

  // **The walk is of the round that was on show.**
  claim if old @stage is :at_panel(proposal) {
    @stage is :walking(_)
      and @project.survey.panel.allows(proposal.round.off)
      and @project.survey.rounds.last() == proposal.round
      and (@project.survey.rounds == rounds or @project.survey.rounds == rounds + [proposal.round])
  } else {
    identical(self, old self)
  }

  // **It has as many stops as she was promised.**
  claim if old @stage is :at_panel(proposal) and @stage is :walking(walk) {
    walk.stops.size == (old self).visit_count(proposal.round)
  }

  :at_panel(proposal) = @stage else return
  if not @would_resume(proposal.round) { @project.start_round(proposal.round) }
  @walk_from(@panel_spot())
}
