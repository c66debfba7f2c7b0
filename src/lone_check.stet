// The check of one outlet's breaker by itself.
part of app

pub fn App.propose_lone_check(edit self, spot: Spot) {
  // **It's a check of the outlet that she's at,** or else a refusal that changes just the notice.
  claim identical(self, App { ..old self, notice: @notice })
    or (@stage is :at_panel(proposal)
      and proposal.reason is :lone_check(id)
      and @project.sketch.outlets.get(id)?.at == spot)

  outlet = @project.sketch.outlet_at(spot) else {
    @notice = "Put the cursor on the outlet to check."
    return
  }

  round = lone_check(@project, outlet) catch refusal {
    @notice = refusal.message
    return
  }

  @stage = :at_panel(Proposal { round, reason: :lone_check(outlet) })
  @open_testing()
}

// Returns a double-check with just this outlet's breaker off. It fails if that would have no stops.
fn lone_check(current: Project, outlet: OutletId) -> Round {
  claim if succeeds {
    is_lone_check_of(current.survey, outlet, result)
      and planner.can_be_proposed(current.survey, result)
  }

  // **No trip for nothing.**
  claim if succeeds {
    any id, _ in current.sketch.outlets { is_useful(current.survey, id, result) }
  }

  record = current.survey
  breaker = match record.verdict(outlet) {
    :assigned(found) => found
    :open => fail NoLoneCheck.unsettled
    :conflict => fail NoLoneCheck.conflict
  }

  if not record.panel.can_switch(breaker) { fail NoLoneCheck.stays_on }
  round = Round { off: record.panel.numbers_of([breaker]), is_check: true, lone_breaker: breaker }
  if current.sketch.outlets.any((id, _) => is_useful_visit(record, id, round)) { return round }

  is_done = current.outlets_that_are(:assigned(breaker)).all(id => record.is_double_checked(id))
  fail if is_done { NoLoneCheck.all_checked } else { NoLoneCheck.nothing_to_tell }
}

// Why an outlet's breaker can't be checked by itself.
table NoLoneCheck | message: Str {
  unsettled       | "That outlet isn't mapped yet, so it has no breaker to check."
  conflict        | "No breaker fits that outlet, so it needs a retest first."
  stays_on        | "That outlet's breaker stays on. To check it, first press 5 and clear its mark."
  all_checked     | "Every outlet that's mapped to that breaker is already double-checked."
  nothing_to_tell | "Switching off just that breaker can't tell you more, but a double-check could."
}

// The round is a double-check of the outlet's breaker, with all of that off and nothing else.
spec fn is_lone_check_of(record: Survey, outlet: OutletId, round: Round) -> Bool {
  record.verdict(outlet) is :assigned(breaker)
    and round.is_check
    and round.lone_breaker == breaker
    and every number: Breaker {
      round.off.has(number) == (number == breaker or record.panel.partners.get(breaker) == number)
    }
}
