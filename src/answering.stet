// Giving an answer, taking it back, and retesting an outlet.
part of app

// Any outlet can be answered, even one that's settled, and even against an earlier answer.
pub fn App.answer(edit self, lamp: Lamp) {
  spec was = (old @project).survey

  // **It's recorded against the confirmed round,** at the outlet underfoot and nowhere else.
  claim every id: OutletId {
    if (old self).is_standing_at(id) and was.latest_lamp(id) != lamp {
      @project.survey.answers_at(id)
        == was.answers_at(id) + [Answer { round: was.rounds.size - 1, lamp }]
    } else {
      @project.survey.answers_at(id) == was.answers_at(id)
    }
  }

  // **It's never ignored.** Dark rules out each breaker that's on, and lit each one that's off.
  claim every id: OutletId {
    every breaker: Breaker {
      if (old self).is_standing_at(id) and @project.survey.explains(id, breaker) {
        (lamp is :dark) == was.rounds[was.rounds.size - 1].off.has(breaker)
      }
    }
  }

  outlet = @outlet_underfoot() else {
    @notice = "Walk onto an outlet first."
    return
  }

  @change_answers(outlet, :give(lamp))
}

pub fn App.take_back(edit self) {
  spec was = (old @project).survey
  claim every id: OutletId {
    if (old self).is_standing_at(id) {
      @project.survey.has_taken_back(was, id)
    } else {
      @project.survey.answers_at(id) == was.answers_at(id)
    }
  }

  if @outlet_underfoot() is some(outlet) and @project.survey.latest_lamp(outlet) is not none {
    @change_answers(outlet, :take_back)
  } else {
    @notice = "Stand on an outlet that you've answered in this round."
  }
}

pub fn App.ask_to_retest(edit self, spot: Spot) {
  // **Every answer can be reviewed,** and the retest on offer is of the outlet that she's at.
  claim every id, outlet in @project.sketch.outlets {
    if outlet.at == spot and not @project.survey.answers_at(id).is_empty() { @retesting == id }
  }

  claim @retesting == old @retesting or @retesting == @project.sketch.outlet_at(spot)

  if @project.sketch.outlet_at(spot) is some(outlet)
      and not @project.survey.answers_at(outlet).is_empty() {
    @retesting = outlet
  } else {
    @notice = "There are no answers here to retest."
  }
}

pub fn App.cancel_retest(edit self) { @retesting = none }

pub fn App.confirm_retest(edit self) {
  // A setting on show may rest on these answers.
  require @screen is not :test or @stage is :walking(_)

  spec was = (old @project).survey
  claim every id: OutletId {
    if old @retesting == id {
      @project.survey.answers_at(id)
        == was.answers_at(id).map(answer => Answer { ..answer, is_set_aside: true })
    } else {
      @project.survey.answers_at(id) == was.answers_at(id)
    }
  }

  outlet = @retesting.take() else return
  @change_answers(outlet, :retest)
}

type AnswerChange = give(Lamp) | take_back | retest

// Makes the change, brings any walk up to date, and says what's now known about the outlet.
fn App.change_answers(edit self, outlet: OutletId, change: AnswerChange) {
  proved require @screen is not :test or @stage is :walking(_)

  match change {
    // A repeat is skipped, or a key that's held down would fill the record.
    :give(lamp) => if @project.survey.latest_lamp(outlet) != lamp { @project.record(outlet, lamp) }
    :take_back => @project.take_back(outlet)
    :retest => @project.retest(outlet)
  }

  proof other_stops_stay(old @project, @project, outlet)
  if edit @stage is :walking(walk) {
    walk.stops.retain(stop => stop != outlet)
    if is_stop(@project, outlet) { walk.stops.insert(0, outlet) }
  }

  @notice = "{@project.sketch.outlet_name(outlet)}: {wording.finding(@project.survey, outlet)}"
}
