// What the owner can do while she describes her panel. A change that's refused leaves its reason in
// the notice.
part of app

pub fn App.toggle_mark(edit self, mark: Mark, number: Breaker) {
  require @screen is :panel  // A setting is brought up to date when its screen opens.

  // **A mark ends the walk,** since its round may no longer be one that she can set.
  claim if @stage is :walking(_) { identical(@project, old @project) }

  mapped = @project.sketch.outlets.keys().filter(id => @project.survey.verdict(id) is :assigned(_))
  @project.toggle_mark(mark, number) catch refusal {
    @notice = refusal.message
    return
  }

  if mark is :tied and @project.survey.panel.has_mark(:tied, number) {
    @notice = notice_of_tie(@project.survey, mapped)
  }

  if @stage is :walking(walk) { @stage = :at_panel(proposal_after_mark(@project, walk)) }
}

// Says how many of the outlets that were mapped the new pair could feed as well, if any.
fn notice_of_tie(record: Survey, were_mapped: [OutletId]) -> Text {
  unsettled = were_mapped.filter(outlet => record.verdict(outlet) is :open)
  if unsettled.is_empty() { return "" }
  remedy = if unsettled.all(outlet => record.is_blocked(outlet)) {
    "Clear \"{wording.stays_on}\", and press 2 to go on testing."
  } else {
    "Press 2 to go on testing."
  }

  "{unsettled.size.with_noun("outlet is", "outlets are")} now unsettled. {remedy}"
}

pub fn App.start_labeling(edit self, number: Breaker) {
  marks = @project.survey.panel
  if marks.empty.has(number) {
    @notice = panel.Refusal.is_empty.message
  } else {
    @ask(:old_label(number), marks.labels.get(number) else "")
  }
}

fn App.set_label(edit self, number: Breaker, typed: Str) -> Bool {
  require @screen is :panel

  @project.set_label(number, house.label(typed)) catch e {
    @notice = match e {
      Refusal(refusal) => refusal.message
      panel.Refusal(refusal) => refusal.message
    }

    return false
  }

  true
}
