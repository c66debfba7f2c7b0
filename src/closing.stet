// What she's told when there's nothing left to propose.
part of app

fn App.show_results(edit self) {
  (@stage, @screen) = (:idle, :plan)
  if @project.outlets_that_are(:conflict).first() is some(outlet) {
    @cursor = @project.sketch.outlets[outlet].at
    @notice = "Switch your breakers back on. No breaker fits this outlet: press r to retest it."
  } else if @project.blocked_outlets().first() is some(outlet) {
    @cursor = @project.sketch.outlets[outlet].at
    @notice = if @can_check() {
      "No test can settle more. Press c to double-check, or switch your breakers on."
    } else {
      "No test can tell you more. Switch your breakers back on."
    }
  } else {
    @cursor = @panel_spot()
    @notice = if @can_check() {
      "Every outlet is mapped. Press c to double-check, or switch your breakers on."
    } else if @unchecked_count() > 0 {
      "Every outlet is mapped. {@unchecked_count()} can't be double-checked. Switch your breakers on."
    } else {
      "Every outlet is mapped and double-checked. Switch your breakers back on."
    }
  }
}

fn App.can_check(self) -> Bool {
  @project.sketch.outlets.any((id, _) => not planner.doubts_at(@project.survey, id).is_empty())
}

// Returns how many outlets are mapped, but not double-checked.
fn App.unchecked_count(self) -> Int { @project.assigned_count() - @project.double_checked_count() }
