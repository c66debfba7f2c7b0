// Opens testing, in which the owner sets the panel and then walks the house with a lamp.
part of app

// Answers can be given only while walking, and the only way there is to confirm a round at the
// panel. A stage isn't saved, since the breakers may have been switched back on between sittings.
pub type Stage = idle | at_panel(Proposal) | walking(Walk)

pub fn App.current_round(self) -> Round {
  @project.survey.rounds.last() else panic("walks and answers come after a round has started")
}

fn App.panel_spot(self) -> Spot { @project.sketch.panel else panic("testing needs a panel") }

// Shows the round that's under way, or else proposes one. If the sketch isn't ready to be walked,
// it shows what's missing instead.
pub fn App.open_testing(edit self) {
  @routes = Frozen.of(Routes.new(@project.sketch))
  if @sketch_problem() is some((problem, spot)) {
    (@screen, @notice, @cursor) = (:sketch, problem, spot)
    return
  }

  match @stage {
    :idle => @go_to_panel()
    :at_panel(proposal) => match proposal.renewed(@project) {
      some(renewed) => @stage = :at_panel(renewed)
      none => @show_results()
    } catch refusal {
      @notice = refusal.message
      @go_to_panel()
    }
    :walking(walk) => {
      // The room that she was in may have been erased.
      is_stranded = @routes.trail(walk.figure, @panel_spot()) is none
      @walk_from(if is_stranded { @panel_spot() } else { walk.figure })
    }
  }

  if @stage is not :idle { @screen = :test }
}

// Returns what stops the sketch from being walked, and where to mend it.
fn App.sketch_problem(self) -> (Text, Spot)? {
  sketch = @project.sketch
  if sketch.outlets.is_empty() {
    return ("First sketch a room with an outlet in it.", @cursor)
  }

  panel = sketch.panel else return ("First press p where the breaker panel is.", @cursor)
  if sketch.room_at(panel) is none { return ("The panel has to be inside a room.", panel) }

  distances = @routes.distances(panel, sketch.outlets.map((_, outlet) => outlet.at))
  id = sketch.outlets.keys()[try distances.find(none)]
  spot = sketch.outlets[id].at
  remedy = if sketch.room_at(spot) is none {
    "Move it into a room."
  } else {
    "Add a door or stairs."
  }

  ("No way from the panel to {sketch.outlet_name(id)}. {remedy}", spot)
}
