// The state of the interface, and what the owner can do to it. It uses no ports.
part answering
part asking
part closing
part describing
part lone_check
part proposing
part sketching
part stops
part testing
part walking

import ./directory
import ./drawing { Window }
import ./house { Outline, Refusal, Spot }
import ./panel { Mark }
import ./planner
import ./project { Project, SketchChange }
import ./routes { Routes }
import ./survey { Answer, Breaker, Lamp, OutletId, Round, Survey }
import ./wording

pub table Screen | key: Char | title: Str {
  sketch         | '1'       | "Sketch"
  test           | '2'       | "Test"
  plan           | '3'       | "Plan"
  directory      | '4'       | "Directory"
  panel          | '5'       | "Panel"
}

// How far she has got with saving the directory. The files are left to main.
pub type Printout =
  | idle
  | wanted
  | asking       // There's another file in its place, and she's being asked whether to replace it.
  | may_replace  // She has just said yes.

pub type App {
  pub readonly project: Project,
  pub readonly screen: Screen = :sketch,
  pub cursor: Spot = Spot {},
  // The position of the number that's chosen on the panel screen, counted from 0.
  pub selected_slot: Size = 0,
  pub window: Window? = none,
  // What the last key did, or why it was refused.
  pub notice: Text = "",
  // Why the project couldn't be saved. It stays until a save works.
  pub save_problem: Text = "",
  pub readonly tool: Tool = :free,
  pub readonly question: Question? = none,
  pub typed: Text = "",
  // The room that she's being asked whether to erase.
  pub readonly erasing: house.Room? = none,
  pub readonly stage: Stage = :idle,
  // The outlet whose answers she's reviewing. If any of them count, she's offered a retest.
  pub readonly retesting: OutletId? = none,
  // This is written when its screen opens, since nothing can change while that's shown.
  pub readonly directory: Text = "",
  pub printout: Printout = :idle,
  // These are worked out again each time the test screen opens, since the sketch may have changed.
  routes: Frozen<Routes>,
}
  claim if @stage is :walking(_) { not @project.survey.rounds.is_empty() }
  claim if @screen is :test { @stage is :at_panel(_) | :walking(_) }
  // **Only breakers that she has.** The setting that she's asked to confirm names no others.
  claim if @screen is :test and @stage is :at_panel(proposal) {
    @project.survey.has_breakers(proposal.round.off)
  }
  // **Only settings that she can make.** None that's on show or being walked switches off an empty
  // slot or a breaker that stays on, or splits a pair.
  claim if @screen is :test and @stage is :at_panel(proposal) {
    @project.survey.panel.allows(proposal.round.off)
  }
  claim if @stage is :walking(_) and @project.survey.rounds.last() is some(round) {
    @project.survey.panel.allows(round.off)
  }
  // **Only its own breaker.** A check of one outlet switches off no other.
  claim if @screen is :test
      and @stage is :at_panel(proposal)
      and proposal.lone_outlet() is some(outlet) {
        is_lone_check_of(@project.survey, outlet, proposal.round)
      }
  // **No wasted stop, and no missed one.** On other screens the stops may be out of date, since the
  // sketch can change there.
  claim if @screen is :test and @stage is :walking(walk) { are_stops_of(@project, walk.stops) }
  // **Only her confirmation starts a round or a walk.** So for as long as she's walking, the latest
  // round is the one that she confirmed.
  claim every pub method except [confirm_panel] {
    @project.survey.rounds == (old @project).survey.rounds
      and if @stage is :walking(_) { old @stage is :walking(_) }
  }
  // **Only three commands touch her answers.** Each has claims that say how.
  claim every pub method except [answer, take_back, confirm_retest] {
    identical(@project.survey.answers, (old @project).survey.answers)
  }

pub fn App.new(take project: Project) -> App {
  claim result.stage is :idle and identical(result.project, old project)

  App {
    cursor: project.sketch.panel else Spot {},
    routes: Frozen.of(Routes.new(project.sketch)),
    project,
  }
}

pub fn App.open(edit self, screen: Screen) {
  if screen == @screen { return }
  @cancel()
  if screen is :directory { @directory = directory.text(@project) }
  if screen is :test { @open_testing() } else { @screen = screen }
}

// Puts down any tool, and closes the dialogs of the sketch and the Panel screen.
pub fn App.cancel(edit self) { (@tool, @question, @erasing) = (:free, none, none) }

pub fn App.move_cursor(edit self, right: Int, down: Int, floors_up: Int) {
  // A room is on one floor.
  if floors_up != 0 and @tool is :drawing(_) { return }
  match @cursor.moved(right, down, floors_up) {
    some(spot) => @cursor = spot
    none => @notice = "The sheet ends here."
  }
}

// Goes through the outlets in turn, beginning with any that need a retest.
pub fn App.select_next_outlet(edit self) {
  conflicts = @project.outlets_that_are(:conflict)
  order = conflicts + @project.sketch.outlets.keys().filter(outlet => not conflicts.has(outlet))
  spots = order.map(outlet => @project.sketch.outlets[outlet].at)
  if spots.is_empty() { return }
  @cursor = if spots.find(@cursor) is some(index) {
    spots[(index + 1) % spots.size]
  } else {
    spots[0]
  }
}
