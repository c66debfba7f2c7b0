// The state of the interface, and what the owner can do to it. It uses no ports.
part sketching, testing

import ./directory
import ./drawing { Window }
import ./house { Outline, Refusal, Spot }
import ./planner
import ./project { Project, SketchChange }
import ./routes { Routes }
import ./survey { Breaker, Lamp, OutletId, Round }
import ./wording

pub table Screen | key: Char | title: Str {
  sketch         | '1'       | "Sketch"
  test           | '2'       | "Test"
  plan           | '3'       | "Plan"
  directory      | '4'       | "Directory"
}

pub data App {
  project: Project,
  screen: Screen = :sketch,
  cursor: Spot = Spot {},
  window: Window? = none,
  // What the last key did, or why it was refused.
  notice: Text = "",
  // Why the project couldn't be saved. It stays until a save works.
  save_problem: Text = "",
  tool: Tool = :free,
  question: Question? = none,
  typed: Text = "",
  // The room that she's being asked whether to erase.
  erasing: house.Room? = none,
  stage: Stage = :idle,
  // The outlet whose retest she's being asked to confirm.
  retesting: OutletId? = none,
  // This is written when its screen opens, since nothing can change while that's shown.
  directory: Text = "",
  is_printout_wanted: Bool = false,
  // These are worked out again each time the test screen opens, since the sketch may have changed.
  routes: Frozen<Routes>,
}

pub fn App.new(take project: Project) -> App {
  App {
    cursor: project.sketch.panel else Spot {},
    routes: Frozen.of(Routes.new(project.sketch)),
    project,
  }
}

pub fn App.open(edit self, screen: Screen) {
  if screen == @screen { return }
  @cancel()
  if screen is :directory { @directory = directory.text(@project) }
  if screen is :test { @open_testing() } else { @screen = screen }
}

pub fn App.move_cursor(edit self, right: Int, down: Int, floors_up: Int) {
  // A room is on one floor.
  if floors_up != 0 and @tool is :drawing(_) { return }
  match @cursor.moved(right, down, floors_up) {
    some(spot) => @cursor = spot
    none => @notice = "The sheet ends here."
  }
}

// Goes through the outlets in turn, beginning with any that need a retest.
pub fn App.select_next_outlet(edit self) {
  conflicts = @project.outlets_that_are(:conflict)
  order = conflicts + @project.sketch.outlets.keys().filter(outlet => not conflicts.has(outlet))
  spots = order.map(outlet => @project.sketch.outlets[outlet].at)
  if spots.is_empty() { return }
  @cursor = if spots.find(@cursor) is some(index) {
    spots[(index + 1) % spots.size]
  } else {
    spots[0]
  }
}
