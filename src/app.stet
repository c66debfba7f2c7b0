// The state of the interface, and what the owner can do to it. It uses no ports.
part sketching

import ./drawing { Window }
import ./house { Outline, Refusal, Spot }
import ./project { Project }
import ./survey { Breaker, OutletId }

pub data App {
  project: Project,
  cursor: Spot = Spot {},
  window: Window? = none,
  // What the last key did, or why it was refused.
  notice: Text = "",
  // Why the project couldn't be saved. It stays until a save works.
  save_problem: Text = "",
  tool: Tool = :free,
  question: Question? = none,
  typed: Text = "",
}

pub fn App.new(take project: Project) -> App {
  App { cursor: project.sketch.panel else Spot {}, project }
}

pub fn App.move_cursor(edit self, right: Int, down: Int, floors_up: Int) {
  // A room is on one floor.
  if floors_up != 0 and @tool is :drawing(_) { return }
  match @cursor.moved(right, down, floors_up) {
    some(spot) => @cursor = spot
    none => @notice = "The sheet ends here."
  }
}
