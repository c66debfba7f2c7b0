// What the owner can do while she sketches. A change that's refused leaves its reason in the
// notice.
part of app

pub type Tool = free | drawing(corner: Spot) | carrying(OutletId)

fn App.change_sketch(edit self, change: SketchChange) -> Bool {
  require @screen is :sketch  // A walk's stops are worked out again when its screen opens.

  @project.change_sketch(change) catch refusal {
    @refuse(refusal)
    return false
  }

  true
}

fn App.refuse(edit self, refusal: Refusal) { @notice = refusal.message }

pub fn App.start_room(edit self) { @tool = :drawing(@cursor) }

pub fn App.add_door(edit self) { _ = @change_sketch(:add_door(@cursor)) }

pub fn App.add_outlet(edit self) { _ = @change_sketch(:add_outlet(@cursor)) }

pub fn App.add_stairs(edit self) { _ = @change_sketch(:add_stairs(@cursor)) }

pub fn App.start_panel(edit self) {
  if @project.sketch.panel == @cursor {
    return @ask(:breaker_count, "{@project.survey.breaker_count}")
  }

  @project.sketch.check_free_floor(@cursor) catch refusal { return @refuse(refusal) }
  @ask(:breaker_count, "")
}

pub fn App.start_naming(edit self) {
  if @project.sketch.outlet_at(@cursor) is some(id) {
    @ask(:new_name, @project.sketch.outlets[id].note)
  } else if @project.sketch.room_at(@cursor) is some(room) {
    @ask(:new_name, room.name)
  } else {
    @notice = "Put the cursor on an outlet, or inside a room."
  }
}

pub fn App.pick_up_outlet(edit self) {
  match @project.sketch.outlet_at(@cursor) {
    some(id) => @tool = :carrying(id)
    none => @notice = "Put the cursor on the outlet to move."
  }
}

// Finishes the room, or puts down the outlet.
pub fn App.use_tool(edit self) {
  match @tool {
    :free => {}
    :drawing(corner) => {
      outline = Outline.between(corner, @cursor)
      @project.sketch.check_outline(outline) catch refusal { return @refuse(refusal) }
      @ask(:new_room(outline), "")
    }
    :carrying(id) => if @change_sketch(:move_outlet(id, @cursor)) { @tool = :free }
  }
}

fn App.place_panel(edit self, typed_count: Str) -> Bool {
  require @screen is :sketch

  if typed_count.trim().to_int() is some(number) and Breaker.of(number) is some(count) {
    // The size comes first, so that the panel isn't moved if it's refused. The spot was checked
    // before she was asked.
    @project.set_breaker_count(count) catch refusal {
      @notice = refusal.message
      return false
    }

    return @project.sketch.panel == @cursor or @change_sketch(:place_panel(@cursor))
  }

  @notice = "Type a number from 1 to 99."
  false
}

pub fn App.erase(edit self) {
  thing = @project.sketch.thing_at(@cursor) else return @refuse(:nothing_here)

  // A room is the one thing that takes more than a key to put back.
  if thing is :room(room) { @erasing = room } else { _ = @change_sketch(:remove(thing)) }
}

pub fn App.confirm_erase(edit self) {
  if @erasing.take() is some(room) { _ = @change_sketch(:remove(:room(room))) }
}
