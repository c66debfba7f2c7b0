// What the owner can do while she sketches. A change that's refused leaves its reason in the
// notice.
part of app

pub type Tool = free | drawing(corner: Spot) | carrying(OutletId)

// What a dialog is asking her to type.
pub type Question = new_room(Outline) | new_name | breaker_count

fn App.change_sketch(edit self, change: fn(edit house.House) fails Refusal) -> Bool {
  change(edit @project.sketch) catch refusal {
    @notice = refusal.message
    return false
  }

  true
}

fn App.ask(edit self, take question: Question, suggestion: Str) {
  (@question, @typed) = (question, suggestion)
}

pub fn App.start_room(edit self) { @tool = :drawing(@cursor) }

pub fn App.add_door(edit self) {
  spot = @cursor
  _ = @change_sketch((edit sketch) => sketch.add_door(spot))
}

pub fn App.add_outlet(edit self) {
  spot = @cursor
  _ = @change_sketch((edit sketch) => sketch.add_outlet(spot))
}

pub fn App.add_stairs(edit self) {
  spot = @cursor
  _ = @change_sketch((edit sketch) => sketch.add_stairs(spot))
}

pub fn App.start_panel(edit self) {
  if @project.sketch.panel == @cursor {
    return @ask(:breaker_count, "{@project.survey.breaker_count}")
  }

  spot = @cursor
  if @change_sketch((edit sketch) => sketch.check_free_floor(spot)) { @ask(:breaker_count, "") }
}

pub fn App.start_naming(edit self) {
  if @project.sketch.outlet_at(@cursor) is some(id) {
    @ask(:new_name, @project.sketch.outlets[id].note)
  } else if @project.sketch.room_at(@cursor) is some(room) {
    @ask(:new_name, room.name)
  } else {
    @notice = "Put the cursor on an outlet, or inside a room."
  }
}

pub fn App.pick_up_outlet(edit self) {
  match @project.sketch.outlet_at(@cursor) {
    some(id) => @tool = :carrying(id)
    none => @notice = "Put the cursor on the outlet to move."
  }
}

// Finishes the room, or puts down the outlet.
pub fn App.use_tool(edit self) {
  spot = @cursor
  match @tool {
    :free => {}
    :drawing(corner) => {
      outline = Outline.between(corner, spot)
      if @change_sketch((edit sketch) => sketch.check_outline(outline)) {
        @ask(:new_room(outline), "")
      }
    }
    :carrying(id) => if @change_sketch((edit sketch) => sketch.move_outlet(id, spot)) {
      @tool = :free
    }
  }
}

// The question stays open if what she typed is refused.
pub fn App.submit(edit self) {
  (spot, typed) = (@cursor, copy @typed)
  is_accepted = match @question else return {
    :new_room(outline) => @change_sketch((edit sketch) => sketch.add_room(typed, outline))
    :new_name => @change_sketch((edit sketch) => sketch.rename(spot, typed))
    :breaker_count => @place_panel(typed)
  }

  if is_accepted { @cancel() }
}

fn App.place_panel(edit self, typed_count: Str) -> Bool {
  if typed_count.trim().to_int() is some(number) and Breaker.of(number) is some(count) {
    spot = @cursor
    is_placed =
      @project.sketch.panel == spot or @change_sketch((edit sketch) => sketch.place_panel(spot))
    if is_placed { @project.survey.set_breaker_count(count) }
    return is_placed
  }

  @notice = "Type a number from 1 to 99."
  false
}

pub fn App.cancel(edit self) { (@tool, @question, @erasing) = (:free, none, none) }

pub fn App.erase(edit self) {
  thing = @project.sketch.thing_at(@cursor) else {
    @notice = Refusal.nothing_here.message
    return
  }

  // Erasing it would hide its answers.
  if thing is :outlet(id) and @project.survey.counted(id) > 0 {
    @notice = "This outlet has answers. To erase it, first set them aside with a retest."
    return
  }

  // A room is the one thing that takes more than a key to put back.
  if thing is :room(room) { @erasing = room } else { @project.sketch.remove(thing) }
}

pub fn App.confirm_erase(edit self) {
  if @erasing.take() is some(room) { @project.sketch.remove(:room(room)) }
}
