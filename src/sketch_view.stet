// The screen on which the owner sketches her house.
part of view

fn sketch_screen(edit state: App) {
  ui.row(height: :fill, () => {
    floor_view(edit state, state.cursor, draw_sketch)
    sidebar(() => match state.tool {
      :free => sketch_tools(edit state)
      :drawing(_) =>
        tool_in_use(edit state, "Move to the room's opposite corner.", "finish the room")
      :carrying(_) => tool_in_use(edit state, "Move to where the outlet belongs.", "put it here")
    })
  })

  if pressed_move() is some((right, down, floors_up)) { state.move_cursor(right, down, floors_up) }
  if state.question is some(question) { question_dialog(edit state, question) }
  if state.erasing is some(room) { erase_dialog(edit state, room) }
}

fn draw_sketch(edit frame: Frame, window: Window, state: App) {
  sketch = state.project.sketch

  // The floors above and below show through, to line up the stairs.
  for floor in [window.floor - 1, window.floor + 1] {
    window.draw_dotted(edit frame, drawing.outlines_on(sketch, floor), faint)
  }

  window.draw_rooms(edit frame, sketch)
  window.draw_contents(edit frame, sketch)
  window.draw_tags(edit frame, sketch)
  if state.tool is :drawing(corner) {
    window.draw_walls(edit frame, [Outline.between(corner, state.cursor)], Style {
      color: :cyan,
      bold: true,
    })
  }

  draw_cursor(edit frame, window, state.cursor)
}

fn sketch_tools(edit state: App) {
  ui.text(under_cursor(state), style: strong)
  ui.text(next_step(state.project.sketch))
  ui.spacer()
  hint("Arrows", "move")
  hint("+ -", "go up or down a floor")
  if offer(:char('r'), "start a room here") { state.start_room() }
  if offer(:char('d'), "door, on a wall") { state.add_door() }
  if offer(:char('o'), "outlet") { state.add_outlet() }
  if offer(:char('p'), "panel, and its size") { state.start_panel() }
  if offer(:char('s'), "stairs going up") { state.add_stairs() }
  if offer(:char('n'), "name a room or outlet") { state.start_naming() }
  if offer(:char('m'), "move an outlet") { state.pick_up_outlet() }
  if offer(:char('x'), "erase what's here") { state.erase() }
}

fn tool_in_use(edit state: App, instruction: Str, finish: Str) {
  ui.text(instruction, style: strong)
  ui.spacer()
  hint("Arrows", "move")
  if offer(:enter, finish) { state.use_tool() }
  if offer(:escape, "cancel") { state.cancel() }
}

fn under_cursor(state: App) -> Text {
  sketch = state.project.sketch
  match sketch.thing_at(state.cursor) {
    some(:outlet(id)) => sketch.outlet_name(id)
    some(:panel) => "Panel of {state.project.survey.breaker_count.with_noun("breaker", "breakers")}"
    some(:stairs(_)) => "Stairs"
    some(:door(_)) => "Door"
    some(:room(room)) => room.name
    none => if sketch.has_wall_at(state.cursor) { "Wall" } else { "Outside" }
  }
}

fn next_step(sketch: house.House) -> Str {
  if sketch.rooms.is_empty() {
    "Press r at one corner of a room. A cell is about one pace."
  } else if sketch.outlets.is_empty() {
    "Press o on the floor, next to each outlet's wall."
  } else if sketch.panel is none {
    "Press p where the breaker panel is."
  } else {
    "Join the rooms with doors. When the sketch is done, press 2 to start testing."
  }
}

fn erase_dialog(edit state: App, room: house.Room) {
  ui.dialog("erase", "Erase {room.name}?", () => {
    ui.text("Its outlets stay where they are, so you can draw it again around them.")
    blank_line()
    if offer(:char('y'), "erase it") { state.confirm_erase() }
    if offer(:escape, "keep it") { state.cancel() }
  })
}
