// The colored plan: which breaker each outlet is on, and which outlets need a retest.
part of view

// How many paces of floor around an outlet take its breaker's color.
const glow_paces = 2

fn plan_screen(edit state: App) {
  ui.row(height: :fill, () => {
    floor_view(edit state, state.cursor, draw_plan)
    sidebar(() => plan_sidebar(edit state))
  })

  // This isn't left to the notice, which may be needed for a retest, and goes at the next key.
  blocked = state.project.blocked_outlets().size
  if blocked > 0 {
    outlets = blocked.with_noun("outlet is", "outlets are")
    ui.label("{outlets} unsettled because of breakers that stay on.", style: attention)
  }

  if pressed_move() is some((right, down, floors_up)) { state.move_cursor(right, down, floors_up) }
}

fn draw_plan(edit frame: Frame, window: Window, state: App) {
  sketch = state.project.sketch
  shown = sketch.outlets.filter_map((id, outlet) => {
    if window.shows(outlet.at) { (outlet.at, state.project.survey.verdict(id)) } else { none }
  })

  window.draw_rooms(edit frame, sketch)

  // The wider glows go first, so that each cell ends up with its nearest outlet's color.
  for paces in reverse 1..=glow_paces {
    for (spot, verdict) in shown {
      if verdict is :assigned(breaker) and sketch.room_at(spot) is some(room) {
        draw_glow(edit frame, window, spot, paces, room.outline, breaker)
      }
    }
  }

  window.draw_contents(edit frame, sketch)
  for (spot, verdict) in shown {
    mark = verdict_mark(verdict)
    window.put(edit frame, spot, mark.text, mark.style)
  }

  draw_cursor(edit frame, window, state.cursor)
}

fn draw_glow(
  edit frame: Frame,
  window: Window,
  center: Spot,
  paces: Int,
  room: Outline,
  breaker: Breaker,
) {
  for down in -paces..=paces {
    reach = paces - down.abs()
    for right in -reach..=reach {
      if center.moved(right, down) is some(spot) and room.surrounds(spot) {
        window.put(edit frame, spot, "░░", Style { color: breaker_color(breaker) })
      }
    }
  }
}

fn plan_sidebar(edit state: App) {
  ui.column(height: :fill, () => match state.project.sketch.outlet_at(state.cursor) {
    some(id) => outlet_record(state, id)
    none => legend(state.project, state.cursor.floor)
  })

  hint("Arrows", "look around")
  hint("+ -", "go up or down a floor")
  if offer(:char(' '), "go to the next outlet") { state.select_next_outlet() }
  if offer(:char('c'), "double-check the map") { state.propose_check() }
  if offer(:char('o'), "check just its breaker") { state.propose_lone_check(state.cursor) }
  if offer(:char('r'), "review, and retest") { state.ask_to_retest(state.cursor) }
}

fn outlet_record(state: App, id: OutletId) {
  Summary.new(state, id).show()

  // The answers get only the rows that are left.
  ui.column(height: :fill, () => {
    blank_line()
    answer_list(state.project.survey, id)
  })
}

// Lists the breakers that have outlets on this floor.
fn legend(current: Project, floor: house.Floor) {
  ui.label("○ not settled   !! retest", style: faint)
  for circuit in current.circuits_on(floor) {
    rooms = Run { text: " " + wording.rooms(current.sketch, circuit.outlets) }
    name = wording.breaker_name(current.survey.panel, circuit.breaker)
    chip = Run { ..breaker_mark(circuit.breaker), text: name.pad_start(2) }
    ui.styled_text([chip, rooms], wraps: false)
  }
}
