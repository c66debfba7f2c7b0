// The screens for a round of tests: the panel, and then the walk.
part of view

// On the walk, a longer list of candidates is cut short.
const finding_rows = 6

// What the question about the lamp takes in the sidebar.
const lamp_question_rows = 2

// If there's room, the outlet underfoot has a blank line above it and another below.
const blank_rows_around_summary = 2

fn test_screen(edit state: App) {
  match state.stage {
    :idle => panic("the test screen is left when there's nothing to test")
    :at_panel(proposal) => proposal_screen(edit state, proposal)
    :walking(walk) => walk_screen(edit state, walk)
  }
}

fn proposal_screen(edit state: App, proposal: Proposal) {
  off = proposal.round.off
  ui.row(height: :fill, () => {
    ui.panel("At the panel", width: :fill, height: :fill, padding: (1, 0), () => {
      ui.text(wording.instruction(off), style: attention)
      blank_line()
      count = state.project.survey.breaker_count
      selected = ui.grid("breakers", count, proposal.selected, 2, width: :fixed(30), index => {
        number = Breaker(index + 1)
        breaker_switch(number, off.has(number), state.project.survey.panel.empty.has(number))
      })

      state.select_breaker(selected)
    })

    sidebar(() => proposal_sidebar(edit state, proposal))
  })
}

fn breaker_switch(number: Breaker, is_off: Bool, is_empty: Bool) {
  position = if is_empty { "empty" } else if is_off { "■── OFF" } else { "──■ on" }
  ui.label(
    " {"{number}".pad_start(2)} {position}",
    style: if is_off { attention } else { Style {} },
  )
}

fn proposal_sidebar(edit state: App, proposal: Proposal) {
  (round, rounds) = (proposal.round, state.project.survey.rounds)
  number = if state.would_resume(round) { rounds.size } else { rounds.size + 1 }
  ui.label("Round {number}{if round.is_check { ", a double-check" } else { "" }}", style: strong)
  ui.text("Then visit {state.visit_count(round).with_noun("outlet", "outlets")}.")
  blank_line()
  ui.text(
    "If a slot is empty, or a breaker has to stay on or moves with another, mark it on screen 5 Panel."
  )
  ui.spacer()
  hint("Arrows", "choose a breaker")
  if offer(:char(' '), "flip it") { state.flip_selected() }
  if not rounds.is_empty() and offer(:char('b'), "back to last setting") {
    state.propose_last_round()
  }

  if proposal.can_be_dropped() and offer(:escape, "drop this setting") { state.go_to_panel() }

  // No key that leads to this screen may confirm it, since she might press that key twice.
  if offer(:char('m'), "my panel matches") { state.confirm_panel() }
  if ui.is_pressed(:enter) {
    state.notice = "Set the breakers as shown, and then press m."
  }
}

fn walk_screen(edit state: App, walk: Walk) {
  ui.row(height: :fill, () => {
    // On a large panel this list is too long for the sidebar. Here the map makes room for it.
    ui.column(width: :fill, () => {
      ui.text("Off: {wording.numbers(state.current_round().off)}")
      floor_view(edit state, walk.figure, (edit frame, window, shown) => {
        draw_walk(edit frame, window, shown, walk)
      })
    })

    sidebar(() => walk_sidebar(edit state, walk))
  })

  if pressed_move() is some((right, down, floors_up)) { state.step(right, down, floors_up) }
  if walk.is_confirming_end { end_dialog(edit state, walk) }
}

fn draw_walk(edit frame: Frame, window: Window, state: App, walk: Walk) {
  sketch = state.project.sketch
  window.draw_rooms(edit frame, sketch)
  for spot in state.trail(walk) {
    window.put(edit frame, spot, "·", Style { color: :cyan, bold: true })
  }

  window.draw_contents(edit frame, sketch)
  for id, outlet in sketch.outlets {
    if not window.shows(outlet.at) { continue }
    mark = walk_mark(state, walk, id)
    window.put(edit frame, outlet.at, mark.text, mark.style)
  }

  // The figure holds the lamp, which shows the answer at the outlet that it's standing on.
  lamp = match state.outlet_underfoot() {
    some(id) => if state.project.survey.latest_lamp(id) is some(seen) {
      lamp_mark(seen).text
    } else {
      "?"
    }
    none => " "
  }

  window.put(edit frame, walk.figure, "@{lamp}", figure_style)
}

fn walk_mark(state: App, walk: Walk, id: OutletId) -> Run {
  survey = state.project.survey
  if walk.stops.has(id) {
    return Run {
      text: "?",
      style: Style { color: :magenta, bold: true, reverse: walk.stops[0] == id },
    }
  }

  if survey.verdict(id) is :open and survey.latest_lamp(id) is some(lamp) { return lamp_mark(lamp) }
  verdict_mark(survey.verdict(id))
}

fn walk_sidebar(edit state: App, walk: Walk) {
  stops_left = walk.stops.size.with_noun("stop", "stops")
  ui.label("Round {state.project.survey.rounds.size}: {stops_left} left", style: strong)
  ui.with_size((_, rows) => walk_guidance(state, walk, rows))
  hint("Arrows", "walk")
  if not state.project.sketch.stairs.is_empty() { hint("+ -", "go up or down stairs") }
  if offer(:char(' '), "go to the next stop") { state.go_on() }
  if offer(:char('l'), "the lamp is lit  ☼") { state.answer(:lit) }
  if offer(:char('d'), "the lamp is dark ●") { state.answer(:dark) }
  if offer(:char('u'), "take that answer back") { state.take_back() }
  if offer(:char('r'), "review, and retest") { state.ask_to_retest(walk.figure) }
  if offer(:enter, "end the round") { state.end_round() }
}

// Shows the outlet underfoot, and what to do next. If there isn't room for it all, the blank lines
// go first, and then the end of the next stop's name.
fn walk_guidance(state: App, walk: Walk, rows: Size) {
  what_next = directions(state, walk)
  if state.outlet_underfoot() is some(id) {
    summary = Summary.new(state, id)
    wanted = summary.rows(finding_rows)
    is_roomy = wanted + blank_rows_around_summary + sidebar_rows(what_next) <= rows
    if is_roomy { blank_line() }
    available = max(rows - lamp_question_rows, 0)
    ui.column(height: :fixed(min(wanted, available)), () => summary.show())
    if is_roomy { blank_line() }
  } else {
    blank_line()
  }

  ui.text(what_next, style: Style { color: :cyan })
}

fn directions(state: App, walk: Walk) -> Text {
  id = walk.stops.first() else return "That's the round. Go back to the panel, and press Enter."
  destination = state.destination(walk)
  if destination == walk.figure { return "Plug in the lamp. Is it lit or dark?" }

  way = match (destination.floor - walk.figure.floor).sign() {
    1 => ", up the stairs"
    -1 => ", down the stairs"
    else => ""
  }

  "Next: {shown_name(state, id)}{way}"
}

fn end_dialog(edit state: App, walk: Walk) {
  ui.dialog("end", "End this round?", () => {
    unanswered = walk.stops.size.with_noun("stop has", "stops have")
    ui.text("{unanswered} no answer yet, which may cost you an extra trip.")
    blank_line()
    if offer(:char('y'), "end it anyway") { state.go_to_panel() }
    if offer(:escape, "keep walking") { state.set_confirming_end(false) }
  })
}
