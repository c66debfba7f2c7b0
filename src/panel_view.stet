// The screen on which the owner describes her panel.
part of view

fn panel_screen(edit state: App) {
  ui.panel("Your panel", width: :fill, height: :fill, padding: (1, 0), () => {
    survey = state.project.survey
    selected = ui.grid("numbers", survey.breaker_count, state.selected_slot, 2, index => {
      slot(survey.panel, Breaker(index + 1))
    })

    state.selected_slot = selected
  })

  number = Breaker(state.selected_slot + 1)
  ui.row(gap: 3, () => {
    ui.column(() => {
      hint("Arrows", "choose a number")
      if offer(:char('n'), "old label") { state.start_labeling(number) }
    })

    ui.column(() => {
      if offer(:char('e'), "empty slot") { state.toggle_mark(:empty, number) }
      if offer(:char('t'), "tied to the number below") { state.toggle_mark(:tied, number) }
      if offer(:char('k'), "stays on") { state.toggle_mark(:stays_on, number) }
    })

    ui.text("To clear a mark, press its key again.", style: faint, width: :fill)
  })

  if state.question is some(question) { question_dialog(edit state, question) }
}

fn slot(marks: Panel, number: Breaker) {
  var words = List<Text>()
  if marks.empty.has(number) { words.push(wording.empty_slot) }
  if marks.partners.get(number) is some(other) { words.push(wording.tied_to(other)) }
  if marks.staying_on.has(number) { words.push(wording.stays_on) }
  if marks.labels.get(number) is some(label) { words.push("\"{label}\"") }
  ui.row(gap: 1, () => {
    ui.label("{number}".pad_start(3), style: strong, width: :fixed(3))
    ui.text(words.join(", "), width: :fill)
  })
}
