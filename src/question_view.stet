// The dialog in which the owner types, on the sketch and the Panel screen.
part of view

fn question_dialog(edit state: App, question: Question) {
  title = match question {
    :new_room(_) => "What's this room called?"
    :new_name if state.project.sketch.outlet_at(state.cursor) is none => "What's this room called?"
    :new_name => "Where is this outlet? (by the sink…)"
    :breaker_count => "What's the highest number on the panel?"
    :old_label(number) => "What does the old label at {number} say?"
  }

  ui.dialog("question", title, () => {
    if ui.text_input("answer", edit state.typed) { state.submit() }
    if ui.is_pressed(:escape) { state.cancel() }
    if state.notice.is_empty() {
      ui.label("Enter accepts, and Esc cancels.", style: faint)
    } else {
      ui.text(state.notice, style: attention)
    }
  })
}
