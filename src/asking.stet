// The questions that the owner answers by typing, on the sketch and the Panel screen.
part of app

// What a dialog is asking her to type.
pub type Question = new_room(Outline) | new_name | breaker_count | old_label(Breaker)

fn App.ask(edit self, take question: Question, suggestion: Str) {
  (@question, @typed) = (question, suggestion)
}

// The question stays open if what she typed is refused.
pub fn App.submit(edit self) {
  is_accepted = match @question else return {
    :new_room(outline) => @change_sketch(:add_room(@typed, outline))
    :new_name => @change_sketch(:rename(@cursor, @typed))
    :breaker_count => @place_panel(@typed)
    :old_label(number) => @set_label(number, @typed)
  }

  if is_accepted { @cancel() }
}
