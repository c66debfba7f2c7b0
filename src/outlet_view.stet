// How an outlet's answers and verdict look, on the map and in the sidebar.
part of view

// Light colors from the 256, with neighbors far apart in hue. They repeat on a larger panel, where
// the numbers still tell breakers apart.
const breaker_colors: [u8; 24] = [
  209, 39, 77, 220, 171, 44, 211, 148, 105, 208, 79, 183,
  174, 117, 34, 229, 205, 73, 180, 154, 141, 178, 159, 250,
]

fn breaker_color(breaker: Breaker) -> tui.Color {
  :numbered(breaker_colors[(breaker - 1) % breaker_colors.size])
}

fn breaker_mark(breaker: Breaker) -> Run {
  style = Style { color: :numbered(16), background: breaker_color(breaker) }
  Run { text: "{breaker}".pad_start(2), style }
}

fn verdict_mark(verdict: Verdict) -> Run {
  match verdict {
    :assigned(breaker) => breaker_mark(breaker)
    :open => Run { text: "○", style: faint }
    :conflict => Run { text: "!!", style: Style { ..alarm, reverse: true } }
  }
}

fn lamp_mark(lamp: Lamp) -> Run {
  match lamp {
    :lit => Run { text: "☼", style: attention }
    :dark => Run { text: "●", style: Style { color: :blue } }
  }
}

// This has room for 60 columns of room, letter and note, and the spaces and brackets between them.
const name_columns = 64

// Returns the outlet's name, cut short if it's so long that it would crowd the sidebar.
fn shown_name(state: App, id: OutletId) -> Text {
  tui.truncate(state.project.sketch.outlet_name(id), name_columns)
}

// What the sidebar says of one outlet.
type Summary { name: Text, finding: Text, is_conflict: Bool }

fn Summary.new(state: App, id: OutletId) -> Summary {
  survey = state.project.survey
  Summary {
    name: shown_name(state, id),
    finding: wording.finding(survey, id),
    is_conflict: survey.verdict(id) is :conflict,
  }
}

// Returns how many rows it takes, if the finding is cut short after this many.
fn Summary.rows(self, max_finding_rows: Size) -> Int {
  sidebar_rows(@name) + min(sidebar_rows(@finding), max_finding_rows)
}

fn Summary.show(self) {
  // A fixed height keeps the name whole when the sidebar is short of rows.
  ui.column(height: :fixed(sidebar_rows(@name)), () => ui.text(@name, style: strong))
  ui.text(@finding, style: if @is_conflict { alarm } else { Style {} })
}

// Lists the answers that count first, since there may not be room for all.
fn answer_list(record: Survey, id: OutletId) {
  for answer in record.answers_at(id).sorted_by(answer => answer.is_set_aside) {
    ui.text(wording.answer(record, answer), style: Style { dim: answer.is_set_aside })
  }
}

fn retest_dialog(edit state: App, id: OutletId) {
  survey = copy state.project.survey
  name = shown_name(state, id)
  can_retest = survey.counted(id) > 0
  title = if can_retest { "Retest {name}?" } else { name }
  ui.dialog("retest", title, width: :fixed(max(64, tui.display_width(title) + 4)), () => {
    // A long record scrolls, so that the dialog doesn't lose its keys or cover the warnings.
    ui.scroll("answers", height: :at_most(13), () => {
      ui.text(wording.finding(survey, id), style: strong)
      answer_list(survey, id)
    })

    blank_line()
    if can_retest {
      ui.text("A retest starts this outlet again. These answers stop counting, but stay on record.")
      if offer(:char('y'), "set them aside, and retest") { state.confirm_retest() }
    }

    if offer(:escape, "leave them as they are") { state.cancel_retest() }
  })
}
