// What the screen shows, and what each key does. The view runs several times for each key, so the
// project is changed only inside a handler, such as `if ui.is_pressed(…)`.
part outlet_view, panel_view, plan_view, question_view, sketch_view, testing_view

import extra/term_ui as ui
import extra/tui { Frame, Run, Style }
import ./app { App, Proposal, Question, Screen, Walk }
import ./directory
import ./drawing { Window }
import ./house { Outline, Spot }
import ./panel { Panel }
import ./project { Project }
import ./survey { Breaker, Lamp, OutletId, Round, Survey, Verdict }
import ./wording

const sidebar_columns = 31
const padded_tabs_columns = 55

const strong = Style { bold: true }
const faint = Style { dim: true }
const attention = Style { color: :yellow, bold: true }
const alarm = Style { color: :red, bold: true }
const figure_style = Style { color: :cyan, bold: true, reverse: true }

pub fn show(edit state: App) {
  ui.intercept_keys(_ => {
    state.notice.clear()
    false
  })

  screen_tabs(edit state)
  match state.screen {
    :sketch => sketch_screen(edit state)
    :test => test_screen(edit state)
    :plan => plan_screen(edit state)
    :directory => directory_screen(edit state)
    :panel => panel_screen(edit state)
  }

  if state.retesting is some(id) { retest_dialog(edit state, id) }
  ui.label(if state.question is none { state.notice } else { "" }, style: attention)
  if not state.save_problem.is_empty() { ui.label("NOT SAVED: {state.save_problem}", style: alarm) }
  ui.label(wording.caution, style: faint)
}

fn screen_tabs(edit state: App) {
  ui.row(gap: 1, () => {
    // The counts have first call on the width, so the tabs close up when those are long.
    ui.with_size(height: :fixed(1), (columns, _) => ui.row(() => {
      padding = if columns < padded_tabs_columns { "" } else { " " }
      for screen in Screen.all {
        style = Style { reverse: screen == state.screen }
        ui.label(" {screen.key} {screen.title}{padding}", style: style)
      }

      ui.label(" q Quit")
    }))

    ui.row(() => progress(state.project))
  })

  for screen in Screen.all {
    if ui.is_pressed(:char(screen.key)) { state.open(screen) }
  }

  if ui.is_pressed(:char('q')) { ui.quit() }
}

// This is on every screen, so a contradiction can't go unnoticed.
fn progress(current: Project) {
  total = current.sketch.outlets.size
  conflicts = current.outlets_that_are(:conflict).size
  if conflicts > 0 { ui.label("{conflicts} to retest  ", style: alarm) }
  if total > 0 { ui.label("{current.assigned_count()}/{total} mapped") }
}

fn directory_screen(edit state: App) {
  lines = state.directory.lines().map(line => Text(line))
  ui.scroll_list("directory", lines.size, row => ui.label(lines[row]))
  ui.separator()
  ui.row(gap: 3, () => {
    hint("Arrows", "scroll")
    if offer(:char('p'), "save as {directory.file_name}, to print") { state.printout = :wanted }
  })

  if state.printout is :asking { replace_dialog(edit state) }
}

fn replace_dialog(edit state: App) {
  ui.dialog("replace", "Replace {directory.file_name}?", () => {
    ui.text("It differs from this page, or can't be read.")
    ui.text("Anything that you added to it would be lost.")
    blank_line()
    if offer(:char('y'), "replace it") { state.printout = :may_replace }
    if offer(:escape, "keep it") { state.printout = :idle }
    if offer(:char('q'), "keep it, and quit") { ui.quit() }
  })
}

// Shows the floor that the focus is on, with `draw` adding to its walls.
fn floor_view(edit state: App, focus: Spot, draw: fn(edit Frame, Window, App)) {
  ui.panel(
    drawing.floor_name(focus.floor),
    width: :fill,
    height: :fill,
    border_style: faint,
    () => {
      ui.canvas((edit frame) => {
        window =
          drawing.follow(state.window, state.project.sketch, focus, frame.columns, frame.rows)
        state.window = window
        draw(edit frame, window, state)
      })
    },
  )
}

fn sidebar(children: fn()) {
  ui.column(width: :fixed(sidebar_columns), height: :fill, padding: (1, 0), children)
}

// Returns how many rows the text takes, between the sidebar's margins.
fn sidebar_rows(text: Str) -> Size { tui.wrap([Run { text }], sidebar_columns - 2).size }

fn blank_line() { ui.label(" ") }

// Lists a key in the sidebar.
fn hint(keys: Str, action: Str) {
  key_style = Style { color: :cyan, bold: true }
  ui.styled_text(
    [Run { text: keys.pad_end(7), style: key_style }, Run { text: action }],
    wraps: false,
  )
}

// Lists a key in the sidebar, and returns true when it's pressed.
fn offer(key: tui.Key, action: Str) -> Bool {
  hint(
    match key {
      :char(' ') => "Space"
      :char(char) => "{char}"
      :escape => "Esc"
      :enter => "Enter"
      else => "{tui.Keystroke { key }}"
    },
    action,
  )
  ui.is_pressed(key)
}

// Returns the move that a key asks for: right, down and floors up.
fn pressed_move() -> (Int, Int, Int)? {
  if ui.is_pressed(:left) { return (-1, 0, 0) }
  if ui.is_pressed(:right) { return (1, 0, 0) }
  if ui.is_pressed(:up) { return (0, -1, 0) }
  if ui.is_pressed(:down) { return (0, 1, 0) }
  if ui.is_pressed(:char('+')) or ui.is_pressed(:page_up) { return (0, 0, 1) }
  if ui.is_pressed(:char('-')) or ui.is_pressed(:page_down) { return (0, 0, -1) }
  none
}

// Shows the cursor without hiding what's under it.
fn draw_cursor(edit frame: Frame, window: Window, cursor: Spot) {
  window.put(edit frame, cursor, window.text_at(frame, cursor), figure_style)
}
