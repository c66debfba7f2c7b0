// Runs the view with no terminal, for the tests of each screen.
import extra/term_ui as ui
import extra/tui { Frame }
import ./app { App }
import ./project { Project }
import ./samples { lamp_at }
import ./survey { Breaker, Feed }
import ./view

pub const up = "\x1b[A"
pub const down = "\x1b[B"
pub const right = "\x1b[C"
pub const left = "\x1b[D"
pub const escape = "\x1b"

pub data Sitting { state: App, session: ui.Session, columns: Size }

pub fn Sitting.new(take project: Project, columns: Size = 80, rows: Size = 24) -> Sitting {
  Sitting { state: App.new(project), session: ui.Session.new((columns, rows)), columns }
}

pub fn Sitting.frame(edit self) -> Frame {
  edit state = @state
  @session.render((edit provider) => with ui.View = edit provider { view.show(edit state) })
}

// Returns the text on the screen after these keys.
pub fn Sitting.press(edit self, keys: Str) -> Text {
  @session.send_keys(keys, uses_alt: false)
  @frame().text()
}

// Gives the true answer at the next stop, where the outlets really have these feeds and these
// breakers are really off.
pub fn Sitting.answer_next_stop(edit self, wiring: [Feed], off: [Breaker]) {
  _ = @press(" ")
  feed = wiring[@state.outlet_underfoot() else panic("Space leads to an outlet")]
  _ = @press(if lamp_at(feed, off) is :dark { "d" } else { "l" })
}

pub fn Sitting.answer_stops(edit self, wiring: [Feed], off: [Breaker]) {
  while @state.stage is :walking(walk) and not walk.stops.is_empty() {
    @answer_next_stop(wiring, off)
  }
}

// Does as the screen says until there are no more rounds. Returns the last screen.
pub fn Sitting.follow_rounds(edit self, wiring: [Feed]) -> Text {
  while @state.stage is :at_panel(proposal) {
    off = copy proposal.round.off
    _ = @press("m")
    @answer_stops(wiring, off)
    _ = @press("\r")
  }

  @press("")
}
