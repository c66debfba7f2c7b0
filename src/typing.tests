// Runs the view with no terminal, for the tests of each screen.
import json
import extra/term_ui as ui
import extra/tui { Frame }
import ./app { App }
import ./house
import ./project { Project }
import ./reading { setting_on_show }
import ./samples { cottage, cottage_wiring, flat, lamp_at }
import ./survey { Breaker, Feed, Round }
import ./view
import ./wording

pub const up = "\x1b[A"
pub const down = "\x1b[B"
pub const right = "\x1b[C"
pub const left = "\x1b[D"
pub const page_up = "\x1b[5~"
pub const page_down = "\x1b[6~"
pub const escape = "\x1b"

// Returns the keys that choose this number on either screen that shows the panel.
pub fn to_number(number: Breaker) -> Text {
  "\x1b[H{down.repeat((number - 1) / 2)}{right.repeat((number - 1) % 2)}"
}

pub data Sitting { state: App, session: ui.Session, columns: Size }

pub fn Sitting.new(take project: Project, columns: Size = 80, rows: Size = 24) -> Sitting {
  Sitting { state: App.new(project), session: ui.Session.new((columns, rows)), columns }
}

pub fn in_flat() -> Sitting { Sitting.new(Project.untested(flat(), 4)) }

pub fn in_cottage() -> Sitting { Sitting.new(cottage()) }

pub fn in_mapped_flat(wiring: [Feed]) -> Sitting {
  var sitting = in_flat()
  _ = sitting.map_house(wiring)
  sitting
}

pub fn in_mapped_cottage(unmarked_pair: [Breaker] = []) -> Sitting {
  var sitting = in_cottage()
  _ = sitting.map_house(cottage_wiring, unmarked_pair)
  sitting
}

// Quits, and opens what was saved.
pub fn Sitting.reopened(self) -> Sitting {
  Sitting.new(json.decode_saved<Project>(json.encode(@state.project)))
}

pub fn Sitting.frame(edit self) -> Frame {
  edit state = @state
  @session.render((edit provider) => with ui.View = edit provider { view.show(edit state) })
}

// Returns the text on the screen after these keys.
pub fn Sitting.press(edit self, keys: Str) -> Text {
  @session.send_keys(keys, uses_alt: false)
  @frame().text()
}

// Opens the plan, and presses Space until the cursor is at the outlet with this letter.
pub fn Sitting.look_at(edit self, letter: Str) {
  _ = @press("3")
  while @state.project.sketch.outlet_at(@state.cursor).map(house.tag) != letter { _ = @press(" ") }
}

pub fn Sitting.press_at(edit self, letter: Str, keys: Str) -> Text {
  @look_at(letter)
  @press(keys)
}

pub fn Sitting.setting_after(edit self, keys: Str) -> Round? {
  _ = @press(keys)
  setting_on_show(@state)
}

pub fn Sitting.expect_refused(edit self, keys: Str, reason: Str) {
  before = copy @state.project
  expect @press(keys).contains(reason) and @state.project == before
}

// Returns the letters of the stops that are left, in alphabetical order.
pub fn Sitting.stop_letters(self) -> Text {
  :walking(walk) = @state.stage else panic("she isn't walking")
  walk.stops.sorted().map(outlet => house.tag(outlet)).join("")
}

// Presses Space until the figure is at this stop, and returns the screen after the answer.
pub fn Sitting.answer_at(edit self, letter: Str, key: Str) -> Text {
  expect @stop_letters().contains(letter)
  while @state.outlet_underfoot().map(house.tag) != letter { _ = @press(" ") }
  @press(key)
}

// Gives the true answer at the next stop, where the outlets really have these feeds and these
// breakers are really off.
pub fn Sitting.answer_next_stop(edit self, wiring: [Feed], off: [Breaker]) {
  _ = @press(" ")
  feed = wiring[@state.outlet_underfoot() else panic("Space leads to an outlet")]
  _ = @press(if lamp_at(feed, off) is :dark { "d" } else { "l" })
}

pub fn Sitting.answer_stops(edit self, wiring: [Feed], off: [Breaker]) {
  while @state.stage is :walking(walk) and not walk.stops.is_empty() {
    @answer_next_stop(wiring, off)
  }
}

// Confirms the round that's on show, answers its stops truly, and ends it. The numbers in
// `unmarked_pair` share a handle that she hasn't noticed, so both go off whenever either is listed.
pub fn Sitting.follow_round(edit self, wiring: [Feed], unmarked_pair: [Breaker] = []) -> Text {
  var off = (setting_on_show(@state) else panic("she isn't at the panel")).off
  if unmarked_pair.any(number => off.has(number)) { off.extend(unmarked_pair) }
  _ = @press("m")
  @answer_stops(wiring, off)
  @press("\r")
}

// Opens testing, and follows the proposals until they end. Returns the last screen.
pub fn Sitting.map_house(edit self, wiring: [Feed], unmarked_pair: [Breaker] = []) -> Text {
  var screen = @press("2")
  while @state.stage is :at_panel(_) { screen = @follow_round(wiring, unmarked_pair) }
  screen
}

// Follows c for as long as it offers a round, and returns the setting for each trip.
pub fn Sitting.double_check(edit self, wiring: [Feed]) -> List<Text> {
  var trips = List<Text>()
  while @press("3c").contains(", a double-check") {
    _ = @follow_round(wiring)
    trips.push(wording.numbers(@state.current_round().off))
  }

  trips
}
