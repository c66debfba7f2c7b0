// Reads a screen as the owner would, to check that what she relies on is all in sight.
import extra/tui
import ./app { App }
import ./house
import ./panel { Panel }
import ./survey { Breaker, OutletId, Round }
import ./wording

// The sidebar has the rest of the screen's width.
const sidebar_columns = 31

// Returns the words to the left of the sidebar, without the borders.
fn main_words(screen: Str, columns: Size) -> Text {
  var words = ""
  for line in screen.lines() {
    for char in line.char_list().first_items(columns - sidebar_columns) {
      words.push_char(if char == '│' { ' ' } else { char })
    }

    words.push(' ')
  }

  words.words().list().join(" ")
}

// Returns the sidebar's words, as if they were on one line.
pub fn sidebar_words(screen: Str, columns: Size) -> Text {
  var words = ""
  for line in screen.lines()[1..] {
    for index, char in line.char_list() {
      if index >= columns - sidebar_columns { words.push_char(char) }
    }

    words.push(' ')
  }

  words.words().list().join(" ")
}

// Returns the breakers in a list such as "1-3, 5" or "none".
pub fn read_numbers(list: Str) -> List<Int> {
  var numbers = List<Int>()
  if list == "none" { return numbers }
  for part in list.split_text(", ") {
    (first, last) = part.cut('-')
    (some(low), some(high)) = (first.to_int(), (last else first).to_int()) else {
      panic("can't read {part} in {list}")
    }

    for number in low..=high { numbers.push(number) }
  }

  numbers
}

fn between(words: Str, start: Str, end: Str) -> List<Int> {
  (list, some(_)) = (words.cut_text(start).1 else "").cut_text(end) else {
    panic("there's no whole list after {start} in {words}")
  }

  read_numbers(list)
}

// Reads the card as the owner would, and returns the lines beside each breaker's number.
pub fn read_card(page: Str) -> Map<Int, List<Text>> {
  var entries = Map<Int, List<Text>>(), numbers: [Int?; 2] = [none, none]
  for line in page.cut_text("└").0.lines() {
    if line.starts_with("├") { numbers = [none, none] }
    [_, left, odd, even, right, _] = line.split_text("│").list() else continue
    for side, (number, names) in [(odd, left), (even, right)] {
      numbers[side] = number.trim().to_int() else numbers[side]
      if names.is_blank() { continue }
      breaker = numbers[side] else panic("{names} is beside no number")
      entries.get_or_insert(breaker, []).push(names.trim())
    }
  }

  entries
}

// Returns whether she could really set her panel like this.
pub fn can_be_set(marks: Panel, off: [Breaker]) -> Bool {
  not marks.empty.any(number => off.has(number))
    and not marks.staying_on.any(number => off.has(number))
    and marks.partners.all((number, other) => off.has(number) == off.has(other))
}

// Returns the setting that she's being asked to confirm, if any.
pub fn setting_on_show(state: App) -> Round? {
  if state.screen is :test and state.stage is :at_panel(proposal) { proposal.round } else { none }
}

pub fn has_dialog(state: App) -> Bool {
  state.question is not none
    or state.erasing is not none
    or state.retesting is not none
    or state.printout is :asking
    or (state.stage is :walking(walk) and walk.is_confirming_end)
}

// A row may end anywhere in a long word, so this ignores the spaces.
fn reads(words: Str, text: Str) -> Bool { words.replace(" ", "").contains(text.replace(" ", "")) }

// A name may be cut only if its room, letter and note come to more than 60 columns.
fn check_name(state: App, words: Str, outlet: OutletId) {
  sketch = state.project.sketch
  parts = "{sketch.room_name_of(outlet)}{house.tag(outlet)}{sketch.outlets[outlet].note}"
  if tui.display_width(parts) <= 60 { expect reads(words, sketch.outlet_name(outlet)) }
}

// Only a long list of candidates may be cut short.
fn check_outlet(state: App, words: Str, outlet: OutletId) {
  check_name(state, words, outlet)
  expect reads(words, wording.finding(state.project.survey, outlet).first_bytes(80))
}

fn check_sidebar(state: App, words: Str) {
  match state.screen {
    :sketch => expect words.contains("Arrows move")
      and (state.tool is not :free or words.contains("erase what's here"))
    :plan => {
      expect words.contains("Arrows look around") and words.contains("review, and retest")
      if state.project.sketch.outlet_at(state.cursor) is some(id) { check_outlet(state, words, id) }
    }
    :test => {
      :walking(walk) = state.stage else return
      expect words.contains("Arrows walk") and words.contains("Enter end the round")
      if state.outlet_underfoot() is some(id) { check_outlet(state, words, id) }
      next = walk.stops.first() else return
      if state.outlet_underfoot() == next {
        expect words.contains("Plug in the lamp. Is it lit or dark?")
      } else if state.outlet_underfoot() is none {
        check_name(state, words, next)
      } else {
        expect words.contains("Next:")
      }
    }
    :directory | :panel => {}
  }
}

// The screen has to be 80 by 24 or more.
pub fn check_in_sight(state: App, screen: Str, columns: Size) {
  lines = screen.lines()
  expect lines.last() == "These are lamp test results only. Treat all wiring as live."
  if not state.save_problem.is_empty() { expect lines.has("NOT SAVED: {state.save_problem}") }

  record = state.project.survey
  conflicts = state.project.sketch.outlets.count((id, _) => record.verdict(id) is :conflict)
  expect lines[0].contains(" {conflicts} to retest ") == (conflicts > 0)

  total = state.project.sketch.outlets.size
  mapped = state.project.sketch.outlets.count((id, _) => record.verdict(id) is :assigned(_))
  expect lines[0].ends_with(" {mapped}/{total} mapped") == (total > 0)

  if has_dialog(state) { return }
  check_sidebar(state, sidebar_words(screen, columns))
  if state.screen is not :test { return }
  words = main_words(screen, columns)
  match state.stage {
    :idle => expect false
    :at_panel(proposal) => {
      off = proposal.round.off.map(breaker => Int(breaker))
      if off.is_empty() {
        expect words.contains("Switch every breaker on.")
      } else {
        expect between(words, "Switch OFF ", ". Switch all the others on.") == off
      }

      // The switches scroll, but none that's drawn is the wrong way.
      for number in 1..=record.breaker_count {
        expect not words.contains(" {number} {if off.has(number) { "──■ on" } else { "■── OFF" }}")
      }

      expect words.contains("■") and screen.contains("my panel matches")
    }
    :walking(_) => {
      off = record.rounds[record.rounds.size - 1].off.map(breaker => Int(breaker))
      expect between(words, "Off: ", " ╭") == off and words.contains("@")
      expect screen.contains("the lamp is lit") and screen.contains("the lamp is dark")
    }
  }
}
