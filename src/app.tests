// Presses keys at random, and checks the rules in NOTES.md after each one.
import json
import extra/tui
import ./samples { flat }
import ./survey { Answer, Survey }
import ./typing { Sitting, down, escape, left, right, up }

// Most of these are several keys, so that a short run gets deep into a survey.
const moves: List<Text> = [
  "1",
  "2",
  "3",
  "4",
  "2\r",
  " d",
  " l",
  " d d l\r\r",
  " l d l\r\r",
  "\r",
  " ",
  "d",
  "l",
  "u",
  "r",
  "y",
  "ry",
  "c",
  "b",
  "x",
  "o",
  "m",
  "n",
  "s",
  "p",
  "p\x7f7\r",
  "p\x7f2\r",
  "+",
  "-",
  escape,
  up,
  down,
  left,
  right,
]

// Returns how many answers that count would be wrong, for each thing that might feed the outlet:
// the breakers in order, then nothing, then another panel.
fn wrong_answers(record: Survey, outlet: OutletId) -> List<Int> {
  answers = record.answers_at(outlet).filter(answer => not answer.is_set_aside)
  List.filled_by(record.breaker_count + 2, feed => answers.count(answer => {
    (answer.lamp is :dark) != is_dark(record, feed, record.rounds[answer.round])
  }))
}

fn is_dark(record: Survey, feed: Int, round: Round) -> Bool {
  if feed >= record.breaker_count { return feed == record.breaker_count }
  round.off.any(breaker => breaker == feed + 1)
}

// Works out from the bare answers whether a visit in the latest round would tell her something.
fn is_due(record: Survey, outlet: OutletId) -> Bool {
  latest = record.rounds.size - 1
  wrong = wrong_answers(record, outlet)
  is_answered =
    record.answers_at(outlet).any(answer => { answer.round == latest and not answer.is_set_aside })

  if is_answered or not wrong[..record.breaker_count].has(0) { return false }

  // Once a single feed is left, only a double-check goes on, to those that one slip would allow.
  round = record.rounds[latest]
  allowed = if wrong.count(count => count == 0) == 1 and round.is_check { 1 } else { 0 }
  var lamps = Set<Bool>()
  for feed, count in wrong {
    if count <= allowed { lamps.add(is_dark(record, feed, round)) }
  }

  lamps.size == 2
}

fn check_stops(state: App, screen: Str) {
  if state.screen is not :test { return }
  :walking(walk) = state.stage else return
  due = state.project.sketch.outlets.keys().filter(outlet => is_due(state.project.survey, outlet))
  expect walk.stops.sorted() == due
  expect screen.contains(": {due.size.with_noun("stop", "stops")} left")
}

fn check_key(edit sitting: Sitting, key: tui.Event) {
  before = copy sitting.state
  sitting.session.send_event(key)
  screen = sitting.frame().text()
  (was, now) = (before.project.survey, sitting.state.project.survey)

  for page in [screen, directory.text(sitting.state.project)] {
    expect page.contains(wording.caution) and not page.lower_ascii().contains("safe")
  }

  check_stops(sitting.state, screen)

  // A walk is always of the round that she confirmed.
  if sitting.state.stage is :walking(_) {
    match before.stage {
      :at_panel(proposal) =>
        expect now.rounds.last() == proposal.round and key == :key(:enter, :plain)
      :walking(_) => expect now.rounds == was.rounds
      :idle => expect false
    }
  }

  for outlet, _ in before.project.sketch.outlets {
    if now.answers_at(outlet).size > was.answers_at(outlet).size {
      lamp: Lamp = if key == :key(:char('d'), :plain) { :dark } else { :lit }
      expect before.screen == :test and before.outlet_underfoot() == outlet
      expect now.answers_at(outlet).last() == Answer { round: now.rounds.size - 1, lamp }
    }

    if now.counted(outlet) < was.counted(outlet) {
      expect key == :key(:char('u'), :plain) or before.retesting == outlet
    }

    if now.counted(outlet) > 0 { expect sitting.state.project.sketch.outlets.has(outlet) }
  }

  if sitting.state.project.sketch.outlets.any((outlet, _) => now.verdict(outlet) is :conflict) {
    expect screen.contains("to retest")
  }
}

// Presses the keys one at a time, and checks the rules after each.
fn check_keys(edit sitting: Sitting, keys: Str) {
  var parser = tui.InputParser.new(64)
  parser.push(keys.bytes)
  parser.flush()
  while parser.next() is some(key) { check_key(edit sitting, key) }
}

test "the stops follow a change that's made on another screen during a walk" {
  var sitting = Sitting.new(Project.untested(flat(), 4))
  check_keys(edit sitting, "2\r d")
  (keys, stops) = each(
    ("1{right}o", "3 stops"),
    ("1{down}{right}{right}x", "1 stop"),
    ("3{up}ry", "3 stops"),
    ("1p\x7f1\r", "2 stops"),
  )
  check_keys(edit sitting, keys + "2")
  expect sitting.press("").contains("Round 1: {stops} left")
}

test "a double-check stops only where it could catch a slip" {
  var sitting = Sitting.new(Project.untested(flat(), 4))
  _ = sitting.press("2")
  _ = sitting.follow_rounds([:breaker(1), :breaker(2), :breaker(4)])
  check_keys(edit sitting, "c{each("", " ", "{down} ")}\r")
  expect sitting.state.current_round().is_check
  check_keys(edit sitting, " du lry d l")
}

test "the rules hold whatever keys are pressed" (choices: List<u8>) {
  set_time_limit(120s)
  var sitting = Sitting.new(Project.untested(flat(), 4))
  _ = sitting.press("2\r")
  for choice in choices { check_keys(edit sitting, moves[choice % moves.size]) }

  expect json.decode<Project>(json.encode(sitting.state.project)) == sitting.state.project
}

test "every screen can be drawn at any size" (columns: u8, rows: u8) {
  var sitting = Sitting.new(Project.untested(flat(), 99))
  sitting.session.resize((Int(columns), Int(rows)))
  for keys in ["", "p", escape, "2", "\r", " dl", "r", escape, "3", " ", "4"] {
    _ = sitting.press(keys)
  }
}
