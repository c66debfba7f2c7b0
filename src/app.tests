// Presses keys at random, and checks the rules in NOTES.md after each one.
import json
import extra/tui
import ./samples { flat }
import ./survey { Answer, Survey }
import ./typing { Sitting, down, escape, left, right, up }

// Most of these are several keys, so that a short run gets deep into a survey.
const moves: List<Text> = [
  "1",
  "2",
  "3",
  "4",
  "2\r",
  " d",
  " l",
  " d d l\r\r",
  " l d l\r\r",
  "\r",
  " ",
  "d",
  "l",
  "u",
  "r",
  "y",
  "ry",
  "c",
  "b",
  "x",
  "o",
  "m",
  "n",
  "s",
  "p",
  "p\x7f7\r",
  "p\x7f2\r",
  "+",
  "-",
  escape,
  up,
  down,
  left,
  right,
]

fn check_key(edit sitting: Sitting, key: tui.Event) {
  before = copy sitting.state
  sitting.session.send_event(key)
  screen = sitting.frame().text()
  (was, now) = (before.project.survey, sitting.state.project.survey)

  for page in [screen, directory.text(sitting.state.project)] {
    expect page.contains(wording.caution) and not page.lower_ascii().contains("safe")
  }

  // A walk is always of the round that she confirmed.
  if sitting.state.stage is :walking(_) {
    match before.stage {
      :at_panel(proposal) =>
        expect now.rounds.last() == proposal.round and key == :key(:enter, :plain)
      :walking(_) => expect now.rounds == was.rounds
      :idle => expect false
    }
  }

  for outlet, _ in before.project.sketch.outlets {
    if now.answers_at(outlet).size > was.answers_at(outlet).size {
      lamp: Lamp = if key == :key(:char('d'), :plain) { :dark } else { :lit }
      expect before.screen == :test and before.outlet_underfoot() == outlet
      expect now.answers_at(outlet).last() == Answer { round: now.rounds.size - 1, lamp }
    }

    if now.counted(outlet) < was.counted(outlet) {
      expect key == :key(:char('u'), :plain) or before.retesting == outlet
    }

    if now.counted(outlet) > 0 { expect sitting.state.project.sketch.outlets.has(outlet) }
  }

  if sitting.state.project.sketch.outlets.any((outlet, _) => now.verdict(outlet) is :conflict) {
    expect screen.contains("to retest")
  }
}

test "the rules hold whatever keys are pressed" (choices: List<u8>) {
  set_time_limit(120s)
  var sitting = Sitting.new(Project.untested(flat(), 4))
  _ = sitting.press("2\r")
  for choice in choices {
    var parser = tui.InputParser.new(64)
    parser.push(moves[choice % moves.size].bytes)
    parser.flush()
    while parser.next() is some(key) { check_key(edit sitting, key) }
  }

  expect json.decode<Project>(json.encode(sitting.state.project)) == sitting.state.project
}

test "every screen can be drawn at any size" (columns: u8, rows: u8) {
  var sitting = Sitting.new(Project.untested(flat(), 99))
  sitting.session.resize((Int(columns), Int(rows)))
  for keys in ["", "p", escape, "2", "\r", " dl", "r", escape, "3", " ", "4"] {
    _ = sitting.press(keys)
  }
}
