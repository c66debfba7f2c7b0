// The setting at the panel: choosing it, keeping it up to date, and confirming it.
import random
import ./rules { check_key, check_visit_count }
import ./samples { cottage_wiring, flat, lamp_at }
import ./typing {
  Sitting, down, escape, in_cottage, in_flat, in_mapped_cottage, right, to_number, up,
}

test "a proposal is worked out again if the panel has changed meanwhile" {
  var sitting = in_flat()
  expect sitting.press("2").contains("Switch OFF 1, 2.")
  expect sitting.press("1p\x7f20\r2").contains("Switch OFF 1-10.")
}

test "a setting of her own, or the last one, leaves out breakers that the panel has lost" {
  // She has twelve breakers, with 2 to 6 off, and then finds that there are only four.
  var sitting = Sitting.new(Project.untested(flat(), 12))
  (before, after) = each(("2 ", "2"), ("2 m\ry", "2b"))
  _ = sitting.press(before)
  expect sitting.press("1p\x7f\x7f4\r{after}").contains("Switch OFF 2-4.")

  // Breakers that are added later count as on in that round.
  _ = sitting.press("m d1p\x7f12\r")
  expect sitting.state.project.survey.candidates(0) == [2, 3, 4]
}

test "a setting that she hasn't confirmed yet follows the marks" {
  var sitting = in_cottage()
  expect sitting.press("2 ").contains("Switch OFF 2-6.")
  expect sitting.press("5{right}e{to_number(3)}k{down}t2").contains("Switch OFF 4, 6.")
}

test "a setting from c is kept through a tie that unsettles outlets, until she drops it" {
  var sitting = in_mapped_cottage(unmarked_pair: [9, 11])
  for keys in ["c", "5{to_number(9)}t2"] {
    screen = sitting.press(keys)
    expect screen.contains("Round 5, a double-check")
    expect screen.contains("Switch OFF 1, 2, 6, 8, 9, 11, 12. Switch")
  }

  dropped = sitting.press(escape)
  expect dropped.contains("Round 5") and not dropped.contains("double-check")
  expect dropped.contains("Switch OFF 7. Switch") and dropped.contains("Then visit 5 outlets.")
}

test "the last setting leaves on what's now empty, stays on or is half of a split pair" {
  var current = Project.untested(flat(), 12)
  current.start_round(Round { off: [1, 2, 3, 4, 5, 6, 8] })
  current.toggle_mark(:empty, 1)
  current.toggle_mark(:stays_on, 3)
  for number in [5, 6] { current.toggle_mark(:tied, number) }
  var sitting = Sitting.new(current)
  expect sitting.press("2b").contains("Switch OFF 2, 4, 6, 8.")
  expect sitting.press("m").contains("Round 2: 3 stops left")
}

test "Space flips both halves of a pair, and refuses on an empty slot or one that stays on" {
  var current = Project.untested(flat(), 6)
  current.toggle_mark(:empty, 1)
  current.toggle_mark(:tied, 2)
  current.toggle_mark(:stays_on, 3)
  var sitting = Sitting.new(current)
  screen = sitting.press("2")
  expect screen.contains("Switch OFF 2, 4, 5.") and screen.contains(" 1 empty")

  before = copy sitting.state.stage
  expect sitting.press(" ").contains("1 is an empty slot") and sitting.state.stage == before
  expect sitting.press("{down} ").contains("3 stays on.")
  expect sitting.press("{right} ").contains("Switch OFF 5.")
  expect sitting.press("{up} ").contains("Switch OFF 2, 4, 5.")
}

test "a resumed double-check promises just the stops that are left" {
  var sitting = in_cottage()
  _ = sitting.press("2")
  for _ in 0..3 { _ = sitting.follow_round(cottage_wiring) }
  _ = sitting.press_at("G", "o{to_number(2)} m")
  for (letter, key) in [("H", "l"), ("G", "d"), ("F", "d")] { _ = sitting.answer_at(letter, key) }

  sitting = sitting.reopened()
  expect sitting.press("2b").contains("Then visit 7 outlets.")
  expect sitting.press("m").contains("Round 4: 7 stops left")
}

// Random keys seldom leave a round in which an answer has settled an outlet, so these are drawn.
test "the count at the panel is the walk's, for any round that's new or resumed" (seed: u64) {
  set_time_limit(120s)
  var current = Project.untested(flat(), 4), rng = random.new(seed)
  for _ in 0..4 {
    var off = List<Breaker>()
    for number in 1..=4 {
      if rng.below(2) == 0 { off.push(number) }
    }

    current.start_round(Round { off, is_check: rng.below(2) == 0 })
    for outlet in 0..3 {
      if rng.below(3) == 0 { continue }
      current.record(outlet, lamp_at(:breaker(outlet + 1), off))
    }

    var sitting = Sitting.new(current)
    for keys in ["2", "b", "3c", "b", "3 o"] {
      screen = sitting.press(keys)
      check_visit_count(sitting, screen)
    }
  }
}

test "Enter at the panel changes nothing, and says to press m" {
  var sitting = in_cottage()
  expect sitting.press("2").contains("m      my panel matches")
  before = copy sitting.state
  screen = sitting.press("\r\r\r")
  expect screen.contains("Switch OFF 1-6.")
    and screen.contains("Set the breakers as shown, and then press m.")
  expect sitting.state.stage == before.stage and sitting.state.project == before.project
  expect sitting.state.project.survey.rounds.is_empty()
  expect sitting.press("m").contains("Round 1: 16 stops left")
}

test "Enter pressed twice ends the round, and doesn't confirm the next" {
  var sitting = in_cottage()
  _ = sitting.press("2m")
  sitting.answer_stops(cottage_wiring, [1, 2, 3, 4, 5, 6])
  screen = sitting.press("\r\r")
  expect sitting.state.project.survey.rounds.size == 1
  expect screen.contains("Round 2") and screen.contains("Switch OFF 1-3, 7-9.")
  expect sitting.press("mm").contains("Round 2: 16 stops left")
  expect sitting.state.project.survey.rounds.size == 2
}

test "keys that are repeated as a round is ended early don't confirm the next" {
  var sitting = in_cottage()
  screen = sitting.press("2m d\ryy\r")
  expect screen.contains("At the panel") and screen.contains("Round 2")
  expect sitting.state.project.survey.rounds.size == 1
}

// The keys come from the screen itself, so one that's added later is tried too.
test "no key on any screen both brings up a setting and confirms it" {
  var sitting = in_flat()
  match each(0..3) {
    // These lead to a new round, a walk with stops left, and a finished one.
    0 => _ = sitting.press(each("2", "2m", "2m d d l"))
    // This round can be resumed, in a new sitting.
    1 => {
      _ = sitting.press("2m d")
      sitting = Sitting.new(sitting.state.project)
      _ = sitting.press("2")
    }
    // A double-check or a retest can follow.
    else => {
      _ = sitting.map_house([:breaker(1), :breaker(2), :breaker(4)])
      _ = sitting.press(each("", " ry", " ", " om3"))
    }
  }

  // Any key can lead to another screen or a dialog, where each key is tried again.
  for first in sitting.session.active_events() {
    var near = copy sitting
    check_key(edit near, first)
    for second in near.session.active_events() {
      var further = copy near
      check_key(edit further, second)
    }
  }
}
