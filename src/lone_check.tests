// The check of one breaker by itself, which o offers.
import json
import ./moves { lone_check_moves }
import ./rules { check_keys }
import ./samples { SmallBreaker, cottage_wiring, flat, lamp_at }
import ./typing { Sitting, escape, in_cottage, in_mapped_cottage, right, to_number, up }

// The plan stays on show with the reason, and nothing else changes.
fn expect_no_lone_check(edit sitting: Sitting, reason: Str) {
  before = copy sitting.state
  sitting.expect_refused("o", reason)
  expect sitting.state.screen == :plan and sitting.state.stage == before.stage
  expect sitting.state.cursor == before.cursor
}

test "o switches off just the outlet's breaker, and visits just that breaker's outlets" {
  var sitting = in_mapped_cottage()
  expect sitting.press("").contains("o      check just its breaker")
  screen = sitting.press_at("J", "o")
  expect screen.contains("Switch OFF 9. Switch all the others on.")
  expect screen.contains("Round 5, a double-check") and screen.contains("Then visit 2 outlets.")

  expect sitting.press("m").contains("Round 5: 2 stops left") and sitting.stop_letters() == "JK"
  for letter in ["J", "K"] {
    expect sitting.answer_at(letter, "d").contains("{letter}: Breaker 9, double-checked.")
  }

  expect sitting.press("\r").contains("Every outlet is mapped.")
  expect sitting.press("4").contains("Double-checked: 2.")
}

test "o catches a slip, and the plan opens at that outlet with all of its answers" {
  var sitting = in_cottage()
  _ = sitting.press("2")
  for _ in 0..2 { _ = sitting.follow_round(cottage_wiring) }
  _ = sitting.press("m")
  expect sitting.answer_at("K", "d").contains("Bedroom K: Breaker 7.")
  sitting.answer_stops(cottage_wiring, [1, 4, 7, 10, 11])
  _ = sitting.press("\r")
  _ = sitting.map_house(cottage_wiring)

  expect sitting.press_at("K", "o").contains("Switch OFF 7. Switch all the others on.")
  _ = sitting.press("m")
  expect sitting.stop_letters() == "CIKL"
  sitting.answer_stops(cottage_wiring, [7])
  screen = sitting.press("\r")
  expect sitting.state.screen == :plan and screen.contains("Bedroom K")
  expect screen.contains("press r to retest it.")
  for answer in ["1: lit with 1-6", "2: dark with 1-3", "3: dark with 1, 4", "5: lit with 7 off"] {
    expect screen.contains("Round {answer}")
  }

  expect_no_lone_check(edit sitting, "it needs a retest first.")
  for letter in ["C", "I", "L"] { expect sitting.press_at(letter, "").contains("Breaker 7.") }
}

test "o can be had before the house is mapped, and the proposals then go on" {
  var sitting = in_cottage()
  _ = sitting.press("2")
  for _ in 0..3 { _ = sitting.follow_round(cottage_wiring) }
  screen = sitting.press_at("G", "o")
  expect screen.contains("Round 4, a double-check") and screen.contains("Switch OFF 4. Switch")
  _ = sitting.press("m")
  expect sitting.stop_letters() == "G"

  next = sitting.press(" d\r")
  expect next.contains("Round 5") and not next.contains("double-check")
  expect next.contains("Switch OFF 2, 5, 8, 10, 12.") and next.contains("Then visit 12 outlets.")
}

test "o says why it has nothing to offer on bare floor, or at an outlet that isn't mapped" {
  var sitting = in_cottage()
  _ = sitting.press(each("3{right}", "2m d3{right}"))
  expect_no_lone_check(edit sitting, "Put the cursor on the outlet to check.")
  sitting.look_at("A")
  expect_no_lone_check(edit sitting, "That outlet isn't mapped yet")
}

test "o pressed twice doesn't confirm its setting, and Esc drops it" {
  var sitting = in_mapped_cottage()
  before = copy sitting.state.project
  screen = sitting.press_at("J", "oo\r")
  expect screen.contains("Switch OFF 9.") and screen.contains("my panel matches")
  _ = sitting.press(escape)
  expect sitting.state.screen == :plan and sitting.state.project == before
  expect before.survey.rounds.size == 4
}

test "a flip makes the round from o an ordinary double-check" {
  var sitting = in_mapped_cottage()
  screen = sitting.press_at("J", "o{to_number(8)} ")
  expect screen.contains("Switch OFF 8, 9.") and screen.contains("Then visit 13 outlets.")
  expect sitting.press("32").contains("Switch OFF 8, 9.")
  _ = sitting.press("m")
  expect sitting.stop_letters() == "ABCDEFGHIJKLP"
}

test "o switches off both halves of a pair, and no breaker that stays on" {
  var sitting = in_mapped_cottage()
  _ = sitting.press("5{to_number(4)}k")
  sitting.look_at("G")
  expect_no_lone_check(edit sitting, "That outlet's breaker stays on.")
  _ = sitting.press("5{to_number(5)}t")
  expect sitting.press_at("C", "o").contains("Switch OFF 5, 7. Switch")

  // A flip that's refused leaves the walk short.
  expect sitting.press("{to_number(4)} ").contains("4 stays on.")
  _ = sitting.press("m")
  expect sitting.stop_letters() == "CIL"
}

test "o ends a walk, and makes no stop where there's nothing left to tell" {
  var sitting = in_mapped_cottage()
  _ = sitting.press("cm")
  is_dark = lamp_at(:breaker(9), sitting.state.current_round().off) is :dark
  expect sitting.answer_at("J", if is_dark { "d" } else { "l" }).contains("double-checked")
  expect sitting.press_at("J", "o").contains("Then visit 1 outlet.")
  expect sitting.press("m").contains("Round 6: 1 stop left") and sitting.stop_letters() == "K"

  _ = sitting.press(" d\r")
  sitting.look_at("K")
  expect_no_lone_check(edit sitting, "is already double-checked.")
}

test "o doesn't send her to an outlet that only a lit answer could double-check" {
  var sitting = Sitting.new(Project.untested(flat(), 1))
  _ = sitting.map_house([:breaker(1), :breaker(1), :breaker(1)])
  expect sitting.press_at("A", "om d d d\r").contains("Press c to double-check")
  sitting.look_at("A")
  expect_no_lone_check(edit sitting, "can't tell you more, but a double-check could.")
}

test "an outlet that she passes can be answered, and isn't counted when the walk resumes" {
  var current = Project.untested(flat(), 4)
  current.start_round(Round { off: [1, 2] })
  current.record(1, :dark)
  current.start_round(Round { off: [1, 3] })
  for outlet in 0..2 { current.record(outlet, :lit) }

  // B is mapped to 2, and this answer maps A to it as well.
  var sitting = Sitting.new(current)
  expect sitting.press_at("B", "om{up}d").contains("Kitchen A: Breaker 2.")
  expect sitting.press("3o").contains("Then visit 1 outlet.")
  expect sitting.press("m").contains("Round 3: 1 stop left") and sitting.stop_letters() == "B"
}

test "o or b resumes the short walk, in this sitting or the next" {
  var sitting = in_mapped_cottage()
  _ = sitting.press_at("J", "om")
  _ = sitting.answer_at("J", "d")
  if each(false, true) { sitting = sitting.reopened() }
  screen = sitting.press_at(each("J", "K"), each("o", "cb"))
  expect screen.contains("Round 5, a double-check") and screen.contains("Switch OFF 9. Switch")
  expect screen.contains("Then visit 1 outlet.")
  expect sitting.press("m").contains("Round 5: 1 stop left") and sitting.stop_letters() == "K"
}

test "a saved check of one breaker resumes with just its outlets, until a breaker is flipped" {
  var current = in_mapped_cottage().state.project
  current.start_round(Round { off: [9], is_check: true, lone_breaker: 9 })
  var sitting = Sitting.new(current).reopened()
  screen = sitting.press("3cb")
  expect screen.contains("Round 5, a double-check") and screen.contains("Then visit 2 outlets.")
  _ = sitting.press("m")
  expect sitting.stop_letters() == "JK"

  flipped_back = sitting.press("3cb  ")
  expect flipped_back.contains("Switch OFF 9.") and flipped_back.contains("Then visit 12 outlets.")
  expect sitting.press("m").contains("Round 6: 12 stops left")
}

test "a double-check in an older file keeps its whole walk, even with just one breaker off" {
  var current = in_mapped_cottage().state.project
  current.start_round(Round { off: [9], is_check: true })
  older = json.encode(current)
  expect not older.contains("lone_breaker")
  var sitting = Sitting.new(json.decode_saved<Project>(older))
  expect sitting.press("3cbm").contains("Round 5: 12 stops left")
}

test "a setting from o follows its outlet's breaker through a tie, and back" {
  var sitting = in_mapped_cottage()
  _ = sitting.press_at("C", "o")
  expect sitting.press("5{to_number(5)}t2").contains("Switch OFF 5, 7. Switch")
  expect sitting.press("5t2").contains("Switch OFF 7. Switch")
  _ = sitting.press("m")
  expect sitting.stop_letters() == "CIL"
}

test "a setting from o is dropped once o would refuse it" {
  var sitting = in_mapped_cottage()
  _ = sitting.press_at("J", "o")
  var retested = copy sitting
  screen = retested.press_at("J", "ry2")
  expect screen.contains("That outlet isn't mapped yet") and not screen.contains("double-check")

  expect sitting.press("5{to_number(9)}k2").contains("switch your breakers on.")
  expect sitting.state.screen == :plan and sitting.state.project.survey.rounds.size == 4
}

test "a mark during a short walk reopens at the panel with just that breaker, or else ends it" {
  // Tying 1 to 3 leaves every outlet mapped.
  var sitting = in_mapped_cottage()
  _ = sitting.press_at("E", "om")
  _ = sitting.answer_at("E", "d")
  screen = sitting.press("5{to_number(4)}k2")
  expect screen.contains("Switch OFF 1. Switch") and screen.contains("Round 5, a double-check")
  expect sitting.press("m5{to_number(1)}t2").contains("Switch OFF 1, 3. Switch")
  expect sitting.press("m").contains("Round 6: 4 stops left") and sitting.stop_letters() == "ABDH"

  expect sitting.press(each("5k2", " d d d d5t2")).contains("switch your breakers on.")
  expect sitting.state.screen == :plan
}

test "a short walk that a mark interrupted gives way to a retest, with no message" {
  var sitting = in_mapped_cottage()
  screen = sitting.press_at("J", "om5{to_number(8)}e2")
  expect screen.contains("Round 5, a double-check") and screen.contains("Switch OFF 9. Switch")
  expect screen.contains("Then visit 2 outlets.") and screen.contains("drop this setting")

  retested = sitting.press_at("J", "ry2")
  expect retested.contains("Round 6") and not retested.contains("double-check")
  expect retested.contains("Switch OFF 1-6. Switch") and retested.contains("Then visit 1 outlet.")
  expect retested.lines()[22].is_blank()  // This is the row for messages.
}

test "the rules hold whatever interrupts a check of one breaker" (
  wiring: [SmallBreaker; 3],
  choices: List<u8>,
) {
  set_time_limit(480s)
  var sitting = Sitting.new(Project.untested(flat(), 7))
  _ = sitting.map_house(wiring.map(breaker => survey.Feed.breaker(breaker)))
  check_keys(edit sitting, " o")
  for choice in choices {
    check_keys(edit sitting, lone_check_moves[choice % lone_check_moves.size])
  }

  expect json.decode<Project>(json.encode(sitting.state.project)) == sitting.state.project
}
