// The double-check that c offers, and what follows when a mark interrupts it.
import ./directory
import ./panel { Mark }
import ./rules { check_keys }
import ./samples { at, cottage_wiring, tested_house }
import ./survey { Round }
import ./typing {
  Sitting, down, escape, in_cottage, in_flat, in_mapped_cottage, in_mapped_flat, to_number,
}
import ./wording

// Expects c to double-check all of the cottage, and returns the setting for each trip.
fn trips_to_check(edit sitting: Sitting) -> List<Text> {
  trips = sitting.double_check(cottage_wiring)
  expect sitting.press("").contains("No mapped outlet is waiting")
  expect sitting.state.project.double_checked_count() == 16
  trips
}

// Returns the cottage as she starts to double-check it, with G unsettled because 4 stays on.
fn checking_while_4_stays_on() -> Sitting {
  var sitting = in_cottage()
  _ = sitting.press("5{to_number(4)}k")
  _ = sitting.map_house(cottage_wiring)
  _ = sitting.press("cm")
  sitting
}

test "a double-check catches a wrong answer, and a retest puts it right" {
  wiring: List<survey.Feed> = [:breaker(1), :breaker(4), :breaker(2)]
  var sitting = in_flat()

  // Kitchen A is really dark in the first round.
  _ = sitting.press("2m l l d\r")
  expect sitting.map_house(wiring).contains("Press c to double-check")
  expect sitting.state.project.survey.verdict(0) == :assigned(3)

  _ = sitting.double_check(wiring)
  expect sitting.state.project.outlets_that_are(:conflict) == [0]
  _ = sitting.press("ry")
  _ = sitting.map_house(wiring)
  _ = sitting.double_check(wiring)
  expect sitting.press("2").contains("mapped and double-checked")
  expect sitting.press(" ").contains("Breaker 1, double-checked.")
}

test "nothing is called double-checked while one slip could still mislead" {
  var current = tested_house([:double_checked(1), :mapped(2)])
  current.change_sketch(:place_panel(at(9, 1)))
  current.change_sketch(:add_door(at(9, 2)))

  // It has been dark twice but lit only once, so it might really be broken.
  current.start_round(Round { off: [2] })
  current.record(1, :dark)
  var sitting = Sitting.new(current)
  expect sitting.press("2").contains("Press c to double-check")
  expect sitting.press(" ").contains("Breaker 1, double-checked.")
  expect sitting.press(" ").contains("Breaker 2.")
}

test "a double-check stops only where it could catch a slip" {
  var sitting = in_mapped_flat([:breaker(1), :breaker(2), :breaker(4)])
  check_keys(edit sitting, "c{each("", " ", "{down} ")}m")
  expect sitting.state.current_round().is_check
  check_keys(edit sitting, " du lry d l")
}

test "a double-check can be dropped at the panel" {
  var sitting = in_mapped_flat([:breaker(2), :breaker(4), :breaker(1)])
  before = copy sitting.state.project
  expect sitting.press("c{escape}").contains("Every outlet is mapped.")
  expect sitting.state.project == before
}

test "a double-check that a breaker which stays on cuts short isn't called done" {
  var sitting = in_mapped_cottage()
  expect sitting.state.project.survey.rounds.map(round => wording.numbers(round.off))
    == ["1-6", "1-3, 7-9", "1, 4, 7, 10, 11", "2, 5, 8, 10, 12"]

  _ = sitting.press("5{to_number(12)}k3")
  _ = sitting.double_check(cottage_wiring)
  record = copy sitting.state.project.survey
  expect record.rounds.size > 4 and record.rounds[4..].all(round => not round.off.has(12))
  expect directory.text(sitting.state.project).contains("Double-checked: 15.")
  expect wording.finding(record, 15) == "Breaker 12."
  expect sitting.press("c").contains("1 mapped outlet can't be double-checked because of")
  expect sitting.press("2").contains("Every outlet is mapped. 1 can't be double-checked.")
}

test "the cottage is double-checked in two rounds" {
  var sitting = in_mapped_cottage()
  expect trips_to_check(edit sitting) == ["1, 2, 6, 9, 11, 12", "4, 7"]
}

test "a double-check that she quit, or ended early, takes two more trips at most" {
  var sitting = in_mapped_cottage()
  (answered, is_quit) = (each(0, 8, 15), each(true, false))
  _ = sitting.press("cm")
  off = copy sitting.state.current_round().off
  for _ in 0..answered { sitting.answer_next_stop(cottage_wiring, off) }

  expect sitting.stop_letters().contains("M") and sitting.stop_letters().size == 16 - answered
  if is_quit { sitting = sitting.reopened() } else { _ = sitting.press("\ry") }
  expect trips_to_check(edit sitting).size <= 2
}

test "a double-check takes two trips at most after two checks by o" {
  var sitting = in_mapped_cottage()
  for letter in ["A", "J"] {
    _ = sitting.press_at(letter, "o")
    _ = sitting.follow_round(cottage_wiring)
  }

  expect trips_to_check(edit sitting).size <= 2
}

test "a double-check with no answers doesn't cost a trip" {
  var sitting = in_cottage()
  _ = sitting.press("p\x7f\x7f30\r")
  _ = sitting.map_house(cottage_wiring)
  _ = sitting.press("cm")
  sitting = sitting.reopened()
  expect trips_to_check(edit sitting).size == 1
}

test "a mark during a double-check reopens it at the panel, unless there's an outlet to settle" {
  var sitting = in_cottage()
  _ = sitting.press("5{to_number(4)}k")
  _ = sitting.map_house(cottage_wiring)
  screen = sitting.press("cm5{to_number(12)}k2")
  expect screen.contains("a double-check") and screen.contains("my panel matches")
  expect screen.contains("12 ──■ on")
  expect sitting.press("m5{to_number(4)}k2").contains("Switch OFF 4.")
}

test "two marks during a double-check reopen an ordinary round, if an outlet can now be settled" {
  var sitting = checking_while_4_stays_on()
  (empty, clear) = ("{to_number(11)}e", "{to_number(4)}k")
  screen = sitting.press("5{each(clear + empty, empty + clear, "{empty}25{clear}")}2")
  expect screen.contains("Round 6") and not screen.contains("double-check")
  expect screen.contains("Switch OFF 4.")
  _ = sitting.press("m")
  expect sitting.stop_letters() == "G"
}

test "an ordinary round in place of a double-check can't be dropped, and ends that check" {
  var sitting = checking_while_4_stays_on()
  screen = sitting.press("5{to_number(4)}k2")
  expect screen.contains("Round 6") and screen.contains("Switch OFF 4. Switch")
  expect not screen.contains("drop this setting")
  before = copy sitting.state
  expect sitting.press(escape) == screen and sitting.state.stage == before.stage

  _ = sitting.press("m")
  _ = sitting.answer_at("G", "d")
  for keys in ["\r", "2"] {
    expect sitting.press(keys)
      .contains("Every outlet is mapped. Press c to double-check, or switch your breakers on.")
    expect sitting.state.screen == :plan
  }
}

test "a mark that's cleared and set again reopens the double-check" {
  var sitting = checking_while_4_stays_on()
  _ = sitting.press("5{to_number(4)}{each("kk", "k25k")}")
  var asked = copy sitting
  screen = sitting.press("2")
  expect screen.contains("a double-check") and screen == asked.press("3c")
}

test "three marks during a double-check leave it one round to go" {
  var sitting = in_mapped_cottage()
  _ = sitting.press("c")
  _ = sitting.follow_round(cottage_wiring)
  _ = sitting.press("cm5{to_number(11)}e{to_number(4)}k{to_number(7)}k")
  var asked = copy sitting
  expect sitting.press("2") == asked.press("3c")
  _ = sitting.follow_round(cottage_wiring)
  expect sitting.press("c").contains("No mapped outlet is waiting for a double-check.")
}

// There are few, so that a mark is often cleared again. The cottage's J and K are on 9.
type Marked = Int where it is 4 | 7 | 9 | 11

// She may look at the test screen after any of the marks.
test "whatever marks interrupt a double-check, it reopens as a new sitting would offer it" (
  is_lone: Bool,
  is_4_on: Bool,
  changes: List<(Mark, Marked, Bool)>,
) {
  set_time_limit(120s)
  var sitting = if is_4_on { checking_while_4_stays_on() } else { in_mapped_cottage() }
  key = if is_lone { "o" } else { "c" }
  _ = sitting.press_at("J", "{key}m")
  for (mark, number, looks) in changes.first_items(6) {
    mark_key = match mark {
      :empty => "e"
      :tied => "t"
      :stays_on => "k"
    }

    _ = sitting.press("5{to_number(number)}{mark_key}")
    if sitting.state.stage is :walking(_) { continue }  // Every mark so far was refused.

    var fresh = sitting.reopened(), seen = copy sitting
    expected = fresh.setting_after("2") else {
      fresh.look_at("J")
      fresh.setting_after(key)
    }

    expect seen.setting_after("2") == expected
    if looks and expected is not none { sitting = seen }
  }
}

test "a double-check that reopens after a mark can be dropped, or kept by flipping a breaker" {
  var sitting = in_mapped_cottage()
  _ = sitting.press("cm5{to_number(8)}e2")
  var dropped = copy sitting
  expect dropped.press("{escape}2").contains("Every outlet is mapped.")

  flipped = sitting.setting_after("{to_number(5)} ")
  expect sitting.setting_after("5e2") == flipped
}
