// The Panel screen, and what its marks do to the testing.
import json
import extra/term_ui as ui
import ./moves { marking_moves }
import ./reading { read_card }
import ./rules { check_keys }
import ./samples { at, cottage_breakers, cottage_wiring, flat }
import ./typing { Sitting, down, escape, in_cottage, in_flat, in_mapped_cottage, right, to_number }

// Returns the letters of the outlets that have this finding.
fn letters_with(sitting: Sitting, finding: Str) -> Text {
  current = sitting.state.project
  outlets = current.sketch.outlets.keys()
  outlets.filter(id => wording.finding(current.survey, id) == finding).map(house.tag).join("")
}

test "the panel screen shows each number with its marks and label, as they are at the panel" {
  var sitting = in_cottage()
  expect sitting.press("2").contains("5 Panel.")
  screen = sitting.press("5{to_number(4)}knUpstairs bath\r{down}t{to_number(11)}e")
  expect screen.contains("""
    │   1                                     2                                    │
    │   3                                     4 Stays on, "Upstairs bath"          │
    │   5                                     6 Tied to 8                          │
    │   7                                     8 Tied to 6                          │
    │   9                                    10                                    │
    │  11 Empty slot                         12                                    │
    """)
  expect ui.highlighted_text(sitting.frame()).contains("11 Empty slot")
}

test "a label is typed like a note, and a blank one removes it" {
  var sitting = in_flat()
  _ = sitting.press("5n  quiet kitchen 2 \r")
  expect sitting.state.project.survey.panel.labels == Map.of_pairs([(1, "quiet kitchen 2")])
  expect sitting.press("nx{escape}nb\r").contains(`"quiet kitchen 2b"`)
  expect sitting.press("n\u{202e}\r").contains("can't be printed")
  _ = sitting.press("\x15 \r")
  expect sitting.state.project == in_flat().state.project and not sitting.session.has_quit()
}

test "the last number can be reached on the largest panel, and marked once that has shrunk" {
  var sitting = Sitting.new(Project.untested(flat(), 99))
  expect sitting.press("5{to_number(99)}k").contains("99 Stays on")
  expect sitting.press("k1p\x7f\r5e").contains(" 9 Empty slot")
}

test "a mark, a label or a size that doesn't fit the rest is refused, with the reason" {
  var sitting = in_cottage()
  sitting.expect_refused("5{to_number(11)}t", "There's no number below")
  _ = sitting.press("{to_number(5)}t")
  sitting.expect_refused("{to_number(3)}t", "already tied")
  sitting.expect_refused("{to_number(7)}e", "clear those first")

  screen = sitting.press("kt")
  expect screen.contains("5 Stays on") and screen.contains("7 Stays on")
  expect not screen.contains("Tied to")

  _ = sitting.press("{to_number(9)}e")
  for key in ["k", "t", "n"] {
    sitting.expect_refused(key, "An empty slot can't have another mark or a label.")
  }

  sitting.expect_refused("{to_number(7)}t", "The number below is an empty slot")
  sitting.expect_refused("1p\x7f\x7f8\r", "A higher number has a mark")
  expect sitting.press("\x7f9\r").contains("Panel of 9 breakers")
}

test "a mark ends the walk, and a label or a refused mark doesn't" {
  var sitting = in_cottage()
  expect sitting.press("2").contains("Switch OFF 1-6.")
  _ = sitting.press("m d")
  first = copy sitting.state.project.survey
  expect sitting.press("5{right}nKitchen\r2").contains("Round 1: 15 stops left")
  expect sitting.press("5e2").contains("Round 1: 15 stops left")

  expect sitting.press("5{to_number(3)}k{down}t2").contains("my panel matches")
  expect sitting.press("b").contains("Switch OFF 1, 2, 4, 6.")
  screen = sitting.press("{to_number(3)} ")
  expect screen.contains("3 stays on.") and screen.contains("Switch OFF 1, 2, 4, 6.")
  expect sitting.press("{to_number(7)} ").contains("Switch OFF 1, 2, 4-7.")
  expect sitting.press("m").contains("Round 2: ")

  record = sitting.state.project.survey
  expect record.rounds.map(round => round.off) == [[1, 2, 3, 4, 5, 6], [1, 2, 4, 5, 6, 7]]
  expect record.answers == first.answers and record.answers.size == 1
  for outlet, _ in record.answers {
    expect wording.finding(record, outlet) == "Could be 1-4, 5+7, 6."
  }

  // Clearing one ends it too.
  expect sitting.press("5t2").contains("my panel matches")
}

test "testing ends at the outlet whose breaker stays on, and goes on once the mark is cleared" {
  var sitting = in_cottage()
  _ = sitting.press("5{to_number(4)}knUpstairs bath\r{to_number(11)}e{to_number(6)}t")
  sitting = sitting.reopened()
  screen = sitting.map_house(cottage_wiring)
  record = copy sitting.state.project.survey
  expect record.rounds.size <= 4
  for round in record.rounds {
    expect not round.off.has(4) and not round.off.has(11) and round.off.has(6) == round.off.has(8)
  }

  expect screen.contains("Kitchen G") and screen.contains("Could be 4, which stays on.")
  expect screen.contains("15/16 mapped") and not screen.contains("Every outlet")
  expect screen.contains("1 outlet is unsettled because of breakers that stay on.")
  expect wording.finding(record, 12) == "Breaker 6+8."

  card = read_card(directory.text(sitting.state.project))
  expect card[4] == ["Maybe: 1 unsettled outlet", "Stays on", "Old label: Upstairs bath"]
  expect card[5] == ["no outlet found"] and card[6] == ["Bath: M"]
  expect card[8] == ["Tied to 6"] and card[11] == ["Empty slot"]

  expect sitting.press("2").contains("Press c to double-check") and sitting.state.screen == :plan
  var checked = copy sitting
  _ = checked.double_check(cottage_wiring)
  expect checked.press("2").contains("No test can tell you more.")

  expect sitting.press("5{to_number(4)}k2").contains("Switch OFF 4.")
  expect sitting.press("m").contains("1 stop left")
  expect sitting.press(" d").contains("Kitchen G (refrigerator): Breaker 4.")
  mapped = sitting.press("\r")
  expect mapped.contains("16/16 mapped") and not mapped.contains("unsettled")
}

test "a panel whose only breaker stays on takes one round" {
  var sketch = flat()
  sketch.remove(:outlet(2))
  var sitting = Sitting.new(Project.untested(sketch, 2))
  _ = sitting.press("5e")
  sitting.expect_refused("{right}e", "no breaker")
  sitting.expect_refused("1p\x7f1\r", "no breaker")
  expect sitting.press("{escape}5k2").contains("Switch every breaker on.")

  _ = sitting.map_house([:breaker(2), :nothing])
  record = sitting.state.project.survey
  expect record.rounds.size == 1 and sitting.state.screen == :plan
  expect wording.finding(record, 0) == "Could be 2, which stays on."
  expect record.verdict(1) == :conflict

  // The plan opens at the outlet to retest, and still counts the other.
  screen = sitting.press("")
  expect sitting.state.cursor == at(3, 3) and screen.contains("press r to retest it.")
  expect screen.contains("1 outlet is unsettled because of breakers that stay on.")
}

test "a late tie unsettles the outlets that the pair could feed, and one round settles them" {
  var sitting = in_mapped_cottage(unmarked_pair: [9, 11])
  expect letters_with(sitting, "Breaker 7.") == "CIJKL"
  before = directory.text(sitting.state.project)

  screen = sitting.press("5{to_number(9)}t")
  expect screen.contains("11/16 mapped")
  expect screen.contains("5 outlets are now unsettled. Press 2 to go on testing.")
  expect letters_with(sitting, "Could be 7, 9+11.") == "CIJKL"
  card = read_card(directory.text(sitting.state.project))
  expect card[7] == ["Maybe: 5 unsettled outlets"] and card[9] == ["Maybe: 5 unsettled outlets"]

  expect not sitting.press("t").contains("unsettled")
  expect directory.text(sitting.state.project) == before

  _ = sitting.press("t2m")
  expect sitting.stop_letters() == "CIJKL"
  sitting.answer_stops(cottage_wiring, copy sitting.state.current_round().off)
  expect sitting.press("\r").contains("Every outlet is mapped.")
  expect letters_with(sitting, "Breaker 7.") == "CIL"
  expect letters_with(sitting, "Breaker 9+11.") == "JK"
}

test "a pair that every round split could feed any outlet, until more rounds say otherwise" {
  var sitting = in_mapped_cottage(unmarked_pair: [5, 7])
  expect sitting.press("").contains("3 to retest")
  screen = sitting.press("5{to_number(5)}t")
  expect screen.contains(" 0/16 mapped") and not screen.contains("to retest")
  expect screen.contains("13 outlets are now unsettled.")
  expect letters_with(sitting, "Could be 3, 5+7.") == "ABD"

  _ = sitting.map_house(cottage_wiring)
  for outlet, breaker in cottage_breakers {
    expect sitting.state.project.survey.verdict(outlet)
      == :assigned(if breaker == 7 { 5 } else { breaker })
  }
}

test "both lit and dark in a round that split a pair still needs a retest" {
  var sitting = in_cottage()
  expect sitting.press("2").contains("Switch OFF 1-6.")
  _ = sitting.press("m")
  _ = sitting.answer_at("P", "ld")
  screen = sitting.press("5{to_number(5)}t")
  expect screen.contains("1 to retest") and not screen.contains("unsettled")
  expect letters_with(sitting, "No breaker fits all of its answers.") == "P"
}

test "a tie says nothing unless it unsettles an outlet, and says if 2 alone can't settle it" {
  var sitting = in_mapped_cottage()
  expect not sitting.press("5t").contains("unsettled")
  screen = sitting.press("{to_number(7)}k{to_number(9)}kt")
  expect screen.contains(`3 outlets are now unsettled. Clear "Stays on", and press 2 to go on`)
  expect sitting.press("k2").contains("Then visit 3 outlets.")
}

test "the rules hold whatever is marked in the middle of testing" (choices: List<u8>) {
  set_time_limit(480s)
  var sitting = in_flat()
  _ = sitting.press("2m")
  for choice in choices {
    check_keys(edit sitting, marking_moves[choice % marking_moves.size])
  }

  expect json.decode<Project>(json.encode(sitting.state.project)) == sitting.state.project
}
