// Presses keys at random, and checks the rules in NOTES.md after each one.
import json
import random
import extra/tui
import ./reading { can_be_set, check_in_sight, has_dialog, setting_on_show }
import ./samples { SmallBreaker, at, finish_testing, flat, great_hall, lamp_at }
import ./survey { Answer, Survey }
import ./typing { Sitting, down, escape, in_flat, in_mapped_flat, left, right, up }

// Most of these are several keys, so that a short run gets deep into a survey.
const moves: List<Text> = [
  "1",
  "2",
  "3",
  "4",
  "2m",
  " d",
  " l",
  " d d l\rm",
  " l d l\rm",
  "\r",
  " ",
  "d",
  "l",
  "u",
  "r",
  "y",
  "ry",
  "c",
  "b",
  "x",
  "o",
  "m",
  "n",
  "s",
  "p",
  "p\x7f7\r",
  "p\x7f2\r",
  "+",
  "-",
  escape,
  up,
  down,
  left,
  right,
  "5",
  "5e2",
  "5t2",
  "5k2",
]

// These mix marks with testing more often than `moves` do.
const marking_moves: List<Text> = [
  "5e2",
  "5t2",
  "5k2",
  "5k3",
  "5{down}",
  "5{up}",
  "5{right}",
  "5{left}",
  "5nOven\r2",
  "1p\x7f3\r2",
  "1p\x7f6\r2",
  "2b",
  "2bm",
  "2 ",
  "2{down} ",
  "2m",
  "3c",
  " d",
  " l",
  " d l l\r",
  "m l l l\r",
  "m l d l\r",
  "ry",
  escape,
]

// These mix checks of one breaker with all that can interrupt them.
const lone_check_moves: List<Text> = [
  "3o",
  "3 o",
  "3  o",
  "3 om",
  "3c",
  "2",
  "2b",
  "2m",
  "2 ",
  "2{down} ",
  " d",
  " l",
  "2m{up}d",
  "u",
  "ry",
  "3 ry",
  "\ry",
  "5e2",
  "5t2",
  "5k2",
  "5{down}",
  "5{right}",
  "1p\x7f3\r2",
  "1p\x7f6\r2",
  escape,
]

// Returns how many answers that count would be wrong, for each thing that might feed the outlet:
// the numbers in order, then nothing, then another panel. In each round a pair stands as whichever
// half does better there, and an empty slot has too many ever to be in question.
fn wrong_answers(record: Survey, outlet: OutletId) -> List<Int> {
  counted = record.answers_at(outlet).filter(answer => not answer.is_set_aside)
  var wrong: List<Int> = List.filled(record.breaker_count + 2, 0)
  for round, answers in counted.group_by(answer => answer.round) {
    var in_round: List<Int> = List.filled_by(wrong.size, feed => answers.count(answer => {
      (answer.lamp is :dark) != is_dark(record, feed, record.rounds[round])
    }))

    for number, other in record.panel.partners {
      in_round[number - 1] = min(in_round[number - 1], in_round[other - 1])
    }

    for feed, count in in_round { wrong[feed] += count }
  }

  for number in record.panel.empty { wrong[number - 1] = Int.max_value() }
  wrong
}

fn is_dark(record: Survey, feed: Int, round: Round) -> Bool {
  if feed >= record.breaker_count { return feed == record.breaker_count }
  round.off.any(breaker => breaker == feed + 1)
}

// Works out from the bare answers the numbers of the outlet's breaker. It has none if it isn't
// mapped.
fn mapped_numbers(record: Survey, outlet: OutletId) -> List<Breaker> {
  var numbers = List<Breaker>()
  for feed, count in wrong_answers(record, outlet) {
    if count > 0 { continue }
    if feed >= record.breaker_count { return [] }
    numbers.push(feed + 1)
  }

  match numbers {
    [_] => numbers
    [lower, higher] if record.panel.partners.get(lower) == higher => numbers
    else => []
  }
}

// Works out from the bare answers whether a visit in the latest round would tell her something.
fn is_due(record: Survey, outlet: OutletId) -> Bool {
  latest = record.rounds.size - 1
  is_answered =
    record.answers_at(outlet).any(answer => { answer.round == latest and not answer.is_set_aside })

  not is_answered and is_due_in(record, outlet, record.rounds[latest])
}

fn is_due_in(record: Survey, outlet: OutletId, round: Round) -> Bool {
  wrong = wrong_answers(record, outlet)
  if not wrong[..record.breaker_count].has(0) { return false }
  if round.lone_breaker is some(breaker) and mapped_numbers(record, outlet).first() != breaker {
    return false
  }

  // Once a single feed is left, only a double-check goes on, to those that one slip would allow.
  fitting_pairs = record.panel.partners.count((number, _) => wrong[number - 1] == 0) / 2
  is_settled = wrong.count(count => count == 0) - fitting_pairs == 1
  allowed = if is_settled and round.is_check { 1 } else { 0 }
  var lamps = Set<Bool>()
  for feed, count in wrong {
    if count <= allowed { lamps.add(is_dark(record, feed, round)) }
  }

  lamps.size == 2
}

fn check_stops(state: App, screen: Str) {
  if state.screen is not :test { return }
  :walking(walk) = state.stage else return
  due = state.project.sketch.outlets.keys().filter(outlet => is_due(state.project.survey, outlet))
  expect walk.stops.sorted() == due
  expect screen.contains(": {due.size.with_noun("stop", "stops")} left")
}

// If the key has just brought up a setting, she hasn't read it yet, so a bounce mustn't confirm it.
fn check_second_press(before: App, sitting: Sitting, key: tui.Event) {
  setting = setting_on_show(sitting.state) else return
  if setting_on_show(before) == setting { return }

  var bounced = copy sitting
  bounced.session.send_event(key)
  _ = bounced.frame()
  expect bounced.state.stage is not :walking(_) and bounced.state.project == sitting.state.project
}

// Works out from the bare answers whether only breakers that stay on keep the outlet unsettled.
fn is_left_unsettled(record: Survey, outlet: OutletId) -> Bool {
  wrong = wrong_answers(record, outlet)
  var fitting = Set<Breaker>()
  for number in 1..=record.breaker_count {
    if wrong[number - 1] == 0 { fitting.add(min(number, record.panel.other_half(number))) }
  }

  (was_lit, was_dark) = (wrong[record.breaker_count] > 0, wrong[record.breaker_count + 1] > 0)
  was_lit
    and fitting.size > (if was_dark { 1 } else { 0 })
    and record.panel.staying_on.has_all(fitting)
}

fn check_marks(before: App, state: App, screen: Str) {
  (was, now) = (before.project.survey, state.project.survey)
  if setting_on_show(state) is some(round) { expect can_be_set(now.panel, round.off) }
  if state.stage is :walking(_) { expect can_be_set(now.panel, state.current_round().off) }

  if before.screen is :panel {
    expect now.rounds == was.rounds and now.answers == was.answers
    is_same_marks = (now.panel.empty, now.panel.partners, now.panel.staying_on)
      == (was.panel.empty, was.panel.partners, was.panel.staying_on)
    expect (state.stage is :walking(_)) == (before.stage is :walking(_) and is_same_marks)
  } else {
    expect now.panel == was.panel
  }

  outlets = state.project.sketch.outlets.keys()
  if screen.contains("Every outlet is mapped") {
    expect outlets.all(outlet => now.verdict(outlet) is :assigned(_))
  }

  if screen.contains("mapped and double-checked") or screen.contains("No mapped outlet is") {
    expect outlets.all(
      outlet => now.verdict(outlet) is not :assigned(_) or now.is_double_checked(outlet)
    )
  }

  if state.screen is :plan and not has_dialog(state) {
    count = outlets.count(outlet => is_left_unsettled(now, outlet))
    expect screen.lines()
        .filter(line => line.contains("unsettled"))
        .map(line => line.cut(' ').0.to_int())
      == if count == 0 { [] } else { [some(count)] }
  }
}

// Works out from the bare answers the round that o should offer at this outlet, if any.
fn expected_lone_check(current: Project, outlet: OutletId) -> Round? {
  off = mapped_numbers(current.survey, outlet)
  round = Round { lone_breaker: try off.first(), is_check: true, off }
  has_stop = current.sketch.outlets.any((id, _) => is_due_in(current.survey, id, round))
  if has_stop and can_be_set(current.survey.panel, round.off) { round } else { none }
}

fn check_lone_check(before: App, sitting: Sitting, key: tui.Event) {
  if sitting.session.has_quit() { return }  // No key does anything then.
  state = sitting.state
  if before.screen is :plan and not has_dialog(before) and key == :key(:char('o'), :plain) {
    expect state.project == before.project
    if before.project.sketch.outlet_at(before.cursor) is some(outlet)
        and expected_lone_check(before.project, outlet) is some(round) {
      expect state.stage is :at_panel(asked)
        and asked.round == round
        and asked.lone_outlet == outlet
    } else {
      expect state.screen == :plan and state.stage == before.stage and not state.notice.is_empty()
    }
  }

  // Only a flip lengthens the walk, though she can also leave it for another setting.
  if setting_on_show(before) is some(was)
      and setting_on_show(state) is some(now)
      and key != :key(:char('b'), :plain)
      and key != :key(:escape, :plain) {
    expect now.lone_breaker == if now.off == was.off { was.lone_breaker } else { none }
  }

  if state.screen is not :test { return }
  :at_panel(proposal) = state.stage else return
  if proposal.lone_outlet is some(outlet) {
    expect proposal.round == expected_lone_check(state.project, outlet)
  }
}

// The count at the panel is the number of stops that m then gives her.
fn check_visit_count(sitting: Sitting, screen: Str) {
  if setting_on_show(sitting.state) is none or sitting.session.has_quit() { return }
  var confirmed = copy sitting
  _ = confirmed.press("m")
  expect confirmed.state.stage is :walking(walk)
    and screen.contains("Then visit {walk.stops.size.with_noun("outlet")}.")
}

fn check_key(edit sitting: Sitting, key: tui.Event) {
  before = copy sitting.state
  sitting.session.send_event(key)
  screen = sitting.frame().text()
  (was, now) = (before.project.survey, sitting.state.project.survey)

  for page in [screen, directory.text(sitting.state.project)] {
    expect page.contains(wording.caution) and not page.lower_ascii().contains("safe")
  }

  check_in_sight(sitting.state, screen, sitting.columns)
  check_stops(sitting.state, screen)
  check_visit_count(sitting, screen)
  check_second_press(before, sitting, key)
  check_marks(before, sitting.state, screen)
  check_lone_check(before, sitting, key)

  // A walk is always of the round that she confirmed.
  if sitting.state.stage is :walking(_) {
    match before.stage {
      :at_panel(proposal) =>
        expect now.rounds.last() == proposal.round and key == :key(:char('m'), :plain)
      :walking(_) => expect now.rounds == was.rounds
      :idle | :interrupted(_) => expect false
    }
  }

  for outlet, _ in before.project.sketch.outlets {
    if now.answers_at(outlet).size > was.answers_at(outlet).size {
      lamp: Lamp = if key == :key(:char('d'), :plain) { :dark } else { :lit }
      expect before.screen == :test and before.outlet_underfoot() == outlet
      expect now.answers_at(outlet).last() == Answer { round: now.rounds.size - 1, lamp }
    }

    if now.counted(outlet) < was.counted(outlet) {
      expect key == :key(:char('u'), :plain) or before.retesting == outlet
    }

    if now.counted(outlet) > 0 { expect sitting.state.project.sketch.outlets.has(outlet) }
  }

  if sitting.state.project.sketch.outlets.any((outlet, _) => now.verdict(outlet) is :conflict) {
    expect screen.contains("to retest")
  }
}

// Presses the keys one at a time, and checks the rules after each.
fn check_keys(edit sitting: Sitting, keys: Str) {
  var parser = tui.InputParser.new(64)
  parser.push(keys.bytes)
  parser.flush()
  while parser.next() is some(key) { check_key(edit sitting, key) }
}

test "the stops follow a change that's made on another screen during a walk" {
  var sitting = in_flat()
  check_keys(edit sitting, "2m d")
  (keys, stops) = each(
    ("1{right}o", "3 stops"),
    ("1{down}{right}{right}x", "1 stop"),
    ("3{up}ry", "3 stops"),
    ("1p\x7f1\r", "2 stops"),
  )
  check_keys(edit sitting, keys + "2")
  expect sitting.press("").contains("Round 1: {stops} left")
}

test "a double-check stops only where it could catch a slip" {
  var sitting = in_mapped_flat([:breaker(1), :breaker(2), :breaker(4)])
  check_keys(edit sitting, "c{each("", " ", "{down} ")}m")
  expect sitting.state.current_round().is_check
  check_keys(edit sitting, " du lry d l")
}

// The keys come from the screen itself, so one that's added later is tried too.
test "no key on any screen both brings up a setting and confirms it" {
  var sitting = in_flat()
  match each(0..3) {
    // These lead to a new round, a walk with stops left, and a finished one.
    0 => _ = sitting.press(each("2", "2m", "2m d d l"))
    // This round can be resumed, in a new sitting.
    1 => {
      _ = sitting.press("2m d")
      sitting = Sitting.new(sitting.state.project)
      _ = sitting.press("2")
    }
    // A double-check or a retest can follow.
    else => {
      _ = sitting.map_house([:breaker(1), :breaker(2), :breaker(4)])
      _ = sitting.press(each("", " ry", " ", " om3"))
    }
  }

  // Any key can lead to another screen or a dialog, where each key is tried again.
  for first in sitting.session.active_events() {
    var near = copy sitting
    check_key(edit near, first)
    for second in near.session.active_events() {
      var further = copy near
      check_key(edit further, second)
    }
  }
}

test "the rules hold whatever keys are pressed" (choices: List<u8>) {
  set_time_limit(120s)
  var sitting = in_flat()
  _ = sitting.press("2m")
  for choice in choices { check_keys(edit sitting, moves[choice % moves.size]) }

  expect json.decode<Project>(json.encode(sitting.state.project)) == sitting.state.project
}

test "the rules hold whatever is marked in the middle of testing" (choices: List<u8>) {
  set_time_limit(120s)
  var sitting = in_flat()
  _ = sitting.press("2m")
  for choice in choices {
    check_keys(edit sitting, marking_moves[choice % marking_moves.size])
  }

  expect json.decode<Project>(json.encode(sitting.state.project)) == sitting.state.project
}

test "the rules hold whatever interrupts a check of one breaker" (
  wiring: [SmallBreaker; 3],
  choices: List<u8>,
) {
  set_time_limit(120s)
  var sitting = Sitting.new(Project.untested(flat(), 7))
  _ = sitting.map_house(wiring.map(breaker => survey.Feed.breaker(breaker)))
  check_keys(edit sitting, " o")
  for choice in choices {
    check_keys(edit sitting, lone_check_moves[choice % lone_check_moves.size])
  }

  expect json.decode<Project>(json.encode(sitting.state.project)) == sitting.state.project
}

// Random keys seldom leave a round in which an answer has settled an outlet, so these are drawn.
test "the count at the panel is the walk's, for any round that's new or resumed" (seed: u64) {
  set_time_limit(120s)
  var current = Project.untested(flat(), 4), rng = random.new(seed)
  for _ in 0..4 {
    var off = List<Breaker>()
    for number in 1..=4 {
      if rng.below(2) == 0 { off.push(number) }
    }

    current.start_round(Round { off, is_check: rng.below(2) == 0 })
    for outlet in 0..3 {
      if rng.below(3) == 0 { continue }
      current.record(outlet, lamp_at(:breaker(outlet + 1), off))
    }

    var sitting = Sitting.new(current)
    for keys in ["2", "b", "3c", "b", "3 o"] {
      screen = sitting.press(keys)
      check_visit_count(sitting, screen)
    }
  }
}

// Returns the flat on the largest panel, with stairs, a long note and a contradiction at outlet B.
// In its one round, the pattern's low six bits say which of every six breakers are off.
fn crowded_flat(pattern: u8) -> Project {
  var current = Project.untested(flat(), 99), off = List<Breaker>()
  current.change_sketch(:add_room("Cellar", Outline.between(at(0, 0, -1), at(4, 4, -1))))
  current.change_sketch(:add_stairs(at(2, 2, -1)))
  current.change_sketch(:rename(at(7, 1), "behind the bookcase, ".repeat(9)))
  for breaker in 1..=99 {
    if ((pattern >> (breaker % 6)) & 1) == 1 { off.push(breaker) }
  }

  current.start_round(Round { off })
  for lamp in [Lamp.dark, :lit] { current.record(1, lamp) }
  current
}

// Two of every three, which makes the longest list.
const longest_pattern: u8 = 0b110110

// These keys visit every screen and dialog of a `crowded_flat`, and each leads to the words beside
// it.
const grand_tour: List<(Text, Text)> = [
  ("", "erase what's here"),
  ("p", "What's the highest number on the panel?"),
  (escape, "Panel of 99 breakers"),
  ("{right}{up}x", "Erase Kitchen?"),
  (escape, "Kitchen"),
  ("2", "Round 2"),
  ("b", "drop this setting"),
  ("m", "Round 1: 2 stops left"),
  (" dl", "No breaker fits"),
  ("uududud", "Could be 1, 2, 4, 5"),
  ("r", "leave them as they are"),
  (escape, "Round 1: 1 stop left"),
  ("\r", "1 stop has no answer yet"),
  ("y", "my panel matches"),
  ("\r", "and then press m."),
  ("m ", "or dark?"),
  ("3 ", "Round 1: dark with 1, 2, 4"),
  ("r", "Round 1: lit with 1, 2, 4"),
  (escape, "Kitchen B"),
  ("4", "PANEL DIRECTORY"),
  ("5k", "1 Stays on"),
  ("n", "What does the old label at 1 say?"),
  ("Oven\re", "clear those first"),
]

test "the longest list of breakers, the warnings and the count to retest all stay in sight" {
  var sitting = Sitting.new(crowded_flat(longest_pattern))
  sitting.state.save_problem = each("", "the disk is full")
  for (keys, words) in grand_tour {
    check_keys(edit sitting, keys)
    expect sitting.press("").contains(words)
  }
}

fn check_names(room: Str, note: Str, pattern: u8) {
  var current = crowded_flat(pattern)
  for spot in [at(2, 1), at(6, 2)] { current.change_sketch(:rename(spot, room)) }
  for spot in [at(1, 1), at(3, 3), at(7, 1)] { current.change_sketch(:rename(spot, note)) }
  var sitting = Sitting.new(current)
  sitting.state.save_problem = "the disk is full"

  // These stop at A on the sketch, on the walk with each kind of finding, and on the plan.
  check_keys(edit sitting, "{up}2bm dlu l3   ")
}

type WordLength = Int where 1 <= it <= 35

test "any name is whole up to 60 columns, and none hides a finding, the question or a key" (
  room: WordLength,
  note: List<WordLength>,
  is_wide: Bool,
  pattern: u8,
) {
  set_time_limit(120s)
  words = note.map(length => if is_wide { "台".repeat(length / 2) } else { "n".repeat(length) })
  check_names("R".repeat(room), words.join(" "), pattern)
}

test "so are the names that take the most rows, or are far too long" {
  (room, note) = each(
    ("R " + "R".repeat(28), "{"n".repeat(27)} n"),
    ("R".repeat(14), "{"n".repeat(14)} {"n".repeat(15)} {"n".repeat(14)}"),
    ("R".repeat(500), "n ".repeat(500)),
  )
  check_names(room, note, each(0, longest_pattern))
}

test "the question about the printout leaves the warnings in sight" {
  var sitting = Sitting.new(crowded_flat(longest_pattern))
  _ = sitting.press("4")
  (sitting.state.save_problem, sitting.state.printout) = ("the disk is full", :asking)
  screen = sitting.press("")
  expect screen.contains("Replace panel-directory.txt?")
    and not screen.lower_ascii().contains("safe")
  check_in_sight(sitting.state, screen, sitting.columns)
}

test "each group that's proposed for the largest panel is all in sight" {
  var current = great_hall(99, 99)
  finish_testing(edit current, (before, round) => {
    var sitting = Sitting.new(before)
    for keys in [if round.is_check { "3c" } else { "2" }, "m d"] {
      screen = sitting.press(keys)
      check_in_sight(sitting.state, screen, sitting.columns)
    }

    expect sitting.state.current_round() == round
  })

  expect current.double_checked_count() == 99
}

type FewChoices = List<u8> where it.size <= 12

test "the rules hold whatever keys are pressed on a large panel" (
  pattern: u8,
  is_saved: Bool,
  choices: FewChoices,
) {
  set_time_limit(120s)
  var sitting = Sitting.new(crowded_flat(pattern))
  if not is_saved { sitting.state.save_problem = "the disk is full" }
  check_keys(edit sitting, "2bm")
  for choice in choices { check_keys(edit sitting, moves[choice % moves.size]) }
}

test "every screen can be drawn at any size, and the keys do the same there" (
  columns: u8,
  rows: u8,
) {
  set_time_limit(120s)
  var usual = Sitting.new(crowded_flat(longest_pattern)), resized = Sitting.new(usual.state.project)
  resized.session.resize((Int(columns), Int(rows)))
  for (keys, words) in grand_tour {
    _ = usual.press(keys)
    screen = resized.press(keys)
    expect resized.state.project == usual.state.project
      and resized.state.screen == usual.state.screen
    if columns >= 80 and rows >= 24 {
      expect screen.contains(words)
      check_in_sight(resized.state, screen, columns)
    } else if columns >= 60 and rows >= 6 and not has_dialog(resized.state) {
      // This is smaller than README.md asks for, but the caution still has a row.
      expect screen.contains(wording.caution)
    }
  }
}

test "every screen is whole at the sizes just above the smallest" {
  var sitting = Sitting.new(crowded_flat(longest_pattern), each(80, 81, 132), each(24, 25, 26))
  sitting.state.save_problem = "the disk is full"
  for (keys, words) in grand_tour {
    screen = sitting.press(keys)
    expect screen.contains(words)
    check_in_sight(sitting.state, screen, sitting.columns)
  }
}
