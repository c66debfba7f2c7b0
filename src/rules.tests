// Presses keys one at a time, and checks the rules in NOTES.md after each.
import extra/tui
import ./app { App }
import ./directory
import ./model { expected_lone_check, is_due, is_left_unsettled }
import ./reading { can_be_set, check_in_sight, has_dialog, setting_on_show }
import ./survey { Answer, Lamp }
import ./typing { Sitting }
import ./wording

pub fn check_keys(edit sitting: Sitting, keys: Str) {
  var parser = tui.InputParser.new(64)
  parser.push(keys.bytes)
  parser.flush()
  while parser.next() is some(key) { check_key(edit sitting, key) }
}

pub fn check_key(edit sitting: Sitting, key: tui.Event) {
  before = copy sitting.state
  sitting.session.send_event(key)
  screen = sitting.frame().text()
  (was, now) = (before.project.survey, sitting.state.project.survey)

  for page in [screen, directory.text(sitting.state.project)] {
    expect page.contains(wording.caution) and not page.lower_ascii().contains("safe")
  }

  check_in_sight(sitting.state, screen, sitting.columns)
  check_stops(sitting.state, screen)
  check_visit_count(sitting, screen)
  check_second_press(before, sitting, key)
  check_marks(before, sitting.state, screen)
  check_lone_check(before, sitting, key)

  // A walk is always of the round that she confirmed.
  if sitting.state.stage is :walking(_) {
    match before.stage {
      :at_panel(proposal) => {
        expect before.screen == :test and key == :key(:char('m'), :plain)
        expect now.rounds.last() == proposal.round
      }
      :walking(_) => expect now.rounds == was.rounds
      :idle => expect false
    }
  }

  for outlet, _ in before.project.sketch.outlets {
    if now.answers_at(outlet).size > was.answers_at(outlet).size {
      lamp: Lamp = if key == :key(:char('d'), :plain) { :dark } else { :lit }
      expect before.screen == :test and before.outlet_underfoot() == outlet
      expect now.answers_at(outlet).last() == Answer { round: now.rounds.size - 1, lamp }
    }

    if now.counted(outlet) < was.counted(outlet) {
      expect key == :key(:char('u'), :plain) or before.retesting == outlet
    }

    if now.counted(outlet) > 0 { expect sitting.state.project.sketch.outlets.has(outlet) }
  }

  if sitting.state.project.sketch.outlets.any((outlet, _) => now.verdict(outlet) is :conflict) {
    expect screen.contains("to retest")
  }
}

fn check_stops(state: App, screen: Str) {
  if state.screen is not :test { return }
  :walking(walk) = state.stage else return
  due = state.project.sketch.outlets.keys().filter(outlet => is_due(state.project.survey, outlet))
  expect walk.stops.sorted() == due
  expect screen.contains(": {due.size.with_noun("stop", "stops")} left")
}

// The count at the panel is the number of stops that m then gives her.
pub fn check_visit_count(sitting: Sitting, screen: Str) {
  if setting_on_show(sitting.state) is none or sitting.session.has_quit() { return }
  var confirmed = copy sitting
  _ = confirmed.press("m")
  expect confirmed.state.stage is :walking(walk)
    and screen.contains("Then visit {walk.stops.size.with_noun("outlet")}.")
}

// If the key has just brought up a setting, she hasn't read it yet, so a bounce mustn't confirm it.
fn check_second_press(before: App, sitting: Sitting, key: tui.Event) {
  setting = setting_on_show(sitting.state) else return
  if setting_on_show(before) == setting { return }

  var bounced = copy sitting
  bounced.session.send_event(key)
  _ = bounced.frame()
  expect bounced.state.stage is not :walking(_) and bounced.state.project == sitting.state.project
}

fn check_marks(before: App, state: App, screen: Str) {
  (was, now) = (before.project.survey, state.project.survey)
  if setting_on_show(state) is some(round) { expect can_be_set(now.panel, round.off) }
  if state.stage is :walking(_) { expect can_be_set(now.panel, state.current_round().off) }

  if before.screen is :panel {
    expect now.rounds == was.rounds and now.answers == was.answers
    is_same_marks = (now.panel.empty, now.panel.partners, now.panel.staying_on)
      == (was.panel.empty, was.panel.partners, was.panel.staying_on)
    expect (state.stage is :walking(_)) == (before.stage is :walking(_) and is_same_marks)
  } else {
    expect now.panel == was.panel
  }

  outlets = state.project.sketch.outlets.keys()
  if screen.contains("Every outlet is mapped") {
    expect outlets.all(outlet => now.verdict(outlet) is :assigned(_))
  }

  if screen.contains("mapped and double-checked") or screen.contains("No mapped outlet is") {
    expect outlets.all(
      outlet => now.verdict(outlet) is not :assigned(_) or now.is_double_checked(outlet)
    )
  }

  if state.screen is :plan and not has_dialog(state) {
    count = outlets.count(outlet => is_left_unsettled(now, outlet))
    expect screen.lines()
        .filter(line => line.contains("unsettled"))
        .map(line => line.cut(' ').0.to_int())
      == if count == 0 { [] } else { [some(count)] }
  }
}

fn check_lone_check(before: App, sitting: Sitting, key: tui.Event) {
  if sitting.session.has_quit() { return }  // No key does anything then.
  state = sitting.state
  if before.screen is :plan and not has_dialog(before) and key == :key(:char('o'), :plain) {
    expect state.project == before.project
    if before.project.sketch.outlet_at(before.cursor) is some(outlet)
        and expected_lone_check(before.project, outlet) is some(round) {
      expect state.stage is :at_panel(asked)
        and asked.round == round
        and asked.reason == :lone_check(outlet)
    } else {
      expect state.screen == :plan and state.stage == before.stage and not state.notice.is_empty()
    }
  }

  // Only a flip lengthens the walk, though she can also leave it for another setting.
  if setting_on_show(before) is some(was)
      and setting_on_show(state) is some(now)
      and key != :key(:char('b'), :plain)
      and key != :key(:escape, :plain) {
    expect now.lone_breaker == if now.off == was.off { was.lone_breaker } else { none }
  }

  if state.screen is not :test { return }
  :at_panel(proposal) = state.stage else return
  outlet = match proposal.reason {
    :lone_check(asked_at) => asked_at
    :interrupted_lone_check(next_stop) if proposal.round.is_check => next_stop
    else => return
  }

  expect proposal.round == expected_lone_check(state.project, outlet)
}
