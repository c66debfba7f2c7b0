// Words that the screen and the printed directory share.
import ./house { House }
import ./panel { Panel }
import ./survey { Answer, Breaker, OutletId, Survey }

// This is on every screen and every printout. A dark lamp only shows that the lamp was dark.
pub const caution = "These are lamp test results only. Treat all wiring as live."

// The marks on the panel's numbers.
pub const empty_slot = "Empty slot"
pub const stays_on = "Stays on"

pub fn tied_to(other_half: Breaker) -> Text { "Tied to {other_half}" }

// Returns the first and last of each run of neighbors.
fn runs_of(breakers: [Breaker]) -> List<(Breaker, Breaker)> {
  // **The list names just these breakers.** A range never takes in one that should stay on.
  claim every breaker: Breaker { is_in_runs(breaker, result) == breakers.has(breaker) }

  var runs = List<(Breaker, Breaker)>()
  sorted = breakers.sorted()
  for index, breaker in sorted {
    invariant every other: Breaker { is_in_runs(other, runs) == sorted[..index].has(other) }
    invariant if runs.last() is some(run) { index > 0 and run.0 <= run.1 == sorted[index - 1] }

    if edit runs.last() is some(run) and breaker <= run.1 + 1 {
      run.1 = breaker
    } else {
      runs.push((breaker, breaker))
    }
  }

  runs
}

spec fn is_in_runs(breaker: Breaker, runs: [(Breaker, Breaker)]) -> Bool {
  any run in runs { run.0 <= breaker <= run.1 }
}

// Returns a list such as "1-5, 8, 9".
pub fn numbers(breakers: [Breaker]) -> Text {
  if breakers.is_empty() { return "none" }
  runs_of(breakers).map(((first, last)) => run_text(first, last)).join(", ")
}

fn run_text(first: Breaker, last: Breaker) -> Text {
  match last - first {
    0 => "{first}"
    1 => "{first}, {last}"
    else => "{first}-{last}"
  }
}

expect numbers([]) == "none" and numbers([9, 1, 2, 3, 5, 8]) == "1-3, 5, 8, 9"

// Returns a name such as "4", or "5+7" for a pair.
pub fn breaker_name(marks: Panel, breaker: Breaker) -> Text {
  if marks.partners.get(breaker) is some(other) { "{breaker}+{other}" } else { "{breaker}" }
}

// Returns a list such as "1-4, 5+7, 6", in which no range takes in a pair.
fn breaker_names(marks: Panel, breakers: [Breaker]) -> Text {
  singles = breakers.filter(breaker => not marks.partners.has(breaker))
  pairs = breakers.filter(breaker => marks.partners.has(breaker))
  parts = runs_of(singles).map(((first, last)) => (first, run_text(first, last)))
    + pairs.map(pair => (pair, breaker_name(marks, pair)))
  parts.sorted().map(((_, text)) => text).join(", ")
}

pub fn instruction(off: [Breaker]) -> Text {
  if off.is_empty() { return "Switch every breaker on." }
  "Switch OFF {numbers(off)}. Switch all the others on."
}

// Says what the answers at an outlet show.
pub fn finding(survey: Survey, outlet: OutletId) -> Text {
  suspects = survey.suspects(outlet)
  candidates = survey.candidates(outlet)
  names = breaker_names(survey.panel, candidates)
  match survey.verdict(outlet) {
    :assigned(_) if survey.is_double_checked(outlet) => "Breaker {names}, double-checked."
    :assigned(_) => "Breaker {names}."
    :open if survey.is_blocked(outlet) =>
      "Could be {names}, which {if candidates.size == 1 { "stays" } else { "stay" }} on."
    :open if candidates.size > 1 => "Could be {names}."
    :open if suspects.has(:nothing) => "Could be {names}, but not yet seen lit."
    :open => "Could be {names}, but not yet seen dark."
    :conflict if suspects.has(:nothing) =>
      "Never lit. Check the lamp, and any switch or reset button."
    :conflict if suspects.has(:elsewhere) => "Never went dark. It may be on another panel."
    :conflict => "No breaker fits all of its answers."
  }
}

pub fn answer(survey: Survey, given: Answer) -> Text {
  mark = if given.is_set_aside { " (set aside)" } else { "" }
  "Round {given.round + 1}{mark}: {given.lamp.name} with {numbers(survey.rounds[given.round].off)} off"
}

// Names each room that has any of these outlets, once.
pub fn rooms(sketch: House, outlets: [OutletId]) -> Text {
  var names = List<Text>()
  for outlet in outlets { names.push_unique(sketch.room_name_of(outlet)) }
  names.join(", ")
}
