import random
import ./panel { Mark }
import ./reading { can_be_set }
import ./samples { lamp_at }

// As at the panel, the last round goes on if it's proposed again.
fn confirm(edit survey: Survey, round: Round) {
  if survey.rounds.last() != round { survey.start_round(round) }
}

// Follows the check rounds to the end, and returns how many there were.
fn check(edit survey: Survey, wiring: [Feed]) -> Int {
  var count = 0
  while propose_check(survey, outlets(wiring)) is some(round) {
    expect can_be_set(survey.panel, round.off)
    confirm(edit survey, round)
    stops = outlets(wiring).filter(outlet => is_worth_visiting(survey, outlet, round))
    expect not stops.is_empty()
    for outlet in stops { survey.record(outlet, lamp_at(wiring[outlet], round.off)) }
    count += 1
  }

  count
}

fn trips_to_check(survey: Survey, wiring: [Feed]) -> Int {
  var checked = copy survey
  check(edit checked, wiring)
}

test "any panel is double-checked in three more rounds at most" {
  set_time_limit(120s)
  for breaker_count in 1..=99 {
    wiring = every_feed(breaker_count)[2..]
    var survey = Survey.new(breaker_count)
    _ = finish(edit survey, wiring)
    expect check(edit survey, wiring) <= 3
    expect outlets(wiring).all(outlet => survey.is_double_checked(outlet))
  }
}

test "a wrong answer in any round becomes a conflict at its outlet, and nowhere else" {
  wiring = every_feed(20)
  (slipped_outlet, slipped_round) = (each(2..22), each(0..4))
  var survey = Survey.new(20)
  while propose(survey, outlets(wiring)) is some(round) {
    survey.start_round(round)
    for outlet, feed in wiring {
      if not is_worth_visiting(survey, outlet, round) { continue }
      is_slip = outlet == slipped_outlet and survey.rounds.size - 1 == slipped_round
      is_dark = (lamp_at(feed, round.off) is :dark) != is_slip
      survey.record(outlet, if is_dark { :dark } else { :lit })
    }
  }

  _ = check(edit survey, wiring)
  for outlet, feed in wiring {
    expect survey.verdict(outlet)
      == if outlet == slipped_outlet { :conflict } else { right_verdict(feed) }
  }
}

// What she can do once the house is mapped, before she answers at some of the outlets.
type Detour = same_round | proposed_check | lone_check | own_setting(is_check: Bool)

test "true answers and unfinished rounds never add trips to a mapped house's double-check" (
  seed: u64,
  marks: List<(Mark, u8)>,
  detours: List<Detour>,
) {
  set_time_limit(120s)
  var rng = random.new(seed), survey = Survey.new(1 + rng.below(32))
  for (mark, pick) in marks.first_items(4) { try_mark(edit survey, mark, pick) }
  feeds = survey.suspects(0)
  var wiring = List<Feed>()
  for _ in 0..=rng.below(20) { wiring.push(feeds[rng.below(feeds.size)]) }
  _ = follow(edit survey, wiring)
  at_first = trips_to_check(survey, wiring)

  for detour in detours.first_items(6) {
    var off = List<Breaker>()
    match detour {
      :same_round => {}
      :proposed_check => confirm(edit survey, propose_check(survey, outlets(wiring)) else return)
      :lone_check => {
        lone_breaker = rng.choice(survey.switchable()) else continue
        off = survey.panel.numbers_of([lone_breaker])
        confirm(edit survey, Round { off, is_check: true, lone_breaker })
      }
      :own_setting(is_check) => {
        for breaker in survey.switchable() {
          if rng.below(2) == 0 { off.push(breaker) }
        }

        confirm(edit survey, Round { off: survey.panel.numbers_of(off), is_check })
      }
    }

    share = rng.below(5)  // She gets to this many quarters of the outlets.
    for outlet, feed in wiring {
      if rng.below(4) < share and survey.latest_lamp(outlet) is none {
        survey.record(outlet, lamp_at(feed, survey.rounds[survey.rounds.size - 1].off))
      }
    }

    expect trips_to_check(survey, wiring) <= at_first
  }
}

// This is too rare for the test above to draw.
test "extra answers on the walk that maps the house don't add a trip either" {
  breakers: List<Breaker> = [4, 6, 3, 11, 21, 19, 18, 2, 8, 19]
  wiring = breakers.map(breaker => Feed.breaker(breaker))
  var survey = Survey.new(21)
  _ = finish(edit survey, wiring)
  expect trips_to_check(survey, wiring) == 2
  for outlet in [1, 2] {
    survey.record(outlet, lamp_at(wiring[outlet], survey.rounds[survey.rounds.size - 1].off))
  }

  expect trips_to_check(survey, wiring) <= 2
}
