import random
import ./panel { Mark }
import ./reading { can_be_set }
import ./samples { SmallBreaker, lamp_at }
import ./survey { Verdict }
import ./wording

fn right_verdict(feed: Feed) -> Verdict {
  if feed is :breaker(breaker) { :assigned(breaker) } else { :conflict }
}

fn every_feed(breaker_count: Breaker) -> List<Feed> {
  var feeds: List<Feed> = [:nothing, :elsewhere]
  for breaker in 1..=breaker_count { feeds.push(:breaker(breaker)) }
  feeds
}

fn outlets(wiring: [Feed]) -> List<OutletId> { List.filled_by(wiring.size, outlet => Size(outlet)) }

// Follows the planner to the end, and returns the number of stops on each walk.
fn follow(edit survey: Survey, wiring: [Feed]) -> List<Int> {
  var walks = List<Int>()
  while propose(survey, outlets(wiring)) is some(round) {
    expect can_be_set(survey.panel, round.off)
    survey.start_round(round)
    stops = outlets(wiring).filter(outlet => is_worth_visiting(survey, outlet, round))
    expect not stops.is_empty()
    for outlet in stops {
      before = survey.suspects(outlet).size
      survey.record(outlet, lamp_at(wiring[outlet], round.off))
      expect survey.suspects(outlet).size < before and not is_worth_visiting(survey, outlet, round)
    }

    walks.push(stops.size)
  }

  walks
}

// The same, where every outlet can be settled.
fn finish(edit survey: Survey, wiring: [Feed]) -> List<Int> {
  walks = follow(edit survey, wiring)
  for outlet, feed in wiring { expect survey.verdict(outlet) == right_verdict(feed) }
  walks
}

test "every size of panel is mapped in the fewest rounds, and no walk has more stops than the last" {
  for breaker_count in 1..=99 {
    wiring = every_feed(breaker_count)
    var survey = Survey.new(breaker_count)
    walks = finish(edit survey, wiring)

    // One round fewer wouldn't have enough patterns of lit and dark to tell the feeds apart.
    expect 2.pow(walks.size - 1) < wiring.size
    expect walks.reversed().is_sorted()
  }
}

test "a house that uses only some of its panel takes no more rounds than that" (
  breaker_count: Breaker,
  picks: List<u8>,
) {
  feeds = every_feed(breaker_count)
  var survey = Survey.new(breaker_count)
  walks = finish(edit survey, picks.map(pick => feeds[pick % feeds.size]))
  expect 2.pow(walks.size) < 2 * feeds.size and walks.reversed().is_sorted()
}

test "twenty breakers take five rounds, the first of which is half of the panel" {
  var survey = Survey.new(20)
  expect finish(edit survey, every_feed(20)[2..]) == [20, 20, 20, 20, 10]
  expect survey.rounds[0].off == [1, 2, 3, 4, 5, 6, 7, 8, 9, 10]
}

test "breakers that no open outlet suspects are left on" {
  var survey = Survey.new(20)
  _ = finish(edit survey, [:breaker(17)])
  expect survey.rounds[1..].all(round => round.off.all(breaker => breaker > 10))
}

test "a house with no outlets has nothing to test" { expect propose(Survey.new(8), []) is none }

test "an outlet that's added late takes no more rounds than it would alone" {
  breaker_count = each(6, 14, 20, 30)
  wiring = every_feed(breaker_count)
  var survey = Survey.new(breaker_count)
  for _ in 0..each(1..4) {
    round = propose(survey, outlets(wiring)) else break
    survey.start_round(round)
    for outlet, feed in wiring { survey.record(outlet, lamp_at(feed, round.off)) }
  }

  expect 2.pow(finish(edit survey, wiring + wiring).size - 1) < wiring.size
}

type Few = Int where 1 <= it <= 12

test "it finishes the job after any rounds of the owner's own, with any outlets skipped" (
  breakers: List<Few>,
  rounds: List<(List<Few>, List<u8>)>,
) {
  wiring = breakers.map(breaker => Feed.breaker(breaker)) + [Feed.nothing, Feed.elsewhere]
  var survey = Survey.new(12)
  for (group, visits) in rounds {
    off: List<Breaker> = group.map(breaker => Breaker(breaker))
    survey.start_round(Round { off })
    for visit in visits {
      outlet = visit % wiring.size
      survey.record(outlet, lamp_at(wiring[outlet], off))
    }
  }

  _ = finish(edit survey, wiring)
}

// As at the panel, the last round goes on if it's proposed again.
fn confirm(edit survey: Survey, round: Round) {
  if survey.rounds.last() != round { survey.start_round(round) }
}

// Follows the check rounds to the end, and returns how many there were.
fn check(edit survey: Survey, wiring: [Feed]) -> Int {
  var count = 0
  while propose_check(survey, outlets(wiring)) is some(round) {
    expect can_be_set(survey.panel, round.off)
    confirm(edit survey, round)
    stops = outlets(wiring).filter(outlet => is_worth_visiting(survey, outlet, round))
    expect not stops.is_empty()
    for outlet in stops { survey.record(outlet, lamp_at(wiring[outlet], round.off)) }
    count += 1
  }

  count
}

test "any panel is double-checked in three more rounds at most" {
  for breaker_count in 1..=99 {
    wiring = every_feed(breaker_count)[2..]
    var survey = Survey.new(breaker_count)
    _ = finish(edit survey, wiring)
    expect check(edit survey, wiring) <= 3
    expect outlets(wiring).all(outlet => survey.is_double_checked(outlet))
  }
}

test "a wrong answer in any round becomes a conflict at its outlet, and nowhere else" {
  wiring = every_feed(20)
  (slipped_outlet, slipped_round) = (each(2..22), each(0..4))
  var survey = Survey.new(20)
  while propose(survey, outlets(wiring)) is some(round) {
    survey.start_round(round)
    for outlet, feed in wiring {
      if not is_worth_visiting(survey, outlet, round) { continue }
      is_slip = outlet == slipped_outlet and survey.rounds.size - 1 == slipped_round
      is_dark = (lamp_at(feed, round.off) is :dark) != is_slip
      survey.record(outlet, if is_dark { :dark } else { :lit })
    }
  }

  _ = check(edit survey, wiring)
  for outlet, feed in wiring {
    expect survey.verdict(outlet)
      == if outlet == slipped_outlet { :conflict } else { right_verdict(feed) }
  }
}

test "twenty numbers with three pairs, two empty slots and one that stays on take four rounds" {
  var survey = Survey.new(20)
  for number in [1, 2, 5] { survey.toggle_mark(:tied, number) }
  for number in [19, 20] { survey.toggle_mark(:empty, number) }
  survey.toggle_mark(:stays_on, 6)
  breakers: List<Breaker> = [1, 2, 5, 6, 8, 9, 10, 11, 12, 13, 14, 15, 16, 17, 18]
  expect follow(edit survey, breakers.map(breaker => Feed.breaker(breaker))).size == 4
  for outlet, breaker in breakers {
    expect survey.verdict(outlet) == if breaker == 6 { :open } else { :assigned(breaker) }
  }

  expect wording.finding(survey, 3) == "Could be 6, which stays on."
}

// Makes the mark, unless it's refused.
fn try_mark(edit survey: Survey, mark: Mark, pick: Int) {
  survey.toggle_mark(mark, 1 + pick % survey.breaker_count) catch _ {}
}

test "a marked panel takes the same walks as a plain one of the breakers that can be switched" (
  size: Breaker,
  marks: List<(Mark, u8)>,
  picks: List<u8>,
) {
  var survey = Survey.new(size)
  for (mark, pick) in marks { try_mark(edit survey, mark, pick) }
  panel = copy survey.panel

  // On the plain panel, an outlet whose breaker stays on is one that never goes dark.
  var real: List<Feed> = [:nothing, :elsewhere], plain = copy real, lower_numbers = List<Breaker>()
  for number in 1..=size {
    if panel.empty.has(number) { continue }
    real.push(:breaker(number))
    lower = min(number, panel.other_half(number))
    if not panel.staying_on.has(number) { lower_numbers.push_unique(lower) }
    plain.push(if lower_numbers.find(lower) is some(at) { :breaker(at + 1) } else { :elsewhere })
  }

  chosen = if picks.is_empty() { outlets(real) } else { picks.map(pick => Size(pick % real.size)) }
  walks = follow(edit survey, chosen.map(at => real[at]))
  expect 2.pow(walks.size) < 2 * (lower_numbers.size + 2)
  if Breaker.of(lower_numbers.size) is some(count) {
    var plain_survey = Survey.new(count)
    expect walks == finish(edit plain_survey, chosen.map(at => plain[at]))
  }

  for outlet, at in chosen {
    if real[at] is :breaker(number) and panel.can_switch(number) {
      expect survey.verdict(outlet) == :assigned(min(number, panel.other_half(number)))
    } else {
      expect survey.verdict(outlet) is not :assigned(_)
    }
  }
}

// Returns every setting that she could make.
fn every_setting(survey: Survey) -> List<List<Breaker>> {
  var settings: List<List<Breaker>> = [[]]
  for number in 1..=survey.breaker_count {
    settings.append(settings.map(off => flipped(off, number)))
  }

  settings.filter(off => can_be_set(survey.panel, off))
}

test "whatever was answered before the marks, testing ends just when no setting could tell more" (
  rounds: List<(List<SmallBreaker>, [Lamp?; 3])>,
  marks: List<(Mark, u8)>,
  later_answers: u64,
) {
  var survey = Survey.new(7), all: List<OutletId> = [0, 1, 2]
  for (group, answers) in rounds.first_items(4) {
    survey.start_round(Round { off: group.map(number => Breaker(number)) })
    for outlet, answer in answers {
      if answer is some(lamp) { survey.record(outlet, lamp) }
    }
  }

  for (mark, pick) in marks { try_mark(edit survey, mark, pick) }

  // Her answers from here on are arbitrary, so they may be wrong.
  var rng = random.new(later_answers)
  for is_check in [false, true] {
    var count = 0
    while (if is_check { propose_check(survey, all) } else { propose(survey, all) })
        is some(round) {
      count += 1
      stops = all.filter(outlet => is_worth_visiting(survey, outlet, round))
      expect can_be_set(survey.panel, round.off) and not stops.is_empty() and count <= 3 * 9
      survey.start_round(round)
      for outlet in stops {
        survey.record(outlet, if rng.below(2) == 0 { :lit } else { :dark })
      }
    }

    for off in every_setting(survey) {
      expect not all.any(outlet => is_worth_visiting(survey, outlet, Round { off, is_check }))
    }
  }
}

// Each round has the numbers that it lists, and then the handles that went off if it split them.
test "however late the pairs are tied, true answers lead every outlet to its own breaker" (
  ties: List<SmallBreaker>,
  rounds: List<(List<SmallBreaker>, List<SmallBreaker>)>,
) {
  var real = Survey.new(7), survey = Survey.new(7)
  for number in ties {
    real.toggle_mark(:tied, number) catch _ {}
  }

  wiring = List
    .filled_by(7, index => Breaker(index + 1))
    .map(number => Feed.breaker(min(number, real.panel.other_half(number))))

  for (listed, fallen) in rounds {
    off: List<Breaker> = listed.map(number => Breaker(number))
    survey.start_round(Round { off })
    really_off = off.filter(number => off.has(real.panel.other_half(number)))
      + fallen
        .map(number => Breaker(number))
        .filter(number => off.has(number) != off.has(real.panel.other_half(number)))
    for outlet, feed in wiring { survey.record(outlet, lamp_at(feed, really_off)) }
  }

  for number, other in real.panel.partners {
    if number < other { survey.toggle_mark(:tied, number) }
  }

  _ = finish(edit survey, wiring)
}

fn trips_to_check(survey: Survey, wiring: [Feed]) -> Int {
  var checked = copy survey
  check(edit checked, wiring)
}

// What she can do once the house is mapped, before she answers at some of the outlets.
type Detour = same_round | proposed_check | lone_check | own_setting(is_check: Bool)

test "true answers and unfinished rounds never add trips to a mapped house's double-check" (
  seed: u64,
  marks: List<(Mark, u8)>,
  detours: List<Detour>,
) {
  set_time_limit(120s)
  var rng = random.new(seed), survey = Survey.new(1 + rng.below(32))
  for (mark, pick) in marks.first_items(4) { try_mark(edit survey, mark, pick) }
  feeds = survey.suspects(0)
  var wiring = List<Feed>()
  for _ in 0..=rng.below(20) { wiring.push(feeds[rng.below(feeds.size)]) }
  _ = follow(edit survey, wiring)
  at_first = trips_to_check(survey, wiring)

  for detour in detours.first_items(6) {
    var off = List<Breaker>()
    match detour {
      :same_round => {}
      :proposed_check => confirm(edit survey, propose_check(survey, outlets(wiring)) else return)
      :lone_check => {
        lone_breaker = rng.choice(survey.switchable()) else continue
        off = survey.panel.numbers_of([lone_breaker])
        confirm(edit survey, Round { off, is_check: true, lone_breaker })
      }
      :own_setting(is_check) => {
        for breaker in survey.switchable() {
          if rng.below(2) == 0 { off.push(breaker) }
        }

        confirm(edit survey, Round { off: survey.panel.numbers_of(off), is_check })
      }
    }

    share = rng.below(5)  // She gets to this many quarters of the outlets.
    for outlet, feed in wiring {
      if rng.below(4) < share and survey.latest_lamp(outlet) is none {
        survey.record(outlet, lamp_at(feed, survey.rounds[survey.rounds.size - 1].off))
      }
    }

    expect trips_to_check(survey, wiring) <= at_first
  }
}

// This is too rare for the test above to draw.
test "extra answers on the walk that maps the house don't add a trip either" {
  breakers: List<Breaker> = [4, 6, 3, 11, 21, 19, 18, 2, 8, 19]
  wiring = breakers.map(breaker => Feed.breaker(breaker))
  var survey = Survey.new(21)
  _ = finish(edit survey, wiring)
  expect trips_to_check(survey, wiring) == 2
  for outlet in [1, 2] {
    survey.record(outlet, lamp_at(wiring[outlet], survey.rounds[survey.rounds.size - 1].off))
  }

  expect trips_to_check(survey, wiring) <= 2
}
