import ./survey { Verdict }

// The real house, which doesn't use the survey's own idea of what a lamp shows.
fn lamp_at(feed: Feed, off: [Breaker]) -> Lamp {
  if feed is :nothing or off.any(breaker => feed == :breaker(breaker)) { :dark } else { :lit }
}

fn right_verdict(feed: Feed) -> Verdict {
  if feed is :breaker(breaker) { :assigned(breaker) } else { :conflict }
}

fn every_feed(breaker_count: Breaker) -> List<Feed> {
  var feeds: List<Feed> = [:nothing, :elsewhere]
  for breaker in 1..=breaker_count { feeds.push(:breaker(breaker)) }
  feeds
}

fn outlets(wiring: [Feed]) -> List<OutletId> { List.filled_by(wiring.size, outlet => Size(outlet)) }

// Follows the planner to the end, and returns the number of stops on each walk.
fn finish(edit survey: Survey, wiring: [Feed]) -> List<Int> {
  var walks = List<Int>()
  while propose(survey, outlets(wiring)) is some(round) {
    survey.start_round(round)
    stops = outlets(wiring).filter(outlet => is_worth_visiting(survey, outlet, round))
    expect not stops.is_empty()
    for outlet in stops {
      before = survey.suspects(outlet).size
      survey.record(outlet, lamp_at(wiring[outlet], round.off))
      expect survey.suspects(outlet).size < before and not is_worth_visiting(survey, outlet, round)
    }

    walks.push(stops.size)
  }

  for outlet, feed in wiring { expect survey.verdict(outlet) == right_verdict(feed) }
  walks
}

test "every size of panel is mapped in the fewest rounds, and no walk has more stops than the last" {
  for breaker_count in 1..=99 {
    wiring = every_feed(breaker_count)
    var survey = Survey.new(breaker_count)
    walks = finish(edit survey, wiring)

    // One round fewer wouldn't have enough patterns of lit and dark to tell the feeds apart.
    expect 2.pow(walks.size - 1) < wiring.size
    expect walks.reversed().is_sorted()
  }
}

test "a house that uses only some of its panel takes no more rounds than that" (
  breaker_count: Breaker,
  picks: List<u8>,
) {
  feeds = every_feed(breaker_count)
  var survey = Survey.new(breaker_count)
  walks = finish(edit survey, picks.map(pick => feeds[pick % feeds.size]))
  expect 2.pow(walks.size) < 2 * feeds.size and walks.reversed().is_sorted()
}

test "twenty breakers take five rounds, the first of which is half of the panel" {
  var survey = Survey.new(20)
  expect finish(edit survey, every_feed(20)[2..]) == [20, 20, 20, 20, 10]
  expect survey.rounds[0].off == [1, 2, 3, 4, 5, 6, 7, 8, 9, 10]
}

test "breakers that no open outlet suspects are left on" {
  var survey = Survey.new(20)
  _ = finish(edit survey, [:breaker(17)])
  expect survey.rounds[1..].all(round => round.off.all(breaker => breaker > 10))
}

test "a house with no outlets has nothing to test" { expect propose(Survey.new(8), []) is none }

test "an outlet that's added late takes no more rounds than it would alone" {
  breaker_count = each(6, 14, 20, 30)
  wiring = every_feed(breaker_count)
  var survey = Survey.new(breaker_count)
  for _ in 0..each(1..4) {
    round = propose(survey, outlets(wiring)) else break
    survey.start_round(round)
    for outlet, feed in wiring { survey.record(outlet, lamp_at(feed, round.off)) }
  }

  expect 2.pow(finish(edit survey, wiring + wiring).size - 1) < wiring.size
}

type Few = Int where 1 <= it <= 12

test "it finishes the job after any rounds of the owner's own, with any outlets skipped" (
  breakers: List<Few>,
  rounds: List<(List<Few>, List<u8>)>,
) {
  wiring = breakers.map(breaker => Feed.breaker(breaker)) + [Feed.nothing, Feed.elsewhere]
  var survey = Survey.new(12)
  for (group, visits) in rounds {
    off: List<Breaker> = group.map(breaker => Breaker(breaker))
    survey.start_round(Round { off })
    for visit in visits {
      outlet = visit % wiring.size
      survey.record(outlet, lamp_at(wiring[outlet], off))
    }
  }

  _ = finish(edit survey, wiring)
}

// Follows the check rounds to the end, and returns how many there were.
fn check(edit survey: Survey, wiring: [Feed]) -> Int {
  var count = 0
  while propose_check(survey, outlets(wiring)) is some(round) {
    survey.start_round(round)
    stops = outlets(wiring).filter(outlet => is_worth_visiting(survey, outlet, round))
    expect not stops.is_empty()
    for outlet in stops { survey.record(outlet, lamp_at(wiring[outlet], round.off)) }
    count += 1
  }

  count
}

test "any panel is double-checked in three more rounds at most" {
  for breaker_count in 1..=99 {
    wiring = every_feed(breaker_count)[2..]
    var survey = Survey.new(breaker_count)
    _ = finish(edit survey, wiring)
    expect check(edit survey, wiring) <= 3
    expect outlets(wiring).all(outlet => survey.is_double_checked(outlet))
  }
}

test "a wrong answer in any round becomes a conflict at its outlet, and nowhere else" {
  wiring = every_feed(20)
  (slipped_outlet, slipped_round) = (each(2..22), each(0..4))
  var survey = Survey.new(20)
  while propose(survey, outlets(wiring)) is some(round) {
    survey.start_round(round)
    for outlet, feed in wiring {
      if not is_worth_visiting(survey, outlet, round) { continue }
      is_slip = outlet == slipped_outlet and survey.rounds.size - 1 == slipped_round
      is_dark = (lamp_at(feed, round.off) is :dark) != is_slip
      survey.record(outlet, if is_dark { :dark } else { :lit })
    }
  }

  _ = check(edit survey, wiring)
  for outlet, feed in wiring {
    expect survey.verdict(outlet)
      == if outlet == slipped_outlet { :conflict } else { right_verdict(feed) }
  }
}
