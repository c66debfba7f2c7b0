import ./panel { Mark }
import ./samples { SmallBreaker, lamp_at }
import ./wording

test "every size of panel is mapped in the fewest rounds, and no walk has more stops than the last" {
  for breaker_count in 1..=99 {
    wiring = every_feed(breaker_count)
    var survey = Survey.new(breaker_count)
    walks = finish(edit survey, wiring)

    // One round fewer wouldn't have enough patterns of lit and dark to tell the feeds apart.
    expect 2.pow(walks.size - 1) < wiring.size
    expect walks.reversed().is_sorted()
  }
}

test "a house that uses only some of its panel takes no more rounds than that" (
  breaker_count: Breaker,
  picks: List<u8>,
) {
  feeds = every_feed(breaker_count)
  var survey = Survey.new(breaker_count)
  walks = finish(edit survey, picks.map(pick => feeds[pick % feeds.size]))
  expect 2.pow(walks.size) < 2 * feeds.size and walks.reversed().is_sorted()
}

test "twenty breakers take five rounds, the first of which is half of the panel" {
  var survey = Survey.new(20)
  expect finish(edit survey, every_feed(20)[2..]) == [20, 20, 20, 20, 10]
  expect survey.rounds[0].off == [1, 2, 3, 4, 5, 6, 7, 8, 9, 10]
}

test "breakers that no open outlet suspects are left on" {
  var survey = Survey.new(20)
  _ = finish(edit survey, [:breaker(17)])
  expect survey.rounds[1..].all(round => round.off.all(breaker => breaker > 10))
}

test "a house with no outlets has nothing to test" { expect propose(Survey.new(8), []) is none }

test "an outlet that's added late takes no more rounds than it would alone" {
  breaker_count = each(6, 14, 20, 30)
  wiring = every_feed(breaker_count)
  var survey = Survey.new(breaker_count)
  for _ in 0..each(1..4) {
    round = propose(survey, outlets(wiring)) else break
    survey.start_round(round)
    for outlet, feed in wiring { survey.record(outlet, lamp_at(feed, round.off)) }
  }

  expect 2.pow(finish(edit survey, wiring + wiring).size - 1) < wiring.size
}

type Few = Int where 1 <= it <= 12

test "it finishes the job after any rounds of the owner's own, with any outlets skipped" (
  breakers: List<Few>,
  rounds: List<(List<Few>, List<u8>)>,
) {
  wiring = breakers.map(breaker => Feed.breaker(breaker)) + [Feed.nothing, Feed.elsewhere]
  var survey = Survey.new(12)
  for (group, visits) in rounds {
    off: List<Breaker> = group.map(breaker => Breaker(breaker))
    survey.start_round(Round { off })
    for visit in visits {
      outlet = visit % wiring.size
      survey.record(outlet, lamp_at(wiring[outlet], off))
    }
  }

  _ = finish(edit survey, wiring)
}

test "twenty numbers with three pairs, two empty slots and one that stays on take four rounds" {
  var survey = Survey.new(20)
  for number in [1, 2, 5] { survey.toggle_mark(:tied, number) }
  for number in [19, 20] { survey.toggle_mark(:empty, number) }
  survey.toggle_mark(:stays_on, 6)
  breakers: List<Breaker> = [1, 2, 5, 6, 8, 9, 10, 11, 12, 13, 14, 15, 16, 17, 18]
  expect follow(edit survey, breakers.map(breaker => Feed.breaker(breaker))).size == 4
  for outlet, breaker in breakers {
    expect survey.verdict(outlet) == if breaker == 6 { :open } else { :assigned(breaker) }
  }

  expect wording.finding(survey, 3) == "Could be 6, which stays on."
}

test "a marked panel takes the same walks as a plain one of the breakers that can be switched" (
  size: Breaker,
  marks: List<(Mark, u8)>,
  picks: List<u8>,
) {
  var survey = Survey.new(size)
  for (mark, pick) in marks { try_mark(edit survey, mark, pick) }
  panel = copy survey.panel

  // On the plain panel, an outlet whose breaker stays on is one that never goes dark.
  var real: List<Feed> = [:nothing, :elsewhere], plain = copy real, lower_numbers = List<Breaker>()
  for number in 1..=size {
    if panel.empty.has(number) { continue }
    real.push(:breaker(number))
    lower = min(number, panel.other_half(number))
    if not panel.staying_on.has(number) { lower_numbers.push_unique(lower) }
    plain.push(if lower_numbers.find(lower) is some(at) { :breaker(at + 1) } else { :elsewhere })
  }

  chosen = if picks.is_empty() { outlets(real) } else { picks.map(pick => Size(pick % real.size)) }
  walks = follow(edit survey, chosen.map(at => real[at]))
  expect 2.pow(walks.size) < 2 * (lower_numbers.size + 2)
  if Breaker.of(lower_numbers.size) is some(count) {
    var plain_survey = Survey.new(count)
    expect walks == finish(edit plain_survey, chosen.map(at => plain[at]))
  }

  for outlet, at in chosen {
    if real[at] is :breaker(number) and panel.can_switch(number) {
      expect survey.verdict(outlet) == :assigned(min(number, panel.other_half(number)))
    } else {
      expect survey.verdict(outlet) is not :assigned(_)
    }
  }
}

// Each round has the numbers that it lists, and then the handles that went off if it split them.
test "however late the pairs are tied, true answers lead every outlet to its own breaker" (
  ties: List<SmallBreaker>,
  rounds: List<(List<SmallBreaker>, List<SmallBreaker>)>,
) {
  var real = Survey.new(7), survey = Survey.new(7)
  for number in ties {
    real.toggle_mark(:tied, number) catch _ {}
  }

  wiring = List
    .filled_by(7, index => Breaker(index + 1))
    .map(number => Feed.breaker(min(number, real.panel.other_half(number))))

  for (listed, fallen) in rounds {
    off: List<Breaker> = listed.map(number => Breaker(number))
    survey.start_round(Round { off })
    really_off = off.filter(number => off.has(real.panel.other_half(number)))
      + fallen
        .map(number => Breaker(number))
        .filter(number => off.has(number) != off.has(real.panel.other_half(number)))
    for outlet, feed in wiring { survey.record(outlet, lamp_at(feed, really_off)) }
  }

  for number, other in real.panel.partners {
    if number < other { survey.toggle_mark(:tied, number) }
  }

  _ = finish(edit survey, wiring)
}
