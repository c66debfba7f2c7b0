// Chooses the breakers to switch off in the next round, and the outlets worth visiting in it.
//
// There are two planners, one to map the house and one to double-check it, and this file has what
// they share. A poor choice would only cost time, since the survey's verdicts don't depend on how
// its rounds were chosen.
//
// Both plan for a plain panel of just the breakers that can be switched. A pair is one of those,
// and all that stay on count as one feed with `:elsewhere`, since no setting can tell them from it.
part check_planner, mapping_planner

import ./survey { Answer, Breaker, Feed, Lamp, OutletId, Round, Survey }

pub spec fn can_be_proposed(survey: Survey, round: Round) -> Bool {
  survey.has_breakers(round.off) and survey.panel.allows(round.off)
}

// Returns whether an answer at this outlet in this round would rule something out.
pub fn is_worth_visiting(survey: Survey, outlet: OutletId, round: Round) -> Bool {
  claim result == would_tell(survey, outlet, round)

  match survey.verdict(outlet) {
    :open => {
      suspects = survey.suspects(outlet)
      0 < dark_count(suspects, round.off) < suspects.size
    }
    :assigned(breaker) => {
      expected = Feed.breaker(breaker).lamp(round.off)
      round.is_check and survey.rivals(outlet).any(rival => rival.lamp(round.off) != expected)
    }
    :conflict => false
  }
}

// An open outlet could turn out either lit or dark. In a double-check, an assigned one would show
// something else if it were on a feed that's just one wrong answer away.
pub spec fn would_tell(survey: Survey, outlet: OutletId, round: Round) -> Bool {
  match survey.verdict(outlet) {
    :open => could_show(survey, outlet, round, :lit) and could_show(survey, outlet, round, :dark)
    :assigned(breaker) => round.is_check and any rival: Feed {
      survey.is_possible(rival)
        and survey.misses(outlet, rival) == 1
        and (rival.lamp(round.off) is :dark) != round.off.has(breaker)
    }
    :conflict => false
  }
}

spec fn could_show(survey: Survey, outlet: OutletId, round: Round, lamp: Lamp) -> Bool {
  any feed: Feed {
    survey.is_possible(feed) and survey.fits(outlet, feed) and feed.lamp(round.off) == lamp
  }
}

// **Testing doesn't end too soon.** Once nothing is proposed for an open outlet, or no double-check
// for an assigned one, no allowed setting could tell her more about it.
pub proof fn nothing_is_left_to_tell(survey: Survey, outlet: OutletId, round: Round) {
  require survey.panel.allows(round.off)
  require if survey.verdict(outlet) is :open {
    survey.is_blocked(outlet)
  } else {
    doubts_at(survey, outlet).is_empty()
  }

  claim not would_tell(survey, outlet, round)
}

// **No wasted visit.** Whichever answer she gives there, an open outlet loses a suspect, and an
// assigned one either loses a rival or is marked for a retest.
pub proof fn either_answer_tells(was: Survey, now: Survey, outlet: OutletId, lamp: Lamp) {
  require was.rounds.last() is some(round)
    and was.panel.allows(round.off)
    and would_tell(was, outlet, round)
  require now.breaker_count == was.breaker_count and identical(now.panel, was.panel)
  require now.rounds == was.rounds
  require now.answers_at(outlet)
    == was.answers_at(outlet) + [Answer { round: was.rounds.size - 1, lamp }]

  claim if was.verdict(outlet) is :open {
    any feed in was.suspects(outlet) { not now.suspects(outlet).has(feed) }
  } else {
    now.verdict(outlet) is :conflict
      or any feed in was.rivals(outlet) { not now.rivals(outlet).has(feed) }
  }

  spec off = was.rounds[was.rounds.size - 1].off
  prove every feed: Feed {
    now.misses(outlet, feed)
      == was.misses(outlet, feed) + if feed.lamp(off) == lamp { 0 } else { 1 }
  }

  // The round splits no pair, so the answer counts against a pair as against any other feed.
  prove every feed: Feed {
    if feed.lamp(off) != lamp { not now.fits(outlet, feed) }
  }

  prove every breaker: Breaker {
    now.explains(outlet, breaker)
      == (was.explains(outlet, breaker) and (lamp is :dark) == off.has(breaker))
  }
}

fn dark_count(suspects: [Feed], off: [Breaker]) -> Size {
  suspects.count(feed => feed.lamp(off) is :dark)
}

// Flips one of the choices at a time for as long as that lowers the cost, and returns the group in
// order.
fn improve(
  take start: List<Breaker>,
  choices: [Breaker],
  cost_of: fn([Breaker]) -> (Int, Int),
) -> List<Breaker> {
  claim every breaker in result { choices.has(breaker) or (old start).has(breaker) }

  var best = start.sorted(), lowest = cost_of(best)
  loop {
    before = lowest
    for breaker in choices {
      tried = flipped(best, breaker)
      tried_cost = cost_of(tried)
      if tried_cost < lowest { (best, lowest) = (tried, tried_cost) }
    }

    if lowest == before { return best }
  }
}

// Returns the group, in order, with this breaker switched the other way.
pub fn flipped(off: [Breaker], breaker: Breaker) -> List<Breaker> {
  claim every other: Breaker { result.has(other) == (off.has(other) != (other == breaker)) }

  if off.has(breaker) { return off.filter(other => other != breaker) }
  var more = copy off
  more.push(breaker)
  more.sorted()
}
