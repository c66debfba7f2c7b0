// Chooses the breakers to switch off in the next round, and the outlets worth visiting in it.
//
// An answer can at best halve an outlet's suspects, so the fewest trips come from a group that
// halves them at every outlet at once. A poor choice would only cost time, since the survey's
// verdicts don't depend on how its rounds were chosen.
//
// It plans for a plain panel of just the breakers that can be switched. A pair is one of those, and
// all that stay on count as one feed with `:elsewhere`, since no setting can tell them from it.
import ./survey { Answer, Breaker, Feed, Lamp, OutletId, Round, Survey }

// How many open outlets have each list of suspects.
type Unknowns = Map<List<Feed>, Int>

// An outlet's breaker, and a rival that would fit if one of its answers were wrong.
type Doubt = (Feed, Feed)

pub spec fn can_be_proposed(survey: Survey, round: Round) -> Bool {
  survey.has_breakers(round.off) and survey.panel.allows(round.off)
}

// Returns the next round for these outlets, or none if no allowed setting could tell her more.
pub fn propose(survey: Survey, outlets: [OutletId]) -> Round? {
  claim if result is some(round) { can_be_proposed(survey, round) }
  claim (result is none) == every outlet in outlets {
    survey.verdict(outlet) is not :open or survey.is_blocked(outlet)
  }

  var unknowns: Unknowns = Map()
  for outlet in outlets {
    invariant every suspects, _ in unknowns {
      every feed in suspects {
        if feed is :breaker(breaker) { survey.is_switchable(breaker) }
      }
    }

    if survey.verdict(outlet) is :open and not survey.is_blocked(outlet) {
      unknowns.increment(distinct_suspects(survey, outlet))
    }
  }

  if unknowns.is_empty() { return none }
  off = improve(first_halves(unknowns), survey.switchable(), group => cost(unknowns, group))
  Round { off: survey.panel.numbers_of(off) }
}

// Returns the outlet's suspects, with `:elsewhere` standing for all those that are always lit.
fn distinct_suspects(survey: Survey, outlet: OutletId) -> List<Feed> {
  claim every feed in result {
    if feed is :breaker(breaker) { survey.is_switchable(breaker) }
  }

  suspects = survey.suspects(outlet)
  var distinct = suspects.filter(feed => not survey.is_always_lit(feed))
  if distinct.size < suspects.size { distinct.push(:elsewhere) }
  distinct
}

// Returns a round that tells assigned breakers from their rivals, or none if no allowed one could.
//
// A plan that's made afresh can be longer than an earlier one, though there's less left to check.
// So the earlier plans are made again, and it follows whichever has the fewest rounds to go.
pub fn propose_check(survey: Survey, outlets: [OutletId]) -> Round? {
  claim if result is some(round) { can_be_proposed(survey, round) }
  claim (result is none) == every outlet in outlets { doubts_at(survey, outlet).is_empty() }

  doubts = doubts_in(survey, outlets)
  if doubts.is_empty() { return none }

  var best = plan_checks(survey, doubts)
  for earlier in since_mapping(survey, outlets) {
    invariant every round in best { can_be_proposed(survey, round) }

    if best.size == 1 { break }
    rest = still_needed(plan_checks(earlier, doubts_in(earlier, outlets)), doubts)
    if rest.size < best.size { best = rest }
  }

  best[0]
}

// Returns the survey as it stood before each of the latest rounds that changed no outlet's
// suspects, newest first. Last comes the moment when the last ordinary round had done its job,
// without any extra answers that she gave on that walk.
fn since_mapping(survey: Survey, outlets: [OutletId]) -> List<Survey> {
  claim every state in result {
    state.breaker_count == survey.breaker_count and identical(state.panel, survey.panel)
  }

  var states = List<Survey>(), later = copy survey
  while later.before_latest_round() is some(before) {
    var earlier = before
    narrowed = outlets.filter(outlet => earlier.suspects(outlet) != later.suspects(outlet))
    if narrowed.is_empty() {
      states.push(earlier)
      later = earlier
      continue
    }

    if later.rounds.last() is some(round) and not round.is_check {
      earlier.start_round(round)
      for outlet in narrowed {
        if later.latest_lamp(outlet) is some(lamp) { earlier.record(outlet, lamp) }
      }

      states.push(earlier)
    }

    break
  }

  states
}

// Returns the rounds that clear all of these doubts, if she finishes each and no answer was wrong.
//
// Halving leaves no answer to spare, so a wrong one leads to a wrong breaker and not to a
// contradiction. Rivals differ in one round, so most are told apart by switching off the breakers
// that have been off an odd number of times, as a parity bit would.
fn plan_checks(survey: Survey, doubts: Set<Doubt>) -> List<Round> {
  claim every round in result { can_be_proposed(survey, round) }

  choices = survey.switchable()
  var plan = List<Round>(), left = copy doubts, history = copy survey.rounds
  while not left.is_empty() {
    invariant every round in plan { can_be_proposed(survey, round) }

    parity = choices.filter(breaker => history.count(round => round.off.has(breaker)) % 2 == 1)

    // The second part of the cost leaves a breaker on if switching it off would add nothing.
    off = improve(parity, choices, group => {
      (left.count(doubt => not clears(group, doubt)), group.size)
    })

    next = Round { off: survey.panel.numbers_of(off), is_check: true }
    left.retain(doubt => not clears(next.off, doubt))
    if history.last() != next { history.push(next) }  // Otherwise she'd resume the last round.
    plan.push(next)
  }

  plan
}

// Returns the plan's rounds that it takes to clear these doubts, which are among its own.
fn still_needed(plan: [Round], doubts: Set<Doubt>) -> List<Round> {
  claim every round in result { plan.has(round) }

  var needed = List<Round>(), left = copy doubts
  for round in plan {
    if left.any(doubt => clears(round.off, doubt)) { needed.push(round) }
    left.retain(doubt => not clears(round.off, doubt))
  }

  if not left.is_empty() { panic("answers that change no suspects add no doubts") }
  needed
}

fn clears(off: [Breaker], doubt: Doubt) -> Bool { doubt.0.lamp(off) != doubt.1.lamp(off) }

fn doubts_in(survey: Survey, outlets: [OutletId]) -> Set<Doubt> {
  claim result.is_empty() == every outlet in outlets { doubts_at(survey, outlet).is_empty() }

  var doubts = Set<Doubt>()
  for index, outlet in outlets {
    invariant doubts.is_empty()
      == every done in outlets[..index] { doubts_at(survey, done).is_empty() }

    for doubt in doubts_at(survey, outlet) { doubts.add(doubt) }
  }

  doubts
}

// Pairs the outlet's breaker, if it has one, with each rival that an allowed setting can tell from
// it.
pub fn doubts_at(survey: Survey, outlet: OutletId) -> List<Doubt> {
  :assigned(breaker) = survey.verdict(outlet) else return []
  assigned = Feed.breaker(breaker)
  rivals = survey.rivals(outlet).filter(rival => {
    not (survey.is_always_lit(assigned) and survey.is_always_lit(rival))
  })

  rivals.map(rival => (assigned, rival))
}

// Returns whether an answer at this outlet in this round would rule something out.
pub fn is_worth_visiting(survey: Survey, outlet: OutletId, round: Round) -> Bool {
  claim result == would_tell(survey, outlet, round)

  match survey.verdict(outlet) {
    :open => {
      suspects = survey.suspects(outlet)
      0 < dark_count(suspects, round.off) < suspects.size
    }
    :assigned(breaker) => {
      expected = Feed.breaker(breaker).lamp(round.off)
      round.is_check and survey.rivals(outlet).any(rival => rival.lamp(round.off) != expected)
    }
    :conflict => false
  }
}

// An open outlet could turn out either lit or dark. In a double-check, an assigned one would show
// something else if it were on a feed that's just one wrong answer away.
pub spec fn would_tell(survey: Survey, outlet: OutletId, round: Round) -> Bool {
  match survey.verdict(outlet) {
    :open => could_show(survey, outlet, round, :lit) and could_show(survey, outlet, round, :dark)
    :assigned(breaker) => round.is_check and any rival: Feed {
      survey.is_possible(rival)
        and survey.misses(outlet, rival) == 1
        and (rival.lamp(round.off) is :dark) != round.off.has(breaker)
    }
    :conflict => false
  }
}

spec fn could_show(survey: Survey, outlet: OutletId, round: Round, lamp: Lamp) -> Bool {
  any feed: Feed {
    survey.is_possible(feed) and survey.fits(outlet, feed) and feed.lamp(round.off) == lamp
  }
}

// **Testing doesn't end too soon.** Once nothing is proposed for an open outlet, or no double-check
// for an assigned one, no allowed setting could tell her more about it.
pub proof fn nothing_is_left_to_tell(survey: Survey, outlet: OutletId, round: Round) {
  require survey.panel.allows(round.off)
  require if survey.verdict(outlet) is :open {
    survey.is_blocked(outlet)
  } else {
    doubts_at(survey, outlet).is_empty()
  }

  claim not would_tell(survey, outlet, round)
}

// **No wasted visit.** Whichever answer she gives there, an open outlet loses a suspect, and an
// assigned one either loses a rival or is marked for a retest.
pub proof fn either_answer_tells(was: Survey, now: Survey, outlet: OutletId, lamp: Lamp) {
  require was.rounds.last() is some(round)
    and was.panel.allows(round.off)
    and would_tell(was, outlet, round)
  require now.breaker_count == was.breaker_count and identical(now.panel, was.panel)
  require now.rounds == was.rounds
  require now.answers_at(outlet)
    == was.answers_at(outlet) + [Answer { round: was.rounds.size - 1, lamp }]

  claim if was.verdict(outlet) is :open {
    any feed in was.suspects(outlet) { not now.suspects(outlet).has(feed) }
  } else {
    now.verdict(outlet) is :conflict
      or any feed in was.rivals(outlet) { not now.rivals(outlet).has(feed) }
  }

  spec off = was.rounds[was.rounds.size - 1].off
  prove every feed: Feed {
    now.misses(outlet, feed)
      == was.misses(outlet, feed) + if feed.lamp(off) == lamp { 0 } else { 1 }
  }

  // The round splits no pair, so the answer counts against a pair as against any other feed.
  prove every feed: Feed {
    if feed.lamp(off) != lamp { not now.fits(outlet, feed) }
  }

  prove every breaker: Breaker {
    now.explains(outlet, breaker)
      == (was.explains(outlet, breaker) and (lamp is :dark) == off.has(breaker))
  }
}

fn dark_count(suspects: [Feed], off: [Breaker]) -> Size {
  suspects.count(feed => feed.lamp(off) is :dark)
}

// Switches off the lower half of each list, which gives runs of neighbors that are easy to find on
// the panel. When every outlet was visited in every round, no lists overlap and this is the best.
fn first_halves(unknowns: Unknowns) -> List<Breaker> {
  claim every breaker in result {
    any suspects, _ in unknowns { suspects.has(:breaker(breaker)) }
  }

  var off = List<Breaker>(), decided = Set<Breaker>()
  for suspects in unknowns.keys().sorted_by(suspects => suspects.size) {
    // A broken outlet is unlikely, so an odd suspect joins its half. The likelier half is then
    // the smaller, and leaves the walk sooner.
    wanted = if suspects.has(:nothing) { suspects.size.ceil_div(2) } else { suspects.size / 2 }
    for feed in suspects {
      :breaker(breaker) = feed else continue
      if not decided.has(breaker) and dark_count(suspects, off) < wanted { off.push(breaker) }
      decided.add(breaker)
    }
  }

  off
}

// Returns the rounds that the unluckiest outlet would still need, and then how uneven the splits
// are. A lower cost is better.
fn cost(unknowns: Unknowns, off: [Breaker]) -> (Int, Int) {
  var most_left = 1, unevenness = 0
  for suspects, outlet_count in unknowns {
    dark = dark_count(suspects, off)
    lit = suspects.size - dark
    most_left = max(most_left, max(dark, lit))
    unevenness += outlet_count * (dark - lit).pow(2)
  }

  (halvings(most_left), unevenness)
}

// Returns how many times the count has to be halved to leave one.
fn halvings(count: Int) -> Int {
  var times = 0, left = count
  while left > 1 { (times, left) = (times + 1, left.ceil_div(2)) }
  times
}

// Flips one of the choices at a time for as long as that lowers the cost, and returns the group in
// order.
fn improve(
  take start: List<Breaker>,
  choices: [Breaker],
  cost_of: fn([Breaker]) -> (Int, Int),
) -> List<Breaker> {
  claim every breaker in result { choices.has(breaker) or (old start).has(breaker) }

  var best = start.sorted(), lowest = cost_of(best)
  loop {
    before = lowest
    for breaker in choices {
      tried = flipped(best, breaker)
      tried_cost = cost_of(tried)
      if tried_cost < lowest { (best, lowest) = (tried, tried_cost) }
    }

    if lowest == before { return best }
  }
}

// Returns the group, in order, with this breaker switched the other way.
pub fn flipped(off: [Breaker], breaker: Breaker) -> List<Breaker> {
  claim every other: Breaker { result.has(other) == (off.has(other) != (other == breaker)) }

  if off.has(breaker) { return off.filter(other => other != breaker) }
  var more = copy off
  more.push(breaker)
  more.sorted()
}
