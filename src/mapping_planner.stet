// Plans the ordinary rounds, which find each outlet's breaker.
//
// An answer can at best halve an outlet's suspects, so the fewest trips come from a group that
// halves them at every outlet at once.
part of planner

// How many open outlets have each list of suspects.
type Unknowns = Map<List<Feed>, Int>

// Returns the next round for these outlets, or none if no allowed setting could tell her more.
pub fn propose(survey: Survey, outlets: [OutletId]) -> Round? {
  claim if result is some(round) { can_be_proposed(survey, round) }
  claim (result is none) == every outlet in outlets {
    survey.verdict(outlet) is not :open or survey.is_blocked(outlet)
  }

  var unknowns: Unknowns = Map()
  for outlet in outlets {
    invariant every suspects, _ in unknowns {
      every feed in suspects {
        if feed is :breaker(breaker) { survey.is_switchable(breaker) }
      }
    }

    if survey.verdict(outlet) is :open and not survey.is_blocked(outlet) {
      unknowns.increment(distinct_suspects(survey, outlet))
    }
  }

  if unknowns.is_empty() { return none }
  off = improve(first_halves(unknowns), survey.switchable(), group => cost(unknowns, group))
  Round { off: survey.panel.numbers_of(off) }
}

// Returns the outlet's suspects, with `:elsewhere` standing for all those that are always lit.
fn distinct_suspects(survey: Survey, outlet: OutletId) -> List<Feed> {
  claim every feed in result {
    if feed is :breaker(breaker) { survey.is_switchable(breaker) }
  }

  suspects = survey.suspects(outlet)
  var distinct = suspects.filter(feed => not survey.is_always_lit(feed))
  if distinct.size < suspects.size { distinct.push(:elsewhere) }
  distinct
}

// Switches off the lower half of each list, which gives runs of neighbors that are easy to find on
// the panel. When every outlet was visited in every round, no lists overlap and this is the best.
fn first_halves(unknowns: Unknowns) -> List<Breaker> {
  claim every breaker in result {
    any suspects, _ in unknowns { suspects.has(:breaker(breaker)) }
  }

  var off = List<Breaker>(), decided = Set<Breaker>()
  for suspects in unknowns.keys().sorted_by(suspects => suspects.size) {
    // A broken outlet is unlikely, so an odd suspect joins its half. The likelier half is then
    // the smaller, and leaves the walk sooner.
    wanted = if suspects.has(:nothing) { suspects.size.ceil_div(2) } else { suspects.size / 2 }
    for feed in suspects {
      :breaker(breaker) = feed else continue
      if not decided.has(breaker) and dark_count(suspects, off) < wanted { off.push(breaker) }
      decided.add(breaker)
    }
  }

  off
}

// Returns the rounds that the unluckiest outlet would still need, and then how uneven the splits
// are. A lower cost is better.
fn cost(unknowns: Unknowns, off: [Breaker]) -> (Int, Int) {
  var most_left = 1, unevenness = 0
  for suspects, outlet_count in unknowns {
    dark = dark_count(suspects, off)
    lit = suspects.size - dark
    most_left = max(most_left, max(dark, lit))
    unevenness += outlet_count * (dark - lit).pow(2)
  }

  (halvings(most_left), unevenness)
}

// Returns how many times the count has to be halved to leave one.
fn halvings(count: Int) -> Int {
  var times = 0, left = count
  while left > 1 { (times, left) = (times + 1, left.ceil_div(2)) }
  times
}
