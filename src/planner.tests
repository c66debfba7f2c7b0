// The helpers for both planners' tests, and a test of the two together.
import random
import ./panel { Mark }
import ./reading { can_be_set }
import ./samples { SmallBreaker, lamp_at }
import ./survey { Verdict }

fn right_verdict(feed: Feed) -> Verdict {
  if feed is :breaker(breaker) { :assigned(breaker) } else { :conflict }
}

fn every_feed(breaker_count: Breaker) -> List<Feed> {
  var feeds: List<Feed> = [:nothing, :elsewhere]
  for breaker in 1..=breaker_count { feeds.push(:breaker(breaker)) }
  feeds
}

fn outlets(wiring: [Feed]) -> List<OutletId> { List.filled_by(wiring.size, outlet => Size(outlet)) }

// Follows the planner to the end, and returns the number of stops on each walk.
fn follow(edit survey: Survey, wiring: [Feed]) -> List<Int> {
  var walks = List<Int>()
  while propose(survey, outlets(wiring)) is some(round) {
    expect can_be_set(survey.panel, round.off)
    survey.start_round(round)
    stops = outlets(wiring).filter(outlet => is_worth_visiting(survey, outlet, round))
    expect not stops.is_empty()
    for outlet in stops {
      before = survey.suspects(outlet).size
      survey.record(outlet, lamp_at(wiring[outlet], round.off))
      expect survey.suspects(outlet).size < before and not is_worth_visiting(survey, outlet, round)
    }

    walks.push(stops.size)
  }

  walks
}

// The same, where every outlet can be settled.
fn finish(edit survey: Survey, wiring: [Feed]) -> List<Int> {
  walks = follow(edit survey, wiring)
  for outlet, feed in wiring { expect survey.verdict(outlet) == right_verdict(feed) }
  walks
}

// Makes the mark, unless it's refused.
fn try_mark(edit survey: Survey, mark: Mark, pick: Int) {
  survey.toggle_mark(mark, 1 + pick % survey.breaker_count) catch _ {}
}

// Returns every setting that she could make.
fn every_setting(survey: Survey) -> List<List<Breaker>> {
  var settings: List<List<Breaker>> = [[]]
  for number in 1..=survey.breaker_count {
    settings.append(settings.map(off => flipped(off, number)))
  }

  settings.filter(off => can_be_set(survey.panel, off))
}

test "whatever was answered before the marks, testing ends just when no setting could tell more" (
  rounds: List<(List<SmallBreaker>, [Lamp?; 3])>,
  marks: List<(Mark, u8)>,
  later_answers: u64,
) {
  var survey = Survey.new(7), all: List<OutletId> = [0, 1, 2]
  for (group, answers) in rounds.first_items(4) {
    survey.start_round(Round { off: group.map(number => Breaker(number)) })
    for outlet, answer in answers {
      if answer is some(lamp) { survey.record(outlet, lamp) }
    }
  }

  for (mark, pick) in marks { try_mark(edit survey, mark, pick) }

  // Her answers from here on are arbitrary, so they may be wrong.
  var rng = random.new(later_answers)
  for is_check in [false, true] {
    var count = 0
    while (if is_check { propose_check(survey, all) } else { propose(survey, all) })
        is some(round) {
      count += 1
      stops = all.filter(outlet => is_worth_visiting(survey, outlet, round))
      expect can_be_set(survey.panel, round.off) and not stops.is_empty() and count <= 3 * 9
      survey.start_round(round)
      for outlet in stops {
        survey.record(outlet, if rng.below(2) == 0 { :lit } else { :dark })
      }
    }

    for off in every_setting(survey) {
      expect not all.any(outlet => is_worth_visiting(survey, outlet, Round { off, is_check }))
    }
  }
}
