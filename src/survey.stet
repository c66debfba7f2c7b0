// The record of the tests, and what it says about each outlet. Nothing here knows about rooms or
// the screen, and a verdict is never stored, so it can't fall out of step with the answers.
import json { Json }
import ./house { Label }
import ./panel { Mark, Panel }

// Breakers are numbered from 1. A number has to fit in one cell of the plan, which is two columns.
pub type Breaker = Int where 1 <= it <= 99
pub type OutletId = Size
pub type Lamp = lit | dark

// What might be supplying an outlet. The last two are suspects as much as any breaker is, or a
// broken outlet would be blamed on whichever breaker happened to be off in every round.
pub type Feed =
  | breaker(Breaker)  // A pair goes by its lower number.
  | nothing           // It's dark whatever the panel does.
  | elsewhere         // It's lit whatever the panel does.

// The breakers in `off` are switched off together, and all the others are on. A check round
// revisits outlets that are already assigned, to catch a wrong answer. If it checks one breaker by
// itself, that's its `lone_breaker`, and its walk skips every outlet that isn't assigned to that.
pub data Round { off: List<Breaker>, is_check: Bool = false, lone_breaker: Breaker? = none }

// `round` is a position in the survey's rounds.
pub data Answer { round: Size, lamp: Lamp, is_set_aside: Bool = false }

pub type Verdict =
  | assigned(Breaker)
  | open      // It needs more tests.
  | conflict  // No breaker fits, so it needs a retest.

pub type Survey {
  pub readonly breaker_count: Breaker,
  pub readonly panel: Panel = Panel.new(),
  pub readonly rounds: List<Round> = [],
  pub readonly answers: Map<OutletId, List<Answer>> = Map(),
}
  claim @panel.suits(@breaker_count)
  claim every _, given in @answers {
    every answer in given { answer.round < @rounds.size }
  }
  claim every _, given in @answers {
    every i in 1..given.size { given[i - 1].round <= given[i].round }
  }
  // **Nothing is erased.** No method changes a round, or removes or rewrites an answer, and one
  // that was set aside never counts again.
  claim every method { @rounds.size >= (old @rounds).size }
  claim every method { @rounds[..(old @rounds).size] == old @rounds }
  claim every method {
    every outlet: OutletId { keeps((old self).answers_at(outlet), @answers_at(outlet)) }
  }
  // **Nothing is quietly dropped.** Only the owner's two commands make an answer stop counting.
  claim every method except [take_back, retest] {
    every outlet: OutletId {
      @answers_at(outlet).starts_with((old self).answers_at(outlet))
    }
  }
  // **Finished rounds stand.** Only a retest changes an answer from before the latest round.
  claim every method except [retest] {
    every outlet: OutletId {
      every i, answer in (old self).answers_at(outlet) {
        answer.round == (old @rounds).size - 1 or @answers_at(outlet).get(i) == answer
      }
    }
  }

pub Survey is Json

spec fn keeps(before: [Answer], after: [Answer]) -> Bool {
  before.size <= after.size and every i in 0..before.size {
    after[i] == before[i] or after[i] == Answer { ..before[i], is_set_aside: true }
  }
}

pub fn Survey.new(breaker_count: Breaker) -> Survey { Survey { breaker_count } }

// Returns every answer that was given at the outlet, oldest first, even those set aside.
pub fn Survey.answers_at(self, outlet: OutletId) -> [Answer] {
  if @answers.get(outlet) is some(given) { given[..] } else { [] }
}

pub fn Survey.set_breaker_count(edit self, count: Breaker) {
  @panel.check_size(count)
  @breaker_count = count
}

pub fn Survey.toggle_mark(edit self, mark: Mark, number: Breaker) {
  require number <= @breaker_count

  @panel.toggle(mark, number, @breaker_count)
}

pub fn Survey.set_label(edit self, number: Breaker, take label: Label) {
  require number <= @breaker_count

  @panel.set_label(number, label)
}

// Returns the breakers that may be switched off, in order.
pub fn Survey.switchable(self) -> List<Breaker> {
  claim every breaker: Breaker { result.has(breaker) == @is_switchable(breaker) }

  var found = List<Breaker>()
  for number in 1..@breaker_count + 1 {
    invariant every breaker: Breaker {
      found.has(breaker) == (breaker < number and @is_switchable(breaker))
    }

    if @panel.is_breaker(number) and @panel.can_switch(number) { found.push(number) }
  }

  found
}

pub spec fn Survey.is_switchable(self, breaker: Breaker) -> Bool {
  @is_possible(:breaker(breaker)) and not @panel.staying_on.has(breaker)
}

// No allowed setting can tell two such feeds apart.
pub fn Survey.is_always_lit(self, feed: Feed) -> Bool {
  match feed {
    :breaker(breaker) => @panel.staying_on.has(breaker)
    :nothing => false
    :elsewhere => true
  }
}

// Returns the round as it can be set now. Since it was chosen, the panel may have lost some of its
// numbers or gained marks.
pub fn Survey.on_panel(self, round: Round) -> Round {
  claim result.is_check == round.is_check and result.lone_breaker == round.lone_breaker
  claim @panel.allows(result.off)
  claim every number: Breaker {
    result.off.has(number)
      == (round.off.has(number)
        and number <= @breaker_count
        and not @panel.empty.has(number)
        and not @panel.staying_on.has(number)
        and if @panel.partners.get(number) is some(other) { round.off.has(other) })
  }

  off = round.off.filter(number => {
    number <= @breaker_count
      and @panel.can_switch(number)
      and round.off.has(@panel.other_half(number))
  })

  // The other half of a number that's kept is kept too.
  prove every number, other in @panel.partners {
    other <= @breaker_count and @panel.can_switch(other) == @panel.can_switch(number)
  } by {
    panel.other_half_is_on_panel(@panel, @breaker_count, number)
  }

  Round { ..round, off }
}

pub fn Survey.start_round(edit self, take round: Round) {
  claim @rounds == old @rounds + [old round]
  claim identical(@answers, old @answers)

  @rounds.push(round)
}

// Returns a copy without the latest round and its answers, or none if there are no rounds.
pub fn Survey.before_latest_round(self) -> Survey? {
  if @rounds.is_empty() { return none }
  latest = @rounds.size - 1
  var answers = Map<OutletId, List<Answer>>()
  for outlet, given in @answers {
    answers[outlet] = given.filter(answer => answer.round < latest)
  }

  Survey { ..self, rounds: copy @rounds[..latest], answers }
}

// Adds an answer to the latest round, whether or not it agrees with the earlier ones.
pub fn Survey.record(edit self, outlet: OutletId, lamp: Lamp) {
  require not @rounds.is_empty()

  claim @answers_at(outlet)
    == (old self).answers_at(outlet) + [Answer { round: @rounds.size - 1, lamp }]
  claim every other: OutletId {
    other == outlet or @answers_at(other) == (old self).answers_at(other)
  }

  answer = Answer { round: @rounds.size - 1, lamp }
  @answers.get_or_insert(outlet, []).push(answer)
}

// Sets aside the outlet's last answer that counts, but only if it was given in the latest round.
pub fn Survey.take_back(edit self, outlet: OutletId) {
  claim @has_taken_back(old self, outlet)
  claim every other: OutletId {
    other == outlet or @answers_at(other) == (old self).answers_at(other)
  }

  edit given = @answers.get(outlet) else return
  index = given.find_last_where(answer => not answer.is_set_aside) else return
  if given[index].round == @rounds.size - 1 { given[index].is_set_aside = true }
}

// **Only this round's last answer.** That one has been set aside, and no other has changed.
pub spec fn Survey.has_taken_back(self, was: Survey, outlet: OutletId) -> Bool {
  before = was.answers_at(outlet)
  @answers_at(outlet).size == before.size and every i, answer in before {
    if is_last_counted(before, i) and answer.round == was.rounds.size - 1 {
      @answers_at(outlet)[i] == Answer { ..answer, is_set_aside: true }
    } else {
      @answers_at(outlet)[i] == answer
    }
  }
}

spec fn is_last_counted(answers: [Answer], index: Int) -> Bool {
  0 <= index < answers.size
    and not answers[index].is_set_aside
    and every later in index + 1..answers.size { answers[later].is_set_aside }
}

// Sets aside all of the outlet's answers, since there's no telling which of them was wrong.
pub fn Survey.retest(edit self, outlet: OutletId) {
  claim every answer in @answers_at(outlet) { answer.is_set_aside }
  claim @answers_at(outlet).size == (old self).answers_at(outlet).size
  claim every other: OutletId {
    other == outlet or @answers_at(other) == (old self).answers_at(other)
  }

  edit given = @answers.get(outlet) else return
  for edit answer in given { answer.is_set_aside = true }
}

// Returns how many of the outlet's answers count.
pub fn Survey.counted(self, outlet: OutletId) -> Size {
  @answers_at(outlet).count(answer => not answer.is_set_aside)
}

// Returns the last answer that counts at this outlet, if it was given in the latest round.
pub fn Survey.latest_lamp(self, outlet: OutletId) -> Lamp? {
  claim every lamp: Lamp {
    (result == lamp) == any i, answer in @answers_at(outlet) {
      is_last_counted(@answers_at(outlet), i) and answer == Answer { round: @rounds.size - 1, lamp }
    }
  }

  answer = try @answers_at(outlet).last_where(answer => not answer.is_set_aside)
  if answer.round == @rounds.size - 1 { answer.lamp } else { none }
}

// Returns what the lamp would show at an outlet with this feed, if the setting splits no pair.
pub fn Feed.lamp(self, off: [Breaker]) -> Lamp {
  match self {
    :breaker(breaker) => if off.has(breaker) { :dark } else { :lit }
    :nothing => :dark
    :elsewhere => :lit
  }
}

pub fn Survey.fits(self, outlet: OutletId, feed: Feed) -> Bool {
  claim if feed is :breaker(breaker) and @is_possible(feed) { result == @explains(outlet, breaker) }

  partner = @partner_feed(feed)
  not @answers_at(outlet).any(answer => @rules_out(answer, feed, partner))
    and not @has_both_in_a_round(outlet)
}

// Returns the feed that's switched along with this one, which is itself unless it's half of a pair.
fn Survey.partner_feed(self, feed: Feed) -> Feed {
  if feed is :breaker(breaker) { :breaker(@panel.other_half(breaker)) } else { feed }
}

// A round from before a tie may list just one half as off. The pair may then have been off or on,
// so neither answer rules it out.
fn Survey.rules_out(self, answer: Answer, feed: Feed, partner: Feed) -> Bool {
  off = @rounds[answer.round].off
  not answer.is_set_aside and answer.lamp != feed.lamp(off) and answer.lamp != partner.lamp(off)
}

// Returns whether the lamp was both lit and dark there in one round, which not even a pair can fit.
fn Survey.has_both_in_a_round(self, outlet: OutletId) -> Bool {
  given = @answers_at(outlet)
  given.any(answer => {
    answer.lamp is :lit and not answer.is_set_aside and given.has(Answer { ..answer, lamp: :dark })
  })
}

// Returns the breakers that fit all the answers that count, in order.
pub fn Survey.candidates(self, outlet: OutletId) -> List<Breaker> {
  claim every breaker: Breaker { result.has(breaker) == @explains(outlet, breaker) }
  claim every i in 1..result.size { result[i - 1] < result[i] }

  var found = List<Breaker>()
  for number in 1..@breaker_count + 1 {
    invariant every breaker: Breaker {
      found.has(breaker) == (breaker < number and @explains(outlet, breaker))
    }

    if @fits(outlet, :breaker(number)) and @panel.is_breaker(number) { found.push(number) }
  }

  found
}

// Returns the candidates, and the other feeds that haven't been ruled out.
pub fn Survey.suspects(self, outlet: OutletId) -> List<Feed> {
  claim every feed: Feed {
    result.has(feed) == (@is_possible(feed) and @fits(outlet, feed))
  }

  others = [Feed.nothing, Feed.elsewhere].filter(feed => @fits(outlet, feed))
  @candidates(outlet).map(breaker => Feed.breaker(breaker)) + others
}

pub fn Survey.verdict(self, outlet: OutletId) -> Verdict {
  // **Exactly one.** It's assigned to a breaker just when that's the only one that fits, and the
  // lamp has been both lit and dark there.
  claim every breaker: Breaker {
    (result == :assigned(breaker))
      == (@is_only_explanation(outlet, breaker)
        and @has_seen(outlet, :lit)
        and @has_seen(outlet, :dark))
  }

  // **Contradictions show.** It's a conflict just when no breaker fits.
  claim (result is :conflict) == every breaker: Breaker { not @explains(outlet, breaker) }

  match @candidates(outlet) {
    [] => :conflict
    [only] if not @fits(outlet, :nothing) and not @fits(outlet, :elsewhere) => :assigned(only)
    else => :open
  }
}

// Returns whether the outlet is unsettled because of breakers that stay on.
pub fn Survey.is_blocked(self, outlet: OutletId) -> Bool {
  claim result
    == (@verdict(outlet) is :open and @has_seen(outlet, :lit) and every breaker: Breaker {
      if @explains(outlet, breaker) { @panel.staying_on.has(breaker) }
    })

  // The plan asks this of every outlet at every key, so the quick test comes first.
  @panel.staying_on.any(number => @fits(outlet, :breaker(number)))
    and @verdict(outlet) is :open
    and @suspects(outlet).all(feed => @is_always_lit(feed))
}

// Returns the feeds that would fit if just one of the outlet's answers were wrong.
pub fn Survey.rivals(self, outlet: OutletId) -> List<Feed> {
  claim every feed: Feed {
    result.has(feed) == (@is_possible(feed) and @misses(outlet, feed) == 1)
  }

  var feeds: List<Feed> = [:nothing, :elsewhere]
  for number in 1..@breaker_count + 1 {
    invariant every feed: Feed {
      feeds.has(feed) == (@is_possible(feed) and if feed is :breaker(breaker) { breaker < number })
    }

    if @panel.is_breaker(number) { feeds.push(:breaker(number)) }
  }

  feeds.filter(feed => @misses(outlet, feed) == 1)
}

// Returns how many of the outlet's answers rule this feed out.
pub fn Survey.misses(self, outlet: OutletId, feed: Feed) -> Size {
  partner = @partner_feed(feed)
  @answers_at(outlet).count(answer => @rules_out(answer, feed, partner))
}

pub fn Survey.is_double_checked(self, outlet: OutletId) -> Bool {
  @verdict(outlet) is :assigned(_) and @rivals(outlet).is_empty()
}

pub spec fn Survey.is_possible(self, feed: Feed) -> Bool {
  if feed is :breaker(breaker) { breaker <= @breaker_count and @panel.is_breaker(breaker) }
}

pub spec fn Survey.has_breakers(self, group: [Breaker]) -> Bool {
  every breaker in group { breaker <= @breaker_count }
}

// The panel has this breaker, and all the answers that count fit it. In each round they agree, and
// the lamp was dark only if one of its numbers was off, and lit only if one of them was on.
pub spec fn Survey.explains(self, outlet: OutletId, breaker: Breaker) -> Bool {
  @is_possible(:breaker(breaker))
    and @is_consistent(outlet)
    and every answer in @answers_at(outlet) {
      answer.is_set_aside
        or (answer.lamp is :dark) == @rounds[answer.round].off.has(breaker)
        or (answer.lamp is :dark) == @rounds[answer.round].off.has(@panel.other_half(breaker))
    }
}

spec fn Survey.is_consistent(self, outlet: OutletId) -> Bool {
  every one in @answers_at(outlet) {
    every other in @answers_at(outlet) {
      one.is_set_aside or other.is_set_aside or one.round != other.round or one.lamp == other.lamp
    }
  }
}

spec fn Survey.is_only_explanation(self, outlet: OutletId, breaker: Breaker) -> Bool {
  every other: Breaker { @explains(outlet, other) == (other == breaker) }
}

spec fn Survey.has_seen(self, outlet: OutletId, lamp: Lamp) -> Bool {
  any answer in @answers_at(outlet) { not answer.is_set_aside and answer.lamp == lamp }
}

// The handle at this number was really off in just the rounds in `was_off`. A pair's halves move
// together, so if a round lists just one of them, the handle may have stood either way.
spec fn Survey.could_have_stood(self, number: Breaker, was_off: Set<Size>) -> Bool {
  every index, round in @rounds {
    if round.off.has(number) == round.off.has(@panel.other_half(number)) {
      was_off.has(index) == round.off.has(number)
    }
  }
}

// The answer counts, but isn't what the lamp showed on a breaker that was off in just these rounds.
spec fn is_slip(answer: Answer, was_off: Set<Size>) -> Bool {
  not answer.is_set_aside and (answer.lamp is :dark) != was_off.has(answer.round)
}

// **No false label.** If the owner reports what she sees at an outlet that's really on `actual`,
// which may be either half of a pair, it's never given another breaker or sent for a retest.
pub proof fn true_answers_never_mislead(
  survey: Survey,
  outlet: OutletId,
  actual: Breaker,
  was_off: Set<Size>,
) {
  require actual <= survey.breaker_count and not survey.panel.empty.has(actual)
  require survey.could_have_stood(actual, was_off)
  require every answer in survey.answers_at(outlet) { not is_slip(answer, was_off) }

  spec breaker = min(actual, survey.panel.other_half(actual))
  claim survey.verdict(outlet) == :open or survey.verdict(outlet) == :assigned(breaker)
}

// **One slip can't hide.** A double-checked outlet has the right breaker, even if she got one of
// her answers there wrong.
pub proof fn one_slip_never_misleads(
  survey: Survey,
  outlet: OutletId,
  actual: Breaker,
  was_off: Set<Size>,
) {
  require actual <= survey.breaker_count and not survey.panel.empty.has(actual)
  require survey.could_have_stood(actual, was_off)
  require survey.is_double_checked(outlet)
  require survey.answers_at(outlet).count(answer => is_slip(answer, was_off)) <= 1

  spec breaker = min(actual, survey.panel.other_half(actual))
  claim survey.verdict(outlet) == :assigned(breaker)

  // Her breaker is at most one slip away, and isn't a rival, so it fits.
  prove survey.is_possible(:breaker(breaker))
  prove survey.misses(outlet, :breaker(breaker)) <= 1
  prove survey.misses(outlet, :breaker(breaker)) == 0
  prove survey.explains(outlet, breaker)
}

// An outlet gets neither a breaker nor a retest before it has been tested.
pub proof fn untested_is_open(survey: Survey, outlet: OutletId) {
  require survey.answers_at(outlet).is_empty()
  claim survey.verdict(outlet) == :open

  // With no answers, any breaker fits, and the panel has one.
  prove every number in 1..survey.breaker_count + 1 {
    survey.panel.empty.has(number)
      or survey.explains(outlet, min(number, survey.panel.other_half(number)))
  }
}

// **Each outlet stands alone.** What's known about it doesn't depend on the answers at any other,
// or on the labels, or on which breakers stay on.
pub proof fn outlets_are_independent(one: Survey, other: Survey, outlet: OutletId) {
  require one.breaker_count == other.breaker_count and one.rounds == other.rounds
  require one.panel.empty == other.panel.empty and one.panel.partners == other.panel.partners
  require one.answers_at(outlet) == other.answers_at(outlet)

  claim one.verdict(outlet) == other.verdict(outlet)
  claim one.latest_lamp(outlet) == other.latest_lamp(outlet)
  claim every feed: Feed { one.fits(outlet, feed) == other.fits(outlet, feed) }
  claim every feed: Feed { one.misses(outlet, feed) == other.misses(outlet, feed) }

  prove every breaker: Breaker {
    one.explains(outlet, breaker) == other.explains(outlet, breaker)
  }
}
