// Everything that's known about one house.
import json { Json }
import ./panel { Mark }
import ./house { Floor, House, Label, Outline, Refusal, Spot, Thing }
import ./survey { Breaker, Lamp, OutletId, Round, Survey, Verdict }

// A file is tested against these claims as it's read.
pub type Project { pub readonly sketch: House, pub readonly survey: Survey }
  // **No answer waits for an outlet.** One that's sketched later would be mapped without a test.
  claim every outlet, _ in @survey.answers { outlet < @sketch.next_outlet }
  // **No answer is hidden.** If it counts, its outlet is on the plan.
  claim every outlet, given in @survey.answers {
    @sketch.outlets.has(outlet) or every answer in given { answer.is_set_aside }
  }

pub Project is Json { is_saved = true }

// The owner is asked for the real number of breakers when she places the panel.
pub fn Project.new() -> Project { Project.untested(House.new(), 1) }

pub fn Project.untested(take sketch: House, breaker_count: Breaker) -> Project {
  Project { sketch, survey: Survey.new(breaker_count) }
}

pub type SketchChange =
  | add_room(name: Text, outline: Outline)
  | add_door(Spot)
  | add_stairs(foot: Spot)
  | place_panel(Spot)
  | add_outlet(Spot)
  | move_outlet(id: OutletId, to: Spot)
  | rename(spot: Spot, typed: Text)
  | remove(Thing)

pub fn Project.change_sketch(edit self, change: SketchChange) {
  // **A new outlet is untested.**
  claim every outlet, _ in @sketch.outlets {
    (old @sketch).outlets.has(outlet)
      or (@survey.answers_at(outlet).is_empty() and @survey.verdict(outlet) == :open)
  }

  // An outlet can be erased just when none of its answers count.
  claim if change is :remove(:outlet(id)) {
    succeeds == ((old @survey).counted(id) == 0) and if succeeds { not @sketch.outlets.has(id) }
  }

  match change {
    :add_room(name, outline) => @sketch.add_room(name, outline)
    :add_door(spot) => @sketch.add_door(spot)
    :add_stairs(foot) => @sketch.add_stairs(foot)
    :place_panel(spot) => @sketch.place_panel(spot)
    :add_outlet(spot) => {
      // The id is fresh, so it has no answers, and an outlet with none is open.
      proof survey.untested_is_open(@survey, @sketch.next_outlet)
      @sketch.add_outlet(spot)
    }
    :move_outlet(id, to) => @sketch.move_outlet(id, to)
    :rename(spot, typed) => @sketch.rename(spot, typed)
    :remove(:outlet(id)) if @survey.counted(id) > 0 => fail Refusal.has_answers
    :remove(thing) => @sketch.remove(thing)
  }
}

pub fn Project.set_breaker_count(edit self, count: Breaker) { @survey.set_breaker_count(count) }

pub fn Project.toggle_mark(edit self, mark: Mark, number: Breaker) {
  @survey.toggle_mark(mark, number)
}

pub fn Project.set_label(edit self, number: Breaker, take label: Label) {
  @survey.set_label(number, label)
}

pub fn Project.start_round(edit self, take round: Round) { @survey.start_round(round) }

pub fn Project.record(edit self, outlet: OutletId, lamp: Lamp) {
  require @sketch.outlets.has(outlet)

  @survey.record(outlet, lamp)
}

pub fn Project.take_back(edit self, outlet: OutletId) { @survey.take_back(outlet) }

pub fn Project.retest(edit self, outlet: OutletId) { @survey.retest(outlet) }

// Returns the outlets with this verdict.
pub fn Project.outlets_that_are(self, verdict: Verdict) -> List<OutletId> {
  claim every outlet: OutletId { result.has(outlet) == @has_outlet_that_is(outlet, verdict) }
  claim result.all_distinct(outlet => outlet)

  @sketch.outlets.keys().filter(outlet => @survey.verdict(outlet) == verdict)
}

spec fn Project.has_outlet_that_is(self, outlet: OutletId, verdict: Verdict) -> Bool {
  @sketch.outlets.has(outlet) and @survey.verdict(outlet) == verdict
}

// Returns the outlets that are unsettled because of breakers that stay on.
pub fn Project.blocked_outlets(self) -> List<OutletId> {
  claim every outlet: OutletId {
    result.has(outlet) == (@sketch.outlets.has(outlet) and @survey.is_blocked(outlet))
  }

  claim result.all_distinct(outlet => outlet)

  @sketch.outlets.keys().filter(outlet => @survey.is_blocked(outlet))
}

pub fn Project.assigned_count(self) -> Size {
  @sketch.outlets.count((outlet, _) => @survey.verdict(outlet) is :assigned(_))
}

pub fn Project.double_checked_count(self) -> Size {
  @sketch.outlets.count((outlet, _) => @survey.is_double_checked(outlet))
}

pub data Circuit { breaker: Breaker, outlets: List<OutletId> }

// Returns each of the panel's numbers in order, with the outlets that are assigned to it. An empty
// slot has none, and a pair's are all at its lower number.
pub fn Project.circuits(self) -> List<Circuit> {
  claim result.size == @survey.breaker_count
  claim every index, circuit in result { circuit.breaker == index + 1 }

  // **Listed just where it's assigned.**
  claim every circuit in result {
    every outlet: OutletId {
      circuit.outlets.has(outlet) == @has_outlet_that_is(outlet, :assigned(circuit.breaker))
    }
  }

  // **No false listing.** An outlet is never under a breaker that one of its answers rules out.
  claim every circuit in result {
    every outlet in circuit.outlets { @survey.explains(outlet, circuit.breaker) }
  }

  var circuits =
    List.filled_by(@survey.breaker_count, index => Circuit { breaker: index + 1, outlets: [] })
  for outlet, _ in @sketch.outlets {
    invariant every circuit in circuits {
      every other: OutletId {
        circuit.outlets.has(other)
          == (not _rest.has(other) and @has_outlet_that_is(other, :assigned(circuit.breaker)))
      }
    }

    if @survey.verdict(outlet) is :assigned(breaker) { circuits[breaker - 1].outlets.push(outlet) }
  }

  circuits
}

// Returns the circuits that reach this floor, with just the outlets that are on it.
pub fn Project.circuits_on(self, floor: Floor) -> List<Circuit> {
  claim every circuit in result {
    not circuit.outlets.is_empty() and every outlet in circuit.outlets {
      @has_outlet_that_is(outlet, :assigned(circuit.breaker))
        and @sketch.outlets[outlet].at.floor == floor
    }
  }

  claim every id, outlet in @sketch.outlets {
    if outlet.at.floor == floor and @survey.verdict(id) is :assigned(breaker) {
      any circuit in result { circuit.breaker == breaker and circuit.outlets.has(id) }
    }
  }

  var reaching = List<Circuit>()
  for index, circuit in @circuits() {
    invariant every id, outlet in @sketch.outlets {
      if outlet.at.floor == floor
          and @survey.verdict(id) is :assigned(breaker)
          and breaker <= index {
        any done in reaching { done.breaker == breaker and done.outlets.has(id) }
      }
    }

    outlets = circuit.outlets.filter(id => @sketch.outlets[id].at.floor == floor)
    if not outlets.is_empty() { reaching.push(Circuit { breaker: circuit.breaker, outlets }) }
  }

  reaching
}

// What the directory's card has beside a breaker: its circuit, and the outlets that may yet join
// it.
pub data CardEntry { circuit: Circuit, unsettled: List<OutletId> }

pub fn CardEntry.is_unused(self) -> Bool { @circuit.outlets.is_empty() and @unsettled.is_empty() }

pub fn Project.card_entries(self) -> List<CardEntry> {
  claim result.map(entry => entry.circuit) == @circuits()
  claim every entry in result {
    every outlet: OutletId {
      entry.unsettled.has(outlet)
        == (@has_outlet_that_is(outlet, :open) and @survey.explains(outlet, entry.circuit.breaker))
    }
  }

  claim every entry in result { entry.unsettled.all_distinct(outlet => outlet) }

  // **No breaker is taken for unused too soon,** but only once every outlet has ruled it out.
  claim every entry in result {
    entry.is_unused()
      == every outlet, _ in @sketch.outlets { not @survey.explains(outlet, entry.circuit.breaker) }
  } by {
    prove if entry.circuit.outlets.first() is some(outlet) {
      entry.circuit.outlets.has(outlet)
        and @sketch.outlets.has(outlet)
        and @survey.explains(outlet, entry.circuit.breaker)
    }

    prove if entry.unsettled.first() is some(outlet) {
      entry.unsettled.has(outlet)
        and @sketch.outlets.has(outlet)
        and @survey.explains(outlet, entry.circuit.breaker)
    }
  }

  unsettled = @outlets_that_are(:open)
  @circuits().map(circuit => CardEntry {
    circuit,
    unsettled: unsettled.filter(outlet => {
      @survey.panel.is_breaker(circuit.breaker) and @survey.fits(outlet, :breaker(circuit.breaker))
    }),
  })
}
