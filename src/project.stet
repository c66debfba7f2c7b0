// Everything that's known about one house.
import json { Json }
import ./house { Floor, House }
import ./survey { Breaker, OutletId, Survey, Verdict }

pub data Project { sketch: House, survey: Survey }

pub Project is Json { is_saved = true }

// The owner is asked for the real number of breakers when she places the panel.
pub fn Project.new() -> Project { Project { sketch: House.new(), survey: Survey.new(1) } }

// Returns the outlets with this verdict.
pub fn Project.outlets_that_are(self, verdict: Verdict) -> List<OutletId> {
  claim every outlet: OutletId { result.has(outlet) == @has_outlet_that_is(outlet, verdict) }

  @sketch.outlets.keys().filter(outlet => @survey.verdict(outlet) == verdict)
}

spec fn Project.has_outlet_that_is(self, outlet: OutletId, verdict: Verdict) -> Bool {
  @sketch.outlets.has(outlet) and @survey.verdict(outlet) == verdict
}

pub fn Project.assigned_count(self) -> Size {
  @sketch.outlets.count((outlet, _) => @survey.verdict(outlet) is :assigned(_))
}

pub fn Project.double_checked_count(self) -> Size {
  @sketch.outlets.count((outlet, _) => @survey.is_double_checked(outlet))
}

pub data Circuit { breaker: Breaker, outlets: List<OutletId> }

// Returns each of the panel's breakers in order, with the outlets that are assigned to it.
pub fn Project.circuits(self) -> List<Circuit> {
  claim result.size == @survey.breaker_count
  claim every index, circuit in result { circuit.breaker == index + 1 }

  // **Listed just where it's assigned.**
  claim every circuit in result {
    every outlet: OutletId {
      circuit.outlets.has(outlet) == @has_outlet_that_is(outlet, :assigned(circuit.breaker))
    }
  }

  // **No false listing.** An outlet is never under a breaker that one of its answers rules out.
  claim every circuit in result {
    every outlet in circuit.outlets { @survey.explains(outlet, circuit.breaker) }
  }

  var circuits =
    List.filled_by(@survey.breaker_count, index => Circuit { breaker: index + 1, outlets: [] })
  for outlet, _ in @sketch.outlets {
    invariant every circuit in circuits {
      every other: OutletId {
        circuit.outlets.has(other)
          == (not _rest.has(other) and @has_outlet_that_is(other, :assigned(circuit.breaker)))
      }
    }

    if @survey.verdict(outlet) is :assigned(breaker) { circuits[breaker - 1].outlets.push(outlet) }
  }

  circuits
}

// Returns the circuits that reach this floor, with just the outlets that are on it.
pub fn Project.circuits_on(self, floor: Floor) -> List<Circuit> {
  claim every circuit in result {
    not circuit.outlets.is_empty() and every outlet in circuit.outlets {
      @has_outlet_that_is(outlet, :assigned(circuit.breaker))
        and @sketch.outlets[outlet].at.floor == floor
    }
  }

  claim every id, outlet in @sketch.outlets {
    if outlet.at.floor == floor and @survey.verdict(id) is :assigned(breaker) {
      any circuit in result { circuit.breaker == breaker and circuit.outlets.has(id) }
    }
  }

  var reaching = List<Circuit>()
  for index, circuit in @circuits() {
    invariant every id, outlet in @sketch.outlets {
      if outlet.at.floor == floor
          and @survey.verdict(id) is :assigned(breaker)
          and breaker <= index {
        any done in reaching { done.breaker == breaker and done.outlets.has(id) }
      }
    }

    outlets = circuit.outlets.filter(id => @sketch.outlets[id].at.floor == floor)
    if not outlets.is_empty() { reaching.push(Circuit { breaker: circuit.breaker, outlets }) }
  }

  reaching
}
