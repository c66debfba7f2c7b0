// Everything that's known about one house.
import json { Json }
import ./house { House }
import ./survey { Breaker, OutletId, Survey, Verdict }

pub data Project { sketch: House, survey: Survey }

pub Project is Json { is_saved = true }

// The owner is asked for the real number of breakers when she places the panel.
pub fn Project.new() -> Project { Project { sketch: House.new(), survey: Survey.new(1) } }

// Returns the outlets with this verdict.
pub fn Project.outlets_that_are(self, verdict: Verdict) -> List<OutletId> {
  @sketch.outlets.keys().filter(outlet => @survey.verdict(outlet) == verdict)
}

pub fn Project.assigned_count(self) -> Size {
  @sketch.outlets.count((outlet, _) => @survey.verdict(outlet) is :assigned(_))
}

pub fn Project.double_checked_count(self) -> Size {
  @sketch.outlets.count((outlet, _) => @survey.is_double_checked(outlet))
}

pub data Circuit { breaker: Breaker, outlets: List<OutletId> }

// Returns each of the panel's breakers in order, with the outlets that are assigned to it.
pub fn Project.circuits(self) -> List<Circuit> {
  var circuits =
    List.filled_by(@survey.breaker_count, index => Circuit { breaker: index + 1, outlets: [] })
  for outlet, _ in @sketch.outlets {
    if @survey.verdict(outlet) is :assigned(breaker) { circuits[breaker - 1].outlets.push(outlet) }
  }

  circuits
}
