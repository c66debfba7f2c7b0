// Walking the figure from stop to stop, and ending the round.
part of app

// `stops` has the outlets that are still to be visited, in the order that's suggested.
pub data Walk { figure: Spot, stops: List<OutletId>, is_confirming_end: Bool = false }

// Plans the rest of the round's walk, which ends back at the panel.
fn App.walk_from(edit self, figure: Spot) {
  proved require @project.survey.rounds.last() is some(round)
    and @project.survey.panel.allows(round.off)
  claim @stage is :walking(walk) and are_stops_of(@project, walk.stops)

  stops = stops_in(@project)
  order = @routes.tour(figure, stops.map(id => @project.sketch.outlets[id].at), @panel_spot())
  @stage = :walking(Walk { figure, stops: order.map(position => stops[position]) })
}

// Returns the next stop, or the panel if there are none left.
pub fn App.destination(self, walk: Walk) -> Spot {
  if walk.stops.first() is some(id) { @project.sketch.outlets[id].at } else { @panel_spot() }
}

// Returns the spots on the way from the figure to its destination.
pub fn App.trail(self, walk: Walk) -> List<Spot> {
  @routes.trail(walk.figure, @destination(walk)) else panic("a walk starts only if it can be done")
}

// Moves the figure to its destination. If it's there already, that stop is left for last.
pub fn App.go_on(edit self) {
  :walking(current) = @stage else return
  var walk = current
  if not walk.stops.is_empty() and walk.figure == @destination(walk) {
    walk.stops.push(walk.stops.remove(0))
  }

  walk.figure = @destination(walk)
  @stage = :walking(walk)
}

pub fn App.step(edit self, right: Int, down: Int, floors_up: Int) {
  :walking(walk) = edit @stage else return
  if walk.figure.moved(right, down, floors_up) is some(to) and @routes.can_step(walk.figure, to) {
    walk.figure = to
  } else if floors_up != 0 {
    @notice = "Stand on stairs that go that way."
  }
}

// Returns the outlet that the figure is standing at.
pub fn App.outlet_underfoot(self) -> OutletId? {
  claim every id: OutletId { (result == id) == @is_standing_at(id) }

  :walking(walk) = @stage else return none
  @project.sketch.outlet_at(walk.figure)
}

spec fn App.is_standing_at(self, id: OutletId) -> Bool {
  @stage is :walking(walk) and @project.sketch.outlets.get(id)?.at == walk.figure
}

// Asks first if there are stops that she hasn't answered.
pub fn App.end_round(edit self) {
  if stops_in(@project).is_empty() { return @go_to_panel() }
  @set_confirming_end(true)
}

pub fn App.set_confirming_end(edit self, is_confirming: Bool) {
  if edit @stage is :walking(walk) { walk.is_confirming_end = is_confirming }
}
