// Where the figure can walk, and a short way around a round's stops.
import graph { Network }
import ./house { House, Spot }

// A flight of stairs counts as this many paces, so a tour finishes a floor before it leaves it.
const stairs_paces = 12

// The cells that can be stood on, numbered as the nodes of a network whose edges are steps.
pub type Routes { spots: List<Spot>, nodes: Map<Spot, Size>, network: Network, paces: List<u32> }

pub fn Routes.new(sketch: House) -> Routes {
  var spots = copy sketch.doors
  for room in sketch.rooms {
    outline = room.outline
    for y in outline.top + 1..outline.bottom {
      for x in outline.left + 1..outline.right { spots.push(Spot { x, y, floor: outline.floor }) }
    }
  }

  var nodes = Map<Spot, Size>()
  for node, spot in spots { nodes[spot] = node }

  var edges = List<(Int, Int)>(), paces = List<u32>()
  for spot, node in nodes {
    for (right, down, floors_up) in [(1, 0, 0), (0, 1, 0), (0, 0, 1)] {
      if floors_up == 1 and not sketch.stairs.has(spot) { continue }
      neighbor = nodes.get(spot.moved(right, down, floors_up) else continue) else continue
      edges.push((node, neighbor))
      paces.push(if floors_up == 1 { stairs_paces } else { 1 })
    }
  }

  network = Network.undirected(spots.size, edges) else panic("every edge joins two of the spots")
  Routes { spots, nodes, network, paces }
}

// Returns whether one step, or one flight of stairs, leads from one spot to the other.
pub fn Routes.can_step(self, from: Spot, to: Spot) -> Bool {
  (some(start), some(end)) = (@nodes.get(from), @nodes.get(to)) else return false
  @network.successors(start).has(u32(end))
}

// Returns the spots along a shortest way, including both ends.
pub fn Routes.trail(self, from: Spot, to: Spot) -> List<Spot>? {
  path = try @network.shortest_path(try @nodes.get(from), try @nodes.get(to), @paces)
  path.nodes.map(node => @spots[node])
}

// Returns the paces to each of the goals, or none for one that can't be reached.
pub fn Routes.distances(self, from: Spot, goals: [Spot]) -> List<Int?> {
  start = @nodes.get(from) else return List.filled(goals.size, none)

  // allow(slow-guard): The loop is over a list of one start.
  paths = @network.shortest_paths([start], @paces)
  goals.map(goal => paths.cost(try @nodes.get(goal)))
}

// Returns the stops' positions, in an order that makes a short walk from the start to the end. They
// all have to be reachable.
pub fn Routes.tour(self, start: Spot, stops: [Spot], end: Spot) -> List<Size> {
  // **No stop is left out.**
  claim result.size == stops.size and every stop in 0..stops.size { result.has(stop) }

  places = stops + [start, end]
  between = places.map(from => {
    @distances(from, places).map(paces => paces else panic("a tour's stops can be reached"))
  })

  var walk = nearest_first(between, stops.size)
  uncross(between, edit walk)
  walk[1..walk.size - 1]
}

// Returns a walk that always goes on to the nearest stop not yet visited. The start and the end are
// the two places after the stops.
fn nearest_first(between: [List<Int>], stop_count: Size) -> List<Size> {
  claim is_round_of(result, stop_count)

  var here = stop_count, walk: List<Size> = [here]
  var left = List.filled_by(stop_count, place => Size(place))
  while left.find_min_by(place => between[here][place]) is some(nearest) {
    invariant every stop in 0..stop_count { walk[1..].has(stop) or left.has(stop) }

    here = left.remove(nearest)
    walk.push(here)
  }

  walk.push(stop_count + 1)
  walk
}

spec fn is_round_of(walk: [Size], stop_count: Size) -> Bool {
  walk.size == stop_count + 2 and every stop in 0..stop_count { walk[1..walk.size - 1].has(stop) }
}

// Reverses a stretch of the walk wherever that's shorter, until it never is (2-opt).
fn uncross(between: [List<Int>], edit walk: List<Size>) {
  claim walk.size == (old walk).size
  claim if walk.size >= 2 {
    is_permutation(walk[1..walk.size - 1], (old walk)[1..walk.size - 1])
  }

  var has_improved = true
  while has_improved {
    has_improved = false
    for first in 1..walk.size - 1 {
      for last in first + 1..walk.size - 1 {
        (before, after) = (walk[first - 1], walk[last + 1])
        forward = between[before][walk[first]] + between[walk[last]][after]
        backward = between[before][walk[last]] + between[walk[first]][after]
        if backward < forward {
          walk[first..last + 1].reverse()
          has_improved = true
        }
      }
    }
  }
}
