import ./house { Outline }
import ./samples { at, flat }

test "the way to another room goes through the door" {
  routes = Routes.new(flat())
  trail = routes.trail(at(1, 1), at(7, 1)) else panic("there's a door")
  expect trail.size == 9 and trail.has(at(4, 2))
  for step in 1..trail.size { expect routes.can_step(trail[step - 1], trail[step]) }
  expect not routes.can_step(at(3, 1), at(4, 1))
}

test "a room with no door can't be reached, and nor can the outdoors" {
  var sketch = flat()
  sketch.remove(:door(at(4, 2)))
  sketch.add_door(at(0, 2))
  expect Routes.new(sketch).distances(at(1, 2), [at(3, 3), at(7, 1), at(-1, 2)]) == [3, none, none]
  expect Routes.new(sketch).distances(at(50, 50), [at(3, 3)]) == [none]
}

test "only stairs join two floors" {
  var sketch = flat()
  sketch.add_room("Attic", Outline.between(at(0, 0, 1), at(8, 4, 1)))
  expect Routes.new(sketch).trail(at(2, 2), at(2, 2, 1)) is none
  sketch.add_stairs(at(3, 2))
  routes = Routes.new(sketch)
  expect routes.distances(at(2, 2), [at(2, 2, 1)]) == [1 + stairs_paces + 1]
  expect routes.can_step(at(3, 2, 1), at(3, 2)) and not routes.can_step(at(2, 2), at(2, 2, 1))
}

fn hall() -> Routes {
  var sketch = House.new()
  sketch.add_room("Hall", Outline.between(at(0, 0), at(21, 21)))
  Routes.new(sketch)
}

fn paces_in_hall(start: Spot, stops: [Spot], end: Spot) -> Int {
  order = hall().tour(start, stops, end)
  expect order.sorted() == List.filled_by(stops.size, stop => Size(stop))

  var paces = 0, here = start
  for next in order.map(stop => stops[stop]) + [end] {
    paces += (next.x - here.x).abs() + (next.y - here.y).abs()
    here = next
  }

  paces
}

test "a tour doesn't zigzag after the nearest stop" {
  // Always taking the nearest stop would go to 11, 8, 14, 1 and back, which is 32 paces.
  stops = [at(8, 1), at(11, 1), at(1, 1), at(14, 1)]
  expect paces_in_hall(at(10, 1), stops, at(10, 1)) == 26
  expect paces_in_hall(at(10, 1), [], at(10, 1)) == 0
}

test "a tour leaves the stops near its end for last" {
  expect hall().tour(at(10, 1), [at(9, 1), at(14, 1)], at(1, 1)) == [1, 0]
}

type InHall = Int where 1 <= it <= 20

test "a tour visits each stop once" (cells: List<(InHall, InHall)>) {
  _ = paces_in_hall(at(1, 1), cells.map(((x, y)) => at(x, y)), at(5, 5))
}
