// Houses that several modules' tests use.
import ./house { Coordinate, Floor, House, Outline, Spot }

pub fn at(x: Coordinate, y: Coordinate, floor: Floor = 0) -> Spot { Spot { x, y, floor } }

// A kitchen and a den that share a wall, with outlets A, B and C, and the panel at P.
//
//     +---+---+
//     |A  |  C|
//     |P      |
//     |  B|   |
//     +---+---+
pub fn flat() -> House {
  var house = House.new()
  house.add_room("Kitchen", Outline.between(at(0, 0), at(4, 4)))
  house.add_room("Den", Outline.between(at(4, 0), at(8, 4)))
  house.add_door(at(4, 2))
  house.place_panel(at(1, 2))
  for spot in [at(1, 1), at(3, 3), at(7, 1)] { house.add_outlet(spot) }
  house
}
