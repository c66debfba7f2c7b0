import json
import ./samples { at, flat }

test "rooms can share a wall or be on different floors, but can't overlap" {
  var house = flat()
  house.add_room("Porch", Outline.between(at(6, 7), at(2, 4)))
  house.add_room("Attic", Outline.between(at(0, 0, 1), at(8, 4, 1)))
  expect house.add_room("Shed", Outline.between(at(7, 0), at(12, 4))) fails :overlaps
  expect house.add_room("Yard", Outline.between(at(-5, -5), at(20, 20))) fails :overlaps
  expect house.add_room("Slot", Outline.between(at(8, 0), at(9, 4))) fails :too_small
  expect house.rooms.size == 4
}

test "a room's name has to be printable, and not blank" {
  var house = flat()
  expect house.rename(at(2, 2), "  ") fails :no_name
  expect house.rename(at(2, 2), "a\x1b[2J") fails :unprintable
  expect house.rename(at(20, 2), "Yard") fails :nothing_here
}

test "an outlet is named by its room, its letter and its note" {
  var house = flat()
  house.rename(at(7, 1), " by the sofa ")
  house.rename(at(2, 2), "Küche")
  expect house.outlet_name(0) == "Küche A" and house.outlet_name(2) == "Den C (by the sofa)"
  expect [0, 25, 26, 701, 702].map(id => tag(id)) == ["A", "Z", "AA", "ZZ", "AAA"]
}

test "things go on free floor, and doors on walls" {
  var house = flat()
  expect house.add_outlet(each(at(4, 1), at(20, 1), at(1, 1, 1))) fails :not_in_a_room
  expect house.add_outlet(each(at(1, 1), at(1, 2))) fails :taken
  expect house.move_outlet(0, at(3, 3)) fails :taken
  expect house.add_door(at(2, 2)) fails :not_on_a_wall
  expect house == flat()
}

test "stairs need free floor at both ends" {
  var house = flat()
  expect house.add_stairs(at(6, 3)) fails :no_room_above
  house.add_room("Attic", Outline.between(at(0, 0, 1), at(8, 4, 1)))
  house.add_stairs(at(6, 3))
  expect house.add_outlet(at(6, 3, 1)) fails :taken
  expect house.thing_at(at(6, 3, 1)) == :stairs(at(6, 3))
}

test "a removed room leaves its outlets, and the doors that another room still has" {
  var house = flat()
  house.add_door(at(8, 2))
  house.remove(house.thing_at(at(6, 2)) else panic("the den is there"))
  expect house.doors == [at(4, 2)] and house.outlet_name(2) == "Outlet C"
}

test "a removed outlet's letter isn't used again" {
  var house = flat()
  house.remove(:outlet(2))
  house.add_outlet(at(7, 1))
  expect house.outlets.keys() == [0, 1, 3]
}

// The flat, with an attic and stairs from (6, 3), as it would be saved.
fn saved_house() -> Text {
  var house = flat()
  house.add_room("Attic", Outline.between(at(0, 0, 1), at(8, 4, 1)))
  house.add_stairs(at(6, 3))
  json.encode(house)
}

fn saved_spot(x: Int, y: Int, floor: Int = 0) -> Text { "\{\"x\":{x},\"y\":{y},\"floor\":{floor}}" }

fn problem_reading(contents: Str) -> Text {
  _ = json.decode<House>(contents) catch e { return "{e}" }
  ""
}

test "a house that couldn't have been sketched isn't read" {
  (outlet_c, panel, stairs) = (saved_spot(7, 1), saved_spot(1, 2), saved_spot(6, 3))
  (good, bad) = each(
    (`"left":4`, `"left":9`),  // The den's left is beyond its right.
    (`"left":4`, `"left":7`),  // It has no floor.
    (`"floor":1,"left":0,"top":0`, `"floor":1,"left":0,"top":5`),  // The attic is upside down.
    (`"left":4`, `"left":3`),  // The den overlaps the kitchen.
    (`"Den"`, `""`),
    (saved_spot(4, 2), saved_spot(5, 2)),  // The door is in the middle of the den.
    (outlet_c, saved_spot(1, 1)),          // Outlet A is there.
    (outlet_c, panel),
    (outlet_c, stairs),
    (outlet_c, saved_spot(6, 3, 1)),
    (panel, saved_spot(6, 3, 1)),
    (stairs, saved_spot(6, 3, 5)),
    (stairs, "{stairs},{stairs}"),
    (stairs, "{stairs},{saved_spot(6, 3, 1)}"),
  )

  expect json.decode<House>(saved_house()) succeeds
  expect problem_reading(saved_house().replace(good, bad)).contains("breaks a rule")
}

test "a house is read back while its rooms are being redrawn" {
  var house = json.decode<House>(saved_house())
  for spot in [at(2, 2), at(6, 2), at(2, 2, 1)] {
    house.remove(house.thing_at(spot) else panic("a room is there"))
  }

  // Outlet A is now in a doorway, the panel is in a wall, and the stairs are outdoors.
  house.add_room("Kitchen", Outline.between(at(1, 0), at(4, 4)))
  house.add_door(at(1, 1))
  expect json.decode<House>(json.encode(house)) == house
}

test "erased stairs free both of their cells" {
  var house = json.decode<House>(saved_house())
  house.remove(house.thing_at(at(6, 3, each(0, 1))) else panic("the stairs are there"))
  for floor in [0, 1] { expect house.add_outlet(at(6, 3, floor)) succeeds }
}
