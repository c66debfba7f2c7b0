// Houses that several modules' tests use.
import ./house { Coordinate, Floor, House, Outline, Spot }
import ./project { Project }
import ./survey { Breaker, Lamp, OutletId, Round }

pub fn at(x: Coordinate, y: Coordinate, floor: Floor = 0) -> Spot { Spot { x, y, floor } }

// A kitchen and a den that share a wall, with outlets A, B and C, and the panel at P.
//
//     +---+---+
//     |A  |  C|
//     |P      |
//     |  B|   |
//     +---+---+
pub fn flat() -> House {
  var house = House.new()
  house.add_room("Kitchen", Outline.between(at(0, 0), at(4, 4)))
  house.add_room("Den", Outline.between(at(4, 0), at(8, 4)))
  house.add_door(at(4, 2))
  house.place_panel(at(1, 2))
  for spot in [at(1, 1), at(3, 3), at(7, 1)] { house.add_outlet(spot) }
  house
}

// There are few, so that outlets often share one.
pub type SmallBreaker = Int where 1 <= it <= 7

// What became of an outlet's tests.
pub type Fate =
  | untested
  | mapped(SmallBreaker)
  | double_checked(SmallBreaker)
  | never_lit(SmallBreaker)
  | contradicted(SmallBreaker)
  | remapped(was: SmallBreaker, now: SmallBreaker)

pub type Fates = List<Fate> where it.size <= 40

pub fn Fate.breaker(self) -> Breaker? {
  match self {
    :mapped(breaker) | :double_checked(breaker) | :remapped(_, breaker) => breaker
    :untested | :never_lit(_) | :contradicted(_) => none
  }
}

// The outlets of a `tested_house` are in these rooms, in turn. Only the loft is upstairs.
pub const room_names: List<Text> = ["Hall", "Den", "Loft"]

// Returns a house on a panel of seven breakers, with an outlet for each fate.
pub fn tested_house(fates: Fates) -> Project {
  var current = Project.untested(House.new(), 7)
  corners = [at(0, 0), at(0, 2), at(0, 0, 1)]
  for index, corner in corners {
    current.change_sketch(
      :add_room(room_names[index], Outline.between(corner, at(20, corner.y + 2)))
    )
  }

  for outlet, fate in fates {
    corner = corners[outlet % 3]
    current.change_sketch(:add_outlet(at(1 + outlet / 3, corner.y + 1, corner.floor)))
    match fate {
      :untested => {}
      :mapped(breaker) => try_alone(edit current, outlet, breaker, :lit)
      :double_checked(breaker) => for _ in 0..2 { try_alone(edit current, outlet, breaker, :lit) }
      :never_lit(breaker) => answer_round(edit current, outlet, [breaker], :dark)
      :contradicted(breaker) => try_alone(edit current, outlet, breaker, :dark)
      :remapped(was, now) => {
        try_alone(edit current, outlet, was, :lit)
        current.retest(outlet)
        try_alone(edit current, outlet, now, :lit)
      }
    }
  }

  current
}

// The lamp is dark with just this breaker off, and then gives `restored` with them all on.
fn try_alone(edit current: Project, outlet: OutletId, breaker: Breaker, restored: Lamp) {
  answer_round(edit current, outlet, [breaker], :dark)
  answer_round(edit current, outlet, [], restored)
}

fn answer_round(edit current: Project, outlet: OutletId, take off: List<Breaker>, lamp: Lamp) {
  current.start_round(Round { off })
  current.record(outlet, lamp)
}
