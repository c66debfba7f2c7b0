// Houses that several modules' tests use, and the answers that are given in them.
import json
import ./house { Coordinate, Floor, House, Outline, Spot }
import ./planner
import ./project { Project }
import ./survey { Breaker, Feed, Lamp, OutletId, Round }

pub fn at(x: Coordinate, y: Coordinate, floor: Floor = 0) -> Spot { Spot { x, y, floor } }

// Returns the true answer at an outlet with this feed. It stands for the real house, so it doesn't
// use the survey's own idea of what a lamp shows.
pub fn lamp_at(feed: Feed, off: [Breaker]) -> Lamp {
  if feed is :nothing or off.any(breaker => feed == :breaker(breaker)) { :dark } else { :lit }
}

pub fn play_round(edit current: Project, take off: List<Breaker>, answers: [(OutletId, Lamp)]) {
  current.start_round(Round { off })
  for (outlet, lamp) in answers { current.record(outlet, lamp) }
}

// A kitchen and a den that share a wall, with outlets A, B and C, and the panel at P.
//
//     +---+---+
//     |A  |  C|
//     |P      |
//     |  B|   |
//     +---+---+
pub fn flat() -> House {
  var house = House.new()
  house.add_room("Kitchen", Outline.between(at(0, 0), at(4, 4)))
  house.add_room("Den", Outline.between(at(4, 0), at(8, 4)))
  house.add_door(at(4, 2))
  house.place_panel(at(1, 2))
  for spot in [at(1, 1), at(3, 3), at(7, 1)] { house.add_outlet(spot) }
  house
}

pub const cottage_file: [u8] = embed "../examples/cottage.json"

pub fn cottage() -> Project { json.decode_saved<Project>(cottage_file) }

// The breakers that the cottage's outlets A to P are really on.
pub const cottage_breakers: List<Breaker> = [3, 3, 7, 3, 1, 2, 4, 1, 7, 9, 9, 7, 6, 10, 10, 12]

pub const cottage_wiring: List<Feed> = cottage_breakers.map(breaker => Feed.breaker(breaker))

// Returns a house of one large room, with the panel in its far corner.
pub fn great_hall(outlet_count: Size, breaker_count: Breaker) -> Project {
  var current = Project.untested(House.new(), breaker_count)
  current.change_sketch(:add_room("Great hall", Outline.between(at(0, 0), at(21, 21))))
  current.change_sketch(:place_panel(at(20, 20)))
  for id in 0..outlet_count {
    current.change_sketch(:add_outlet(at(1 + id % 20, 1 + id / 20)))
  }

  current
}

// Maps and double-checks a house whose outlets are on each breaker in turn.
pub fn finish_testing(edit current: Project, before_each_round: fn(Project, Round)) {
  outlets = current.sketch.outlets.keys()
  while (planner.propose(current.survey, outlets)
        else planner.propose_check(current.survey, outlets))
      is some(round) {
    before_each_round(current, round)
    current.start_round(round)
    for id in outlets {
      current.record(id, lamp_at(:breaker(id % current.survey.breaker_count + 1), round.off))
    }
  }
}

// There are few, so that outlets often share one.
pub type SmallBreaker = Int where 1 <= it <= 7

// What became of an outlet's tests.
pub type Fate =
  | untested
  | mapped(SmallBreaker)
  | double_checked(SmallBreaker)
  | never_lit(SmallBreaker)
  | contradicted(SmallBreaker)
  | remapped(was: SmallBreaker, now: SmallBreaker)

pub type Fates = List<Fate> where it.size <= 40

pub fn Fate.breaker(self) -> Breaker? {
  match self {
    :mapped(breaker) | :double_checked(breaker) | :remapped(_, breaker) => breaker
    :untested | :never_lit(_) | :contradicted(_) => none
  }
}

// The outlets of a `tested_house` are in these rooms, in turn. Only the loft is upstairs.
pub const room_names: List<Text> = ["Hall", "Den", "Loft"]

// Returns a house on a panel of seven breakers, with an outlet for each fate.
pub fn tested_house(fates: Fates) -> Project {
  var current = Project.untested(House.new(), 7)
  corners = [at(0, 0), at(0, 2), at(0, 0, 1)]
  for index, corner in corners {
    current.change_sketch(
      :add_room(room_names[index], Outline.between(corner, at(20, corner.y + 2)))
    )
  }

  for outlet, fate in fates {
    corner = corners[outlet % 3]
    current.change_sketch(:add_outlet(at(1 + outlet / 3, corner.y + 1, corner.floor)))
    match fate {
      :untested => {}
      :mapped(breaker) => try_alone(edit current, outlet, breaker, :lit)
      :double_checked(breaker) => for _ in 0..2 { try_alone(edit current, outlet, breaker, :lit) }
      :never_lit(breaker) => play_round(edit current, [breaker], [(outlet, :dark)])
      :contradicted(breaker) => try_alone(edit current, outlet, breaker, :dark)
      :remapped(was, now) => {
        try_alone(edit current, outlet, was, :lit)
        current.retest(outlet)
        try_alone(edit current, outlet, now, :lit)
      }
    }
  }

  current
}

// The lamp is dark with just this breaker off, and then gives `restored` with them all on.
fn try_alone(edit current: Project, outlet: OutletId, breaker: Breaker, restored: Lamp) {
  play_round(edit current, [breaker], [(outlet, :dark)])
  play_round(edit current, [], [(outlet, restored)])
}

// Returns the flat on the largest panel, with stairs, a long note and a contradiction at outlet B.
// In its one round, the pattern's low six bits say which of every six breakers are off.
pub fn crowded_flat(pattern: u8) -> Project {
  var current = Project.untested(flat(), 99), off = List<Breaker>()
  current.change_sketch(:add_room("Cellar", Outline.between(at(0, 0, -1), at(4, 4, -1))))
  current.change_sketch(:add_stairs(at(2, 2, -1)))
  current.change_sketch(:rename(at(7, 1), "behind the bookcase, ".repeat(9)))
  for breaker in 1..=99 {
    if ((pattern >> (breaker % 6)) & 1) == 1 { off.push(breaker) }
  }

  current.start_round(Round { off })
  for lamp in [Lamp.dark, :lit] { current.record(1, lamp) }
  current
}

// Two of every three, which makes the longest list.
pub const longest_pattern: u8 = 0b110110
