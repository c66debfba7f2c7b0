// The owner's sketch: rooms, doors, stairs, outlets and the panel, on a grid of cells that are each
// about a pace across.
import json { Json }
import unicode
import ./survey { OutletId }

pub type Coordinate = Int where -99 <= it <= 99
pub type Floor = Int where -2 <= it <= 5  // The ground floor is 0.

// x grows to the right, and y down the screen.
pub data Spot { x: Coordinate = 0, y: Coordinate = 0, floor: Floor = 0 }

// Returns none if that's off the sheet.
pub fn Spot.moved(self, right: Int, down: Int, floors_up: Int = 0) -> Spot? {
  Spot {
    x: try Coordinate.of(@x + right),
    y: try Coordinate.of(@y + down),
    floor: try Floor.of(@floor + floors_up),
  }
}

// A rectangle whose edge cells are walls. Rooms side by side share those cells.
pub data Outline {
  floor: Floor,
  left: Coordinate,
  top: Coordinate,
  right: Coordinate,
  bottom: Coordinate,
}

pub fn Outline.between(corner: Spot, opposite: Spot) -> Outline {
  Outline {
    floor: corner.floor,
    left: min(corner.x, opposite.x),
    top: min(corner.y, opposite.y),
    right: max(corner.x, opposite.x),
    bottom: max(corner.y, opposite.y),
  }
}

pub fn Outline.surrounds(self, spot: Spot) -> Bool {
  spot.floor == @floor and @left < spot.x < @right and @top < spot.y < @bottom
}

pub fn Outline.has_wall_at(self, spot: Spot) -> Bool {
  is_covered = spot.floor == @floor and @left <= spot.x <= @right and @top <= spot.y <= @bottom
  is_covered and not @surrounds(spot)
}

fn Outline.has_floor(self) -> Bool { @right - @left >= 2 and @bottom - @top >= 2 }

fn Outline.overlaps(self, other: Outline) -> Bool {
  @floor == other.floor
    and max(@left, other.left) < min(@right, other.right)
    and max(@top, other.top) < min(@bottom, other.bottom)
}

// Names go into the printed directory, so they can't hold anything that a terminal would obey.
pub type Label = Text where not it.chars.any(char => char.is_unsafe_to_print())

pub data Room { name: Label, outline: Outline }

// The note tells outlets apart on paper, as in "behind the sofa".
pub data Outlet { at: Spot, note: Label = "" }

pub table Refusal | message: Str {
  too_small       | "A room needs some floor between its walls."
  overlaps        | "That overlaps another room. Rooms can share a wall, but no more."
  no_name         | "A room needs a name."
  unprintable     | "That has a character that can't be printed."
  not_in_a_room   | "That has to go on the floor of a room."
  not_on_a_wall   | "A door has to go on a wall."
  taken           | "Something is there already."
  no_room_above   | "Stairs go up, so first draw a room over this spot on the floor above."
  has_answers     | "This outlet has answers. To erase it, first set them aside with a retest."
  nothing_here    | "There's nothing here."
}

pub type House {
  pub readonly rooms: List<Room> = [],
  pub readonly doors: List<Spot> = [],
  // The foot of each staircase. Its head is the same cell on the floor above.
  pub readonly stairs: List<Spot> = [],
  pub readonly panel: Spot? = none,
  pub readonly outlets: Map<OutletId, Outlet> = Map(),
  pub readonly next_outlet: OutletId = 0,
}
  // An id is never used twice, so a new outlet can't inherit a removed one's answers.
  claim every id, _ in @outlets { id < @next_outlet }
  claim every method { @next_outlet >= old @next_outlet }
  // **It could have been sketched.** A file is tested against these as it's read.
  claim every room in @rooms { room.outline.has_floor() }
  claim every room in @rooms { not room.name.is_empty() }
  claim every foot in @stairs { foot.floor < 5 }
  // allow(slow-guard): This runs once for a file, and its rooms were drawn by hand.
  claim are_rooms_apart(@rooms) and are_on_walls(@doors, @rooms)
  // **One thing to a cell.** Otherwise an answer could go to an outlet that the figure isn't at.
  // allow(slow-guard): This runs once for a file, and its outlets were placed by hand.
  claim are_outlets_apart(@outlets) and are_panel_and_stairs_clear(@panel, @stairs, @outlets)

pub House is Json

spec fn are_rooms_apart(rooms: [Room]) -> Bool {
  every i, room in rooms {
    every j in 0..i { not rooms[j].outline.overlaps(room.outline) }
  }
}

spec fn are_on_walls(doors: [Spot], rooms: [Room]) -> Bool {
  every door in doors {
    any room in rooms { room.outline.has_wall_at(door) }
  }
}

spec fn are_outlets_apart(outlets: Map<OutletId, Outlet>) -> Bool {
  every id, outlet in outlets {
    every other_id, other in outlets { other_id == id or other.at != outlet.at }
  }
}

spec fn are_panel_and_stairs_clear(
  panel: Spot?,
  stairs: [Spot],
  outlets: Map<OutletId, Outlet>,
) -> Bool {
  (every _, outlet in outlets { panel != outlet.at }) and every i, foot in stairs {
    (every _, outlet in outlets { not is_on_stairs(outlet.at, foot) })
      and (if panel is some(spot) { not is_on_stairs(spot, foot) })
      and every j, other in stairs { j == i or not is_on_stairs(other, foot) }
  }
}

// Returns whether the spot is at either end of the staircase that has this foot.
fn is_on_stairs(spot: Spot, foot: Spot) -> Bool { foot == spot or foot.moved(0, 0, 1) == spot }

pub fn House.new() -> House { House {} }

pub fn House.room_at(self, spot: Spot) -> read Room? {
  @rooms.first_where(room => room.outline.surrounds(spot))
}

pub fn House.has_wall_at(self, spot: Spot) -> Bool {
  @rooms.any(room => room.outline.has_wall_at(spot))
}

pub fn House.outlet_at(self, spot: Spot) -> OutletId? {
  claim every id: OutletId {
    (result == id) == (@outlets.has(id) and @outlets[id].at == spot)
  }

  for id, outlet in @outlets {
    if outlet.at == spot { return id }
  }

  none
}

// Returns the foot of the staircase that starts or ends here.
fn House.stairs_at(self, spot: Spot) -> Spot? {
  @stairs.first_where(foot => is_on_stairs(spot, foot))
}

// Returns where the outlets, the panel and both ends of each staircase are.
pub fn House.occupied_spots(self) -> List<Spot> {
  var spots = @outlets.map((_, outlet) => outlet.at) + @stairs
  spots.append(@stairs.filter_map(foot => foot.moved(0, 0, 1)))
  if @panel is some(spot) { spots.push(spot) }
  spots
}

// Returns the letters that stand for an outlet: A to Z, then AA. Numbers are kept for breakers.
pub fn tag(id: OutletId) -> Text {
  letter = Char(u8('A' + id % 26))
  if id < 26 { "{letter}" } else { "{tag(id / 26 - 1)}{letter}" }
}

// An outlet has no room while that's being drawn again.
pub fn House.room_name_of(self, id: OutletId) -> Str {
  if @room_at(@outlets[id].at) is some(room) { room.name[..] } else { "Outlet" }
}

pub fn House.tag_and_note(self, id: OutletId) -> Text {
  note = @outlets[id].note
  if note.is_empty() { tag(id) } else { "{tag(id)} ({note})" }
}

// Returns a name such as "Kitchen C (by the sink)".
pub fn House.outlet_name(self, id: OutletId) -> Text { "{@room_name_of(id)} {@tag_and_note(id)}" }

pub fn House.check_outline(self, outline: Outline) {
  if not outline.has_floor() { fail Refusal.too_small }
  if @rooms.any(room => room.outline.overlaps(outline)) { fail Refusal.overlaps }
}

pub fn House.check_free_floor(self, spot: Spot) {
  claim succeeds
    == (@room_at(spot) is not none
      and @panel != spot
      and (every _, outlet in @outlets { outlet.at != spot })
      and every foot in @stairs { not is_on_stairs(spot, foot) })

  if @room_at(spot) is none { fail Refusal.not_in_a_room }
  if @occupied_spots().has(spot) { fail Refusal.taken }
}

pub fn label(typed: Str) -> Label {
  Label.of(copy unicode.trim(typed)) else fail Refusal.unprintable
}

fn room_name(typed: Str) -> Label {
  name = label(typed)
  if name.is_empty() { fail Refusal.no_name }
  name
}

pub fn House.add_room(edit self, name: Str, outline: Outline) {
  @check_outline(outline)
  @rooms.push(Room { name: room_name(name), outline })
}

pub fn House.add_door(edit self, spot: Spot) {
  if not @has_wall_at(spot) { fail Refusal.not_on_a_wall }
  @doors.push_unique(spot)
}

pub fn House.add_stairs(edit self, foot: Spot) {
  @check_free_floor(foot)
  head = foot.moved(0, 0, 1) else fail Refusal.no_room_above
  if @room_at(head) is none { fail Refusal.no_room_above }
  @check_free_floor(head)
  @stairs.push(foot)
}

pub fn House.place_panel(edit self, spot: Spot) {
  @check_free_floor(spot)
  @panel = spot
}

pub fn House.add_outlet(edit self, spot: Spot) {
  @check_free_floor(spot)
  @outlets[@next_outlet] = Outlet { at: spot }
  @next_outlet += 1
}

pub fn House.move_outlet(edit self, id: OutletId, to: Spot) {
  require @outlets.has(id)

  if @outlets[id].at != to { @check_free_floor(to) }
  @outlets[id].at = to
}

// Sets the note of the outlet at this spot, or else the name of the room.
pub fn House.rename(edit self, spot: Spot, typed: Str) {
  if @outlet_at(spot) is some(id) {
    @outlets[id].note = label(typed)
  } else {
    index = @rooms.find_where(room => room.outline.surrounds(spot)) else fail Refusal.nothing_here
    @rooms[index].name = room_name(typed)
  }
}

pub type Thing = outlet(OutletId) | panel | stairs(foot: Spot) | door(Spot) | room(Room)

// Returns the smallest thing at this spot.
pub fn House.thing_at(self, spot: Spot) -> Thing? {
  if @outlet_at(spot) is some(id) { return :outlet(id) }
  if @panel == spot { return :panel }
  if @stairs_at(spot) is some(foot) { return :stairs(foot) }
  if @doors.has(spot) { return :door(spot) }
  :room(try @room_at(spot))
}

// What stood in a room stays where it was, so that the room can be drawn again at another size.
pub fn House.remove(edit self, thing: Thing) {
  match thing {
    :outlet(id) => @outlets.retain((other, _) => other != id)
    :panel => @panel = none
    :stairs(foot) => @stairs.retain(other => other != foot)
    :door(spot) => @doors.retain(other => other != spot)
    :room(room) => {
      rooms = @rooms.filter(other => other != room)
      @doors.retain(door => rooms.any(other => other.outline.has_wall_at(door)))
      @rooms = rooms
    }
  }
}
