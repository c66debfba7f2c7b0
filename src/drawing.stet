// Draws one floor of the house on a frame. A cell is two columns wide, which looks square.
import extra/tui { Frame, Style }
import ./house { Floor, House, Outline, Room, Spot }

// The cells that a frame shows, including all four edges.
pub data Window { floor: Floor, left: Int, top: Int, right: Int, bottom: Int }

// Returns the smallest window that shows all of these outlines.
pub fn Window.around(outlines: [Outline], floor: Floor) -> Window? {
  Window {
    floor,
    left: try outlines.map(outline => outline.left).min(),
    top: try outlines.map(outline => outline.top).min(),
    right: try outlines.map(outline => outline.right).max(),
    bottom: try outlines.map(outline => outline.bottom).max(),
  }
}

// Returns a window for a frame of this size. It moves as little as it can from the previous one, to
// show the focus and, if there's room, the whole house.
pub fn follow(previous: Window?, sketch: House, focus: Spot, columns: Size, rows: Size) -> Window {
  (width, height) = (columns / 2, rows)

  // This takes in the rooms on every floor, so that the window stays put on the stairs.
  all = Window.around(sketch.rooms.map(room => room.outline), focus.floor)
    else Window { floor: focus.floor, left: -1, top: -1, right: width - 2, bottom: height - 2 }
  left = scrolled(previous?.left, width, all.left, all.right, focus.x)
  top = scrolled(previous?.top, height, all.top, all.bottom, focus.y)
  Window { floor: focus.floor, left, top, right: left + width - 1, bottom: top + height - 1 }
}

// Returns the first cell to show along one axis, where the house runs from `low` to `high`.
fn scrolled(previous: Int?, span: Size, low: Int, high: Int, focus: Int) -> Int {
  spare = span - (high - low + 1)
  start = (previous else (low - spare / 2)).clamp(low - max(spare, 0), low - min(spare, 0))

  // Show what's beside the focus too, such as the wall that the figure is about to meet.
  margin = if span >= 3 { 1 } else { 0 }
  min(max(start, focus + margin + 1 - span), focus - margin)
}

pub fn Window.shows(self, spot: Spot) -> Bool {
  spot.floor == @floor and @left <= spot.x <= @right and @top <= spot.y <= @bottom
}

// Fills the spot's cell with the text, if the window shows it.
pub fn Window.put(self, edit frame: Frame, spot: Spot, text: Str, style: Style) {
  if not @shows(spot) { return }
  frame.put((spot.x - @left) * 2, spot.y - @top, text.pad_end(2), style)
}

// Returns what has been drawn in the spot's cell.
pub fn Window.text_at(self, frame: Frame, spot: Spot) -> Text {
  var cell = Frame.new((2, 1))
  if frame.runs().get(spot.y - @top) is some(row) { cell.put_row((@left - spot.x) * 2, 0, row) }
  cell.text().trim_suffix("\n")
}

// A wall cell's bits say which of its neighbors it's joined to.
const to_right: u8 = 1
const to_left: u8 = 2
const to_below: u8 = 4
const to_above: u8 = 8

const wall_glyphs: [Str; 16] = [
  "· ", "──", "─ ", "──", "│ ", "┌─", "┐ ", "┬─", "│ ", "└─", "┘ ", "┴─", "│ ", "├─", "┤ ", "┼─",
]

// Returns the cells that these outlines' walls would have on the window's floor, with their joins.
fn Window.wall_cells(self, outlines: [Outline]) -> Map<Spot, u8> {
  var joins = Map<Spot, u8>()
  for outline in outlines {
    for x in outline.left..=outline.right {
      sides = (if x < outline.right { to_right } else { 0 })
        | (if x > outline.left { to_left } else { 0 })
      for y in [outline.top, outline.bottom] {
        joins.get_or_insert(Spot { x, y, floor: @floor }, 0) |= sides
      }
    }

    for y in outline.top..=outline.bottom {
      sides = (if y < outline.bottom { to_below } else { 0 })
        | (if y > outline.top { to_above } else { 0 })
      for x in [outline.left, outline.right] {
        joins.get_or_insert(Spot { x, y, floor: @floor }, 0) |= sides
      }
    }
  }

  joins
}

pub fn Window.draw_walls(self, edit frame: Frame, outlines: [Outline], style: Style) {
  for spot, sides in @wall_cells(outlines) { @put(edit frame, spot, wall_glyphs[sides], style) }
}

// Draws walls that can't be mistaken for real ones, even without color.
pub fn Window.draw_dotted(self, edit frame: Frame, outlines: [Outline], style: Style) {
  for spot, _ in @wall_cells(outlines) { @put(edit frame, spot, "·", style) }
}

pub fn outlines_on(sketch: House, floor: Int) -> List<Outline> {
  sketch.rooms.map(room => room.outline).filter(outline => outline.floor == floor)
}

// Draws the walls, with gaps for the doors.
pub fn Window.draw_rooms(self, edit frame: Frame, sketch: House) {
  @draw_walls(edit frame, outlines_on(sketch, @floor), Style {})
  for door in sketch.doors { @put(edit frame, door, "", Style {}) }
}

// Draws the rooms' names, the stairs and the panel.
pub fn Window.draw_contents(self, edit frame: Frame, sketch: House) {
  obstacles = Set.of(sketch.occupied_spots())
  for room in sketch.rooms {
    if room.outline.floor == @floor { @draw_name(edit frame, room, obstacles) }
  }

  for foot in sketch.stairs {
    @put(edit frame, foot, "▲", Style { bold: true })
    if foot.moved(0, 0, 1) is some(head) { @put(edit frame, head, "▼", Style { bold: true }) }
  }

  if sketch.panel is some(spot) { @put(edit frame, spot, "[]", Style { reverse: true }) }
}

// A stretch of free floor along one row, including both ends.
type Gap { y: Int, left: Int, right: Int }

fn Gap.columns(self) -> Size { (@right - @left + 1) * 2 }

// Puts the name on the free floor in view where most of it fits, and then nearest to the middle.
fn Window.draw_name(self, edit frame: Frame, room: Room, obstacles: Set<Spot>) {
  outline = room.outline
  (top, bottom) = (max(outline.top + 1, @top), min(outline.bottom - 1, @bottom))
  var gaps = List<Gap>()
  for y in top..=bottom {
    for x in max(outline.left + 1, @left)..=min(outline.right - 1, @right) {
      if obstacles.has(Spot { x, y, floor: @floor }) { continue }
      if edit gaps.last() is some(gap) and gap.y == y and gap.right == x - 1 {
        gap.right = x
      } else {
        gaps.push(Gap { y, left: x, right: x })
      }
    }
  }

  // A name reads better with a space on each side.
  wanted = tui.display_width(room.name) + 2
  best =
    gaps.min_by(gap => (-min(gap.columns(), wanted), (2 * gap.y - top - bottom).abs())) else return
  name = tui.truncate(room.name, best.columns())
  column = (best.left - @left) * 2 + (best.columns() - tui.display_width(name)) / 2
  frame.put(column, best.y - @top, name, Style { italic: true })
}

// Draws each outlet as its letters.
pub fn Window.draw_tags(self, edit frame: Frame, sketch: House) {
  for id, outlet in sketch.outlets {
    tag = tui.truncate(house.tag(id), 2)
    @put(edit frame, outlet.at, tag, Style { color: :yellow, bold: true })
  }
}

pub table floor_name(floor: Floor) -> Str {
  -2 => "Lower basement"
  -1 => "Basement"
  0  => "Ground floor"
  1  => "Upstairs"
  2  => "Two floors up"
  3  => "Three floors up"
  4  => "Four floors up"
  5  => "Five floors up"
}
