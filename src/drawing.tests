import ./samples { at, flat }

fn drawn(sketch: House, window: Window) -> Text {
  var frame = Frame.new(((window.right - window.left + 1) * 2, window.bottom - window.top + 1))
  window.draw_rooms(edit frame, sketch)
  window.draw_contents(edit frame, sketch)
  window.draw_tags(edit frame, sketch)
  frame.text().trim_end()
}

test "shared walls are joined, and a door is a gap" {
  var sketch = flat()
  sketch.add_room("Porch", Outline.between(at(2, 4), at(8, 6)))
  sketch.add_door(at(6, 4))
  sketch.place_panel(at(1, 3))
  expect drawn(sketch, follow(none, sketch, at(4, 3), 18, 7)) == """
    ┌───────┬───────┐
    │ A     │     C │
    │ Kitch…   Den  │
    │ []  B │       │
    └───┬───┴───  ──┤
        │   Porch   │
        └───────────┘
    """
}

test "another floor shows only what's on it" {
  var sketch = flat()
  sketch.add_room("Loft", Outline.between(at(0, 0, 1), at(4, 3, 1)))
  sketch.add_stairs(at(3, 2))
  expect drawn(sketch, follow(none, sketch, at(1, 1, 1), 18, 5)) == """
    ┌───────┐
    │  Loft │
    │     ▼ │
    └───────┘
    """
}

test "the window stays still until the focus nears its edge" {
  first = follow(none, flat(), at(1, 1), 40, 11)
  expect (first.left, first.top) == (-5, -3)
  expect follow(first, flat(), at(13, 6), 40, 11) == first
  expect follow(first, flat(), at(14, 6), 40, 11).left == -4
}

test "the window always shows the focus" (before: Spot, focus: Spot, columns: u8, rows: u8) {
  (width, height) = (Size(columns) + 2, Size(rows) + 1)
  previous = follow(none, flat(), before, width, height)
  expect follow(previous, flat(), focus, width, height).shows(focus)
}

test "a room's name makes way for what's in the room" {
  expect drawn(flat(), follow(none, flat(), at(4, 2), 18, 5)).contains("│ []Kit…   Den  │")
}
