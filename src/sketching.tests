// Sketching a house, key by key.
import ./reading { read_card }
import ./samples { at, cottage, flat }
import ./typing {
  Sitting, down, escape, in_cottage, in_flat, in_mapped_cottage, left, page_down, page_up, right,
  up,
}

test "a house can be sketched from nothing" {
  var sitting = Sitting.new(Project.new())
  expect sitting.press("").contains("Press r at one corner")
  _ = sitting.press("r{right.repeat(4)}{down.repeat(4)}\rKitchen\r")
  _ = sitting.press("r{right.repeat(4)}{up.repeat(4)}\rDen\r")
  _ = sitting.press("{left.repeat(7)}{down}o{right}{right}{down}{down}o{right}{up}d")
  _ = sitting.press("{right.repeat(3)}{up}o{left.repeat(6)}{down}")
  expect sitting.press("p4\r").contains("Panel of 4 breakers")
  expect sitting.state.project == in_flat().state.project
}

test "a refusal is explained until the next key" {
  var sitting = in_flat()
  expect sitting.press("d").contains("A door has to go on a wall.")
  expect not sitting.press(right).contains("A door has")
  expect sitting.press("r{right.repeat(3)}{down.repeat(3)}\r").contains("overlaps another room")
  _ = sitting.press(escape)
  expect sitting.state.tool == :free and sitting.state.project == in_flat().state.project
}

test "a key that has nothing to work on says so" {
  var sitting = in_cottage()
  sitting.expect_refused("m", "Put the cursor on the outlet to move.")
  sitting.expect_refused("{up}{up}n", "Put the cursor on an outlet, or inside a room.")
  sitting.expect_refused("x", "There's nothing here.")
}

test "the panel's size has to be a number in range" {
  var sitting = in_flat()
  expect sitting.press("p\x7f{each("", "0", "100", "ten", "-3")}\r").contains("from 1 to 99")
  expect sitting.press(escape).contains("Panel of 4 breakers")
  expect sitting.press("{right}p99\r").contains("Panel of 99 breakers")
  expect sitting.state.project.sketch.panel == at(2, 2)
}

test "a size that cuts off a mark is refused, and the panel stays where it was" {
  var current = Project.untested(flat(), 4)
  current.toggle_mark(:stays_on, 4)
  var sitting = Sitting.new(current)
  expect sitting.press("{right}p3\r").contains("A higher number has a mark or a label.")
  expect sitting.state.project == current
  expect sitting.press("\x7f4\r").contains("Panel of 4 breakers")
}

test "letters typed in a name aren't taken as commands" {
  var sitting = in_flat()
  expect sitting.press("{up}nquiet box 2\r").contains("Kitchen A (quiet box 2)")
  expect not sitting.session.has_quit()
}

test "an outlet can be carried to another room, and erased" {
  var sitting = in_flat()
  expect sitting.press("{up}m{right.repeat(3)}\r").contains("on the floor of a room")
  expect sitting.press("{right}\r").contains("Den A")
  _ = sitting.press("x")
  expect sitting.state.project.sketch.outlets.keys() == [1, 2]
}

test "an outlet that's moved to another room keeps its breaker" {
  var sitting = in_mapped_cottage()
  screen = sitting.press_at("A", "1m{right.repeat(13)}{down.repeat(2)}\r")
  expect screen.contains("Kitchen A") and screen.contains("16/16 mapped")
  _ = sitting.press("4")
  expect read_card(sitting.state.directory)[3].join(" ")
    == "Kitchen: A Living room: B, D (behind the sofa)"
}

test "one x too many doesn't erase the room" {
  var sitting = in_flat()
  expect sitting.press("{up}xxx").contains("Erase Kitchen?")
  _ = sitting.press(escape)
  expect sitting.state.project.sketch.rooms.size == 2
}

test "the floor below shows through as dots" {
  expect in_flat().press("+").contains("· · · · · · · · ·")
}

test "the cursor changes floors, but not while a room is being drawn" {
  var sitting = in_flat()
  expect sitting.press("+").contains("Upstairs")
  expect sitting.press("--r-").contains("Basement")
  _ = sitting.press(escape)
  expect sitting.press("--").contains("The sheet ends here.")
}

test "Page Up and Page Down change floors too" {
  var sitting = in_cottage()
  expect sitting.press(page_up).contains("Ground floor")
  expect sitting.press(page_down).contains("Basement")
  expect sitting.state.project == cottage()
}

test "an outlet can't be erased while it has answers that count" {
  var sitting = in_flat()
  expect sitting.press("2m dl1{up}x").contains("This outlet has answers.")
  _ = sitting.press("2ry1x")
  expect not sitting.state.project.sketch.outlets.has(0)
  expect sitting.state.project.survey.answers_at(0).size == 2

  // The file keeps its answers, and an outlet that's sketched in its place doesn't get them.
  sitting = sitting.reopened()
  expect sitting.press("{up}o3").contains("Could be 1-4.")
  expect sitting.state.project.survey.answers_at(0).size == 2
  expect sitting.state.project.survey.answers_at(3).is_empty()
}
