import ./project { Project }
import ./samples { at, flat }
import ./survey { Survey }
import ./typing { Sitting, down, escape, left, right, up }

fn in_flat() -> Sitting {
  Sitting.new(Project { sketch: flat(), survey: Survey.new(4) })
}

test "a house can be sketched from nothing" {
  var sitting = Sitting.new(Project.new())
  expect sitting.press("").contains("Press r at one corner")
  _ = sitting.press("r{right.repeat(4)}{down.repeat(4)}\rKitchen\r")
  _ = sitting.press("r{right.repeat(4)}{up.repeat(4)}\rDen\r")
  _ = sitting.press("{left.repeat(7)}{down}o{right}{right}{down}{down}o{right}{up}d")
  _ = sitting.press("{right.repeat(3)}{up}o{left.repeat(6)}{down}")
  expect sitting.press("p4\r").contains("Panel of 4 breakers")
  expect sitting.state.project == in_flat().state.project
}

test "a refusal is explained until the next key" {
  var sitting = in_flat()
  expect sitting.press("d").contains("A door has to go on a wall.")
  expect not sitting.press(right).contains("A door has")
  expect sitting.press("r{right.repeat(3)}{down.repeat(3)}\r").contains("overlaps another room")
  _ = sitting.press(escape)
  expect sitting.state.tool == :free and sitting.state.project == in_flat().state.project
}

test "the panel's size has to be a number in range" {
  var sitting = in_flat()
  expect sitting.press("p\x7f{each("", "0", "100", "ten", "-3")}\r").contains("from 1 to 99")
  expect sitting.press(escape).contains("Panel of 4 breakers")
  expect sitting.press("{right}p99\r").contains("Panel of 99 breakers")
  expect sitting.state.project.sketch.panel == at(2, 2)
}

test "letters typed in a name aren't taken as commands" {
  var sitting = in_flat()
  expect sitting.press("{up}nquiet box 2\r").contains("Kitchen A (quiet box 2)")
  expect not sitting.session.has_quit()
}

test "an outlet can be carried to another room, and erased" {
  var sitting = in_flat()
  expect sitting.press("{up}m{right.repeat(3)}\r").contains("on the floor of a room")
  expect sitting.press("{right}\r").contains("Den A")
  _ = sitting.press("x")
  expect sitting.state.project.sketch.outlets.keys() == [1, 2]
}

test "the cursor changes floors, but not while a room is being drawn" {
  var sitting = in_flat()
  expect sitting.press("+").contains("Upstairs")
  expect sitting.press("--r-").contains("Basement")
  _ = sitting.press(escape)
  expect sitting.press("--").contains("The sheet ends here.")
}
