// Opening a round, and walking it from stop to stop.
import ./reading { sidebar_words }
import ./rules { check_keys }
import ./samples { at, cottage_breakers, flat }
import ./typing { Sitting, down, escape, in_cottage, in_flat, in_mapped_cottage, right, up }

test "testing waits for a sketch that can be walked" {
  expect Sitting.new(Project.new()).press("2").contains("First sketch a room")
  expect in_flat().press("x2").contains("First press p")
  expect in_flat().press("{right}xy2").contains("The panel has to be inside a room.")
  expect in_flat().press("{right.repeat(5)}xy2").contains("to Outlet C. Move it into a room.")

  var sitting = in_flat()
  expect sitting.press("{right.repeat(3)}x2").contains("to Den C. Add a door or stairs.")
  expect sitting.state.screen == :sketch and sitting.state.cursor == at(7, 1)
}

test "a round is proposed, walked and answered, and the next one follows" {
  var sitting = in_flat()
  expect sitting.press("2").contains("Switch OFF 1, 2. Switch all the others on.")
  expect sitting.press("m").contains("Round 1: 3 stops left")
  expect sitting.press("l").contains("Walk onto an outlet first.")
  expect sitting.press("{up}d").contains("Kitchen A: Could be 1, 2.")
  expect sitting.press("{down}{down}{right}{right}l").contains("Kitchen B: Could be 3, 4.")
  expect sitting.press("{up}{right.repeat(4)}{up}d").contains("Round 1: 0 stops left")
  expect sitting.press("\r").contains("Switch OFF 1, 3.")
  expect sitting.press("m{up}l").contains("Kitchen A: Breaker 2.")
}

test "the cottage's first answer goes as README.md shows" {
  var sitting = in_cottage()
  expect sitting.press("2").contains("Switch OFF 1-6. Switch all the others on.")
  screen = sitting.press("m l")
  expect screen.contains("Cellar P (washer): Could be 7-12.")
  expect sidebar_words(screen, 80).starts_with(
    "Round 1: 15 stops left Cellar P (washer) Could be 7-12. Next: Study N, up the stairs"
  )
}

test "the example cottage is mapped in four rounds" {
  var sitting = in_mapped_cottage()
  record = sitting.state.project.survey
  expect record.rounds.size == 4
  for outlet, breaker in cottage_breakers { expect record.verdict(outlet) == :assigned(breaker) }
}

test "the figure can't walk through a wall or a ceiling" {
  var sitting = in_flat()
  _ = sitting.press("2m{up}{up}{right.repeat(9)}+")
  expect sitting.state.stage is :walking(walk) and walk.figure == at(3, 1)
}

test "Space follows the tour, and ends at the panel" {
  var sitting = in_flat()
  expect sitting.press("2m").contains("Next: Kitchen A")
  expect sitting.press(" ").contains("Plug in the lamp.")
  expect sitting.press("d l").contains("Next: Den C")
  expect sitting.press(" l ").contains("That's the round.")
  expect sitting.state.stage is :walking(walk) and walk.figure == at(1, 2)
}

test "a stop that's passed over comes up again at the end" {
  var sitting = in_flat()
  expect sitting.press("2m  d d").contains("Next: Kitchen A")
}

test "a dotted trail leads through the door" {
  screen = in_flat().press("2m d l")
  expect screen.contains("│ ●     │ · · ? │") and screen.contains("· ·Den  │")
  expect screen.contains("│     @☼│       │")
}

test "the stairs lead to a stop on another floor" {
  var sketch = flat()
  sketch.add_room("Cellar", Outline.between(at(0, 0, -1), at(4, 4, -1)))
  sketch.add_stairs(at(2, 2, -1))
  sketch.place_panel(at(1, 2, -1))
  var sitting = Sitting.new(Project.untested(sketch, 4))
  expect sitting.press("2m").contains("up the")
  expect sitting.press("+").contains("Stand on stairs")
  expect sitting.press("{right}+").contains("Ground floor")
}

test "the directions say when the next stop is downstairs" {
  var sitting = in_cottage()
  screen = sitting.press("2m{" ".repeat(16)}d")
  expect screen.contains("Bath M: Could be 1-6.")
  expect sidebar_words(screen, 80).contains("Next: Cellar P (washer), down the stairs")
}

test "ending a round early has to be confirmed" {
  var sitting = in_flat()
  expect sitting.press("2m{up}d\r").contains("2 stops have no answer yet")
  expect sitting.press("{escape}").contains("Round 1: 2 stops left")
  expect sitting.press("\ry").contains("Then visit 3 outlets.")
}

test "an outlet that's sketched during a round joins the walk" {
  var sitting = in_flat()
  expect sitting.press("2m{up}d1{right}o2").contains("Round 1: 3 stops left")
}

test "the figure goes back to the panel if the room that it's in is erased" {
  var sitting = in_cottage()
  _ = sitting.press("2m")
  _ = sitting.answer_at("M", "")
  expect sitting.press_at("M", "1xx").contains("Erase Bath?")
  screen = sitting.press("y2")
  expect screen.contains("Round 1: 15 stops left") and screen.contains("Next: Cellar P (washer)")
  expect sitting.state.stage is :walking(walk) and walk.figure == sitting.state.project.sketch.panel
}

test "the stops follow a change that's made on another screen during a walk" {
  var sitting = in_flat()
  check_keys(edit sitting, "2m d")
  (keys, stops) = each(
    ("1{right}o", "3 stops"),
    ("1{down}{right}{right}x", "1 stop"),
    ("3{up}ry", "3 stops"),
    ("1p\x7f1\r", "2 stops"),
  )
  check_keys(edit sitting, keys + "2")
  expect sitting.press("").contains("Round 1: {stops} left")
}
