import ./house { Outline }
import ./panel { Mark }
import ./reading { read_card }
import ./samples {
  Fates, SmallBreaker, at, cottage_wiring, flat, play_round, room_names, tested_house,
}
import ./survey { Breaker, Lamp, Round }
import ./typing { in_cottage }

// Breaker 1 is off in the first round and breaker 2 in the second. Each outlet has two answers.
fn tested(answers: [(Lamp, Lamp)]) -> Project {
  var current = Project.untested(flat(), 3)
  current.start_round(Round { off: [1] })
  for outlet, (first, _) in answers { current.record(outlet, first) }
  current.start_round(Round { off: [2] })
  for outlet, (_, second) in answers { current.record(outlet, second) }
  current
}

test "the directory lists each breaker's outlets, and shows where they are" {
  var current = tested([(:dark, :lit), (:dark, :lit), (:lit, :dark)])
  current.change_sketch(:rename(at(1, 1), "behind the refrigerator"))
  expect text(current) == """
    PANEL DIRECTORY
    These are lamp test results only. Treat all wiring as live.
    Mapped: 3 of 3 outlets. Double-checked: 0.

    ┌─────────────────────────────────┬────┬────┬─────────────────────────────────┐
    │ Kitchen: A (behind the          │  1 │  2 │ Den: C                          │
    │ refrigerator), B                │    │    │                                 │
    ├─────────────────────────────────┼────┼────┼─────────────────────────────────┤
    │ no outlet found                 │  3 │    │                                 │
    └─────────────────────────────────┴────┴────┴─────────────────────────────────┘
    A breaker may also feed lights, appliances, and outlets that weren't tested.

    Ground floor
    ┌───────┬───────┐
    │ A     │     C │
    │ []Kit…   Den  │
    │     B │       │
    └───────┴───────┘

    """
}

test "the directory screen counts the unsettled outlets, and has none once the cottage is mapped" {
  var sitting = in_cottage()
  screen = sitting.press("4")
  expect screen.contains("│ Maybe: 16 unsettled outlets     │  1 │")
  expect not screen.contains("no outlet found")

  _ = sitting.map_house(cottage_wiring)
  expect not sitting.press("4").contains("Maybe")
  expect sitting.state.directory == """
    PANEL DIRECTORY
    These are lamp test results only. Treat all wiring as live.
    Mapped: 16 of 16 outlets. Double-checked: 0.

    ┌─────────────────────────────────┬────┬────┬─────────────────────────────────┐
    │ Kitchen: E, H                   │  1 │  2 │ Kitchen: F (by the sink)        │
    ├─────────────────────────────────┼────┼────┼─────────────────────────────────┤
    │ Living room: A, B, D (behind    │  3 │  4 │ Kitchen: G (refrigerator)       │
    │ the sofa)                       │    │    │                                 │
    ├─────────────────────────────────┼────┼────┼─────────────────────────────────┤
    │ no outlet found                 │  5 │  6 │ Bath: M                         │
    ├─────────────────────────────────┼────┼────┼─────────────────────────────────┤
    │ Living room: C                  │  7 │  8 │ no outlet found                 │
    │ Hall: I                         │    │    │                                 │
    │ Bedroom: L                      │    │    │                                 │
    ├─────────────────────────────────┼────┼────┼─────────────────────────────────┤
    │ Bedroom: J, K                   │  9 │ 10 │ Study: N, O (desk)              │
    ├─────────────────────────────────┼────┼────┼─────────────────────────────────┤
    │ no outlet found                 │ 11 │ 12 │ Cellar: P (washer)              │
    └─────────────────────────────────┴────┴────┴─────────────────────────────────┘
    A breaker may also feed lights, appliances, and outlets that weren't tested.

    Basement
    ┌───────────────────┐
    │ []              P │
    │                   │
    │       Cellar      │
    │                   │
    │                   │
    │               ▲   │
    └───────────────────┘

    Ground floor
    ┌─────────────────────┬───────────────────┐
    │ A         B         │ E       F         │
    │                   C │                   │
    │                     │                 G │
    │     Living room     │      Kitchen      │
    │                                         │
    │                     │                   │
    │ D                   │                 H │
    ├───────  ────────────┴─────  ────────────┤
    │     Hall    I                           │
    │                                     ▼   │
    ├───────────  ────┬───  ────┬───  ────────┤
    │                 │         │             │
    │ J               │         │           O │
    │     Bedroom     │  Bath M │    Study    │
    │                 │         │             │
    │   K           L │         │ N           │
    └─────────────────┴─────────┴─────────────┘

    """
}

test "an outlet that isn't assigned is under no breaker, and its answers are printed" {
  var current = tested([(:dark, :lit), (:lit, :lit)])
  current.record(0, :dark)
  page = text(current)
  printed = read_card(page)
  expect printed[1] == ["Maybe: 1 unsettled outlet"] and printed[2] == printed[1]
  expect printed[3] == ["Maybe: 2 unsettled outlets"]
  expect page.contains("""
    TO RETEST
    Kitchen A: No breaker fits all of its answers.
        Round 1: dark with 1 off
        Round 2: lit with 2 off
        Round 2: dark with 2 off

    NOT SETTLED YET
    Kitchen B: Could be 3, but not yet seen dark.
        Round 1: lit with 1 off
        Round 2: lit with 2 off
    Den C: Could be 1-3.
    """)

  current.take_back(0)
  expect text(current).contains("SET ASIDE\nKitchen A: Breaker 1.")
  expect text(current).contains("Round 2 (set aside): dark with 2 off")
}

// Returns a house with four breakers, and this many outlets in its kitchen.
fn kitchen(outlet_count: Size) -> Project {
  var current = Project.untested(House.new(), 4)
  current.change_sketch(:add_room("Kitchen", Outline.between(at(0, 0), at(9, 2))))
  for id in 0..outlet_count { current.change_sketch(:add_outlet(at(1 + id, 1))) }
  current
}

test "a breaker that an unsettled outlet may be on isn't shown as unused" {
  var current = kitchen(2)
  play_round(edit current, [1, 2], [(0, :dark), (1, :lit)])
  expect not text(current).contains("no outlet found")
  expect text(current).contains("""
    ┌─────────────────────────────────┬────┬────┬─────────────────────────────────┐
    │ Maybe: 1 unsettled outlet       │  1 │  2 │ Maybe: 1 unsettled outlet       │
    ├─────────────────────────────────┼────┼────┼─────────────────────────────────┤
    │ Maybe: 1 unsettled outlet       │  3 │  4 │ Maybe: 1 unsettled outlet       │
    └─────────────────────────────────┴────┴────┴─────────────────────────────────┘
    """)

  current.change_sketch(:add_outlet(at(3, 1)))
  expect text(current).contains("""
    ┌─────────────────────────────────┬────┬────┬─────────────────────────────────┐
    │ Maybe: 2 unsettled outlets      │  1 │  2 │ Maybe: 2 unsettled outlets      │
    ├─────────────────────────────────┼────┼────┼─────────────────────────────────┤
    │ Maybe: 2 unsettled outlets      │  3 │  4 │ Maybe: 2 unsettled outlets      │
    └─────────────────────────────────┴────┴────┴─────────────────────────────────┘
    """)
}

test "an entry ends with its unsettled outlets, and one to retest counts for no breaker" {
  var current = kitchen(4)
  play_round(edit current, [1, 2], [(0, :dark), (1, :dark), (2, :dark), (3, :dark), (3, :lit)])
  play_round(edit current, [1, 3], [(0, :dark), (1, :lit)])
  expect text(current).contains("""
    ┌─────────────────────────────────┬────┬────┬─────────────────────────────────┐
    │ Maybe: 2 unsettled outlets      │  1 │  2 │ Kitchen: B                      │
    │                                 │    │    │ Maybe: 1 unsettled outlet       │
    ├─────────────────────────────────┼────┼────┼─────────────────────────────────┤
    │ no outlet found                 │  3 │  4 │ no outlet found                 │
    └─────────────────────────────────┴────┴────┴─────────────────────────────────┘
    """)
}

test "the card has each number's marks and old label, after its outlets" {
  var current = kitchen(1)
  play_round(edit current, [3], [(0, :dark)])
  play_round(edit current, [], [(0, :lit)])
  current.toggle_mark(:tied, 1)
  current.toggle_mark(:stays_on, 1)
  current.toggle_mark(:empty, 2)
  current.set_label(3, "Freezer")
  current.set_label(4, "Kitchen")
  expect text(current).contains("""
    ┌─────────────────────────────────┬────┬────┬─────────────────────────────────┐
    │ Kitchen: A                      │  1 │  2 │ Empty slot                      │
    │ Stays on                        │    │    │                                 │
    ├─────────────────────────────────┼────┼────┼─────────────────────────────────┤
    │ Tied to 1                       │  3 │  4 │ no outlet found                 │
    │ Stays on                        │    │    │ Old label: Kitchen              │
    │ Old label: Freezer              │    │    │                                 │
    └─────────────────────────────────┴────┴────┴─────────────────────────────────┘
    """)
}

test "marks change what the earlier answers show, and clearing them brings the page back" {
  var current = kitchen(5)
  play_round(edit current, [1, 2], [(0, :dark), (1, :lit), (3, :dark), (4, :dark), (4, :lit)])
  play_round(edit current, [1, 3], [(0, :lit), (1, :dark), (2, :dark)])
  play_round(edit current, [4], [(2, :lit), (3, :lit)])
  first = text(current)
  expect [0, 1, 2, 3, 4].map(outlet => current.survey.verdict(outlet))
    == [:assigned(2), :assigned(3), :open, :open, :conflict]

  current.toggle_mark(:tied, 1)
  expect [1, 2].all(outlet => wording.finding(current.survey, outlet) == "Breaker 1+3.")
  printed = read_card(text(current))
  expect printed[1] == ["Kitchen: B, C", "Maybe: 1 unsettled outlet"]
  expect printed[2] == ["Kitchen: A", "Maybe: 1 unsettled outlet"]
  expect printed[3] == ["Tied to 1"] and printed[4] == ["no outlet found"]
  expect read_section(text(current), "TO RETEST") == ["Kitchen E"]

  current.toggle_mark(:empty, 2)
  expect read_section(text(current), "TO RETEST") == ["Kitchen A", "Kitchen E"]
  expect wording.finding(current.survey, 3) == "Breaker 1+3."

  current.toggle_mark(:tied, 1)
  current.toggle_mark(:empty, 2)
  expect text(current) == first
}

test "long names and a wide house still fit the page" {
  var current = tested([(:dark, :lit)])
  current.change_sketch(:rename(at(2, 2), "台所".repeat(60)))
  current.set_label(2, "台所".repeat(60))
  current.change_sketch(:add_room("Barn", Outline.between(at(8, 0), at(70, 4))))
  current.change_sketch(:add_outlet(at(69, 1)))
  page = text(current)
  expect page.lines().all(line => tui.display_width(line) <= page_columns)
  expect page.contains("Ground floor, further right") and page.contains("D │")
}

// Returns the names of the outlets that are listed under this title.
fn read_section(page: Str, title: Str) -> List<Text> {
  section = page.cut_text("\n{title}\n").1 else return []
  lines = section.cut_text("\n\n").0.lines().filter(line => not line.starts_with(" "))
  lines.map(line => Text(line.cut(':').0))
}

test "the printed page has each outlet beside its breaker, or else among those to test" (
  fates: Fates,
) {
  var mapped = Map<Int, List<OutletId>>()
  var to_retest = List<Text>(), unsettled = List<Text>(), remapped = List<Text>()
  for outlet, fate in fates {
    if fate.breaker() is some(breaker) { mapped.get_or_insert(breaker, []).push(outlet) }
    name = "{room_names[outlet % 3]} {house.tag(outlet)}"
    match fate {
      :mapped(_) | :double_checked(_) => {}
      :untested | :never_lit(_) => unsettled.push(name)
      :contradicted(_) => to_retest.push(name)
      :remapped(_, _) => remapped.push(name)
    }
  }

  page = text(tested_house(fates))
  printed = read_card(page)
  expect printed.keys().sorted() == [1, 2, 3, 4, 5, 6, 7]
  for breaker, lines in printed {
    var expected = List<Text>()
    for room, outlets in (mapped.get(breaker) else []).group_by(outlet => outlet % 3) {
      expected.push("{room_names[room]}:")
      expected.append(outlets.map(outlet => house.tag(outlet)))
    }

    maybe = fates.count(fate => fate is :untested or fate == :never_lit(SmallBreaker(breaker)))
    if maybe > 0 {
      expected.push("Maybe: {maybe} unsettled outlet{if maybe == 1 { "" } else { "s" }}")
    }

    expect lines.join(" ").replace(",", "")
      == if expected.is_empty() { "no outlet found" } else { expected.join(" ") }
  }

  expect read_section(page, "TO RETEST") == to_retest
  expect read_section(page, "NOT SETTLED YET") == unsettled
  expect read_section(page, "MAPPED, WITH SOME ANSWERS SET ASIDE") == remapped
  expect page.contains("Mapped: {fates.count(fate => fate.breaker() is not none)} of {fates.size} ")
  expect page.contains("Double-checked: {fates.count(fate => fate is :double_checked(_))}.")
}

type FewOutlets = Int where 0 <= it <= 3

// The bits of a round's number say which breakers are off. Each answer is for the next outlet.
type Step =
  | round(off: u8, answers: [Lamp?; 4])
  | answer(FewOutlets, Lamp)
  | take_back(FewOutlets)
  | retest(FewOutlets)
  | resize_panel(SmallBreaker)
  | toggle(Mark, SmallBreaker)

fn after_steps(steps: [Step]) -> Project {
  var current = kitchen(4)
  current.start_round(Round { off: [1, 2] })
  for step in steps {
    match step {
      :round(bits, answers) => {
        var off = List<Breaker>()
        for breaker in 1..=current.survey.breaker_count {
          if ((Int(bits) >> (breaker - 1)) & 1) == 1 { off.push(breaker) }
        }

        current.start_round(Round { off })
        for outlet, answer in answers {
          if answer is some(lamp) { current.record(outlet, lamp) }
        }
      }
      :answer(outlet, lamp) => current.record(outlet, lamp)
      :take_back(outlet) => current.take_back(outlet)
      :retest(outlet) => current.retest(outlet)
      // Either of these may be refused.
      :resize_panel(count) => current.set_breaker_count(count) catch _ {}
      :toggle(mark, pick) => current.toggle_mark(
        mark,
        1 + pick % current.survey.breaker_count,
      ) catch _ {}
    }
  }

  current
}

// This works from the bare answers, and uses none of the survey's verdicts.
test "each breaker's entry accounts for every outlet that it fits" (steps: List<Step>) {
  current = after_steps(steps)
  record = current.survey
  var assigned = Map<Int, List<Text>>(), unsettled = Map<Int, Int>()
  for outlet in 0..4 {
    answers = record.answers_at(outlet).filter(answer => not answer.is_set_aside)
    var fitting = List<Breaker>()
    for number in 1..=record.breaker_count {
      other = record.panel.partners.get(number) else number
      fits = answers.all(answer => {
        off = record.rounds[answer.round].off
        if off.has(number) == off.has(other) { return (answer.lamp is :dark) == off.has(number) }
        answers.all(again => again.round != answer.round or again.lamp == answer.lamp)
      })

      if fits and not record.panel.empty.has(number) { fitting.push_unique(min(number, other)) }
    }

    if fitting is [only] and Set.of(answers.map(answer => answer.lamp)).size == 2 {
      assigned.get_or_insert(only, []).push(house.tag(outlet))
    } else {
      for breaker in fitting { unsettled.increment(breaker) }
    }
  }

  printed = read_card(text(current))
  expect printed.size == record.breaker_count
  for breaker, lines in printed {
    var expected = List<Text>()
    if record.panel.empty.has(breaker) { expected.push("Empty slot") }
    if record.panel.partners.get(breaker) == breaker - 2 { expected.push("Tied to {breaker - 2}") }
    if assigned.get(breaker) is some(tags) { expected.push("Kitchen: {tags.join(", ")}") }
    if unsettled.get(breaker) is some(count) {
      expected.push("Maybe: {count} unsettled outlet{if count == 1 { "" } else { "s" }}")
    }

    if expected.is_empty() { expected.push("no outlet found") }
    if record.panel.staying_on.has(breaker) { expected.push("Stays on") }
    expect lines == expected
  }
}

test "undoing a mark brings back the earlier findings" (steps: List<Step>, mark: Mark, pick: u8) {
  before = after_steps(steps)
  chosen: Breaker = 1 + pick % before.survey.breaker_count
  var current = copy before
  current.toggle_mark(mark, chosen) catch _ {
    expect current == before
    return
  }

  // A pair is tied again from its lower half.
  current.toggle_mark(mark, min(chosen, before.survey.panel.other_half(chosen)))
  for outlet in 0..4 {
    expect current.survey.verdict(outlet) == before.survey.verdict(outlet)
  }

  // Untying leaves "stays on" on a half that the tie spread it to.
  if mark is not :tied or current.survey.panel.staying_on == before.survey.panel.staying_on {
    expect text(current) == text(before)
  }
}
