// The panel directory, as plain text to print and tape inside the panel's door.
import unicode
import extra/tui { Frame, Run }
import ./drawing { Window }
import ./house { House }
import ./project { CardEntry, Project }
import ./survey { OutletId }
import ./wording

pub const file_name = "panel-directory.txt"

const page_columns = 79
const entry_columns = 31

pub fn text(current: Project) -> Text {
  heading: List<Text> = ["PANEL DIRECTORY", wording.caution, tally(current)]
  sections = [
    heading,
    card(current),
    findings(current, "TO RETEST", current.outlets_that_are(:conflict)),
    findings(current, "NOT SETTLED YET", current.outlets_that_are(:open)),
    findings(current, "MAPPED, WITH SOME ANSWERS SET ASIDE", retested(current)),
    floor_plans(current.sketch),
  ]

  sections.filter(lines => not lines.is_empty()).map(lines => lines.join("\n")).join("\n\n") + "\n"
}

fn tally(current: Project) -> Text {
  total = current.sketch.outlets.size.with_noun("outlet", "outlets")
  "Mapped: {current.assigned_count()} of {total}. Double-checked: {current.double_checked_count()}."
}

// Lays the breakers out as a panel does, with odd numbers on the left and even ones on the right.
fn card(current: Project) -> List<Text> {
  var lines: List<Text> = [card_rule("┌", "┬", "┐")]
  for pair in current.card_entries().chunks(2) {
    if lines.size > 1 { lines.push(card_rule("├", "┼", "┤")) }
    entries = pair.map(entry => wrapped(entry_text(current, entry), entry_columns))
    for row in 0..(entries.map(rows => rows.size).max() else 0) {
      names =
        [0, 1].map(side => unicode.pad_end(entries.get(side)?.get(row) else "", entry_columns))
      numbers = [0, 1].map(side => {
        if row == 0 and pair.get(side) is some(entry) {
          "{entry.circuit.breaker}".pad_start(2)
        } else {
          "  "
        }
      })

      lines.push("│ {names[0]} │ {numbers[0]} │ {numbers[1]} │ {names[1]} │")
    }
  }

  lines.push(card_rule("└", "┴", "┘"))
  lines.append(
    wrapped(
      "A breaker may also feed lights, appliances, and outlets that weren't tested.",
      page_columns,
    )
  )
  lines
}

fn card_rule(left: Str, middle: Str, right: Str) -> Text {
  wide = "─".repeat(entry_columns + 2)
  "{left}{wide}{middle}────{middle}────{middle}{wide}{right}"
}

// Returns all that the card has beside one number.
fn entry_text(current: Project, entry: CardEntry) -> Text {
  (marks, number) = (current.survey.panel, entry.circuit.breaker)
  if marks.empty.has(number) { return wording.empty_slot }

  var text = if marks.is_breaker(number) {
    outlets_text(current.sketch, entry)
  } else {
    wording.tied_to(marks.other_half(number))
  }

  if marks.staying_on.has(number) { text.add("\n{wording.stays_on}") }
  if marks.labels.get(number) is some(label) { text.add("\nOld label: {label}") }
  text
}

// Returns a line for each room, such as "Kitchen: A (by the sink), B", and then one for any outlets
// that may yet turn out to be on this breaker.
fn outlets_text(sketch: House, entry: CardEntry) -> Text {
  if entry.is_unused() { return "no outlet found" }
  by_room = entry.circuit.outlets.group_by(outlet => Text(sketch.room_name_of(outlet)))
  var lines = by_room.map(
    (room, outlets) => "{room}: {outlets.map(outlet => sketch.tag_and_note(outlet)).join(", ")}"
  )
  if not entry.unsettled.is_empty() {
    lines.push("Maybe: {entry.unsettled.size.with_noun("unsettled outlet")}")
  }

  lines.join("\n")
}

fn retested(current: Project) -> List<OutletId> {
  current.sketch.outlets.keys().filter(outlet => {
    current.survey.verdict(outlet) is :assigned(_)
      and current.survey.answers_at(outlet).any(answer => answer.is_set_aside)
  })
}

// Lists these outlets, with every answer that was given at each.
fn findings(current: Project, title: Str, outlets: [OutletId]) -> List<Text> {
  if outlets.is_empty() { return [] }
  var lines: List<Text> = [title]
  for outlet in outlets {
    finding = wording.finding(current.survey, outlet)
    lines.append(wrapped("{current.sketch.outlet_name(outlet)}: {finding}", page_columns))
    for answer in current.survey.answers_at(outlet) {
      rows = wrapped(wording.answer(current.survey, answer), page_columns - 4)
      lines.append(rows.map(row => "    {row}"))
    }
  }

  lines
}

// Draws each floor with its outlets' letters. A wide house is cut into strips that fit the page.
fn floor_plans(sketch: House) -> List<Text> {
  var lines = List<Text>()
  for floor in Set.of(sketch.rooms.map(room => room.outline.floor)).keys().sorted() {
    whole = Window.around(drawing.outlines_on(sketch, floor), floor) else panic("it has a room")
    for left in whole.left..=whole.right by page_columns / 2 {
      strip = Window { ..whole, left, right: min(whole.right, left + page_columns / 2 - 1) }
      if not lines.is_empty() { lines.push("") }
      lines.push(
        drawing.floor_name(floor) + if left == whole.left { "" } else { ", further right" }
      )
      lines.append(drawn(sketch, strip).lines().map(line => Text(line)))
    }
  }

  lines
}

fn drawn(sketch: House, window: Window) -> Text {
  var frame = Frame.new(((window.right - window.left + 1) * 2, window.bottom - window.top + 1))
  window.draw_rooms(edit frame, sketch)
  window.draw_contents(edit frame, sketch)
  window.draw_tags(edit frame, sketch)
  frame.text()
}

fn wrapped(paragraphs: Str, columns: Size) -> List<Text> {
  rows = tui.wrap([Run { text: paragraphs }], columns)
  rows.map(row => Text(row.map(run => run.text).join("").trim_end()))
}
