import json
import ./project { Project }
import ./samples { flat }
import ./survey { Survey }

test "a tie needs a free number below, and either half unties it" {
  var survey = Survey.new(12)
  expect survey.toggle_mark(:tied, 11) fails :none_below
  survey.toggle_mark(:tied, 5)
  expect survey.panel.other_half(5) == 7 and survey.panel.other_half(7) == 5
  expect survey.toggle_mark(:tied, 3) fails :below_is_tied
  survey.toggle_mark(:tied, each(5, 7))
  expect survey == Survey.new(12)
  survey.toggle_mark(:empty, 9)
  expect survey.toggle_mark(:tied, 7) fails :below_is_empty
}

test "an empty slot has no other mark and no label, whichever comes first" {
  var survey = Survey.new(12)
  survey.toggle_mark(:empty, 9)
  expect survey.toggle_mark(each(Mark.tied, Mark.stays_on), 9) fails :is_empty
  expect survey.set_label(9, "Spare") fails :is_empty

  survey.toggle_mark(:tied, 1)
  survey.toggle_mark(:stays_on, 2)
  survey.set_label(4, "Kitchen")
  expect survey.toggle_mark(:empty, each(1, 2, 3, 4)) fails :is_described
}

test "both halves of a pair stay on, or neither does" {
  var survey = Survey.new(12)
  survey.toggle_mark(:stays_on, each(5, 7))
  survey.toggle_mark(:tied, 5)
  expect survey.panel.staying_on.keys().sorted() == [5, 7]
  survey.toggle_mark(:stays_on, each(5, 7))
  expect survey.panel.staying_on.is_empty()
  survey.toggle_mark(:stays_on, 7)
  survey.toggle_mark(:tied, 7)
  expect survey.panel.staying_on.keys().sorted() == [5, 7] and survey.panel.partners.is_empty()
}

test "each half has its own label, and a blank one removes it" {
  var survey = Survey.new(4)
  survey.toggle_mark(:tied, 1)
  survey.set_label(1, "Oven")
  survey.set_label(3, "Range")
  survey.set_label(1, "")
  expect survey.panel.labels == Map.of_pairs([(3, "Range")])
}

test "the panel keeps a breaker, and every number that's described" {
  var survey = Survey.new(2)
  survey.toggle_mark(:empty, 1)
  expect survey.toggle_mark(:empty, 2) fails :no_breaker_left
  expect survey.set_breaker_count(1) fails :no_breaker_left

  survey.set_breaker_count(12)
  match each(0..4) {
    0 => survey.toggle_mark(:empty, 9)
    1 => survey.toggle_mark(:tied, 7)
    2 => survey.toggle_mark(:stays_on, 9)
    else => survey.set_label(9, "Shed")
  }

  expect survey.set_breaker_count(8) fails :cuts_off
  survey.set_breaker_count(9)
}

fn with_panel(description: Str) -> Text {
  sketch = json.encode(flat())
  `{"sketch": ` + sketch + `, "survey": {"breaker_count": 4` + description + "}}"
}

test "an older file opens with no marks, and the marks are saved" {
  var current = json.decode_saved<Project>(with_panel(""))
  expect current == Project.untested(flat(), 4)
  current.toggle_mark(:tied, 1)
  current.toggle_mark(:stays_on, 1)
  current.toggle_mark(:empty, 2)
  current.set_label(4, "Kitchen")
  expect json.decode_saved<Project>(json.encode(current)) == current
}

test "a file with marks that she couldn't have made isn't read" {
  _ = json.decode_saved<Project>(with_panel(`, "panel": {"partners": [[1, 3], [3, 1]]}`))
  marks = each(
    `{"empty": [1, 2, 3, 4]}`,
    `{"empty": [5]}`,
    `{"empty": [1], "staying_on": [1]}`,
    `{"empty": [1], "labels": [[1, "Spare"]]}`,
    `{"partners": [[1, 3]]}`,
    `{"partners": [[1, 2], [2, 1]]}`,
    `{"partners": [[3, 5], [5, 3]]}`,
    `{"partners": [[1, 3], [3, 1]], "staying_on": [3]}`,
    `{"labels": [[1, ""]]}`,
    `{"labels": [[1, "\u001b[2J"]]}`,
  )
  expect json.decode_saved<Project>(with_panel(`, "panel": ` + marks)) fails json.Error { .. }
}
