// The names that are written beside the sheet's map, or under it.
import unicode
import ../grid { Square }
import ../plaza { Name, Plaza }
import ../wording { group_label, window_label }
import ./page { broken_into_lines, fits }
import ./strips { Strip }

// What's written beside the map, or under it, for the speaker or the window on a square.
pub data Label { square: Square, text: Text }

// A row of the map with the labels that fit beside it, and those that don't.
pub data LabeledRow { line: Text, left_over: List<Label> }

fn is_given(name: Name) -> Bool { not unicode.trim(name).is_empty() }

spec fn wants_label(name: Name, square: Square, strip: Strip, row: Int) -> Bool {
  not unicode.trim(name).is_empty()
    and square.row == row
    and strip.first <= square.column < strip.end
}

// It has the letter or the number, and the name, of something that's on its square.
spec fn is_true_label(plaza: Plaza, label: Label) -> Bool {
  (any index, group in plaza.groups {
    group.speaker.square == label.square
      and group.name != ""
      and label.text == group_label(index, group)
  })
    or (any index, window in plaza.windows {
      window.square == label.square
        and window.name != ""
        and label.text == window_label(index, window)
    })
}

// The labels for one row of a strip, from west to east.
pub fn labels_in(plaza: Plaza, strip: Strip, row: Int) -> List<Label> {
  // **A label is that of a speaker or a window in this row of this strip,** which has a name.
  claim every label in result {
    label.square.row == row
      and strip.first <= label.square.column < strip.end
      and is_true_label(plaza, label)
  }

  // **None is missed.**
  claim every group in plaza.groups {
    if wants_label(group.name, group.speaker.square, strip, row) {
      any label in result { label.square == group.speaker.square }
    }
  }

  claim every window in plaza.windows {
    if wants_label(window.name, window.square, strip, row) {
      any label in result { label.square == window.square }
    }
  }

  claim every at in 1..result.size { result[at - 1].square.column <= result[at].square.column }

  // **A plaza with no names has no labels.**
  claim if plaza.groups.all(group => group.name == "")
      and plaza.windows.all(window => window.name == "") {
    result.is_empty()
  }

  var labels = List<Label>()
  for index, group in plaza.groups {
    square = group.speaker.square
    if square.row == row and strip.has(square) and is_given(group.name) {
      labels.push(Label { square, text: group_label(index, group) })
    }
  }

  for index, window in plaza.windows {
    square = window.square
    if square.row == row and strip.has(square) and is_given(window.name) {
      labels.push(Label { square, text: window_label(index, window) })
    }
  }

  labels.sorted_by(label => label.square.column)
}

// A line that wraps would spoil the map, so a label that would make it wrap is left over.
pub fn with_labels(squares: Str, labels: [Label]) -> LabeledRow {
  claim result.line == squares or unicode.display_width(result.line) <= 80
  claim if labels.is_empty() { result.line == squares and result.left_over.is_empty() }

  var line: Text = squares, separator = "  ", left_over = List<Label>()
  for label in labels {
    longer = "{line}{separator}{label.text}"
    if fits(longer) {
      line = longer
      separator = ", "
    } else {
      left_over.push(label)
    }
  }

  LabeledRow { line, left_over }
}

// The lines of the list under a strip.
pub fn listed(labels: [Label]) -> List<Text> {
  var lines = List<Text>()
  for label in labels {
    if edit lines.last() is some(line) and fits("{line}, {label.text}") {
      line.add(", {label.text}")
    } else {
      lines.append(broken_into_lines(label.text))
    }
  }

  lines
}
