// The arrangement as plain text, to print and take to the plaza.
import unicode
import ./grid { Side, Square, meters_per_square }
import ./map
import ./plaza { Name, Plaza }
import ./rules { are_too_close, has_no_plan, is_quietest_plan }
import ./sound { in_decibels, top_step }
import ./survey { Setting, Survey }
import ./wording { group_label, window_label }

pub const title = "SHARING THE DANCE PLAZA"

// No line of the map is wider than this many columns.
const page_width = 80

// The rulers are marked every this many squares.
const ruler_gap = 5
const ruler_width = 4

// A map of more squares than this across doesn't fit on the page, and is printed in strips.
const widest_whole_map = 38
const strip_width = 35

// The map's columns from `first` up to, but not including, `end`.
data Strip { first: Int, end: Int }

// What's written beside the map, or under it, for the speaker or the window on a square.
data Label { square: Square, text: Text }

// There's a sheet only for an accepted plan that has a group in it.
pub fn of(survey: Survey) -> Text? {
  claim (result is none)
    == (are_too_close(survey.plaza) or has_no_plan(survey.plaza) or survey.plaza.groups.is_empty())
  claim result is none or speakers_table called
  claim before speakers_table(drawn, setting) {
    drawn == survey.plaza and is_quietest_plan(drawn, setting.dials)
  }

  setting = try survey.accepted()
  plaza = survey.plaza
  if plaza.groups.is_empty() { return none }

  var sections: List<Text> = [
    "{title}\n",
    "Set each dial to this step, out of {top_step}. Places are in meters east and south\n"
      + "of the map's north-west corner.\n",
    speakers_table(plaza, setting),
    drawing(survey),
    "A→ speaker and the way it faces   a dancing area   * worst spot   #1 window\n",
    "With the street at {plaza.street_noise} dB, each song is this far above the rest.\n",
    groups_table(plaza, setting),
  ]

  if not plaza.windows.is_empty() { sections.push(windows_table(plaza, setting)) }
  sections.join("\n")
}

fn speakers_table(plaza: Plaza, setting: Setting) -> Text {
  // Each group has a row, with its own dial.
  claim before unicode.format_table(rows, _) {
    rows.size == plaza.groups.size + 1 and every group in 0..plaza.groups.size {
      rows[group + 1].get(1) is some(cell)
        and setting.dials.get(group) is some(step)
        and cell == "{step}"
    }
  }

  var rows: List<List<Text>> = [["Speaker", "Dial", "Place", "Facing", "Power"]]
  for index, group in plaza.groups {
    speaker = group.speaker
    rows.push([
      group_label(index, group),
      "{setting.dials[index]}",
      wording.place(speaker.square.center()),
      speaker.heading.title,
      "{speaker.power} dB",
    ])
  }

  unicode.format_table(rows, [:left, :right, :left, :left, :right])
}

fn groups_table(plaza: Plaza, setting: Setting) -> Text {
  var rows: List<List<Text>> = [["Group", "From", "To", "Worst spot", "Lead", "Margin"]]
  for index, group in plaza.groups {
    (first, last) = group.area.corners()
    worst = setting.worst_spots[index]
    rows.push([
      group_label(index, group),
      wording.place(first),
      wording.place(last),
      wording.place(worst.point),
      "{in_decibels(worst.lead)} dB",
      "{group.margin} dB",
    ])
  }

  unicode.format_table(rows, [:left, :left, :left, :left, :right, :right])
}

fn windows_table(plaza: Plaza, setting: Setting) -> Text {
  var rows: List<List<Text>> = [["Window", "Place", "Music", "Limit"]]
  for index, window in plaza.windows {
    rows.push([
      window_label(index, window),
      wording.place(window.square.center()),
      "{in_decibels(setting.window_levels[index])} dB",
      "{window.limit} dB",
    ])
  }

  unicode.format_table(rows, [:left, :left, :right, :right])
}

fn strips(columns: Side) -> List<Strip> {
  // **Each column is in one strip.** They go from west to east, with no gap or overlap.
  claim not result.is_empty() and result[0].first == 0 and result[result.size - 1].end == columns
  claim every at in 1..result.size { result[at].first == result[at - 1].end }

  // **Each strip fits on the page,** with its ruler.
  claim every strip in result {
    strip.first < strip.end
      and ruler_width + (strip.end - strip.first) * map.columns_per_square <= 80
  }

  if columns <= widest_whole_map { return [Strip { first: 0, end: columns }] }

  List.filled_by(columns.ceil_div(strip_width), index => Strip {
    first: index * strip_width,
    end: min((index + 1) * strip_width, columns),
  })
}

fn drawing(survey: Survey) -> Text {
  strips(survey.plaza.extent.columns).map(strip => strip_drawing(survey, strip)).join("\n")
}

fn strip_drawing(survey: Survey, strip: Strip) -> Text {
  var ruler = " ".repeat(ruler_width)
  for column in strip.first..strip.end by ruler_gap {
    ruler.add("{column * meters_per_square}".pad_end(ruler_gap * map.columns_per_square))
  }

  var lines = "{ruler.trim_end()}\n", left_over = List<Label>()
  for row in 0..survey.plaza.extent.rows {
    mark: Text = if row % ruler_gap == 0 { "{row * meters_per_square} " } else { "" }
    var line = mark.pad_start(ruler_width)
    for column in strip.first..strip.end { line.add(map.tile(survey, Square { column, row }).text) }
    (labeled, others) = with_labels(line, labels_in(survey.plaza, strip, row))
    lines.add("{labeled.trim_end()}\n")
    left_over.append(others)
  }

  if not left_over.is_empty() {
    lines.add("Also on this map:\n{listed(left_over).join("\n")}\n")
  }

  lines
}

fn Strip.has(self, square: Square) -> Bool { @first <= square.column < @end }

fn is_given(name: Name) -> Bool { not unicode.trim(name).is_empty() }

spec fn wants_label(name: Name, square: Square, strip: Strip, row: Int) -> Bool {
  not unicode.trim(name).is_empty()
    and square.row == row
    and strip.first <= square.column < strip.end
}

// It has the letter or the number, and the name, of something that's on its square.
spec fn is_true_label(plaza: Plaza, label: Label) -> Bool {
  (any index, group in plaza.groups {
    group.speaker.square == label.square
      and group.name != ""
      and label.text == group_label(index, group)
  })
    or (any index, window in plaza.windows {
      window.square == label.square
        and window.name != ""
        and label.text == window_label(index, window)
    })
}

// The labels for one row of a strip, from west to east.
fn labels_in(plaza: Plaza, strip: Strip, row: Int) -> List<Label> {
  // **A label is that of a speaker or a window in this row of this strip,** which has a name.
  claim every label in result {
    label.square.row == row
      and strip.first <= label.square.column < strip.end
      and is_true_label(plaza, label)
  }

  // **None is missed.**
  claim every group in plaza.groups {
    if wants_label(group.name, group.speaker.square, strip, row) {
      any label in result { label.square == group.speaker.square }
    }
  }

  claim every window in plaza.windows {
    if wants_label(window.name, window.square, strip, row) {
      any label in result { label.square == window.square }
    }
  }

  claim every at in 1..result.size { result[at - 1].square.column <= result[at].square.column }

  // **A plaza with no names has no labels.**
  claim if plaza.groups.all(group => group.name == "")
      and plaza.windows.all(window => window.name == "") {
    result.is_empty()
  }

  var labels = List<Label>()
  for index, group in plaza.groups {
    square = group.speaker.square
    if square.row == row and strip.has(square) and is_given(group.name) {
      labels.push(Label { square, text: group_label(index, group) })
    }
  }

  for index, window in plaza.windows {
    square = window.square
    if square.row == row and strip.has(square) and is_given(window.name) {
      labels.push(Label { square, text: window_label(index, window) })
    }
  }

  labels.sorted_by(label => label.square.column)
}

fn fits(line: Str) -> Bool { unicode.display_width(line) <= page_width }

// Returns the row's line with the labels that fit beside it, and the others. A line that wraps
// would spoil the map.
fn with_labels(squares: Str, labels: [Label]) -> (Text, List<Label>) {
  claim result.0 == squares or unicode.display_width(result.0) <= 80
  claim if labels.is_empty() { result.0 == squares and result.1.is_empty() }

  var line: Text = squares, separator = "  ", others = List<Label>()
  for label in labels {
    longer = "{line}{separator}{label.text}"
    if fits(longer) {
      line = longer
      separator = ", "
    } else {
      others.push(label)
    }
  }

  (line, others)
}

// The lines of the list under a strip.
fn listed(labels: [Label]) -> List<Text> {
  var lines = List<Text>()
  for label in labels {
    if edit lines.last() is some(line) and fits("{line}, {label.text}") {
      line.add(", {label.text}")
    } else {
      lines.append(broken_into_lines(label.text))
    }
  }

  lines
}

// A letter keeps its accents, unless they're wider than the page by themselves.
fn broken_into_lines(text: Str) -> List<Text> {
  var lines = List<Text>(), line = ""
  for grapheme in unicode.graphemes(text) {
    pieces: List<Text> = if fits(grapheme) {
      [grapheme]
    } else {
      grapheme.char_list().map(char => "{char}")
    }

    for piece in pieces {
      if not fits(line + piece) { lines.push(replace(edit line, "")) }
      line.add(piece)
    }
  }

  lines + [line]
}

// Why `of` has no sheet for this survey.
pub fn why_not(survey: Survey) -> Str {
  claim (result == "groups are too close") == are_too_close(survey.plaza)

  if survey.plaza.groups.is_empty() {
    "there are no groups"
  } else if survey.finding is :too_close(_) {
    "groups are too close"
  } else {
    "no setting works"
  }
}
