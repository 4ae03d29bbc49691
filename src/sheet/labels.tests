import ../example { at }
import ../grid { Area, Extent, Side }
import ../plaza { Group, Speaker, Window }
import ../testing/drawn_plazas { solved_example }
import ../testing/sheet_reader {
  labeled_rows, legend_line, lists_under, printed_strips, sheet_for, strips_and_bare_rows,
}

// One group, whose speaker is in row 3.
fn small_plaza(columns: Side, name: Name, windows: List<Window>) -> Plaza {
  Plaza {
    extent: Extent { columns, rows: 5 },
    groups: [
      Group {
        name,
        area: Area.between(at(4, 1), at(6, 2)),
        speaker: Speaker { square: at(5, 3), heading: :north },
      },
    ],
    windows,
  }
}

// Beside the map

test "a row's labels go from west to east, whether they're speakers or windows" {
  plaza = small_plaza(12, "Waltz", [
    Window { name: "Inn", square: at(11, 3), limit: 70 },
    Window { name: "School", square: at(0, 3), limit: 70 },
    Window { square: at(9, 3), limit: 70 },
  ])

  expect labeled_rows(plaza) == [(0, 3, "    #2· · · · A↑· · · #3· #1  #2 School, A Waltz, #1 Inn")]
}

test "a window's label has its # even where its square doesn't" {
  unnamed = List.filled_by(9, column => Window { square: at(column, 4), limit: 80 })
  plaza =
    small_plaza(12, "太极", unnamed + [Window { name: "Bakery", square: at(11, 0), limit: 80 }])
  expect labeled_rows(plaza) == [
    (0, 0, "  0 · · · · · · · · · · · 10  #10 Bakery"),
    (0, 3, "    · · · · · A↑· · · · · ·   A 太极"),
  ]
}

test "windows that are all ## on the map have their own numbers in their labels" {
  unnamed = List.filled_by(100, index => Window { square: at(7 + index / 5, index % 5), limit: 80 })
  plaza = small_plaza(28, "", unnamed + [Window { name: "Inn", square: at(27, 4), limit: 80 }])
  [(0, 4, line)] = labeled_rows(plaza) else panic("it isn't just the last row")
  expect line.ends_with("####  #101 Inn")
}

test "with no names, or only blank ones, there's nothing beside the map" {
  name = each("", " ", "\u{3000}")
  plaza = small_plaza(12, name, [Window { name, square: at(11, 3), limit: 70 }])
  [strip] = printed_strips(plaza) else panic("it isn't in one piece")
  expect strip.lines() == [
    "    0         10        20",
    "  0 · · · · · · · · · · · ·",
    "    · · · · a*a a · · · · ·",
    "    · · · · a a a · · · · ·",
    "    · · · · · A↑· · · · · #1",
    "    · · · · · · · · · · · ·",
  ]
}

test "a label goes with the strip that has its square" {
  plaza = small_plaza(39, "", [Window { name: "Library", square: at(36, 3) }])
  expect labeled_rows(plaza) == [(1, 3, "    · #1· ·   #1 Library")]
}

test "a label may end in column 80, and one that would pass it goes under the map" {
  row = "    · · · · · A↑· · · · · · "
  name = each("x".repeat(48), "舞".repeat(24), "e\u{301}".repeat(48))
  expect labeled_rows(small_plaza(12, name, [])) == [(0, 3, "{row}  A {name}")]
  expect labeled_rows(small_plaza(12, name + "x", [])) == []
  expect lists_under(small_plaza(12, name + "x", [])) == [["Also on this map:", "A {name}x"]]
}

test "a label that doesn't fit leaves room for those after it" {
  long = "x".repeat(50)
  windows = [
    Window { name: long, square: at(0, 3), limit: 70 },
    Window { name: long, square: at(9, 3), limit: 70 },
    Window { name: "Inn", square: at(11, 3), limit: 70 },
  ]

  expect labeled_rows(small_plaza(12, "Waltz", windows))
    == [(0, 3, "    #1· · · · A↑· · · #2· #3  A Waltz, #3 Inn")]
}

test "a full strip has room for four columns of labels, and the widest whole map for none" {
  expect labeled_rows(small_plaza(39, "Bo", []))
    == [(0, 3, "    " + "· ".repeat(5) + "A↑" + "· ".repeat(29) + "  A Bo")]
  expect labeled_rows(small_plaza(39, "Bob", [])) == []
  expect labeled_rows(small_plaza(each(36..=38), "B", [])) == []
}

// Under the map

fn widened_sample(columns: Side) -> Plaza {
  Plaza { ..solved_example(), extent: Extent { columns, rows: 19 } }
}

test "the labels that don't fit beside a map of 60 m are listed under it" {
  expect lists_under(widened_sample(30)) == [["Also on this map:", "#2 Block 2, B Tango"]]
  rows = labeled_rows(widened_sample(30))
  labels = ["#1 Block 1", "A Fan dance", "C Drum yangge", "#3 Mrs. Wu", "#4 Clinic"]
  expect rows.map(((_, row, _)) => row) == [0, 5, 11, 12, 16]
  for at, label in labels { expect rows[at].2.ends_with("  {label}") }
}

test "all the labels of a map of 72 m are listed under it" {
  expect lists_under(widened_sample(36)) == [
    [
      "Also on this map:",
      "#1 Block 1, #2 Block 2, A Fan dance, B Tango, C Drum yangge, #3 Mrs. Wu",
      "#4 Clinic",
    ],
  ]
  expect labeled_rows(widened_sample(36)) == []
}

test "labels are listed under their own strip, and one whose labels all fit has no list" {
  plaza = small_plaza(39, "Waltz", [
    Window { name: "School", square: at(0, 3), limit: 70 },
    Window { name: "Library", square: at(36, 3) },
  ])

  expect lists_under(plaza) == [["Also on this map:", "#1 School, A Waltz"], []]
  expect labeled_rows(plaza) == [(1, 3, "    · #2· ·   #2 Library")]
}

// Labels that are longer than a line

test "a label that's longer than a line is broken over several" {
  expect lists_under(small_plaza(12, "太".repeat(50), []))
    == [["Also on this map:", "A " + "太".repeat(39), "太".repeat(11)]]
}

test "a line of the list may end in column 80, and the next label may follow a broken one" {
  inn = Window { name: "Inn", square: at(11, 3), limit: 70 }
  (length, lines): (Int, List<Text>) = each(
    (70, ["A {"x".repeat(70)}, #1 Inn"]),
    (71, ["A {"x".repeat(71)}", "#1 Inn"]),
    (78, ["A {"x".repeat(78)}", "#1 Inn"]),
    (79, ["A {"x".repeat(78)}", "x, #1 Inn"]),
  )

  expect lists_under(small_plaza(36, "x".repeat(length), [inn]))[0][1..] == lines
}

test "a long label is broken between the characters that a person sees" {
  (seen, room) = each(("e\u{301}", 78), ("👍🏽", 39), ("🇨🇳", 39))
  expect lists_under(small_plaza(12, seen.repeat(room + 1), []))[0][1..]
    == ["A {seen.repeat(room)}", seen]
}

fn expect_whole_label_under_the_map(name: Name) {
  lines = lists_under(small_plaza(36, name, []))[0][1..]
  expect lines.join("") == "A {name}" and lines.all(line => unicode.display_width(line) <= 80)
}

test "whatever a name is, all of it is listed within 80 columns" (name: Name, copies: u8) {
  expect_whole_label_under_the_map("{name.repeat(copies)}x")
}

test "a name may be words of the legend" { expect_whole_label_under_the_map(legend_line.repeat(3)) }

test "even one character that's wider than the page is listed within 80 columns" {
  name = "\u{1100}".repeat(100)
  expect unicode.grapheme_count(name) == 1
  expect_whole_label_under_the_map(name)
}

// Any plaza, against its tables

// None of these has ", " in it, so a row's labels can be told apart.
const some_names: List<Text> = [
  "",
  "Bo",
  "Mrs. Wu",
  "太极拳队",
  "The Evening Society of Ballroom Dancers",
  "广场舞队 and friends ".repeat(8) + "from Block 3",
]

type NameChoice = Int where 0 <= it < 6

// Windows are strewn over a map of three rows, with a speaker in the middle row.
fn strewn_plaza(
  columns: Side,
  speaker: (u8, NameChoice),
  windows: [(u8, u8, NameChoice)],
) -> Plaza {
  square = at(Int(speaker.0) % columns, 1)
  var plaza = Plaza {
    extent: Extent { columns, rows: 3 },
    groups: [
      Group {
        name: some_names[speaker.1],
        area: Area.between(at(square.column, 0), square),
        speaker: Speaker { square, heading: :north },
      },
    ],
  }

  for (column, row, name) in windows {
    place = at(Int(column) % columns, Int(row) % 3)
    if plaza.item_at(place) is none {
      plaza.windows.push(Window { name: some_names[name], square: place, limit: 80 })
    }
  }

  plaza
}

fn expect_list_of(labels: [Text], under: [Text]) {
  expect under.is_empty() == labels.is_empty()
  if under.is_empty() { return }

  expect under[0] == "Also on this map:"
  lines = under[1..]
  parts = lines.flat_map(line => line.split_text(", ").map(part => "{part}"))
  expect parts.join("") == labels.join("")
  expect labels.all(label => parts.has(label) or unicode.display_width(label) > 80)

  // A line ends only where the next label, or the next character of a long one, wouldn't fit.
  for at in 1..lines.size {
    start = lines[at].cut_text(", ").0
    next: Text = if labels.first_where(label => label.starts_with(start)) is some(label) {
      ", {label}"
    } else {
      unicode.first_graphemes(start, 1)
    }

    expect unicode.display_width(lines[at - 1] + next) > 80
  }
}

// Reads the labels as a neighbor would, by the tables' rows and the places that they give.
fn expect_labels_match_tables(plaza: Plaza) {
  text = sheet_for(plaza)
  blocks = text.split_text("\n\n").list()
  var listed = Map<(Int, Int), Text>()
  for block in blocks.filter(block => block.starts_with("Speaker") or block.starts_with("Window")) {
    for line in block.lines()[1..] {
      cells = line.split_text("  ").map(cell => "{cell.trim()}")
      place = cells.first_where(cell => cell.contains(", ")) else panic("it has no place")
      meters = place.split_text(", ").filter_map(figure => figure.to_int())
      if cells[0].contains(" ") { listed[(meters[0] / 2, meters[1] / 2)] = cells[0] }
    }
  }

  strips = strips_and_bare_rows(plaza)
  for index, (strip, bare_rows) in strips {
    west = 35 * index
    east = if index == strips.size - 1 { plaza.extent.columns } else { west + 35 }
    edge = 4 + 2 * (east - west)
    expect strip.lines().all(line => unicode.display_width(line) <= 80)
    var others = List<Text>()
    for row, line in strip.rows {
      var fitting = List<Text>()
      for column in west..east {
        label = listed.get((column, row)) else continue
        if edge + 2 + unicode.display_width((fitting + [label]).join(", ")) <= 80 {
          fitting.push(label)
        } else {
          others.push(label)
        }
      }

      squares = bare_rows[row]
      expect line
        == if fitting.is_empty() { squares } else { squares.pad_end(edge + 2) + fitting.join(", ") }
    }

    expect_list_of(others, strip.list)
  }
}

test "each name in the tables has one label, beside its row if it fits or else under its strip" (
  columns: Side,
  speaker: (u8, NameChoice),
  windows: [(u8, u8, NameChoice)],
) {
  expect_labels_match_tables(strewn_plaza(columns, speaker, windows))
}

test "labels keep to their strips at every width, with a window on every square that's free" {
  columns = each(1..=100)
  windows =
    List.filled_by(3 * columns, index => (u8(index / 3), u8(index % 3), NameChoice(index % 7 % 6)))
  expect_labels_match_tables(strewn_plaza(columns, (u8(columns - 1), 1), windows))
}
