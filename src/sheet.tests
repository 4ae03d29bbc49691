import unicode
import ./example { at }
import ./grid { Area, Extent, Side, Square }
import ./map
import ./plaza { Group, Name, Plaza, Speaker, Window }
import ./testing/drawn_plazas { solved_example }
import ./testing/sheet_reader {
  labeled_rows, legend_line, lists_under, printed_strips, sheet_for, strips_and_bare_rows,
}

test "the whole sheet" {
  // A stronger or weaker speaker gives the same sound at another step.
  var plaza = solved_example()
  plaza.groups[1].speaker.power = 104
  plaza.groups[2].speaker.power = 90
  expect of(Survey.of(plaza)) == """
    SHARING THE DANCE PLAZA

    Set each dial to this step, out of 20. Places are in meters east and south
    of the map's north-west corner.

    Speaker        Dial  Place   Facing   Power
    A Fan dance      10  15, 11  west    100 dB
    B Tango           8  27, 11  east    104 dB
    C Drum yangge    15  21, 23  south    90 dB

        0         10        20        30        40
      0 · · · · #1· · · · · · · · · · · #2· · · · ·   #1 Block 1, #2 Block 2
        · · · · · · · · · · · · · · · · · · · · · ·
        · · · · · · · · · · · · · · · · · · · · · ·
        · · · · · · · · · · · · · · · · · · · · · ·
        · · · a a a a · · · · · · · b b b b · · · ·
     10 · · · a a a a A←· · · · · B→b b b b · · · ·   A Fan dance, B Tango
        · · · a a a a · · · · · · · b b b b · · · ·
        · · · a*a a a · · · · · · · b b b b*· · · ·
        · · · · · · · · · · · · · · · · · · · · · ·
        · · · · · · · · · · · · · · · · · · · · · ·
     20 · · · · · · · · · · · · · · · · · · · · · ·
        · · · · · · · · · · C↓· · · · · · · · · · ·   C Drum yangge
        · · · · · · · · c*c c c c · · · · · · · · #3  #3 Mrs. Wu
        · · · · · · · · c c c c c · · · · · · · · ·
        · · · · · · · · c c c c c · · · · · · · · ·
     30 · · · · · · · · · · · · · · · · · · · · · ·
        #4· · · · · · · · · · · · · · · · · · · · ·   #4 Clinic
        · · · · · · · · · · · · · · · · · · · · · ·
        · · · · · · · · · · · · · · · · · · · · · ·

    A→ speaker and the way it faces   a dancing area   * worst spot   #1 window

    With the street at 50 dB, each song is this far above the rest.

    Group          From    To      Worst spot    Lead  Margin
    A Fan dance    6, 8    14, 16  6, 16       6.8 dB    6 dB
    B Tango        28, 8   36, 16  36, 16      6.8 dB    6 dB
    C Drum yangge  16, 24  26, 30  16, 24      6.7 dB    6 dB

    Window      Place     Music  Limit
    #1 Block 1  9, 1    56.2 dB  60 dB
    #2 Block 2  33, 1   56.2 dB  60 dB
    #3 Mrs. Wu  43, 25  53.6 dB  55 dB
    #4 Clinic   1, 33   52.6 dB  55 dB

    """
}

test "only an accepted plan has a sheet" {
  var too_loud = solved_example()
  too_loud.windows[0].limit = 55
  expect of(Survey.of(each(too_loud, example.plaza(), Plaza {}))) is none
}

// Its area lies across the line at 70 m.
fn wide_plaza(columns: Side) -> Plaza {
  Plaza {
    extent: Extent { columns, rows: 19 },
    groups: [
      Group {
        area: Area.between(at(33, 4), at(36, 5)),
        speaker: Speaker { square: at(34, 4), heading: :east },
      },
    ],
  }
}

const first_ruler = "    0         10        20        30        40        50        60"

test "a map of 76 m is printed whole" {
  [strip] = printed_strips(wide_plaza(38)) else panic("it isn't in one piece")
  expect strip.list.is_empty() and strip.ruler == first_ruler + "        70"
  expect strip.rows[4] == "    " + "· ".repeat(33) + "a A→a a ·"
}

test "a map of 78 m is printed in two strips" {
  setting = Survey.of(wide_plaza(39)).accepted() else panic("it was refused")
  expect setting.dials == [10] and setting.worst_spots[0].lead == 72

  [west, east] = printed_strips(wide_plaza(39)) else panic("it isn't in two strips")
  expect west.list.is_empty() and west.ruler == first_ruler
  expect west.rows[4] == "    " + "· ".repeat(33) + "a A→"
  expect east.list.is_empty() and east.ruler == "    70"
  expect east.rows[4..7] == ["    a a · ·", " 10 a a · ·", "    · · · ·"]
}

test "a map of 200 m is printed in three strips" {
  strips = printed_strips(wide_plaza(100))
  expect strips.map(strip => strip.rows[0].count("·")) == [35, 35, 30]
  expect strips.map(strip => strip.ruler) == [
    first_ruler,
    "    70        80        90        100       110       120       130",
    "    140       150       160       170       180       190",
  ]
}

// A group is in the north-east corner, and windows run along the south edge, so that no two columns
// look alike. On the largest map, their marks are of each kind.
fn plaza_of_size(columns: Side, rows: Side) -> Plaza {
  corner = at(columns - 1, 0)
  Plaza {
    extent: Extent { columns, rows },
    groups: [
      Group {
        area: Area.between(corner, corner),
        speaker: Speaker { square: corner, heading: :west },
      },
    ],
    windows: List.filled_by(if rows == 1 { 0 } else { columns }, column => Window {
      square: at(column, rows - 1),
      limit: 80,
    }),
  }
}

// Reads the map as she would, placing each square by the rulers of its strip.
test "a map of any width fits in 80 columns, and shows each square once, where its rulers say" {
  plaza = plaza_of_size(each(1..=100), each(1, 7, 100))
  survey = Survey.of(plaza)
  var seen = Set<Square>()
  for strip in printed_strips(plaza) {
    expect strip.list.is_empty() and strip.lines().all(line => unicode.display_width(line) <= 80)
    west = strip.ruler.words().first()?.to_int() else panic("there's no ruler")
    for row, line in strip.rows {
      expect line[..4].trim() == if row % 5 == 0 { "{2 * row}" } else { "" }
      for offset, pair in line[4..].char_list().chunks(2).list() {
        square = at(west / 2 + offset, row)
        expect plaza.extent.has(square) and not seen.has(square)
        seen.add(square)
        shown = pair.map(char => "{char}").join("")
        expect shown.trim_end() == map.tile(survey, square).text.trim_end()
        if offset % 5 == 0 {
          expect strip.ruler[4 + 2 * offset..].words().first() == "{2 * square.column}"
        }
      }
    }
  }

  expect seen.size == plaza.extent.columns * plaza.extent.rows
}

// One group, whose speaker is in row 3.
fn small_plaza(columns: Side, name: Name, windows: List<Window>) -> Plaza {
  Plaza {
    extent: Extent { columns, rows: 5 },
    groups: [
      Group {
        name,
        area: Area.between(at(4, 1), at(6, 2)),
        speaker: Speaker { square: at(5, 3), heading: :north },
      },
    ],
    windows,
  }
}

test "a row's labels go from west to east, whether they're speakers or windows" {
  plaza = small_plaza(12, "Waltz", [
    Window { name: "Inn", square: at(11, 3), limit: 70 },
    Window { name: "School", square: at(0, 3), limit: 70 },
    Window { square: at(9, 3), limit: 70 },
  ])

  expect labeled_rows(plaza) == [(0, 3, "    #2· · · · A↑· · · #3· #1  #2 School, A Waltz, #1 Inn")]
}

test "a window's label has its # even where its square doesn't" {
  unnamed = List.filled_by(9, column => Window { square: at(column, 4), limit: 80 })
  plaza =
    small_plaza(12, "太极", unnamed + [Window { name: "Bakery", square: at(11, 0), limit: 80 }])
  expect labeled_rows(plaza) == [
    (0, 0, "  0 · · · · · · · · · · · 10  #10 Bakery"),
    (0, 3, "    · · · · · A↑· · · · · ·   A 太极"),
  ]
}

test "with no names, or only blank ones, there's nothing beside the map" {
  name = each("", " ", "\u{3000}")
  plaza = small_plaza(12, name, [Window { name, square: at(11, 3), limit: 70 }])
  [strip] = printed_strips(plaza) else panic("it isn't in one piece")
  expect strip.lines() == [
    "    0         10        20",
    "  0 · · · · · · · · · · · ·",
    "    · · · · a*a a · · · · ·",
    "    · · · · a a a · · · · ·",
    "    · · · · · A↑· · · · · #1",
    "    · · · · · · · · · · · ·",
  ]
}

test "a label goes with the strip that has its square" {
  plaza = small_plaza(39, "", [Window { name: "Library", square: at(36, 3) }])
  expect labeled_rows(plaza) == [(1, 3, "    · #1· ·   #1 Library")]
}

test "a label may end in column 80, and one that would pass it goes under the map" {
  row = "    · · · · · A↑· · · · · · "
  name = each("x".repeat(48), "舞".repeat(24), "e\u{301}".repeat(48))
  expect labeled_rows(small_plaza(12, name, [])) == [(0, 3, "{row}  A {name}")]
  expect labeled_rows(small_plaza(12, name + "x", [])) == []
  expect lists_under(small_plaza(12, name + "x", [])) == [["Also on this map:", "A {name}x"]]
}

test "a label that doesn't fit leaves room for those after it" {
  long = "x".repeat(50)
  windows = [
    Window { name: long, square: at(0, 3), limit: 70 },
    Window { name: long, square: at(9, 3), limit: 70 },
    Window { name: "Inn", square: at(11, 3), limit: 70 },
  ]

  expect labeled_rows(small_plaza(12, "Waltz", windows))
    == [(0, 3, "    #1· · · · A↑· · · #2· #3  A Waltz, #3 Inn")]
}

test "a full strip has room for four columns of labels, and the widest whole map for none" {
  expect labeled_rows(small_plaza(39, "Bo", []))
    == [(0, 3, "    " + "· ".repeat(5) + "A↑" + "· ".repeat(29) + "  A Bo")]
  expect labeled_rows(small_plaza(39, "Bob", [])) == []
  expect labeled_rows(small_plaza(each(36..=38), "B", [])) == []
}

// None of these has ", " in it, so a row's labels can be told apart.
const some_names: List<Text> = [
  "",
  "Bo",
  "Mrs. Wu",
  "太极拳队",
  "The Evening Society of Ballroom Dancers",
  "广场舞队 and friends ".repeat(8) + "from Block 3",
]

type NameChoice = Int where 0 <= it < 6

// Windows are strewn over a map of three rows, with a speaker in the middle row.
fn strewn_plaza(
  columns: Side,
  speaker: (u8, NameChoice),
  windows: [(u8, u8, NameChoice)],
) -> Plaza {
  square = at(Int(speaker.0) % columns, 1)
  var plaza = Plaza {
    extent: Extent { columns, rows: 3 },
    groups: [
      Group {
        name: some_names[speaker.1],
        area: Area.between(at(square.column, 0), square),
        speaker: Speaker { square, heading: :north },
      },
    ],
  }

  for (column, row, name) in windows {
    place = at(Int(column) % columns, Int(row) % 3)
    if plaza.item_at(place) is none {
      plaza.windows.push(Window { name: some_names[name], square: place, limit: 80 })
    }
  }

  plaza
}

// Reads the labels as a neighbor would, by the tables' rows and the places that they give.
fn expect_labels_match_tables(plaza: Plaza) {
  text = sheet_for(plaza)
  blocks = text.split_text("\n\n").list()
  var listed = Map<(Int, Int), Text>()
  for block in blocks.filter(block => block.starts_with("Speaker") or block.starts_with("Window")) {
    for line in block.lines()[1..] {
      cells = line.split_text("  ").map(cell => "{cell.trim()}")
      place = cells.first_where(cell => cell.contains(", ")) else panic("it has no place")
      meters = place.split_text(", ").filter_map(figure => figure.to_int())
      if cells[0].contains(" ") { listed[(meters[0] / 2, meters[1] / 2)] = cells[0] }
    }
  }

  strips = strips_and_bare_rows(plaza)
  for index, (strip, bare_rows) in strips {
    west = 35 * index
    east = if index == strips.size - 1 { plaza.extent.columns } else { west + 35 }
    edge = 4 + 2 * (east - west)
    expect strip.lines().all(line => unicode.display_width(line) <= 80)
    var others = List<Text>()
    for row, line in strip.rows {
      var fitting = List<Text>()
      for column in west..east {
        label = listed.get((column, row)) else continue
        if edge + 2 + unicode.display_width((fitting + [label]).join(", ")) <= 80 {
          fitting.push(label)
        } else {
          others.push(label)
        }
      }

      squares = bare_rows[row]
      expect line
        == if fitting.is_empty() { squares } else { squares.pad_end(edge + 2) + fitting.join(", ") }
    }

    expect_list_of(others, strip.list)
  }
}

fn expect_list_of(labels: [Text], under: [Text]) {
  expect under.is_empty() == labels.is_empty()
  if under.is_empty() { return }

  expect under[0] == "Also on this map:"
  lines = under[1..]
  parts = lines.flat_map(line => line.split_text(", ").map(part => "{part}"))
  expect parts.join("") == labels.join("")
  expect labels.all(label => parts.has(label) or unicode.display_width(label) > 80)

  // A line ends only where the next label, or the next character of a long one, wouldn't fit.
  for at in 1..lines.size {
    start = lines[at].cut_text(", ").0
    next: Text = if labels.first_where(label => label.starts_with(start)) is some(label) {
      ", {label}"
    } else {
      unicode.first_graphemes(start, 1)
    }

    expect unicode.display_width(lines[at - 1] + next) > 80
  }
}

test "each name in the tables has one label, beside its row if it fits or else under its strip" (
  columns: Side,
  speaker: (u8, NameChoice),
  windows: [(u8, u8, NameChoice)],
) {
  expect_labels_match_tables(strewn_plaza(columns, speaker, windows))
}

test "labels keep to their strips at every width, with a window on every square that's free" {
  columns = each(1..=100)
  windows =
    List.filled_by(3 * columns, index => (u8(index / 3), u8(index % 3), NameChoice(index % 7 % 6)))
  expect_labels_match_tables(strewn_plaza(columns, (u8(columns - 1), 1), windows))
}

test "windows that are all ## on the map have their own numbers in their labels" {
  unnamed = List.filled_by(100, index => Window { square: at(7 + index / 5, index % 5), limit: 80 })
  plaza = small_plaza(28, "", unnamed + [Window { name: "Inn", square: at(27, 4), limit: 80 }])
  [(0, 4, line)] = labeled_rows(plaza) else panic("it isn't just the last row")
  expect line.ends_with("####  #101 Inn")
}

fn widened_sample(columns: Side) -> Plaza {
  Plaza { ..solved_example(), extent: Extent { columns, rows: 19 } }
}

test "the labels that don't fit beside a map of 60 m are listed under it" {
  expect lists_under(widened_sample(30)) == [["Also on this map:", "#2 Block 2, B Tango"]]
  rows = labeled_rows(widened_sample(30))
  labels = ["#1 Block 1", "A Fan dance", "C Drum yangge", "#3 Mrs. Wu", "#4 Clinic"]
  expect rows.map(((_, row, _)) => row) == [0, 5, 11, 12, 16]
  for at, label in labels { expect rows[at].2.ends_with("  {label}") }
}

test "all the labels of a map of 72 m are listed under it" {
  expect lists_under(widened_sample(36)) == [
    [
      "Also on this map:",
      "#1 Block 1, #2 Block 2, A Fan dance, B Tango, C Drum yangge, #3 Mrs. Wu",
      "#4 Clinic",
    ],
  ]
  expect labeled_rows(widened_sample(36)) == []
}

test "labels are listed under their own strip, and one whose labels all fit has no list" {
  plaza = small_plaza(39, "Waltz", [
    Window { name: "School", square: at(0, 3), limit: 70 },
    Window { name: "Library", square: at(36, 3) },
  ])

  expect lists_under(plaza) == [["Also on this map:", "#1 School, A Waltz"], []]
  expect labeled_rows(plaza) == [(1, 3, "    · #2· ·   #2 Library")]
}

test "a label that's longer than a line is broken over several" {
  expect lists_under(small_plaza(12, "太".repeat(50), []))
    == [["Also on this map:", "A " + "太".repeat(39), "太".repeat(11)]]
}

test "a line of the list may end in column 80, and the next label may follow a broken one" {
  inn = Window { name: "Inn", square: at(11, 3), limit: 70 }
  (length, lines): (Int, List<Text>) = each(
    (70, ["A {"x".repeat(70)}, #1 Inn"]),
    (71, ["A {"x".repeat(71)}", "#1 Inn"]),
    (78, ["A {"x".repeat(78)}", "#1 Inn"]),
    (79, ["A {"x".repeat(78)}", "x, #1 Inn"]),
  )

  expect lists_under(small_plaza(36, "x".repeat(length), [inn]))[0][1..] == lines
}

test "a long label is broken between the characters that a person sees" {
  (seen, room) = each(("e\u{301}", 78), ("👍🏽", 39), ("🇨🇳", 39))
  expect lists_under(small_plaza(12, seen.repeat(room + 1), []))[0][1..]
    == ["A {seen.repeat(room)}", seen]
}

fn expect_whole_label_under_the_map(name: Name) {
  lines = lists_under(small_plaza(36, name, []))[0][1..]
  expect lines.join("") == "A {name}" and lines.all(line => unicode.display_width(line) <= 80)
}

test "whatever a name is, all of it is listed within 80 columns" (name: Name, copies: u8) {
  expect_whole_label_under_the_map("{name.repeat(copies)}x")
}

test "a name may be words of the legend" { expect_whole_label_under_the_map(legend_line.repeat(3)) }

test "even one character that's wider than the page is listed within 80 columns" {
  name = "\u{1100}".repeat(100)
  expect unicode.grapheme_count(name) == 1
  expect_whole_label_under_the_map(name)
}
