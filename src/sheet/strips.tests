import unicode
import ../example { at }
import ../grid { Area, Extent }
import ../plaza { Group, Plaza, Speaker, Window }
import ../testing/sheet_reader { printed_strips }

// Its area lies across the line at 70 m.
fn wide_plaza(columns: Side) -> Plaza {
  Plaza {
    extent: Extent { columns, rows: 19 },
    groups: [
      Group {
        area: Area.between(at(33, 4), at(36, 5)),
        speaker: Speaker { square: at(34, 4), heading: :east },
      },
    ],
  }
}

const first_ruler = "    0         10        20        30        40        50        60"

test "a map of 76 m is printed whole" {
  [strip] = printed_strips(wide_plaza(38)) else panic("it isn't in one piece")
  expect strip.list.is_empty() and strip.ruler == first_ruler + "        70"
  expect strip.rows[4] == "    " + "· ".repeat(33) + "a A→a a ·"
}

test "a map of 78 m is printed in two strips" {
  setting = Survey.of(wide_plaza(39)).accepted() else panic("it was refused")
  expect setting.dials == [10] and setting.worst_spots[0].lead == 72

  [west, east] = printed_strips(wide_plaza(39)) else panic("it isn't in two strips")
  expect west.list.is_empty() and west.ruler == first_ruler
  expect west.rows[4] == "    " + "· ".repeat(33) + "a A→"
  expect east.list.is_empty() and east.ruler == "    70"
  expect east.rows[4..7] == ["    a a · ·", " 10 a a · ·", "    · · · ·"]
}

test "a map of 200 m is printed in three strips" {
  strips = printed_strips(wide_plaza(100))
  expect strips.map(strip => strip.rows[0].count("·")) == [35, 35, 30]
  expect strips.map(strip => strip.ruler) == [
    first_ruler,
    "    70        80        90        100       110       120       130",
    "    140       150       160       170       180       190",
  ]
}

// A group is in the north-east corner, and windows run along the south edge, so that no two columns
// look alike. On the largest map, their marks are of each kind.
fn plaza_of_size(columns: Side, rows: Side) -> Plaza {
  corner = at(columns - 1, 0)
  Plaza {
    extent: Extent { columns, rows },
    groups: [
      Group { area: Area.just(corner), speaker: Speaker { square: corner, heading: :west } },
    ],
    windows: List.filled_by(if rows == 1 { 0 } else { columns }, column => Window {
      square: at(column, rows - 1),
      limit: 80,
    }),
  }
}

// Reads the map as she would, placing each square by the rulers of its strip.
test "a map of any width fits in 80 columns, and shows each square once, where its rulers say" {
  plaza = plaza_of_size(each(1..=100), each(1, 7, 100))
  survey = Survey.of(plaza)
  var seen = Set<Square>()
  for strip in printed_strips(plaza) {
    expect strip.list.is_empty() and strip.lines().all(line => unicode.display_width(line) <= 80)
    west = strip.ruler.words().first()?.to_int() else panic("there's no ruler")
    for row, line in strip.rows {
      expect line[..4].trim() == if row % 5 == 0 { "{2 * row}" } else { "" }
      for offset, pair in line[4..].char_list().chunks(2).list() {
        square = at(west / 2 + offset, row)
        expect plaza.extent.has(square) and not seen.has(square)
        seen.add(square)
        shown = pair.map(char => "{char}").join("")
        expect shown.trim_end() == map.tile(survey, square).text.trim_end()
        if offset % 5 == 0 {
          expect strip.ruler[4 + 2 * offset..].words().first() == "{2 * square.column}"
        }
      }
    }
  }

  expect seen.size == plaza.extent.columns * plaza.extent.rows
}
