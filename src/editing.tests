// What the keys do to the drawing.
import ./app { App }
import ./example { at }
import ./grid { Area, Extent, Heading }
import ./plaza { Group, Plaza, Speaker, Window }
import ./sheet
import ./survey { Survey }
import ./testing/drawn_plazas { keys_that_solve_example, solved_example }
import ./testing/screen { app_after, panel_text, play, screen_after }

// The cursor

test "the arrows move the cursor, which stays on the map" {
  expect screen_after(Plaza {}, "→→↓").contains("27 m east, 21 m south")
  expect screen_after(Plaza {}, "↑←".repeat(20)).contains("1 m east, 1 m south")
}

test "letters move the cursor too, and Shift takes long strides" {
  expect app_after(Plaza {}, "hhkjjl\x1b[1;2C").cursor == at(15, 10)
  expect app_after(Plaza {}, "w hhkjjl ").plaza.windows[0].square == at(10, 10)
}

test "Tab reaches an area whose corner is under its speaker" {
  var plaza = example.plaza()
  plaza.groups[0].speaker.square = plaza.groups[0].area.north_west
  for presses, item in plaza.items() {
    expect app_after(plaza, "\t".repeat(presses + 1)).selected() == item
  }
}

// Carrying

test "moving and turning the speakers makes the example work" {
  expect app_after(example.plaza(), keys_that_solve_example).plaza == solved_example()
  expect screen_after(example.plaza(), keys_that_solve_example).contains("✓ This plan works")
}

test "the verdict follows a speaker while it's carried, and Esc puts it back" {
  carry_away = "\t\t ↑↑↑↑"
  expect screen_after(solved_example(), carry_away).contains("No setting works")
  expect app_after(solved_example(), carry_away).plaza == solved_example()
  expect screen_after(solved_example(), carry_away + "r\x1b").contains("This plan works")
  expect app_after(solved_example(), carry_away + "r\x1b").plaza == solved_example()
}

test "an area that's carried beside another or over it is too close, and can be put down beside it" {
  beside = "\t " + "→".repeat(7)
  expect panel_text(screen_after(example.plaza(), beside + each("", "→→")))
    .starts_with("✗ Groups are too close The areas of A (Fan dance) and B (Tango) touch.")
  expect not screen_after(example.plaza(), beside + "←").contains("too close")
  expect app_after(example.plaza(), beside + " ").plaza.groups[0].area.south_east.column == 13
}

test "an area takes its speaker along, and stops at the edge" {
  group = app_after(example.plaza(), "\t " + "←".repeat(9) + "\r").plaza.groups[0]
  expect group.area.north_west.column == 0 and group.area.south_east.column == 3
  expect group.speaker.square.column == 0
}

test "a carried area's speaker keeps its place beside it, or the nearest that's on the map" {
  (keys, corner, square, heading) = each(
    ("←←←→→→", at(3, 4), at(2, 5), Heading.east),
    ("←←←→", at(1, 4), at(0, 5), Heading.east),
    ("←←←r→→→", at(3, 4), at(2, 5), Heading.south_east),
    ("←←←", at(0, 4), at(0, 5), Heading.east),
    ("←←←  →→→", at(3, 4), at(3, 5), Heading.east),
  )

  is_fixed = each(true, false)
  group = app_after(example.plaza(), "\t{if is_fixed { "f" } else { "" }} {keys} ").plaza.groups[0]
  expect group.area.north_west == corner and group.speaker == Speaker { square, heading, is_fixed }
}

type Place = Int where 0 <= it < 6
type Arrow = Int where 0 <= it < 4

test "whichever way an area is carried, bringing it back leaves the drawing as it was" (
  speaker: (Place, Place),
  is_fixed: Bool,
  trips: List<(Arrow, Place)>,
) {
  start = Plaza {
    extent: Extent { columns: 6, rows: 6 },
    groups: [
      Group {
        area: Area.between(at(2, 2), at(3, 2)),
        speaker: Speaker { square: at(speaker.0, speaker.1), heading: :east, is_fixed },
      },
    ],
  }

  // Her way back is by the north-west corner, and not the way that she came.
  arrows = ["↑", "→", "↓", "←"]
  away = trips.map(((arrow, count)) => arrows[arrow].repeat(count)).join("")
  app = app_after(start, "\t {away}{"↑←".repeat(5)}↓→↓→ ")
  expect app.hand is :empty and app.plaza == start
}

test "a thing can be carried across another, but not put down on it" {
  onto_area = "\x1b[Z ↑↑↑↑↑↑↑↑↑↑→→→→ "
  expect screen_after(example.plaza(), onto_area)
    .contains("window 4 would be on top of group A's area")
  expect app_after(example.plaza(), onto_area).plaza == example.plaza()
  expect app_after(example.plaza(), onto_area + "→→→→ ").plaza.windows[3].square.column == 8
}

test "q doesn't drop what's in hand" {
  expect screen_after(example.plaza(), "\t →q").contains("First put it down")
}

test "p prints nothing while something is in hand" {
  app = app_after(solved_example(), each("\t\t p", "\tsp", "gp"))
  expect not app.wants_sheet and app.notice.starts_with("First put it down")
}

// Drawing and removing

test "a group is drawn from either corner, and then its speaker is in hand" {
  plaza = app_after(Plaza {}, "g←←↑ →rrr ↑↑↑w").plaza
  expect plaza.groups.size == 1 and plaza.groups[0].area == Area.between(at(9, 8), at(11, 9))
  expect plaza.groups[0].speaker == Speaker { square: at(12, 9), heading: :west }
  expect plaza.windows == [Window { square: at(12, 6) }]
}

test "Esc abandons a new area" {
  app = app_after(Plaza {}, "g→→\x1b")
  expect app.plaza == Plaza {} and app.survey.plaza == Plaza {} and app.selected() is none
}

test "an area is resized from its south-east corner, but not over another" {
  expect app_after(example.plaza(), "\ts→↑ ").plaza.groups[0].area
    == Area.between(at(3, 4), at(7, 6))
  expect screen_after(example.plaza(), "\ts→→→→→→→→ ").contains("No room")
}

test "nothing new goes on top of an area, and there's no 27th group" {
  app = app_after(example.plaza(), "\t" + each("g", "w"))
  expect app.plaza == example.plaza() and app.hand is :empty and app.notice.starts_with("No room")

  full = app_after(Plaza {}, "←".repeat(11) + "g  →".repeat(20) + "↓" + "g  ←".repeat(6) + "g")
  expect full.plaza.groups.size == 26 and full.notice.contains("only 26 letters")
}

test "x removes a window, or a group with its speaker" {
  expect app_after(example.plaza(), "\x1b[Zx").plaza.windows == example.plaza().windows[..3]
  expect app_after(example.plaza(), "\t\tx").plaza.groups == example.plaza().groups[1..]
}

test "the map grows on the side that's nearest, and the plan is the same" {
  (arrow, columns, rows) = each(("↑", 0, 2), ("←", 2, 0), ("↓", 0, 0), ("→", 0, 0))
  grown = app_after(solved_example(), arrow.repeat(7) + ">>")
  expect grown.plaza.extent.columns + grown.plaza.extent.rows == 22 + 19 + 2
  expect grown.plaza.windows[0].square == at(4 + columns, rows)
  expect grown.survey.setting()?.window_levels
    == App.new(solved_example()).survey.setting()?.window_levels
  expect app_after(solved_example(), arrow.repeat(7) + ">><<").plaza == solved_example()
}

test "an edge stops at a window, and at the largest map" {
  app = app_after(example.plaza(), each("↑", "←", "→").repeat(7) + "<")
  expect app.plaza == example.plaza() and app.notice.contains("can't go any farther")
  expect app_after(Plaza {}, ">".repeat(90)).plaza.extent.rows == 100
}

// Numbers and names

test "+ and - change the number that's under the cursor" {
  plaza = app_after(example.plaza(), "--\t+=\t-\t\t\t\t\t+").plaza
  expect plaza.street_noise == 48 and plaza.windows[0].limit == 61
  expect plaza.groups[0].margin == 8 and plaza.groups[0].speaker.power == 99
}

test "a number stops at the end of its range" {
  app = app_after(example.plaza(), "\t------")
  expect app.plaza.groups[0].margin == 1 and app.notice == "That's as far as it goes."
}

test "a name is typed in a dialog, where letters aren't commands" {
  expect app_after(Plaza {}, "wn 广场 quay \r").plaza.windows[0].name == "广场 quay"
  expect app_after(example.plaza(), "\t\tnrs\r").plaza.groups[0].name == "Fan dancers"
  expect app_after(example.plaza(), "\tnxx\x1b").plaza == example.plaza()
}

test "a name can't have a control character" {
  app = app_after(Plaza {}, "wn\x1b[200~a\tb\x1b[201~\r")
  expect app.plaza.windows[0].name.is_empty() and app.notice.contains("control characters")
}

// Fixed speakers

test "f on a speaker or its area fixes the speaker or frees it, and that can be undone" {
  var fixed = example.plaza()
  fixed.groups[0].speaker.is_fixed = true
  select = each("\t", "\t\t")
  expect app_after(example.plaza(), select + each("f", "fuU")).plaza == fixed
  expect app_after(example.plaza(), select + each("ff", "fu")).plaza == example.plaza()
  expect screen_after(example.plaza(), select).contains("f fix speaker")
  expect screen_after(fixed, select).contains("f free speaker")
  expect not screen_after(fixed, "\t\tf").contains("fixed")
}

test "f does nothing on open ground, on a window or with something in hand" {
  expect app_after(example.plaza(), each("f", "\x1b[Zf", "\t f ", "\t\t f ", "\tsf ")).plaza
    == example.plaza()
}

test "a fixed speaker can be carried, and goes along with its area" {
  expect app_after(example.plaza(), each("\t\t", "\t") + "f ↓ ").plaza.groups[0].speaker
    == Speaker { square: at(2, 6), heading: :east, is_fixed: true }
}

test "fixing a speaker changes no verdict and no sheet" {
  before = Survey.of(each(example.plaza(), solved_example()))
  after = app_after(before.plaza, "\tf").survey
  expect after.finding == before.finding and sheet.of(after) == sheet.of(before)
}

// Undo

test "u undoes a whole move or a removal, and U does it again" {
  expect app_after(example.plaza(), keys_that_solve_example + "xu").plaza == solved_example()
  expect app_after(example.plaza(), keys_that_solve_example + "uuu").survey.plaza == example.plaza()
  expect app_after(example.plaza(), keys_that_solve_example + "uuuUUU").plaza == solved_example()
}

test "a move that goes nowhere isn't a change, and a new change ends redoing" {
  expect app_after(example.plaza(), "\t →← u").notice == "There's nothing to undo."
  expect app_after(Plaza {}, "wu+U").notice == "There's nothing to redo."
}

// Each of these is one key. The arrows are there twice, since most changes need a few.
const all_keys = "↑↓←→↑↓←→  \t\t\r\x1bgwsfaxnrR+-<>uUv"

test "no keys leave a faulty drawing or an old verdict, and all can be undone" (
  choices: List<u8>,
  is_empty: Bool,
) {
  start = if is_empty { Plaza { extent: Extent { columns: 4, rows: 3 } } } else { solved_example() }
  keys = all_keys.char_list()
  var app = App.new(start)
  for choice in choices {
    _ = play(edit app, "{keys[choice % keys.size]}", (60, 12))
    expect app.plaza.fault() is none and app.survey.plaza.extent.has(app.cursor)
    expect app.hand is not :empty or app.survey.plaza == app.plaza
  }

  app.put_back()
  for _ in choices { app.undo() }
  expect app.plaza == start
}
