import ./arrange { Answer }
import ./example { at }
import ./grid { Area, Extent, Heading }
import ./map
import ./plaza { Group, Name, Plaza, Speaker, Window }
import ./sheet
import ./survey { Survey }
import ./testing/drawn_plazas {
  facing_a_window, one_turn_short, keys_that_solve_example, solved_example, speaker_in_row,
  with_many_windows,
}
import ./testing/random_plazas { crowded_plaza, roomy_plaza }
import ./testing/screen { app_after, panel_text, play, screen_after, status_on }

test "the arrows move the cursor, which stays on the map" {
  expect screen_after(Plaza {}, "→→↓").contains("27 m east, 21 m south")
  expect screen_after(Plaza {}, "↑←".repeat(20)).contains("1 m east, 1 m south")
}

test "the map shows each thing, and the panel names the conflict" {
  screen = screen_after(example.plaza(), "")
  expect screen.contains("· · A→a a a a · · · · · · · b!b!b!b!B←· ") and screen.contains("· #2· ")
  expect screen.contains("✗ No setting works")
  expect panel_text(screen)
    .contains("B (Tango) and C (Drum yangge) drown each other out: 1.2 dB short.")
}

test "an accepted plan shows its dials, worst spots and window levels" {
  screen = screen_after(solved_example(), "")
  expect screen.contains("✓ This plan works") and screen.contains("a*")
  expect panel_text(screen).contains("A Fan dance 10 ")
    and panel_text(screen).contains("#1 Block 1 56.2 60")
}

test "a window that's over its limit is named, with the groups that it hears most" {
  var plaza = solved_example()
  plaza.windows[0].limit = 55
  expect panel_text(screen_after(plaza, "")).contains(
    "No setting works Window 1 (Block 1) gets 56.2 dB and allows 55, because of A (Fan dance)"
  )
}

test "a speaker that's too weak for the street is named" {
  var plaza = solved_example()
  plaza.groups[0].speaker.power = 70
  expect panel_text(screen_after(plaza, ""))
    .contains("A (Fan dance) can't be heard over the street")
}

test "groups that are too close are marked, and have no dials, levels or sound view" {
  var plaza = speaker_in_row(9)
  plaza.windows.push(Window { square: at(0, 0) })
  screen = screen_after(plaza, "v")
  expect panel_text(screen)
    == "✗ Groups are too close "
      + "Speaker B is too close to the area of A. Leave a square between. "
      + "Group Dial Lead Need A - - 1 B - - 1 Window Gets Max #1 - 55"
  expect screen.contains("· B↓a!· ") and screen.contains("· b!· ")
  expect screen.contains("Sound levels will show once")
}

fn tenths(figure: Int) -> Text { (F64(figure) / 10.0).to_fixed(1) }

fn letters_of(groups: [Size]) -> Text {
  var words = ""
  for at, group in groups {
    words.add(if at == 0 { "" } else if at == groups.size - 1 { " and " } else { ", " })
    words.add(letter(group))
  }

  words
}

// All that the panel should say, for a plaza whose groups and windows have no names.
fn expected_panel(survey: Survey) -> Text {
  plaza = survey.plaza
  var words: List<Text> = [
    match survey.finding {
      :too_close(_) => "✗ Groups are too close"
      :setting(setting) if setting.complaints.is_empty() => "✓ This plan works"
      else => "✗ No setting works"
    },
  ]
  match survey.finding {
    :too_close(found) => for intrusion in found {
      (one, other) = (letter(intrusion.group), letter(intrusion.neighbor))
      words.push(match intrusion.intruder {
        :area => "The areas of {one} and {other} touch. Leave a square between."
        :speaker => "Speaker {one} is too close to the area of {other}. Leave a square between."
      })
    }
    :clashes(found) => for clash in found {
      trouble = if clash.groups.size > 1 {
        "drown each other out"
      } else {
        "can't be heard over the street, even at step 20"
      }

      gap: Text = if clash.shortfall is some(figure) { tenths(figure) } else { "over 30.0" }
      words.push("{letters_of(clash.groups)} {trouble}: {gap} dB short.")
    }
    :setting(setting) => for complaint in setting.complaints {
      at = complaint.window
      words.push("Window {at + 1} gets {tenths(setting.window_levels[at])} dB and allows")
      words.push("{plaza.windows[at].limit}, because of {letters_of(complaint.groups)}.")
    }
  }

  words.push("Group Dial Lead Need")
  for at, group in plaza.groups {
    figures =
      survey.setting().map(setting => "{setting.dials[at]} {tenths(setting.worst_spots[at].lead)}")
    words.push("{letter(at)} {figures else "- -"} {group.margin}")
  }

  if not plaza.windows.is_empty() { words.push("Window Gets Max") }
  for at, window in plaza.windows {
    level = survey.setting().map(setting => tenths(setting.window_levels[at]))
    words.push("#{at + 1} {level else "-"} {window.limit}")
  }

  words.join(" ")
}

test "the panel says just what the survey found" (seed: u64, is_crowded: Bool) {
  var app = App.new(if is_crowded { crowded_plaza(seed) } else { roomy_plaza(seed) })
  expect panel_text(play(edit app, "", (80, 40))) == expected_panel(app.survey)
}

test "the map marks the groups in conflict, the worst spots and the disturbed windows" (
  seed: u64,
  is_crowded: Bool,
) {
  survey = Survey.of(if is_crowded { crowded_plaza(seed) } else { roomy_plaza(seed) })
  for at, group in survey.plaza.groups {
    squares = group.area.squares()
    in_view = squares.filter(square => survey.plaza.item_at(square) == :area(at))
    marked = in_view.filter(square => not map.tile(survey, square).text.ends_with(" "))
    match survey.finding {
      :too_close(found) => {
        named = found.flat_map(intrusion => [intrusion.group, intrusion.neighbor])
        expect marked == if named.has(at) { in_view } else { [] }
        expect marked.all(square => map.tile(survey, square).text.ends_with("!"))
      }
      :clashes(found) => {
        expect marked == if found.any(clash => clash.groups.has(at)) { in_view } else { [] }
        expect marked.all(square => map.tile(survey, square).text.ends_with("!"))
      }
      :setting(setting) => {
        // The star is on a square that the spot is on, unless a speaker there hides it.
        spot = setting.worst_spots[at].point
        near = squares.filter(
          square => 0 <= spot.east - 2 * square.column <= 2
            and 0 <= spot.south - 2 * square.row <= 2
        )
        expect marked.size == 1
          or (marked.is_empty() and near.any(square => not in_view.has(square)))
        expect marked.all(
          square => near.has(square) and map.tile(survey, square).text.ends_with("*")
        )
      }
    }
  }

  for at, window in survey.plaza.windows {
    is_over = survey.setting() is some(setting) and setting.window_levels[at] > 10 * window.limit
    expect (map.tile(survey, window.square).style.background == :red) == is_over
  }
}

test "the status line describes what's under the cursor" {
  expect screen_after(example.plaza(), "").contains("Open ground, street noise 50 dB")
  expect screen_after(example.plaza(), "↓↓↓")
    .contains("Group C (Drum yangge), 10 × 6 m, margin 6 dB")
  expect screen_after(example.plaza(), "↓↓↓↓↓↓←").contains("facing north, power 100 dB")
}

test "a long name doesn't hide the speaker's power" {
  var plaza = example.plaza()
  plaza.groups[0].name = "Morning tai chi club"
  expect screen_after(plaza, "\t\tr+").contains("facing south-east, power 101 dB")
}

test "whatever the names are, each number that she can set is on the status line" (name: Name) {
  var plaza = example.plaza()
  plaza.groups[0].name = name
  plaza.windows[3].name = name
  (keys, start, figures) = each(
    ("\t", "Group A", ", 8 × 8 m, margin 6 dB "),
    ("\t\tr", "Speaker A", ", facing south-east, power 100 dB "),
    ("\t\trf", "Speaker A", ", facing south-east, power 100 dB, fixed "),
    ("\x1b[Z", "Window 4", ", limit 55 dB "),
  )

  status = status_on(screen_after(plaza, keys))
  expect status.starts_with(start) and status.contains(figures) and status.ends_with(" m south")
}

test "however long a path is, a message about it is shown to its end" (folders: u8) {
  message = "Not done: {"folder/".repeat(folders % 50)}file: why"
  var app = App.new(example.plaza()), session = ui.Session.new((80, 24))
  is_warning = each(false, true)
  if not is_warning { app.notice = message }
  frame = session.render((edit provider) => with ui.View = edit provider {
    show(edit app, if is_warning { message } else { "" })
  })

  expect frame.text().contains("why")
}

test "a screen of any size can be drawn" (columns: u8, rows: u8) {
  var app = App.new(example.plaza())
  _ = play(edit app, "", (Int(columns), Int(rows)))
}

test "moving and turning the speakers makes the example work" {
  expect app_after(example.plaza(), keys_that_solve_example).plaza == solved_example()
  expect screen_after(example.plaza(), keys_that_solve_example).contains("✓ This plan works")
}

test "the verdict follows a speaker while it's carried, and Esc puts it back" {
  carry_away = "\t\t ↑↑↑↑"
  expect screen_after(solved_example(), carry_away).contains("No setting works")
  expect app_after(solved_example(), carry_away).plaza == solved_example()
  expect screen_after(solved_example(), carry_away + "r\x1b").contains("This plan works")
  expect app_after(solved_example(), carry_away + "r\x1b").plaza == solved_example()
}

test "an area that's carried beside another or over it is too close, and can be put down beside it" {
  beside = "\t " + "→".repeat(7)
  expect panel_text(screen_after(example.plaza(), beside + each("", "→→")))
    .starts_with("✗ Groups are too close The areas of A (Fan dance) and B (Tango) touch.")
  expect not screen_after(example.plaza(), beside + "←").contains("too close")
  expect app_after(example.plaza(), beside + " ").plaza.groups[0].area.south_east.column == 13
}

test "an area takes its speaker along, and stops at the edge" {
  group = app_after(example.plaza(), "\t " + "←".repeat(9) + "\r").plaza.groups[0]
  expect group.area.north_west.column == 0 and group.area.south_east.column == 3
  expect group.speaker.square.column == 0
}

test "a carried area's speaker keeps its place beside it, or the nearest that's on the map" {
  (keys, corner, square, heading) = each(
    ("←←←→→→", at(3, 4), at(2, 5), Heading.east),
    ("←←←→", at(1, 4), at(0, 5), Heading.east),
    ("←←←r→→→", at(3, 4), at(2, 5), Heading.south_east),
    ("←←←", at(0, 4), at(0, 5), Heading.east),
    ("←←←  →→→", at(3, 4), at(3, 5), Heading.east),
  )

  is_fixed = each(true, false)
  group = app_after(example.plaza(), "\t{if is_fixed { "f" } else { "" }} {keys} ").plaza.groups[0]
  expect group.area.north_west == corner and group.speaker == Speaker { square, heading, is_fixed }
}

type Place = Int where 0 <= it < 6
type Arrow = Int where 0 <= it < 4

test "whichever way an area is carried, bringing it back leaves the drawing as it was" (
  speaker: (Place, Place),
  is_fixed: Bool,
  trips: List<(Arrow, Place)>,
) {
  start = Plaza {
    extent: Extent { columns: 6, rows: 6 },
    groups: [
      Group {
        area: Area.between(at(2, 2), at(3, 2)),
        speaker: Speaker { square: at(speaker.0, speaker.1), heading: :east, is_fixed },
      },
    ],
  }

  // Her way back is by the north-west corner, and not the way that she came.
  arrows = ["↑", "→", "↓", "←"]
  away = trips.map(((arrow, count)) => arrows[arrow].repeat(count)).join("")
  app = app_after(start, "\t {away}{"↑←".repeat(5)}↓→↓→ ")
  expect app.hand is :empty and app.plaza == start
}

test "a thing can be carried across another, but not put down on it" {
  onto_area = "\x1b[Z ↑↑↑↑↑↑↑↑↑↑→→→→ "
  expect screen_after(example.plaza(), onto_area)
    .contains("window 4 would be on top of group A's area")
  expect app_after(example.plaza(), onto_area).plaza == example.plaza()
  expect app_after(example.plaza(), onto_area + "→→→→ ").plaza.windows[3].square.column == 8
}

test "Tab reaches an area whose corner is under its speaker" {
  var plaza = example.plaza()
  plaza.groups[0].speaker.square = plaza.groups[0].area.north_west
  for presses, item in plaza.items() {
    expect app_after(plaza, "\t".repeat(presses + 1)).selected() == item
  }
}

test "a group is drawn from either corner, and then its speaker is in hand" {
  plaza = app_after(Plaza {}, "g←←↑ →rrr ↑↑↑w").plaza
  expect plaza.groups.size == 1 and plaza.groups[0].area == Area.between(at(9, 8), at(11, 9))
  expect plaza.groups[0].speaker == Speaker { square: at(12, 9), heading: :west }
  expect plaza.windows == [Window { square: at(12, 6) }]
}

test "Esc abandons a new area" {
  app = app_after(Plaza {}, "g→→\x1b")
  expect app.plaza == Plaza {} and app.survey.plaza == Plaza {} and app.selected() is none
}

test "an area is resized from its south-east corner, but not over another" {
  expect app_after(example.plaza(), "\ts→↑ ").plaza.groups[0].area
    == Area.between(at(3, 4), at(7, 6))
  expect screen_after(example.plaza(), "\ts→→→→→→→→ ").contains("No room")
}

test "nothing new goes on top of an area, and there's no 27th group" {
  app = app_after(example.plaza(), "\t" + each("g", "w"))
  expect app.plaza == example.plaza() and app.hand is :empty and app.notice.starts_with("No room")

  full = app_after(Plaza {}, "←".repeat(11) + "g  →".repeat(20) + "↓" + "g  ←".repeat(6) + "g")
  expect full.plaza.groups.size == 26 and full.notice.contains("only 26 letters")
}

test "x removes a window, or a group with its speaker" {
  expect app_after(example.plaza(), "\x1b[Zx").plaza.windows == example.plaza().windows[..3]
  expect app_after(example.plaza(), "\t\tx").plaza.groups == example.plaza().groups[1..]
}

test "+ and - change the number that's under the cursor" {
  plaza = app_after(example.plaza(), "--\t+=\t-\t\t\t\t\t+").plaza
  expect plaza.street_noise == 48 and plaza.windows[0].limit == 61
  expect plaza.groups[0].margin == 8 and plaza.groups[0].speaker.power == 99
}

test "a number stops at the end of its range" {
  app = app_after(example.plaza(), "\t------")
  expect app.plaza.groups[0].margin == 1 and app.notice == "That's as far as it goes."
}

test "f on a speaker or its area fixes the speaker or frees it, and that can be undone" {
  var fixed = example.plaza()
  fixed.groups[0].speaker.is_fixed = true
  select = each("\t", "\t\t")
  expect app_after(example.plaza(), select + each("f", "fuU")).plaza == fixed
  expect app_after(example.plaza(), select + each("ff", "fu")).plaza == example.plaza()
  expect screen_after(example.plaza(), select).contains("f fix speaker")
  expect screen_after(fixed, select).contains("f free speaker")
  expect not screen_after(fixed, "\t\tf").contains("fixed")
}

test "f does nothing on open ground, on a window or with something in hand" {
  expect app_after(example.plaza(), each("f", "\x1b[Zf", "\t f ", "\t\t f ", "\tsf ")).plaza
    == example.plaza()
}

test "a fixed speaker can be carried, and goes along with its area" {
  expect app_after(example.plaza(), each("\t\t", "\t") + "f ↓ ").plaza.groups[0].speaker
    == Speaker { square: at(2, 6), heading: :east, is_fixed: true }
}

test "fixing a speaker changes no verdict and no sheet" {
  before = Survey.of(each(example.plaza(), solved_example()))
  after = app_after(before.plaza, "\tf").survey
  expect after.finding == before.finding and sheet.of(after) == sheet.of(before)
}

test "a name is typed in a dialog, where letters aren't commands" {
  expect app_after(Plaza {}, "wn 广场 quay \r").plaza.windows[0].name == "广场 quay"
  expect app_after(example.plaza(), "\t\tnrs\r").plaza.groups[0].name == "Fan dancers"
  expect app_after(example.plaza(), "\tnxx\x1b").plaza == example.plaza()
}

test "a name can't have a control character" {
  app = app_after(Plaza {}, "wn\x1b[200~a\tb\x1b[201~\r")
  expect app.plaza.windows[0].name.is_empty() and app.notice.contains("control characters")
}

test "u undoes a whole move or a removal, and U does it again" {
  expect app_after(example.plaza(), keys_that_solve_example + "xu").plaza == solved_example()
  expect app_after(example.plaza(), keys_that_solve_example + "uuu").survey.plaza == example.plaza()
  expect app_after(example.plaza(), keys_that_solve_example + "uuuUUU").plaza == solved_example()
}

test "a move that goes nowhere isn't a change, and a new change ends redoing" {
  expect app_after(example.plaza(), "\t →← u").notice == "There's nothing to undo."
  expect app_after(Plaza {}, "wu+U").notice == "There's nothing to redo."
}

test "the map grows on the side that's nearest, and the plan is the same" {
  (arrow, columns, rows) = each(("↑", 0, 2), ("←", 2, 0), ("↓", 0, 0), ("→", 0, 0))
  grown = app_after(solved_example(), arrow.repeat(7) + ">>")
  expect grown.plaza.extent.columns + grown.plaza.extent.rows == 22 + 19 + 2
  expect grown.plaza.windows[0].square == at(4 + columns, rows)
  expect grown.survey.setting()?.window_levels
    == App.new(solved_example()).survey.setting()?.window_levels
  expect app_after(solved_example(), arrow.repeat(7) + ">><<").plaza == solved_example()
}

test "an edge stops at a window, and at the largest map" {
  app = app_after(example.plaza(), each("↑", "←", "→").repeat(7) + "<")
  expect app.plaza == example.plaza() and app.notice.contains("can't go any farther")
  expect app_after(Plaza {}, ">".repeat(90)).plaza.extent.rows == 100
}

// Each of these is one key. The arrows are there twice, since most changes need a few.
const all_keys = "↑↓←→↑↓←→  \t\t\r\x1bgwsfaxnrR+-<>uUv"

test "no keys leave a faulty drawing or an old verdict, and all can be undone" (
  choices: List<u8>,
  is_empty: Bool,
) {
  start = if is_empty { Plaza { extent: Extent { columns: 4, rows: 3 } } } else { solved_example() }
  keys = all_keys.char_list()
  var app = App.new(start)
  for choice in choices {
    _ = play(edit app, "{keys[choice % keys.size]}", (60, 12))
    expect app.plaza.fault() is none and app.survey.plaza.extent.has(app.cursor)
    expect app.hand is not :empty or app.survey.plaza == app.plaza
  }

  app.put_back()
  for _ in choices { app.undo() }
  expect app.plaza == start
}

test "q doesn't drop what's in hand" {
  expect screen_after(example.plaza(), "\t →q").contains("First put it down")
}

test "p prints nothing while something is in hand" {
  app = app_after(solved_example(), each("\t\t p", "\tsp", "gp"))
  expect not app.wants_sheet and app.notice.starts_with("First put it down")
}

test "letters move the cursor too, and Shift takes long strides" {
  expect app_after(Plaza {}, "hhkjjl\x1b[1;2C").cursor == at(15, 10)
  expect app_after(Plaza {}, "w hhkjjl ").plaza.windows[0].square == at(10, 10)
}

test "v shows how loud the music is on open ground" {
  // Window 1 gets 56.2 dB, and the ground to its east is at a wider angle to speaker A.
  expect screen_after(solved_example(), "v").contains("55  56  #1  56  54  53  54")
  expect screen_after(solved_example(), "vv").contains("#1· ")
  expect screen_after(example.plaza(), "v").contains("Sound levels will show once")
}

test "the help fits a small terminal, and keys don't reach the map behind it" {
  screen = screen_after(Plaza {}, "?")
  expect screen.contains("Shift") and screen.contains("escape close")
  expect screen.contains("suggest an arrangement") and screen.contains("fix the speaker")
  expect screen.contains("╭ Help") and screen.contains("and its limit")
  expect app_after(Plaza {}, "?w\x1b").plaza == Plaza {}
  expect not screen_after(Plaza {}, "??").contains("Shift")
}

test "the results scroll to the last of many windows" {
  row_of_windows = "←".repeat(11) + "w→".repeat(21) + "↓↓g →\x1b"
  expect not screen_after(Plaza {}, row_of_windows).contains("#21")
  expect screen_after(Plaza {}, row_of_windows + "\x1b[6~").contains("#21")
}

test "a suggestion is on the map and in the figures, with its changes under the headline" {
  screen = screen_after(one_turn_short(), "a")
  expect screen.contains("B→b b b b") and screen.contains("keep") and screen.contains("escape drop")
  expect panel_text(screen).starts_with(
    "✓ This plan works Turn B (Tango) to face east. Group Dial Lead Need A Fan dance 10 6.8 6 "
      + "B Tango 10 6.8 6 C Drum yangge 10 6.7 6"
  )
}

test "a move is given in meters, as on the sheet" {
  drawn = facing_a_window(52, false)
  moved = drawn.with_speaker(0, Speaker { square: at(9, 3), heading: :south })
  expect wording.changes(drawn, moved) == ["Move A to 19, 7 m, facing south."]
  expect panel_text(screen_after(drawn, "a")).starts_with("✓ This plan works Move A to ")
  expect panel_text(screen_after(facing_a_window(52, true), "a"))
    .starts_with("✓ This plan works Turn A to face south. Group Dial Lead Need A 13 ")
}

test "a suggestion is kept with Space or Enter as one change, and dropped with Esc" {
  expect app_after(one_turn_short(), "a").plaza == one_turn_short()
  expect app_after(one_turn_short(), each("a ", "a\r", "a uU")).plaza == solved_example()
  expect not screen_after(one_turn_short(), "a ").contains("Turn B")
  expect screen_after(one_turn_short(), each("a\x1b", "a u")) == screen_after(one_turn_short(), "")
  expect app_after(one_turn_short(), "a\x1bu").notice == "There's nothing to undo."
}

test "with a suggestion in hand, the keys that move or edit do nothing" {
  // The cursor is on speaker B, and there's a change to undo and one to redo.
  start = "+--u\t\t\t\ta"
  key = each("↑↓←→hjkl\tgwsfaxnrR+=-<>uU".char_list())
  expect screen_after(one_turn_short(), "{start}{key}").contains("Turn B")
  expect screen_after(one_turn_short(), "{start}{key}") == screen_after(one_turn_short(), start)
  expect app_after(one_turn_short(), "{start}{key} ").plaza == solved_example()
}

test "with a suggestion in hand, p and q are refused, and the help and the sound view work" {
  app = app_after(one_turn_short(), each("ap", "aq"))
  expect not app.wants_sheet and app.notice.starts_with("First put it down")
  expect screen_after(one_turn_short(), "av").contains("55  56  #1  56  54  53  54")
  expect screen_after(one_turn_short(), "a?").contains("Shift")
  expect screen_after(one_turn_short(), "a?\x1b").contains("Turn B")
}

test "a suggestion's changes are in view at first, and it scrolls" {
  plaza = with_many_windows(one_turn_short())
  expect screen_after(plaza, "\x1b[6~a").contains("Turn B")
  expect screen_after(plaza, "a\x1b[6~").contains("#24")
  expect screen_after(plaza, "a↓↓j") == screen_after(plaza, "a")
}

test "where there's no suggestion, nothing changes and the status line says why" {
  var touching = example.plaza(), fixed_too_close = speaker_in_row(9)
  touching.groups[0].area.south_east = at(13, 7)
  fixed_too_close.groups[1].speaker.is_fixed = true
  none_found = "No arrangement found. Try more room between the areas, or from the windows."
  (plaza, reason) = each(
    (Plaza {}, "There are no groups to arrange."),
    (solved_example(), "This plan already works."),
    (touching, "Not arranged: groups are too close."),
    (fixed_too_close, "Not arranged: groups are too close."),
    (facing_a_window(48, false), none_found),
    (facing_a_window(48, true), none_found),
  )

  var app = App.new(plaza)
  expect status_on(play(edit app, "a")) == reason
  expect app.hand is :empty and app.plaza == plaza and app.survey.plaza == plaza
}

test "a fixed speaker doesn't stop a free one from being moved away from its area" {
  var plaza = speaker_in_row(9)
  plaza.groups[0].speaker.is_fixed = true
  expect panel_text(screen_after(plaza, "a")).starts_with("✓ This plan works Move B to ")
}

test "a does nothing with something in hand" {
  held = each("\t ", "\t\t ", "\ts", "g")
  expect screen_after(one_turn_short(), held + "a") == screen_after(one_turn_short(), held)
}

test "during a search the status line says so, and other keys than Esc do nothing" {
  var app = App.new(with_many_windows(one_turn_short()))
  screen = play(edit app, "\t\ta", is_slow: true)
  expect status_on(screen) == "Searching… Esc stops it."

  key = each("↑↓←→hjkl\t \rgwsfaxnrR+=-<>uUvpq?".char_list().map(char => "{char}") + ["\x1b[6~"])
  expect play(edit app, key, is_slow: true) == screen
  expect app.plaza == with_many_windows(one_turn_short())
    and not app.wants_sheet
    and not app.shows_sound
}

test "Esc stops a search, and its answer is then ignored, even during the next one" {
  answer = Answer.of(one_turn_short())
  var app = App.new(one_turn_short())
  expect play(edit app, "a\x1b", is_slow: true) == screen_after(one_turn_short(), "")
  app.finish_search(answer)
  expect app.hand is :empty and play(edit app, "u").contains("There's nothing to undo.")

  _ = play(edit app, "-a", is_slow: true)
  app.finish_search(answer)
  expect app.hand is :searching and app.survey.plaza == app.plaza
}

test "all the hints fit, wherever the cursor is" {
  screen = screen_after(example.plaza(), each("", "\tf", "\t\tf", "\x1b[Z"))
  expect screen.contains("a arrange") and screen.contains("- less")
}
