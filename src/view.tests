import ./arrange { Answer }
import ./example { at }
import ./map
import ./plaza { Name, Plaza, Speaker, Window }
import ./survey { Survey }
import ./testing/drawn_plazas {
  facing_a_window, one_turn_short, solved_example, speaker_in_row, with_many_windows,
}
import ./testing/random_plazas { crowded_plaza, roomy_plaza }
import ./testing/screen { app_after, panel_text, play, screen_after, status_on }

test "the map shows each thing, and the panel names the conflict" {
  screen = screen_after(example.plaza(), "")
  expect screen.contains("· · A→a a a a · · · · · · · b!b!b!b!B←· ") and screen.contains("· #2· ")
  expect screen.contains("✗ No setting works")
  expect panel_text(screen)
    .contains("B (Tango) and C (Drum yangge) drown each other out: 1.2 dB short.")
}

test "an accepted plan shows its dials, worst spots and window levels" {
  screen = screen_after(solved_example(), "")
  expect screen.contains("✓ This plan works") and screen.contains("a*")
  expect panel_text(screen).contains("A Fan dance 10 ")
    and panel_text(screen).contains("#1 Block 1 56.2 60")
}

test "a window that's over its limit is named, with the groups that it hears most" {
  var plaza = solved_example()
  plaza.windows[0].limit = 55
  expect panel_text(screen_after(plaza, "")).contains(
    "No setting works Window 1 (Block 1) gets 56.2 dB and allows 55, because of A (Fan dance)"
  )
}

test "a speaker that's too weak for the street is named" {
  var plaza = solved_example()
  plaza.groups[0].speaker.power = 70
  expect panel_text(screen_after(plaza, ""))
    .contains("A (Fan dance) can't be heard over the street")
}

test "groups that are too close are marked, and have no dials, levels or sound view" {
  var plaza = speaker_in_row(9)
  plaza.windows.push(Window { square: at(0, 0) })
  screen = screen_after(plaza, "v")
  expect panel_text(screen)
    == "✗ Groups are too close "
      + "Speaker B is too close to the area of A. Leave a square between. "
      + "Group Dial Lead Need A - - 1 B - - 1 Window Gets Max #1 - 55"
  expect screen.contains("· B↓a!· ") and screen.contains("· b!· ")
  expect screen.contains("Sound levels will show once")
}

fn tenths(figure: Int) -> Text { (F64(figure) / 10.0).to_fixed(1) }

fn letters_of(groups: [Size]) -> Text {
  var words = ""
  for at, group in groups {
    words.add(if at == 0 { "" } else if at == groups.size - 1 { " and " } else { ", " })
    words.add(letter(group))
  }

  words
}

// All that the panel should say, for a plaza whose groups and windows have no names.
fn expected_panel(survey: Survey) -> Text {
  plaza = survey.plaza
  var words: List<Text> = [
    match survey.finding {
      :too_close(_) => "✗ Groups are too close"
      :setting(setting) if setting.complaints.is_empty() => "✓ This plan works"
      else => "✗ No setting works"
    },
  ]
  match survey.finding {
    :too_close(found) => for intrusion in found {
      (one, other) = (letter(intrusion.group), letter(intrusion.neighbor))
      words.push(match intrusion.intruder {
        :area => "The areas of {one} and {other} touch. Leave a square between."
        :speaker => "Speaker {one} is too close to the area of {other}. Leave a square between."
      })
    }
    :clashes(found) => for clash in found {
      trouble = if clash.groups.size > 1 {
        "drown each other out"
      } else {
        "can't be heard over the street, even at step 20"
      }

      gap: Text = if clash.shortfall is some(figure) { tenths(figure) } else { "over 30.0" }
      words.push("{letters_of(clash.groups)} {trouble}: {gap} dB short.")
    }
    :setting(setting) => for complaint in setting.complaints {
      at = complaint.window
      words.push("Window {at + 1} gets {tenths(setting.window_levels[at])} dB and allows")
      words.push("{plaza.windows[at].limit}, because of {letters_of(complaint.groups)}.")
    }
  }

  words.push("Group Dial Lead Need")
  for at, group in plaza.groups {
    figures =
      survey.setting().map(setting => "{setting.dials[at]} {tenths(setting.worst_spots[at].lead)}")
    words.push("{letter(at)} {figures else "- -"} {group.margin}")
  }

  if not plaza.windows.is_empty() { words.push("Window Gets Max") }
  for at, window in plaza.windows {
    level = survey.setting().map(setting => tenths(setting.window_levels[at]))
    words.push("#{at + 1} {level else "-"} {window.limit}")
  }

  words.join(" ")
}

test "the panel says just what the survey found" (seed: u64, is_crowded: Bool) {
  var app = App.new(if is_crowded { crowded_plaza(seed) } else { roomy_plaza(seed) })
  expect panel_text(play(edit app, "", (80, 40))) == expected_panel(app.survey)
}

test "the map marks the groups in conflict, the worst spots and the disturbed windows" (
  seed: u64,
  is_crowded: Bool,
) {
  survey = Survey.of(if is_crowded { crowded_plaza(seed) } else { roomy_plaza(seed) })
  for at, group in survey.plaza.groups {
    squares = group.area.squares()
    in_view = squares.filter(square => survey.plaza.item_at(square) == :area(at))
    marked = in_view.filter(square => not map.tile(survey, square).text.ends_with(" "))
    match survey.finding {
      :too_close(found) => {
        named = found.flat_map(intrusion => [intrusion.group, intrusion.neighbor])
        expect marked == if named.has(at) { in_view } else { [] }
        expect marked.all(square => map.tile(survey, square).text.ends_with("!"))
      }
      :clashes(found) => {
        expect marked == if found.any(clash => clash.groups.has(at)) { in_view } else { [] }
        expect marked.all(square => map.tile(survey, square).text.ends_with("!"))
      }
      :setting(setting) => {
        // The star is on a square that the spot is on, unless a speaker there hides it.
        spot = setting.worst_spots[at].point
        near = squares.filter(
          square => 0 <= spot.east - 2 * square.column <= 2
            and 0 <= spot.south - 2 * square.row <= 2
        )
        expect marked.size == 1
          or (marked.is_empty() and near.any(square => not in_view.has(square)))
        expect marked.all(
          square => near.has(square) and map.tile(survey, square).text.ends_with("*")
        )
      }
    }
  }

  for at, window in survey.plaza.windows {
    is_over = survey.setting() is some(setting) and setting.window_levels[at] > 10 * window.limit
    expect (map.tile(survey, window.square).style.background == :red) == is_over
  }
}

test "the status line describes what's under the cursor" {
  expect screen_after(example.plaza(), "").contains("Open ground, street noise 50 dB")
  expect screen_after(example.plaza(), "↓↓↓")
    .contains("Group C (Drum yangge), 10 × 6 m, margin 6 dB")
  expect screen_after(example.plaza(), "↓↓↓↓↓↓←").contains("facing north, power 100 dB")
}

test "a long name doesn't hide the speaker's power" {
  var plaza = example.plaza()
  plaza.groups[0].name = "Morning tai chi club"
  expect screen_after(plaza, "\t\tr+").contains("facing south-east, power 101 dB")
}

test "whatever the names are, each number that she can set is on the status line" (name: Name) {
  var plaza = example.plaza()
  plaza.groups[0].name = name
  plaza.windows[3].name = name
  (keys, start, figures) = each(
    ("\t", "Group A", ", 8 × 8 m, margin 6 dB "),
    ("\t\tr", "Speaker A", ", facing south-east, power 100 dB "),
    ("\t\trf", "Speaker A", ", facing south-east, power 100 dB, fixed "),
    ("\x1b[Z", "Window 4", ", limit 55 dB "),
  )

  status = status_on(screen_after(plaza, keys))
  expect status.starts_with(start) and status.contains(figures) and status.ends_with(" m south")
}

test "however long a path is, a message about it is shown to its end" (folders: u8) {
  message = "Not done: {"folder/".repeat(folders % 50)}file: why"
  var app = App.new(example.plaza()), session = ui.Session.new((80, 24))
  is_warning = each(false, true)
  if not is_warning { app.notice = message }
  frame = session.render((edit provider) => with ui.View = edit provider {
    show(edit app, if is_warning { message } else { "" })
  })

  expect frame.text().contains("why")
}

test "a screen of any size can be drawn" (columns: u8, rows: u8) {
  var app = App.new(example.plaza())
  _ = play(edit app, "", (Int(columns), Int(rows)))
}

test "v shows how loud the music is on open ground" {
  // Window 1 gets 56.2 dB, and the ground to its east is at a wider angle to speaker A.
  expect screen_after(solved_example(), "v").contains("55  56  #1  56  54  53  54")
  expect screen_after(solved_example(), "vv").contains("#1· ")
  expect screen_after(example.plaza(), "v").contains("Sound levels will show once")
}

test "the help fits a small terminal, and keys don't reach the map behind it" {
  screen = screen_after(Plaza {}, "?")
  expect screen.contains("Shift") and screen.contains("escape close")
  expect screen.contains("suggest an arrangement") and screen.contains("fix the speaker")
  expect screen.contains("╭ Help") and screen.contains("and its limit")
  expect app_after(Plaza {}, "?w\x1b").plaza == Plaza {}
  expect not screen_after(Plaza {}, "??").contains("Shift")
}

test "the results scroll to the last of many windows" {
  row_of_windows = "←".repeat(11) + "w→".repeat(21) + "↓↓g →\x1b"
  expect not screen_after(Plaza {}, row_of_windows).contains("#21")
  expect screen_after(Plaza {}, row_of_windows + "\x1b[6~").contains("#21")
}

test "a suggestion is on the map and in the figures, with its changes under the headline" {
  screen = screen_after(one_turn_short(), "a")
  expect screen.contains("B→b b b b") and screen.contains("keep") and screen.contains("escape drop")
  expect panel_text(screen).starts_with(
    "✓ This plan works Turn B (Tango) to face east. Group Dial Lead Need A Fan dance 10 6.8 6 "
      + "B Tango 10 6.8 6 C Drum yangge 10 6.7 6"
  )
}

test "a move is given in meters, as on the sheet" {
  drawn = facing_a_window(52, false)
  moved = drawn.with_speaker(0, Speaker { square: at(9, 3), heading: :south })
  expect wording.changes(drawn, moved) == ["Move A to 19, 7 m, facing south."]
  expect panel_text(screen_after(drawn, "a")).starts_with("✓ This plan works Move A to ")
  expect panel_text(screen_after(facing_a_window(52, true), "a"))
    .starts_with("✓ This plan works Turn A to face south. Group Dial Lead Need A 13 ")
}

test "a suggestion is kept with Space or Enter as one change, and dropped with Esc" {
  expect app_after(one_turn_short(), "a").plaza == one_turn_short()
  expect app_after(one_turn_short(), each("a ", "a\r", "a uU")).plaza == solved_example()
  expect not screen_after(one_turn_short(), "a ").contains("Turn B")
  expect screen_after(one_turn_short(), each("a\x1b", "a u")) == screen_after(one_turn_short(), "")
  expect app_after(one_turn_short(), "a\x1bu").notice == "There's nothing to undo."
}

test "with a suggestion in hand, the keys that move or edit do nothing" {
  // The cursor is on speaker B, and there's a change to undo and one to redo.
  start = "+--u\t\t\t\ta"
  key = each("↑↓←→hjkl\tgwsfaxnrR+=-<>uU".char_list())
  expect screen_after(one_turn_short(), "{start}{key}").contains("Turn B")
  expect screen_after(one_turn_short(), "{start}{key}") == screen_after(one_turn_short(), start)
  expect app_after(one_turn_short(), "{start}{key} ").plaza == solved_example()
}

test "with a suggestion in hand, p and q are refused, and the help and the sound view work" {
  app = app_after(one_turn_short(), each("ap", "aq"))
  expect not app.wants_sheet and app.notice.starts_with("First put it down")
  expect screen_after(one_turn_short(), "av").contains("55  56  #1  56  54  53  54")
  expect screen_after(one_turn_short(), "a?").contains("Shift")
  expect screen_after(one_turn_short(), "a?\x1b").contains("Turn B")
}

test "a suggestion's changes are in view at first, and it scrolls" {
  plaza = with_many_windows(one_turn_short())
  expect screen_after(plaza, "\x1b[6~a").contains("Turn B")
  expect screen_after(plaza, "a\x1b[6~").contains("#24")
  expect screen_after(plaza, "a↓↓j") == screen_after(plaza, "a")
}

test "where there's no suggestion, nothing changes and the status line says why" {
  var touching = example.plaza(), fixed_too_close = speaker_in_row(9)
  touching.groups[0].area.south_east = at(13, 7)
  fixed_too_close.groups[1].speaker.is_fixed = true
  none_found = "No arrangement found. Try more room between the areas, or from the windows."
  (plaza, reason) = each(
    (Plaza {}, "There are no groups to arrange."),
    (solved_example(), "This plan already works."),
    (touching, "Not arranged: groups are too close."),
    (fixed_too_close, "Not arranged: groups are too close."),
    (facing_a_window(48, false), none_found),
    (facing_a_window(48, true), none_found),
  )

  var app = App.new(plaza)
  expect status_on(play(edit app, "a")) == reason
  expect app.hand is :empty and app.plaza == plaza and app.survey.plaza == plaza
}

test "a fixed speaker doesn't stop a free one from being moved away from its area" {
  var plaza = speaker_in_row(9)
  plaza.groups[0].speaker.is_fixed = true
  expect panel_text(screen_after(plaza, "a")).starts_with("✓ This plan works Move B to ")
}

test "a does nothing with something in hand" {
  held = each("\t ", "\t\t ", "\ts", "g")
  expect screen_after(one_turn_short(), held + "a") == screen_after(one_turn_short(), held)
}

test "during a search the status line says so, and other keys than Esc do nothing" {
  var app = App.new(with_many_windows(one_turn_short()))
  screen = play(edit app, "\t\ta", is_slow: true)
  expect status_on(screen) == "Searching… Esc stops it."

  key = each("↑↓←→hjkl\t \rgwsfaxnrR+=-<>uUvpq?".char_list().map(char => "{char}") + ["\x1b[6~"])
  expect play(edit app, key, is_slow: true) == screen
  expect app.plaza == with_many_windows(one_turn_short())
    and not app.wants_sheet
    and not app.shows_sound
}

test "Esc stops a search, and its answer is then ignored, even during the next one" {
  answer = Answer.of(one_turn_short())
  var app = App.new(one_turn_short())
  expect play(edit app, "a\x1b", is_slow: true) == screen_after(one_turn_short(), "")
  app.finish_search(answer)
  expect app.hand is :empty and play(edit app, "u").contains("There's nothing to undo.")

  _ = play(edit app, "-a", is_slow: true)
  app.finish_search(answer)
  expect app.hand is :searching and app.survey.plaza == app.plaza
}

test "all the hints fit, wherever the cursor is" {
  screen = screen_after(example.plaza(), each("", "\tf", "\t\tf", "\x1b[Z"))
  expect screen.contains("a arrange") and screen.contains("- less")
}
