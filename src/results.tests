import ./app { App }
import ./example { at }
import ./plaza { Plaza, Window, letter }
import ./testing/drawn_plazas { solved_example, speaker_in_row }
import ./testing/random_plazas { crowded_plaza, roomy_plaza }
import ./testing/screen { panel_text, play, screen_after }

test "the map shows each thing, and the panel names the conflict" {
  screen = screen_after(example.plaza(), "")
  expect screen.contains("· · A→a a a a · · · · · · · b!b!b!b!B←· ") and screen.contains("· #2· ")
  expect screen.contains("✗ No setting works")
  expect panel_text(screen)
    .contains("B (Tango) and C (Drum yangge) drown each other out: 1.2 dB short.")
}

test "an accepted plan shows its dials, worst spots and window levels" {
  screen = screen_after(solved_example(), "")
  expect screen.contains("✓ This plan works") and screen.contains("a*")
  expect panel_text(screen).contains("A Fan dance 10 ")
    and panel_text(screen).contains("#1 Block 1 56.2 60")
}

test "a window that's over its limit is named, with the groups that it hears most" {
  var plaza = solved_example()
  plaza.windows[0].limit = 55
  expect panel_text(screen_after(plaza, "")).contains(
    "No setting works Window 1 (Block 1) gets 56.2 dB and allows 55, because of A (Fan dance)"
  )
}

test "a speaker that's too weak for the street is named" {
  var plaza = solved_example()
  plaza.groups[0].speaker.power = 70
  expect panel_text(screen_after(plaza, ""))
    .contains("A (Fan dance) can't be heard over the street")
}

test "groups that are too close are marked, and have no dials, levels or sound view" {
  var plaza = speaker_in_row(9)
  plaza.windows.push(Window { square: at(0, 0) })
  screen = screen_after(plaza, "v")
  expect panel_text(screen)
    == "✗ Groups are too close "
      + "Speaker B is too close to the area of A. Leave a square between. "
      + "Group Dial Lead Need A - - 1 B - - 1 Window Gets Max #1 - 55"
  expect screen.contains("· B↓a!· ") and screen.contains("· b!· ")
  expect screen.contains("Sound levels will show once")
}

test "the results scroll to the last of many windows" {
  row_of_windows = "←".repeat(11) + "w→".repeat(21) + "↓↓g →\x1b"
  expect not screen_after(Plaza {}, row_of_windows).contains("#21")
  expect screen_after(Plaza {}, row_of_windows + "\x1b[6~").contains("#21")
}

fn tenths(figure: Int) -> Text { (F64(figure) / 10.0).to_fixed(1) }

fn letters_of(groups: [Size]) -> Text {
  var words = ""
  for at, group in groups {
    words.add(if at == 0 { "" } else if at == groups.size - 1 { " and " } else { ", " })
    words.add(letter(group))
  }

  words
}

// All that the panel should say, for a plaza whose groups and windows have no names.
fn expected_panel(survey: Survey) -> Text {
  plaza = survey.plaza
  var words: List<Text> = [
    match survey.finding {
      :too_close(_) => "✗ Groups are too close"
      :setting(setting) if setting.complaints.is_empty() => "✓ This plan works"
      else => "✗ No setting works"
    },
  ]
  match survey.finding {
    :too_close(found) => for intrusion in found {
      (one, other) = (letter(intrusion.group), letter(intrusion.neighbor))
      words.push(match intrusion.intruder {
        :area => "The areas of {one} and {other} touch. Leave a square between."
        :speaker => "Speaker {one} is too close to the area of {other}. Leave a square between."
      })
    }
    :clashes(found) => for clash in found {
      trouble = if clash.groups.size > 1 {
        "drown each other out"
      } else {
        "can't be heard over the street, even at step 20"
      }

      gap: Text = if clash.shortfall is some(figure) { tenths(figure) } else { "over 30.0" }
      words.push("{letters_of(clash.groups)} {trouble}: {gap} dB short.")
    }
    :setting(setting) => for complaint in setting.complaints {
      at = complaint.window
      words.push("Window {at + 1} gets {tenths(setting.window_levels[at])} dB and allows")
      words.push("{plaza.windows[at].limit}, because of {letters_of(complaint.groups)}.")
    }
  }

  words.push("Group Dial Lead Need")
  for at, group in plaza.groups {
    figures =
      survey.setting().map(setting => "{setting.dials[at]} {tenths(setting.worst_spots[at].lead)}")
    words.push("{letter(at)} {figures else "- -"} {group.margin}")
  }

  if not plaza.windows.is_empty() { words.push("Window Gets Max") }
  for at, window in plaza.windows {
    level = survey.setting().map(setting => tenths(setting.window_levels[at]))
    words.push("#{at + 1} {level else "-"} {window.limit}")
  }

  words.join(" ")
}

test "the panel says just what the survey found" (seed: u64, is_crowded: Bool) {
  var app = App.new(if is_crowded { crowded_plaza(seed) } else { roomy_plaza(seed) })
  expect panel_text(play(edit app, "", (80, 40))) == expected_panel(app.survey)
}
