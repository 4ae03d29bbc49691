// A Session runs the view with no terminal.
import ./example
import ./plaza { Plaza }
import ./puzzles { solved_example }

// In these tests' keys, the arrow characters stand for the arrow keys.
fn play(edit app: App, keys: Str, size: (Int, Int) = (80, 24)) -> Text {
  var session = ui.Session.new(size)
  typed =
    keys.replace("↑", "\x1b[A").replace("↓", "\x1b[B").replace("→", "\x1b[C").replace("←", "\x1b[D")
  session.send_keys(typed, uses_alt: false)
  session.render((edit provider) => with ui.View = edit provider { show(edit app) }).text()
}

fn screen_after(plaza: Plaza, keys: Str) -> Text {
  var app = App.new(plaza)
  play(edit app, keys)
}

// The words in the panel beside the map, without its line breaks and padding.
fn panel_text(screen: Str) -> Text {
  rows = screen.lines().filter_map(line => line.cut_text("││").1).join(" ")
  rows.replace("│", " ").words().list().join(" ")
}

test "the arrows move the cursor, which stays on the map" {
  expect screen_after(Plaza {}, "→→↓").contains("27 m east, 21 m south")
  expect screen_after(Plaza {}, "↑←".repeat(20)).contains("1 m east, 1 m south")
}

test "the map shows each thing, and the panel names the conflict" {
  screen = screen_after(example.plaza(), "")
  expect screen.contains("· · A→a a a a · · · · · · · b!b!b!b!B←· ") and screen.contains("· #2· ")
  expect screen.contains("✗ No setting works")
  expect panel_text(screen)
    .contains("B (Tango) and C (Drum yangge) drown each other out: 1.2 dB short.")
}

test "an accepted plan shows its dials, worst spots and window levels" {
  screen = screen_after(solved_example(), "")
  expect screen.contains("✓ This plan works") and screen.contains("a*")
  expect panel_text(screen).contains("A Fan dance 10 ")
    and panel_text(screen).contains("#1 Block 1 56.2 60")
}

test "a window that's over its limit is named, with the groups that it hears most" {
  var plaza = solved_example()
  plaza.windows[0].limit = 55
  expect panel_text(screen_after(plaza, "")).contains(
    "No setting works Window 1 (Block 1) gets 56.2 dB and allows 55, because of A (Fan dance)"
  )
}

test "a speaker that's too weak for the street is named" {
  var plaza = solved_example()
  plaza.groups[0].speaker.power = 70
  expect panel_text(screen_after(plaza, ""))
    .contains("A (Fan dance) can't be heard over the street")
}

test "the status line describes what's under the cursor" {
  expect screen_after(example.plaza(), "").contains("Open ground, street noise 50 dB")
  expect screen_after(example.plaza(), "↓↓↓")
    .contains("Group C (Drum yangge), 10 × 6 m, margin 6 dB")
  expect screen_after(example.plaza(), "↓↓↓↓↓↓←").contains("facing north, power 100 dB")
}

test "a screen of any size can be drawn" (columns: u8, rows: u8) {
  var app = App.new(example.plaza())
  _ = play(edit app, "", (Int(columns), Int(rows)))
}
