import ./example
import ./plaza { Name, Plaza }
import ./testing/screen { app_after, play, screen_after, status_on }

test "the status line describes what's under the cursor" {
  expect screen_after(example.plaza(), "").contains("Open ground, street noise 50 dB")
  expect screen_after(example.plaza(), "↓↓↓")
    .contains("Group C (Drum yangge), 10 × 6 m, margin 6 dB")
  expect screen_after(example.plaza(), "↓↓↓↓↓↓←").contains("facing north, power 100 dB")
}

test "a long name doesn't hide the speaker's power" {
  var plaza = example.plaza()
  plaza.groups[0].name = "Morning tai chi club"
  expect screen_after(plaza, "\t\tr+").contains("facing south-east, power 101 dB")
}

test "whatever the names are, each number that she can set is on the status line" (name: Name) {
  var plaza = example.plaza()
  plaza.groups[0].name = name
  plaza.windows[3].name = name
  (keys, start, figures) = each(
    ("\t", "Group A", ", 8 × 8 m, margin 6 dB "),
    ("\t\tr", "Speaker A", ", facing south-east, power 100 dB "),
    ("\t\trf", "Speaker A", ", facing south-east, power 100 dB, fixed "),
    ("\x1b[Z", "Window 4", ", limit 55 dB "),
  )

  status = status_on(screen_after(plaza, keys))
  expect status.starts_with(start) and status.contains(figures) and status.ends_with(" m south")
}

test "however long a path is, a message about it is shown to its end" (folders: u8) {
  message = "Not done: {"folder/".repeat(folders % 50)}file: why"
  var app = App.new(example.plaza()), session = ui.Session.new((80, 24))
  is_warning = each(false, true)
  if not is_warning { app.notice = message }
  frame = session.render((edit provider) => with ui.View = edit provider {
    show(edit app, if is_warning { message } else { "" })
  })

  expect frame.text().contains("why")
}

test "the help fits a small terminal, and keys don't reach the map behind it" {
  screen = screen_after(Plaza {}, "?")
  expect screen.contains("Shift") and screen.contains("escape close")
  expect screen.contains("suggest an arrangement") and screen.contains("fix the speaker")
  expect screen.contains("╭ Help") and screen.contains("and its limit")
  expect app_after(Plaza {}, "?w\x1b").plaza == Plaza {}
  expect not screen_after(Plaza {}, "??").contains("Shift")
}

test "all the hints fit, wherever the cursor is" {
  screen = screen_after(example.plaza(), each("", "\tf", "\t\tf", "\x1b[Z"))
  expect screen.contains("a arrange") and screen.contains("- less")
}

test "a screen of any size can be drawn" (columns: u8, rows: u8) {
  var app = App.new(example.plaza())
  _ = play(edit app, "", (Int(columns), Int(rows)))
}
