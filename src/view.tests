// A Session runs the view with no terminal.

// Returns the text on the screen after these keys are typed.
fn screen_after(keys: Str) -> Text {
  var app = App.new(), session = ui.Session.new((40, 10))
  session.send_keys(keys)
  frame = session.render((edit provider) => with ui.View = edit provider { show(edit app) })
  frame.text()
}

test "the arrows move the cursor, which stays on the map" {
  expect screen_after("\x1b[C\x1b[C\x1b[B").contains("5 m east, 3 m south")
  expect screen_after("\x1b[A\x1b[D").contains("1 m east, 1 m south")
}
