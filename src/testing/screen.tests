// Presses keys and reads the screen, with a Session in place of a terminal.
import extra/term_ui as ui
import ../app { App }
import ../arrange { Answer }
import ../plaza { Plaza }
import ../view

// In the tests' keys, the arrow characters stand for the arrow keys.
pub fn as_typed(keys: Str) -> Text {
  keys.replace("↑", "\x1b[A").replace("↓", "\x1b[B").replace("→", "\x1b[C").replace("←", "\x1b[D")
}

// Returns the screen. A search is over before the next key, after one attempt, unless `is_slow`,
// and then it goes on until the test finishes it.
pub fn play(edit app: App, keys: Str, size: (Int, Int) = (80, 24), is_slow: Bool = false) -> Text {
  var session = ui.Session.new(size)
  session.send_keys(as_typed(keys), uses_alt: false)
  frame = session.render((edit provider) => with ui.View = edit provider {
    if app.hand is :searching and not is_slow { app.finish_search(Answer.of(app.plaza, 1)) }
    view.show(edit app)
  })

  frame.text()
}

pub fn screen_after(plaza: Plaza, keys: Str) -> Text {
  var app = App.new(plaza)
  play(edit app, keys)
}

pub fn app_after(plaza: Plaza, keys: Str) -> App {
  var app = App.new(plaza)
  _ = play(edit app, keys)
  app
}

// The words in the panel beside the map, without its line breaks and padding.
pub fn panel_text(screen: Str) -> Text {
  rows = screen.lines().filter_map(line => line.cut_text("││").1).join(" ")
  rows.replace("│", " ").words().list().join(" ")
}

// The status line of a screen of 80 × 24.
pub fn status_on(screen: Str) -> Text { screen.lines()[21].trim_end() }
