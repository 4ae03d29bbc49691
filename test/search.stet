// Times the built program's search, and how soon it can be stopped. It needs the optimized build
// that `stet test --thorough --scripts` makes.
import io
import tasks
import ./session { Session }

// The promise is ten seconds, and it has to hold on a run that's much slower than this one.
const search_limit = 5s

fn square(column: Int, row: Int) -> Text { "\{\"column\":{column},\"row\":{row}}" }

// The speaker is on the area's west side, facing east.
fn group(column: Int, row: Int, columns: Int, rows: Int, margin: Int, power: Int = 100) -> Text {
  (first, last) = (square(column, row), square(column + columns - 1, row + rows - 1))
  "\{\"margin\":{margin},\"area\":\{\"north_west\":{first},\"south_east\":{last}},"
    + "\"speaker\":\{\"square\":{square(column - 1, row + 2)},\"heading\":\"east\","
    + "\"power\":{power}}}"
}

fn plaza(
  columns: Int,
  rows: Int,
  groups: [Text],
  window_squares: [Text],
  street: Int = 50,
  limit: Int = 58,
) -> Text {
  windows = window_squares.map(place => "\{\"limit\":{limit},\"square\":{place}}")
  "\{\"extent\":\{\"columns\":{columns},\"rows\":{rows}},\"street_noise\":{street},"
    + "\"groups\":[{groups.join(",")}],\"windows\":[{windows.join(",")}]}"
}

fn six_groups(margin: Int, window_squares: [Text], street: Int = 50, limit: Int = 58) -> Text {
  groups = List.filled_by(6, at => group(8 + at % 3 * 16, 8 + at / 3 * 14, 5, 5, margin))
  plaza(53, 35, groups, window_squares, street, limit)
}

fn open(contents: Str) -> Session {
  io.save("plaza.json", contents)
  var run = session.start()
  run.wait_for("No setting works")
  run
}

fn within<E>(limit: Duration, what: Str, work: fn() fails E) {
  start = Clock.monotonic()
  work()
  if Clock.monotonic() - start > limit { panic("{what} took over {limit}") }
}

fn check_answer(contents: Str, answer: Str) {
  var run = open(contents)
  within(search_limit, "the search", () => {
    run.press("a")
    run.wait_for(answer)
  })

  run.press("\x03")
  run.wait_for_exit(130)
}

// With a loud street and strict windows, everyone is badly served at once, which is slowest of all.
fn check_strict_windows() {
  around = [square(0, 17), square(52, 17)]
    + [0, 34].flat_map(row => [5, 15, 26, 35, 45].map(column => square(column, row)))
  check_answer(six_groups(6, around, street: 60, limit: 30), "No arrangement found.")

  strong = List.filled_by(6, at => group(3 + at % 3 * 16, 3 + at / 3 * 16, 5, 5, 6, power: 110))
  two_rows = List.filled_by(12, at => square(at % 6 * 8, at / 6 * 26))
  check_answer(plaza(43, 27, strong, two_rows, street: 70, limit: 30), "No arrangement found.")
}

fn start_long_search(edit run: Session) {
  run.press("a")
  run.wait_for("Searching… Esc stops it.")
  _ = tasks.sleep(500ms)
}

fn check_stopping() {
  largest =
    plaza(100, 100, List.filled_by(26, at => group(1 + at % 6 * 16, at / 6 * 20, 14, 19, 6)), [])
  var run = open(largest)
  start_long_search(edit run)
  within(1s, "Esc", () => {
    run.press("\x1bu")
    run.wait_for("There's nothing to undo.")
  })

  start_long_search(edit run)
  within(1s, "Ctrl-C", () => {
    run.press("\x03")
    run.wait_for_exit(130)
  })

  if io.read_text("plaza.json") != largest { panic("the file has changed") }
}

fn main() {
  four_windows = [square(26, 0), square(26, 34), square(0, 17), square(52, 17)]
  check_answer(six_groups(6, four_windows), "This plan works")

  // It takes longest to find nothing.
  dozen_windows = List.filled_by(12, at => square(at % 6 * 10, at / 6 * 34))
  check_answer(six_groups(20, dozen_windows), "No arrangement found.")

  check_strict_windows()
  check_stopping()
}
