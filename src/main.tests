// Starting and stopping the program. Its other tests are in saving.tests, printing.tests and
// suggestions.tests.
import ./testing/drawn_plazas { solved_example }

with main

test "q quits, and the terminal is put back" {
  // If the q were lost, the program would rightly keep running.
  run_as_written()
  Stdin.after(1s, "\x1b[C")
  Stdin.after(2s, "q")
  expect main() == 0 and Terminal.mode is :normal
  expect Stdout.out.contains("Plaza")
}

test "Ctrl-C isn't a success, but the last change is saved" {
  run_as_written()
  Stdin.after(1s, "w\x03")
  expect main() == 130 and saved_window_count() == 1
}

test "the terminal is put back after SIGTERM" {
  run_as_written()  // If the signal were lost, the program would rightly keep running.
  Stdin.after(900ms, "w")
  Signals.after(1s, :term)
  _ = main()
  expect Terminal.mode is :normal and Signals.exit_signal == :term and saved_window_count() == 1
}

test "it says so if there's no terminal" {
  Terminal.attached = false
  expect main() == 1 and Log.lines.any(line => line.contains("can't use the terminal"))
}

test "a file that isn't a plaza is left alone" {
  run_as_written()
  Fs.files["plaza.json"] = copy "shopping list".bytes
  expect main() == 1 and Fs.files["plaza.json"] == "shopping list"
  expect Log.lines.any(line => line.contains("doesn't hold a plaza"))
}

test "--example starts a new file, and never replaces a plaza" {
  run_as_written()
  Env.arguments = ["plaza.json", "--example"]
  Stdin.after(1s, "wq")
  expect main() == 0 and saved_window_count() == 5
  expect main() == 1 and saved_window_count() == 5
}

test "wrong options are refused before anything is printed or written" {
  run_as_written()
  put_in_file(solved_example())
  before = copy Fs.files
  (options, complaint): (List<Text>, Str) = each(
    (["--print", "--example"], "--print can't go with other options"),
    (["--print", "--sheet", "s.txt"], "--print can't go with other options"),
    (["--wrong"], "--wrong"),
  )

  Env.arguments = ["plaza.json"] + options
  expect main() == 2 and Stdout.out.is_empty() and Fs.files == before
  expect Log.lines.any(line => line.contains(complaint))
}
