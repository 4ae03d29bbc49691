// plaza FILE
//
// Edits the plaza in FILE on the terminal, and saves it as it changes.
import cli
import io
import screen_io { ScreenIo }
import tasks
import terminal
import extra/term_ui as ui
import ./app { App }
import ./example
import ./plaza { Plaza }
import ./printing
import ./searcher { Desk, Searches }
import ./sheet
import ./storage { Storage }
import ./survey { Survey }
import ./view
import ./wording

// **Only a sheet is printed.** `sheet.of` has none unless the plan works.
claim never uses files except [files.read, print_to_file, Storage.save]
claim never uses io.write_stdout except [print_to_stdout]

// Finds the quietest volumes at which dance groups can share a plaza.
data Options {
  file: cli.File,    // where the plaza is kept; it's made if it's missing
  example: Bool,     // start a new FILE with a sample plaza
  print: Bool,       // print the arrangement on standard output, without opening the screen
  sheet: cli.File?,  // where the p key writes the arrangement (default: arrangement.txt)
} where not (print and (example or sheet is not none)), "--print can't go with other options"

Options is cli.Cli { file as "FILE" }

// How long the program has to finish after a signal such as SIGTERM.
const time_to_stop = 5s
const save_delay = 250ms

type State { app: App, storage: Storage, sheet_path: Path, save_warning: Text = "" }

// After a failure she can go on drawing, and the save is tried again.
fn autosave(edit state: State) {
  if state.storage.holds(state.app.plaza) { return state.save_warning.clear() }

  if ui.every("save", save_delay) { save_or_warn(edit state) }
}

fn save_or_warn(edit state: State) {
  state.storage.save(state.app.plaza) catch e { state.save_warning = "Not saved: {e}" }
}

// Returns what to tell the organizer.
fn print_to_file(state: State) -> Text {
  // It's the plaza on the screen that's printed, and its own file that's kept safe.
  claim never uses files except [files.read, printing.write_sheet]
  claim before printing.write_sheet(shown, _, plaza_path) {
    shown == state.app.survey and identical(plaza_path, state.storage.path)
  }

  printing.print(state.app.survey, state.sheet_path, state.storage.path)
}

fn run_view(edit state: State) -> ui.Ending {
  options = ui.Options { uses_mouse: false, uses_alt: false, redraw_on: searcher.answered }
  ui.run(edit state, options, (edit draft, edit provider) => with ui.View = edit provider {
    // These may change the warning and what's in hand, so they come before those are drawn.
    autosave(edit draft)
    searcher.keep_up_with(edit draft.app)
    view.show(edit draft.app, draft.save_warning)
    if replace(edit draft.app.wants_sheet, false) {
      // This puts back a file that's missing, or warns that the file isn't what's printed.
      save_or_warn(edit draft)
      draft.app.notice = print_to_file(draft)
    }
  })
}

// Takes over the terminal, runs the view until it ends, and then puts the terminal back.
fn run_on_screen(edit state: State) -> ui.Ending {
  (ending, received) = terminal.full_screen(time_to_stop, screen => with ScreenIo = screen.io() {
    with Searches = Desk {} {
      tasks.cancel_when(() => run_view(edit state), () => searcher.serve())
    }
  })

  // If a signal stopped the program, it exits by that signal once main has returned.
  if received is some(signal) { Signals.exit_with_signal(signal) }
  ending
}

fn edit_plaza(take state: State) -> u8 {
  ending = run_on_screen(edit state) catch e {
    return io.report(1, "plaza: can't use the terminal: {e}")
  }

  state.storage.save(state.app.plaza) catch e {
    Console.print(storage.encode(state.app.plaza))
    return io.report(1, "plaza: can't save the plaza, so it's printed above: {e}")
  }

  match ending {
    :quit => 0
    :interrupted => 130  // as a shell reports Ctrl-C
  }
}

fn print_to_stdout(plaza: Plaza) -> u8 {
  claim before io.write_stdout(contents) {
    last sheet.of(surveyed) returned some(text)
      and surveyed.plaza == plaza
      and contents == text.bytes
  }

  claim if result == 0 { io.write_stdout returned _ }

  survey = Survey.of(plaza)
  text = sheet.of(survey) else {
    io.print_error("plaza: {sheet.why_not(survey)}")
    for sentence in wording.conflicts(survey) { io.print_error(sentence) }
    return 1
  }

  io.write_stdout(text) catch e { return io.report(1, "plaza: can't print: {e}") }
  0
}

fn main() -> u8 {
  options = cli.read<Options>("plaza") catch e { return cli.report(e) }
  file = Storage.open(options.file.path()) catch e { return io.report(1, "plaza: {e}") }
  if options.print {
    return print_to_stdout(file.saved() else return io.report(1, "plaza: there's no such file"))
  }

  if options.example and file.saved() is not none {
    return io.report(1, "plaza: that file already has a plaza, so leave out --example")
  }

  start = file.saved() else if options.example { example.plaza() } else { Plaza {} }
  sheet_path: Path = if options.sheet is some(named) { named.path() } else { "arrangement.txt" }
  edit_plaza(State { app: App.new(start), storage: file, sheet_path })
}
