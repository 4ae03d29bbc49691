// plaza FILE
//
// Edits the plaza in FILE on the terminal, and saves it as it changes.
import cli
import file_changes { Snapshot }
import io
import screen_io { ScreenIo }
import tasks
import terminal
import unicode
import extra/term_ui as ui
import ./app { App }
import ./example
import ./plaza { Plaza }
import ./searcher { Desk, Searches }
import ./sheet
import ./storage { Storage }
import ./survey { Survey }
import ./view
import ./wording

// **Only a sheet is printed.** `sheet.of` has none unless the plan works.
claim never uses files except [files.read, write_sheet, Storage.save]
claim never uses io.write_stdout except [print_sheet]

// Finds the quietest volumes at which dance groups can share a plaza.
data Options {
  file: cli.File,    // where the plaza is kept; it's made if it's missing
  example: Bool,     // start a new FILE with a sample plaza
  print: Bool,       // print the arrangement on standard output, without opening the screen
  sheet: cli.File?,  // where the p key writes the arrangement (default: arrangement.txt)
} where not (print and (example or sheet is not none)), "--print can't go with other options"

Options is cli.Cli { file as "FILE" }

// How long the program has to finish after a signal such as SIGTERM.
const time_to_stop = 5s
const save_delay = 250ms

type State { app: App, storage: Storage, sheet_path: Path, save_warning: Text = "" }

// After a failure she can go on drawing, and the save is tried again.
fn autosave(edit state: State) {
  if state.storage.holds(state.app.plaza) { return state.save_warning.clear() }

  if ui.every("save", save_delay) { save_or_warn(edit state) }
}

fn save_or_warn(edit state: State) {
  state.storage.save(state.app.plaza) catch e { state.save_warning = "Not saved: {e}" }
}

// The file is empty, or its first line is a sheet's title.
spec fn is_empty_or_sheet(contents: [u8]) -> Bool {
  contents.is_empty()
    or contents == "SHARING THE DANCE PLAZA"
    or contents.starts_with("SHARING THE DANCE PLAZA\n")
    or contents.starts_with("SHARING THE DANCE PLAZA\r\n")
}

// Returns what to tell the organizer.
fn write_sheet(state: State) -> Text {
  // **Printing replaces nothing but an earlier sheet,** or an empty file.
  claim never uses files except [files.read, Snapshot.replace_if_unchanged]
  claim before Snapshot.replace_if_unchanged(seen, _, _, _) {
    if seen.bytes is some(found) { is_empty_or_sheet(found) }
  }

  claim before Snapshot.replace_if_unchanged(_, _, contents, _) {
    last sheet.of(shown) returned some(text)
      and shown == state.app.survey
      and contents == text.bytes
  }

  // The sheet isn't written to a path that was found to be, or could become, the plaza's own file.
  claim before Snapshot.replace_if_unchanged(_, path, _, _) {
    last io.is_same_file(path, state.storage.path) returned false
      and last could_become_one_file(path, state.storage.path) returned false
  }

  survey = state.app.survey
  text = sheet.of(survey) else return "Not printed: {sheet.why_not(survey)}."
  if io.is_same_file(state.sheet_path, state.storage.path) {
    return "Not printed: the sheet would replace the plaza's own file."
  }

  if could_become_one_file(state.sheet_path, state.storage.path) {
    return "Not printed: the sheet could take the place of the plaza's missing file."
  }

  name = state.sheet_path.display()
  seen = replaceable_file(state.sheet_path)
    else return "Not printed: {name} holds something other than a sheet."
  seen.replace_if_unchanged(state.sheet_path, text)
  "The arrangement is in {name}, ready to print."
}

// What's at this path, if a sheet may take its place.
fn replaceable_file(path: Path) -> Snapshot? {
  // This looks before it reads it all, since a pipe may never end and a film may not fit in memory.
  if io.stat(path) is some(stat) {
    if stat.kind is not :file { return none }

    var start = io.reader(path)
    _ = start.fill(sheet.title.size + "\r\n".size)
    if not sheet.may_replace(start.buffered()) { return none }
  }

  seen = file_changes.snapshot(path)
  if seen.bytes is some(found) and not sheet.may_replace(found) { none } else { seen }
}

// `io.is_same_file` can't compare two files that are both missing. They may be one if their names
// match, as a disk that ignores case sees them, or if either is a link that leads nowhere yet.
fn could_become_one_file(first: Path, second: Path) -> Bool {
  if io.stat(first) is not none or io.stat(second) is not none { return false }

  io.exists(first) or io.exists(second) or file_name_key(first) == file_name_key(second)
}

fn file_name_key(path: Path) -> Text {
  whole = path.display()
  unicode.name_key(whole.cut_last('/').1 else whole)
}

fn run_view(edit state: State) -> ui.Ending {
  options = ui.Options { uses_mouse: false, uses_alt: false, redraw_on: searcher.answered }
  ui.run(edit state, options, (edit draft, edit provider) => with ui.View = edit provider {
    // These may change the warning and what's in hand, so they come before those are drawn.
    autosave(edit draft)
    searcher.keep_up_with(edit draft.app)
    view.show(edit draft.app, draft.save_warning)
    if replace(edit draft.app.wants_sheet, false) {
      // This puts back a file that's missing, or warns that the file isn't what's printed.
      save_or_warn(edit draft)
      draft.app.notice = write_sheet(draft) catch e { "Not printed: {e}" }
    }
  })
}

// Takes over the terminal, runs the view until it ends, and then puts the terminal back.
fn run_on_screen(edit state: State) -> ui.Ending {
  (ending, received) = terminal.full_screen(time_to_stop, screen => with ScreenIo = screen.io() {
    with Searches = Desk {} {
      tasks.cancel_when(() => run_view(edit state), () => searcher.serve())
    }
  })

  // If a signal stopped the program, it exits by that signal once main has returned.
  if received is some(signal) { Signals.exit_with_signal(signal) }
  ending
}

fn edit_plaza(take state: State) -> u8 {
  ending = run_on_screen(edit state) catch e {
    return io.report(1, "plaza: can't use the terminal: {e}")
  }

  state.storage.save(state.app.plaza) catch e {
    Console.print(storage.encode(state.app.plaza))
    return io.report(1, "plaza: can't save the plaza, so it's printed above: {e}")
  }

  match ending {
    :quit => 0
    :interrupted => 130  // as a shell reports Ctrl-C
  }
}

fn print_sheet(plaza: Plaza) -> u8 {
  claim before io.write_stdout(contents) {
    last sheet.of(surveyed) returned some(text)
      and surveyed.plaza == plaza
      and contents == text.bytes
  }

  claim if result == 0 { io.write_stdout returned _ }

  survey = Survey.of(plaza)
  text = sheet.of(survey) else {
    io.print_error("plaza: {sheet.why_not(survey)}")
    for sentence in wording.conflicts(survey) { io.print_error(sentence) }
    return 1
  }

  io.write_stdout(text) catch e { return io.report(1, "plaza: can't print: {e}") }
  0
}

fn main() -> u8 {
  options = cli.read<Options>("plaza") catch e { return cli.report(e) }
  file = Storage.open(options.file.path()) catch e { return io.report(1, "plaza: {e}") }
  if options.print {
    return print_sheet(file.saved() else return io.report(1, "plaza: there's no such file"))
  }

  if options.example and file.saved() is not none {
    return io.report(1, "plaza: that file already has a plaza, so leave out --example")
  }

  start = file.saved() else if options.example { example.plaza() } else { Plaza {} }
  sheet_path: Path = if options.sheet is some(named) { named.path() } else { "arrangement.txt" }
  edit_plaza(State { app: App.new(start), storage: file, sheet_path })
}
