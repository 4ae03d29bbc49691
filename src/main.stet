// plaza FILE
//
// Edits the plaza in FILE on the terminal, and saves it as it changes.
import cli
import io
import screen_io { ScreenIo }
import terminal
import extra/term_ui as ui
import ./app { App }
import ./example
import ./plaza { Plaza }
import ./storage { Storage }
import ./view

// Finds the quietest volumes at which dance groups can share a plaza.
data Options {
  file: cli.File,  // where the plaza is kept; it's made if it's missing
  example: Bool,   // start a new FILE with a sample plaza
}

Options is cli.Cli { file as "FILE" }

// How long the program has to finish after a signal such as SIGTERM.
const time_to_stop = 5s
const save_delay = 250ms

type State { app: App, storage: Storage, save_warning: Text = "" }

// After a failure she can go on drawing, and the save is tried again.
fn autosave(edit state: State) {
  if state.storage.holds(state.app.plaza) { return state.save_warning.clear() }

  if ui.every("save", save_delay) {
    state.storage.save(state.app.plaza) catch e { state.save_warning = "Not saved: {e}" }
  }
}

// Takes over the terminal, runs the view until it ends, and then puts the terminal back.
fn run_on_screen(edit state: State) -> ui.Ending {
  (ending, received) = terminal.full_screen(time_to_stop, screen => with ScreenIo = screen.io() {
    options = ui.Options { uses_mouse: false, uses_alt: false }
    ui.run(edit state, options, (edit draft, edit provider) => with ui.View = edit provider {
      view.show(edit draft.app, draft.save_warning)
      autosave(edit draft)
    })
  })

  // If a signal stopped the program, it exits by that signal once main has returned.
  if received is some(signal) { Signals.exit_with_signal(signal) }
  ending
}

fn edit_plaza(take state: State) -> u8 {
  ending = run_on_screen(edit state) catch e {
    return io.report(1, "plaza: can't use the terminal: {e}")
  }

  state.storage.save(state.app.plaza) catch e {
    Console.print(storage.encode(state.app.plaza))
    return io.report(1, "plaza: can't save the plaza, so it's printed above: {e}")
  }

  match ending {
    :quit => 0
    :interrupted => 130  // as a shell reports Ctrl-C
  }
}

fn main() -> u8 {
  options = cli.read<Options>("plaza") catch e { return cli.report(e) }
  file = Storage.open(options.file.path()) catch e { return io.report(1, "plaza: {e}") }
  if options.example and file.saved is not none {
    return io.report(1, "plaza: that file already has a plaza, so leave out --example")
  }

  start = file.saved else if options.example { example.plaza() } else { Plaza {} }
  edit_plaza(State { app: App.new(start), storage: file })
}
