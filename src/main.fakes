// A fake machine, on which the tests that say `with main` run the real main. Time is simulated, so
// waiting takes no time.
import sockets { FakeSignals }
import system { FakeDisk, FakeEnv, FakeLog, FakeStdin, FakeStdout }
import unix { FakeStderr, FakeTerminal }
import extra/tui

with Env = FakeEnv { vars: Map(), arguments: ["plaza.json"] },
  Fs, Disk, FileInfo, FileControl = FakeDisk.new(),
  Log = FakeLog.new(),
  Signals = FakeSignals.new(),
  Stderr = FakeStderr {},
  Stdin = FakeStdin { input: [], stays_open: true },
  Stdout, Console = FakeStdout.new(),
  Terminal = FakeTerminal.new()

pub fn put_in_file(plaza: Plaza, path: Path = "plaza.json") { io.save(path, storage.encode(plaza)) }

pub fn in_file(path: Path = "plaza.json") -> Plaza? { Storage.open(path).saved() }

pub fn saved_window_count() -> Int? { in_file()?.windows.size }

// Runs main, while someone else does something after a second.
pub fn main_while<E>(meddle: fn() fails E) -> u8 { main_and_result_of(meddle).0 }

// The same, but it returns what `meddle` does as well as the exit code.
pub fn main_and_result_of<T, E>(meddle: fn() -> T fails E) -> (u8, T) {
  tasks.all(
    () => main(),
    () => {
      _ = tasks.sleep(1s)
      meddle()
    },
  )
}

// Types one of these each second, beginning just after `main_while` starts to meddle.
pub fn type_in_turn(turns: [Str]) {
  for at, keys in turns {
    if not keys.is_empty() { Stdin.after(1500ms + 1s * at, keys) }
  }
}

pub fn screen_text() -> Text {
  var screen = tui.Pane.new(80, 24, 0)
  _ = screen.push(Stdout.out)
  screen.frame(0).text()
}

// The screen a second from now, when the next turn has been typed.
pub fn next_screen() -> Text {
  _ = tasks.sleep(1s)
  screen_text()
}
