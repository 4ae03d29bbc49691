// The file that a plaza is kept in.
import io
import json
import system
import ./plaza { Plaza }

pub type Storage {
  pub readonly path: Path,
  // The plaza that the file held when this run last looked, if that's known.
  pub readonly saved: Plaza?,
  // What this run last read or wrote, and so may replace. A save that fails may still have been
  // written, so there can be several.
  own_plazas: List<Plaza>,
}

pub type Unreadable = file(io.Error) | format(json.Error) | drawing(plaza.Fault)

pub Unreadable is Shown {
  fn text(self) -> LogLine {
    match self {
      :file(problem) => "{problem}"
      :format(problem) => "that file doesn't hold a plaza: {problem}"
      :drawing(fault) => "that plaza can't be laid out: {system.unquoted_line(fault.words())}"
    }
  }
}

pub fn Storage.open(path: Path) -> Storage {
  contents = io.read(path) catch e {
    if e.reason is :missing { return Storage { path, saved: none, own_plazas: [] } }
    fail Unreadable.file(e)
  }

  saved = json.decode_saved<Plaza>(contents) catch e { fail Unreadable.format(e) }
  if saved.fault() is some(fault) { fail Unreadable.drawing(fault) }
  Storage { path, saved, own_plazas: [saved] }
}

pub fn Storage.holds(self, plaza: Plaza) -> Bool { @saved is some(saved) and saved == plaza }

// Fails with `changed` if the file holds anything but this run's own plaza, rather than erase
// someone else's work. How the plaza is spelled there doesn't matter.
pub fn Storage.save(edit self, plaza: Plaza) {
  // A drawing with something in hand may have an overlap, and then couldn't be loaded again.
  proved require plaza.fault() is none

  // The screen's warning goes by `holds`, so a save that fails is never taken for done.
  claim @holds(plaza) == succeeds

  // The file may have been changed or deleted since it was last seen.
  if @holds(plaza) {
    if is_in_file(plaza, @path) { return }
    @saved = none
  }

  path = copy @path
  io.update(path, wait: 1s, found => {
    @saved = none
    if found is some(bytes) {
      held = json.decode_saved<Plaza>(bytes) catch _ { fail io.error(path, :changed) }
      if not @own_plazas.has(held) { fail io.error(path, :changed) }

      // With nothing to write, even a full disk is no reason to warn.
      if held == plaza { return copy bytes }
    }

    @own_plazas.push_unique(plaza)
    encode(plaza).into_bytes()
  })

  @saved = plaza
  @own_plazas = [plaza]
}

// If the file can't be read, the save that follows finds out why.
fn is_in_file(plaza: Plaza, path: Path) -> Bool {
  file = Storage.open(path) catch _ { return false }
  file.holds(plaza)
}

pub fn encode(plaza: Plaza) -> Text { json.pretty(json.encode(plaza)) + "\n" }
