// The file that a plaza is kept in.
import io
import json
import system
import ./plaza { Plaza }

pub type Storage { pub readonly path: Path, known: Knowledge }

// What a run knows of its file. Either way, it may replace the plazas that are here and no others.
type Knowledge =
  // The file had this plaza when the run last read or saved it.
  | saved(Plaza)
  // The file is missing or has been changed, or a save failed. These are the last plaza that was
  // read or saved, and those of any failed saves since, which may have been written all the same.
  | in_doubt(List<Plaza>)

pub type Unreadable = file(io.Error) | format(json.Error) | drawing(plaza.Fault)

pub Unreadable is Shown {
  fn text(self) -> LogLine {
    match self {
      :file(problem) => "{problem}"
      :format(problem) => "that file doesn't hold a plaza: {problem}"
      :drawing(fault) => "that plaza can't be laid out: {system.unquoted_line(fault.words())}"
    }
  }
}

pub fn Storage.open(path: Path) -> Storage {
  contents = io.read(path) catch e {
    if e.reason is :missing { return Storage { path, known: :in_doubt([]) } }
    fail Unreadable.file(e)
  }

  saved = json.decode_saved<Plaza>(contents) catch e { fail Unreadable.format(e) }
  if saved.fault() is some(fault) { fail Unreadable.drawing(fault) }
  Storage { path, known: :saved(saved) }
}

// The plaza that the file held when this run last looked, if that's known.
pub fn Storage.saved(self) -> read Plaza? {
  if @known is :saved(plaza) { plaza } else { none }
}

pub fn Storage.holds(self, plaza: Plaza) -> Bool { @known is :saved(saved) and saved == plaza }

fn Storage.own_plazas(self) -> List<Plaza> {
  match @known {
    :saved(plaza) => [plaza]
    :in_doubt(plazas) => plazas
  }
}

// Fails with `changed` if the file holds anything but this run's own plaza, rather than erase
// someone else's work. How the plaza is spelled there doesn't matter.
pub fn Storage.save(edit self, plaza: Plaza) {
  // A drawing with something in hand may have an overlap, and then couldn't be loaded again.
  proved require plaza.fault() is none

  // The screen's warning goes by `holds`, so a save that fails is never taken for done.
  claim @holds(plaza) == succeeds

  // With nothing new to save, it's enough to see that nobody has changed or deleted the file. That
  // takes no lock, so it works even in a folder that can't be written in.
  was_saved = @holds(plaza)
  if was_saved and is_in_file(plaza, @path) { return }

  var own_plazas = @own_plazas(), was_read = false
  io.update(@path, wait: 1s, found => {
    was_read = true
    new_contents(@path, found, plaza, edit own_plazas)
  }) catch e {
    // A new plaza that didn't get as far as the file is no reason to doubt the earlier one.
    if was_saved or was_read { @known = :in_doubt(own_plazas) }
    fail e
  }

  @known = :saved(plaza)
}

// If the file can't be read, the save that follows finds out why.
fn is_in_file(plaza: Plaza, path: Path) -> Bool {
  file = Storage.open(path) catch _ { return false }
  file.holds(plaza)
}

// What the file should have in place of `found`. If that's a plaza to be written, it's added to the
// run's own.
fn new_contents(path: Path, found: [u8]?, plaza: Plaza, edit own_plazas: List<Plaza>) -> List<u8> {
  if found is some(bytes) {
    held = json.decode_saved<Plaza>(bytes) catch _ { fail io.error(path, :changed) }
    if not own_plazas.has(held) { fail io.error(path, :changed) }

    // Her drawing has been put back, or a failed save wrote it. The same bytes aren't written
    // again, so even a full disk is no reason to warn.
    if held == plaza { return copy bytes }
  }

  own_plazas.push_unique(plaza)
  encode(plaza).into_bytes()
}

pub fn encode(plaza: Plaza) -> Text { json.pretty(json.encode(plaza)) + "\n" }
