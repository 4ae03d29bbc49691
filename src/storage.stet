// The file that a plaza is kept in.
import io
import json
import system
import ./plaza { Plaza }

pub type Storage {
  pub readonly path: Path,
  // The plaza that the file held when this run last looked, if that's known.
  pub readonly saved: Plaza?,
  // What this run has read or written, and so may replace. A save that fails may still have been
  // written, so there can be several.
  own_contents: List<List<u8>>,
}

pub type Unreadable = file(io.Error) | format(json.Error) | drawing(plaza.Fault)

pub Unreadable is Shown {
  fn text(self) -> LogLine {
    match self {
      :file(problem) => "{problem}"
      :format(problem) => "that file doesn't hold a plaza: {problem}"
      :drawing(fault) => "that plaza can't be laid out: {system.unquoted_line(fault.words())}"
    }
  }
}

pub fn Storage.open(path: Path) -> Storage {
  contents = io.read(path) catch e {
    if e.reason is :missing { return Storage { path, saved: none, own_contents: [] } }
    fail Unreadable.file(e)
  }

  saved = json.decode_saved<Plaza>(contents) catch e { fail Unreadable.format(e) }
  if saved.fault() is some(fault) { fail Unreadable.drawing(fault) }
  Storage { path, saved, own_contents: [contents] }
}

pub fn Storage.holds(self, plaza: Plaza) -> Bool { @saved is some(saved) and saved == plaza }

// Fails with `changed` if someone else has written the file, rather than erase their work.
pub fn Storage.save(edit self, plaza: Plaza) {
  // A drawing with something in hand may have an overlap, and then couldn't be loaded again.
  proved require plaza.fault() is none

  // The screen's warning goes by `holds`, so a save that fails is never taken for done.
  claim @holds(plaza) == succeeds

  // The file may have been changed or deleted since it was last seen.
  if @holds(plaza) {
    if is_in_file(plaza, @path) { return }
    @saved = none
  }

  contents = encode(plaza).into_bytes()
  path = copy @path
  io.update(path, wait: 1s, found => {
    @saved = none
    if found is some(bytes) and not @own_contents.any(own => own == bytes) {
      fail io.error(path, :changed)
    }

    @own_contents.push_unique(contents)
    contents
  })

  @saved = plaza
  @own_contents = [contents]
}

// If the file can't be read, the save that follows finds out why.
fn is_in_file(plaza: Plaza, path: Path) -> Bool {
  file = Storage.open(path) catch _ { return false }
  file.holds(plaza)
}

pub fn encode(plaza: Plaza) -> Text { json.pretty(json.encode(plaza)) + "\n" }
