// Writes the sheet to a file, if it may go there.
import file_changes { Snapshot }
import io
import unicode
import ./sheet
import ./survey { Survey }

type Refusal = no_sheet(reason: Text) | own_file | missing_own_file | not_a_sheet(name: Text)

Refusal is Shown {
  fn text(self) -> Text {
    match self {
      :no_sheet(reason) => "{reason}."
      :own_file => "the sheet would replace the plaza's own file."
      :missing_own_file => "the sheet could take the place of the plaza's missing file."
      :not_a_sheet(name) => "{name} holds something other than a sheet."
    }
  }
}

// Returns what to tell the organizer.
pub fn print(survey: Survey, sheet_path: Path, plaza_path: Path) -> Text {
  write_sheet(survey, sheet_path, plaza_path) catch e { return "Not printed: {e}" }
  "The arrangement is in {sheet_path.display()}, ready to print."
}

// The file is empty, or its first line is a sheet's title.
spec fn is_empty_or_sheet(contents: [u8]) -> Bool {
  contents.is_empty()
    or contents == "SHARING THE DANCE PLAZA"
    or contents.starts_with("SHARING THE DANCE PLAZA\n")
    or contents.starts_with("SHARING THE DANCE PLAZA\r\n")
}

fn write_sheet(survey: Survey, sheet_path: Path, plaza_path: Path) {
  // **Printing replaces nothing but an earlier sheet,** or an empty file.
  claim never uses files except [files.read, Snapshot.replace_if_unchanged]
  claim before Snapshot.replace_if_unchanged(seen, _, _, _) {
    if seen.bytes is some(found) { is_empty_or_sheet(found) }
  }

  claim before Snapshot.replace_if_unchanged(_, _, contents, _) {
    last sheet.of(shown) returned some(text) and shown == survey and contents == text.bytes
  }

  // The sheet isn't written to a path that was found to be, or could become, the plaza's own file.
  claim before Snapshot.replace_if_unchanged(_, path, _, _) {
    last io.is_same_file(path, plaza_path) returned false
      and last could_become_one_file(path, plaza_path) returned false
  }

  text = sheet.of(survey) else fail Refusal.no_sheet(sheet.why_not(survey))
  if io.is_same_file(sheet_path, plaza_path) { fail Refusal.own_file }
  if could_become_one_file(sheet_path, plaza_path) { fail Refusal.missing_own_file }

  seen = replaceable_file(sheet_path) else fail Refusal.not_a_sheet(sheet_path.display())
  seen.replace_if_unchanged(sheet_path, text)
}

// What's at this path, if a sheet may take its place.
fn replaceable_file(path: Path) -> Snapshot? {
  // This looks before it reads it all, since a pipe may never end and a film may not fit in memory.
  if io.stat(path) is some(stat) {
    if stat.kind is not :file { return none }

    var start = io.reader(path)
    _ = start.fill(sheet.title.size + "\r\n".size)
    if not may_replace(start.buffered()) { return none }
  }

  seen = file_changes.snapshot(path)
  if seen.bytes is some(found) and not may_replace(found) { none } else { seen }
}

// A new sheet may take the place of an empty file, or of one whose first line is the title.
fn may_replace(contents: [u8]) -> Bool {
  rest = contents.strip_prefix(sheet.title) else return contents.is_empty()
  rest.is_empty() or rest.starts_with("\n") or rest.starts_with("\r\n")
}

// `io.is_same_file` can't compare two files that are both missing. They may be one if their names
// match, as a disk that ignores case sees them, or if either is a link that leads nowhere yet.
fn could_become_one_file(first: Path, second: Path) -> Bool {
  if io.stat(first) is not none or io.stat(second) is not none { return false }

  io.exists(first) or io.exists(second) or file_name_key(first) == file_name_key(second)
}

fn file_name_key(path: Path) -> Text {
  whole = path.display()
  unicode.name_key(whole.cut_last('/').1 else whole)
}
