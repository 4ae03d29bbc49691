// What the p key and --print write, and where. sheet.tests has what's on the sheet.
import file_details
import tasks
import ./example { at }
import ./grid { Area }
import ./main { in_file, main_while, next_screen, put_in_file, screen_text, type_in_turn }
import ./plaza { Group, Plaza, Speaker, Window }
import ./storage { Storage }
import ./testing/drawn_plazas {
  keys_that_solve_example, solved_example, speaker_among_dancers, speaker_in_row, with_many_windows,
}
import ./testing/screen { as_typed, status_on }
import ./testing/sheet_reader { labeled_rows, sheet_for }

with main

// Runs --print, which has to succeed.
fn printed_by_option() -> Text {
  Env.arguments = ["plaza.json", "--print"]
  expect main.main() == 0
  Stdout.out.utf8() else panic("a sheet is text")
}

// What's printed

test "p writes the sheet for the plaza as it is at that moment" {
  run_as_written()
  put_in_file(solved_example())
  Stdin.after(1s, "-p-")
  Stdin.after(2s, "q")
  expect main.main() == 0 and io.read_text("arrangement.txt").contains("street at 49 dB")
}

test "p and --print give the same sheet, with the names beside its map" {
  run_as_written()
  put_in_file(solved_example())
  printed = printed_by_option()

  Env.arguments = ["plaza.json"]
  Stdin.after(1s, "pq")
  expect main.main() == 0 and Fs.files["arrangement.txt"] == printed
  expect printed == sheet_for(solved_example())
  expect labeled_rows(solved_example()) == [
    (0, 0, "  0 · · · · #1· · · · · · · · · · · #2· · · · ·   #1 Block 1, #2 Block 2"),
    (0, 5, " 10 · · · a a a a A←· · · · · B→b b b b · · · ·   A Fan dance, B Tango"),
    (0, 11, "    · · · · · · · · · · C↓· · · · · · · · · · ·   C Drum yangge"),
    (0, 12, "    · · · · · · · · c*c c c c · · · · · · · · #3  #3 Mrs. Wu"),
    (0, 16, "    #4· · · · · · · · · · · · · · · · · · · · ·   #4 Clinic"),
  ]
}

test "the labels follow when a window is removed and a name is cleared" {
  run_as_written()
  put_in_file(solved_example())
  Stdin.after(1s, "\t\t\tn")
  Stdin.after(2s, "\x7f".repeat(5) + "\r")
  Stdin.after(3s, "\t\t\t\txpq")
  expect main.main() == 0
  changed = in_file() else panic("it's saved")
  expect io.read_text("arrangement.txt") == sheet_for(changed)
  expect labeled_rows(changed) == [
    (0, 0, "  0 · · · · · · · · · · · · · · · · #1· · · · ·   #1 Block 2"),
    (0, 5, " 10 · · · a a a a A←· · · · · B→b b b b · · · ·   A Fan dance"),
    (0, 11, "    · · · · · · · · · · C↓· · · · · · · · · · ·   C Drum yangge"),
    (0, 12, "    · · · · · · · · c*c c c c · · · · · · · · #2  #2 Mrs. Wu"),
    (0, 16, "    #3· · · · · · · · · · · · · · · · · · · · ·   #3 Clinic"),
  ]
}

// When there's no sheet

test "p writes nothing if no setting works" {
  run_as_written()
  put_in_file(example.plaza())
  Stdin.after(1s, "p")
  Stdin.after(2s, "q")
  expect main.main() == 0
    and not io.exists("arrangement.txt")
    and Stdout.out.contains("Not printed")
}

test "--print gives the sheet, or names the conflict" {
  run_as_written()
  Env.arguments = ["plaza.json", "--print"]
  Terminal.attached = false
  expect main.main() == 1 and not io.exists("plaza.json")

  put_in_file(example.plaza())
  expect main.main() == 1 and Stdout.out.is_empty()
  expect Stderr.bytes.contains("B (Tango) and C (Drum yangge) drown each other out")

  put_in_file(solved_example())
  expect main.main() == 0 and Stdout.out.starts_with("SHARING THE DANCE PLAZA")
}

test "a plaza with no groups isn't printed, by --print or by p" {
  run_as_written()
  put_in_file(Plaza { windows: [Window { square: at(0, 0) }] })
  Env.arguments = ["plaza.json", "--print"]
  expect main.main() == 1
    and Stdout.out.is_empty()
    and Stderr.bytes == "plaza: there are no groups\n"

  Env.arguments = ["plaza.json"]
  type_in_turn(["p", "q"])
  code = main_while(() => {
    expect status_on(next_screen()) == "Not printed: there are no groups."
  })

  expect code == 0 and not io.exists("arrangement.txt")
}

test "--print refuses a speaker that's in another group's area, beside it or at its corner" {
  run_as_written()
  Env.arguments = ["plaza.json", "--print"]
  put_in_file(each(speaker_among_dancers(), speaker_in_row(9), speaker_in_row(10)))
  expect main.main() == 1 and Stdout.out.is_empty()
  expect Stderr.bytes == """
    plaza: groups are too close
    Speaker B is too close to the area of A. Leave a square between.

    """
}

test "--print lists the areas that touch, and then the speakers that are too close" {
  run_as_written()
  Env.arguments = ["plaza.json", "--print"]
  put_in_file(Plaza {
    groups: [
      Group {
        name: "Fan dance",
        area: Area.between(at(2, 2), at(4, 4)),
        speaker: Speaker { square: at(4, 4), heading: :north_west },
      },
      Group {
        area: Area.between(at(5, 5), at(7, 7)),
        speaker: Speaker { square: at(8, 8), heading: :north_west },
      },
      Group {
        area: Area.between(at(14, 2), at(16, 4)),
        speaker: Speaker { square: at(8, 5), heading: :east },
      },
    ],
  })

  expect main.main() == 1 and Stdout.out.is_empty()
  expect Stderr.bytes == """
    plaza: groups are too close
    The areas of A (Fan dance) and B touch. Leave a square between.
    Speaker A (Fan dance) is too close to the area of B. Leave a square between.
    Speaker C is too close to the area of B. Leave a square between.

    """
}

test "p leaves the last sheet alone until the speaker is moved away, and the move can be undone" {
  run_as_written()
  put_in_file(speaker_in_row(9))
  last_sheet = sheet_for(solved_example())
  io.save("arrangement.txt", last_sheet)
  type_in_turn(["p", as_typed("\t\t\t\t ↓↓"), " p", "uq"])
  code = main_while(() => {
    expect next_screen().contains("✗ Groups are too close")
    expect screen_text().contains("Not printed: groups are too close.")
    expect io.read_text("arrangement.txt") == last_sheet

    expect next_screen().contains("✓ This plan works") and screen_text().contains("put down")
    expect next_screen().contains("ready to print") and in_file() == speaker_in_row(11)
  })

  expect code == 0 and in_file() == speaker_in_row(9)
  expect io.read_text("arrangement.txt") == sheet_for(speaker_in_row(11))
}

// What a sheet may replace

test "p writes what --print gives where there's no file, an empty one or an earlier sheet" {
  run_as_written()
  put_in_file(solved_example())
  printed = printed_by_option()

  earlier = sheet_for(speaker_in_row(11))
  found: Text? = each(none, "", earlier)
  if found is some(contents) { Fs.write_file("other.json", contents) }
  Env.arguments = ["plaza.json", "--sheet", "other.json"]
  Stdin.after(1s, "pq")
  expect main.main() == 0 and Fs.files["other.json"] == printed
}

test "p leaves another plaza or a letter alone, and says which file it was" {
  run_as_written()
  put_in_file(solved_example())
  name = each("other.json", "arrangement.txt")
  if name == "other.json" { Env.arguments = ["plaza.json", "--sheet", name] }
  contents: Text = each(storage.encode(example.plaza()), "Dear neighbors,\n")
  Fs.write_file(name, contents)
  type_in_turn(["p", "q"])
  code = main_while(() => {
    status = status_on(next_screen())
    expect status.starts_with("Not printed") and status.contains(name)
    expect Fs.files[name] == contents
  })

  expect code == 0
}

test "p leaves alone a file that it can't read, a folder and a device" {
  run_as_written()
  put_in_file(solved_example())
  Fs.write_file("locked.txt", "SHARING THE DANCE PLAZA\n")
  file_details.set_metadata(io.open_to_write("locked.txt"), mode: 0o200)
  Fs.write_file("folder/letter.txt", "Dear neighbors,")
  Fs.write_file("/dev/disk", "")
  before = copy Fs.files
  (name, why) = each(
    ("locked.txt", "access is denied"),
    ("folder", "other than a sheet"),
    ("/dev/disk", "other than a sheet"),
  )

  Env.arguments = ["plaza.json", "--sheet", name]
  type_in_turn(["p", "q"])
  code = main_while(() => {
    status = status_on(next_screen())
    expect status.starts_with("Not printed") and status.contains(name) and status.contains(why)
  })

  expect code == 0 and Fs.files == before
}

// A file is made of these, so that many begin like a sheet and only some are one.
table Scrap  | bytes: [u8] {
  title      | "SHARING THE DANCE PLAZA"
  half_title | "SHARING THE"
  lower_case | "Sharing the Dance Plaza"
  line_end   | "\n"
  cr_lf      | "\r\n"
  space      | " "
  words      | "Dear neighbors,"
  not_text   | [0xff, 0]
}

test "whatever a file holds, p replaces it just when it's empty or has a sheet's first line" (
  scraps: List<Scrap>,
  has_title: Bool,
  is_link: Bool,
) {
  run_as_written()
  put_in_file(solved_example())
  parts = if has_title { [Scrap.title] + scraps } else { scraps }
  contents = parts.flat_map(scrap => copy scrap.bytes)
  Fs.write_file("real.txt", contents)
  if is_link { file_details.make_symlink("real.txt", "link.txt") }
  name = if is_link { "link.txt" } else { "real.txt" }
  Env.arguments = ["plaza.json", "--sheet", name]
  type_in_turn(["p", "q"])
  code = main_while(() => if parts is [] | [:title] | [:title, :line_end | :cr_lf, ..] {
    expect next_screen().contains("The arrangement is in {name}")
    expect io.read_text("real.txt") == sheet_for(solved_example())
  } else {
    expect next_screen().contains("Not printed: {name} holds something other than a sheet.")
    expect Fs.files["real.txt"] == contents
  })

  expect code == 0
}

test "of a sheet and another run's plaza that go to one new file at once, one is refused" {
  run_as_written()  // On a failing disk, both could be.
  put_in_file(solved_example())
  survey = Survey.of(solved_example())
  other = Storage.open("other.json")
  (notice, is_saved) = simulate(
    only: [],
    () => tasks.all(
      () => print(survey, "other.json", "plaza.json"),
      () => {
        var run = copy other
        run.save(example.plaza()) catch _ { return false }
        true
      },
    ),
  )

  expect notice.starts_with("Not printed") == is_saved
  expect (io.read_text("other.json") == storage.encode(example.plaza())) == is_saved
}

// The plaza's own file

test "the sheet never replaces the plaza's file" {
  run_as_written()
  Env.arguments = ["plaza.json", "--sheet", "./plaza.json"]
  put_in_file(solved_example())
  Stdin.after(1s, "p")
  Stdin.after(2s, "q")
  expect main.main() == 0 and in_file() == solved_example()
}

test "the sheet doesn't take the place of a file that's yet to be saved" {
  run_as_written()
  Env.arguments = ["plaza.json", "--example", "--sheet", "./plaza.json"]
  Stdin.after(0s, as_typed(keys_that_solve_example + "p"))
  Stdin.after(1s, "q")
  expect main.main() == 0 and in_file() == solved_example()
}

test "a file that's deleted meanwhile is saved again, and the sheet doesn't take its place" {
  run_as_written()
  Env.arguments = ["plaza.json", "--sheet", "./plaza.json"]
  put_in_file(solved_example())
  Stdin.after(2s, each("pq", "q"))
  expect main_while(() => io.remove("plaza.json")) == 0
  expect in_file() == solved_example()
}

fn leave_room_only_for_a_sheet() {
  Fs.max_file_size = storage.encode(with_many_windows(solved_example())).size - 1
}

test "the sheet doesn't take the place of a deleted file that can't be saved again" {
  run_as_written()
  Env.arguments = ["plaza.json", "--sheet", "./plaza.json"]
  put_in_file(with_many_windows(solved_example()))
  leave_room_only_for_a_sheet()
  Stdin.after(2s, "p")
  Stdin.after(3s, "q")
  expect main_while(() => io.remove("plaza.json")) == 1 and not io.exists("plaza.json")
}

test "p writes the sheet just when it has a file of its own, whatever the two are called" {
  run_as_written()
  Fs.ignores_case = true
  put_in_file(with_many_windows(solved_example()))
  file_details.make_symlink("plaza.json", "link")
  file_details.make_symlink(".", "this")
  (file, sheet_name) = each(
    ("plaza.json", "plaza.json"),
    ("plaza.json", "this/plaza.json"),
    ("plaza.json", "Plaza.JSON"),
    ("plaza.json", "link"),
    ("link", "plaza.json"),
    ("plaza.json", "sheet.txt"),
  )

  Env.arguments = [file, "--sheet", sheet_name]
  if each(false, true) { leave_room_only_for_a_sheet() }
  is_deleted = each(false, true)
  Stdin.after(2s, "p")
  Stdin.after(3s, "q")
  code = main_while(() => if is_deleted { io.remove("plaza.json") })
  expect (in_file() == with_many_windows(solved_example())) == (code == 0)
  expect Stdout.out.contains("ready to print") == (sheet_name == "sheet.txt")
  expect io.exists("sheet.txt") == (sheet_name == "sheet.txt")
}
