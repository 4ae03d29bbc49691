// When the running program saves, and what it says when it can't. storage.tests has single saves.
import file_details
import io
import json
import ./example { at }
import ./grid { Area, Extent }
import ./main {
  in_file, main_and_result_of, main_while, next_screen, put_in_file, saved_window_count,
  screen_text, type_in_turn,
}
import ./plaza { Group, Plaza, Speaker, Window }
import ./storage
import ./testing/drawn_plazas { solved_example }
import ./testing/screen { as_typed, status_on }

with main

// From one run to the next

test "a change is saved while the program runs, and the next run has it" {
  run_as_written()
  Stdin.after(500ms, "w")
  Stdin.after(2s, "q")
  expect main_while(() => { expect saved_window_count() == 1 }) == 0

  Stdin.after(1s, "\x1b[Cwq")
  expect main.main() == 0 and saved_window_count() == 2
}

test "the speakers in an older file are free, and one that's fixed is still so in the next run" {
  run_as_written()
  io.save(
    "plaza.json",
    `{"groups":[{"area":{"north_west":{"column":3,"row":4},"south_east":{"column":6,"row":7}},`
      + `"speaker":{"square":{"column":2,"row":5},"heading":"east","power":100}}]}`,
  )
  Stdin.after(1s, "\t\t")
  Stdin.after(2s, "fq")
  expect main.main() == 0 and not Stdout.out.contains("free speaker")

  type_in_turn(["\t\t", "q"])
  expect main_while(() => {
    expect next_screen().contains("Speaker A, facing east, power 100 dB, fixed ")
  }) == 0
}

test "Ctrl-C drops the move that's in hand, even if it could never be put down" {
  run_as_written()
  put_in_file(solved_example())
  Stdin.after(1s, "\t lllllllll")
  Stdin.after(3s, "\x03")
  expect main.main() == 130 and in_file() == solved_example()
}

test "an area isn't put down or saved while its speaker is on a window" {
  run_as_written()
  drawn = Plaza {
    extent: Extent { columns: 8, rows: 5 },
    groups: [
      Group {
        area: Area.between(at(2, 1), at(3, 2)),
        speaker: Speaker { square: at(1, 1), heading: :east },
      },
    ],
    windows: [Window { square: at(0, 3), limit: 80 }],
  }

  put_in_file(drawn)
  before = copy Fs.files
  type_in_turn(["\t", as_typed(" ←↓↓ "), "\x1b", "q"])
  code = main_while(() => {
    at_first = next_screen()
    expect status_on(next_screen()) == "No room: window 1 would be on top of speaker A."
    expect screen_text().contains("put down")
    expect next_screen() == at_first
  })

  expect code == 0 and Fs.files == before
}

// When the disk fails

test "a plaza that can't be saved is printed at the end" {
  run_as_written()
  Fs.free_bytes = 0
  Stdin.after(1s, "w")
  Stdin.after(2s, "q")
  expect main.main() == 1
    and Stdout.out.contains("Not saved")
    and Stdout.out.contains(`"limit": 55`)
}

test "the warning goes when a later try saves the plaza, without waiting for a key" {
  run_as_written()
  Env.arguments = ["stick/plaza.json"]
  Stdin.after(3s, "q")
  code = main_while(() => {
    expect screen_text().contains("Not saved")
    io.make_folders("stick")
    expect not next_screen().contains("Not saved") and io.exists("stick/plaza.json")
  })

  expect code == 0
}

// When someone else changes the file

// The same JSON with other indents, and with its fields in alphabetical order.
fn reordered(contents: Str) -> Text { json.pretty(json.normalize(contents), "\t") }

test "saving goes on after the file is given a blank line, or its fields are put in order" {
  run_as_written()
  put_in_file(example.plaza())
  type_in_turn(["w", "q"])
  code = main_while(() => {
    contents = io.read_text("plaza.json")
    io.save("plaza.json", each(contents + "\n", reordered(contents)))
    expect not next_screen().contains("Not saved") and saved_window_count() == 5
  })

  expect code == 0
}

test "a different plaza is left alone, and saving goes on once the old one is put back" {
  run_as_written()
  put_in_file(example.plaza())
  louder = storage.encode(Plaza { ..example.plaza(), street_noise: 51 })
  type_in_turn(["w", "\x1b[Cw", "q"])
  code = main_while(() => {
    io.save("plaza.json", louder)
    expect next_screen().contains("Not saved") and Fs.files["plaza.json"] == louder

    Fs.write_file("plaza.json", storage.encode(example.plaza()) + "\n")
    expect not next_screen().contains("Not saved")
    expect saved_window_count() == 6 and in_file()?.street_noise == 50
  })

  expect code == 0
}

test "someone else's plaza isn't taken for this run's, even if it matches the screen" {
  run_as_written()
  put_in_file(example.plaza())
  louder = storage.encode(Plaza { ..example.plaza(), street_noise: 51 })
  type_in_turn(["+", "q"])
  code = main_while(() => {
    io.save("plaza.json", louder)
    expect next_screen().contains("Not saved") and screen_text().contains("street noise 51 dB")
  })

  expect code == 1 and Fs.files["plaza.json"] == louder and Stdout.out.contains(louder)
}

test "a file that an editor has changed is left alone, and the sheet can still be printed" {
  run_as_written()
  put_in_file(solved_example())
  Stdin.after(2s, "-p")
  Stdin.after(3s, "q")
  expect main_while(() => io.save("plaza.json", "half edited")) == 1
  expect Fs.files["plaza.json"] == "half edited"
  expect Stdout.out.contains("Not saved") and Stdout.out.contains(`"street_noise": 49`)
  expect io.read_text("arrangement.txt").contains("street at 49 dB")
}

test "a drawing that an editor has written over isn't lost at quit" {
  run_as_written()
  put_in_file(solved_example())
  Stdin.after(100ms, "-")
  Stdin.after(2s, "q")
  expect main_while(() => put_in_file(solved_example())) == 1
  expect Stdout.out.contains(`"street_noise": 49`)
}

test "a file that's deleted behind a link is saved again" {
  run_as_written()
  put_in_file(solved_example(), "real.json")
  file_details.make_symlink("real.json", "plaza.json")
  Stdin.after(2s, "q")
  expect main_while(() => io.remove("real.json")) == 0
  expect in_file("real.json") == solved_example()
}

test "the screen says so if a deleted file can't be saved again" {
  run_as_written()
  Env.arguments = ["stick/plaza.json"]
  Fs.write_file("stick/plaza.json", storage.encode(solved_example()))
  Stdin.after(2s, "p")
  Stdin.after(3s, "q")
  expect main_while(() => io.remove_tree("stick")) == 1 and Stdout.out.contains("Not saved")
}

// Any run of those

// Something that happens during a run, and the key that she presses for it, if any.
table Event | key: Str {
  change    | "-"
  undo      | "u"
  print     | "p"
  delete    | ""
  replace   | ""
  spoil     | ""
  respace   | ""
  put_back  | ""
  fill_disk | ""
  free_disk | ""
}

type Events = List<Event> where it.size <= 10

// Each change lowers the street noise.
fn drawing_after(changes: Int) -> Text {
  storage.encode(Plaza { ..solved_example(), street_noise: 50 - changes })
}

fn real_file_has(contents: Str) -> Bool {
  Fs.files.get("real.json") is some(found) and found == contents
}

fn real_file_means(drawing: Str) -> Bool {
  Fs.files.get("real.json") is some(found) and json.sort_keys(found) == json.sort_keys(drawing)
}

// What has been done to a run and to its file, real.json.
type History {
  changes: Int = 0,
  // The plaza that the run last read or saved.
  own_work: Text,
  others_work: Text? = none,
  is_disk_full: Bool = false,
}

// Returns whether the event is one that should make the program save.
fn History.add(edit self, event: Event) -> Bool {
  match event {
    :change => {
      @changes += 1
      return true
    }
    :undo => {
      if @changes == 0 { return false }
      @changes -= 1
      return true
    }
    :print => return true
    :delete => {
      io.remove("real.json")
      @others_work = none
    }
    :replace | :spoil => {
      contents: Text = if event is :spoil { "half edited" } else { storage.encode(Plaza {}) }
      Fs.write_file("real.json", contents)
      @others_work = contents
    }
    :respace => if Fs.files.get("real.json") is some(found) {
      Fs.write_file("real.json", concat([found, "\n"]))
      @others_work = @others_work.map(contents => contents + "\n")
    }
    :put_back => {
      Fs.write_file("real.json", reordered(@own_work))
      @others_work = none
    }
    :fill_disk | :free_disk => {
      @is_disk_full = event is :fill_disk
      Fs.free_bytes = if @is_disk_full { 0 } else { 1_000_000 }
    }
  }

  false
}

fn check_saving(events: [Event], is_link: Bool) {
  io.save("real.json", drawing_after(0))
  if is_link { file_details.make_symlink("real.json", "link.json") }
  Env.arguments = [if is_link { "link.json" } else { "real.json" }]
  type_in_turn(events.map(event => event.key) + ["q"])
  (code, history) = main_and_result_of(() => {
    var so_far = History { own_work: drawing_after(0) }
    for event in events {
      should_save = so_far.add(event)
      is_warned = next_screen().contains("Not saved")
      is_saved = real_file_means(drawing_after(so_far.changes))
      if is_saved { so_far.own_work = drawing_after(so_far.changes) }
      if should_save {
        expect is_warned != is_saved
        expect is_saved or so_far.others_work is not none or so_far.is_disk_full
      }
    }

    so_far
  })

  drawing = drawing_after(history.changes)
  expect if real_file_means(drawing) {
    code == 0
  } else {
    code == 1 and Stdout.out.contains(drawing)
  }

  if history.others_work is some(contents) {
    expect real_file_has(contents)
  } else if not history.is_disk_full {
    expect code == 0
  }
}

test "whatever happens to the file, her drawing is saved if it can be, or she's told that it isn't" (
  events: Events,
  is_link: Bool,
) {
  run_as_written()
  check_saving(events, is_link)
}

test "a respaced file that holds the drawing needs no room on the disk" {
  run_as_written()
  check_saving([:fill_disk, :change, :put_back, :undo], false)
}

test "once the plaza is put back, the next change, p or quitting saves" {
  run_as_written()
  next: List<Event> = each([Event.change], [Event.print], [])
  check_saving([:change, each(Event.replace, Event.spoil), :change, :put_back] + next, false)
}
