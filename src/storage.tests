import file_details
import system { FakeDisk }
import tasks
import ./example
import ./testing/drawn_plazas { solved_example }

with Fs, Disk, FileInfo, FileControl = FakeDisk.new()

const file = "plaza.json"

fn try_save(edit storage: Storage, plaza: Plaza) -> Bool {
  storage.save(plaza) catch _ { return false }
  true
}

fn save_in_another_run(take storage: Storage, plaza: Plaza) -> Bool {
  try_save(edit storage, plaza)
}

test "a plaza reads back as it was saved" {
  var storage = Storage.open(file)
  expect storage.saved() is none
  storage.save(example.plaza())
  storage.save(solved_example())
  expect Storage.open(file).saved() == solved_example()
}

test "a run knows its own plaza again, whatever its names are" (name: plaza.Name) {
  var storage = Storage.open(file), named = example.plaza()
  named.groups[0].name = name
  storage.save(named)
  storage.save(solved_example())
  expect Storage.open(file).saved() == solved_example()
}

test "a file that's been edited into something impossible is refused" {
  (good, bad) = each(
    (`"margin": 6`, `"margin": 0`),
    (`"margin"`, `"margins"`),
    (`"rows": 19`, `"rows": 101`),
    (`"column": 3`, `"column": 7`),
    (`Tango`, `\u001b[2J`),
  )
  io.save(file, encode(example.plaza()).replace(good, bad))
  expect Storage.open(file) fails :format(_)

  io.save(file, encode(example.plaza()).replace(`"rows": 19`, `"rows": 9`))
  expect Storage.open(file) fails :drawing(:off_the_map(_))
}

test "of two runs that save at the same time, one is refused" {
  run_as_written()  // On a failing disk, both could be.
  opened = Storage.open(file)
  (first_saved, second_saved) = tasks.all(
    () => save_in_another_run(opened, example.plaza()),
    () => save_in_another_run(opened, solved_example()),
  )

  expect first_saved != second_saved
  expect Storage.open(file).saved() == if first_saved { example.plaza() } else { solved_example() }
}

test "a failing disk leaves the old plaza or the new one, and saving then carries on" {
  var storage = Storage.open(file)
  storage.save(example.plaza())
  was_saved = simulate(() => try_save(edit storage, solved_example()))
  found = Storage.open(file).saved()
  expect found == solved_example() or (not was_saved and found == example.plaza())

  storage.save(example.plaza())
  expect Storage.open(file).saved() == example.plaza()
}

test "a folder that can't be written in is no trouble while there's nothing new to save" {
  run_as_written()
  io.make_folders("stick")
  var storage = Storage.open("stick/plaza.json")
  storage.save(example.plaza())
  file_details.chmod("stick", 0o500)
  expect try_save(edit storage, example.plaza())

  // This never gets to read the file, so it's no reason to doubt what's there.
  expect not try_save(edit storage, solved_example())
  expect storage.holds(example.plaza()) and try_save(edit storage, example.plaza())

  Fs.write_file("stick/plaza.json", "half edited")
  expect not try_save(edit storage, example.plaza()) and not storage.holds(example.plaza())
}

test "a save that finds someone else's work no longer counts on the earlier plaza" {
  run_as_written()
  var storage = Storage.open(file)
  storage.save(example.plaza())
  io.save(file, "half edited")
  expect not try_save(edit storage, solved_example()) and not storage.holds(example.plaza())
}
