import ./testing/puzzle_model { every_setting, model_hears, model_is_quiet }
import ./testing/puzzles { puzzle_of, random_puzzle }

// Two groups that can't hear each other, and that each need step 8, which is 24 dB below the top.
fn two_groups_and(windows: List<(Int, List<Int>)>) -> Puzzle {
  puzzle_of([[81, 0], [0, 81]], windows)
}

test "two speakers disturb a window that either would leave in peace" {
  expect decide(two_groups_and([(55, [78, 0]), (55, [0, 78])])) == :accepted([8, 8])

  puzzle = two_groups_and([(55, [78, 0]), (55, [77, 78])])
  expect decide(puzzle) == :too_loud([8, 8], [1])
  expect loudest_groups(puzzle.windows[1], [8, 8]) == [1, 0]
}

test "a faint speaker isn't blamed for a window" {
  expect loudest_groups(two_groups_and([(55, [60, 85])]).windows[0], [8, 8]) == [1]
}

test "of equally loud speakers, only as many are blamed as it takes" {
  window = puzzle_of([[80, 0, 0], [0, 80, 0], [0, 0, 80]], [(55, [77, 77, 77])]).windows[0]
  expect loudest_groups(window, [8, 8, 8]) == [0, 1]

  // The last is exactly on the limit, which isn't over it.
  expect loudest_groups(window, [1, 0, 9]) == [2, 0]
}

test "a window may be exactly at its limit" {
  expect decide(puzzle_of([[80]], [(55, [79])])) == :accepted([8])
  expect decide(puzzle_of([[80]], [(55, [80])])) == :too_loud([8], [0])
}

expect decide(puzzle_of([], [(55, [])])) == :accepted([])
expect decide(puzzle_of([[80, 76], [76, 80]])) == :drowned_out([[0, 1]])

test "three groups get the verdict that trying every setting gives" {
  settings = every_setting(3)
  var accepted = 0, too_loud = 0, drowned_out = 0
  for seed in 0..60 {
    puzzle = random_puzzle(u64(seed), 3)
    heard = settings.filter(dials => [0, 1, 2].all(group => model_hears(puzzle, group, dials)))
    working = heard.filter(dials => puzzle.windows.all(window => model_is_quiet(window, dials)))
    match decide(puzzle) {
      :accepted(dials) => {
        expect working.min_by(setting => setting.sum()) == dials
        accepted += 1
      }
      :too_loud(_, windows) => {
        expect not heard.is_empty() and working.is_empty()
        for index, window in puzzle.windows {
          expect windows.has(index) == heard.all(dials => not model_is_quiet(window, dials))
        }

        too_loud += 1
      }
      :drowned_out(_) => {
        expect heard.is_empty()
        drowned_out += 1
      }
    }
  }

  expect accepted >= 5 and too_loud >= 5 and drowned_out >= 5
}
