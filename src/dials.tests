import ./testing/puzzle_model { every_setting, model_hears }
import ./testing/puzzles { puzzle_of, random_puzzle }

test "a group that's alone only has to beat the street" {
  // 56 dB is needed, and step 8 gives exactly that.
  expect puzzle_of([[80]]).quietest([0]) == [8]
  expect puzzle_of([[79]]).quietest([0]) == [9]
  expect puzzle_of([[56]]).quietest([0]) == [20]
  expect puzzle_of([[55]]).quietest([0]) is none
}

test "neighbors push each other up, and one that isn't playing stays off" {
  puzzle = puzzle_of([[80, 72], [72, 80]])
  expect puzzle.quietest([0, 1]) == [11, 11]
  expect puzzle.quietest([1]) == [0, 8]
  expect puzzle.quietest([]) == [0, 0]
}

test "neighbors who are too close never settle" {
  expect puzzle_of([[80, 74], [74, 80]]).quietest([0, 1]) is none
}

test "the worst spot decides" {
  var puzzle = puzzle_of([[90]])
  puzzle.groups[0].spots.push(Spot { levels: [700] })
  expect puzzle.quietest([0]) == [13]
}

test "it agrees with trying every setting" (seed: u64) {
  puzzle = random_puzzle(seed, 2)
  enough = every_setting(2).filter(dials => [0, 1].all(group => model_hears(puzzle, group, dials)))
  expect puzzle.quietest([0, 1]) == enough.min_by(dials => dials.sum())
}
