import ./testing/puzzle_model { every_setting, model_hears }
import ./testing/puzzles { puzzle_of, random_puzzle }

test "a bystander isn't named" {
  puzzle = puzzle_of([[80, 30, 76], [30, 80, 30], [76, 30, 80]])
  expect find(puzzle, [0, 1, 2]) == [[0, 2]]
  expect find(puzzle, [0, 1]).is_empty()
}

test "three can clash where any two could share" {
  expect find(puzzle_of([[90, 82, 82], [82, 90, 82], [82, 82, 90]]), [0, 1, 2]) == [[0, 1, 2]]
}

test "a group that the street drowns out is named alone, and doesn't hide another clash" {
  clashes = find(puzzle_of([[80, 76, 30], [76, 80, 30], [30, 30, 55]]), [0, 1, 2])
  expect clashes.sorted() == [[0, 1], [2]]
}

test "the shortfall is what the margins would have to give up" {
  expect shortfall(puzzle_of([[53]]), [0]) == 30
  expect shortfall(puzzle_of([[26]]), [0]) == 300
  expect shortfall(puzzle_of([[25]]), [0]) is none

  // Each is 4 dB above the other, and the street takes a little more.
  expect shortfall(puzzle_of([[90, 86], [86, 90]]), [0, 1]) == 21
}

test "a bystander has no part in the shortfall" {
  expect shortfall(puzzle_of([[90, 90, 86], [30, 90, 30], [86, 90, 90]]), [0, 2]) == 21
}

fn model_can_share(puzzle: Puzzle, groups: [Size]) -> Bool {
  every_setting(puzzle.groups.size)
    .any(dials => groups.all(group => model_hears(puzzle, group, dials)))
}

test "each group that's named is needed, and the rest can share" (seed: u64) {
  puzzle = random_puzzle(seed, 2)
  clashes = find(puzzle, [0, 1])
  for clash in clashes {
    expect not model_can_share(puzzle, clash)
    expect clash.all(group => model_can_share(puzzle, clash.filter(other => other != group)))
  }

  everyone: List<Size> = [0, 1]
  expect model_can_share(
    puzzle,
    everyone.filter(group => not clashes.any(clash => clash.has(group))),
  )
}
