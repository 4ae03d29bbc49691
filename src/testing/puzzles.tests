// Small puzzles, which have levels but no geometry, for the tests of dials, clashes and verdicts.
import random
import ../dials { Dancers, Level, Neighbor, Puzzle, Spot }

// Each row is one group's only spot, with each speaker's level there in decibels. The street is at
// 50 dB and the margins are 6 dB. A window is its limit and its levels.
pub fn puzzle_of(rows: List<List<Int>>, windows: List<(Int, List<Int>)> = []) -> Puzzle {
  Puzzle {
    street_noise: 500,
    groups: rows.map(row => Dancers { margin: 60, spots: [spot_of(row)] }),
    windows: windows.map(((limit, row)) => Neighbor { limit: 10 * limit, spot: spot_of(row) }),
  }
}

fn spot_of(decibels: [Int]) -> Spot { Spot { levels: decibels.map(level => Level(10 * level)) } }

// The levels are drawn so that a fair share of puzzles work, clash and disturb a window.
pub fn random_puzzle(seed: u64, group_count: Size) -> Puzzle {
  var rng = random.new(seed)
  groups = List.filled_by(group_count, group => Dancers {
    margin: rng.below(90),
    spots: List.filled_by(1 + rng.below(2), _ => Spot {
      levels: List.filled_by(
        group_count,
        speaker => Level(
          if speaker == group { 700 + rng.below(200) } else { 500 + rng.below(250) }
        ),
      ),
    }),
  })

  windows = List.filled_by(rng.below(3), _ => Neighbor {
    limit: 450 + rng.below(150),
    spot: Spot { levels: List.filled_by(group_count, _ => Level(450 + rng.below(250))) },
  })

  Puzzle { street_noise: 450 + rng.below(100), groups, windows }
}
