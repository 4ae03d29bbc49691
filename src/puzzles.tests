// Plazas and small puzzles for tests, and a slow model that tries every setting of their dials.
import random
import ./dials { Dancers, Level, Neighbor, Puzzle, Spot }
import ./example { at }
import ./grid { Area, Extent, Square }
import ./plaza { Group, Loudness, Plaza, Speaker, Window }
import ./sound { Step }

// The example, with its speakers back to back in the middle of the plaza.
pub fn solved_example() -> Plaza {
  var solved = example.plaza()
  solved.groups[0].speaker = Speaker { square: Square { column: 7, row: 5 }, heading: :west }
  solved.groups[1].speaker = Speaker { square: Square { column: 13, row: 5 }, heading: :east }
  solved.groups[2].speaker = Speaker { square: Square { column: 10, row: 11 }, heading: :south }
  solved
}

// The solved example, but with B's speaker facing away from its dancers.
pub fn one_turn_short() -> Plaza {
  var plaza = solved_example()
  plaza.groups[1].speaker.heading = :west
  plaza
}

// The only speaker points across its area at a window.
pub fn facing_a_window(limit: Loudness, is_fixed: Bool) -> Plaza {
  Plaza {
    groups: [
      Group {
        area: Area.between(at(8, 4), at(11, 6)),
        speaker: Speaker { square: at(9, 7), heading: :north, is_fixed },
      },
    ],
    windows: [Window { square: at(9, 0), limit }],
  }
}

// Six groups of 10 × 10 m that clash, and that no one change is enough for.
pub fn six_groups() -> Plaza {
  corners = [at(8, 8), at(24, 8), at(40, 8), at(8, 22), at(24, 22), at(40, 22)]
  Plaza {
    extent: Extent { columns: 53, rows: 35 },
    groups: corners.map(corner => Group {
      area: Area.between(corner, at(corner.column + 4, corner.row + 4)),
      speaker: Speaker { square: at(corner.column - 1, corner.row + 2), heading: :east },
    }),
    windows: [at(26, 0), at(26, 34), at(0, 17), at(52, 17)].map(square => Window {
      square,
      limit: 58,
    }),
  }
}

// B's speaker stands on A's only square. At dials 14 and 10, both groups hear at every meter, but
// just behind that speaker B's song is the louder.
pub fn speaker_among_dancers() -> Plaza {
  Plaza {
    groups: [
      Group {
        area: Area.between(at(8, 8), at(8, 8)),
        speaker: Speaker { square: at(9, 8), heading: :west },
        margin: 1,
      },
      Group {
        area: Area.between(at(14, 8), at(14, 8)),
        speaker: Speaker { square: at(8, 8), heading: :east },
        margin: 1,
      },
    ],
  }
}

// B's speaker is in the column beside A's area, which ends at row 9. With the speaker in that row
// and dials 10 and 7, both groups hear at every meter, but A is 0.6 dB short between two of them.
pub fn speaker_in_row(row: grid.Coordinate) -> Plaza {
  Plaza {
    street_noise: 40,
    groups: [
      Group {
        area: Area.between(at(8, 8), at(8, 9)),
        speaker: Speaker { square: at(6, 10), heading: :north_east },
        margin: 1,
      },
      Group {
        area: Area.between(at(5, 15), at(5, 15)),
        speaker: Speaker { square: at(7, row), heading: :south, power: 99 },
        margin: 1,
      },
    ],
  }
}

// Each row is one group's only spot, with each speaker's level there in decibels. The street is at
// 50 dB and the margins are 6 dB. A window is its limit and its levels.
pub fn puzzle_of(rows: List<List<Int>>, windows: List<(Int, List<Int>)> = []) -> Puzzle {
  Puzzle {
    street_noise: 500,
    groups: rows.map(row => Dancers { margin: 60, spots: [spot_of(row)] }),
    windows: windows.map(((limit, row)) => Neighbor { limit: 10 * limit, spot: spot_of(row) }),
  }
}

fn spot_of(decibels: [Int]) -> Spot { Spot { levels: decibels.map(level => Level(10 * level)) } }

// The levels are drawn so that a fair share of puzzles work, clash and disturb a window.
pub fn random_puzzle(seed: u64, group_count: Size) -> Puzzle {
  var rng = random.new(seed)
  groups = List.filled_by(group_count, group => Dancers {
    margin: rng.below(90),
    spots: List.filled_by(1 + rng.below(2), _ => Spot {
      levels: List.filled_by(
        group_count,
        speaker => Level(
          if speaker == group { 700 + rng.below(200) } else { 500 + rng.below(250) }
        ),
      ),
    }),
  })

  windows = List.filled_by(rng.below(3), _ => Neighbor {
    limit: 450 + rng.below(150),
    spot: Spot { levels: List.filled_by(group_count, _ => Level(450 + rng.below(250))) },
  })

  Puzzle { street_noise: 450 + rng.below(100), groups, windows }
}

pub fn every_setting(count: Size) -> List<List<Step>> {
  List.filled_by(
    21.pow(count),
    code => List.filled_by(count, dial => Step(code / 21.pow(dial) % 21)),
  )
}

fn power(tenths: Int) -> F64 { F64(10).pow(F64(tenths) / 100.0) }

fn power_at(spot: Spot, speaker: Size, dials: [Step]) -> F64 {
  if dials[speaker] == 0 { 0.0 } else { power(spot.levels[speaker] - 400 + 20 * dials[speaker]) }
}

// An exact tie counts as enough, so the floats get a hair of room.
const hair = 1.000_000_1

pub fn model_hears(puzzle: Puzzle, group: Size, dials: [Step]) -> Bool {
  puzzle.groups[group].spots.all(spot => {
    var rest = power(puzzle.street_noise)
    for other in 0..dials.size {
      if other != group { rest += power_at(spot, other, dials) }
    }

    power_at(spot, group, dials) * hair >= rest * power(puzzle.groups[group].margin)
  })
}

pub fn model_is_quiet(window: Neighbor, dials: [Step]) -> Bool {
  var total = 0.0
  for speaker in 0..dials.size { total += power_at(window.spot, speaker, dials) }
  total <= power(window.limit) * hair
}
