// Plazas that were drawn by hand, for tests to share.
import ../example { at }
import ../grid { Area, Extent, Square }
import ../plaza { Group, Loudness, Plaza, Speaker, Window }

// The example, with its speakers back to back in the middle of the plaza.
pub fn solved_example() -> Plaza {
  var solved = example.plaza()
  solved.groups[0].speaker = Speaker { square: Square { column: 7, row: 5 }, heading: :west }
  solved.groups[1].speaker = Speaker { square: Square { column: 13, row: 5 }, heading: :east }
  solved.groups[2].speaker = Speaker { square: Square { column: 10, row: 11 }, heading: :south }
  solved
}

// These do that by hand. Tab goes to each area and then its speaker, and then to the windows.
pub const keys_that_solve_example = "\t\t →→→→→rrrr \t\t ←←←←←RRRR \t\t ↑↑↑↑rrrr "

// The solved example, but with B's speaker facing away from its dancers.
pub fn one_turn_short() -> Plaza {
  var plaza = solved_example()
  plaza.groups[1].speaker.heading = :west
  plaza
}

// Adds twenty windows to a form of the example, which then has more results than fit on the screen,
// and a file that's larger than its sheet.
pub fn with_many_windows(take plaza: Plaza) -> Plaza {
  for column in 0..20 {
    plaza.windows.push(Window { square: at(column, 18), limit: 80 })
  }

  plaza
}

// The only speaker points across its area at a window.
pub fn facing_a_window(limit: Loudness, is_fixed: Bool) -> Plaza {
  Plaza {
    groups: [
      Group {
        area: Area.between(at(8, 4), at(11, 6)),
        speaker: Speaker { square: at(9, 7), heading: :north, is_fixed },
      },
    ],
    windows: [Window { square: at(9, 0), limit }],
  }
}

// Six groups of 10 × 10 m that clash, and that no one change is enough for.
pub fn six_groups() -> Plaza {
  corners = [at(8, 8), at(24, 8), at(40, 8), at(8, 22), at(24, 22), at(40, 22)]
  Plaza {
    extent: Extent { columns: 53, rows: 35 },
    groups: corners.map(corner => Group {
      area: Area.between(corner, at(corner.column + 4, corner.row + 4)),
      speaker: Speaker { square: at(corner.column - 1, corner.row + 2), heading: :east },
    }),
    windows: [at(26, 0), at(26, 34), at(0, 17), at(52, 17)].map(square => Window {
      square,
      limit: 58,
    }),
  }
}

// B's speaker stands on A's only square. At dials 14 and 10, both groups hear at every meter, but
// just behind that speaker B's song is the louder.
pub fn speaker_among_dancers() -> Plaza {
  Plaza {
    groups: [
      Group {
        area: Area.just(at(8, 8)),
        speaker: Speaker { square: at(9, 8), heading: :west },
        margin: 1,
      },
      Group {
        area: Area.just(at(14, 8)),
        speaker: Speaker { square: at(8, 8), heading: :east },
        margin: 1,
      },
    ],
  }
}

// B's speaker is in the column beside A's area, which ends at row 9. With the speaker in that row
// and dials 10 and 7, both groups hear at every meter, but A is 0.6 dB short between two of them.
pub fn speaker_in_row(row: grid.Coordinate) -> Plaza {
  Plaza {
    street_noise: 40,
    groups: [
      Group {
        area: Area.between(at(8, 8), at(8, 9)),
        speaker: Speaker { square: at(6, 10), heading: :north_east },
        margin: 1,
      },
      Group {
        area: Area.just(at(5, 15)),
        speaker: Speaker { square: at(7, row), heading: :south, power: 99 },
        margin: 1,
      },
    ],
  }
}
