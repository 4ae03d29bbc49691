// A plaza to try the program on. No setting works until its speakers are moved or turned.
import ./grid { Area, Heading, Square }
import ./plaza { Group, Plaza, Speaker, Window }

pub fn plaza() -> Plaza {
  Plaza {
    groups: [
      group("Fan dance", at(3, 4), at(6, 7), at(2, 5), :east),
      group("Tango", at(14, 4), at(17, 7), at(18, 5), :west),
      group("Drum yangge", at(8, 12), at(12, 14), at(10, 15), :north),
    ],
    windows: [
      Window { name: "Block 1", square: at(4, 0), limit: 60 },
      Window { name: "Block 2", square: at(16, 0), limit: 60 },
      Window { name: "Mrs. Wu", square: at(21, 12) },
      Window { name: "Clinic", square: at(0, 16) },
    ],
  }
}

pub fn at(column: grid.Coordinate, row: grid.Coordinate) -> Square { Square { column, row } }

fn group(
  name: Str,
  north_west: Square,
  south_east: Square,
  speaker: Square,
  heading: Heading,
) -> Group {
  Group {
    name,
    area: Area { north_west, south_east },
    speaker: Speaker { square: speaker, heading },
  }
}
