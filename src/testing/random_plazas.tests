// Plazas that are made from a seed, for tests that try many.
import random
import ../example { at }
import ../grid { Area, Extent, Heading }
import ../plaza { Group, Plaza, Speaker, Window }

// Each group has a strip of the map to itself, with its speaker close by.
pub fn roomy_plaza(seed: u64) -> Plaza {
  var rng = random.new(seed)
  groups = List.filled_by(1 + rng.below(4), strip => {
    (column, row) = (12 * strip + 1, 2 + rng.below(20))
    Group {
      area: Area.between(at(column, row), at(column + rng.below(3), row + rng.below(3))),
      speaker: Speaker {
        square: at(column - 1 + rng.below(4), row - 1 + rng.below(4)),
        heading: Heading.all[rng.below(8)],
        power: 90 + rng.below(21),
      },
      margin: 1 + rng.below(6),
    }
  })

  windows = List.filled_by(rng.below(4), index => Window {
    square: at(12 * index, 0),
    limit: 40 + rng.below(20),
  })

  Plaza {
    extent: Extent { columns: 50, rows: 30 },
    street_noise: 40 + rng.below(15),
    groups,
    windows,
  }
}

// Things go anywhere that they're allowed to on a small map. Areas are often side by side, and a
// speaker is now and then in or near the area of the group before.
pub fn crowded_plaza(seed: u64) -> Plaza {
  var rng = random.new(seed)
  street_noise = if rng.below(8) == 0 { 80 } else { 30 + rng.below(30) }
  var plaza = Plaza { extent: Extent { columns: 20, rows: 12 }, street_noise }
  for _ in 0..2 + rng.below(4) {
    var corner = at(1 + rng.below(17), 1 + rng.below(9))
    earlier = plaza.groups.last()?.area else Area.just(corner)
    if rng.below(4) == 0 {
      corner = at(earlier.south_east.column + 1, earlier.north_west.row)
    }

    near = if rng.below(8) == 0 { earlier.north_west } else { corner }
    var draft = copy plaza
    draft.groups.push(Group {
      area: Area.between(corner, at(corner.column + rng.below(2), corner.row + rng.below(2))),
      speaker: Speaker {
        square: at(near.column - 1 + rng.below(3), near.row - 1 + rng.below(3)),
        heading: Heading.all[rng.below(8)],
        power: 70 + rng.below(41),
      },
      margin: 1 + rng.below(if rng.below(8) == 0 { 20 } else { 3 }),
    })

    if draft.fault() is none { plaza = draft }
  }

  for _ in 0..rng.below(4) {
    var draft = copy plaza
    square = at(rng.below(20), rng.below(12))
    draft.windows.push(Window { square, limit: 30 + rng.below(40) })
    if draft.fault() is none { plaza = draft }
  }

  plaza
}

// Every speaker is in the first group's area or within two squares of it, on any side. The other
// groups dance some way ahead of theirs, so that a plan often works with little to spare.
pub fn plaza_with_close_speakers(seed: u64) -> Plaza {
  var rng = random.new(seed)
  (columns, rows) = (1 + rng.below(2), 1 + rng.below(2))
  var plaza = Plaza { extent: Extent { columns: 22, rows: 22 }, street_noise: 30 + rng.below(30) }
  for group in 0..2 + rng.below(2) {
    square = at(8 + rng.below(columns + 4), 8 + rng.below(rows + 4))
    heading = Heading.all[rng.below(8)]
    reach = 3 + rng.below(5)
    ahead = at(square.column + reach * heading.eastward, square.row + reach * heading.southward)
    var draft = copy plaza
    draft.groups.push(Group {
      area: if group == 0 {
        Area.between(at(10, 10), at(9 + columns, 9 + rows))
      } else {
        Area.just(ahead)
      },
      speaker: Speaker { square, heading, power: 90 + rng.below(21) },
      margin: 1,
    })

    if draft.fault() is none { plaza = draft }
  }

  plaza
}
