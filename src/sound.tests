import ./grid
import ./testing/plaza_model { model_loss }

fn loss_from_origin(heading: Heading, east: Int, south: Int) -> Int {
  loss(Point { east: 0, south: 0 }, heading, Point { east, south })
}

test "sound loses 6 dB each time the distance doubles" {
  expect [1, 2, 4, 10, 100].map(meters => loss_from_origin(:east, meters, 0))
    == [0, 60, 120, 200, 400]
}

test "a speaker is 6 dB quieter at its side, and 12 dB quieter behind" {
  heading = each(Heading.all)
  (east, south) = (7 * heading.eastward, 7 * heading.southward)
  ahead = loss_from_origin(heading, east, south)
  expect loss_from_origin(heading, south, -east) == ahead + 60
  expect loss_from_origin(heading, -south, east) == ahead + 60
  expect loss_from_origin(heading, -east, -south) == ahead + 120
}

expect loss_from_origin(:north, 0, -10) == 200
expect loss_from_origin(:south_west, -10, 10) == 230
expect loss_from_origin(:north, 0, 0) == 0

// The proofs take `loss` and the table of energies as given, so these two tests try all of both.
test "every loss on the largest map is the model's, to the nearest tenth" {
  heading = each(Heading.all)
  farthest = 2 * grid.max_side - 1
  for east in -farthest..=farthest {
    for south in -farthest..=farthest {
      tenths =
        loss(Point { east: 7, south: 3 }, heading, Point { east: 7 + east, south: 3 + south })
      expect (F64(tenths) - 10.0 * model_loss(heading, F64(east), F64(south))).abs() <= 0.500_001

      // So even the weakest speaker has a level there.
      expect 0 <= tenths <= 700
    }
  }
}

fn blend(first: F64, second: F64, share: F64) -> F64 { first + (second - first) * share }

// Why no other song is as loud as a dancer's own, between the meters too. At the four meters around
// her, her song leads by 1 dB or more, which is 0.9 dB without the rounding. So it does in any
// blend of those four. Where she stands, her own speaker loses at most 0.55 dB more than its blend,
// and one that's 3 m away at most 0.2 dB less than its own. That leaves her 0.15 dB, in any plaza.
test "between the meters, a loss stays close to a blend of the four around it" {
  heading = each(Heading.all)
  farthest = 2 * grid.max_side - 1
  for west in -farthest..farthest {
    for north in -farthest..farthest {
      (x, y) = (F64(west), F64(north))
      (north_west, north_east) = (model_loss(heading, x, y), model_loss(heading, x + 1.0, y))
      (south_west, south_east) =
        (model_loss(heading, x, y + 1.0), model_loss(heading, x + 1.0, y + 1.0))

      // The loss bends most near the speaker, so that's tried at every 2 cm.
      gap = max(max(west, -west - 1), max(north, -north - 1))
      parts = if gap < 10 { 50 } else { 2 }
      for across in 0..=parts {
        for down in 0..=parts {
          (east, south) = (F64(across) / F64(parts), F64(down) / F64(parts))
          blended =
            blend(blend(north_west, north_east, east), blend(south_west, south_east, east), south)
          extra_loss = model_loss(heading, x + east, y + south) - blended
          expect extra_loss <= 0.55
          expect gap < 3 or extra_loss >= -0.2
        }
      }
    }
  }
}

test "each tenth of a decibel multiplies the energy by the hundredth root of ten" {
  var exact = 0.1
  for level in -400..=max_level {
    expect (F64(energy(level)) - exact).abs() <= 0.5 + exact * 1e-11
    exact *= 1.023_292_992_280_754
  }
}

test "two equal sounds are 3 dB louder than one, and ten are 10 dB louder" {
  expect level_of(2 * energy(500)) == 531  // 53.01 dB, rounded up
  expect level_of(10 * energy(500)) == 600
}

test "a level comes back from its energy, and the least bit more is the next level" {
  for level in 0..max_level {
    expect level_of(energy(level)) == level and level_of(energy(level) + 1) == level + 1
  }
}

test "a step is 2 dB, and step 0 is silent" {
  expect energy_at(900, 20) == energy(900) and energy_at(900, 1) == energy(520)
  for step in 1..=20 { expect energy_at(900, step) == energy(500 + 20 * step) }
  expect energy_at(900, 0) == 0
}

expect [573, 50, -4, 0].map(tenths => in_decibels(tenths)) == ["57.3", "5.0", "-0.4", "0.0"]
