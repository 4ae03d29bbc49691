fn loss_from_origin(heading: Heading, east: Int, south: Int) -> Int {
  loss(Point { east: 0, south: 0 }, heading, Point { east, south })
}

test "sound loses 6 dB each time the distance doubles" {
  expect [1, 2, 4, 10, 100].map(meters => loss_from_origin(:east, meters, 0))
    == [0, 60, 120, 200, 400]
}

test "a speaker is 6 dB quieter at its side, and 12 dB quieter behind" {
  heading = each(Heading.all)
  (east, south) = (7 * heading.eastward, 7 * heading.southward)
  ahead = loss_from_origin(heading, east, south)
  expect loss_from_origin(heading, south, -east) == ahead + 60
  expect loss_from_origin(heading, -south, east) == ahead + 60
  expect loss_from_origin(heading, -east, -south) == ahead + 120
}

expect loss_from_origin(:north, 0, -10) == 200
expect loss_from_origin(:south_west, -10, 10) == 230
expect loss_from_origin(:north, 0, 0) == 0

test "two equal sounds are 3 dB louder than one, and ten are 10 dB louder" {
  expect level_of(2 * energy(500)) == 531  // 53.01 dB, rounded up
  expect level_of(10 * energy(500)) == 600
}

test "a level comes back from its energy, and the least bit more is the next level" {
  for level in 0..max_level {
    expect level_of(energy(level)) == level and level_of(energy(level) + 1) == level + 1
  }
}

test "a step is 2 dB, and step 0 is silent" {
  expect energy_at(900, 20) == energy(900) and energy_at(900, 1) == energy(520)
  expect energy_at(900, 0) == 0
}

expect [573, 50, -4, 0].map(tenths => in_decibels(tenths)) == ["57.3", "5.0", "-0.4", "0.0"]
