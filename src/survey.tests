import math { pi }
import random
import ./example { at }
import ./grid { Extent, Heading, Square }
import ./plaza { Group, Speaker, Window }

test "one group and one window, worked out by hand" {
  // The speaker is at (1, 1) and the far corners are 9 m east and 1 m to the side, which loses
  // 19.2 dB. Step 8 gives 76 dB at 1 m, so 56.8 dB there. The window is 20 m ahead.
  survey = Survey.of(Plaza {
    groups: [
      Group {
        area: Area.between(at(2, 0), at(4, 0)),
        speaker: Speaker { square: at(0, 0), heading: :east },
      },
    ],
    windows: [Window { square: at(10, 0) }],
  })

  expect survey.accepted() == Setting {
    dials: [8],
    worst_spots: [WorstSpot { point: Point { east: 10, south: 0 }, lead: 68 }],
    window_levels: [500],
    complaints: [],
  }
}

test "the example doesn't work as it's drawn" {
  expect Survey.of(example.plaza()).accepted() is none
}

test "opposite corners of the largest map can be measured, at any power" {
  speaker = Speaker { square: at(0, 0), heading: :north_west, power: each(70, 110) }
  survey = Survey.of(Plaza {
    extent: Extent { columns: 100, rows: 100 },
    street_noise: each(30, 80),
    groups: [Group { area: Area.between(at(99, 99), at(99, 99)), speaker, margin: 20 }],
  })

  expect survey.finding is :clashes([clash]) and clash.groups == [0]
}

// Each group has a strip of the map to itself, with its speaker close by.
fn random_plaza(seed: u64) -> Plaza {
  var rng = random.new(seed)
  groups = List.filled_by(1 + rng.below(4), strip => {
    (column, row) = (12 * strip + 1, 2 + rng.below(20))
    Group {
      area: Area.between(at(column, row), at(column + rng.below(3), row + rng.below(3))),
      speaker: Speaker {
        square: at(column - 1 + rng.below(4), row - 1 + rng.below(4)),
        heading: Heading.all[rng.below(8)],
        power: 90 + rng.below(21),
      },
      margin: 1 + rng.below(6),
    }
  })

  windows = List.filled_by(rng.below(4), index => Window {
    square: at(12 * index, 0),
    limit: 40 + rng.below(20),
  })

  Plaza {
    extent: Extent { columns: 50, rows: 30 },
    street_noise: 40 + rng.below(15),
    groups,
    windows,
  }
}

// The model as README.md gives it, in floats and with no rounding.
fn model_power(speaker: Speaker, step: Int, east: Int, south: Int) -> F64 {
  (x, y) = (F64(east - 2 * speaker.square.column - 1), F64(2 * speaker.square.row + 1 - south))
  distance = x.hypot(y)
  angle = x.atan2(y) - F64(Int(speaker.heading)) * pi / 4.0
  loss = if distance == 0.0 { 0.0 } else { 20.0 * distance.log10() + 6.0 * (1.0 - angle.cos()) }
  if step == 0 {
    0.0
  } else {
    F64(10).pow((F64(speaker.power - 2 * (20 - step)) - loss) / 10.0)
  }
}

fn model_lead(plaza: Plaza, group: Size, steps: [Step]) -> F64 {
  area = plaza.groups[group].area
  var worst = F64.infinity()
  for east in 2 * area.north_west.column..=2 * area.south_east.column + 2 {
    for south in 2 * area.north_west.row..=2 * area.south_east.row + 2 {
      var song = 0.0, rest = F64(10).pow(F64(plaza.street_noise) / 10.0)
      for index, other in plaza.groups {
        power = model_power(other.speaker, steps[index], east, south)
        if index == group { song = power } else { rest += power }
      }

      worst = min(worst, 10.0 * (song / rest).log10())
    }
  }

  worst
}

fn model_level(plaza: Plaza, square: Square, steps: [Step]) -> F64 {
  var total = 0.0
  for index, group in plaza.groups {
    total += model_power(group.speaker, steps[index], 2 * square.column + 1, 2 * square.row + 1)
  }

  10.0 * total.log10()
}

// Each level is rounded by up to 0.05 dB, so a lead by 0.1 dB. A figure that's shown is then
// rounded to the safe side, by up to 0.1 dB more.
test "the figures agree with the unrounded model" {
  var accepted = 0, disturbed = 0
  for seed in 0..300 {
    plaza = random_plaza(u64(seed))
    survey = Survey.of(plaza)
    setting = survey.setting() else continue
    if survey.accepted() is none { disturbed += 1 } else { accepted += 1 }

    for index, group in plaza.groups {
      shown = setting.worst_spots[index].lead
      expect shown >= 10 * group.margin
      expect -0.1 <= model_lead(plaza, index, setting.dials) - F64(shown) / 10.0 <= 0.2

      var lower = copy setting.dials
      lower[index] -= 1
      expect model_lead(plaza, index, lower) < F64(group.margin) + 0.1
    }

    for index, window in plaza.windows {
      shown = setting.window_levels[index]
      expect -0.05 <= F64(shown) / 10.0 - model_level(plaza, window.square, setting.dials) <= 0.15
      expect (shown > 10 * window.limit)
        == setting.complaints.any(complaint => complaint.window == index)
    }
  }

  expect accepted >= 30 and disturbed >= 30
}
