// A slow model of a plaza as README.md gives it, in floats and with no rounding. It calls none of
// the code that it checks.
import math { pi }
import ../example { at }
import ../grid { Area, Heading, Point, Square }
import ../plaza { Plaza, Speaker }
import ../sound { Step }
import ../spacing { Intrusion }

// Where someone stands, in meters, which needn't be whole.
pub data Place { east: F64, south: F64 }

pub fn place_of(point: Point) -> Place { Place { east: F64(point.east), south: F64(point.south) } }

pub fn model_loss(heading: Heading, east: F64, south: F64) -> F64 {
  (x, y) = (east, -south)
  distance = x.hypot(y)
  angle = x.atan2(y) - F64(Int(heading)) * pi / 4.0
  if distance < 1.0 { 0.0 } else { 20.0 * distance.log10() + 6.0 * (1.0 - angle.cos()) }
}

fn power_of(decibels: F64) -> F64 { F64(10).pow(decibels / 10.0) }

fn model_power(speaker: Speaker, step: Int, place: Place) -> F64 {
  (east, south) = (2 * speaker.square.column + 1, 2 * speaker.square.row + 1)
  loss = model_loss(speaker.heading, place.east - F64(east), place.south - F64(south))
  if step == 0 { 0.0 } else { power_of(F64(speaker.power - 2 * (20 - step)) - loss) }
}

pub fn model_points(area: Area) -> List<Point> {
  var points = List<Point>()
  for east in 2 * area.north_west.column..=2 * area.south_east.column + 2 {
    for south in 2 * area.north_west.row..=2 * area.south_east.row + 2 {
      points.push(Point { east, south })
    }
  }

  points
}

pub fn model_lead_at(plaza: Plaza, group: Size, steps: [Step], place: Place) -> F64 {
  var song = 0.0, rest = power_of(F64(plaza.street_noise))
  for index, other in plaza.groups {
    power = model_power(other.speaker, steps[index], place)
    if index == group { song = power } else { rest += power }
  }

  10.0 * (song / rest).log10()
}

pub fn model_lead(plaza: Plaza, group: Size, steps: [Step]) -> F64 {
  var worst = F64.infinity()
  for point in model_points(plaza.groups[group].area) {
    worst = min(worst, model_lead_at(plaza, group, steps, place_of(point)))
  }

  worst
}

// The group's lowest lead at any tenth of a meter of its area.
pub fn model_fine_lead(plaza: Plaza, group: Size, steps: [Step]) -> F64 {
  area = plaza.groups[group].area
  var worst = F64.infinity()
  for east in 20 * area.north_west.column..=20 * area.south_east.column + 20 {
    for south in 20 * area.north_west.row..=20 * area.south_east.row + 20 {
      place = Place { east: F64(east) / 10.0, south: F64(south) / 10.0 }
      worst = min(worst, model_lead_at(plaza, group, steps, place))
    }
  }

  worst
}

// The level of just these groups' music, in the middle of a square.
pub fn model_level(plaza: Plaza, groups: [Size], square: Square, steps: [Step]) -> F64 {
  place = place_of(Point { east: 2 * square.column + 1, south: 2 * square.row + 1 })
  var total = 0.0
  for group in groups {
    total += model_power(plaza.groups[group].speaker, steps[group], place)
  }

  10.0 * total.log10()
}

// The lowest dials at which these groups hear, if their margins are lower by `relief` decibels. In
// each round, all of them at once go to the step that they'd need if the others stayed as they are.
pub fn model_dials(plaza: Plaza, groups: [Size], relief: F64) -> List<Step>? {
  var steps: List<Step> = List.filled(plaza.groups.size, 0)
  for group in groups { steps[group] = 1 }
  loop {
    var next = copy steps
    for group in groups {
      lack = F64(plaza.groups[group].margin) - relief - model_lead(plaza, group, steps)
      next[group] = try Step.of(steps[group] + (lack / 2.0).ceil().to_int_clamped(0, 20))
    }

    if next == steps { return steps }
    steps = next
  }
}

// Two things have no clear square between them just when they have a point in common.
fn have_common_point(one: Area, other: Area) -> Bool {
  Set.of(model_points(one)).has_any(Set.of(model_points(other)))
}

// The pairs of areas that touch, and then each speaker with each other area that it's too close to.
pub fn model_intrusions(plaza: Plaza) -> List<Intrusion> {
  var areas = List<Intrusion>(), speakers = List<Intrusion>()
  for group, one in plaza.groups {
    stand = Area { north_west: one.speaker.square, south_east: one.speaker.square }
    for neighbor, other in plaza.groups {
      if group < neighbor and have_common_point(one.area, other.area) {
        areas.push(Intrusion { intruder: :area, group, neighbor })
      }

      if group != neighbor and have_common_point(stand, other.area) {
        speakers.push(Intrusion { intruder: :speaker, group, neighbor })
      }
    }
  }

  areas + speakers
}

// What a suggestion may make of a group's speaker: it turns where it stands, or if it's free, goes
// to any square that's one step outside its area.
pub fn model_choices(plaza: Plaza, group: Size) -> List<Speaker> {
  (area, speaker) = (plaza.groups[group].area, plaza.groups[group].speaker)
  var choices = List<Speaker>()
  for column in 0..plaza.extent.columns {
    for row in 0..plaza.extent.rows {
      across = max(area.north_west.column - column, column - area.south_east.column)
      down = max(area.north_west.row - row, row - area.south_east.row)
      square = at(column, row)
      if square == speaker.square or (max(across, down) == 1 and not speaker.is_fixed) {
        for heading in Heading.all { choices.push(Speaker { ..speaker, square, heading }) }
      }
    }
  }

  choices
}
