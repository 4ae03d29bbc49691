// What it means for dials to work on a plaza as it's drawn. Nothing here runs: the claims about a
// survey, the screen and the sheet are made in these words.
//
// Places and units are spelled out again, so that a slip in measuring can't be here too. All that
// this shares with the code is sound.stet.
import ./dials { is_no_louder }
import ./grid { Area, Heading, Point, Square }
import ./plaza { Plaza, Speaker, Window }
import ./sound { Step, energy, energy_at }

// A square is 2 m wide, and a speaker or a window is in the middle of its own.
pub spec fn middle(square: Square) -> Point {
  Point { east: 2 * square.column + 1, south: 2 * square.row + 1 }
}

// Every meter of an area counts, with its edges and corners.
pub spec fn is_danced_on(area: Area, point: Point) -> Bool {
  2 * area.north_west.column <= point.east <= 2 * area.south_east.column + 2
    and 2 * area.north_west.row <= point.south <= 2 * area.south_east.row + 2
}

// A speaker's level at the top of its dial, in tenths of a decibel. It's 0 at a point that's too
// far to be on any map.
pub spec fn full_level(speaker: Speaker, point: Point) -> Int {
  claim 0 <= result <= 1100

  loss = known_loss(middle(speaker.square), speaker.heading, point) else return 0
  if 0 <= 10 * speaker.power - loss <= 1100 { 10 * speaker.power - loss } else { 0 }
}

// The prover can't tell that a logarithm is finite. To it, this is none if `loss` would panic.
fn known_loss(speaker: Point, heading: Heading, listener: Point) -> Int? {
  sound.loss(speaker, heading, listener)
}

// The energy of one group's song at a point.
pub spec fn song(plaza: Plaza, dials: [Step], group: Int, point: Point) -> Int {
  energy_at(full_level(plaza.groups[group].speaker, point), dials[group])
}

// All the songs together.
pub spec fn music(plaza: Plaza, dials: [Step], point: Point) -> Int {
  range_list(0, dials.size).sum(group => song(plaza, dials, group, point))
}

// All that competes with one group's song: the street, and the other songs.
pub spec fn din(plaza: Plaza, dials: [Step], group: Int, point: Point) -> Int {
  energy(10 * plaza.street_noise) + music(plaza, dials, point) - song(plaza, dials, group, point)
}

pub spec fn hears_at(plaza: Plaza, dials: [Step], group: Int, point: Point) -> Bool {
  dancers = plaza.groups[group]
  energy_at(full_level(dancers.speaker, point) - 10 * dancers.margin, dials[group])
    >= din(plaza, dials, group, point)
}

// The group's song is its margin above the din, all over its area.
pub spec fn group_hears(plaza: Plaza, dials: [Step], group: Int) -> Bool {
  every point: Point {
    if is_danced_on(plaza.groups[group].area, point) { hears_at(plaza, dials, group, point) }
  }
}

pub spec fn is_in_peace(plaza: Plaza, dials: [Step], window: Window) -> Bool {
  music(plaza, dials, middle(window.square)) <= energy(10 * window.limit)
}

pub spec fn plan_works(plaza: Plaza, dials: [Step]) -> Bool {
  dials.size == plaza.groups.size
    and (every group in 0..dials.size { group_hears(plaza, dials, group) })
    and every window in plaza.windows { is_in_peace(plaza, dials, window) }
}

// These dials work, and no others that do have any dial lower.
pub spec fn is_quietest_plan(plaza: Plaza, dials: [Step]) -> Bool {
  plan_works(plaza, dials) and every other: List<Step> {
    if plan_works(plaza, other) { is_no_louder(dials, other) }
  }
}

pub spec fn has_no_plan(plaza: Plaza) -> Bool {
  every dials: List<Step> { not plan_works(plaza, dials) }
}
