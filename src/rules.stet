// What it means for dials to work on a plaza as it's drawn. Nothing here runs: the claims about a
// survey, the screen and the sheet are made in these words.
//
// Places and units are spelled out again, so that a slip in measuring can't be here too. All that
// this shares with the code is sound.stet.
import ./clashes { Relief, are_groups, is_named, max_shortfall }
import ./dials { is_no_louder }
import ./grid { Area, Heading, Point, Square }
import ./plaza { Group, Plaza, Speaker, Window }
import ./sound { Step, energy, energy_at, max_level }

// A square is 2 m wide, and a speaker or a window is in the middle of its own.
pub spec fn middle(square: Square) -> Point {
  Point { east: 2 * square.column + 1, south: 2 * square.row + 1 }
}

// Every meter of an area counts, with its edges and corners.
pub spec fn is_danced_on(area: Area, point: Point) -> Bool {
  2 * area.north_west.column <= point.east <= 2 * area.south_east.column + 2
    and 2 * area.north_west.row <= point.south <= 2 * area.south_east.row + 2
}

pub spec fn is_square_of(area: Area, square: Square) -> Bool {
  area.north_west.column <= square.column <= area.south_east.column
    and area.north_west.row <= square.row <= area.south_east.row
}

// This is a square of the area, or touches one at a side or a corner.
pub spec fn is_on_or_beside(area: Area, square: Square) -> Bool {
  any inside: Square {
    is_square_of(area, inside)
      and -1 <= square.column - inside.column <= 1
      and -1 <= square.row - inside.row <= 1
  }
}

pub spec fn areas_touch(one: Area, other: Area) -> Bool {
  any square: Square { is_square_of(one, square) and is_on_or_beside(other, square) }
}

// One group's area or speaker is on or beside another's area.
pub spec fn are_too_close(plaza: Plaza) -> Bool {
  any first, one in plaza.groups {
    any second, other in plaza.groups {
      first != second
        and (areas_touch(one.area, other.area) or is_on_or_beside(other.area, one.speaker.square))
    }
  }
}

// Areas touch, or a speaker that's too close to another group's area is fixed.
pub spec fn stay_too_close(plaza: Plaza) -> Bool {
  any first, one in plaza.groups {
    any second, other in plaza.groups {
      first != second
        and (areas_touch(one.area, other.area)
          or (one.speaker.is_fixed and is_on_or_beside(other.area, one.speaker.square)))
    }
  }
}

// A speaker's level at the top of its dial, in tenths of a decibel. It's 0 at a point that's too
// far to be on any map.
pub spec fn full_level(speaker: Speaker, point: Point) -> Int {
  claim 0 <= result <= 1100

  loss = known_loss(middle(speaker.square), speaker.heading, point) else return 0
  if 0 <= 10 * speaker.power - loss <= 1100 { 10 * speaker.power - loss } else { 0 }
}

// The prover can't tell that a logarithm is finite. To it, this is none if `loss` would panic.
fn known_loss(speaker: Point, heading: Heading, listener: Point) -> Int? {
  sound.loss(speaker, heading, listener)
}

// The energy of one group's song at a point.
pub spec fn song(plaza: Plaza, dials: [Step], group: Int, point: Point) -> Int {
  if 0 <= group < dials.size == plaza.groups.size {
    energy_at(full_level(plaza.groups[group].speaker, point), dials[group])
  } else {
    0
  }
}

// All the songs together.
pub spec fn music(plaza: Plaza, dials: [Step], point: Point) -> Int {
  range_list(0, dials.size).sum(group => song(plaza, dials, group, point))
}

// All that competes with one group's song: the street, and the other songs.
pub spec fn din(plaza: Plaza, dials: [Step], group: Int, point: Point) -> Int {
  energy(10 * plaza.street_noise) + music(plaza, dials, point) - song(plaza, dials, group, point)
}

// At this point, the group's song is at least `lead` tenths of a decibel above the din.
pub spec fn leads_by(plaza: Plaza, dials: [Step], group: Int, point: Point, lead: Int) -> Bool {
  lowered = full_level(plaza.groups[group].speaker, point) - lead
  -max_level <= lowered <= max_level
    and energy_at(lowered, dials[group]) >= din(plaza, dials, group, point)
}

pub spec fn leads_everywhere(plaza: Plaza, dials: [Step], group: Int, lead: Int) -> Bool {
  every point: Point {
    if is_danced_on(plaza.groups[group].area, point) { leads_by(plaza, dials, group, point, lead) }
  }
}

// The group's song is its margin above the din, all over its area.
pub spec fn group_hears(plaza: Plaza, dials: [Step], group: Int) -> Bool {
  leads_everywhere(plaza, dials, group, 10 * plaza.groups[group].margin)
}

pub spec fn everyone_hears(plaza: Plaza, dials: [Step]) -> Bool {
  dials.size == plaza.groups.size
    and every group in 0..dials.size { group_hears(plaza, dials, group) }
}

// Every group hears at these dials, and at no others that have any dial lower.
pub spec fn is_quietest_heard(plaza: Plaza, dials: [Step]) -> Bool {
  everyone_hears(plaza, dials) and every other: List<Step> {
    if everyone_hears(plaza, other) { is_no_louder(dials, other) }
  }
}

pub spec fn is_in_peace(plaza: Plaza, dials: [Step], window: Window) -> Bool {
  music(plaza, dials, middle(window.square)) <= energy(10 * window.limit)
}

pub spec fn plan_works(plaza: Plaza, dials: [Step]) -> Bool {
  everyone_hears(plaza, dials)
    and every window in plaza.windows { is_in_peace(plaza, dials, window) }
}

// These dials work, and no others that do have any dial lower.
pub spec fn is_quietest_plan(plaza: Plaza, dials: [Step]) -> Bool {
  plan_works(plaza, dials) and every other: List<Step> {
    if plan_works(plaza, other) { is_no_louder(dials, other) }
  }
}

pub spec fn has_no_plan(plaza: Plaza) -> Bool {
  every dials: List<Step> { not plan_works(plaza, dials) }
}

// At these dials, all these groups would hear if their margins were lower by `relief`.
pub spec fn would_hear(plaza: Plaza, groups: [Size], relief: Relief, dials: [Step]) -> Bool {
  dials.size == plaza.groups.size and every group in groups {
    group < dials.size
      and leads_everywhere(plaza, dials, group, 10 * plaza.groups[group].margin - relief)
  }
}

pub spec fn would_share(plaza: Plaza, groups: [Size], relief: Relief) -> Bool {
  any dials: List<Step> { would_hear(plaza, groups, relief, dials) }
}

// These groups can't all hear at any dials, and without any one of them the rest could.
pub spec fn is_clash(plaza: Plaza, groups: [Size]) -> Bool {
  are_groups(groups, plaza.groups.size)
    and not would_share(plaza, groups, 0)
    and every group in groups {
      would_share(plaza, groups.filter(other => other != group), 0)
    }
}

// Lowering these groups' margins lets them hear just when it's by `gap` or more. If that's none,
// even `max_shortfall` wouldn't do.
pub spec fn is_shortfall(plaza: Plaza, groups: [Size], gap: Int?) -> Bool {
  (if gap is some(tenths) { 0 < tenths <= max_shortfall }) and every relief: Relief {
    would_share(plaza, groups, relief) == (gap is some(least) and least <= relief)
  }
}

// At these dials, each group hears unless it's in one of the clashes.
pub spec fn the_rest_hear(plaza: Plaza, clashes: [List<Size>], dials: [Step]) -> Bool {
  dials.size == plaza.groups.size and every group in 0..dials.size {
    is_named(clashes, group) or group_hears(plaza, dials, group)
  }
}

// These are different groups, and their music alone is over the window's limit.
pub spec fn are_enough(plaza: Plaza, dials: [Step], window: Window, groups: [Size]) -> Bool {
  are_groups(groups, dials.size)
    and groups.sum(group => song(plaza, dials, group, middle(window.square)))
      > energy(10 * window.limit)
}

pub spec fn are_fewest(plaza: Plaza, dials: [Step], window: Window, groups: [Size]) -> Bool {
  are_enough(plaza, dials, window, groups) and every other: List<Size> {
    if are_enough(plaza, dials, window, other) { groups.size <= other.size }
  }
}

// Any dials at which every group hears put this window over its limit.
pub spec fn is_always_disturbed(plaza: Plaza, window: Window) -> Bool {
  every dials: List<Step> {
    if everyone_hears(plaza, dials) { not is_in_peace(plaza, dials, window) }
  }
}

// The drawing could be put down, no groups in it are too close, and these dials work.
pub spec fn is_accepted_at(plaza: Plaza, dials: [Step]) -> Bool {
  plaza.fault() is none and not are_too_close(plaza) and plan_works(plaza, dials)
}

pub spec fn is_accepted(plaza: Plaza) -> Bool {
  any dials: List<Step> { is_accepted_at(plaza, dials) }
}

// A suggestion leaves a speaker where it stands, or moves a free one to a square of the map that's
// outside its own area and touches it.
pub spec fn may_stand(plaza: Plaza, group: Group, square: Square) -> Bool {
  square == group.speaker.square
    or (not group.speaker.is_fixed
      and square.column < plaza.extent.columns
      and square.row < plaza.extent.rows
      and is_on_or_beside(group.area, square)
      and not is_square_of(group.area, square))
}

// A suggestion may make this of a group's speaker, with any heading.
pub spec fn is_allowed(plaza: Plaza, group: Group, speaker: Speaker) -> Bool {
  may_stand(plaza, group, speaker.square)
    and speaker.power == group.speaker.power
    and speaker.is_fixed == group.speaker.is_fixed
}

// Nothing differs but the speakers, and they only as a suggestion may change them.
pub spec fn is_rearranged(drawn: Plaza, suggested: Plaza) -> Bool {
  suggested.extent == drawn.extent
    and suggested.street_noise == drawn.street_noise
    and suggested.windows == drawn.windows
    and suggested.groups.size == drawn.groups.size
    and every index, group in drawn.groups {
      suggested.groups[index] == Group { ..group, speaker: suggested.groups[index].speaker }
        and is_allowed(drawn, group, suggested.groups[index].speaker)
    }
}

// Putting any changed speaker back as it was would spoil the plan.
pub spec fn needs_every_change(drawn: Plaza, suggested: Plaza) -> Bool {
  suggested.groups.size == drawn.groups.size and every index, group in drawn.groups {
    suggested.groups[index].speaker == group.speaker
      or not is_accepted(suggested.with_speaker(index, group.speaker))
  }
}

// **The harm.** Whatever the sums say, in a plan that works no dancer hears another group's song as
// loud as her own.
pub proof fn nobody_is_drowned_out(
  plaza: Plaza,
  dials: [Step],
  group: Size,
  other: Size,
  point: Point,
) {
  require plan_works(plaza, dials) and group < dials.size and other < dials.size and other != group
  require is_danced_on(plaza.groups[group].area, point)

  claim song(plaza, dials, other, point) < song(plaza, dials, group, point)

  prove leads_by(plaza, dials, group, point, 10 * plaza.groups[group].margin)
  prove energy(10 * plaza.street_noise) > 0
  prove song(plaza, dials, group, point) >= din(plaza, dials, group, point)
  prove music(plaza, dials, point)
    >= song(plaza, dials, group, point) + song(plaza, dials, other, point)
}

// Nor is any one speaker over a window's limit.
pub proof fn no_speaker_disturbs(plaza: Plaza, dials: [Step], group: Size, window: Window) {
  require plan_works(plaza, dials) and group < dials.size and plaza.windows.has(window)

  claim song(plaza, dials, group, middle(window.square)) <= energy(10 * window.limit)
}

// Unless groups are too close, another group's speaker is at least 3 m from a dancer, on one axis
// alone. sound.tests shows that the meters around her then leave no room for its song to take over.
pub proof fn other_speakers_are_3_m_away(plaza: Plaza, group: Size, other: Size, point: Point) {
  require not are_too_close(plaza) and group != other
  require group < plaza.groups.size and other < plaza.groups.size
  require is_danced_on(plaza.groups[group].area, point)

  spec speaker = middle(plaza.groups[other].speaker.square)
  claim (point.east - speaker.east).abs() >= 3 or (point.south - speaker.south).abs() >= 3

  area = plaza.groups[group].area
  underfoot = Square {
    column: min(point.east / 2, area.south_east.column),
    row: min(point.south / 2, area.south_east.row),
  }

  prove is_square_of(area, underfoot)
  prove not is_on_or_beside(area, plaza.groups[other].speaker.square)
}

// A point where two areas touch is in both, and both songs can't be the louder there.
pub proof fn touching_areas_never_work(plaza: Plaza, one: Size, other: Size, point: Point) {
  require one < other < plaza.groups.size
  require is_danced_on(plaza.groups[one].area, point)
    and is_danced_on(plaza.groups[other].area, point)

  claim has_no_plan(plaza)

  prove every dials: List<Step> { not plan_works(plaza, dials) } by {
    // Each song would have to be louder than the other.
    if plan_works(plaza, dials) {
      nobody_is_drowned_out(plaza, dials, one, other, point)
      nobody_is_drowned_out(plaza, dials, other, one, point)
    }
  }
}

// **The harm of a suggestion.** It never takes a speaker from its socket, or puts one where any
// group dances.
pub proof fn nobody_trips(drawn: Plaza, suggested: Plaza, group: Size) {
  require is_rearranged(drawn, suggested) and is_accepted(suggested) and group < drawn.groups.size

  spec square = suggested.groups[group].speaker.square
  claim if square != drawn.groups[group].speaker.square {
    not drawn.groups[group].speaker.is_fixed
      and every dancers in drawn.groups { not is_square_of(dancers.area, square) }
  }
}
