// Finds the groups that are too close. Margins are checked only at whole meters, and that's enough
// only if there's a clear square between each area and the other groups' areas and speakers.
import ./grid { Area, Square }
import ./plaza { Plaza }
import ./rules { are_too_close, areas_touch, is_on_or_beside, is_square_of }

pub type Intruder = area | speaker

// The area or the speaker of `group` is on or beside the area of `neighbor`.
pub data Intrusion { intruder: Intruder, group: Size, neighbor: Size }

// Two areas that touch count once, with the earlier letter first.
spec fn is_real(plaza: Plaza, intrusion: Intrusion) -> Bool {
  (group, neighbor) = (intrusion.group, intrusion.neighbor)
  plaza.groups.get(group) is some(one)
    and plaza.groups.get(neighbor) is some(other)
    and match intrusion.intruder {
      :area => group < neighbor and areas_touch(one.area, other.area)
      :speaker => group != neighbor and is_on_or_beside(other.area, one.speaker.square)
    }
}

// Areas come before speakers, and then they go by their letters.
spec fn comes_before(one: Intrusion, other: Intrusion) -> Bool {
  if one.intruder != other.intruder { return one.intruder is :area }
  one.group < other.group or (one.group == other.group and one.neighbor < other.neighbor)
}

spec fn is_in_order(found: [Intrusion]) -> Bool {
  every later in 0..found.size {
    every earlier in 0..later { comes_before(found[earlier], found[later]) }
  }
}

// Every instance is listed once, in order, and nothing else is.
pub spec fn are_the_intrusions(plaza: Plaza, found: [Intrusion]) -> Bool {
  is_in_order(found) and every one: Intrusion { found.has(one) == is_real(plaza, one) }
}

pub fn intrusions(plaza: Plaza) -> List<Intrusion> {
  claim are_the_intrusions(plaza, result)
  claim result.is_empty() != are_too_close(plaza)

  found = intrusions_by(plaza, :area) + intrusions_by(plaza, :speaker)
  proof closeness_is_an_intrusion(plaza)
  found
}

fn intrusions_by(plaza: Plaza, intruder: Intruder) -> List<Intrusion> {
  claim is_in_order(result)
  claim every one: Intrusion {
    result.has(one) == (one.intruder == intruder and is_real(plaza, one))
  }

  var found = List<Intrusion>()
  for group in 0..plaza.groups.size {
    for neighbor in 0..plaza.groups.size {
      invariant every one: Intrusion {
        found.has(one)
          == (one.intruder == intruder
            and is_real(plaza, one)
            and comes_before(one, Intrusion { intruder, group, neighbor }))
      }

      candidate = Intrusion { intruder, group, neighbor }
      if intrudes(plaza, candidate) { found.push(candidate) }
    }
  }

  found
}

fn intrudes(plaza: Plaza, candidate: Intrusion) -> Bool {
  require candidate.group < plaza.groups.size and candidate.neighbor < plaza.groups.size

  claim result == is_real(plaza, candidate)

  (group, neighbor) = (candidate.group, candidate.neighbor)
  (one, other) = (plaza.groups[group], plaza.groups[neighbor])
  proof touching_by_squares(one.area, other.area)
  match candidate.intruder {
    :area => group < neighbor and one.area.touches(other.area)
    :speaker => would_intrude(plaza, group, one.speaker.square, neighbor)
  }
}

// Whether this group's speaker, if it stood on this square, would be too close to the neighbor's
// area.
pub fn would_intrude(plaza: Plaza, group: Size, square: Square, neighbor: Size) -> Bool {
  require neighbor < plaza.groups.size

  group != neighbor and is_near(square, plaza.groups[neighbor].area)
}

// The square is in the area, or touches it at a side or a corner.
pub fn is_near(square: Square, area: Area) -> Bool {
  claim result == is_on_or_beside(area, square)

  proof touching_by_squares(Area.just(square), area)
  Area.just(square).touches(area)
}

// The square of the area that's nearest to this one.
spec fn nearest(area: Area, square: Square) -> Square {
  Square {
    column: square.column.clamp(area.north_west.column, area.south_east.column),
    row: square.row.clamp(area.north_west.row, area.south_east.row),
  }
}

// Comparing corners comes to the same as trying every pair of squares.
proof fn touching_by_squares(one: Area, other: Area) {
  claim one.touches(other) == areas_touch(one, other)

  // If any two squares touch, these do.
  square = nearest(one, other.north_west)
  prove is_square_of(one, square) and is_square_of(other, nearest(other, square))
}

// Areas that touch may be found in either order, and only one of those is listed.
proof fn closeness_is_an_intrusion(plaza: Plaza) {
  claim if are_too_close(plaza) {
    any intrusion: Intrusion { is_real(plaza, intrusion) }
  }

  prove every group, one in plaza.groups {
    every neighbor, other in plaza.groups {
      group == neighbor
        or not (areas_touch(one.area, other.area)
          or is_on_or_beside(other.area, one.speaker.square))
        or is_real(plaza, Intrusion { intruder: :area, group, neighbor })
        or is_real(plaza, Intrusion { intruder: :area, group: neighbor, neighbor: group })
        or is_real(plaza, Intrusion { intruder: :speaker, group, neighbor })
    }
  }
}

pub proof fn staying_close_is_listed(plaza: Plaza, found: [Intrusion]) {
  require are_the_intrusions(plaza, found)

  claim if rules.stay_too_close(plaza) {
    any one in found {
      one.intruder is :area
        or (plaza.groups.get(one.group) is some(group) and group.speaker.is_fixed)
    }
  }

  prove every group, one in plaza.groups {
    every neighbor, other in plaza.groups {
      group == neighbor
        or ((not areas_touch(one.area, other.area)
            or found.has(Intrusion { intruder: :area, group, neighbor })
            or found.has(Intrusion { intruder: :area, group: neighbor, neighbor: group }))
          and (not is_on_or_beside(other.area, one.speaker.square)
            or found.has(Intrusion { intruder: :speaker, group, neighbor })))
    }
  }
}
