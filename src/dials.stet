// Finds the quietest dials at which groups hear their own songs. There's no geometry here, only the
// level of each speaker at each place. Group n owns speaker n, and all levels are in tenths of a
// decibel.
import ./sound { Step, energy, energy_at, top_step }

pub type Level = Int where 0 <= it <= 1100

// How far a song has to be above everything else. It's negative only when asking how far a group is
// from hearing its song at all.
pub type Margin = Int where -300 <= it <= 300

// A place where someone listens, with each speaker's level there at the top of its dial.
pub data Spot { levels: List<Level> }

pub data Dancers { margin: Margin, spots: List<Spot> }
pub data Neighbor { limit: Level, spot: Spot }

pub data Puzzle { street_noise: Level, groups: List<Dancers>, windows: List<Neighbor> }
  where groups.all(dancers => dancers.spots.all(spot => spot.levels.size == groups.size))
    and windows.all(window => window.spot.levels.size == groups.size)

pub fn Puzzle.everyone(self) -> List<Size> {
  claim result.size == @groups.size and every group in 0..result.size { result[group] == group }

  List.filled_by(@groups.size, group => group)
}

// The songs that compete with this group's at a spot.
pub spec fn other_songs(spot: Spot, group: Int, dials: [Step]) -> Int {
  range_list(0, dials.size).sum(speaker => if speaker == group {
    0
  } else {
    energy_at(spot.levels[speaker], dials[speaker])
  })
}

// At each of the group's spots, its song is its margin above the street and the other songs
// together.
pub spec fn hears(puzzle: Puzzle, group: Int, dials: [Step]) -> Bool {
  every spot in puzzle.groups[group].spots {
    energy_at(spot.levels[group] - puzzle.groups[group].margin, dials[group])
      >= energy(puzzle.street_noise) + other_songs(spot, group, dials)
  }
}

pub spec fn all_hear(puzzle: Puzzle, playing: [Size], dials: [Step]) -> Bool {
  dials.size == puzzle.groups.size and every group in playing { hears(puzzle, group, dials) }
}

pub spec fn is_no_louder(dials: [Step], other: [Step]) -> Bool {
  dials.size == other.size and every speaker in 0..dials.size { dials[speaker] <= other[speaker] }
}

// The energy that competes with a group's song at this spot: the other songs and the street.
pub fn Spot.din(self, group: Size, dials: [Step], street_noise: Level) -> Int {
  require dials.size == @levels.size

  claim result == energy(street_noise) + other_songs(self, group, dials)

  var total = energy(street_noise)
  for speaker in 0..dials.size {
    if speaker != group { total += energy_at(@levels[speaker], dials[speaker]) }
  }

  total
}

fn Puzzle.can_follow(self, group: Size, dials: [Step]) -> Bool {
  require group < dials.size == @groups.size

  claim result == hears(self, group, dials)

  dancers = @groups[group]
  for spot in dancers.spots {
    song = energy_at(spot.levels[group] - dancers.margin, dials[group])
    if song < spot.din(group, dials, @street_noise) { return false }
  }

  true
}

spec fn steps_left(dials: [Step]) -> Int { dials.sum(step => top_step - step) }

// Any dials at which these groups hear are at least this high.
spec fn is_floor(puzzle: Puzzle, playing: [Size], dials: [Step]) -> Bool {
  every other: List<Step> {
    if all_hear(puzzle, playing, other) { is_no_louder(dials, other) }
  }
}

// A group that can't hear is no better off if the others turn up and it doesn't.
proof fn must_turn_up(puzzle: Puzzle, group: Size, dials: [Step], other: [Step]) {
  require group < dials.size == puzzle.groups.size and is_no_louder(dials, other)
  require hears(puzzle, group, other) and not hears(puzzle, group, dials)

  claim dials[group] < other[group]

  prove every spot in puzzle.groups[group].spots {
    other_songs(spot, group, dials) <= other_songs(spot, group, other)
  } by {
    prove every speaker in 0..dials.size {
      energy_at(spot.levels[speaker], dials[speaker])
        <= energy_at(spot.levels[speaker], other[speaker])
    } by {
      sound.higher_is_louder(spot.levels[speaker], dials[speaker], other[speaker])
    }
  }
}

// Returns the quietest dials at which these groups all hear their songs, or none if there are no
// such dials. The other groups' speakers stay off.
//
// It does what the dancers do: everyone starts from silence, and whoever can't hear turns up. That
// only makes things worse for the others, so no step ever has to be taken back.
pub fn Puzzle.quietest(self, playing: [Size]) -> List<Step>? {
  require playing.all(group => group < @groups.size)

  claim terminates
  claim if result is some(dials) { all_hear(self, playing, dials) }
  claim every other: List<Step> {
    if all_hear(self, playing, other) { result is some(dials) and is_no_louder(dials, other) }
  }

  var dials: List<Step> = List.filled(@groups.size, 0)
  loop {
    decreases steps_left(dials)
    invariant dials.size == @groups.size and is_floor(self, playing, dials)

    spec left_before = steps_left(dials)
    var is_settled = true
    for at, group in playing {
      invariant steps_left(dials) <= left_before - if is_settled { 0 } else { 1 }
      invariant dials.size == @groups.size and is_floor(self, playing, dials)
      invariant if is_settled { all_hear(self, playing[..at], dials) }

      while not @can_follow(group, dials) {
        decreases steps_left(dials)
        invariant steps_left(dials) <= left_before - if is_settled { 0 } else { 1 }
        invariant dials.size == @groups.size and is_floor(self, playing, dials)
        invariant if is_settled { all_hear(self, playing[..at], dials) }

        prove every other: List<Step> {
          if all_hear(self, playing, other) { dials[group] < other[group] }
        } by {
          must_turn_up(self, group, dials, other)
        }

        if dials[group] == top_step { return none }
        dials[group] += 1
        is_settled = false
      }
    }

    if is_settled { return dials }
  }
}
