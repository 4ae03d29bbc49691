// Finds the quietest dials at which groups hear their own songs. There's no geometry here, only the
// level of each speaker at each place. Group n owns speaker n, and all levels are in tenths of a
// decibel.
import ./sound { Step, energy, energy_at, top_step }

pub type Level = Int where 0 <= it <= 1100

// How far a song has to be above everything else. It's negative only when asking how far a group is
// from hearing its song at all.
pub type Margin = Int where -300 <= it <= 300

// A place where someone listens, with each speaker's level there at the top of its dial.
pub data Spot { levels: List<Level> }

pub data Dancers { margin: Margin, spots: List<Spot> }
pub data Neighbor { limit: Level, spot: Spot }

pub data Puzzle { street_noise: Level, groups: List<Dancers>, windows: List<Neighbor> }
  where groups.all(dancers => dancers.spots.all(spot => spot.levels.size == groups.size))
    and windows.all(window => window.spot.levels.size == groups.size)

// The energy that reaches this spot from all the speakers.
pub fn Spot.music(self, dials: [Step]) -> Int {
  require dials.size == @levels.size

  var total = 0
  for speaker, level in @levels { total += energy_at(level, dials[speaker]) }
  total
}

// The energy that competes with a group's song at this spot: the other songs and the street.
pub fn Spot.din(self, group: Size, dials: [Step], street_noise: Level) -> Int {
  require group < dials.size == @levels.size

  energy(street_noise) + @music(dials) - energy_at(@levels[group], dials[group])
}

fn Puzzle.can_follow(self, group: Size, dials: [Step]) -> Bool {
  require group < dials.size == @groups.size

  dancers = @groups[group]
  dancers.spots.all(
    spot => energy_at(spot.levels[group] - dancers.margin, dials[group])
      >= spot.din(group, dials, @street_noise)
  )
}

// Returns the quietest dials at which these groups all hear their songs, or none if there are no
// such dials. The other groups' speakers stay off.
//
// It does what the dancers do: everyone starts from silence, and whoever can't hear turns up. That
// only makes things worse for the others, so no step ever has to be taken back.
pub fn Puzzle.quietest(self, playing: [Size]) -> List<Step>? {
  require playing.all(group => group < @groups.size)

  var dials: List<Step> = List.filled(@groups.size, 0)
  loop {
    var is_settled = true
    for group in playing {
      while not @can_follow(group, dials) {
        if dials[group] == top_step { return none }
        dials[group] += 1
        is_settled = false
      }
    }

    if is_settled { return dials }
  }
}
