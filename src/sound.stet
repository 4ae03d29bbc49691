// How loud a speaker is at a distance, and how sounds combine.
//
// Floats are used only to work out a level, which is then rounded to a tenth of a decibel. Adding
// and comparing sounds is exact, so a plan that's just on a limit always gets the same answer.
import ./grid { Heading, Point }

// Levels, and differences of levels, are in tenths of a decibel.
pub const tenths_per_decibel = 10

// A position of a speaker's dial, on which 0 is off.
pub const top_step = 20
pub type Step = Int where 0 <= it <= top_step
pub const tenths_per_step = 20

// How much quieter a speaker is straight behind it than straight ahead, in decibels.
const loss_behind = 12.0

// The loudest sound that the model can hold, which is far above any speaker.
pub const max_level = 1500

// Below this level, a sound's energy rounds to 0.
const min_level = -400

type Energies = List<Int>
  where it.size == max_level - min_level + 1
    and it[0] >= 0
    and it[-min_level] > 0
    and it.is_sorted()

// The energy at each level from `min_level` to `max_level`, in thousandths of that of 0 dB.
const energies: Energies = List.filled_by(max_level - min_level + 1, index => {
  decibels = F64(min_level + index) / F64(tenths_per_decibel)
  (1000.0 * F64(10).pow(decibels / 10.0)).round().to_int()
    else panic("the table has to fit in Ints")
})

// Sounds combine by adding their energies, so two equal sounds are 3 dB louder than one.
pub fn energy(level: Int) -> Int {
  require level <= max_level

  claim result >= 0

  if level < min_level { 0 } else { energies[level - min_level] }
}

// The energy from a speaker that's set to `step`, at a place where its top step gives `full_level`.
pub fn energy_at(full_level: Int, step: Step) -> Int {
  require -max_level <= full_level <= max_level

  if step == 0 { 0 } else { energy(level_at(full_level, step)) }
}

// Turning a speaker up never makes it quieter anywhere.
pub proof fn higher_is_louder(full_level: Int, lower: Step, higher: Step) {
  require -max_level <= full_level <= max_level and lower <= higher

  claim energy_at(full_level, lower) <= energy_at(full_level, higher)
}

pub fn level_at(full_level: Int, step: Step) -> Int {
  full_level - (top_step - step) * tenths_per_step
}

// This level is over a limit exactly when the energy is.
pub spec fn is_level_of(level: Int, total_energy: Int) -> Bool {
  min_level <= level <= max_level + 1
    and every limit in min_level..=max_level { (level > limit) == (total_energy > energy(limit)) }
}

// Rounds up.
pub fn level_of(total_energy: Int) -> Int {
  claim is_level_of(result, total_energy)

  min_level + energies.partition_point(lower => lower < total_energy)
}

// How far a speaker's level at `listener` is below its level 1 m ahead. It loses 6 dB each time the
// distance doubles, and up to `loss_behind` more by the angle. Anyone nearer than 1 m is as if 1 m
// ahead.
pub fn loss(speaker: Point, heading: Heading, listener: Point) -> Int {
  (east, south) = (F64(listener.east - speaker.east), F64(listener.south - speaker.south))
  distance = (east * east + south * south).sqrt()
  if distance < 1.0 { return 0 }

  (ahead_east, ahead_south) = (F64(heading.eastward), F64(heading.southward))
  ahead_length = (ahead_east * ahead_east + ahead_south * ahead_south).sqrt()
  cosine = (east * ahead_east + south * ahead_south) / (distance * ahead_length)
  decibels = 20.0 * distance.log10() + loss_behind * (1.0 - cosine) / 2.0
  (decibels * F64(tenths_per_decibel)).round().to_int() else panic("a loss is finite")
}

// Writes 573 as "57.3".
pub fn in_decibels(tenths: Int) -> Text {
  sign = if tenths < 0 { "-" } else { "" }
  "{sign}{tenths.abs() / tenths_per_decibel}.{tenths.abs() % tenths_per_decibel}"
}
