// A slow model of a puzzle, in floats, for trying every setting of its dials. It calls none of the
// code that it checks.
import ../dials { Neighbor, Puzzle, Spot }
import ../sound { Step }

pub fn every_setting(count: Size) -> List<List<Step>> {
  List.filled_by(
    21.pow(count),
    code => List.filled_by(count, dial => Step(code / 21.pow(dial) % 21)),
  )
}

fn power(tenths: Int) -> F64 { F64(10).pow(F64(tenths) / 100.0) }

fn power_at(spot: Spot, speaker: Size, dials: [Step]) -> F64 {
  if dials[speaker] == 0 { 0.0 } else { power(spot.levels[speaker] - 400 + 20 * dials[speaker]) }
}

// An exact tie counts as enough, so the floats get a hair of room.
const hair = 1.000_000_1

pub fn model_hears(puzzle: Puzzle, group: Size, dials: [Step]) -> Bool {
  puzzle.groups[group].spots.all(spot => {
    var rest = power(puzzle.street_noise)
    for other in 0..dials.size {
      if other != group { rest += power_at(spot, other, dials) }
    }

    power_at(spot, group, dials) * hair >= rest * power(puzzle.groups[group].margin)
  })
}

pub fn model_is_quiet(window: Neighbor, dials: [Step]) -> Bool {
  var total = 0.0
  for speaker in 0..dials.size { total += power_at(window.spot, speaker, dials) }
  total <= power(window.limit) * hair
}
