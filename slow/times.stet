// Times the search for six groups of 10 × 10 m and a dozen windows, over the whole ranges of the
// numbers that can be set, for README.md. Build it with `stet build slow/times.stet -o tmp/times`.
// It runs for a few minutes.
import random
import /src/arrange { Answer }
import /src/example { at }
import /src/grid { Area, Extent }
import /src/plaza { Group, Plaza, Speaker, Window }

// The promise is ten seconds, and it has to hold on a run that's much slower than this one.
const limit = 5s

// Half of these are at an end of the range.
fn draw(edit rng: random.Rng, low: Int, high: Int) -> Int {
  match rng.below(4) {
    0 => low
    1 => high
    else => low + rng.below(high - low + 1)
  }
}

// In half of the plazas, all the groups or windows have the same number.
fn draw_each(edit rng: random.Rng, count: Size, low: Int, high: Int) -> List<Int> {
  if rng.below(2) == 0 { return List.filled(count, draw(edit rng, low, high)) }
  List.filled_by(count, _ => draw(edit rng, low, high))
}

fn drawn_plaza(edit rng: random.Rng) -> Plaza {
  pitch = 7 + rng.below(22)
  (columns, rows) = (2 * pitch + 11, pitch + 11)
  (powers, margins) = (draw_each(edit rng, 6, 70, 110), draw_each(edit rng, 6, 1, 20))
  limits = draw_each(edit rng, 12, 30, 80)
  Plaza {
    extent: Extent { columns, rows },
    street_noise: draw(edit rng, 30, 80),
    groups: List.filled_by(6, index => {
      (column, row) = (3 + index % 3 * pitch, 3 + index / 3 * pitch)
      Group {
        area: Area.between(at(column, row), at(column + 4, row + 4)),
        speaker: Speaker { square: at(column - 1, row + 2), heading: :east, power: powers[index] },
        margin: margins[index],
      }
    }),
    windows: List.filled_by(12, index => Window {
      square: at(index % 6 * (columns - 1) / 5, index / 6 * (rows - 1)),
      limit: limits[index],
    }),
  }
}

fn main() -> u8 {
  times = List.filled_by(100, index => {
    var rng = random.stream(10, index)
    plaza = drawn_plaza(edit rng)
    start = Clock.monotonic()
    is_found = Answer.of(plaza).suggested is not none
    (Clock.monotonic() - start, is_found)
  })

  slowest = times.map(((time, _)) => time).max() else panic("there are plazas")
  late = times.count(((time, _)) => time > limit)
  found = times.count(((_, is_found)) => is_found)
  Console.print("{times.size} plazas, {found} arranged, {late} over {limit}, the slowest {slowest}")
  if late == 0 { 0 } else { 1 }
}
