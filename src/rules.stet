// What it means for dials to work on a plaza as it's drawn. Nothing here runs: the claims about a
// survey, the screen and the sheet are made in these words.
//
// Places and units are spelled out again, so that a slip in measuring can't be here too. All that
// this shares with the code is sound.stet.
import ./grid { Area, Point, Square }
import ./plaza { Plaza, Speaker, Window }
import ./sound { Step, energy, energy_at }

// A square is 2 m wide, and a speaker or a window is in the middle of its own.
pub spec fn middle(square: Square) -> Point {
  Point { east: 2 * square.column + 1, south: 2 * square.row + 1 }
}

// Every meter of an area counts, with its edges and corners.
pub spec fn is_danced_on(area: Area, point: Point) -> Bool {
  2 * area.north_west.column <= point.east <= 2 * area.south_east.column + 2
    and 2 * area.north_west.row <= point.south <= 2 * area.south_east.row + 2
}

// A speaker's level at the top of its dial, in tenths of a decibel.
pub spec fn full_level(speaker: Speaker, point: Point) -> Int {
  10 * speaker.power - sound.loss(middle(speaker.square), speaker.heading, point)
}
