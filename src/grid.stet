// The squares that a plaza is drawn on. Columns count eastward and rows southward, from the
// north-west corner.

pub const meters_per_square = 2
pub const max_side = 100

pub type Coordinate = Int where 0 <= it < max_side
pub type Side = Int where 1 <= it <= max_side

pub data Square { column: Coordinate, row: Coordinate }

// A place in meters from the north-west corner.
pub data Point { east: Int, south: Int }

// The cases go clockwise. `eastward` and `southward` are one step in that direction.
pub table Heading | eastward: Int | southward: Int | arrow: Str | title: Str {
  north           | 0             | -1             | "↑"        | "north"
  north_east      | 1             | -1             | "↗"        | "north-east"
  east            | 1             | 0              | "→"        | "east"
  south_east      | 1             | 1              | "↘"        | "south-east"
  south           | 0             | 1              | "↓"        | "south"
  south_west      | -1            | 1              | "↙"        | "south-west"
  west            | -1            | 0              | "←"        | "west"
  north_west      | -1            | -1             | "↖"        | "north-west"
}

pub data Extent { columns: Side, rows: Side }

pub fn Square.center(self) -> Point {
  Point {
    east: @column * meters_per_square + meters_per_square / 2,
    south: @row * meters_per_square + meters_per_square / 2,
  }
}

pub fn Point.words(self) -> Text { "{@east} m east, {@south} m south" }

pub fn Extent.has(self, square: Square) -> Bool { square.column < @columns and square.row < @rows }

// Returns the next square in that direction, or none at the edge.
pub fn Extent.neighbor(self, square: Square, heading: Heading) -> Square? {
  next = Square {
    column: try Coordinate.of(square.column + heading.eastward),
    row: try Coordinate.of(square.row + heading.southward),
  }

  if @has(next) { next } else { none }
}

test "a step stops at each edge" {
  extent = Extent { columns: 2, rows: 1 }
  (left, right) = (Square { column: 0, row: 0 }, Square { column: 1, row: 0 })
  expect extent.neighbor(left, :east) == right and extent.neighbor(right, :west) == left
  expect extent.neighbor(left, each(Heading.north, Heading.south, Heading.west)) is none
  expect extent.neighbor(right, :east) is none
}
