// The squares that a plaza is drawn on. Columns count eastward and rows southward, from the
// north-west corner.

pub const meters_per_square = 2
pub const max_side = 100

pub type Coordinate = Int where 0 <= it < max_side
pub type Side = Int where 1 <= it <= max_side

pub data Square { column: Coordinate, row: Coordinate }

// A place in meters from the north-west corner.
pub data Point { east: Int, south: Int }

// The cases go clockwise. `eastward` and `southward` are one step in that direction.
pub table Heading | eastward: Int | southward: Int | arrow: Str | title: Str {
  north           | 0             | -1             | "↑"        | "north"
  north_east      | 1             | -1             | "↗"        | "north-east"
  east            | 1             | 0              | "→"        | "east"
  south_east      | 1             | 1              | "↘"        | "south-east"
  south           | 0             | 1              | "↓"        | "south"
  south_west      | -1            | 1              | "↙"        | "south-west"
  west            | -1            | 0              | "←"        | "west"
  north_west      | -1            | -1             | "↖"        | "north-west"
}

pub data Extent { columns: Side, rows: Side }

// A rectangle of squares, which includes both of these corners.
pub data Area { north_west: Square, south_east: Square }
  where north_west.column <= south_east.column and north_west.row <= south_east.row,
    "its north-west corner is east or south of its south-east corner"

pub fn Heading.turned(self, eighths_clockwise: Int) -> Heading {
  Heading.all[(Int(self) + eighths_clockwise).floor_mod(Heading.all.size)]
}

pub fn Square.center(self) -> Point {
  Point {
    east: @column * meters_per_square + meters_per_square / 2,
    south: @row * meters_per_square + meters_per_square / 2,
  }
}

pub fn Square.shifted(self, columns: Int, rows: Int) -> Square? {
  Square { column: try Coordinate.of(@column + columns), row: try Coordinate.of(@row + rows) }
}

pub fn Point.words(self) -> Text { "{@east} m east, {@south} m south" }

pub fn Extent.meters(self) -> (Int, Int) {
  (@columns * meters_per_square, @rows * meters_per_square)
}

pub fn Extent.has(self, square: Square) -> Bool { square.column < @columns and square.row < @rows }

// Returns the next square in that direction, or none at the edge.
pub fn Extent.neighbor(self, square: Square, heading: Heading) -> Square? {
  next = try square.shifted(heading.eastward, heading.southward)
  if @has(next) { next } else { none }
}

pub fn Extent.nearest_side(self, square: Square) -> Heading {
  (north, south) = (square.row, @rows - 1 - square.row)
  (west, east) = (square.column, @columns - 1 - square.column)
  if min(north, south) <= min(west, east) {
    if north <= south { :north } else { :south }
  } else {
    if west <= east { :west } else { :east }
  }
}

// The last square on the way from this one toward a side of the map.
pub fn Extent.edge_square(self, square: Square, side: Heading) -> Square {
  var last = @nearest(square)
  while @neighbor(last, side) is some(next) { last = next }
  last
}

// The square of the map that's nearest to one that may be outside it.
pub fn Extent.nearest(self, square: Square) -> Square {
  Square { column: min(square.column, @columns - 1), row: min(square.row, @rows - 1) }
}

pub fn Area.between(one: Square, other: Square) -> Area {
  Area {
    north_west: Square { column: min(one.column, other.column), row: min(one.row, other.row) },
    south_east: Square { column: max(one.column, other.column), row: max(one.row, other.row) },
  }
}

pub fn Area.just(square: Square) -> Area { Area { north_west: square, south_east: square } }

pub fn Area.has(self, square: Square) -> Bool {
  @north_west.column <= square.column <= @south_east.column
    and @north_west.row <= square.row <= @south_east.row
}

// There's no clear square between them: they overlap, or meet at a side or a corner.
pub fn Area.touches(self, other: Area) -> Bool {
  @north_west.column <= other.south_east.column + 1
    and other.north_west.column <= @south_east.column + 1
    and @north_west.row <= other.south_east.row + 1
    and other.north_west.row <= @south_east.row + 1
}

pub fn Area.squares(self) -> List<Square> {
  var squares = List<Square>()
  for row in @north_west.row..=@south_east.row {
    for column in @north_west.column..=@south_east.column { squares.push(Square { column, row }) }
  }

  squares
}

// The area's outer corners, to the north-west and the south-east.
pub fn Area.corners(self) -> (Point, Point) {
  (
    Point {
      east: @north_west.column * meters_per_square,
      south: @north_west.row * meters_per_square,
    },
    Point {
      east: (@south_east.column + 1) * meters_per_square,
      south: (@south_east.row + 1) * meters_per_square,
    },
  )
}

test "a step stops at each edge" {
  extent = Extent { columns: 2, rows: 1 }
  (left, right) = (Square { column: 0, row: 0 }, Square { column: 1, row: 0 })
  expect extent.neighbor(left, :east) == right and extent.neighbor(right, :west) == left
  expect extent.neighbor(left, each(Heading.north, Heading.south, Heading.west)) is none
  expect extent.neighbor(right, :east) is none
}
