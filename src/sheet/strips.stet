// Cuts the map into strips that fit on the page, and draws their rulers and squares.
import ../grid { Side, Square, meters_per_square }
import ../map
import ../survey { Survey }

// The rulers are marked every this many squares.
const ruler_gap = 5
const ruler_width = 4

// A map of more squares than this across doesn't fit on the page, and is printed in strips.
const widest_whole_map = 38
const strip_width = 35

// The map's columns from `first` up to, but not including, `end`.
pub data Strip { first: Int, end: Int }

pub fn across(columns: Side) -> List<Strip> {
  // **Each column is in one strip.** They go from west to east, with no gap or overlap.
  claim not result.is_empty() and result[0].first == 0 and result[result.size - 1].end == columns
  claim every at in 1..result.size { result[at].first == result[at - 1].end }

  // **Each strip fits on the page,** with its ruler.
  claim every strip in result {
    strip.first < strip.end
      and ruler_width + (strip.end - strip.first) * map.columns_per_square <= 80
  }

  if columns <= widest_whole_map { return [Strip { first: 0, end: columns }] }

  List.filled_by(columns.ceil_div(strip_width), index => Strip {
    first: index * strip_width,
    end: min((index + 1) * strip_width, columns),
  })
}

pub fn Strip.has(self, square: Square) -> Bool { @first <= square.column < @end }

pub fn Strip.ruler(self) -> Text {
  var ruler = " ".repeat(ruler_width)
  for column in @first..@end by ruler_gap {
    ruler.add("{column * meters_per_square}".pad_end(ruler_gap * map.columns_per_square))
  }

  ruler.trim_end()
}

// One row's squares, after its part of the ruler that runs down the side.
pub fn Strip.row_text(self, survey: Survey, row: Int) -> Text {
  mark: Text = if row % ruler_gap == 0 { "{row * meters_per_square} " } else { "" }
  var line = mark.pad_start(ruler_width)
  for column in @first..@end { line.add(map.tile(survey, Square { column, row }).text) }
  line
}
