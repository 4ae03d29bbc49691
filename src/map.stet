// How each square of the map looks. A square is two characters wide, and reads without its colors.
import extra/tui { Color, Frame, Run, Style }
import ./grid { Area, Point, Square, meters_per_square }
import ./plaza { letter }
import ./sound { tenths_per_decibel }
import ./survey { Survey }

pub const columns_per_square = 2

// Red is kept for trouble.
const group_colors: List<Color> = [:cyan, :yellow, :magenta, :green, :blue, :numbered(208)]

pub fn color_of(group: Size) -> Color { group_colors[group % group_colors.size] }

pub fn window_mark(index: Size) -> Text {
  number = index + 1
  if number < 10 { "#{number}" } else if number < 100 { "{number}" } else { "##" }
}

pub fn tile(survey: Survey, square: Square) -> Run {
  item = survey.plaza.item_at(square) else return Run { text: "· ", style: Style { dim: true } }
  match item {
    :speaker(group) => Run {
      text: "{letter(group)}{survey.plaza.groups[group].speaker.heading.arrow}",
      style: Style { color: color_of(group), bold: true },
    }
    :area(group) => {
      mark = if survey.is_in_conflict(group) {
        "!"
      } else if survey.setting() is some(setting)
          and square_of(setting.worst_spots[group].point, survey.plaza.groups[group].area)
            == square {
        "*"
      } else {
        " "
      }

      Run {
        text: "{letter(group).lower_ascii()}{mark}",
        style: Style { color: :black, background: color_of(group) },
      }
    }
    :window(index) => Run {
      text: window_mark(index),
      style: if survey.is_disturbed(index) {
        Style { color: :white, background: :red, bold: true }
      } else {
        Style { bold: true }
      },
    }
  }
}

// Dark backgrounds, from blue at 45 dB or less, through green and brown, to red at over 70 dB.
table heat_color(decibels: Int) -> u8 {
  ..=45   => 17
  46..=50 => 23
  51..=55 => 22
  56..=60 => 58
  61..=65 => 94
  66..=70 => 130
  else    => 124
}

// Open ground shows the music's level in whole decibels, rounded up as a window's would be.
fn sound_tile(survey: Survey, square: Square) -> Run {
  if survey.plaza.item_at(square) is not none { return tile(survey, square) }

  level = survey.music_level(square.center()) else return tile(survey, square)
  decibels = level.ceil_div(tenths_per_decibel)
  figure: Text = if decibels < 0 {
    "--"
  } else if decibels > 99 {
    "++"
  } else {
    "{decibels}".pad_start(2)
  }

  Run {
    // Figures in every square would run together.
    text: if square.column % 2 == 0 { figure } else { "  " },
    style: Style { color: :numbered(252), background: :numbered(heat_color(decibels)) },
  }
}

// A point on an area's east or south edge belongs to the square that's inside.
fn square_of(point: Point, area: Area) -> Square {
  Square {
    column: min(point.east / meters_per_square, area.south_east.column),
    row: min(point.south / meters_per_square, area.south_east.row),
  }
}

// The first square to show so that the cursor is in the middle, as far as the map's edges allow.
fn first_shown(cursor: Int, room: Int, side: Int) -> Int {
  max(0, min(cursor - room / 2, side - room))
}

// Draws as much of the map as fits, around the cursor.
pub fn draw(edit frame: Frame, survey: Survey, cursor: Square, shows_sound: Bool) {
  extent = survey.plaza.extent
  room = frame.columns / columns_per_square
  left = first_shown(cursor.column, room, extent.columns)
  top = first_shown(cursor.row, frame.rows, extent.rows)
  for row in top..min(top + frame.rows, extent.rows) {
    for column in left..min(left + room, extent.columns) {
      square = Square { column, row }
      run = if shows_sound { sound_tile(survey, square) } else { tile(survey, square) }
      style = if square == cursor { Style { reverse: true, bold: true } } else { run.style }
      frame.put((column - left) * columns_per_square, row - top, run.text, style)
    }
  }
}

test "the map scrolls only when it doesn't fit, and never past its edges" {
  expect first_shown(each(0..10), 10, 10) == 0 and first_shown(each(0..4), 10, 4) == 0
  expect [0, 5, 6, 50, 99].map(cursor => first_shown(cursor, 10, 100)) == [0, 0, 1, 45, 90]
}

expect [0, 8, 9, 98, 99].map(index => window_mark(index)) == ["#1", "#9", "10", "99", "##"]
