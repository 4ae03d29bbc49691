// Fits text to the width of the page.
import unicode

// No line of the map is wider than this many columns.
const page_width = 80

pub fn fits(line: Str) -> Bool { unicode.display_width(line) <= page_width }

// A letter keeps its accents, unless they're wider than the page by themselves.
pub fn broken_into_lines(text: Str) -> List<Text> {
  var lines = List<Text>(), line = ""
  for grapheme in unicode.graphemes(text) {
    pieces: List<Text> = if fits(grapheme) {
      [grapheme]
    } else {
      grapheme.char_list().map(char => "{char}")
    }

    for piece in pieces {
      if not fits(line + piece) { lines.push(replace(edit line, "")) }
      line.add(piece)
    }
  }

  lines + [line]
}
