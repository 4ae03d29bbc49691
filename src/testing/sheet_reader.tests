// Reads the map back from a plaza's sheet.
import ../plaza { Plaza }
import ../sheet
import ../survey { Survey }

pub const legend_line =
  "A→ speaker and the way it faces   a dancing area   * worst spot   #1 window"

// `list` has the lines between the strip's last row and the blank line after it.
pub data PrintedStrip { ruler: Text, rows: List<Text>, list: List<Text> }

pub fn PrintedStrip.lines(self) -> List<Text> { [@ruler] + @rows + @list }

pub fn sheet_for(plaza: Plaza) -> Text { sheet.of(Survey.of(plaza)) else panic("there's no sheet") }

// The strips are the blocks of lines between the table of speakers and the legend.
pub fn printed_strips(plaza: Plaza) -> List<PrintedStrip> {
  text = sheet_for(plaza)
  blocks = text.split_text("\n\n").list()
  legend = blocks.find_where(block => block.starts_with("A→ speaker")) else panic("no legend")
  expect text.lines().count(line => line == legend_line) == 1
  blocks[3..legend].map(block => {
    lines = block.lines().map(line => "{line}")
    end = 1 + plaza.extent.rows
    PrintedStrip { ruler: lines[0], rows: lines[1..end], list: lines[end..] }
  })
}

fn without_names(take plaza: Plaza) -> Plaza {
  for edit group in plaza.groups { group.name = "" }
  for edit window in plaza.windows { window.name = "" }
  plaza
}

// Each strip, with the rows that it would have if nothing had a name.
pub fn strips_and_bare_rows(plaza: Plaza) -> List<(PrintedStrip, List<Text>)> {
  (strips, bare) = (printed_strips(plaza), printed_strips(without_names(plaza)))
  expect bare.map(strip => strip.ruler) == strips.map(strip => strip.ruler)
  expect bare.all(strip => strip.list.is_empty())
  List.filled_by(strips.size, index => (strips[index], bare[index].rows))
}

// The map's lines that the names make a difference to, each with its strip and its row.
pub fn labeled_rows(plaza: Plaza) -> List<(Int, Int, Text)> {
  var found = List<(Int, Int, Text)>()
  for index, (strip, bare_rows) in strips_and_bare_rows(plaza) {
    for row, line in strip.rows {
      if line != bare_rows[row] { found.push((index, row, line)) }
    }
  }

  found
}

pub fn lists_under(plaza: Plaza) -> List<List<Text>> {
  printed_strips(plaza).map(strip => strip.list)
}
