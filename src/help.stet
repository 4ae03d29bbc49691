// The list of keys, and what the map's marks mean.
import extra/term_ui as ui
import extra/tui { Style }

const keys: List<(Text, Text)> = [
  ("arrows hjkl", "move by a 2 m square, or by five with Shift and an arrow"),
  ("Tab", "go to the next area, speaker or window"),
  ("g w", "draw a new group, add a window"),
  ("Space Esc", "pick up or put down, put back"),
  ("r R", "turn the speaker clockwise, or the other way"),
  ("a", "suggest an arrangement: Space keeps it, Esc drops it"),
  ("f", "fix the speaker, so a suggestion only turns it, or free it"),
  ("s n x", "change an area's size, give a name, remove"),
  ("+ -", "change a margin, a speaker's power or a window's limit,"),
  ("", "or on open ground the street noise"),
  ("> <", "move the nearest edge of the map out, or in"),
  ("v", "show the music's level on open ground"),
  ("u U", "undo, redo"),
  ("PgUp PgDn", "scroll the results"),
  ("p q", "print the arrangement, quit (changes save themselves)"),
]

const marks: List<(Text, Text)> = [
  ("A→ a #1", "a speaker, its group's area, a window"),
  ("a* a!", "the group's worst spot, a group that's in conflict"),
  ("Dial", "the lowest step that works, out of 20"),
  ("Lead Need", "dB above the rest at the worst spot, and the margin"),
  ("Gets Max", "dB of all the music at a window, and its limit"),
]

pub fn dialog(edit is_open: Bool) {
  ui.dialog("help", "Help", width: :fixed(76), () => {
    rows(keys)
    ui.separator()
    rows(marks)
    if ui.is_pressed(:escape, help: "close")
        or ui.is_pressed(:char('?'))
        or ui.is_pressed(:char('q')) {
      is_open = false
    }

    ui.key_help()
  })
}

fn rows(entries: [(Text, Text)]) {
  for (term, meaning) in entries {
    ui.row(() => {
      ui.label(term, style: Style { bold: true }, width: :fixed(13))
      ui.label(meaning, width: :fill)
    })
  }
}
