// What the screen shows, and what each key does.
import extra/term_ui as ui
import extra/tui { Style }
import ./app { App }

// This runs again after every key or timer, so change the state only inside a handler.
pub fn show(edit app: App) {
  ui.panel("Plaza", height: :fill, () => ui.canvas((edit frame) => {
    for row in 0..app.extent.rows {
      for column in 0..app.extent.columns {
        is_cursor = app.cursor.column == column and app.cursor.row == row
        frame.put(2 * column, row, "· ", Style { dim: not is_cursor, reverse: is_cursor })
      }
    }
  }))

  ui.label(app.cursor.center().words())
  ui.key_help()

  if ui.is_pressed(:up) { app.step(:north) }
  if ui.is_pressed(:down) { app.step(:south) }
  if ui.is_pressed(:left) { app.step(:west) }
  if ui.is_pressed(:right) { app.step(:east) }
  if ui.is_pressed(:char('q'), help: "quit") { ui.quit() }
}
