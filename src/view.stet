// What the screen shows.
import extra/term_ui as ui
import extra/tui { Style }
import ./app { App }
import ./map
import ./help
import ./keys
import ./plaza { Item, letter }
import ./results
import ./wording

// This runs again after every key or timer, so change the state only inside a handler.
pub fn show(edit app: App, save_warning: Str = "") {
  (width, depth) = app.survey.plaza.extent.meters()
  ui.row(height: :fill, () => {
    ui.panel(
      "Plaza, {width} × {depth} m",
      width: :weighted(23),
      () => ui.canvas(
        (edit frame) => map.draw(edit frame, app.survey, app.cursor, app.shows_sound)
      ),
    )
    ui.panel("Quietest setting", width: :weighted(17), () => results_panel(app))
  })

  if not save_warning.is_empty() {
    ui.text(save_warning, style: Style { color: :red, bold: true })
  }

  status_line(app)

  // The keys depend on what's under the cursor, and the map shouldn't jump when they change.
  ui.column(height: :fixed(2), () => ui.key_help())
  keys.handle(edit app)
  if app.shows_help { help.dialog(edit app.shows_help) }
  if app.hand is :naming(item) { name_dialog(edit app, item) }
}

fn results_panel(app: App) {
  // Under a name of its own, a suggestion starts at the top, wherever she had scrolled to.
  if app.hand is :suggestion {
    changes = wording.changes(app.plaza, app.survey.plaza)
    ui.scroll("suggestion", takes_focus: false, () => results.show(app.survey, changes))
  } else {
    ui.scroll("results", takes_focus: false, () => results.show(app.survey, []))
  }
}

fn name_dialog(edit app: App, item: Item) {
  owner: Text = if item.group() is some(group) { "group {letter(group)}" } else { item.words() }
  ui.dialog("name", "Name of {owner}", () => {
    if ui.text_input("name", edit app.typed_name) { app.finish_naming(item) }
    if ui.is_pressed(:escape, help: "cancel") { app.put_back() }
  })
}

fn status_line(app: App) {
  notice: Str = if app.hand is :searching { "Searching… Esc stops it." } else { app.notice }
  if not notice.is_empty() {
    return ui.text(notice, style: Style { color: :yellow, bold: true })
  }

  ui.row(gap: 1, () => {
    ui.with_size(height: :fixed(1), (columns, _) => {
      ui.label(wording.describe(app.survey.plaza, app.selected(), columns))
    })

    ui.label(app.cursor.center().words(), style: Style { dim: true })
  })
}
