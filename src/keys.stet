// What each key does.
import extra/term_ui as ui
import extra/tui { Key }
import ./app { App }
import ./grid { Heading }
import ./plaza { Item }

const directions: List<(Key, Char, Heading)> = [
  (:up, 'k', :north),
  (:down, 'j', :south),
  (:left, 'h', :west),
  (:right, 'l', :east),
]

const long_stride = 5

pub fn handle(edit app: App) {
  if app.hand is :searching { return while_searching(edit app) }

  // A notice stays until the next key, which still does what it always does.
  ui.intercept_keys(_ => {
    app.notice.clear()
    false
  })

  for (arrow, letter, heading) in directions {
    if ui.is_pressed(arrow) or ui.is_pressed(:char(letter)) { app.step(heading) }
    if ui.is_pressed(arrow, mods: :shift) {
      for _ in 0..long_stride { app.step(heading) }
    }
  }

  if ui.is_pressed(:char('?'), help: "help") { app.shows_help = true }
  if ui.is_pressed(:char('v')) { app.toggle_sound() }

  if app.hand is :empty { with_empty_hand(edit app) } else { while_holding(edit app) }
  if app.hand is :suggestion { return }

  if app.selected()?.group() is some(group) {
    if ui.is_pressed(:char('r'), help: "turn") { app.turn(group, 1) }
    if ui.is_pressed(:char('R')) { app.turn(group, -1) }
  }

  number = number_name(app.selected())
  if ui.is_pressed(:char('+'), help: "more {number}") or ui.is_pressed(:char('=')) { app.adjust(1) }
  if ui.is_pressed(:char('-'), help: "less") { app.adjust(-1) }
}

fn number_name(item: Item?) -> Str {
  match item {
    none => "street noise"
    some(:area(_)) => "margin"
    some(:speaker(_)) => "power"
    some(:window(_)) => "limit"
  }
}

fn with_empty_hand(edit app: App) {
  if app.selected() is some(item) {
    if ui.is_pressed(:char(' '), help: "move") or ui.is_pressed(:enter) { app.pick_up(item) }
    if item.group() is some(group) {
      if ui.is_pressed(:char('s'), help: "size") { app.resize(group) }

      help = if app.plaza.groups[group].speaker.is_fixed { "free speaker" } else { "fix speaker" }
      if ui.is_pressed(:char('f'), help: help) { app.toggle_fixed(group) }
    }

    if ui.is_pressed(:char('n'), help: "name") { app.start_naming(item) }
    if ui.is_pressed(:char('x'), help: "remove") or ui.is_pressed(:delete) { app.remove(item) }
  }

  // These are listed only where there's room. Elsewhere they say what's in the way.
  is_open = app.selected() is none
  if ui.is_pressed(:char('g'), help: if is_open { "new group" } else { "" }) { app.add_group() }
  if ui.is_pressed(:char('w'), help: if is_open { "new window" } else { "" }) { app.add_window() }

  if ui.is_pressed(:char('>')) { app.move_edge(1) }
  if ui.is_pressed(:char('<')) { app.move_edge(-1) }
  if ui.is_pressed(:char('u'), help: "undo") { app.undo() }
  if ui.is_pressed(:char('U')) { app.redo() }
  if ui.is_pressed(:tab, help: "next") { app.select_next(1) }
  if ui.is_pressed(:tab, mods: :shift) { app.select_next(-1) }
  if ui.is_pressed(:char('a'), help: "arrange") { app.start_search() }
  if ui.is_pressed(:char('p'), help: "print") { app.wants_sheet = true }
  if ui.is_pressed(:char('q'), help: "quit") { ui.quit() }
}

fn while_holding(edit app: App) {
  (keep, drop) = if app.hand is :suggestion { ("keep", "drop") } else { ("put down", "put back") }
  if ui.is_pressed(:char(' '), help: keep) or ui.is_pressed(:enter) { app.put_down() }
  if ui.is_pressed(:escape, help: drop) { app.put_back() }

  // What's in hand isn't saved yet, though it's on the screen.
  if ui.is_pressed(:char('q')) or ui.is_pressed(:char('p')) {
    app.notice = "First put it down with Space, or back with Esc."
  }
}

fn while_searching(edit app: App) {
  // Not even the results scroll, but Ctrl-C and the like are left to the terminal's loop.
  ui.intercept_keys(event => event is not :key(:escape, :plain) | :key(:char(_), :ctrl))
  if ui.is_pressed(:escape, help: "stop") { app.stop_search() }
}
