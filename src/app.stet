// What the organizer is doing, and what she can do next. Nothing here knows about keys or the
// screen.
import ./grid { Extent, Heading, Square }

pub type App { pub readonly extent: Extent, pub readonly cursor: Square }

pub fn App.new() -> App {
  App { extent: Extent { columns: 22, rows: 19 }, cursor: Square { column: 0, row: 0 } }
}

pub fn App.step(edit self, heading: Heading) {
  @cursor = @extent.neighbor(@cursor, heading) else return
}
