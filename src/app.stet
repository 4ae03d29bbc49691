// What the organizer is doing, and what she can do next. Nothing here knows about keys or the
// screen.
import ./grid { Heading, Square }
import ./plaza { Item, Plaza }
import ./survey { Survey }

pub type App { pub readonly survey: Survey, pub readonly cursor: Square }

pub fn App.new(plaza: Plaza) -> App {
  cursor = Square { column: plaza.extent.columns / 2, row: plaza.extent.rows / 2 }
  App { survey: Survey.of(plaza), cursor }
}

pub fn App.selected(self) -> Item? { @survey.plaza.item_at(@cursor) }

pub fn App.step(edit self, heading: Heading) {
  @cursor = @survey.plaza.extent.neighbor(@cursor, heading) else return
}
