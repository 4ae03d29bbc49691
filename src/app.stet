// What the organizer is doing, and what she can do next. Nothing here knows about keys or the
// screen.
import unicode
import ./arrange { Answer }
import ./grid { Area, Heading, Square }
import ./plaza { Group, Item, Name, Plaza, Speaker, Window }
import ./rules { is_accepted, is_rearranged }
import ./survey { Survey }

pub type Hand =
  | empty
  | carrying(Item)
  // A group's area reaches from this square to the cursor.
  | stretching(group: Size, anchor: Square)
  | naming(Item)
  // Whoever runs the app looks for an arrangement meanwhile, and calls `finish_search`.
  | searching
  // The survey is of a suggested arrangement, which can only be kept or dropped as a whole.
  | suggestion

pub type App {
  // The drawing as of the last finished change.
  pub readonly plaza: Plaza,
  // What's on the screen. That's `plaza` too, unless something is in hand.
  pub readonly survey: Survey,
  pub readonly cursor: Square,
  pub readonly hand: Hand = :empty,
  // The item that was last chosen or handled, which may share its square with another.
  chosen: Item? = none,
  past: List<Frozen<Plaza>> = [],
  future: List<Frozen<Plaza>> = [],
  pub notice: Text = "",
  // Whoever runs the app writes the sheet, and clears this.
  pub wants_sheet: Bool = false,
  pub shows_sound: Bool = false,
  pub shows_help: Bool = false,
  pub typed_name: Text = "",
}
  // **The verdict is never out of date.** With nothing in hand, it's for the drawing that's saved.
  claim if @hand is :empty | :searching { @survey.plaza == @plaza }
  // **A suggestion that's shown is an accepted plan,** and changes the drawing only as it may.
  claim if @hand is :suggestion {
    is_accepted(@survey.plaza) and is_rearranged(@plaza, @survey.plaza)
  }
  // **A carried area's speaker keeps the place beside it** that it had when it was picked up.
  claim if @hand is :carrying(:area(group)) { keeps_its_place(@plaza, @survey.plaza, group) }
  // **Whatever is saved passes the check that loading makes,** even after an undo or a redo.
  claim @plaza.fault() is none
  claim every version in @past { version.value.fault() is none }
  claim every version in @future { version.value.fault() is none }

// The speaker has gone just as far as its area, unless that's off the map. Then it's on the nearest
// square. Checking that it began on the map is left to `Plaza.fault`.
spec fn keeps_its_place(before: Plaza, now: Plaza, group: Size) -> Bool {
  was = before.groups.get(group) else return true
  carried = now.groups.get(group) else return false
  (start, square) = (was.speaker.square, carried.speaker.square)
  column = start.column + carried.area.north_west.column - was.area.north_west.column
  row = start.row + carried.area.north_west.row - was.area.north_west.row
  if before.extent.has(start) {
    square.column == max(0, min(column, before.extent.columns - 1))
      and square.row == max(0, min(row, before.extent.rows - 1))
  }
}

// Nothing new is to be saved, undone or redone.
spec fn App.has_history_of(self, earlier: App) -> Bool {
  @plaza == earlier.plaza and identical(@past, earlier.past) and identical(@future, earlier.future)
}

pub fn App.new(plaza: Plaza) -> App {
  require plaza.fault() is none

  cursor = Square { column: plaza.extent.columns / 2, row: plaza.extent.rows / 2 }
  App { plaza, survey: Survey.of(plaza), cursor }
}

pub fn App.selected(self) -> Item? {
  match @hand {
    :carrying(item) | :naming(item) => item
    :stretching(group, _) => :area(group)
    :empty | :searching | :suggestion => @chosen else @survey.plaza.item_at(@cursor)
  }
}

fn App.choose(edit self, item: Item) {
  @chosen = item
  @cursor = @survey.plaza.footprint(item).north_west
}

// Goes to the next item, or with -1 to the one before.
pub fn App.select_next(edit self, direction: Int) {
  items = @plaza.items()
  if items.is_empty() { return }

  next = if @selected() is some(item) and items.find(item) is some(current) {
    current + direction
  } else {
    min(direction, 0)
  }

  @choose(items[next.floor_mod(items.size)])
}

// Moves the cursor, with whatever is in hand.
pub fn App.step(edit self, heading: Heading) {
  next = @survey.plaza.extent.neighbor(@cursor, heading) else return
  var draft = copy @survey.plaza
  match @hand {
    :empty => @chosen = none
    :naming(_) | :searching | :suggestion => return
    :carrying(item) => {
      if not draft.slide(item, heading) { return }

      // This goes by the drawing as it was picked up, since an edge may have held the speaker back.
      if item is :area(group) {
        edit carried = draft.groups[group]
        carried.speaker.square = @plaza.speaker_square_for(group, carried.area)
      }

      @survey = Survey.of(draft)
    }
    :stretching(group, anchor) => {
      draft.groups[group].area = Area.between(anchor, next)
      @survey = Survey.of(draft)
    }
  }

  @cursor = next
}

pub fn App.pick_up(edit self, item: Item) {
  require @hand is :empty

  @hand = :carrying(item)
  @chosen = item
}

pub fn App.resize(edit self, group: Size) {
  area = @plaza.groups[group].area
  @hand = :stretching(group, area.north_west)
  @chosen = :area(group)
  @cursor = area.south_east
}

// Begins an area at the cursor, with its speaker in that corner.
pub fn App.add_group(edit self) {
  var draft = copy @plaza
  draft.groups.push(Group {
    area: Area.just(@cursor),
    speaker: Speaker { square: @cursor, heading: :south_east },
  })

  if not @allows(draft) { return }

  @hand = :stretching(@plaza.groups.size, @cursor)
  @chosen = none
  @survey = Survey.of(draft)
}

pub fn App.add_window(edit self) {
  require @hand is :empty

  var draft = copy @plaza
  draft.windows.push(Window { square: @cursor })
  @change_to(draft)
}

pub fn App.remove(edit self, item: Item) {
  require @hand is :empty

  var draft = copy @plaza
  draft.remove(item)
  @chosen = none
  @change_to(draft)
}

pub fn App.put_down(edit self) {
  // A suggestion is kept as a whole, and one undo takes it all back.
  claim if old @hand is :suggestion {
    @hand is :empty
      and @plaza == (old @survey).plaza
      and (@plaza == old @plaza or (@past.last() is some(version) and version.value == old @plaza))
  }

  if not @allows(@survey.plaza) { return }

  first_new_group = @plaza.groups.size
  @finish_change(@survey)

  // The next thing that a new group needs is a place for its speaker.
  if first_new_group < @plaza.groups.size {
    @choose(:speaker(first_new_group))
    @pick_up(:speaker(first_new_group))
    @notice = "Now carry the speaker to its place, and turn it toward the dancers."
  }
}

pub fn App.put_back(edit self) {
  claim @has_history_of(old self)

  @hand = :empty
  @survey = Survey.of(@plaza)
  if @chosen is some(item) { @choose(item) }
}

pub fn App.turn(edit self, group: Size, eighths_clockwise: Int) {
  var draft = copy @survey.plaza
  edit speaker = draft.groups[group].speaker
  speaker.heading = speaker.heading.turned(eighths_clockwise)
  @change_to(draft)
}

pub fn App.toggle_fixed(edit self, group: Size) {
  var draft = copy @survey.plaza
  edit speaker = draft.groups[group].speaker
  speaker.is_fixed = not speaker.is_fixed
  @change_to(draft)
}

pub fn App.adjust(edit self, decibels: Int) {
  var draft = copy @survey.plaza
  if draft.adjust(@selected(), decibels) {
    @change_to(draft)
  } else {
    @notice = "That's as far as it goes."
  }
}

// Moves the nearest edge of the map out, or with -1 in. The cursor goes to that edge.
pub fn App.move_edge(edit self, strips: Int) {
  require @hand is :empty

  side = @plaza.extent.nearest_side(@cursor)
  draft = @plaza.with_strip(side, strips) else {
    @notice = "The {side.title} edge can't go any farther."
    return
  }

  @cursor = draft.extent.edge_square(@cursor, side)
  @chosen = none
  @change_to(draft)
}

pub fn App.start_search(edit self) {
  require @hand is :empty

  claim @has_history_of(old self)

  match arrange.obstacle(@survey) {
    none => @hand = :searching
    some(:no_groups) => @notice = "There are no groups to arrange."
    some(:already_works) => @notice = "This plan already works."
    some(:too_close) => @notice = "Not arranged: groups are too close."
  }
}

pub fn App.stop_search(edit self) {
  claim @has_history_of(old self)

  if @hand is :searching { @hand = :empty }
}

// The answer to a search that was stopped is ignored.
pub fn App.finish_search(edit self, answer: Answer) {
  claim @has_history_of(old self)
  claim if old @hand is :searching and answer.drawn == @plaza and answer.suggested is some(found) {
    @hand is :suggestion and @survey.plaza == found
  }

  if @hand is not :searching or answer.drawn != @plaza { return }

  suggested = answer.suggested else {
    @hand = :empty
    @notice = "No arrangement found. Try more room between the areas, or from the windows."
    return
  }

  @hand = :suggestion
  @survey = Survey.of(suggested)
  @chosen = none
}

pub fn App.toggle_sound(edit self) {
  @shows_sound = not @shows_sound
  if @shows_sound and @survey.music_level(@cursor.center()) is none {
    @notice = "Sound levels will show once there are groups that can all hear."
  }
}

pub fn App.start_naming(edit self, item: Item) {
  @hand = :naming(item)
  @typed_name = @plaza.name_of(item)
}

pub fn App.finish_naming(edit self, item: Item) {
  name = Name.of(unicode.trim(@typed_name)) else {
    @notice = "A name can't have tabs or other control characters."
    return
  }

  var draft = copy @plaza
  draft.name_of(item) = name
  if @allows(draft) { @finish_change(Survey.of(draft)) }
}

// A change to something that's in hand isn't finished until it's put down.
fn App.change_to(edit self, take draft: Plaza) {
  proved require if @hand is :carrying(:area(group)) { keeps_its_place(@plaza, draft, group) }

  match @hand {
    :empty => if @allows(draft) { @finish_change(Survey.of(draft)) }
    :carrying(_) | :stretching(_, _) | :naming(_) => @survey = Survey.of(draft)
    :searching | :suggestion => {}
  }
}

fn App.finish_change(edit self, take survey: Survey) {
  proved require survey.plaza.fault() is none

  // The drawing that's replaced can be had back.
  claim @plaza == (old survey).plaza
  claim @plaza == old @plaza or (@past.last() is some(version) and version.value == old @plaza)

  @hand = :empty
  @survey = survey
  if @survey.plaza == @plaza { return }

  @past.push(Frozen.of(replace(edit @plaza, @survey.plaza)))
  @future.clear()
}

pub fn App.undo(edit self) {
  require @hand is :empty

  claim if (old @past).last() is some(version) { @plaza == version.value }

  earlier = @past.pop() else return @notice.add("There's nothing to undo.")
  @future.push(Frozen.of(@plaza))
  @go_back_to(earlier.value)
}

pub fn App.redo(edit self) {
  require @hand is :empty

  later = @future.pop() else return @notice.add("There's nothing to redo.")
  @past.push(Frozen.of(@plaza))
  @go_back_to(later.value)
}

fn App.go_back_to(edit self, version: Plaza) {
  proved require version.fault() is none and @hand is :empty

  @plaza = version
  @survey = Survey.of(version)
  @cursor = version.extent.nearest(@cursor)
  @chosen = none
}

// If it doesn't, the notice says why.
fn App.allows(edit self, draft: Plaza) -> Bool {
  fault = draft.fault() else return true
  @notice = "No room: {fault.words()}."
  false
}
