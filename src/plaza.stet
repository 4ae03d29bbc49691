// What the organizer draws: the groups' areas, their speakers and the windows. The numbers here are
// the ones that she sets, in whole decibels.
import json { Json }
import ./grid { Area, Extent, Heading, Point, Side, Square }
import ./sound { tenths_per_decibel }

// Each group is a letter on the map.
const letters = "ABCDEFGHIJKLMNOPQRSTUVWXYZ"

// Names are printed, and a file may come from anyone.
pub type Name = Text
  where it.chars.all(char => not char.is_unsafe_to_print()), "can't have control characters"

pub type Margin = Int where 1 <= it <= 20
pub type Loudness = Int where 30 <= it <= 80

// A speaker's level 1 m ahead, at the top of its dial.
pub type Power = Int where 70 <= it <= 110

// A fixed speaker is tied to a socket, so a suggestion may turn it but not move it.
pub data Speaker { square: Square, heading: Heading, power: Power = 100, is_fixed: Bool = false }

pub data Group { name: Name = "", area: Area, speaker: Speaker, margin: Margin = 6 }
pub data Window { name: Name = "", square: Square, limit: Loudness = 55 }

pub data Plaza {
  extent: Extent = Extent { columns: 22, rows: 19 },
  street_noise: Loudness = 50,
  groups: List<Group> = [],
  windows: List<Window> = [],
}

pub Plaza is Json { is_saved = true }

// Something on the map, by the position of its group or window.
pub type Item = area(Size) | speaker(Size) | window(Size)

// Why a drawing couldn't be laid out on real ground.
pub type Fault = too_many_groups | off_the_map(Item) | overlap(Item, Item)

pub fn letter(group: Size) -> Str { letters[group..group + 1] }

// Its level at a point, in tenths of a decibel, at the top of its dial.
pub fn Speaker.level_at(self, point: Point) -> Int {
  @power * tenths_per_decibel - sound.loss(@square.center(), @heading, point)
}

// The group that an area or a speaker belongs to.
pub fn Item.group(self) -> Size? {
  match self {
    :area(group) | :speaker(group) => group
    :window(_) => none
  }
}

pub fn Item.words(self) -> Text {
  match self {
    :area(group) => "group {letter(group)}'s area"
    :speaker(group) => "speaker {letter(group)}"
    :window(index) => "window {index + 1}"
  }
}

pub fn Fault.words(self) -> Text {
  match self {
    :too_many_groups => "there are only {letters.size} letters for groups"
    :off_the_map(item) => "{item.words()} would be off the map"
    :overlap(one, other) => "{one.words()} would be on top of {other.words()}"
  }
}

pub fn Plaza.items(self) -> List<Item> {
  var items = List<Item>()
  for group in 0..@groups.size { items.append([:area(group), :speaker(group)]) }
  for index in 0..@windows.size { items.push(:window(index)) }
  items
}

pub fn Plaza.footprint(self, item: Item) -> Area {
  square = match item {
    :area(group) => return @groups[group].area
    :speaker(group) => @groups[group].speaker.square
    :window(index) => @windows[index].square
  }

  Area.just(square)
}

// A speaker may stand in an area, and then it's the speaker that's found.
pub fn Plaza.item_at(self, square: Square) -> Item? {
  if @groups.find_where(group => group.speaker.square == square) is some(group) {
    return :speaker(group)
  }

  if @windows.find_where(window => window.square == square) is some(index) { return :window(index) }
  :area(try @groups.find_where(group => group.area.has(square)))
}

// Nothing may share a square, except a speaker with an area.
pub fn Plaza.fault(self) -> Fault? {
  if @groups.size > letters.size { return :too_many_groups }

  var on_ground = Map<Square, Item>(), standing = Map<Square, Item>()
  for item in @items() {
    footprint = @footprint(item)
    if not @extent.has(footprint.south_east) { return :off_the_map(item) }

    for square in footprint.squares() {
      if item is not :speaker(_) {
        if on_ground.get(square) is some(other) { return :overlap(item, other) }
        on_ground[square] = item
      }

      if item is not :area(_) {
        if standing.get(square) is some(other) { return :overlap(item, other) }
        standing[square] = item
      }
    }
  }

  none
}

// Moves just this item by one square, and returns false if it's at the edge of the map.
pub fn Plaza.slide(edit self, item: Item, heading: Heading) -> Bool {
  footprint = @footprint(item)
  north_west = @extent.neighbor(footprint.north_west, heading) else return false
  south_east = @extent.neighbor(footprint.south_east, heading) else return false
  match item {
    :area(group) => @groups[group].area = Area { north_west, south_east }
    :speaker(group) => @groups[group].speaker.square = north_west
    :window(index) => @windows[index].square = north_west
  }

  true
}

// Where a group's speaker stands if its area is carried to `moved`: at the same place beside it, or
// on the nearest square of the map.
pub fn Plaza.speaker_square_for(self, group: Size, moved: Area) -> Square {
  (from, square) = (@groups[group].area.north_west, @groups[group].speaker.square)
  Square {
    column: (square.column + moved.north_west.column - from.column).clamp(0, @extent.columns - 1),
    row: (square.row + moved.north_west.row - from.row).clamp(0, @extent.rows - 1),
  }
}

pub fn Plaza.with_speaker(self, group: Size, speaker: Speaker) -> Plaza {
  require group < @groups.size

  claim result == Plaza { ..self, groups: result.groups } and result.groups.size == @groups.size
  claim every index, was in @groups {
    result.groups[index] == if index == group { Group { ..was, speaker } } else { was }
  }

  var changed = copy self
  changed.groups[group].speaker = speaker
  changed
}

// A group's area and speaker go together.
pub fn Plaza.remove(edit self, item: Item) {
  match item {
    :area(group) | :speaker(group) => _ = @groups.remove(group)
    :window(index) => _ = @windows.remove(index)
  }
}

// Changes an item's number, or with no item the street noise. Returns false at the end of its
// range.
pub fn Plaza.adjust(edit self, item: Item?, decibels: Int) -> Bool {
  match item {
    none => @street_noise = Loudness.of(@street_noise + decibels) else return false
    some(:area(group)) =>
      @groups[group].margin = Margin.of(@groups[group].margin + decibels) else return false
    some(:speaker(group)) => {
      edit speaker = @groups[group].speaker
      speaker.power = Power.of(speaker.power + decibels) else return false
    }
    some(:window(index)) =>
      @windows[index].limit = Loudness.of(@windows[index].limit + decibels) else return false
  }

  true
}

// A speaker goes by its group's name.
pub fn Plaza.name_of(self, item: Item) -> edit Name {
  match item {
    :area(group) | :speaker(group) => @groups[group].name
    :window(index) => @windows[index].name
  }
}

// The plaza with a strip of squares added on one side, or with -1 taken away. It's none if that
// would cut something off, or if a map can't be that size.
pub fn Plaza.with_strip(take self, side: Heading, strips: Int) -> Plaza? {
  @extent = Extent {
    columns: try Side.of(@extent.columns + strips * side.eastward.abs()),
    rows: try Side.of(@extent.rows + strips * side.southward.abs()),
  }

  // Squares are counted from the north and the west.
  (columns, rows) =
    (if side is :west { strips } else { 0 }, if side is :north { strips } else { 0 })
  for edit group in @groups {
    group.speaker.square = try group.speaker.square.shifted(columns, rows)
    group.area = Area {
      north_west: try group.area.north_west.shifted(columns, rows),
      south_east: try group.area.south_east.shifted(columns, rows),
    }
  }

  for edit window in @windows { window.square = try window.square.shifted(columns, rows) }
  if @fault() is none { self } else { none }
}
