import random
import ./example { at }

fn fault_after(change: fn(edit Plaza)) -> Fault? {
  var changed = example.plaza()
  change(edit changed)
  changed.fault()
}

expect example.plaza().fault() is none and Plaza {}.fault() is none

test "a speaker may stand in an area, but not on a speaker or a window" {
  expect fault_after(plaza => plaza.groups[0].speaker.square = at(15, 5)) is none
  expect fault_after(plaza => plaza.groups[0].speaker.square = plaza.groups[1].speaker.square)
    == :overlap(:speaker(1), :speaker(0))
  expect fault_after(plaza => plaza.groups[0].speaker.square = plaza.windows[1].square)
    == :overlap(:window(1), :speaker(0))
}

test "areas may touch but not overlap, and a window can't be in one" {
  expect fault_after(plaza => plaza.groups[0].area.south_east = at(13, 7)) is none
  expect fault_after(plaza => plaza.groups[0].area.south_east = at(14, 4))
    == :overlap(:area(1), :area(0))
  expect fault_after(plaza => plaza.windows[0].square = at(6, 7)) == :overlap(:window(0), :area(0))
}

test "everything has to be on the map, and each group needs a letter" {
  expect fault_after(plaza => plaza.extent.columns = 21) == :off_the_map(:window(2))
  expect fault_after(plaza => plaza.groups[2].area.south_east = at(12, 19))
    == :off_the_map(:area(2))
  expect fault_after(plaza => plaza.groups = List.filled(27, plaza.groups[0])) == :too_many_groups
}

test "a speaker is found before the area that it stands in" {
  var plaza = example.plaza()
  plaza.groups[0].speaker.square = at(15, 5)
  expect plaza.item_at(at(15, 5)) == :speaker(0) and plaza.item_at(at(14, 4)) == :area(1)
  expect plaza.item_at(at(16, 0)) == :window(1) and plaza.item_at(at(0, 0)) is none
}

test "a drawing is refused just when something is off the map or shares a square that it mayn't" (
  seed: u64,
) {
  var rng = random.new(seed)
  var plaza = Plaza { extent: Extent { columns: 5 + rng.below(2), rows: 5 + rng.below(2) } }
  for _ in 0..rng.below(4) {
    corner = at(rng.below(5), rng.below(5))
    plaza.groups.push(Group {
      area: Area.between(corner, at(corner.column + rng.below(2), corner.row + rng.below(2))),
      speaker: Speaker { square: at(rng.below(6), rng.below(6)), heading: :north },
    })
  }

  for _ in 0..rng.below(3) {
    plaza.windows.push(Window { square: at(rng.below(6), rng.below(6)) })
  }

  is_allowed = Area.between(at(0, 0), at(5, 5)).squares().all(square => {
    areas = plaza.groups.count(group => group.area.has(square))
    speakers = plaza.groups.count(group => group.speaker.square == square)
    windows = plaza.windows.count(window => window.square == square)
    room = if square.column < plaza.extent.columns and square.row < plaza.extent.rows {
      1
    } else {
      0
    }

    areas + windows <= room and speakers + windows <= room
  })

  expect (plaza.fault() is none) == is_allowed
}
