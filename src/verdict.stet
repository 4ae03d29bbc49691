// Accepts a plan with its quietest dials, or says who is in conflict.
import ./clashes { are_apart, are_groups, is_clash, is_named }
import ./dials { Neighbor, Puzzle, Spot, all_hear, hears, is_no_louder }
import ./sound { Step, energy, energy_at }

pub type Verdict =
  | accepted(List<Step>)
  // The quietest dials at which every group hears, and the windows that even those disturb.
  | too_loud(List<Step>, List<Size>)
  // Sets of groups that can't hear at any dials, whatever the windows would put up with.
  | drowned_out(List<List<Size>>)

pub spec fn all_songs(spot: Spot, dials: [Step]) -> Int {
  range_list(0, dials.size).sum(speaker => energy_at(spot.levels[speaker], dials[speaker]))
}

pub spec fn is_disturbed(window: Neighbor, dials: [Step]) -> Bool {
  all_songs(window.spot, dials) > energy(window.limit)
}

pub spec fn everyone_hears(puzzle: Puzzle, dials: [Step]) -> Bool {
  dials.size == puzzle.groups.size and every group in 0..dials.size { hears(puzzle, group, dials) }
}

pub spec fn the_rest_hear(puzzle: Puzzle, found: [List<Size>], dials: [Step]) -> Bool {
  dials.size == puzzle.groups.size
    and every group in 0..dials.size { is_named(found, group) or hears(puzzle, group, dials) }
}

pub spec fn works(puzzle: Puzzle, dials: [Step]) -> Bool {
  everyone_hears(puzzle, dials)
    and every window in puzzle.windows { not is_disturbed(window, dials) }
}

// Any dials at which every group hears disturb this window.
pub spec fn is_always_disturbed(puzzle: Puzzle, window: Neighbor) -> Bool {
  window.spot.levels.size == puzzle.groups.size and every dials: List<Step> {
    if everyone_hears(puzzle, dials) { is_disturbed(window, dials) }
  }
}

// These are just the windows that `dials` disturb, and no other dials would help them.
pub spec fn are_the_disturbed(puzzle: Puzzle, dials: [Step], windows: [Size]) -> Bool {
  (every index in windows {
    index < puzzle.windows.size and is_always_disturbed(puzzle, puzzle.windows[index])
  }) and every index, window in puzzle.windows { windows.has(index) == is_disturbed(window, dials) }
}

// The energy that reaches this spot from all the speakers together.
pub fn music_at(spot: Spot, dials: [Step]) -> Int {
  require dials.size == spot.levels.size

  claim result == all_songs(spot, dials)

  var total = 0
  for speaker in 0..dials.size { total += energy_at(spot.levels[speaker], dials[speaker]) }

  total
}

fn disturbed_windows(windows: [Neighbor], dials: [Step]) -> List<Size> {
  require windows.all(window => window.spot.levels.size == dials.size)

  claim every index in result { index < windows.size and is_disturbed(windows[index], dials) }
  claim every index, window in windows {
    if is_disturbed(window, dials) { result.has(index) }
  }

  var disturbed = List<Size>()
  for index, window in windows {
    if music_at(window.spot, dials) > energy(window.limit) { disturbed.push(index) }
  }

  disturbed
}

proof fn louder_still_disturbs(window: Neighbor, dials: [Step], other: [Step]) {
  require window.spot.levels.size == dials.size and is_no_louder(dials, other)

  claim if is_disturbed(window, dials) { is_disturbed(window, other) }

  prove every speaker, level in window.spot.levels {
    energy_at(level, dials[speaker]) <= energy_at(level, other[speaker])
  }
}

// If the quietest dials at which everyone hears disturb a window, so do all the others.
proof fn no_other_dials_help(puzzle: Puzzle, dials: [Step]) {
  require dials.size == puzzle.groups.size and every other: List<Step> {
    if everyone_hears(puzzle, other) { is_no_louder(dials, other) }
  }

  claim every window in puzzle.windows {
    if is_disturbed(window, dials) { is_always_disturbed(puzzle, window) }
  }

  prove every window in puzzle.windows {
    every other: List<Step> {
      if is_disturbed(window, dials) and everyone_hears(puzzle, other) {
        is_disturbed(window, other)
      }
    }
  } by {
    louder_still_disturbs(window, dials, other)
  }
}

pub fn decide(puzzle: Puzzle) -> Verdict {
  claim terminates

  // **Margins and limits.** An accepted plan meets every margin and every limit.
  claim if result is :accepted(dials) { works(puzzle, dials) }

  // **Quietest.** If any dials work, the plan is accepted, and none of its dials is higher.
  claim every other: List<Step> {
    if works(puzzle, other) { result is :accepted(dials) and is_no_louder(dials, other) }
  }

  // Even if a window is disturbed, no dial is higher than the groups need.
  claim if result is :accepted(dials) | :too_loud(dials, _) {
    every other: List<Step> {
      if everyone_hears(puzzle, other) { is_no_louder(dials, other) }
    }
  }

  // **No window is blamed for nothing.** Any dials that let everyone hear disturb each one that's
  // named, and the others are content at the quietest such dials.
  claim if result is :too_loud(dials, windows) {
    everyone_hears(puzzle, dials)
      and not windows.is_empty()
      and are_the_disturbed(puzzle, dials, windows)
  }

  // **No group is blamed for nothing.**
  claim if result is :drowned_out(found) {
    not found.is_empty()
      and every groups in found { is_clash(puzzle, groups) and not groups.is_empty() }
  }

  // **No clash is hidden.** No group is in two clashes, and those that are in none can all hear.
  claim if result is :drowned_out(found) {
    are_apart(found) and any dials: List<Step> { the_rest_hear(puzzle, found, dials) }
  }

  everyone = puzzle.everyone()
  prove every other: List<Step> {
    everyone_hears(puzzle, other) == all_hear(puzzle, everyone, other)
  }

  dials = puzzle.quietest(everyone) else return :drowned_out(clashes.find(puzzle, everyone))
  proof no_other_dials_help(puzzle, dials)
  windows = disturbed_windows(puzzle.windows, dials)
  if windows.is_empty() { :accepted(dials) } else { :too_loud(dials, windows) }
}

// The dials that `decide` would accept, if any.
pub fn working_dials(puzzle: Puzzle) -> List<Step>? {
  claim terminates
  claim if result is some(dials) { works(puzzle, dials) }
  claim every other: List<Step> {
    if works(puzzle, other) { result is some(dials) and is_no_louder(dials, other) }
  }

  dials = try puzzle.quietest(puzzle.everyone())
  proof no_other_dials_help(puzzle, dials)
  if disturbed_windows(puzzle.windows, dials).is_empty() { dials } else { none }
}

// One group's music at a spot.
pub spec fn song_at(spot: Spot, dials: [Step], group: Size) -> Int {
  if group < dials.size == spot.levels.size {
    energy_at(spot.levels[group], dials[group])
  } else {
    0
  }
}

// These are different groups, and their music alone is over the window's limit.
pub spec fn are_enough(window: Neighbor, dials: [Step], groups: [Size]) -> Bool {
  are_groups(groups, dials.size)
    and groups.sum(group => song_at(window.spot, dials, group)) > energy(window.limit)
}

pub spec fn are_fewest(window: Neighbor, dials: [Step], groups: [Size]) -> Bool {
  are_enough(window, dials, groups) and every other: List<Size> {
    if are_enough(window, dials, other) { groups.size <= other.size }
  }
}

spec fn is_ranked(spot: Spot, dials: [Step], groups: [Size]) -> Bool {
  every later in 0..groups.size {
    every earlier in 0..later {
      song_at(spot, dials, groups[earlier]) >= song_at(spot, dials, groups[later])
    }
  }
}

// No choice of up to `count` groups is louder than the first `count` in a ranking.
proof fn first_are_loudest(spot: Spot, dials: [Step], ranked: [Size], chosen: [Size], count: Int) {
  require chosen.size <= count <= ranked.size and chosen.all_distinct(group => group)
  require every group in chosen { ranked.has(group) }
  require is_ranked(spot, dials, ranked)

  claim chosen.sum(group => song_at(spot, dials, group))
    <= ranked[..count].sum(group => song_at(spot, dials, group))

  decreases count

  if not chosen.is_empty() {
    // The loudest is matched with itself if it's chosen, and otherwise with any that is.
    matched = chosen.find(ranked[0]) else 0
    first_are_loudest(spot, dials, ranked[1..], chosen.without(matched), count - 1)
  }
}

// The fewest groups whose music is over this window's limit by itself, the loudest first.
pub fn loudest_groups(window: Neighbor, dials: [Step]) -> List<Size> {
  require window.spot.levels.size == dials.size
  proved require is_disturbed(window, dials)

  claim never panics
  claim are_fewest(window, dials, result)

  energies = List.filled_by(dials.size, group => energy_at(window.spot.levels[group], dials[group]))
  everyone = List.filled_by(dials.size, group => Size(group))
  prove every group in 0..dials.size { everyone[group] == group and everyone.has(group) }
  by_loudness = everyone.sorted_by(group => -energies[group])
  prove is_ranked(window.spot, dials, by_loudness)

  var total = 0
  for count, group in by_loudness {
    invariant total == by_loudness[..count].sum(each => song_at(window.spot, dials, each))
    invariant total <= energy(window.limit)

    prove every other: List<Size> {
      if are_enough(window, dials, other) { count < other.size }
    } by {
      if other.size <= count {
        first_are_loudest(window.spot, dials, by_loudness, other, count)
      }
    }

    total += energies[group]
    if total > energy(window.limit) { return copy by_loudness[..count + 1] }
  }

  panic("this is only asked about a window that's disturbed")
}
