// Why `could_share` may leave out the speakers of the groups that aren't in a clash.
part of clashes

proof fn more_relief_is_easier(puzzle: Puzzle, groups: [Size], less: Relief, more: Relief) {
  require can_be_eased(puzzle, groups) and less <= more

  claim if would_share(puzzle, groups, less) { would_share(puzzle, groups, more) }

  prove every dials: List<Step> {
    if would_hear(puzzle, groups, less, dials) { would_hear(puzzle, groups, more, dials) }
  }
}

proof fn relief_only_helps(puzzle: Puzzle, groups: [Size]) {
  require can_be_eased(puzzle, groups) and cannot_share(puzzle, groups)

  claim not would_share(puzzle, groups, 0)

  claim every less: Relief {
    every more: Relief {
      if less <= more and would_share(puzzle, groups, less) { would_share(puzzle, groups, more) }
    }
  } by {
    more_relief_is_easier(puzzle, groups, less, more)
  }
}

// `few` has the levels of just these groups' speakers.
spec fn is_excerpt(few: Spot, whole: Spot, groups: [Size]) -> Bool {
  few.levels.size == groups.size
    and every at, group in groups { whole.levels.get(group) == few.levels[at] }
}

// `eased` is the puzzle with just these groups in it, and with lower margins.
spec fn is_eased(eased: Puzzle, puzzle: Puzzle, groups: [Size], relief: Relief) -> Bool {
  can_be_eased(puzzle, groups)
    and eased.street_noise == puzzle.street_noise
    and eased.groups.size == groups.size
    and every at, group in groups {
      eased.groups[at].margin == puzzle.groups[group].margin - relief
        and eased.groups[at].spots.size == puzzle.groups[group].spots.size
        and every index, spot in puzzle.groups[group].spots {
          is_excerpt(eased.groups[at].spots[index], spot, groups)
        }
    }
}

// `few` has the dials of just these groups' speakers.
spec fn are_dials_of(few: [Step], dials: [Step], groups: [Size]) -> Bool {
  few.size == groups.size and every at, group in groups { dials.get(group) == few[at] }
}

spec fn others_are_off(dials: [Step], groups: [Size]) -> Bool {
  every speaker, step in dials { groups.has(speaker) or step == 0 }
}

spec fn if_chosen(amounts: [Int], groups: [Size], group: Int) -> Int {
  if 0 <= group < amounts.size and any chosen in groups { chosen == group } {
    amounts[group]
  } else {
    0
  }
}

// A sum over some groups is a sum over all of them, in which the others count for nothing.
proof fn sum_of_chosen(amounts: [Int], groups: [Size]) {
  require are_groups(groups, amounts.size)

  claim range_list(0, groups.size).sum(at => amounts[groups[at]])
    == range_list(0, amounts.size).sum(group => if_chosen(amounts, groups, group))

  if groups.last() is some(last) {
    rest = groups[..groups.size - 1]
    sum_of_chosen(amounts, rest)
    sum_differs_at(
      range_list(0, amounts.size),
      last,
      group => if_chosen(amounts, groups, group),
      group => if_chosen(amounts, rest, group),
    )
  }
}

spec fn rival(spot: Spot, dials: [Step], group: Int, speaker: Int) -> Int {
  if speaker != group and 0 <= speaker < dials.size == spot.levels.size {
    energy_at(spot.levels[speaker], dials[speaker])
  } else {
    0
  }
}

proof fn fewer_songs(
  excerpt: Spot,
  whole: Spot,
  groups: [Size],
  at: Size,
  few: [Step],
  dials: [Step],
) {
  require are_groups(groups, dials.size) and at < groups.size and whole.levels.size == dials.size
  require is_excerpt(excerpt, whole, groups) and are_dials_of(few, dials, groups)

  claim other_songs(excerpt, at, few) <= other_songs(whole, groups[at], dials)
  claim if others_are_off(dials, groups) {
    other_songs(excerpt, at, few) == other_songs(whole, groups[at], dials)
  }

  rivals = range_list(0, dials.size).map(speaker => rival(whole, dials, groups[at], speaker))
  sum_of_chosen(rivals, groups)
  prove other_songs(excerpt, at, few)
    == range_list(0, groups.size).sum(other => rivals[groups[other]])
}

proof fn hear_the_same(
  eased: Puzzle,
  puzzle: Puzzle,
  groups: [Size],
  relief: Relief,
  few: [Step],
  dials: [Step],
) {
  require is_eased(eased, puzzle, groups, relief)
  require dials.size == puzzle.groups.size and are_dials_of(few, dials, groups)

  claim if would_hear(puzzle, groups, relief, dials) {
    every at in 0..groups.size { hears(eased, at, few) }
  }

  claim if others_are_off(dials, groups) and every at in 0..groups.size { hears(eased, at, few) } {
    would_hear(puzzle, groups, relief, dials)
  }

  prove every at, group in groups {
    every index, spot in puzzle.groups[group].spots {
      other_songs(eased.groups[at].spots[index], at, few) <= other_songs(spot, group, dials)
        and if others_are_off(dials, groups) {
          other_songs(eased.groups[at].spots[index], at, few) == other_songs(spot, group, dials)
        }
    }
  } by {
    fewer_songs(eased.groups[at].spots[index], spot, groups, at, few, dials)
  }
}

proof fn alone_is_enough(
  eased: Puzzle,
  puzzle: Puzzle,
  groups: [Size],
  relief: Relief,
  few: [Step],
) {
  require is_eased(eased, puzzle, groups, relief) and few.size == groups.size
  require every at in 0..groups.size { hears(eased, at, few) }

  claim would_share(puzzle, groups, relief)

  dials = range_list(0, puzzle.groups.size)
    .map(speaker => if groups.find(speaker) is some(at) { few[at] } else { Step(0) })
  hear_the_same(eased, puzzle, groups, relief, few, dials)
}

proof fn eased_is_the_same(
  eased: Puzzle,
  everyone: [Size],
  puzzle: Puzzle,
  groups: [Size],
  relief: Relief,
) {
  require is_eased(eased, puzzle, groups, relief)
  require everyone.size == groups.size and every at in 0..groups.size { everyone[at] == at }

  claim would_share(puzzle, groups, relief) == not cannot_share(eased, everyone)

  prove every few: List<Step> {
    if all_hear(eased, everyone, few) { would_share(puzzle, groups, relief) }
  } by {
    alone_is_enough(eased, puzzle, groups, relief, few)
  }

  prove every dials: List<Step> {
    if would_hear(puzzle, groups, relief, dials) { not cannot_share(eased, everyone) }
  } by {
    few = groups.map(group => dials[group])
    hear_the_same(eased, puzzle, groups, relief, few, dials)
  }
}
