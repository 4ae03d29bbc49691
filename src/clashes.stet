// Names the groups that can't all hear their songs, whatever their dials are.
import ./dials { Dancers, Puzzle, Spot, all_hear, hears, other_songs }
import ./sound { Step, energy, energy_at }

part proofs/clashes

// No dials let all these groups hear, even if every other speaker is off.
pub spec fn cannot_share(puzzle: Puzzle, groups: [Size]) -> Bool {
  every dials: List<Step> { not all_hear(puzzle, groups, dials) }
}

// Without `group`, the rest of these groups could hear.
spec fn is_needed(puzzle: Puzzle, groups: [Size], group: Size) -> Bool {
  not cannot_share(puzzle, groups.filter(other => other != group))
}

// Each of these is one of `count` groups, and none is listed twice.
pub spec fn are_groups(groups: [Size], count: Int) -> Bool {
  (every group in groups { group < count }) and groups.all_distinct(group => group)
}

// These groups can't share the plaza, and none of them is a bystander.
pub spec fn is_clash(puzzle: Puzzle, groups: [Size]) -> Bool {
  are_groups(groups, puzzle.groups.size)
    and cannot_share(puzzle, groups)
    and every group in groups { is_needed(puzzle, groups, group) }
}

pub spec fn is_named(clashes: [List<Size>], group: Size) -> Bool {
  any clash in clashes { clash.has(group) }
}

// No group is in two of these clashes.
pub spec fn are_apart(clashes: [List<Size>]) -> Bool {
  every first, one in clashes {
    every second, other in clashes {
      first == second or every group in one { not other.has(group) }
    }
  }
}

// At these dials, each of the groups hears unless it's in a clash.
pub spec fn others_hear(
  puzzle: Puzzle,
  playing: [Size],
  clashes: [List<Size>],
  dials: [Step],
) -> Bool {
  dials.size == puzzle.groups.size
    and every group in playing { is_named(clashes, group) or hears(puzzle, group, dials) }
}

proof fn fewer_is_easier(puzzle: Puzzle, fewer: [Size], more: [Size]) {
  require every group in more { group < puzzle.groups.size }
  require every group in fewer { more.has(group) }

  claim every dials: List<Step> {
    if all_hear(puzzle, more, dials) { all_hear(puzzle, fewer, dials) }
  }

  claim if cannot_share(puzzle, fewer) { cannot_share(puzzle, more) }
}

// Leaves out each group in turn, unless the rest could then hear.
fn without_bystanders(puzzle: Puzzle, playing: [Size]) -> List<Size> {
  require playing.all(group => group < puzzle.groups.size)
  proved require are_groups(playing, puzzle.groups.size) and cannot_share(puzzle, playing)

  claim terminates
  claim is_clash(puzzle, result)
  claim not result.is_empty() and every group in result { playing.has(group) }

  var suspects = copy playing
  for at, group in playing {
    invariant are_groups(suspects, puzzle.groups.size) and cannot_share(puzzle, suspects)
    invariant every suspect in suspects { playing.has(suspect) }
    invariant every suspect in suspects {
      if playing[..at].has(suspect) { is_needed(puzzle, suspects, suspect) }
    }

    rest = suspects.filter(other => other != group)
    if puzzle.quietest(rest) is none {
      prove every suspect in rest {
        if is_needed(puzzle, suspects, suspect) { is_needed(puzzle, rest, suspect) }
      } by {
        fewer_is_easier(
          puzzle,
          rest.filter(other => other != suspect),
          suspects.filter(other => other != suspect),
        )
      }

      suspects = rest
    }
  }

  prove if suspects.is_empty() {
    all_hear(puzzle, suspects, List.filled(puzzle.groups.size, 0))
  }

  suspects
}

// Returns clashes that have no group in common, until the groups that are left can all hear. So a
// quarrel at one end of the plaza doesn't hide another at the far end.
pub fn find(puzzle: Puzzle, playing: [Size]) -> List<List<Size>> {
  require playing.all(group => group < puzzle.groups.size)
  proved require are_groups(playing, puzzle.groups.size)

  claim terminates
  claim result.is_empty() == not cannot_share(puzzle, playing)
  claim every clash in result { is_clash(puzzle, clash) and not clash.is_empty() }
  claim are_apart(result)
  claim any dials: List<Step> { others_hear(puzzle, playing, result, dials) }

  var clashes = List<List<Size>>(), left = copy playing
  while puzzle.quietest(left) is none {
    decreases left.size
    invariant if clashes.is_empty() { left == playing } else { cannot_share(puzzle, playing) }
    invariant every group in playing { is_named(clashes, group) or left.has(group) }
    invariant every clash in clashes {
      every group in clash { not left.has(group) }
    }

    clash = without_bystanders(puzzle, left)
    prove left.find(clash[0]) is some(at) and clash.has(left[at])
    left = left.filter(group => not clash.has(group))
    clashes.push(clash)
  }

  clashes
}

// The most that `shortfall` looks for, in tenths of a decibel.
pub const max_shortfall = 300

// How much a margin is lowered by.
pub type Relief = Int where 0 <= it <= max_shortfall

// These are groups of the puzzle, and their margins haven't been lowered below 0 already.
pub spec fn can_be_eased(puzzle: Puzzle, groups: [Size]) -> Bool {
  are_groups(groups, puzzle.groups.size) and every dancers in puzzle.groups { dancers.margin >= 0 }
}

// At these dials, all these groups would hear if their margins were lower by `relief`.
pub spec fn would_hear(puzzle: Puzzle, groups: [Size], relief: Relief, dials: [Step]) -> Bool {
  dials.size == puzzle.groups.size and every group in groups {
    every spot in puzzle.groups[group].spots {
      energy_at(spot.levels[group] - puzzle.groups[group].margin + relief, dials[group])
        >= energy(puzzle.street_noise) + other_songs(spot, group, dials)
    }
  }
}

pub spec fn would_share(puzzle: Puzzle, groups: [Size], relief: Relief) -> Bool {
  any dials: List<Step> { would_hear(puzzle, groups, relief, dials) }
}

// A relief is enough for these groups just when it's at least `gap`. If that's none, none is.
pub spec fn is_shortfall(puzzle: Puzzle, groups: [Size], gap: Int?) -> Bool {
  (if gap is some(tenths) { 0 < tenths <= max_shortfall }) and every relief: Relief {
    would_share(puzzle, groups, relief) == (gap is some(least) and least <= relief)
  }
}

// How much lower all these groups' margins would have to be for them to hear, or none if
// `max_shortfall` wouldn't do. It tells the organizer whether a move is getting her closer.
pub fn shortfall(puzzle: Puzzle, clash: [Size]) -> Int? {
  proved require can_be_eased(puzzle, clash) and cannot_share(puzzle, clash)

  claim terminates
  claim is_shortfall(puzzle, clash, result)

  proof relief_only_helps(puzzle, clash)
  if not could_share(puzzle, clash, max_shortfall) { return none }

  var too_little = 0, enough = max_shortfall
  while enough - too_little > 1 {
    invariant 0 <= too_little < enough <= max_shortfall
    invariant not would_share(puzzle, clash, too_little) and would_share(puzzle, clash, enough)

    middle = (too_little + enough) / 2
    if could_share(puzzle, clash, middle) { enough = middle } else { too_little = middle }
  }

  enough
}

// Whether these groups could hear, alone on the plaza, with margins that are lower by `relief`.
fn could_share(puzzle: Puzzle, clash: [Size], relief: Relief) -> Bool {
  proved require can_be_eased(puzzle, clash)

  claim terminates
  claim result == would_share(puzzle, clash, relief)

  groups = clash.map(group => Dancers {
    margin: puzzle.groups[group].margin - relief,
    spots: puzzle.groups[group].spots.map(spot => Spot {
      levels: clash.map(speaker => spot.levels[speaker]),
    }),
  })

  eased = Puzzle { street_noise: puzzle.street_noise, groups, windows: [] }
  everyone = eased.everyone()
  proof eased_is_the_same(eased, everyone, puzzle, clash, relief)
  eased.quietest(everyone) is not none
}
