// Names the groups that can't all hear their songs, whatever their dials are.
import ./dials { Dancers, Puzzle, Spot, all_hear, hears }
import ./sound { Step }

// No dials let all these groups hear, even if every other speaker is off.
pub spec fn cannot_share(puzzle: Puzzle, groups: [Size]) -> Bool {
  every dials: List<Step> { not all_hear(puzzle, groups, dials) }
}

// Without `group`, the rest of these groups could hear.
spec fn is_needed(puzzle: Puzzle, groups: [Size], group: Size) -> Bool {
  not cannot_share(puzzle, groups.filter(other => other != group))
}

// These groups can't share the plaza, and none of them is a bystander.
pub spec fn is_clash(puzzle: Puzzle, groups: [Size]) -> Bool {
  (every group in groups { group < puzzle.groups.size })
    and cannot_share(puzzle, groups)
    and every group in groups { is_needed(puzzle, groups, group) }
}

pub spec fn is_named(clashes: [List<Size>], group: Size) -> Bool {
  any clash in clashes { clash.has(group) }
}

// No group is in two of these clashes.
pub spec fn are_apart(clashes: [List<Size>]) -> Bool {
  every first, one in clashes {
    every second, other in clashes {
      first == second or every group in one { not other.has(group) }
    }
  }
}

// At these dials, each of the groups hears unless it's in a clash.
pub spec fn others_hear(
  puzzle: Puzzle,
  playing: [Size],
  clashes: [List<Size>],
  dials: [Step],
) -> Bool {
  dials.size == puzzle.groups.size
    and every group in playing { is_named(clashes, group) or hears(puzzle, group, dials) }
}

proof fn fewer_is_easier(puzzle: Puzzle, fewer: [Size], more: [Size]) {
  require every group in more { group < puzzle.groups.size }
  require every group in fewer { more.has(group) }

  claim every dials: List<Step> {
    if all_hear(puzzle, more, dials) { all_hear(puzzle, fewer, dials) }
  }

  claim if cannot_share(puzzle, fewer) { cannot_share(puzzle, more) }
}

// Leaves out each group in turn, unless the rest could then hear.
fn without_bystanders(puzzle: Puzzle, playing: [Size]) -> List<Size> {
  require playing.all(group => group < puzzle.groups.size)
  proved require cannot_share(puzzle, playing)

  claim terminates
  claim is_clash(puzzle, result)
  claim not result.is_empty() and every group in result { playing.has(group) }

  var suspects = copy playing
  for at, group in playing {
    invariant cannot_share(puzzle, suspects)
    invariant every suspect in suspects { playing.has(suspect) }
    invariant every suspect in suspects {
      if playing[..at].has(suspect) { is_needed(puzzle, suspects, suspect) }
    }

    rest = suspects.filter(other => other != group)
    if puzzle.quietest(rest) is none {
      prove every suspect in rest {
        if is_needed(puzzle, suspects, suspect) { is_needed(puzzle, rest, suspect) }
      } by {
        fewer_is_easier(
          puzzle,
          rest.filter(other => other != suspect),
          suspects.filter(other => other != suspect),
        )
      }

      suspects = rest
    }
  }

  prove if suspects.is_empty() {
    all_hear(puzzle, suspects, List.filled(puzzle.groups.size, 0))
  }

  suspects
}

// Returns clashes that have no group in common, until the groups that are left can all hear. So a
// quarrel at one end of the plaza doesn't hide another at the far end.
pub fn find(puzzle: Puzzle, playing: [Size]) -> List<List<Size>> {
  require playing.all(group => group < puzzle.groups.size)

  claim terminates
  claim result.is_empty() == not cannot_share(puzzle, playing)
  claim every clash in result { is_clash(puzzle, clash) and not clash.is_empty() }
  claim are_apart(result)
  claim any dials: List<Step> { others_hear(puzzle, playing, result, dials) }

  var clashes = List<List<Size>>(), left = copy playing
  while puzzle.quietest(left) is none {
    decreases left.size
    invariant if clashes.is_empty() { left == playing } else { cannot_share(puzzle, playing) }
    invariant every group in playing { is_named(clashes, group) or left.has(group) }
    invariant every clash in clashes {
      every group in clash { not left.has(group) }
    }

    invariant are_apart(clashes)

    clash = without_bystanders(puzzle, left)
    prove left.find(clash[0]) is some(at) and clash.has(left[at])
    left = left.filter(group => not clash.has(group))
    clashes.push(clash)
  }

  prove puzzle.quietest(left) is some(dials) and others_hear(puzzle, playing, clashes, dials)
  clashes
}

// The most that `shortfall` looks for, in tenths of a decibel.
pub const max_shortfall = 300

// How much lower all these groups' margins would have to be for them to hear, or none if
// `max_shortfall` wouldn't do. It tells the organizer whether a move is getting her closer.
pub fn shortfall(puzzle: Puzzle, clash: [Size]) -> Int? {
  if not could_share(puzzle, clash, max_shortfall) { return none }

  var too_little = 0, enough = max_shortfall
  while enough - too_little > 1 {
    middle = (too_little + enough) / 2
    if could_share(puzzle, clash, middle) { enough = middle } else { too_little = middle }
  }

  enough
}

// Whether these groups could hear, alone on the plaza, with margins that are lower by `relief`.
fn could_share(puzzle: Puzzle, clash: [Size], relief: Int) -> Bool {
  groups = clash.map(group => Dancers {
    margin: puzzle.groups[group].margin - relief,
    spots: puzzle.groups[group].spots.map(spot => Spot {
      levels: clash.map(speaker => spot.levels[speaker]),
    }),
  })

  eased = Puzzle { street_noise: puzzle.street_noise, groups, windows: [] }
  eased.quietest(eased.everyone()) is not none
}
