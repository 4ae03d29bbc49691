// Why what's true of a plaza's puzzle is true of the drawing.
part of survey

proof fn same_sounds(plaza: Plaza, point: Point, spot: Spot, steps: [Step]) {
  require is_spot_at(spot, plaza, point) and steps.size == plaza.groups.size

  claim all_songs(spot, steps) == rules.music(plaza, steps, point)
  claim every group in 0..steps.size {
    energy(10 * plaza.street_noise) + other_songs(spot, group, steps)
      == rules.din(plaza, steps, group, point)
  }
}

proof fn same_leads(plaza: Plaza, puzzle: Puzzle, steps: [Step], group: Size, lead: dials.Margin) {
  require is_puzzle_of(puzzle, plaza) and group < steps.size == plaza.groups.size

  claim rules.leads_everywhere(plaza, steps, group, lead)
    == every spot in puzzle.groups[group].spots {
      energy_at(spot.levels[group] - lead, steps[group])
        >= energy(puzzle.street_noise) + other_songs(spot, group, steps)
    }

  points = dancing_points(plaza.groups[group].area)
  spots = puzzle.groups[group].spots
  prove every at, point in points {
    rules.leads_by(plaza, steps, group, point, lead)
      == (energy_at(spots[at].levels[group] - lead, steps[group])
        >= energy(puzzle.street_noise) + other_songs(spots[at], group, steps))
  } by {
    same_sounds(plaza, point, spots[at], steps)
  }
}

proof fn same_hearing(plaza: Plaza, puzzle: Puzzle, steps: [Step]) {
  require is_puzzle_of(puzzle, plaza) and steps.size == plaza.groups.size

  claim every group in 0..steps.size {
    hears(puzzle, group, steps) == rules.group_hears(plaza, steps, group)
  } by {
    same_leads(plaza, puzzle, steps, group, puzzle.groups[group].margin)
  }
}

proof fn same_windows(plaza: Plaza, puzzle: Puzzle, steps: [Step]) {
  require is_puzzle_of(puzzle, plaza) and steps.size == plaza.groups.size

  claim every index, window in plaza.windows {
    is_disturbed(puzzle.windows[index], steps) != rules.is_in_peace(plaza, steps, window)
  } by {
    same_sounds(plaza, middle(window.square), puzzle.windows[index].spot, steps)
  }
}

proof fn same_working(plaza: Plaza, puzzle: Puzzle, steps: [Step]) {
  require is_puzzle_of(puzzle, plaza)

  claim verdict.everyone_hears(puzzle, steps) == rules.everyone_hears(plaza, steps)
  claim works(puzzle, steps) == rules.plan_works(plaza, steps)

  if steps.size == plaza.groups.size {
    same_hearing(plaza, puzzle, steps)
    same_windows(plaza, puzzle, steps)
  }
}

proof fn same_plans(plaza: Plaza, puzzle: Puzzle) {
  require is_puzzle_of(puzzle, plaza)

  claim every steps: List<Step> {
    verdict.everyone_hears(puzzle, steps) == rules.everyone_hears(plaza, steps)
      and works(puzzle, steps) == rules.plan_works(plaza, steps)
  } by {
    same_working(plaza, puzzle, steps)
  }
}

proof fn same_complaint(plaza: Plaza, puzzle: Puzzle, steps: [Step], complaint: Complaint) {
  require is_puzzle_of(puzzle, plaza) and steps.size == plaza.groups.size
  require complaint.window < plaza.windows.size
  require verdict.is_always_disturbed(puzzle, puzzle.windows[complaint.window])
  require verdict.are_fewest(puzzle.windows[complaint.window], steps, complaint.groups)

  claim is_fair(plaza, steps, complaint)

  (window, neighbor) = (plaza.windows[complaint.window], puzzle.windows[complaint.window])
  prove every other: List<Step> {
    if rules.everyone_hears(plaza, other) { not rules.is_in_peace(plaza, other, window) }
  } by {
    same_working(plaza, puzzle, other)
    same_windows(plaza, puzzle, other)
  }

  prove every groups: List<Size> {
    verdict.are_enough(neighbor, steps, groups) == rules.are_enough(plaza, steps, window, groups)
  }
}

proof fn same_relief(plaza: Plaza, puzzle: Puzzle, groups: [Size], relief: Relief, steps: [Step]) {
  require is_puzzle_of(puzzle, plaza) and every group in groups { group < plaza.groups.size }

  claim clashes.would_hear(puzzle, groups, relief, steps)
    == rules.would_hear(plaza, groups, relief, steps)

  if steps.size == plaza.groups.size {
    prove every group in groups {
      rules.leads_everywhere(plaza, steps, group, 10 * plaza.groups[group].margin - relief)
        == every spot in puzzle.groups[group].spots {
          energy_at(spot.levels[group] - puzzle.groups[group].margin + relief, steps[group])
            >= energy(puzzle.street_noise) + other_songs(spot, group, steps)
        }
    } by {
      same_leads(plaza, puzzle, steps, group, 10 * plaza.groups[group].margin - relief)
    }
  }
}

proof fn same_sharing(plaza: Plaza, puzzle: Puzzle, groups: [Size], relief: Relief) {
  require is_puzzle_of(puzzle, plaza) and every group in groups { group < plaza.groups.size }

  claim clashes.would_share(puzzle, groups, relief) == rules.would_share(plaza, groups, relief)
  claim if relief == 0 {
    clashes.cannot_share(puzzle, groups) != rules.would_share(plaza, groups, 0)
  }

  prove every steps: List<Step> {
    clashes.would_hear(puzzle, groups, relief, steps)
      == rules.would_hear(plaza, groups, relief, steps)
  } by {
    same_relief(plaza, puzzle, groups, relief, steps)
  }
}

proof fn same_clash(plaza: Plaza, puzzle: Puzzle, clash: Clash) {
  require is_puzzle_of(puzzle, plaza) and clashes.is_clash(puzzle, clash.groups)
  require clashes.is_shortfall(puzzle, clash.groups, clash.shortfall)

  claim rules.is_clash(plaza, clash.groups)
  claim rules.is_shortfall(plaza, clash.groups, clash.shortfall)

  prove every group in clash.groups {
    rules.would_share(plaza, clash.groups.filter(other => other != group), 0)
  } by {
    same_sharing(plaza, puzzle, clash.groups.filter(other => other != group), 0)
  }
}

proof fn order_is_ignored(
  plaza: Plaza,
  puzzle: Puzzle,
  found: [List<Size>],
  in_order: [List<Size>],
) {
  require is_puzzle_of(puzzle, plaza) and is_permutation(in_order, found) and are_apart(found)
  require any steps: List<Step> { verdict.the_rest_hear(puzzle, found, steps) }

  claim are_apart(in_order)
  claim any steps: List<Step> { rules.the_rest_hear(plaza, in_order, steps) }

  prove every steps: List<Step> {
    if verdict.the_rest_hear(puzzle, found, steps) { rules.the_rest_hear(plaza, in_order, steps) }
  } by {
    same_hearing(plaza, puzzle, steps)
  }
}

// The song leads by any amount up to `lead` at this point, and by no more.
spec fn is_lead(plaza: Plaza, steps: [Step], group: Int, point: Point, lead: Int) -> Bool {
  10 * plaza.groups[group].margin <= lead <= sound.max_level
    and not rules.leads_by(plaza, steps, group, point, lead + 1)
    and every less: Int {
      if 0 <= less <= sound.max_level and less <= lead {
        rules.leads_by(plaza, steps, group, point, less)
      }
    }
}

proof fn lead_from_levels(
  plaza: Plaza,
  steps: [Step],
  group: Size,
  point: Point,
  spot: Spot,
  lead: Int,
) {
  require is_spot_at(spot, plaza, point) and group < steps.size == plaza.groups.size
  require rules.leads_by(plaza, steps, group, point, 10 * plaza.groups[group].margin)
  require is_level_of(
    level_at(spot.levels[group], steps[group]) - lead,
    energy(10 * plaza.street_noise) + other_songs(spot, group, steps),
  )

  claim is_lead(plaza, steps, group, point, lead)

  same_sounds(plaza, point, spot, steps)
  prove other_songs(spot, group, steps) >= 0
  prove energy(10 * plaza.street_noise) > 0
  prove steps[group] > 0
}
