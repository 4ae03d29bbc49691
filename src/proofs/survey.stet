// Why what's true of a plaza's puzzle is true of the drawing.
part of survey

proof fn same_sounds(plaza: Plaza, point: Point, spot: Spot, steps: [Step]) {
  require is_spot_at(spot, plaza, point) and steps.size == plaza.groups.size

  claim all_songs(spot, steps) == rules.music(plaza, steps, point)
  claim every group in 0..steps.size {
    energy(10 * plaza.street_noise) + other_songs(spot, group, steps)
      == rules.din(plaza, steps, group, point)
  }
}

proof fn same_hearing(plaza: Plaza, puzzle: Puzzle, steps: [Step], group: Size) {
  require is_puzzle_of(puzzle, plaza) and group < steps.size == plaza.groups.size

  claim hears(puzzle, group, steps) == rules.group_hears(plaza, steps, group)

  points = dancing_points(plaza.groups[group].area)
  spots = puzzle.groups[group].spots
  prove every at, point in points {
    rules.hears_at(plaza, steps, group, point)
      == (energy_at(spots[at].levels[group] - puzzle.groups[group].margin, steps[group])
        >= energy(puzzle.street_noise) + other_songs(spots[at], group, steps))
  } by {
    same_sounds(plaza, point, spots[at], steps)
  }

  prove every point in points { is_danced_on(plaza.groups[group].area, point) } by {
    prove points.has(point)
  }
}

proof fn same_working(plaza: Plaza, puzzle: Puzzle, steps: [Step]) {
  require is_puzzle_of(puzzle, plaza)

  claim works(puzzle, steps) == rules.plan_works(plaza, steps)

  if steps.size == plaza.groups.size {
    prove every group in 0..steps.size {
      hears(puzzle, group, steps) == rules.group_hears(plaza, steps, group)
    } by {
      same_hearing(plaza, puzzle, steps, group)
    }

    prove every index, window in plaza.windows {
      is_disturbed(puzzle.windows[index], steps) != rules.is_in_peace(plaza, steps, window)
    } by {
      same_sounds(plaza, middle(window.square), puzzle.windows[index].spot, steps)
    }
  }
}

proof fn same_plans(plaza: Plaza, puzzle: Puzzle) {
  require is_puzzle_of(puzzle, plaza)

  claim every steps: List<Step> { works(puzzle, steps) == rules.plan_works(plaza, steps) } by {
    same_working(plaza, puzzle, steps)
  }
}
