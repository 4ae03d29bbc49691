// Measures a plaza, finds its verdict, and keeps the figures that explain it.
import ./clashes { Relief, are_apart, are_groups }
import ./dials { Dancers, Neighbor, Puzzle, Spot, hears, other_songs }
import ./grid { Area, Point }
import ./plaza { Plaza }
import ./rules { are_too_close, full_level, has_no_plan, is_danced_on, is_quietest_plan, middle }
import ./sound { Step, energy, energy_at, is_level_of, level_at, level_of, tenths_per_decibel }
import ./spacing { Intrusion }
import ./verdict { all_songs, is_disturbed, music_at, works }

part proofs/survey

// Where a group's song is least far above the rest, and by how many tenths of a decibel.
pub data WorstSpot { point: Point, lead: Int }

// A window that's over its limit, and the groups that are enough to put it there.
pub data Complaint { window: Size, groups: List<Size> }

pub data Clash { groups: List<Size>, shortfall: Int? }

// The quietest dials at which every group hears, and what's heard with them. The plan is accepted
// if there are no complaints.
pub data Setting {
  dials: List<Step>,
  worst_spots: List<WorstSpot>,
  window_levels: List<Int>,
  complaints: List<Complaint>,
}

pub type Finding = setting(Setting) | clashes(List<Clash>) | too_close(List<Intrusion>)

// Only `Survey.of` can make one and nothing can change it, so a finding is never out of date.
pub type Survey { pub readonly plaza: Plaza, pub readonly finding: Finding }
  // **Dials are judged just when no groups are too close.** Otherwise every instance is listed.
  claim (@finding is :too_close(_)) == are_too_close(@plaza)
  claim if @finding is :too_close(found) { spacing.are_the_intrusions(@plaza, found) }
  // **The verdict is right for the drawing.**
  claim if @finding is :setting(setting) and setting.complaints.is_empty() {
    is_quietest_plan(@plaza, setting.dials)
  } else {
    are_too_close(@plaza) or has_no_plan(@plaza)
  }
  // **The groups that are named really clash,** by as much as is shown, and the others can all
  // hear.
  claim if @finding is :clashes(found) { are_the_clashes(@plaza, found) }
  // **The windows that are named really are disturbed,** even at the quietest dials that let
  // everyone hear, and the others aren't.
  claim if @finding is :setting(setting) {
    rules.is_quietest_heard(@plaza, setting.dials)
      and are_the_complaints(@plaza, setting.dials, setting.complaints)
  }
  // **The figures are right,** and rounded to the safe side.
  claim if @finding is :setting(setting) { are_the_figures(@plaza, setting) }

spec fn are_the_figures(plaza: Plaza, setting: Setting) -> Bool {
  setting.worst_spots.size == setting.dials.size == plaza.groups.size
    and (every group, worst in setting.worst_spots {
      is_worst_spot(plaza, setting.dials, group, worst)
    })
    and setting.window_levels.size == plaza.windows.size
    and every index, window in plaza.windows {
      is_level_of(
        setting.window_levels[index],
        rules.music(plaza, setting.dials, middle(window.square)),
      )
    }
}

// The song leads by this much all over the area, and by less than a tenth more at this point. That
// is never under its margin.
spec fn is_worst_spot(plaza: Plaza, steps: [Step], group: Int, worst: WorstSpot) -> Bool {
  is_danced_on(plaza.groups[group].area, worst.point)
    and rules.leads_everywhere(plaza, steps, group, worst.lead)
    and not rules.leads_by(plaza, steps, group, worst.point, worst.lead + 1)
    and worst.lead >= 10 * plaza.groups[group].margin
}

spec fn are_the_complaints(plaza: Plaza, steps: [Step], complaints: [Complaint]) -> Bool {
  (every complaint in complaints { is_fair(plaza, steps, complaint) })
    and every index, window in plaza.windows {
      rules.is_in_peace(plaza, steps, window)
        or any complaint in complaints { complaint.window == index }
    }
}

spec fn is_fair(plaza: Plaza, steps: [Step], complaint: Complaint) -> Bool {
  plaza.windows.get(complaint.window) is some(window)
    and rules.is_always_disturbed(plaza, window)
    and rules.are_fewest(plaza, steps, window, complaint.groups)
}

spec fn are_the_clashes(plaza: Plaza, found: [Clash]) -> Bool {
  named = found.map(clash => clash.groups)
  not found.is_empty()
    and (every clash in found {
      rules.is_clash(plaza, clash.groups)
        and rules.is_shortfall(plaza, clash.groups, clash.shortfall)
    })
    and are_apart(named)
    and any dials: List<Step> { rules.the_rest_hear(plaza, named, dials) }
}

pub fn Survey.of(take plaza: Plaza) -> Survey {
  claim terminates
  claim result.plaza == plaza

  intrusions = spacing.intrusions(plaza)
  if not intrusions.is_empty() { return Survey { plaza, finding: :too_close(intrusions) } }

  puzzle = puzzle_for(plaza)
  proof same_plans(plaza, puzzle)
  finding: Finding = match verdict.decide(puzzle) {
    :accepted(dials) => :setting(measure(plaza, puzzle, dials, []))
    :too_loud(dials, windows) => :setting(measure(plaza, puzzle, dials, windows))
    :drowned_out(found) => :clashes(measure_clashes(proof_only(plaza), puzzle, found))
  }

  Survey { plaza, finding }
}

// The dials that a survey would accept if no groups were too close. It's quicker than a survey,
// since it doesn't look for who is in conflict.
pub fn working_dials(plaza: Plaza) -> List<Step>? {
  claim terminates
  claim if result is some(dials) { is_quietest_plan(plaza, dials) } else { has_no_plan(plaza) }

  puzzle = puzzle_for(plaza)
  proof same_plans(plaza, puzzle)
  verdict.working_dials(puzzle)
}

pub fn Survey.setting(self) -> read Setting? {
  if @finding is :setting(setting) { setting } else { none }
}

pub fn Survey.accepted(self) -> read Setting? {
  claim if result is some(setting) {
    not are_too_close(@plaza)
      and is_quietest_plan(@plaza, setting.dials)
      and @finding == :setting(setting)
  } else {
    are_too_close(@plaza) or has_no_plan(@plaza)
  }

  setting = try @setting()
  if setting.complaints.is_empty() { setting } else { none }
}

// The group is named in a clash, or as too close to another.
pub fn Survey.is_in_conflict(self, group: Size) -> Bool {
  match @finding {
    :setting(_) => false
    :clashes(found) => found.any(clash => clash.groups.has(group))
    :too_close(found) => found.any(one => one.group == group or one.neighbor == group)
  }
}

pub fn Survey.is_disturbed(self, window: Size) -> Bool {
  @finding is :setting(setting) and setting.complaints.any(complaint => complaint.window == window)
}

// The level of all the music together at this point, if there's a setting with any music in it.
pub fn Survey.music_level(self, point: Point) -> Int? {
  setting = try @setting()
  if setting.dials.is_empty() {
    none
  } else {
    level_of(music_at(spot_at(@plaza, point), setting.dials))
  }
}

// Dancers are taken to stand at every meter of their area, including its edges and corners.
pub fn dancing_points(area: Area) -> List<Point> {
  claim every point: Point { result.has(point) == is_danced_on(area, point) }

  (first, last) = area.corners()
  var points = List<Point>()
  for south in first.south..=last.south {
    for east in first.east..=last.east {
      invariant every point: Point {
        points.has(point)
          == (is_danced_on(area, point)
            and (point.south < south or (point.south == south and point.east < east)))
      }

      points.push(Point { east, south })
    }
  }

  points
}

spec fn is_spot_at(spot: Spot, plaza: Plaza, point: Point) -> Bool {
  spot.levels.size == plaza.groups.size and every index, group in plaza.groups {
    spot.levels[index] == full_level(group.speaker, point)
  }
}

// The puzzle has every spot, margin, window and limit that's drawn, and no others.
spec fn is_puzzle_of(puzzle: Puzzle, plaza: Plaza) -> Bool {
  puzzle.street_noise == 10 * plaza.street_noise
    and puzzle.groups.size == plaza.groups.size
    and (every index, group in plaza.groups {
      puzzle.groups[index].margin == 10 * group.margin
        and are_spots_at(puzzle.groups[index].spots, plaza, dancing_points(group.area))
    })
    and puzzle.windows.size == plaza.windows.size
    and every index, window in plaza.windows {
      puzzle.windows[index].limit == 10 * window.limit
        and is_spot_at(puzzle.windows[index].spot, plaza, middle(window.square))
    }
}

spec fn are_spots_at(spots: [Spot], plaza: Plaza, points: [Point]) -> Bool {
  spots.size == points.size and every at, point in points { is_spot_at(spots[at], plaza, point) }
}

fn spot_at(plaza: Plaza, point: Point) -> Spot {
  claim is_spot_at(result, plaza, point)

  Spot { levels: plaza.groups.map(group => dials.Level(group.speaker.level_at(point))) }
}

fn puzzle_for(plaza: Plaza) -> Puzzle {
  claim is_puzzle_of(result, plaza)

  Puzzle {
    street_noise: plaza.street_noise * tenths_per_decibel,
    groups: plaza.groups.map(group => Dancers {
      margin: group.margin * tenths_per_decibel,
      spots: dancing_points(group.area).map(point => spot_at(plaza, point)),
    }),
    windows: plaza.windows.map(window => Neighbor {
      limit: window.limit * tenths_per_decibel,
      spot: spot_at(plaza, window.square.center()),
    }),
  }
}

fn measure_clashes(plaza: ProofOnly<Plaza>, puzzle: Puzzle, found: [List<Size>]) -> List<Clash> {
  proved require is_puzzle_of(puzzle, plaza) and not found.is_empty() and are_apart(found)
  proved require every groups in found { clashes.is_clash(puzzle, groups) }
  proved require any steps: List<Step> { verdict.the_rest_hear(puzzle, found, steps) }

  claim are_the_clashes(plaza, result)

  in_order = found.sorted()
  proof order_is_ignored(plaza, puzzle, found, in_order)
  measured = in_order.map(groups => Clash { groups, shortfall: clashes.shortfall(puzzle, groups) })
  prove measured.map(clash => clash.groups) == in_order
  prove every clash in measured {
    rules.is_clash(plaza, clash.groups) and rules.is_shortfall(plaza, clash.groups, clash.shortfall)
  } by {
    same_clash(plaza, puzzle, clash)
  }

  measured
}

fn measure(plaza: Plaza, puzzle: Puzzle, steps: [Step], disturbed: [Size]) -> Setting {
  proved require is_puzzle_of(puzzle, plaza) and verdict.everyone_hears(puzzle, steps)
  proved require verdict.are_the_disturbed(puzzle, steps, disturbed)

  claim result.dials == steps and result.complaints.size == disturbed.size
  claim are_the_complaints(plaza, steps, result.complaints) and are_the_figures(plaza, result)

  complaints = disturbed.map(window => Complaint {
    window,
    groups: verdict.loudest_groups(puzzle.windows[window], steps),
  })

  proof same_windows(plaza, puzzle, steps)
  prove every complaint in complaints { is_fair(plaza, steps, complaint) } by {
    same_complaint(plaza, puzzle, steps, complaint)
  }

  prove every at, window in disturbed { complaints[at].window == window }

  prove every index, window in plaza.windows {
    all_songs(puzzle.windows[index].spot, steps) == rules.music(plaza, steps, middle(window.square))
  } by {
    same_sounds(plaza, middle(window.square), puzzle.windows[index].spot, steps)
  }

  Setting {
    dials: steps,
    worst_spots: puzzle.everyone().map(group => worst_spot(plaza, puzzle, group, steps)),
    window_levels: puzzle.windows.map(window => level_of(music_at(window.spot, steps))),
    complaints,
  }
}

fn worst_spot(plaza: Plaza, puzzle: Puzzle, group: Size, steps: [Step]) -> WorstSpot {
  proved require is_puzzle_of(puzzle, plaza) and group < steps.size == plaza.groups.size
  proved require hears(puzzle, group, steps)

  claim is_worst_spot(plaza, steps, group, result)

  leads = puzzle.groups[group].spots.map(
    spot => level_at(spot.levels[group], steps[group])
      - level_of(spot.din(group, steps, puzzle.street_noise))
  )
  worst = leads.find_min_by(lead => lead) else panic("an area has at least one square")
  points = dancing_points(plaza.groups[group].area)
  proof same_hearing(plaza, puzzle, steps)
  prove every point in points { is_danced_on(plaza.groups[group].area, point) }

  prove every at, point in points { is_lead(plaza, steps, group, point, leads[at]) } by {
    lead_from_levels(plaza, steps, group, point, puzzle.groups[group].spots[at], leads[at])
  }

  prove every point in points { rules.leads_by(plaza, steps, group, point, leads[worst]) }

  WorstSpot { point: points[worst], lead: leads[worst] }
}
