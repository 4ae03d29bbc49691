import ./example { at }
import ./grid { Extent }
import ./plaza { Group, Speaker, Window }
import ./testing/drawn_plazas { solved_example, speaker_in_row }
import ./testing/plaza_model {
  model_dials, model_fine_lead, model_intrusions, model_lead, model_lead_at, model_level,
  model_points, place_of,
}
import ./testing/random_plazas { crowded_plaza, plaza_with_close_speakers, roomy_plaza }

test "one group and one window, worked out by hand" {
  // The speaker is at (1, 1) and the far corners are 9 m east and 1 m to the side, which loses
  // 19.2 dB. Step 8 gives 76 dB at 1 m, so 56.8 dB there. The window is 20 m ahead.
  survey = Survey.of(Plaza {
    groups: [
      Group {
        area: Area.between(at(2, 0), at(4, 0)),
        speaker: Speaker { square: at(0, 0), heading: :east },
      },
    ],
    windows: [Window { square: at(10, 0) }],
  })

  expect survey.accepted() == Setting {
    dials: [8],
    worst_spots: [WorstSpot { point: Point { east: 10, south: 0 }, lead: 68 }],
    window_levels: [500],
    complaints: [],
  }
}

test "areas that touch are too close, even at a corner" {
  second = each(at(4, 3), at(4, 4))
  survey = checked_survey(Plaza {
    groups: [
      Group {
        area: Area.just(at(3, 3)),
        speaker: Speaker { square: at(2, 2), heading: :south_east },
        margin: 1,
      },
      Group {
        area: Area.just(second),
        speaker: Speaker { square: at(5, 5), heading: :north_west },
        margin: 1,
      },
    ],
  })

  expect survey.finding == :too_close([Intrusion { intruder: :area, group: 0, neighbor: 1 }])
}

test "one clear square between a speaker and another group's area is enough" {
  setting = checked_survey(speaker_in_row(11)).accepted() else panic("it was refused")
  expect setting.dials == [1, 2] and setting.worst_spots.map(worst => worst.lead) == [36, 16]
}

test "speakers may stand next to each other" {
  var plaza = solved_example()
  plaza.groups[0].speaker.square = at(12, 5)
  expect checked_survey(plaza).finding is not :too_close(_)
}

test "the example doesn't work as it's drawn, and does with its speakers back to back" {
  expect Survey.of(example.plaza()).finding is :clashes(_)
  expect Survey.of(solved_example()).accepted() is some(setting) and setting.dials == [10, 10, 10]
}

test "opposite corners of the largest map can be measured, at any power" {
  speaker = Speaker { square: at(0, 0), heading: :north_west, power: each(70, 110) }
  survey = checked_survey(Plaza {
    extent: Extent { columns: 100, rows: 100 },
    street_noise: each(30, 80),
    groups: [Group { area: Area.just(at(99, 99)), speaker, margin: 20 }],
  })

  expect survey.finding is :clashes([clash]) and clash.groups == [0]
}

// Each level is rounded by up to 0.05 dB, so a lead by 0.1 dB. A figure that's shown is then
// rounded to the safe side, by up to 0.1 dB more.
const rounding = 0.1

fn everyone_in(plaza: Plaza) -> List<Size> { List.filled_by(plaza.groups.size, group => group) }

fn check_groups(plaza: Plaza, setting: Setting) {
  least = model_dials(plaza, everyone_in(plaza), rounding) else panic("the model has no dials")
  most = model_dials(plaza, everyone_in(plaza), -rounding)
  for index, group in plaza.groups {
    expect least[index] <= setting.dials[index]
    if most is some(steps) { expect setting.dials[index] <= steps[index] }

    worst = setting.worst_spots[index]
    shown = F64(worst.lead) / 10.0
    expect worst.lead >= 10 * group.margin
    expect -0.1 <= model_lead(plaza, index, setting.dials) - shown <= 0.2
    expect model_points(group.area).has(worst.point)
    expect -0.1 <= model_lead_at(plaza, index, setting.dials, place_of(worst.point)) - shown <= 0.2

    var lower = copy setting.dials
    lower[index] -= 1
    expect model_lead(plaza, index, lower) < F64(group.margin) + rounding
  }
}

fn check_windows(plaza: Plaza, setting: Setting) {
  for index, window in plaza.windows {
    shown = setting.window_levels[index]
    level = model_level(plaza, everyone_in(plaza), window.square, setting.dials)
    expect -0.05 <= F64(shown) / 10.0 - level <= 0.15
    expect (shown > 10 * window.limit)
      == setting.complaints.any(complaint => complaint.window == index)
  }

  for complaint in setting.complaints {
    window = plaza.windows[complaint.window]
    limit = F64(window.limit)
    expect model_level(plaza, complaint.groups, window.square, setting.dials) > limit - 0.05
    for members in 0..1 << plaza.groups.size {
      others = everyone_in(plaza).filter(group => ((members >> group) & 1) == 1)
      if others.size < complaint.groups.size {
        expect model_level(plaza, others, window.square, setting.dials) <= limit + 0.05
      }
    }
  }
}

fn check_clashes(plaza: Plaza, found: [Clash]) {
  expect not found.is_empty()
  for clash in found {
    expect model_dials(plaza, clash.groups, -rounding) is none
    for group in clash.groups {
      expect model_dials(plaza, clash.groups.filter(other => other != group), rounding) is not none
      expect found.count(other => other.groups.has(group)) == 1
    }

    too_little = if clash.shortfall is some(tenths) { F64(tenths - 1) / 10.0 } else { 30.0 }
    expect model_dials(plaza, clash.groups, too_little - rounding) is none
    if clash.shortfall is some(tenths) {
      expect model_dials(plaza, clash.groups, F64(tenths) / 10.0 + rounding) is not none
    }
  }

  rest = everyone_in(plaza).filter(group => not found.any(clash => clash.groups.has(group)))
  expect model_dials(plaza, rest, rounding) is not none
}

fn checked_survey(plaza: Plaza) -> Survey {
  survey = Survey.of(plaza)
  expect intrusions_of(survey) == model_intrusions(plaza)
  match survey.finding {
    :too_close(found) => expect not found.is_empty()
    :clashes(found) => check_clashes(plaza, found)
    :setting(setting) => {
      check_groups(plaza, setting)
      check_windows(plaza, setting)
    }
  }

  survey
}

fn complaints_of(survey: Survey) -> List<Complaint> {
  if survey.finding is :setting(setting) { setting.complaints } else { [] }
}

fn clashes_of(survey: Survey) -> List<Clash> {
  if survey.finding is :clashes(found) { found } else { [] }
}

fn intrusions_of(survey: Survey) -> List<Intrusion> {
  if survey.finding is :too_close(found) { found } else { [] }
}

test "the figures agree with the unrounded model" {
  surveys = List.filled_by(300, seed => checked_survey(roomy_plaza(u64(seed))))
  expect surveys.count(survey => survey.accepted() is not none) >= 30
  expect surveys.count(survey => not complaints_of(survey).is_empty()) >= 30
  expect surveys
      .flat_map(survey => complaints_of(survey))
      .count(complaint => complaint.groups.size > 1)
    >= 5
}

fn has_areas_that_touch(plaza: Plaza) -> Bool {
  points = plaza.groups.flat_map(group => model_points(group.area))
  Set.of(points).size < points.size
}

fn has_speaker_among_others(plaza: Plaza) -> Bool {
  plaza.groups.any(
    one => plaza.groups.any(other => one != other and other.area.has(one.speaker.square))
  )
}

test "crowded plazas agree with the unrounded model, in every kind of clash" {
  surveys = List.filled_by(1500, seed => checked_survey(crowded_plaza(u64(seed))))
  found = surveys.flat_map(survey => clashes_of(survey))
  for size in 1..=3 { expect found.count(clash => clash.groups.size == size) >= 5 }
  expect found.count(clash => clash.shortfall is none) >= 5
  expect surveys.count(survey => clashes_of(survey).size > 1) >= 30
  expect surveys.count(survey => survey.accepted() is not none) >= 10
  expect surveys.count(survey => has_areas_that_touch(survey.plaza)) >= 30
  expect surveys.count(survey => has_speaker_among_others(survey.plaza)) >= 30
  expect surveys.count(survey => intrusions_of(survey).size > 2) >= 30
}

test "any plaza agrees with the unrounded model" (seed: u64, is_crowded: Bool) {
  _ = checked_survey(if is_crowded { crowded_plaza(seed) } else { roomy_plaza(seed) })
}

test "between the meters, a dancer's own song is the loudest, and within 0.2 dB of its shown lead" {
  var shared_plans = 0
  for seed in 0..4000 {
    survey = Survey.of(plaza_with_close_speakers(u64(seed)))
    setting = survey.accepted() else continue
    if setting.dials.size > 1 { shared_plans += 1 }
    for group, worst in setting.worst_spots {
      lead = model_fine_lead(survey.plaza, group, setting.dials)
      expect lead > 0.0 and lead >= F64(worst.lead) / 10.0 - 0.2
    }
  }

  expect shared_plans >= 100
}
