import ./example { at }
import ./grid { Area }
import ./plaza { Window }
import ./survey { Survey }
import ./testing/drawn_plazas {
  facing_a_window, one_turn_short, six_groups, solved_example, speaker_in_row,
}
import ./testing/plaza_model { model_choices }
import ./testing/random_plazas { crowded_plaza, roomy_plaza }

fn suggestion(drawn: Plaza) -> Plaza? { Answer.of(drawn).suggested }

pub fn dials_of(plaza: Plaza) -> List<Step>? {
  if plaza.fault() is not none { return none }
  Survey.of(plaza).accepted()?.dials
}

fn changed_groups(drawn: Plaza, suggested: Plaza) -> List<Size> {
  List
    .filled_by(drawn.groups.size, group => Size(group))
    .filter(group => suggested.groups[group] != drawn.groups[group])
}

test "a turn wins a tie with a move" {
  moved = one_turn_short().with_speaker(1, Speaker { square: at(13, 7), heading: :north_east })
  expect dials_of(moved) == [10, 10, 10] and dials_of(solved_example()) == [10, 10, 10]
  expect suggestion(one_turn_short()) == solved_example()
}

test "a move with a lower dial wins over a turn, unless the speaker is fixed" {
  moved = suggestion(facing_a_window(52, false)) else panic("a move is enough")
  expect dials_of(moved) == [8]

  turned = suggestion(facing_a_window(52, true)) else panic("a turn is enough")
  expect turned.groups[0].speaker == Speaker { square: at(9, 7), heading: :south, is_fixed: true }
  expect dials_of(turned) == [13]
}

expect suggestion(facing_a_window(48, each(false, true))) is none

test "a free speaker that's too close to another group is moved to its own" {
  drawn = speaker_in_row(9)
  suggested = suggestion(drawn) else panic("a move is enough")
  square = suggested.groups[1].speaker.square
  expect changed_groups(drawn, suggested) == [1] and dials_of(suggested) == [1, 1]
  expect max((square.column - 5).abs(), (square.row - 15).abs()) == 1
}

// A crowded plaza in which about a third of the speakers are fixed.
fn partly_fixed_plaza(seed: u64) -> Plaza {
  var plaza = crowded_plaza(seed), digits = seed
  for edit group in plaza.groups {
    group.speaker.is_fixed = digits % 3 == 0
    digits /= 3
  }

  plaza
}

// Lower is better: the sum of the dials, and then whether the speaker moves. It's none if the
// change doesn't work.
fn rank(drawn: Plaza, group: Size, speaker: Speaker) -> (Int, Bool)? {
  dials = try dials_of(drawn.with_speaker(group, speaker))
  (dials.sum(), speaker.square != drawn.groups[group].speaker.square)
}

test "if one change is enough, the suggestion is the best that surveying them all finds" {
  set_time_limit(120s)
  var remedied = 0
  for seed in 0..60 {
    drawn = partly_fixed_plaza(u64(seed))
    if dials_of(drawn) is not none { continue }

    var ranks = List<(Int, Bool)>()
    for group in 0..drawn.groups.size {
      ranks.append(model_choices(drawn, group).filter_map(speaker => rank(drawn, group, speaker)))
    }

    best = ranks.min() else continue
    suggested = suggestion(drawn) else panic("seed {seed} has no suggestion")
    [group] = changed_groups(drawn, suggested) else panic("seed {seed} has several changes")
    speaker = suggested.groups[group].speaker
    expect suggested == drawn.with_speaker(group, speaker)
    expect model_choices(drawn, group).has(speaker) and rank(drawn, group, speaker) == best
    remedied += 1
  }

  expect remedied >= 5
}

// The suggestion is accepted, makes only changes that are allowed, and needs each of them.
fn check_suggestion(drawn: Plaza, suggested: Plaza) {
  expect dials_of(suggested) is not none
  var restored = copy suggested
  for group in changed_groups(drawn, suggested) {
    speaker = drawn.groups[group].speaker
    expect model_choices(drawn, group).has(suggested.groups[group].speaker)
    expect dials_of(suggested.with_speaker(group, speaker)) is none
    restored.groups[group].speaker = speaker
  }

  expect restored == drawn
}

test "the sample needs all three speakers changed, and always gets the same answer" {
  suggested = suggestion(example.plaza()) else panic("113 arrangements work")
  check_suggestion(example.plaza(), suggested)
  expect changed_groups(example.plaza(), suggested) == [0, 1, 2]
  expect suggestion(example.plaza()) == suggested
}

test "six groups that clash are arranged" {
  set_time_limit(120s)
  var known = six_groups()
  known.groups[0].speaker = Speaker { square: at(10, 13), heading: :north }
  known.groups[1].speaker = Speaker { square: at(26, 13), heading: :north }
  known.groups[3].speaker = Speaker { square: at(13, 26), heading: :west }
  known.groups[4].speaker = Speaker { square: at(27, 21), heading: :south }
  known.groups[5].speaker = Speaker { square: at(43, 21), heading: :south }
  expect dials_of(known) == [12, 12, 12, 13, 12, 13]

  check_suggestion(six_groups(), suggestion(six_groups()) else panic("an arrangement is known"))
}

test "two speakers that are too close are both moved, unless one has nowhere to go" {
  var drawn = speaker_in_row(9)
  drawn.groups[0].speaker.square = at(5, 15)
  check_suggestion(drawn, suggestion(drawn) else panic("two moves are enough"))

  around_b = Area.between(at(4, 14), at(6, 16)).squares().filter(square => square != at(5, 15))
  drawn.windows = around_b.map(square => Window { square, limit: 80 })
  expect drawn.fault() is none and suggestion(drawn) is none
}

test "any suggestion is accepted, is allowed and has no needless change" {
  set_time_limit(120s)
  is_crowded = each(false, true)
  var with_several = 0
  for seed in 0..60 {
    drawn = if is_crowded { partly_fixed_plaza(u64(seed)) } else { roomy_plaza(u64(seed)) }
    if obstacle(Survey.of(drawn)) is not none { continue }

    suggested = Answer.of(drawn, 1).suggested else continue
    check_suggestion(drawn, suggested)
    if changed_groups(drawn, suggested).size > 1 { with_several += 1 }
  }

  expect with_several >= 2
}
