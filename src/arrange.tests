import ./example { at }
import ./model { crowded_plaza, model_choices }
import ./puzzles { facing_a_window, one_turn_short, solved_example, speaker_in_row }
import ./survey { Survey }

fn suggestion(drawn: Plaza) -> Plaza? { Answer.of(drawn).suggested }

fn dials_of(plaza: Plaza) -> List<Step>? {
  if plaza.fault() is not none { return none }
  Survey.of(plaza).accepted()?.dials
}

fn changed_groups(drawn: Plaza, suggested: Plaza) -> List<Size> {
  List
    .filled_by(drawn.groups.size, group => Size(group))
    .filter(group => suggested.groups[group] != drawn.groups[group])
}

test "a turn wins a tie with a move" {
  moved = one_turn_short().with_speaker(1, Speaker { square: at(13, 7), heading: :north_east })
  expect dials_of(moved) == [10, 10, 10] and dials_of(solved_example()) == [10, 10, 10]
  expect suggestion(one_turn_short()) == solved_example()
}

test "a move with a lower dial wins over a turn, unless the speaker is fixed" {
  moved = suggestion(facing_a_window(52, false)) else panic("a move is enough")
  expect dials_of(moved) == [8]

  turned = suggestion(facing_a_window(52, true)) else panic("a turn is enough")
  expect turned.groups[0].speaker == Speaker { square: at(9, 7), heading: :south, is_fixed: true }
  expect dials_of(turned) == [13]
}

expect suggestion(facing_a_window(48, each(false, true))) is none

test "a free speaker that's too close to another group is moved to its own" {
  drawn = speaker_in_row(9)
  suggested = suggestion(drawn) else panic("a move is enough")
  square = suggested.groups[1].speaker.square
  expect changed_groups(drawn, suggested) == [1] and dials_of(suggested) == [1, 1]
  expect max((square.column - 5).abs(), (square.row - 15).abs()) == 1
}

// A crowded plaza in which about a third of the speakers are fixed.
fn partly_fixed_plaza(seed: u64) -> Plaza {
  var plaza = crowded_plaza(seed), digits = seed
  for edit group in plaza.groups {
    group.speaker.is_fixed = digits % 3 == 0
    digits /= 3
  }

  plaza
}

// Lower is better: the sum of the dials, and then whether the speaker moves. It's none if the
// change doesn't work.
fn rank(drawn: Plaza, group: Size, speaker: Speaker) -> (Int, Bool)? {
  dials = try dials_of(drawn.with_speaker(group, speaker))
  (dials.sum(), speaker.square != drawn.groups[group].speaker.square)
}

test "if one change is enough, the suggestion is the best that surveying them all finds" {
  set_time_limit(120s)
  var remedied = 0
  for seed in 0..60 {
    drawn = partly_fixed_plaza(u64(seed))
    if dials_of(drawn) is not none { continue }

    var ranks = List<(Int, Bool)>()
    for group in 0..drawn.groups.size {
      ranks.append(model_choices(drawn, group).filter_map(speaker => rank(drawn, group, speaker)))
    }

    best = ranks.min() else continue
    suggested = suggestion(drawn) else panic("seed {seed} has no suggestion")
    [group] = changed_groups(drawn, suggested) else panic("seed {seed} has several changes")
    speaker = suggested.groups[group].speaker
    expect suggested == drawn.with_speaker(group, speaker)
    expect model_choices(drawn, group).has(speaker) and rank(drawn, group, speaker) == best
    remedied += 1
  }

  expect remedied >= 5
}
