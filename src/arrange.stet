// Suggests places and headings for the speakers, so that the plan works.
import ./grid { Heading, Square }
import ./joint
import ./plaza { Group, Plaza, Speaker }
import ./rules {
  is_accepted, is_accepted_at, is_allowed, is_rearranged, may_stand, needs_every_change,
}
import ./sound { Step }
import ./spacing
import ./survey { Survey }

// How often the search for several changes starts afresh before it gives up.
const usual_attempts = 20

// Why there's no point in searching.
pub type Obstacle = no_groups | already_works | too_close

// What a search found for a drawing.
pub type Answer { pub readonly drawn: Plaza, pub readonly suggested: Plaza? }
  // **Every suggestion is an accepted plan,** and changes only what it may.
  claim if @suggested is some(plaza) { is_accepted(plaza) and is_rearranged(@drawn, plaza) }
  // **No speaker is changed needlessly.**
  claim if @suggested is some(plaza) { is_accepted(@drawn) or needs_every_change(@drawn, plaza) }
  // **If one change is enough, the suggestion is one change,** and no other would be better.
  claim has_no_remedy(@drawn) or any best: Remedy {
    is_best_remedy(@drawn, best) and @suggested == @drawn.with_speaker(best.group, best.speaker)
  }

// A change to one speaker that makes the plan work, and the sum of the dials that it then has.
data Remedy { group: Size, speaker: Speaker, total: Int, is_move: Bool }

// This change is allowed, and the plan is then accepted with these dials.
spec fn works_with(plaza: Plaza, group: Size, speaker: Speaker, dials: [Step]) -> Bool {
  group < plaza.groups.size
    and is_allowed(plaza, plaza.groups[group], speaker)
    and is_accepted_at(plaza.with_speaker(group, speaker), dials)
}

spec fn has_no_remedy(plaza: Plaza) -> Bool {
  every group in 0..plaza.groups.size {
    every speaker: Speaker { covers(none, plaza, group, speaker) }
  }
}

spec fn is_remedy(plaza: Plaza, remedy: Remedy) -> Bool {
  remedy.group < plaza.groups.size
    and remedy.is_move == (remedy.speaker.square != plaza.groups[remedy.group].speaker.square)
    and any dials: List<Step> {
      works_with(plaza, remedy.group, remedy.speaker, dials) and dials.sum() == remedy.total
    }
}

// If this change works, there's a remedy that has a lower sum, or the same sum and isn't a move
// where this is a turn.
spec fn covers(best: Remedy?, plaza: Plaza, group: Size, speaker: Speaker) -> Bool {
  every dials: List<Step> {
    if works_with(plaza, group, speaker, dials) {
      best is some(remedy)
        and remedy.total <= dials.sum()
        and (remedy.total < dials.sum()
          or not remedy.is_move
          or speaker.square != plaza.groups[group].speaker.square)
    }
  }
}

spec fn is_best_remedy(plaza: Plaza, best: Remedy) -> Bool {
  is_remedy(plaza, best) and every group in 0..plaza.groups.size {
    every speaker: Speaker { covers(best, plaza, group, speaker) }
  }
}

pub fn obstacle(survey: Survey) -> Obstacle? {
  claim (result == :no_groups) == survey.plaza.groups.is_empty()
  claim (result == :already_works)
    == not (survey.plaza.groups.is_empty()
      or rules.are_too_close(survey.plaza)
      or rules.has_no_plan(survey.plaza))
  claim (result == :too_close) == rules.stay_too_close(survey.plaza)

  groups = survey.plaza.groups
  if groups.is_empty() { return :no_groups }
  if survey.accepted() is not none { return :already_works }

  :too_close(found) = survey.finding else return none
  proof spacing.staying_close_is_listed(survey.plaza, found)
  is_stuck = found.any(one => one.intruder is :area or groups[one.group].speaker.is_fixed)
  if is_stuck { :too_close } else { none }
}

pub fn Answer.of(take drawn: Plaza, attempts: Size = usual_attempts) -> Answer {
  claim result.drawn == drawn

  suggested = if best_remedy(drawn) is some(remedy) {
    drawn.with_speaker(remedy.group, remedy.speaker)
  } else {
    several_changes(drawn, attempts)
  }

  Answer { drawn, suggested }
}

// There are dials only if the drawing could be put down and its plan would be accepted.
fn accepted_dials(draft: Plaza) -> List<Step>? {
  claim if result is some(dials) { is_accepted_at(draft, dials) }
  claim every other: List<Step> {
    if is_accepted_at(draft, other) { result is some(dials) and dials.sum() <= other.sum() }
  }

  if not spacing.intrusions(draft).is_empty() or draft.fault() is not none { return none }
  survey.working_dials(draft)
}

// Where a speaker stands, and unless it's fixed, the squares around its area.
fn places(plaza: Plaza, group: Size) -> List<Square> {
  require group < plaza.groups.size

  claim every square: Square {
    result.has(square) == may_stand(plaza, plaza.groups[group], square)
  }

  (area, speaker) = (plaza.groups[group].area, plaza.groups[group].speaker)
  var found: List<Square> = [speaker.square]
  if speaker.is_fixed { return found }

  for row in 0..plaza.extent.rows {
    for column in 0..plaza.extent.columns {
      square = Square { column, row }
      is_beside = spacing.is_near(square, area) and not area.has(square)
      if is_beside and square != speaker.square { found.push(square) }
    }
  }

  found
}

// All that a suggestion may make of a group's speaker.
fn choices(plaza: Plaza, group: Size) -> List<Speaker> {
  require group < plaza.groups.size

  claim every one: Speaker {
    result.has(one) == is_allowed(plaza, plaza.groups[group], one)
  }

  speaker = plaza.groups[group].speaker
  squares = places(plaza, group)
  var found = List<Speaker>()
  for at, square in squares {
    invariant every one: Speaker {
      found.has(one)
        == (squares[..at].has(one.square)
          and one.power == speaker.power
          and one.is_fixed == speaker.is_fixed)
    }

    found.append(Heading.all.map(heading => Speaker { ..speaker, square, heading }))
  }

  found
}

fn Remedy.beats(self, other: Remedy) -> Bool {
  @total < other.total or (@total == other.total and other.is_move and not @is_move)
}

// Tries every change to one speaker.
fn best_remedy(plaza: Plaza) -> Remedy? {
  claim if result is some(best) { is_best_remedy(plaza, best) } else { has_no_remedy(plaza) }

  var best: Remedy? = none
  for group in 0..plaza.groups.size {
    // No change to an earlier group's speaker is better than the best so far.
    invariant every earlier in 0..group {
      every speaker: Speaker { covers(best, plaza, earlier, speaker) }
    }

    speakers = choices(plaza, group)
    for at, speaker in speakers {
      invariant if best is some(remedy) { is_remedy(plaza, remedy) }
      invariant every earlier in 0..group {
        every one: Speaker { covers(best, plaza, earlier, one) }
      }

      invariant every one in speakers[..at] { covers(best, plaza, group, one) }

      dials = accepted_dials(plaza.with_speaker(group, speaker)) else continue
      is_move = speaker.square != plaza.groups[group].speaker.square
      remedy = Remedy { group, speaker, total: dials.sum(), is_move }
      if best is some(earlier) and not remedy.beats(earlier) { continue }
      best = remedy
    }
  }

  best
}

fn several_changes(drawn: Plaza, attempts: Size) -> Plaza? {
  claim if result is some(suggested) {
    is_accepted(suggested)
      and is_rearranged(drawn, suggested)
      and needs_every_change(drawn, suggested)
  }

  if drawn.groups.size < 2 { return none }

  usable = List.filled_by(
    drawn.groups.size,
    group => choices(drawn, group).filter(speaker => has_room(drawn, group, speaker.square)),
  )
  picked = try joint.arrangement(drawn, usable, attempts)
  proposed = Plaza {
    ..drawn,
    groups: List.filled_by(drawn.groups.size, group => Group {
      ..drawn.groups[group],
      speaker: usable[group][picked[group]],
    }),
  }

  if accepted_dials(proposed) is none { none } else { without_needless_changes(drawn, proposed) }
}

// A speaker here would be on no window, and clear of the other groups' areas.
fn has_room(plaza: Plaza, group: Size, square: Square) -> Bool {
  for other in 0..plaza.groups.size {
    if spacing.would_intrude(plaza, group, square, other) { return false }
  }

  not plaza.windows.any(window => window.square == square)
}

// Putting one speaker back can make another's change needless, so it goes round until none is.
fn without_needless_changes(drawn: Plaza, take suggested: Plaza) -> Plaza {
  proved require is_accepted(suggested) and is_rearranged(drawn, suggested)

  claim is_accepted(result) and is_rearranged(drawn, result) and needs_every_change(drawn, result)

  loop {
    var is_settled = true
    for index, group in drawn.groups {
      invariant if is_settled {
        every earlier in 0..index {
          suggested.groups[earlier].speaker == drawn.groups[earlier].speaker
            or not is_accepted(suggested.with_speaker(earlier, drawn.groups[earlier].speaker))
        }
      }

      if suggested.groups[index].speaker == group.speaker { continue }

      draft = suggested.with_speaker(index, group.speaker)
      if accepted_dials(draft) is not none { (suggested, is_settled) = (draft, false) }
    }

    if is_settled { return suggested }
  }
}
