// Suggests places and headings for the speakers, so that the plan works.
import ./grid { Area, Heading, Square }
import ./joint
import ./plaza { Plaza, Speaker }
import ./sound { Step }
import ./spacing
import ./survey { Survey }

// How often the search for several changes starts afresh before it gives up.
const usual_attempts = 20

// Why there's no point in searching.
pub type Obstacle = no_groups | already_works | too_close

// What a search found for a drawing.
pub type Answer { pub readonly drawn: Plaza, pub readonly suggested: Plaza? }

// A change to one speaker that makes the plan work, and the sum of the dials that it then has.
data Remedy { group: Size, speaker: Speaker, total: Int, is_move: Bool }

pub fn obstacle(survey: Survey) -> Obstacle? {
  groups = survey.plaza.groups
  if groups.is_empty() { return :no_groups }
  if survey.accepted() is not none { return :already_works }

  :too_close(found) = survey.finding else return none
  is_stuck = found.any(one => one.intruder is :area or groups[one.group].speaker.is_fixed)
  if is_stuck { :too_close } else { none }
}

pub fn Answer.of(take drawn: Plaza, attempts: Size = usual_attempts) -> Answer {
  suggested = if best_remedy(drawn) is some(remedy) {
    drawn.with_speaker(remedy.group, remedy.speaker)
  } else {
    several_changes(drawn, attempts)
  }

  Answer { drawn, suggested }
}

// There are dials only if the drawing could be put down and its plan would be accepted.
fn accepted_dials(draft: Plaza) -> List<Step>? {
  if not spacing.intrusions(draft).is_empty() or draft.fault() is not none { return none }
  survey.working_dials(draft)
}

// Where a speaker stands, and unless it's fixed, the squares around its area.
fn places(plaza: Plaza, group: Size) -> List<Square> {
  (area, speaker) = (plaza.groups[group].area, plaza.groups[group].speaker)
  var found: List<Square> = [speaker.square]
  if speaker.is_fixed { return found }

  for row in 0..plaza.extent.rows {
    for column in 0..plaza.extent.columns {
      square = Square { column, row }
      is_beside = Area.between(square, square).touches(area) and not area.has(square)
      if is_beside and square != speaker.square { found.push(square) }
    }
  }

  found
}

// All that a suggestion may make of a group's speaker.
fn choices(plaza: Plaza, group: Size) -> List<Speaker> {
  speaker = plaza.groups[group].speaker
  places(plaza, group)
    .flat_map(square => Heading.all.map(heading => Speaker { ..speaker, square, heading }))
}

fn Remedy.beats(self, other: Remedy) -> Bool {
  @total < other.total or (@total == other.total and other.is_move and not @is_move)
}

// Tries every change to one speaker.
fn best_remedy(plaza: Plaza) -> Remedy? {
  var best: Remedy? = none
  for group in 0..plaza.groups.size {
    for speaker in choices(plaza, group) {
      dials = accepted_dials(plaza.with_speaker(group, speaker)) else continue
      is_move = speaker.square != plaza.groups[group].speaker.square
      remedy = Remedy { group, speaker, total: dials.sum(), is_move }
      if best is some(earlier) and not remedy.beats(earlier) { continue }
      best = remedy
    }
  }

  best
}

fn several_changes(drawn: Plaza, attempts: Size) -> Plaza? {
  if drawn.groups.size < 2 { return none }

  usable = List.filled_by(
    drawn.groups.size,
    group => choices(drawn, group).filter(speaker => has_room(drawn, group, speaker.square)),
  )
  proposed = try joint.arrangement(drawn, usable, attempts)
  if accepted_dials(proposed) is none { none } else { without_needless_changes(drawn, proposed) }
}

// A speaker here would be on no window, and clear of the other groups' areas.
fn has_room(plaza: Plaza, group: Size, square: Square) -> Bool {
  for other in 0..plaza.groups.size {
    if other != group and Area.between(square, square).touches(plaza.groups[other].area) {
      return false
    }
  }

  not plaza.windows.any(window => window.square == square)
}

// Putting one speaker back can make another's change needless, so it goes round until none is.
fn without_needless_changes(drawn: Plaza, take suggested: Plaza) -> Plaza {
  loop {
    var is_settled = true
    for index, group in drawn.groups {
      if suggested.groups[index].speaker == group.speaker { continue }

      draft = suggested.with_speaker(index, group.speaker)
      if accepted_dials(draft) is not none { (suggested, is_settled) = (draft, false) }
    }

    if is_settled { return suggested }
  }
}
