// Suggests places and headings for the speakers, so that the plan works.
import ./grid { Area, Heading, Square }
import ./plaza { Plaza, Speaker }
import ./sound { Step }
import ./spacing
import ./survey { Survey }

// Why there's no point in searching.
pub type Obstacle = no_groups | already_works | too_close

// What a search found for a drawing.
pub type Answer { pub readonly drawn: Plaza, pub readonly suggested: Plaza? }

// A change to one speaker that makes the plan work, and the sum of the dials that it then has.
data Remedy { group: Size, speaker: Speaker, total: Int, is_move: Bool }

pub fn obstacle(survey: Survey) -> Obstacle? {
  groups = survey.plaza.groups
  if groups.is_empty() { return :no_groups }
  if survey.accepted() is not none { return :already_works }

  :too_close(found) = survey.finding else return none
  is_stuck = found.any(one => one.intruder is :area or groups[one.group].speaker.is_fixed)
  if is_stuck { :too_close } else { none }
}

pub fn Answer.of(take drawn: Plaza) -> Answer {
  suggested = best_remedy(drawn).map(remedy => drawn.with_speaker(remedy.group, remedy.speaker))
  Answer { drawn, suggested }
}

// There are dials only if the drawing could be put down and its plan would be accepted.
fn accepted_dials(draft: Plaza) -> List<Step>? {
  if not spacing.intrusions(draft).is_empty() or draft.fault() is not none { return none }
  survey.working_dials(draft)
}

// Where a speaker stands, and unless it's fixed, the squares around its area.
fn places(plaza: Plaza, group: Size) -> List<Square> {
  (area, speaker) = (plaza.groups[group].area, plaza.groups[group].speaker)
  var found: List<Square> = [speaker.square]
  if speaker.is_fixed { return found }

  for row in 0..plaza.extent.rows {
    for column in 0..plaza.extent.columns {
      square = Square { column, row }
      is_beside = Area.between(square, square).touches(area) and not area.has(square)
      if is_beside and square != speaker.square { found.push(square) }
    }
  }

  found
}

// All that a suggestion may make of a group's speaker.
fn choices(plaza: Plaza, group: Size) -> List<Speaker> {
  speaker = plaza.groups[group].speaker
  places(plaza, group)
    .flat_map(square => Heading.all.map(heading => Speaker { ..speaker, square, heading }))
}

fn Remedy.beats(self, other: Remedy) -> Bool {
  @total < other.total or (@total == other.total and other.is_move and not @is_move)
}

// Tries every change to one speaker.
fn best_remedy(plaza: Plaza) -> Remedy? {
  var best: Remedy? = none
  for group in 0..plaza.groups.size {
    for speaker in choices(plaza, group) {
      dials = accepted_dials(plaza.with_speaker(group, speaker)) else continue
      is_move = speaker.square != plaza.groups[group].speaker.square
      remedy = Remedy { group, speaker, total: dials.sum(), is_move }
      if best is some(earlier) and not remedy.beats(earlier) { continue }
      best = remedy
    }
  }

  best
}
