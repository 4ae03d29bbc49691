// The sentences that explain a survey, and what things are called.
import unicode
import ./clashes { max_shortfall }
import ./grid { Point }
import ./plaza { Group, Item, Plaza, Window, letter }
import ./sound { in_decibels, top_step }
import ./spacing { Intrusion }
import ./survey { Clash, Survey }

pub fn place(point: Point) -> Text { "{point.east}, {point.south}" }

// As in "A Fan dance" and "#1 Block 1", for the tables and the sheet's map.
pub fn group_label(index: Size, group: Group) -> Text { "{letter(index)} {group.name}" }
pub fn window_label(index: Size, window: Window) -> Text { "#{index + 1} {window.name}" }

pub fn group_title(plaza: Plaza, group: Size) -> Text {
  named(letter(group), plaza.groups[group].name)
}

fn window_title(plaza: Plaza, index: Size) -> Text {
  named("Window {index + 1}", plaza.windows[index].name)
}

fn named(label: Str, name: Str) -> Text {
  if name.is_empty() { label } else { "{label} ({name})" }
}

// Lists the groups as in "A, B and C".
fn group_list(plaza: Plaza, groups: [Size]) -> Text {
  titles = groups.map(group => group_title(plaza, group))
  last = titles.size - 1
  if last == 0 { titles[0] } else { "{titles[..last].join(", ")} and {titles[last]}" }
}

// A sentence for each conflict, so there are none if the plan is accepted.
pub fn conflicts(survey: Survey) -> List<Text> {
  plaza = survey.plaza
  match survey.finding {
    :too_close(found) => found.map(intrusion => intrusion_sentence(plaza, intrusion))
    :clashes(found) => found.map(clash => clash_sentence(plaza, clash))
    :setting(setting) => setting.complaints.map(complaint => {
      level = in_decibels(setting.window_levels[complaint.window])
      limit = plaza.windows[complaint.window].limit
      "{window_title(plaza, complaint.window)} gets {level} dB and allows {limit}, "
        + "because of {group_list(plaza, complaint.groups)}."
    })
  }
}

fn intrusion_sentence(plaza: Plaza, intrusion: Intrusion) -> Text {
  (group, neighbor) = (group_title(plaza, intrusion.group), group_title(plaza, intrusion.neighbor))
  trouble = match intrusion.intruder {
    :area => "The areas of {group} and {neighbor} touch"
    :speaker => "Speaker {group} is too close to the area of {neighbor}"
  }

  "{trouble}. Leave a square between."
}

fn clash_sentence(plaza: Plaza, clash: Clash) -> Text {
  trouble = if clash.groups.size == 1 {
    "can't be heard over the street, even at step {top_step}"
  } else {
    "drown each other out"
  }

  gap = if clash.shortfall is some(tenths) {
    in_decibels(tenths)
  } else {
    "over {in_decibels(max_shortfall)}"
  }

  "{group_list(plaza, clash.groups)} {trouble}: {gap} dB short."
}

// A sentence for each speaker that a suggestion changes.
pub fn changes(drawn: Plaza, suggested: Plaza) -> List<Text> {
  var sentences = List<Text>()
  for index, group in drawn.groups {
    (title, speaker) = (group_title(drawn, index), suggested.groups[index].speaker)
    if speaker.square != group.speaker.square {
      sentences.push(
        "Move {title} to {place(speaker.square.center())} m, facing {speaker.heading.title}."
      )
    } else if speaker.heading != group.speaker.heading {
      sentences.push("Turn {title} to face {speaker.heading.title}.")
    }
  }

  sentences
}

// What's under the cursor, and the numbers that the organizer set for it. If that's wider than
// `columns`, it's the name that's cut.
pub fn describe(plaza: Plaza, item: Item?, columns: Size) -> Text {
  (title, figures) = title_and_figures(plaza, item)
  unicode.truncate(title, columns - unicode.display_width(", {figures}")) + ", {figures}"
}

fn title_and_figures(plaza: Plaza, item: Item?) -> (Text, Text) {
  found = item else return ("Open ground", "street noise {plaza.street_noise} dB")
  match found {
    :area(group) => {
      (first, last) = plaza.groups[group].area.corners()
      size = "{last.east - first.east} × {last.south - first.south} m"
      ("Group {group_title(plaza, group)}", "{size}, margin {plaza.groups[group].margin} dB")
    }
    :speaker(group) => {
      speaker = plaza.groups[group].speaker
      ending = if speaker.is_fixed { ", fixed" } else { "" }
      (
        "Speaker {group_title(plaza, group)}",
        "facing {speaker.heading.title}, power {speaker.power} dB{ending}",
      )
    }
    :window(index) => (window_title(plaza, index), "limit {plaza.windows[index].limit} dB")
  }
}
