// The arrangement as plain text, to print and take to the plaza.
import ./rules { are_too_close, has_no_plan, is_quietest_plan }
import ./sheet/labels { Label, labels_in, listed, with_labels }
import ./sheet/strips { Strip }
import ./sheet/tables { groups_table, speakers_table, windows_table }
import ./sound { top_step }
import ./survey { Survey }

pub const title = "SHARING THE DANCE PLAZA"

// There's a sheet only for an accepted plan that has a group in it.
pub fn of(survey: Survey) -> Text? {
  claim (result is none)
    == (are_too_close(survey.plaza) or has_no_plan(survey.plaza) or survey.plaza.groups.is_empty())
  claim result is none or speakers_table called
  claim before speakers_table(drawn, setting) {
    drawn == survey.plaza and is_quietest_plan(drawn, setting.dials)
  }

  setting = try survey.accepted()
  plaza = survey.plaza
  if plaza.groups.is_empty() { return none }

  var sections: List<Text> = [
    "{title}\n",
    "Set each dial to this step, out of {top_step}. Places are in meters east and south\n"
      + "of the map's north-west corner.\n",
    speakers_table(plaza, setting),
    drawing(survey),
    "A→ speaker and the way it faces   a dancing area   * worst spot   #1 window\n",
    "With the street at {plaza.street_noise} dB, each song is this far above the rest.\n",
    groups_table(plaza, setting),
  ]

  if not plaza.windows.is_empty() { sections.push(windows_table(plaza, setting)) }
  sections.join("\n")
}

// Why `of` has no sheet for this survey.
pub fn why_not(survey: Survey) -> Str {
  claim (result == "groups are too close") == are_too_close(survey.plaza)

  if survey.plaza.groups.is_empty() {
    "there are no groups"
  } else if survey.finding is :too_close(_) {
    "groups are too close"
  } else {
    "no setting works"
  }
}

fn drawing(survey: Survey) -> Text {
  strips.across(survey.plaza.extent.columns).map(strip => strip_drawing(survey, strip)).join("\n")
}

fn strip_drawing(survey: Survey, strip: Strip) -> Text {
  var lines = "{strip.ruler()}\n", left_over = List<Label>()
  for row in 0..survey.plaza.extent.rows {
    labeled = with_labels(strip.row_text(survey, row), labels_in(survey.plaza, strip, row))
    lines.add("{labeled.line.trim_end()}\n")
    left_over.append(labeled.left_over)
  }

  if not left_over.is_empty() {
    lines.add("Also on this map:\n{listed(left_over).join("\n")}\n")
  }

  lines
}
