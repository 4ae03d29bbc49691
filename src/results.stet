// The panel beside the map, which has the verdict, the dials and the windows' levels.
import extra/term_ui as ui
import extra/tui { Style }
import ./map
import ./rules { are_too_close, has_no_plan }
import ./sound { in_decibels }
import ./survey { Survey }
import ./wording

const first_steps = "To draw a group's area, go to one corner and press g. Then go to the opposite "
  + "corner and press Space.\n\nPress w at each apartment window."

const heading_style = Style { dim: true }

pub fn show(survey: Survey, suggested_changes: [Text]) {
  claim before headline(shown) { shown == survey }
  claim survey.plaza.groups.is_empty() or headline called

  if survey.plaza.groups.is_empty() { return ui.text(first_steps) }

  headline(survey)
  for sentence in suggested_changes { ui.text(sentence) }
  for sentence in wording.conflicts(survey) { ui.text(sentence) }

  groups_table(survey)
  if not survey.plaza.windows.is_empty() { windows_table(survey) }
}

fn headline(survey: Survey) {
  claim ui.label called
  claim before ui.label(words, _, _, _, _) {
    if are_too_close(survey.plaza) {
      words == "✗ Groups are too close"
    } else if has_no_plan(survey.plaza) {
      words == "✗ No setting works"
    } else {
      words == "✓ This plan works"
    }
  }

  if survey.finding is :too_close(_) {
    ui.label("✗ Groups are too close", style: Style { color: :red, bold: true })
  } else if survey.accepted() is none {
    ui.label("✗ No setting works", style: Style { color: :red, bold: true })
  } else {
    ui.label("✓ This plan works", style: Style { color: :green, bold: true })
  }
}

fn groups_table(survey: Survey) {
  ui.label("")
  table_row("Group", ["Dial", "Lead", "Need"], heading_style)
  for index, group in survey.plaza.groups {
    (dial, lead) = if survey.setting() is some(setting) {
      ("{setting.dials[index]}", in_decibels(setting.worst_spots[index].lead))
    } else {
      ("-", "-")
    }

    table_row(wording.group_label(index, group), [dial, lead, "{group.margin}"], Style {
      color: map.color_of(index),
    })
  }
}

fn windows_table(survey: Survey) {
  ui.label("")
  table_row("Window", ["Gets", "Max"], heading_style)
  for index, window in survey.plaza.windows {
    level: Text = if survey.setting() is some(setting) {
      in_decibels(setting.window_levels[index])
    } else {
      "-"
    }

    style = if survey.is_disturbed(index) { Style { color: :red, bold: true } } else { Style {} }
    table_row(wording.window_label(index, window), [level, "{window.limit}"], style)
  }
}

fn table_row(title: Str, figures: List<Text>, style: Style) {
  ui.row(style: style, () => {
    ui.label(title, width: :fill)
    for figure in figures { ui.label(figure, align: :right, width: :fixed(5)) }
  })
}
