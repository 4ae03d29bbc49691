// The sheet's tables of speakers, groups and windows.
import unicode
import ../plaza { Plaza }
import ../sound { in_decibels }
import ../survey { Setting }
import ../wording { group_label, window_label }

pub fn speakers_table(plaza: Plaza, setting: Setting) -> Text {
  // Each group has a row, with its own dial.
  claim before unicode.format_table(rows, _) {
    rows.size == plaza.groups.size + 1 and every group in 0..plaza.groups.size {
      rows[group + 1].get(1) is some(cell)
        and setting.dials.get(group) is some(step)
        and cell == "{step}"
    }
  }

  var rows: List<List<Text>> = [["Speaker", "Dial", "Place", "Facing", "Power"]]
  for index, group in plaza.groups {
    speaker = group.speaker
    rows.push([
      group_label(index, group),
      "{setting.dials[index]}",
      wording.place(speaker.square.center()),
      speaker.heading.title,
      "{speaker.power} dB",
    ])
  }

  unicode.format_table(rows, [:left, :right, :left, :left, :right])
}

pub fn groups_table(plaza: Plaza, setting: Setting) -> Text {
  var rows: List<List<Text>> = [["Group", "From", "To", "Worst spot", "Lead", "Margin"]]
  for index, group in plaza.groups {
    (first, last) = group.area.corners()
    worst = setting.worst_spots[index]
    rows.push([
      group_label(index, group),
      wording.place(first),
      wording.place(last),
      wording.place(worst.point),
      "{in_decibels(worst.lead)} dB",
      "{group.margin} dB",
    ])
  }

  unicode.format_table(rows, [:left, :left, :left, :left, :right, :right])
}

pub fn windows_table(plaza: Plaza, setting: Setting) -> Text {
  var rows: List<List<Text>> = [["Window", "Place", "Music", "Limit"]]
  for index, window in plaza.windows {
    rows.push([
      window_label(index, window),
      wording.place(window.square.center()),
      "{in_decibels(setting.window_levels[index])} dB",
      "{window.limit} dB",
    ])
  }

  unicode.format_table(rows, [:left, :left, :right, :right])
}
