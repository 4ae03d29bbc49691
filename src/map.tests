import ./example { at }
import ./grid { Extent }
import ./plaza { Group, Plaza, Speaker }
import ./testing/drawn_plazas { solved_example }
import ./testing/random_plazas { crowded_plaza, roomy_plaza }
import ./testing/screen { screen_after }

test "the map marks the groups in conflict, the worst spots and the disturbed windows" (
  seed: u64,
  is_crowded: Bool,
) {
  survey = Survey.of(if is_crowded { crowded_plaza(seed) } else { roomy_plaza(seed) })
  for at, group in survey.plaza.groups {
    squares = group.area.squares()
    in_view = squares.filter(square => survey.plaza.item_at(square) == :area(at))
    marked = in_view.filter(square => not tile(survey, square).text.ends_with(" "))
    match survey.finding {
      :too_close(found) => {
        named = found.flat_map(intrusion => [intrusion.group, intrusion.neighbor])
        expect marked == if named.has(at) { in_view } else { [] }
        expect marked.all(square => tile(survey, square).text.ends_with("!"))
      }
      :clashes(found) => {
        expect marked == if found.any(clash => clash.groups.has(at)) { in_view } else { [] }
        expect marked.all(square => tile(survey, square).text.ends_with("!"))
      }
      :setting(setting) => {
        // The star is on a square that the spot is on, unless a speaker there hides it.
        spot = setting.worst_spots[at].point
        near = squares.filter(
          square => 0 <= spot.east - 2 * square.column <= 2
            and 0 <= spot.south - 2 * square.row <= 2
        )
        expect marked.size == 1
          or (marked.is_empty() and near.any(square => not in_view.has(square)))
        expect marked.all(square => near.has(square) and tile(survey, square).text.ends_with("*"))
      }
    }
  }

  for at, window in survey.plaza.windows {
    is_over = survey.setting() is some(setting) and setting.window_levels[at] > 10 * window.limit
    expect (tile(survey, window.square).style.background == :red) == is_over
  }
}

test "v shows how loud the music is on open ground" {
  // Window 1 gets 56.2 dB, and the ground to its east is at a wider angle to speaker A.
  expect screen_after(solved_example(), "v").contains("55  56  #1  56  54  53  54")
  expect screen_after(solved_example(), "vv").contains("#1· ")
  expect screen_after(example.plaza(), "v").contains("Sound levels will show once")
}

// The two characters that the sound view has for a square.
fn sound_view_at(plaza: Plaza, square: Square) -> Text {
  inside = screen_after(plaza, "v").lines()[1 + square.row].char_list()[1..]
  inside[2 * square.column..2 * square.column + 2].map(char => "{char}").join("")
}

test "the sound view goes down to 0 dB, and shows -- below that" {
  plaza = Plaza {
    extent: Extent { columns: 22, rows: 3 },
    street_noise: 30,
    groups: [
      Group {
        area: Area.just(at(0, 1)),
        speaker: Speaker { square: at(1, 1), heading: :west, power: 70 },
        margin: 1,
      },
    ],
  }

  expect Survey.of(plaza).accepted()?.dials == [6]
  expect [14, 16, 18, 20].map(column => sound_view_at(plaza, at(column, 1)))
    == [" 2", " 1", " 0", "--"]
}

test "the sound view shows ++ for a level of three figures" {
  plaza = Plaza {
    extent: Extent { columns: 6, rows: 3 },
    street_noise: 80,
    groups: [
      Group {
        area: Area.just(at(3, 1)),
        speaker: Speaker { square: at(1, 1), heading: :east, power: 110 },
        margin: 14,
      },
    ],
  }

  expect Survey.of(plaza).accepted()?.dials == [20]
  expect sound_view_at(plaza, at(2, 1)) == "++"
}
