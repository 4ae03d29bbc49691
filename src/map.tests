import ./example
import ./testing/drawn_plazas { solved_example }
import ./testing/random_plazas { crowded_plaza, roomy_plaza }
import ./testing/screen { screen_after }

test "the map marks the groups in conflict, the worst spots and the disturbed windows" (
  seed: u64,
  is_crowded: Bool,
) {
  survey = Survey.of(if is_crowded { crowded_plaza(seed) } else { roomy_plaza(seed) })
  for at, group in survey.plaza.groups {
    squares = group.area.squares()
    in_view = squares.filter(square => survey.plaza.item_at(square) == :area(at))
    marked = in_view.filter(square => not tile(survey, square).text.ends_with(" "))
    match survey.finding {
      :too_close(found) => {
        named = found.flat_map(intrusion => [intrusion.group, intrusion.neighbor])
        expect marked == if named.has(at) { in_view } else { [] }
        expect marked.all(square => tile(survey, square).text.ends_with("!"))
      }
      :clashes(found) => {
        expect marked == if found.any(clash => clash.groups.has(at)) { in_view } else { [] }
        expect marked.all(square => tile(survey, square).text.ends_with("!"))
      }
      :setting(setting) => {
        // The star is on a square that the spot is on, unless a speaker there hides it.
        spot = setting.worst_spots[at].point
        near = squares.filter(
          square => 0 <= spot.east - 2 * square.column <= 2
            and 0 <= spot.south - 2 * square.row <= 2
        )
        expect marked.size == 1
          or (marked.is_empty() and near.any(square => not in_view.has(square)))
        expect marked.all(square => near.has(square) and tile(survey, square).text.ends_with("*"))
      }
    }
  }

  for at, window in survey.plaza.windows {
    is_over = survey.setting() is some(setting) and setting.window_levels[at] > 10 * window.limit
    expect (tile(survey, window.square).style.background == :red) == is_over
  }
}

test "v shows how loud the music is on open ground" {
  // Window 1 gets 56.2 dB, and the ground to its east is at a wider angle to speaker A.
  expect screen_after(solved_example(), "v").contains("55  56  #1  56  54  53  54")
  expect screen_after(solved_example(), "vv").contains("#1· ")
  expect screen_after(example.plaza(), "v").contains("Sound levels will show once")
}
