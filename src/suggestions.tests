// What the a key does. The search itself is tested in arrange.tests.
import io
import ./app { App }
import ./arrange { Answer, dials_of }
import ./example { at }
import ./grid { Area, Heading, Square }
import ./main { in_file, main_while, next_screen, put_in_file, type_in_turn }
import ./plaza { Group, Loudness, Plaza, Speaker }
import ./testing/drawn_plazas {
  facing_a_window, one_turn_short, solved_example, speaker_in_row, with_many_windows,
}
import ./testing/plaza_model { model_choices }
import ./testing/screen { app_after, panel_text, play, screen_after, status_on }
import ./testing/sheet_reader { sheet_for }
import ./wording

with main

const none_found = "No arrangement found. Try more room between the areas, or from the windows."

// What's suggested

test "a suggestion is on the map and in the figures, with its changes under the headline" {
  screen = screen_after(one_turn_short(), "a")
  expect screen.contains("B→b b b b") and screen.contains("keep") and screen.contains("escape drop")
  expect panel_text(screen).starts_with(
    "✓ This plan works Turn B (Tango) to face east. Group Dial Lead Need A Fan dance 10 6.8 6 "
      + "B Tango 10 6.8 6 C Drum yangge 10 6.7 6"
  )
}

test "a move is given in meters, as on the sheet" {
  drawn = facing_a_window(52, false)
  moved = drawn.with_speaker(0, Speaker { square: at(9, 3), heading: :south })
  expect wording.changes(drawn, moved) == ["Move A to 19, 7 m, facing south."]
  expect panel_text(screen_after(drawn, "a")).starts_with("✓ This plan works Move A to ")
  expect panel_text(screen_after(facing_a_window(52, true), "a"))
    .starts_with("✓ This plan works Turn A to face south. Group Dial Lead Need A 13 ")
}

test "a suggestion's changes are in view at first, and it scrolls" {
  plaza = with_many_windows(one_turn_short())
  expect screen_after(plaza, "\x1b[6~a").contains("Turn B")
  expect screen_after(plaza, "a\x1b[6~").contains("#24")
  expect screen_after(plaza, "a↓↓j") == screen_after(plaza, "a")
}

test "a fixed speaker doesn't stop a free one from being moved away from its area" {
  var plaza = speaker_in_row(9)
  plaza.groups[0].speaker.is_fixed = true
  expect panel_text(screen_after(plaza, "a")).starts_with("✓ This plan works Move B to ")
}

test "where there's no suggestion, nothing changes and the status line says why" {
  var touching = example.plaza(), fixed_too_close = speaker_in_row(9)
  touching.groups[0].area.south_east = at(13, 7)
  fixed_too_close.groups[1].speaker.is_fixed = true
  (plaza, reason) = each(
    (Plaza {}, "There are no groups to arrange."),
    (solved_example(), "This plan already works."),
    (touching, "Not arranged: groups are too close."),
    (fixed_too_close, "Not arranged: groups are too close."),
    (facing_a_window(48, false), none_found),
    (facing_a_window(48, true), none_found),
  )

  var app = App.new(plaza)
  expect status_on(play(edit app, "a")) == reason
  expect app.hand is :empty and app.plaza == plaza and app.survey.plaza == plaza
}

test "a does nothing with something in hand" {
  held = each("\t ", "\t\t ", "\ts", "g")
  expect screen_after(one_turn_short(), held + "a") == screen_after(one_turn_short(), held)
}

// Ties between single changes

fn expect_suggestion(plaza: Plaza, change: Str) {
  expect panel_text(screen_after(plaza, "a")).starts_with("✓ This plan works {change} Group Dial")
}

test "the earlier letter wins a tie" {
  plaza = Plaza {
    groups: [
      Group {
        area: Area.between(at(3, 8), at(5, 10)),
        speaker: Speaker { square: at(2, 9), heading: :east },
      },
      Group {
        area: Area.between(at(10, 8), at(12, 10)),
        speaker: Speaker { square: at(13, 9), heading: :west },
      },
    ],
  }

  expect dials_of(plaza.with_speaker(0, Speaker { square: at(6, 9), heading: :west })) == [9, 9]
  expect dials_of(plaza.with_speaker(1, Speaker { square: at(9, 9), heading: :east })) == [9, 9]
  expect_suggestion(plaza, "Move A to 13, 19 m, facing west.")
}

test "the square that's farther north wins a tie, and then the one that's farther west" {
  (limit, tied, change): (Loudness, List<Square>, Str) = each(
    (
      52,
      [at(8, 3), at(9, 3), at(10, 3), at(11, 3), at(7, 5), at(12, 5), at(8, 7), at(11, 7)],
      "Move A to 17, 7 m, facing south-east.",
    ),
    (50, [at(9, 3), at(10, 3)], "Move A to 19, 7 m, facing south."),
  )

  plaza = facing_a_window(limit, false)
  best = model_choices(plaza, 0).filter(speaker => dials_of(plaza.with_speaker(0, speaker)) == [8])
  expect Set.of(best.map(speaker => speaker.square)) == Set.of(tied)
  expect_suggestion(plaza, change)
}

test "the first heading clockwise from north wins a tie" {
  var plaza = facing_a_window(53, true)
  plaza.groups[0].area.south_east = at(10, 6)
  heading = each(Heading.south_east, Heading.south, Heading.south_west)
  expect dials_of(plaza.with_speaker(0, Speaker { ..plaza.groups[0].speaker, heading })) == [13]
  expect_suggestion(plaza, "Turn A to face south-east.")
}

// With a suggestion in hand

test "a suggestion is kept with Space or Enter as one change, and dropped with Esc" {
  expect app_after(one_turn_short(), "a").plaza == one_turn_short()
  expect app_after(one_turn_short(), each("a ", "a\r", "a uU")).plaza == solved_example()
  expect not screen_after(one_turn_short(), "a ").contains("Turn B")
  expect screen_after(one_turn_short(), each("a\x1b", "a u")) == screen_after(one_turn_short(), "")
  expect app_after(one_turn_short(), "a\x1bu").notice == "There's nothing to undo."
}

test "with a suggestion in hand, the keys that move or edit do nothing" {
  // The cursor is on speaker B, and there's a change to undo and one to redo.
  start = "+--u\t\t\t\ta"
  key = each("↑↓←→hjkl\tgwsfaxnrR+=-<>uU".char_list())
  expect screen_after(one_turn_short(), "{start}{key}").contains("Turn B")
  expect screen_after(one_turn_short(), "{start}{key}") == screen_after(one_turn_short(), start)
  expect app_after(one_turn_short(), "{start}{key} ").plaza == solved_example()
}

test "with a suggestion in hand, p and q are refused, and the help and the sound view work" {
  app = app_after(one_turn_short(), each("ap", "aq"))
  expect not app.wants_sheet and app.notice.starts_with("First put it down")
  expect screen_after(one_turn_short(), "av").contains("55  56  #1  56  54  53  54")
  expect screen_after(one_turn_short(), "a?").contains("Shift")
  expect screen_after(one_turn_short(), "a?\x1b").contains("Turn B")
}

// During a search

test "during a search the status line says so, and other keys than Esc do nothing" {
  var app = App.new(with_many_windows(one_turn_short()))
  screen = play(edit app, "\t\ta", is_slow: true)
  expect status_on(screen) == "Searching… Esc stops it."

  key = each("↑↓←→hjkl\t \rgwsfaxnrR+=-<>uUvpq?".char_list().map(char => "{char}") + ["\x1b[6~"])
  expect play(edit app, key, is_slow: true) == screen
  expect app.plaza == with_many_windows(one_turn_short())
    and not app.wants_sheet
    and not app.shows_sound
}

test "Esc stops a search, and its answer is then ignored, even during the next one" {
  answer = Answer.of(one_turn_short())
  var app = App.new(one_turn_short())
  expect play(edit app, "a\x1b", is_slow: true) == screen_after(one_turn_short(), "")
  app.finish_search(answer)
  expect app.hand is :empty and play(edit app, "u").contains("There's nothing to undo.")

  _ = play(edit app, "-a", is_slow: true)
  app.finish_search(answer)
  expect app.hand is :searching and app.survey.plaza == app.plaza
}

// In the whole program, where the search runs beside the screen

test "Ctrl-C drops a search or a suggestion" {
  run_as_written()
  put_in_file(one_turn_short())
  Stdin.after(1s, "a")
  Stdin.after(each(1s, 2s), "\x03")
  expect main.main() == 130 and in_file() == one_turn_short()
}

test "a search that's stopped and begun again is answered for the drawing as it is then" {
  run_as_written()
  put_in_file(one_turn_short())
  type_in_turn([each("-a", "-a\x1ba", "a\x1b-a"), " q"])
  expect main_while(() => {
    expect next_screen().contains("Turn B (Tango) to face east.")
  }) == 0

  expect in_file() == Plaza { ..solved_example(), street_noise: 49 }
}

test "README.md's example gives the sheet that it shows" {
  run_as_written()
  Env.arguments = ["plaza.json", "--example"]
  type_in_turn(["a", " ", "p", "q"])
  expect main.main() == 0
  expect io.read_text("arrangement.txt").lines()[6..9] == [
    "A Fan dance      10  13, 17  north-west  100 dB",
    "B Tango          10  27, 11  east        100 dB",
    "C Drum yangge    10  21, 23  south       100 dB",
  ]
}

test "a suggestion for the sample is saved and printed only once it's kept, and u takes it back" {
  run_as_written()
  put_in_file(example.plaza())
  type_in_turn(["a", "p", "q", "\x1b", "a", " p", "a", "u", "q"])
  code = main_while(() => {
    first = next_screen()
    expect first.contains("✓ This plan works")
      and first.count("│Move ") + first.count("│Turn ") == 3
    expect next_screen().contains("First put it down") and not io.exists("arrangement.txt")
    expect next_screen().contains("First put it down") and in_file() == example.plaza()
    expect next_screen().contains("✗ No setting works")
    expect next_screen() == first

    expect next_screen().contains("ready to print")
    kept = in_file() else panic("it's saved")
    expect io.read_text("arrangement.txt") == sheet_for(kept)
    expect next_screen().contains("This plan already works.")
    expect next_screen().contains("✗ No setting works") and in_file() == example.plaza()
  })

  expect code == 0
}

test "the sample can't be arranged while speaker A is fixed" {
  set_time_limit(120s)
  run_as_written()
  put_in_file(example.plaza())
  type_in_turn(["\t\tfa", "q"])
  expect main_while(() => { expect next_screen().contains(none_found) }) == 0

  type_in_turn(["\t\t", "fa", " q"])
  expect main_while(() => { expect next_screen().contains("power 100 dB, fixed") }) == 0
  expect in_file() == Answer.of(example.plaza()).suggested
}
