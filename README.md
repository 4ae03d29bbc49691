# Sharing the Dance Plaza

Several groups dance in one plaza, and each turns up its music to drown out the next. Draw their
areas, their speakers and the apartment windows, and this full-screen terminal program finds the
lowest step on each dial at which every group can follow its own song. If no setting works, it names
the groups or the windows that are in conflict. Move and turn the speakers until one does, and print
the arrangement.

    ╭ Plaza, 44 × 38 m ──────────────────────────╮╭ Quietest setting ──────────────╮
    │· · · · #1· · · · · · · · · · · #2· · · · · ││✓ This plan works               │
    │· · · · · · · · · · · · · · · · · · · · · · ││                                │
    │· · · · · · · · · · · · · · · · · · · · · · ││Group            Dial Lead Need │
    │· · · · · · · · · · · · · · · · · · · · · · ││A Fan dance        10  6.8    6 │
    │· · · a a a a · · · · · · · b b b b · · · · ││B Tango            10  6.8    6 │
    │· · · a a a a A←· · · · · B→b b b b · · · · ││C Drum yangge      10  6.7    6 │
    │· · · a a a a · · · · · · · b b b b · · · · ││                                │
    │· · · a*a a a · · · · · · · b b b b*· · · · ││Window                Gets  Max │
    │· · · · · · · · · · · · · · · · · · · · · · ││#1 Block 1            56.2   60 │

`A←` is a speaker, `a` its group's area, `*` the group's worst spot and `#1` a window.

## Running it
    stet build
    tmp/main plaza.json --example    # start a new file with a sample plaza
    tmp/main plaza.json              # carry on with it, or start an empty one
    tmp/main plaza.json --print      # the arrangement on standard output, or the conflicts

Changes are saved in the file as you make them. The `p` key writes the arrangement to
arrangement.txt, or to the file that `--sheet` names. The screen is meant for 80 × 24 or more.

No setting works in the sample, since its speakers all point at the middle. Put them back to back:
press Tab twice to reach speaker A, Space to pick it up, → five times, `r` four times and Space. Do
the same for B with ← five times, and for C with ↑ four times. Then press `p`.

| Key | What it does |
|-|-|
| arrows, `h` `j` `k` `l` | Move by one 2 m square, or by five with Shift and an arrow |
| Tab, Shift-Tab | Go to the next or the previous area, speaker or window |
| `g`, `w` | Draw a group from this corner, add a window |
| Space or Enter, Esc | Pick up or put down, put back |
| `r`, `R` | Turn the speaker by 45° |
| `s`, `n`, `x` | Change an area's size, give a name, remove |
| `+`, `-` | Change a margin, a speaker's power, a window's limit, or on open ground the street noise |
| `>`, `<` | Move the nearest edge of the map out or in |
| `v` | Show the music's level on open ground |
| `u`, `U` | Undo, redo |
| Page Up, Page Down | Scroll the results |
| `p`, `?`, `q` | Print, help, quit |

## The model
- A dial has 20 steps of 2 dB. A speaker's *power* is its level 1 m ahead at step 20 (100 dB at
  first, from 70 to 110).
- Sound loses 20 log₁₀(meters) dB with distance, and 6 (1 − cos angle) dB with direction: 6 dB at the
  side and 12 dB behind. The loss is rounded to 0.1 dB. There are no walls, echoes or heights.
- Sounds combine by adding their energies.
- A group's song has to be its *margin* (6 dB, from 1 to 20) above all the other songs and the street
  noise (50 dB, from 30 to 80) together. That's checked at every meter of its area, edges included.
- All the songs together may not pass a window's *limit* (55 dB, from 30 to 80).

## What's proved, and what's tested
Given each speaker's level at each spot and window, these are proved (src/verdict.stet):
- An accepted plan meets every group's margin at every spot, and every window's limit. No group then
  hears another song louder than its own, and no one speaker is over a window's limit.
- If any setting works, the plan is accepted, and no setting that works has any dial lower.
- Groups that are named together can't all hear at any setting, and without any one of them the rest
  could.
- A window that's named is over its limit at every setting that lets all the groups hear.

The proofs use a table of the energy at each level. Its values are only tested, and so is working out
the levels from the drawing, which is compared with a separate model in floats. Also only tested are
the figures that are shown (leads, window levels, how far short a clash is, and which groups a window
hears most), the keys, the screen, the sheet, undo, and saving, with a failing disk and two runs at
once. A drawing is checked for overlaps and ranges whenever it's loaded or changed.

## The code
| In src/ | What it has |
|-|-|
| sound, dials, clashes, verdict | The model, and the proved search for a setting |
| grid, plaza, example, survey | The drawing, and measuring it |
| app, keys | Editing |
| view, map, results, help, wording, sheet | The screen and the printed sheet |
| storage, main | The file and the command line |
