# Sharing the Dance Plaza

Several groups dance in one plaza, and each turns up its music to drown out the next. Draw their
areas, their speakers and the apartment windows, and this full-screen terminal program finds the
lowest step on each dial at which every group can follow its own song. If no setting works, it names
the groups or the windows that are in conflict. Move and turn the speakers until one does, or let the
program suggest where they should stand, and print the arrangement.

    ╭ Plaza, 44 × 38 m ──────────────────────────╮╭ Quietest setting ──────────────╮
    │· · · · #1· · · · · · · · · · · #2· · · · · ││✓ This plan works               │
    │· · · · · · · · · · · · · · · · · · · · · · ││                                │
    │· · · · · · · · · · · · · · · · · · · · · · ││Group            Dial Lead Need │
    │· · · · · · · · · · · · · · · · · · · · · · ││A Fan dance        10  6.8    6 │
    │· · · a a a a · · · · · · · b b b b · · · · ││B Tango            10  6.8    6 │
    │· · · a a a a A←· · · · · B→b b b b · · · · ││C Drum yangge      10  6.7    6 │
    │· · · a a a a · · · · · · · b b b b · · · · ││                                │
    │· · · a*a a a · · · · · · · b b b b*· · · · ││Window                Gets  Max │
    │· · · · · · · · · · · · · · · · · · · · · · ││#1 Block 1            56.2   60 │

`A←` is a speaker, `a` its group's area, `*` the group's worst spot and `#1` a window.

## Running it
    stet build
    tmp/main plaza.json --example    # start a new file with a sample plaza
    tmp/main plaza.json              # carry on with it, or start an empty one
    tmp/main plaza.json --print      # the arrangement on standard output, or the conflicts

Changes are saved in the file as you make them. The `p` key writes the arrangement to
arrangement.txt, or to the file that `--sheet` names. It replaces only an empty file or an earlier
sheet, whose first line is "SHARING THE DANCE PLAZA", and otherwise says "Not printed" and why. A map
that's over 76 m wide is printed in strips, to fit in 80 columns. The screen is meant for 80 × 24 or
more.

No setting works in the sample, since its speakers all point at the middle. Put them back to back:
press Tab twice to reach speaker A, Space to pick it up, → five times, `r` four times and Space. Do
the same for B with ← five times, and for C with ↑ four times. Or press `a` for a suggestion, and
Space to keep it. Then press `p`.

| Key | What it does |
|-|-|
| arrows, `h` `j` `k` `l` | Move by one 2 m square, or by five with Shift and an arrow |
| Tab, Shift-Tab | Go to the next or the previous area, speaker or window |
| `g`, `w` | Draw a group from this corner, add a window |
| Space or Enter, Esc | Pick up or put down, put back |
| `r`, `R` | Turn the speaker by 45° |
| `a` | Suggest an arrangement. Space or Enter keeps it, and Esc drops it |
| `f` | Fix the speaker, so that a suggestion may only turn it, or free it |
| `s`, `n`, `x` | Change an area's size, give a name, remove |
| `+`, `-` | Change a margin, a speaker's power, a window's limit, or on open ground the street noise |
| `>`, `<` | Move the nearest edge of the map out or in |
| `v` | Show the music's level on open ground |
| `u`, `U` | Undo, redo |
| Page Up, Page Down | Scroll the results |
| `p`, `?`, `q` | Print, help, quit |

## Names on the sheet
On the sheet's map, each named group's speaker and each named window has a label at the end of its
row, from west to east. A label reads as it does in the tables.

      0 · · · · #1· · · · · · · · · · · #2· · · · ·   #1 Block 1, #2 Block 2

Labels that would take a row past 80 columns are listed under that strip's last row instead, from north
to south and then from west to east. One that's longer than a whole line is broken over several.

    Also on this map:
    #2 Block 2, B Tango

## Suggestions
With nothing in hand, `a` looks for an arrangement that works. It may turn any speaker where it
stands, and move a free one to a square outside its own area that touches that area at a side or a
corner. It changes nothing else. Press `f` on a speaker that's tied to a socket, or on its area, to
fix it.

- If changing one speaker is enough, it always finds that. It takes the change with the lowest sum of
  the dials, and among those a turn before a move.
- Otherwise it changes several, and putting any one of them back would spoil the plan. **That search
  doesn't find every arrangement,** so "No arrangement found" doesn't prove that there's none. Nor
  need its answer have the fewest changes or the lowest dials.
- The same drawing always gets the same answer, however fast the machine is.

slow/success.stet measured that search on generated tight plazas that one change wasn't enough for:

| Plazas | Known to have an arrangement | It found one |
|-|-|-|
| 842 of three groups and four windows | 727, by trying every arrangement | 726 (99.9%) |
| 300 of six groups and a dozen windows | 160, by searching ten times as long | 158 (99%) |

More of the six-group plazas may have one, so that rate is an upper bound.

Six groups of 10 × 10 m with a dozen windows got their answer in up to 1.5 s, over the whole ranges of
street noise, power, margin and limit (slow/times.stet). Plazas that were tuned to be slow took up to
2 s, and 26 large groups on the largest map up to two minutes. A slow run can take about twice as
long as these did. Esc stops a search.

## The model
- A dial has 20 steps of 2 dB. A speaker's *power* is its level 1 m ahead at step 20 (100 dB at
  first, from 70 to 110).
- Sound loses 20 log₁₀(meters) dB with distance, and 6 (1 − cos angle) dB with direction: 6 dB at the
  side and 12 dB behind. The loss is rounded to 0.1 dB. Anyone nearer than 1 m is as if 1 m ahead.
  There are no walls, echoes or heights.
- Sounds combine by adding their energies.
- A group's song has to be its *margin* (6 dB, from 1 to 20) above all the other songs and the street
  noise (50 dB, from 30 to 80) together. That's checked at every meter of its area, edges included.
- Groups are *too close* if one's area or speaker is on a square of another's area, or on one that
  touches it at a side or a corner. Then no dials are judged, and each instance is named. A speaker
  may stand in its own group's area, or next to another speaker.
- All the songs together may not pass a window's *limit* (55 dB, from 30 to 80). Street noise doesn't
  count toward that.

## What's proved, and what's tested
These are proved of every drawing. src/rules.stet says what they mean, in terms of the drawn areas,
speakers and windows, and the claims are on `Survey` in src/survey.stet.
- Groups are said to be too close just when they are, and then there are no dials. Every instance is
  listed once, in order (src/spacing.stet). The rest of this list is about all other drawings.
- An accepted plan meets every group's margin at every meter of its area, and every window's limit.
  At none of those points is another song as loud as the group's own, and no one speaker is over a
  window's limit.
- If any setting works, the plan is accepted, and no setting that works has any dial lower.
- Groups that are named together (a *clash*) can't all hear at any setting, even with the plaza to
  themselves. Without any one of them, the rest of that clash could. No group is in two clashes.
- The groups that are in no clash could all hear if the named ones were silent. So mending one clash
  can bring out another.
- "dB short" is the least by which a clash's margins would all have to be lowered for its groups to
  hear, with the plaza to themselves. It's given to a tenth, up to 30 dB.
- If the groups can all hear, the windows that are named are just those that the quietest dials
  disturb, and any other dials that let them hear would too. The groups that are named for a window
  put it over its limit by themselves, and no fewer groups would.
- A group's worst spot is in its area, and its lead is the lowest at any meter of it, rounded down.
  A window's level is that of all the music together, rounded up.
- Working out the verdict always ends.

These are proved of what's done with the verdict (src/results.stet, sheet.stet, main.stet, app.stet
and storage.stet):
- Once there's a group, the panel's headline is "Groups are too close" if they are. Otherwise it's
  "This plan works" if a setting works, and "No setting works" if none does.
- There's a sheet just when there's a group, none are too close and a setting works. The dials in its
  table of speakers are the quietest. `p` and `--print` write no other text as the arrangement.
- `p` writes only over a file that it has read and found to be empty or a sheet, or where there was
  none. The library checks that again just before it writes. That `p` does write then is only tested.
- The strips that the sheet's map is cut into have each column once, and no more columns than fit on
  the page. Drawing them is only tested, by reading the map back at every width.
- For each row of a strip, the program picks out just the named speakers and windows that are in it,
  from west to east. A plaza with no names has none. No label takes a row past 80 columns. That each
  is printed once, beside that row or under the strip, with the tables' letter or number, is only
  tested. So is the width of the list under the strip.
- With nothing in hand, the verdict is for the drawing that's to be saved. Any drawing that's saved
  has passed the check for overlaps and edges that loading makes, even after an undo or a redo.
- While an area is in hand, its speaker has gone just as far as the area has, or is on the nearest
  square if that's off the map. That nothing else changes when it's carried is only tested.
- A save that fails is never recorded as done.

These are proved of suggestions (on `Answer` in src/arrange.stet, and in src/app.stet):
- A suggestion that's shown is an accepted plan, and has passed the check for overlaps and edges. It
  only turns speakers, or moves free ones to squares beside their own areas, and never into any
  group's area. The search for several changes isn't proved: its plan is checked on every call.
- If one such change to one speaker is enough, the answer is a single change. No other has a lower
  sum of the dials, and it's a move only if no turn has the same sum. No square inside the area or away
  from it is tried, so a move by hand may work where `a` finds nothing.
- Putting any changed speaker back as it was would spoil the plan.
- The check before a search refuses just when there are no groups, the plan already works, areas
  touch or a fixed speaker is too close. That `a` goes by that check is only tested.
- Starting or stopping a search, showing its suggestion and dropping it change neither the drawing
  that's to be saved nor what can be undone. Keeping it is one change, which one undo takes back.

**Where the proofs stop.** They say nothing of the ground between the meters. They take the loss
with distance and direction, the size of a step and the table of energies as given (src/sound.stet).
Those are only tested, though at every meter of the largest map, every step and every level. The
proofs rely on the library's own claims, such as those about sorting, and they don't rule out a panic.

**Between the meters,** a search of millions of accepted plans found a lead at most 0.2 dB lower than
the one that's shown, so a dancer there can be that much short of her margin. No other song is as
loud as her own, wherever she stands. That's partly proved and partly tested. It's proved that other
groups' speakers are at least 3 m from her. It's tested, all over the largest map, that a song's lead
over such a speaker is then at most 0.85 dB lower than at the meters around her (src/sound.tests),
and every margin is 1 dB or more. Generated plans are also measured at every tenth of a meter.

**Only tested:**
- Turning the figures into text, the sentences about conflicts, the map and its sound view, and the
  rest of the sheet.
- The keys, what each edit does, undo, and that the verdict follows what's in hand.
- That the search for several changes succeeds, ends and is quick enough, that the steps it skips
  would be no better, that its answer reaches the screen, and that it can be stopped. So are the list
  of changes, the reasons on the status line, and that `p` is refused while a suggestion is in hand.
- That the check for overlaps and edges refuses the right drawings.
- Saving, with a failing disk, two runs at once, and a file that's edited, respaced, put back or
  deleted meanwhile. That covers that a different plaza is never replaced, when the screen warns, and
  that the sheet doesn't take that file's place.

Whole surveys of generated plazas, both roomy and crowded, are also compared with a separate model in
floats (src/testing/plaza_model.tests). That covers dials, refusals, spacing, clashes, shortfalls, worst spots and
windows.

**Checked at run time:** a file's ranges and layout when it's loaded, and the layout at each change.

## The code
| In src/ | What it has |
|-|-|
| sound, dials, clashes, verdict | The model, and the proved search for a setting |
| grid, plaza, example, spacing, survey | The drawing, and measuring it |
| rules, proofs/ | What the claims about a drawing mean, and lemmas. None of it runs |
| arrange, joint, searcher | Suggestions, the search for several changes, and running it beside the screen |
| app, keys | Editing |
| view, map, results, help, wording, sheet | The screen and the printed sheet |
| storage, main | The file and the command line |
