# Sharing the Dance Plaza

Several groups dance in one plaza, and each turns up its music to drown out the next. Draw their
areas, their speakers and the apartment windows, and this full-screen terminal program finds the
lowest step on each dial at which every group can follow its own song. If no setting works, it names
the groups or the windows that are in conflict. Move and turn the speakers until one does, or let the
program suggest where they should stand, and print the arrangement.

## From building to a printed sheet
In a terminal of 80 × 24 or more, build the program and start a new file with a sample plaza.

    stet build
    tmp/main plaza.json --example

The top of the screen looks like this. `A→` is a speaker, `a` is its group's area and `#1` is a
window. A `!` marks the groups that are in conflict.

    ╭ Plaza, 44 × 38 m ──────────────────────────╮╭ Quietest setting ──────────────╮
    │· · · · #1· · · · · · · · · · · #2· · · · · ││✗ No setting works              │
    │· · · · · · · · · · · · · · · · · · · · · · ││B (Tango) and C (Drum yangge)   │
    │· · · · · · · · · · · · · · · · · · · · · · ││drown each other out: 1.2 dB    │
    │· · · · · · · · · · · · · · · · · · · · · · ││short.                          │
    │· · · a a a a · · · · · · · b!b!b!b!· · · · ││                                │
    │· · A→a a a a · · · · · · · b!b!b!b!B←· · · ││Group            Dial Lead Need │

1. Press `a` for a suggestion. The panel says "✓ This plan works", and lists three speakers to move.
2. Press Space to keep it.
3. Press `p`. The status line says "The arrangement is in arrangement.txt, ready to print."
4. Press `q` to quit.

Now `cat arrangement.txt` shows the sheet, which begins like this. It goes on with the rest of the
map, each group's worst spot and each window's level.

    SHARING THE DANCE PLAZA

    Set each dial to this step, out of 20. Places are in meters east and south
    of the map's north-west corner.

    Speaker        Dial  Place   Facing       Power
    A Fan dance      10  13, 17  north-west  100 dB
    B Tango          10  27, 11  east        100 dB
    C Drum yangge    10  21, 23  south       100 dB

        0         10        20        30        40
      0 · · · · #1· · · · · · · · · · · #2· · · · ·   #1 Block 1, #2 Block 2

## Your own plaza
`tmp/main FILE` opens the plaza in that file, or starts an empty one, and saves each change as you
make it. With `--sheet OTHER`, `p` writes to that file in place of arrangement.txt. It won't replace
anything but an earlier sheet or an empty file. `tmp/main FILE --print` writes the sheet to standard
output without opening the screen, or names the conflicts if there's no sheet.

| Key | What it does |
|-|-|
| arrows, `h` `j` `k` `l` | Move by one 2 m square, or by five with Shift and an arrow |
| Tab, Shift-Tab | Go to the next or the previous area, speaker or window |
| `g`, `w` | Draw a group from this corner, add a window |
| Space or Enter, Esc | Pick up or put down, put back |
| `r`, `R` | Turn the speaker by 45° |
| `a` | Suggest an arrangement. Space or Enter keeps it, and Esc drops it |
| `f` | Fix the speaker, so that a suggestion may only turn it, or free it |
| `s`, `n`, `x` | Change an area's size, give a name, remove |
| `+`, `-` | Change a margin, a speaker's power, a window's limit, or on open ground the street noise |
| `>`, `<` | Move the nearest edge of the map out or in |
| `v` | Show the music's level on open ground |
| `u`, `U` | Undo, redo |
| Page Up, Page Down | Scroll the results |
| `p`, `?`, `q` | Print, help, quit |

A suggestion may turn any speaker, and move a free one to a square just outside its own area. If
changing one speaker is enough, it takes the change with the lowest sum of the dials, and among those
a turn before a move. The same drawing always gets the same answer. NOTES.md has the finer rules.

## The model
- A dial has 20 steps of 2 dB. A speaker's *power* is its level 1 m ahead at step 20 (100 dB at
  first, from 70 to 110).
- Sound loses 20 log₁₀(meters) dB with distance, and 6 (1 − cos angle) dB with direction: 6 dB at the
  side and 12 dB behind. The loss is rounded to 0.1 dB. Anyone nearer than 1 m is as if 1 m ahead.
  There are no walls, echoes or heights.
- Sounds combine by adding their energies.
- A group's *lead* is how far its song is above all the other songs and the street noise (50 dB, from
  30 to 80) together. It has to reach the group's *margin* (6 dB, from 1 to 20) at every meter of its
  area, edges included. The map marks the worst spot with `*`.
- Groups are *too close* if one's area or speaker is on a square of another's area, or on one that
  touches it at a side or a corner. A speaker may stand in its own group's area, or next to another
  speaker.
- All the songs together may not pass a window's *limit* (55 dB, from 30 to 80). Street noise doesn't
  count toward that.

## Limits
**Margins are checked only at whole meters.** Between them, a search of millions of accepted plans
found a lead at most 0.2 dB lower than the one that's shown, so a dancer there can be that much short
of her margin.

**Mending one conflict can bring out another.** Groups that drown each other out are judged with the
plaza to themselves, and windows aren't judged until every group can hear. So making up the "dB short"
may not be enough.

**The search can miss an arrangement** when several speakers have to change, so "No arrangement found"
doesn't prove that there's none. Nor need such an answer have the fewest changes or the lowest dials.
On generated tight plazas, it found 726 of the 727 that exist for three groups, and 158 of the 160 that
a search ten times as long found for six. It never moves a speaker into its own area or away from it,
so a move by hand may work where `a` finds nothing.

**The search can be slow.** Six groups of 10 × 10 m with a dozen windows took up to 2 s, and 26 large
groups on the largest map up to two minutes. A slow run can take twice as long. Esc stops it.

## What's proved
These hold for every drawing. src/rules.stet says exactly what they mean.
- Groups are said to be too close just when they are. Otherwise, if any setting works, the plan is
  accepted, and no setting that works has any dial lower.
- An accepted plan meets every window's limit, and every group's margin at every meter of its area.
- Groups that are named together can't all hear at any setting, and without any one of them the rest
  could. A window that's named is over its limit at any setting that lets every group hear.
- The worst spots, leads, window levels and "dB short" are worked out correctly.
- With nothing in hand, the verdict is for the drawing that's to be saved. A save that fails is never
  recorded as done.
- There's a sheet just when a plan with a group in it is accepted, and its dials are the quietest.
  `p` writes only where it has found no file, an empty one or an earlier sheet.
- A suggestion is an accepted plan that changes only what it may, and no speaker needlessly. For
  several changes, that's because the search's plan is checked on every call.
- If one of the allowed changes is enough, the search answers with the best such change.
- Searching, showing a suggestion and dropping it change nothing that's to be saved.

The proofs take the loss of sound, the size of a step and the table of energies as given
(src/sound.stet). They rely on the library's own claims, and they don't rule out a panic.
`stet prove --list-claims` lists every claim, including smaller ones about strips, labels and carrying.

## What's only tested
- The loss of sound and the energies agree with the model above, all over the largest map.
- Between the meters, no other song is as loud as a dancer's own.
- The screen and the sheet show what was worked out. The sheet's map has each square once, fits in
  80 columns and has a label for each name.
- The keys do what they should, and things can't be put down on each other or off the map.
- The search for several changes usually succeeds, ends in time and can be stopped. Ties between
  suggestions are broken by letter, square and heading.
- `p` does write the sheet where it may, and never takes the place of the plaza's own file.
- Saving loses no drawing and replaces nobody else's, with a failing disk, two runs at once, or a file
  that's changed or deleted meanwhile.

The verdicts of generated plazas and puzzles are also compared with two separate models in floats.

## Running the checks
    stet test                          # the quick tests
    stet prove --thorough              # the proofs
    stet test --thorough --scripts     # all the tests, and the scripts in test/

A change has to pass the last two. test/search.stet times the search, and needs the optimized build
that `--thorough` makes, so it can time out under plain `stet test --scripts`. The programs in slow/ measure
the search's success and speed. They take a few minutes, and each says at its top how to build it.

## The files
The tests of x.stet are in x.tests, apart from the subjects that span several modules.

| In src/ | What it has |
|-|-|
| sound, dials, clashes, verdict | The model, and the proved search for a setting |
| grid, plaza, example, spacing, survey | The drawing, and measuring it |
| rules, proofs/ | What the claims about a drawing mean, and lemmas. None of it runs |
| arrange, searcher | Suggestions, and looking for one beside the screen |
| joint, audience | The search for several changes, and its best pick for one speaker |
| app, keys | Editing |
| view, map, results, help, wording | The screen |
| sheet, sheet/ | The sheet's text: its tables, strips and labels, and fitting the page |
| printing, storage | Where a sheet may be written, and the plaza's own file |
| main | The command line and the screen's loop |
| editing.tests, saving.tests, suggestions.tests | The tests of those subjects, by pressing keys |
| main.fakes | The fake machine on which tests run the whole program |
| testing/ | The tests' plazas and puzzles, the two slow models, and readers for the screen and the sheet |
