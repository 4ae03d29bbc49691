# Reviews

## 2027-01-09, at 5ed8941 (labels beside the sheet's map)
**No bug was found.** Everything here was run on the built program, by `--print` or on a terminal.

### What was tried
- 1,500 random plazas of up to five groups and 200 m, against a separate model. The dials, the kind of
  refusal and the labels of every row agreed, with Chinese, accented and emoji names and with strips.
- Suggestions on 169 random plazas of up to six groups of 10 × 10 m with up to a dozen windows. Each
  of the 101 that were made worked, needed all its changes and moved no fixed speaker. Tuning a plaza
  to be slow got it to 6 s, against the limit of ten. Of 275 tight plans of up to five groups whose
  speakers were then scrambled, it mended every one.
- Leads at every fifth of a meter, in the model alone, for 60,000 close pairs of groups. None was
  more than 0.1 dB under the lead at the meters.
- 40 runs of about 500 random keys, comparing `p` with `--print` at the end. Undo and redo past their
  ends, pasted and 300-letter names, and terminals down to 5 × 3.
- Files that are empty, cut short, doubled, out of range, piped in or reached by a link. A file that's
  cut short or deleted while open, two runs at once, and a sheet on a link, a folder or a full disk.
  Signals and a closed terminal just after a change, and Ctrl-C on a suggestion.

### Known gaps, for the owner to decide
1. **Names go missing from the map, and nothing says so.** This is the open question in NOTES.md, and
   it takes very little. In the ticket's case 1, add a window "Block 3" at (10, 0) that allows 70 dB.
   Row 0 then ends "#1 Block 1, #5 Block 3", and Block 2 has lost its label. Or only widen that map:
   of its seven labels, five are left at 60 m, one at 66 m, and none at 70, 76 or 78 m. The ticket
   asks for a label for every name, and a neighbor who finds none may think that she was left out.
2. **A search on a very large plaza takes minutes,** with no sign of progress. Take a 200 m map with
   26 areas of 10 × 10 squares, six to a row, with corners at (1 + 16 i, 1 + 20 j). Each speaker is
   one square west and two south of its corner, facing east. "No arrangement found" took 5 minutes,
   and 6 with areas of 12 × 16 squares and margins of 1. Twelve groups of 20 × 20 m took up to 21 s.
   Two other searches were running on the four cores. Larger plazas are allowed to take longer, so
   this isn't counted as a bug, but README.md said "up to about a minute".
3. **Making up the "dB short" may not be enough.** The sample names only B and C, "1.2 dB short".
   Lower both margins by 2, and it says that A and C are 0.2 dB short. A clash is judged with every
   other speaker off, and the groups that aren't named are judged with the named ones off.
4. **"No arrangement found" can be wrong about needing more room,** since a speaker is never moved into
   its own area. Take a 5 × 5 map with the street at 47 dB, an area from (1, 1) to (3, 3), and a
   speaker of power 70 at (0, 2) facing east. `a` says to try more room, yet the plan works with the
   speaker at (1, 1) facing south-east.
5. **Windows from 10 up run together on the map.** A row of flats reads `#8#9101112131415`, so a
   neighbor can't easily find the square for her label.
6. **`p` replaces whatever `--sheet` names, without asking,** unless it's the open plaza's own file.
   With `--sheet other.json`, another plaza in that file was lost.

## 2027-01-09, at 6db4b72 (a second look, where the review above didn't)
**One bug was found: a search can break its ten-second limit.** No wrong verdict or figure was seen.
Everything here was run on the program from `stet build`, by `--print` or on a terminal.

### Bug: six groups and a dozen windows take up to 17 s to get an answer
**Input.** The map is 43 × 27 squares, and the street is at 70 dB. Six areas of 5 × 5 squares have
their north-west corners at (3, 3), (19, 3), (35, 3), (3, 19), (19, 19) and (35, 19), in that order.
Each margin is 6. Each speaker is free, one square west and two south of its corner, facing east, at
power 110. Twelve windows allow 30 dB: at columns 0, 8, 16, 24, 32 and 40 of row 0, and then of row 26.
Open it and press `a`.

**The right answer** comes within ten seconds. NOTES.md says "Up to six groups of 10 × 10 m with a
dozen windows get an answer within ten seconds", as the ticket for suggestions asked, and all these
numbers can be set by the keys. README.md says that such plazas took up to 6 s.

**What it did.** It said "No arrangement found" after the times below. Each is three runs, with nothing
else running. For scale, that ticket's case 6 took 0.3 s on the same machine.

| Street | Power | Windows allow | Seconds |
|-|-|-|-|
| 70 dB | 110 | 30 dB | 13.7 to 14.6 |
| 70 dB | 110 | 40 dB | 11.5 to 11.8 |
| 60 dB | 100 | 30 dB | 11.3 to 11.8 |
| 50 dB | 100 | 55 dB | 1.8 to 1.9, which is in time |

An irregular plaza that was tuned to be slow took 17 s. Strict windows aren't the only way to be slow:
with areas two squares apart, margins of 10 and everything else at its default, it took 9 s, with two
other searches running.

### What else was tried
- 32,000 random editing keys in 80 runs, against a separate model of the editor and the sound. At 2,000
  points the saved file, the things on the map, the headline, dials, leads, window levels and sound
  view all agreed. That covers carrying, resizing, removing, undo, redo and moving each edge.
- About 750 timed searches over the ranges of street noise, power, margin and limit. Also 20 plans of
  6 to 12 groups that only just worked, with two speakers then turned round. Each was mended within
  2 s, by two to four changes.
- Command keys inside the name dialog and the help, and help with something in hand. Ctrl-Z just after
  a change, during a search, and with a second run meanwhile. Resizing during a search. Thirty
  searches stopped in a row left nothing running. A key takes about 60 ms with 26 groups of 20 × 20 m.
- Other programs' JSON, a plaza inside a plaza, and misspelled, repeated, null or fractional fields,
  which are all refused. A byte-order mark, and names that are invisible or right to left.
  `-`, an empty path, a folder and a missing folder as the file, and odd paths for `--sheet`.

### More known gaps, for the owner to decide
The six above are still open.

7. **A harmless touch of the file stops the run from saving.** Open the sample, add a blank line to its
   file from outside, and press `w`. The screen says "Not saved", though the file has the same plaza,
   and undo and redo don't clear that. The drawing is only printed at the end, so closing the terminal
   lost the change. It could as well have been an evening's work.
8. **Carrying an area to the edge and back shifts its speaker, even a fixed one.** In the sample, press
   Tab, `f`, Space, ← three times, → three times and Space. The area is where it was, but its fixed
   speaker has gone from (2, 5) to (3, 5), among the dancers. That's saved, and nothing says so.
9. **A hopeless plaza can look nearly solved,** since windows aren't judged during a clash. The bug's
   plaza says only that the groups are "0.2 dB short". Lower the margins by 1, and windows that allow
   30 dB turn out to get over 80.
