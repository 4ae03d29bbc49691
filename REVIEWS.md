# Reviews

## 2027-01-09, at 5ed8941 (labels beside the sheet's map)
**No bug was found.** Everything here was run on the built program, by `--print` or on a terminal.

### What was tried
- 1,500 random plazas of up to five groups and 200 m, against a separate model. The dials, the kind of
  refusal and the labels of every row agreed, with Chinese, accented and emoji names and with strips.
- Suggestions on 169 random plazas of up to six groups of 10 × 10 m with up to a dozen windows. Each
  of the 101 that were made worked, needed all its changes and moved no fixed speaker. Tuning a plaza
  to be slow got it to 6 s, against the limit of ten. Of 275 tight plans of up to five groups whose
  speakers were then scrambled, it mended every one.
- Leads at every fifth of a meter, in the model alone, for 60,000 close pairs of groups. None was
  more than 0.1 dB under the lead at the meters.
- 40 runs of about 500 random keys, comparing `p` with `--print` at the end. Undo and redo past their
  ends, pasted and 300-letter names, and terminals down to 5 × 3.
- Files that are empty, cut short, doubled, out of range, piped in or reached by a link. A file that's
  cut short or deleted while open, two runs at once, and a sheet on a link, a folder or a full disk.
  Signals and a closed terminal just after a change, and Ctrl-C on a suggestion.

### Known gaps, for the owner to decide
1. **Names go missing from the map, and nothing says so.** This is the open question in NOTES.md, and
   it takes very little. In the ticket's case 1, add a window "Block 3" at (10, 0) that allows 70 dB.
   Row 0 then ends "#1 Block 1, #5 Block 3", and Block 2 has lost its label. Or only widen that map:
   of its seven labels, five are left at 60 m, one at 66 m, and none at 70, 76 or 78 m. The ticket
   asks for a label for every name, and a neighbor who finds none may think that she was left out.
2. **A search on a very large plaza takes minutes,** with no sign of progress. Take a 200 m map with
   26 areas of 10 × 10 squares, six to a row, with corners at (1 + 16 i, 1 + 20 j). Each speaker is
   one square west and two south of its corner, facing east. "No arrangement found" took 5 minutes,
   and 6 with areas of 12 × 16 squares and margins of 1. Twelve groups of 20 × 20 m took up to 21 s.
   Two other searches were running on the four cores. Larger plazas are allowed to take longer, so
   this isn't counted as a bug, but README.md said "up to about a minute".
3. **Making up the "dB short" may not be enough.** The sample names only B and C, "1.2 dB short".
   Lower both margins by 2, and it says that A and C are 0.2 dB short. A clash is judged with every
   other speaker off, and the groups that aren't named are judged with the named ones off.
4. **"No arrangement found" can be wrong about needing more room,** since a speaker is never moved into
   its own area. Take a 5 × 5 map with the street at 47 dB, an area from (1, 1) to (3, 3), and a
   speaker of power 70 at (0, 2) facing east. `a` says to try more room, yet the plan works with the
   speaker at (1, 1) facing south-east.
5. **Windows from 10 up run together on the map.** A row of flats reads `#8#9101112131415`, so a
   neighbor can't easily find the square for her label.
6. **`p` replaces whatever `--sheet` names, without asking,** unless it's the open plaza's own file.
   With `--sheet other.json`, another plaza in that file was lost.
