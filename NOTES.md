# Notes

## Open questions about the spec
None.

## Rules that must always hold
1. In an accepted plan, every group hears its own song above the rest, by its margin, at every
   meter of its area. No dancer hears another song as loud as her own, wherever in it she stands.
2. In an accepted plan, no window gets more than its limit from all the speakers together.
3. No speaker is set a step louder than it has to be.
4. I'm told that no setting works only when none does, and the groups or windows that are named
   really are in conflict.
5. The volumes on the screen and on the sheet are for the plaza as it's drawn now, and only an
   accepted plan is printed.
6. No plan is accepted while groups are too close, and I'm told that they are only when they are.
7. My drawing isn't lost, and a file that the program can't read is left alone. Saving never replaces
   a different plaza, and printing replaces nothing but an earlier sheet or an empty file.
8. The sheet's map shows every square exactly once, and none of its lines is wider than 80 columns.
9. Every name has exactly one label, with the letter or number that the tables give it. It's beside
   the row of its speaker or window, or under that strip. Nothing else follows a row, not even spaces.
10. Every suggestion is an accepted plan. It moves no fixed speaker, moves a free one only to a square
    outside its own area that touches it, and changes nothing but speakers' places and headings.
11. If changing one speaker as allowed would make the plan work, I'm never told that no arrangement
    was found, and no speaker is changed needlessly.
12. Nothing that's suggested is saved or printed until I keep it, and one undo takes it all back.
13. Carrying an area away and back, without putting it down, leaves the drawing as it was.

## Other rules that a user would notice
### Drawing
- A map is at most 200 m on a side, and has at most 26 groups. Each has a letter and one speaker.
- Letters and window numbers go by order, so removing one moves the later ones up. Names stay.
  On the map, windows from 10 up have no `#`, and those from 100 up are all `##`.
- Nothing may share a square, except that a speaker may stand in any area. A thing can be carried
  across another, but not put down there. Groups that are too close can be put down, saved and opened.
- An area takes its speaker along, and removing either removes both. The speaker keeps the place beside
  it that it had when it was picked up, or where that's off the map, the nearest square. Putting the
  area down settles the speaker where it's shown.
- What's in hand is in the verdict at once, but isn't saved until it's put down. Until then `p` and
  `q` are refused, and Ctrl-C drops that one move.
- Speakers are free until they're fixed, as are those in files that don't say. Fixing is a change
  that's saved and undone, and doesn't stop a move by hand. A fixed speaker's status line ends with
  ", fixed". On its area, only the hint for `f` shows it.

### The verdict
- A song that's exactly on its margin, or a window that's exactly on its limit, passes. Leads are
  shown rounded down and window levels rounded up, so a figure never looks better than its verdict.
- While groups drown each other out (a *clash*) or are too close, there are no dials, window levels or
  sound view. While they're too close, no clashes are listed either.
- Each pair of areas that touch is listed once, in letter order, and then each speaker that's too
  close, by its letter and then the area's. An area that's carried over another counts as touching it.
  Both groups of each pair get the `!`.
- The clashes that are listed have no group in common. "2.3 dB short" is how much lower the margins of
  all a clash's groups would have to be. It's given to a tenth, up to 30 dB.
- A window's conflict names the fewest groups whose music is over its limit by itself.
- A speaker hides the `*` or the `!` on its square, so an area of one square may show none. The sheet
  still gives the worst spot's place.
- The verdict scrolls out of sight with the rest of the results.

### Suggestions
- Between single changes that tie in every way, the earlier letter wins, then the square that's
  farther north, then farther west, and then the first heading clockwise from north.
- A suggestion is in hand as a whole, with its changes under the headline in letter order. Help, the
  sound view and scrolling work then, and the keys that move or edit do nothing. The results go back
  to their top when it comes and goes. The map stays at the cursor, so a change may be out of sight.
- Where there's no suggestion, the status line gives the first reason that applies: there are no
  groups, the plan already works, areas touch or a fixed speaker is too close, or none was found.
- Up to six groups of 10 × 10 m with a dozen windows get an answer within ten seconds, whatever the
  street noise, powers, margins and limits. During a search, Esc and Ctrl-C act within a second, and
  other keys do nothing.

### The sheet
- `p` never writes to the plaza's own file, a pipe or a device, such as a printer. If both files are
  missing and the plaza can't be saved, `p` is refused when they have the same name or either is a
  link.
- A file counts as a sheet if its first line is "SHARING THE DANCE PLAZA", which may end in CR LF. So
  notes that were added to a sheet go with it.
- A map of over 76 m is printed in strips of 70 m, from west to east, with the remainder last and a
  blank line between. Each has all the rows and both rulers, in the plaza's own meters, and the legend
  follows once. The tables aren't fitted, so a long name widens them.
- A row's labels start two spaces past the strip's east edge, and go from west to east with ", "
  between them. A name that's only spaces counts as none, and a Chinese character as two columns.
- A label that doesn't fit beside its row is listed under "Also on this map:", from north to south and
  then from west to east, and later ones that fit stay beside the row. One that's longer than a line
  starts on a new one, and is broken at the page's edge, even inside a word. The next may follow its
  last part.

### The file
- The file is looked at with each change, at `p` and at quit. If it's been deleted, it's saved again.
  If it holds the plaza that this run last read or saved, in any spacing or order of fields, saving
  goes on, in the program's own spacing. A save that the disk failed counts too, since it may have
  been written. Anything else is left alone, even if it matches the drawing on the screen, and the
  screen says so. Once the plaza is put back, the run saves by itself.
- A plaza that isn't in its file at the end is printed on standard output, as the file would have had
  it, even if the run changed nothing. It goes to no second file.
- The exit code is 1 for a file that can't be read or saved, or if `--print` has nothing to print,
  2 for a wrong option, and 130 after Ctrl-C.
