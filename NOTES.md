# Notes

## Open questions about the spec
- **Is every meter fine enough to find the worst spot?** Between the meters, a lead can be lower than
  the one that's shown, if another group's speaker is in the area or next to it. With one next to it,
  an accepted plan was found that's 0.5 dB under its margin. With one in it, a plan that shows a lead
  of 1.9 dB has -1.5 dB just behind that speaker. With a square between, a search found at most
  0.2 dB of difference. Such speakers could be forbidden, which would refuse some saved plazas. Or
  the check could be finer, which is slower and still not exact.
- **Can a group have several speakers?** Here each has one. That's what makes "the quietest
  settings" a single answer: with two, one could be turned down by turning the other up.
- **What does "print" send the arrangement to?** Here it's a plain text sheet, in a file or on
  standard output. The program doesn't talk to a printer, and doesn't fit the sheet to a page: its
  map takes a column for each meter, so a plaza of over 76 m is wider than 80 columns.
- **The spec gives no figures** for the dial, the direction of sound, margins or limits. README.md
  has the ones that were chosen. They are typical, and weren't measured on a real speaker.
- **Should two areas be able to touch?** They can be drawn so, but then they always clash, even at
  a corner: the edge is in both, and both songs can't be the louder there. Leave a square between.
- **Should a plaza that can't be saved go to a second file?** Here the screen warns, and the plaza is
  printed at the end. If the terminal is closed instead, those changes are lost.

## Rules that must always hold
1. In an accepted plan, every group hears its own song above the rest, by its margin, even at its
   worst spot.
2. In an accepted plan, no window gets more than its limit from all the speakers together.
3. No speaker is set a step louder than it has to be.
4. I'm told that no setting works only when none does, and the groups or windows that are named
   really are in conflict.
5. The volumes on the screen and on the sheet are for the plaza as it's drawn now, and only an
   accepted plan is printed.
6. My drawing isn't lost, and a file that the program can't read is left alone.

## Other rules that a user would notice
- A map is at most 200 m on a side, and has at most 26 groups, one for each letter.
- Letters and window numbers go by order, so removing one moves the later ones up. Names stay.
  On the map, windows from 10 up have no `#`, and those from 100 up are all `##`.
- Nothing may share a square, except that a speaker may stand in any area. A thing can be carried
  across another, but not put down there.
- An area takes its speaker along when it's moved, and removing either removes both. A speaker that
  reaches the edge of the map stays there while the area goes on.
- What's in hand is in the verdict at once, but isn't saved until it's put down. Until then `p` and
  `q` are refused, and Ctrl-C drops that one move.
- A song that's exactly on its margin, or a window that's exactly on its limit, passes. Leads are
  shown rounded down and window levels rounded up, so a figure never looks better than its verdict.
- A speaker that stands on a worst spot's square hides its `*`. The sheet still gives the place.
- The verdict scrolls out of sight with the rest of the results.
- Street noise counts against the dancers, but not toward a window's limit.
- Windows aren't judged while groups clash, since there are no dials to judge them by.
- The clashes that are listed have no group in common, so mending one can bring out another.
- "2.3 dB short" is how much lower the margins of all those groups would have to be for them to hear.
- A window's conflict names the fewest groups whose music is over its limit by itself.
- A plaza with no groups isn't printed. `p` replaces the last sheet, but never the plaza's own file.
  If both files are missing and the plaza can't be saved, `p` is refused when they have the same
  name or either is a link.
- The file is looked at with each change, at `p` and at quit. If it's been deleted, it's saved again.
  If another run or an editor has changed it, it isn't overwritten, and the screen says so.
- A plaza that isn't in its file at the end is printed on standard output, as the file would have had
  it. That goes for a run that changed nothing too.
- The exit code is 1 for a file that can't be read or saved, or if `--print` has nothing to print,
  2 for a wrong option, and 130 after Ctrl-C.
