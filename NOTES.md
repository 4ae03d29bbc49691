# Notes

## Open questions about the spec
- **Can a group have several speakers?** Here each has one. That's what makes "the quietest
  settings" a single answer: with two, one could be turned down by turning the other up.
- **What does "print" send the arrangement to?** Here it's a plain text sheet, in a file or on
  standard output. The program doesn't talk to a printer.
- **The spec gives no figures** for the dial, the direction of sound, margins or limits. README.md
  has the ones that were chosen. They are typical, and weren't measured on a real speaker.

## Rules that must always hold
1. In an accepted plan, every group hears its own song above the rest, by its margin, even at its
   worst spot.
2. In an accepted plan, no window gets more than its limit from all the speakers together.
3. No speaker is set a step louder than it has to be.
4. I'm told that no setting works only when none does, and the groups or windows that are named
   really are in conflict.
5. The volumes on the screen and on the sheet are for the plaza as it's drawn now, and only an
   accepted plan is printed.
6. My drawing isn't lost, and a file that the program can't read is left alone.
