# Notes

## Open questions
- **How much room does a swing need?** The spec only says "when there is room". This program uses
  the usual sliding-square model: a module goes around the corner without turning, so it needs just
  the square at that corner and the square where it lands. A module that turned as it swung would
  need more.
- **Does it matter where the target is drawn?** Here it does. Both drawings are on one grid, with
  their first characters in the same square, and "exactly match" includes the position. The robot
  travels if it has to.
- **How large a robot should be quick to plan?** The spec gives no size. When shapes have to be
  unwound, doubling the modules takes about eight times as long. Trying fewer tail lengths would be
  quicker, but would give some shapes longer plans.

## Rules that must always hold
1. The modules that stay still are one piece during every move. Touching at a corner doesn't count.
2. Every move is one module's slide along two neighbors, or its swing around one neighbor's corner.
3. No module passes through another, or lands on one.
4. The number of modules never changes.
5. A plan is called complete only when the occupied squares are exactly the target's.
6. The animation shows the plan that was checked, move for move. Its captions, colors and outlines
   are true at every moment, and no module leaves the stage.

## Other rules
- A drawing with any other character, including a tab, is refused, with its line and column.
  A file that isn't UTF-8, such as one that Windows saved as UTF-16, is refused with no position.
- The SVG is never saved over one of the two drawings. It does replace any other file.
- The summary and the map go to standard error, so standard output holds only the SVG.
- If the pipe that the SVG is printed to closes early, the command ends quietly with 141, not 3.
- The same drawings and options always give the same SVG.
- A complete plan's animation repeats. A stuck one plays once, and stays on its last picture.
- The animation holds the first shape for 1 second and the last for 3, on top of `--seconds`.
- A viewer that can't animate shows the end of the plan.
- A stuck plan shows the attempt that went forward from the start, with no unwinding.
