# Notes

## Open questions
None.

## Rules that must always hold
1. The modules that stay still are one piece during every move. Touching at a corner doesn't count.
2. Every move is one module's slide along two neighbors, or its swing around one neighbor's corner.
3. No module passes through another, or lands on one.
4. The number of modules never changes.
5. A plan is called complete only when the occupied squares are exactly the target's.
6. A show is called complete only when the robot has exactly matched every drawing, as placed, in
   order. Each act starts on the squares that the one before left.
7. The animation shows the plans that were checked, move for move. Through the whole film the robot
   is one piece, and no module jumps or leaves the stage. Its captions, colors and outlines are true
   at every moment.
8. Trimming only takes modules away, and leaves every shape in one piece, with as many as the
   smallest drawing has. From then on the trimmed shape stands for its drawing, in rule 6 too.
9. No drawing is trimmed without `--trim`, or without the summary saying so.
10. An ordinary file that the command would accept as a drawing, or refuse only for being in pieces,
    is never replaced by the film. A refused run changes no file.
11. A pair that's at most two moves apart is completed in the fewest moves.
12. A film on a hidden slide shows nothing, at any moment.
13. Byte-order marks at the start of a file change no answer.

## Other rules
- A swing needs just the square at its corner and the square where it lands.
- An act may have no moves.
- A placed target may lie left of or above the drawings' first square. Each is placed by the shape
  before it, so a long show can drift, and then the act that `--loop` adds has to travel back.
- With several acts or `--place`, the summary has a line for each act played. A shift appears only
  with `--place`, and never for the act that `--loop` adds.
- Every drawing is read before any sizes are compared, and both come before any planning. Without
  `--trim`, and with three or more drawings, the first whose size differs from the start's is named.
- A drawing that's in pieces is refused even if trimming would have left just one of them.
- `--trim` passes over a module for as long as it holds the rest together, and the summary doesn't
  mention that.
- A trimmed drawing is planned just as if those modules had been erased from its file.
- The summary names a trimmed drawing even if the show is stuck before it. Names are compared as
  they're spelled, so `a.txt` and `./a.txt` get a line each.
- A drawing with any other character, including a tab, is refused, with its line and column.
  A file that isn't UTF-8, such as one that Windows saved as UTF-16, is refused with no position.
- An `-o` that's one of the show's own drawings is refused as that drawing is read, under the show's
  name for it. So `bar hook -o ./hook` says `hook`.
- An `-o` that's a drawing outside the show is refused after the sizes are compared, under the name
  that `-o` gives it. So is a drawing that's put there during the planning.
- An `-o` that names a folder, or lies in a missing one, is reported after the sizes are compared, and
  before any trimming.
- A carriage return with no line feed after it is a stray character, so `-o` replaces a file that
  has one.
- The summary and the map go to standard error, so standard output holds only the SVG.
- If the pipe that the SVG is printed to closes early, the command ends quietly with 141, not 3.
- The same drawings and options always give the same SVG.
- A complete show's animation repeats, and without `--loop` it cuts back to the start to do so.
- A stuck show plays once, and stays on its last picture. The unfilled squares, the reason and the
  map are those of the act that's stuck.
- The animation holds the first shape for 1 second, the last for 3, and each one between acts for 2,
  even after an act with no moves. That's on top of `--seconds`, and all the moves go at one pace.
- Outlines and colors follow the current act's target, and switch when the next act begins.
- With several acts, captions read "Act 2 of 3, trip 5 of 40", and "Act 2 of 3 done" during its
  hold. The first caption counts the modules, and the last is the headline.
- In a stuck show, "of 3" counts the acts that were asked for. One that's stuck in the first of them
  still has act captions, and a summary line for that act.
- The stage fits the acts that are played, so it leaves no room for those after a stuck one.
- Where a square is under 2 of the film's 960 pixels wide, the floor is one shade, with no grid.
- A film's ids all begin with `blockbot-`, so a page that it's pasted into should use no such id.
- A viewer that can't animate shows the end of the show.
- A stuck act shows the attempt that went forward from its start, with no unwinding.
