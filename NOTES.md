# Notes

## Rules that must always hold
1. The modules that stay still are one piece during every move. Touching at a corner doesn't count.
2. Every move is one module's slide along two neighbors, or its swing around one neighbor's corner.
3. No module passes through another, or lands on one.
4. The number of modules never changes.
5. A plan is called complete only when the occupied squares are exactly the target's.
6. A show is called complete only when the robot has exactly matched every drawing, as placed, in
   order. Each act starts on the squares that the one before left.
7. The animation shows the plans that were checked, move for move. Through the whole film the robot
   is one piece, and no module jumps or leaves the stage. Its captions, colors and outlines are true
   at every moment.
8. Trimming only takes modules away, and leaves every shape in one piece, with as many as the
   smallest drawing has. From then on the trimmed shape stands for its drawing, in rule 6 too.
9. No drawing is trimmed without `--trim`, or without the summary saying so.
10. An ordinary file that the command would accept as a drawing, or refuse only for being in pieces,
    is never replaced by the film. A refused run changes no file.
11. A pair that's at most two moves apart is completed in the fewest moves.
12. A film on a hidden slide shows nothing, at any moment.
13. Byte-order marks at the start of a file change no answer.

## Other rules
These are the ones that neither SPEC.md nor README.md gives.

### Input and errors
- The checks all come before any trimming or planning. They're made in this order, and the first
  that fails is the one that's reported:
  1. Each drawing in turn has to be readable, not be the file that `-o` names, and be well drawn. So
     one that's in pieces is refused even if trimming would have left just one of them. A clash with
     `-o` is reported under the show's name for the drawing, so `bar hook -o ./hook` says `hook`.
  2. Without `--trim`, the sizes have to agree. Of three or more drawings, the first whose size
     differs from the start's is named.
  3. `-o` mustn't name any other drawing, which is reported under the name that `-o` gives it. This
     is checked again at the save, in case a drawing was put there during the planning.
  4. `-o` mustn't name a folder, or lie in a missing one.
- A stray character is reported with its line and column. A tab is one, and so is a carriage return
  with no line feed after it. A file that isn't UTF-8, such as one that Windows saved as UTF-16, is
  refused with no position.
- If the pipe that the SVG is printed to closes early, the command ends quietly with 141, not 3.

### Plans
- A swing needs just the square at its corner and the square where it lands.
- A placed target may lie left of or above the drawings' first square. Each is placed by the shape
  before it, so a long show can drift, and then the act that `--loop` adds has to travel back.
- A trimmed drawing is planned just as if those modules had been erased from its file.
- A stuck act is the attempt that went forward from its start, with no unwinding. The unfilled
  squares, the reason and the map that a stuck show gives are that act's.

### The summary
- With `--place`, or if several acts were asked for, there's a line for each act that's played, even
  if only the first is. A shift appears only with `--place`, and never for the act that `--loop` adds.
- A trimmed drawing is named even if the show is stuck before it. Names are compared as they're
  spelled, so `a.txt` and `./a.txt` get a line each. A module that was passed over isn't mentioned.

### The film
- The same drawings and options always give the same SVG.
- A complete show repeats, and without `--loop` it cuts back to the start to do so. A stuck show plays
  once, and stays on its last picture. A viewer that can't animate shows the end of either.
- The first shape is held for 1 second, and the last for 3. An act may have no moves, and still has
  its hold. The holds are on top of `--seconds`, and all the moves go at one pace.
- Outlines and colors follow the current act's target, and switch when the next act begins.
- The first caption counts the modules, and the last is the summary's headline. If several acts were
  asked for, those between read "Act 2 of 3, trip 5 of 40", and "Act 2 of 3 done" during the hold.
  "Of 3" counts the acts that were asked for, even if the show is stuck in the first.
- The stage fits the acts that are played, so it leaves no room for those after a stuck one. Where a
  square is under 2 of the film's 960 pixels wide, the floor is one shade, with no grid.
- A film's ids all begin with `blockbot-`, so a page that it's pasted into should use no such id.
