# Reviews

## 2027-01-08, after `--trim`
**No bug was found.**

### What was tried
- 3,000 random shows of 1 to 70 modules, with mixes of the options. A separate checker replayed each
  SVG from its text, and compared the moves, colors, outlines, captions, holds and totals with the
  rules. It worked out the trimming itself, and for up to 14 modules, the best of the nine places.
- Every pair of shapes of 2 to 6 modules (51,026), and 3,000 mazes. All were completed.
- Nine films in Chromium, at about 600 moments each: looping, stuck and trimmed ones, acts with no
  moves, and `--seconds` of 1 and 100000. No modules overlapped, and no color or "done" was untrue.
- Large input: 2,500 modules, a show of 500 acts, a target 20,000 squares away, rings and lattices.
  The times agree with README.md.
- Files: CRLF, a byte-order mark, odd names, pipes, a drawing given twice, the SVG fed back in, a
  full disk, and an `-o` that reaches a drawing by a hard link, a linked folder or `..`.

### For the owner to decide
Each of these follows README.md or NOTES.md, or is left open by them, but could hurt a user.
1. **A slip with `-o` loses a drawing.** `blockbot -o heart.txt robot.txt cottage.txt`, with the
   SVG's name forgotten, replaces heart.txt with the SVG and exits with 0. Only the drawings in the
   show are protected. Should `-o` refuse to replace any file that's a drawing?
2. **`--trim` can take a shape's inner modules, and doesn't say so.** This is the open question in
   NOTES.md. Trim examples/spiral.txt to a row of 35, and it loses line 3, column 3, and lines 9 and
   10, column 5. Those are the spiral's inner tips, 2.7 to 3.6 squares from its center, while its
   corners stay, at 6.3. The summary only says "Trimmed 3 modules", and the ticket says that the
   farthest go first. Is that wanted, or should the summary say when a module was passed over?
3. **A summary that can't be printed is lost without an error.** With standard error on a full disk
   (`2>/dev/full`), a `--trim` show is saved and exits with 0, so nothing says that it was trimmed.
4. **`--place` makes a slow pair take minutes, with no sign of progress.** Two thinly branched shapes
   of 500 modules took 107 s with it, and a similar pair 10 s without. The ticket for `--place`
   allows nine times as many plans, but the times in README.md are for one.

## 2027-01-08, a second look
**No bug was found.** This review looked where the one above didn't, and its four questions stand.

### What was tried
- 8,000 pairs of trees, grids, combs, spirals, nested rings and shapes full of holes, mostly of 40 to
  200 modules. Half were built from a known plan of 1 to 5 trips. Then 30,000 small pairs that are
  two short trips apart, and 5,000 pairs of shapes with few free modules on the outside. All were
  completed, and each pair that's one trip apart took just that trip's moves.
- 600 placed, looping shows of 20 to 60 modules, 16 of them stuck. Each act had the same moves and
  trips as its pair run alone, and each shift was the best of the nine places run one by one.
- Seven films in Chromium, at 400 moments each, mostly in later repeats. They had up to 1,024
  modules, 287,555 moves or 180 acts, and one was drawn 100,000 squares from the corner. The still
  modules were one piece, none overlapped, and no "done" was untrue. With 1,024 modules the film
  played at 43 frames a second. No other browser was at hand.
- Films inside a web page, as `<img>` and pasted in, alone and side by side.
- About 50 odd command lines: closed streams, `-`, `--`, repeated options, names that aren't UTF-8,
  an `-o` that's a named pipe or a broken link, and eight runs that save to one file at once.

### For the owner to decide
None of these is ruled out by SPEC.md, README.md or NOTES.md, but each could hurt a user.

5. **Two moves can become 538.** README.md says that a plan isn't always the shortest, but not how
   far off it can be. Here the module at line 3, column 4 can swing down and right, and then the one
   at line 4, column 6 can slide right. The command takes 538 moves in 33 trips, and with
   `--no-unwind` it's stuck after 0 moves. Another pair, of 156 modules, took 22,438 where 62 would do.

       START          TARGET
       ....#.##       ....#.##
       ....#.#        ....#.#
       .#.#####       .#..####
       ###..#.####    ###.#.#####
       ..#####.#      ..#####.#
       ....#.#        ....#.#
       ......##       ......##

6. **`--place` can take minutes to find that nothing has to move.** A thinly branched drawing of 500
   modules, given twice in a row, took 81 s to say "0 moves". One of 1,000 was stopped after 150 s.
   Without `--place`, a drawing of 500 given twice takes a millisecond. The ticket allows nine plans,
   but no place can beat a middle one that needs no moves. This is a sharper case of 4.
7. **A film that's pasted into a page's HTML shows through a hidden slide.** Put the SVG of
   README.md's looping show in a `<section style="visibility:hidden">`. Its caption, trail and target
   outlines still appear, over the slide that's showing. It also makes the page's own text of class
   `caption` 26 pixels high. Should README.md say to use `<img>`?
8. **A mistyped `-o` is found only after the planning.** With `-o nodir/x.svg`, two shapes of 500
   modules were planned for 9 s, and then the command exited with 3 and the plan was lost. With
   `--place` that could be minutes.
9. **A drawing is read whole before it's checked, with no limit on its size.** Given `/dev/zero`, the
   command ran until it was killed, with no message.
