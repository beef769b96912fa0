# Reviews

## 2027-01-08, after `--trim`
**No bug was found.**

### What was tried
- 3,000 random shows of 1 to 70 modules, with mixes of the options. A separate checker replayed each
  SVG from its text, and compared the moves, colors, outlines, captions, holds and totals with the
  rules. It worked out the trimming itself, and for up to 14 modules, the best of the nine places.
- Every pair of shapes of 2 to 6 modules (51,026), and 3,000 mazes. All were completed.
- Nine films in Chromium, at about 600 moments each: looping, stuck and trimmed ones, acts with no
  moves, and `--seconds` of 1 and 100000. No modules overlapped, and no color or "done" was untrue.
- Large input: 2,500 modules, a show of 500 acts, a target 20,000 squares away, rings and lattices.
  The times agree with README.md.
- Files: CRLF, a byte-order mark, odd names, pipes, a drawing given twice, the SVG fed back in, a
  full disk, and an `-o` that reaches a drawing by a hard link, a linked folder or `..`.

### For the owner to decide
Each of these follows README.md or NOTES.md, or is left open by them, but could hurt a user.
1. **A slip with `-o` loses a drawing.** `blockbot -o heart.txt robot.txt cottage.txt`, with the
   SVG's name forgotten, replaces heart.txt with the SVG and exits with 0. Only the drawings in the
   show are protected. Should `-o` refuse to replace any file that's a drawing?
2. **`--trim` can take a shape's inner modules, and doesn't say so.** This is the open question in
   NOTES.md. Trim examples/spiral.txt to a row of 35, and it loses line 3, column 3, and lines 9 and
   10, column 5. Those are the spiral's inner tips, 2.7 to 3.6 squares from its center, while its
   corners stay, at 6.3. The summary only says "Trimmed 3 modules", and the ticket says that the
   farthest go first. Is that wanted, or should the summary say when a module was passed over?
3. **A summary that can't be printed is lost without an error.** With standard error on a full disk
   (`2>/dev/full`), a `--trim` show is saved and exits with 0, so nothing says that it was trimmed.
4. **`--place` makes a slow pair take minutes, with no sign of progress.** Two thinly branched shapes
   of 500 modules took 107 s with it, and a similar pair 10 s without. The ticket for `--place`
   allows nine times as many plans, but the times in README.md are for one.
