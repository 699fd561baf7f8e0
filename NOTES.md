# Notes

## Rules that must always hold
1. The needle never leaves the hoop, even in the middle of a jump.
2. A long move is made of short steps that add up to it exactly, so a design never drifts.
3. A jump longer than the workshop's limit always has a thread cut before it, however many steps it takes.
4. A file reads back as it was written, and a damaged one is refused.
5. With any shift, a split's files sew every stitch and drop every sequin once, in its own color and its own place on the cloth.
6. Every hoop position after the first starts on two well-separated crosses that are already on the cloth.
7. In a split, no mark has a hole within the clearance of any sequin's center. Nor has any file after the one that drops the sequin, except at the center of a sequin elsewhere.
8. A split is refused for its marks only when some cross really has no clear place.
9. `--stitch-length` itself adds no hole nearer than 3 mm to a sequin's center.
10. No hole of a fill is more than 0.1 mm outside its shape, or more than 0.1 mm inside a cutout.
11. Every run of a fill is sewn exactly once, so there's no bare or doubled row.
12. Satin covers the outside of every corner, and has no hole more than half of WIDTH plus 0.1 mm from its path.

## Other rules

### Files
- A jump is measured in a straight line from the last hole to the next. One of exactly the limit isn't cut.
- Every file starts with a cut and a color change, and its counts include those.
- One position's file can't be mirrored, scaled or split, since it would no longer line up with the others.
- An output file is replaced if it exists, unless it's the input.
- A split's folder can't be given as `.` or as a link. The refusal of a folder says what to give, and exits with 3.

### Paths
- A color's opacity is rounded to one of 256 steps, as its channels are, before it's checked.
- A `thread` or style line ends a path. `sequin` and `circle` start a new one, as `move` does, and a `line` after one goes on from there.
- Holes are rounded to 0.1 mm, so a stitch can be slightly longer than was asked.
- Satin is evenly spaced from each corner to the next, or along the whole path if it has none. The widest can get holes down its middle, where its stitches are too long for the format.
- A curve's turn is measured by its true direction at the joint, and a line or a curve of no length is passed over. There's no corner inside one curve, however sharply it bends, or where two paths meet.
- `compile` doesn't know a sequin's size, so near ones may overlap.

### Fills
- A `move` with nothing drawn from it isn't a path, so it's neither a shape nor a cutout, and doesn't end a shape.
- A `cutout` has no path after it if anything is drawn before a `move` or a `circle`, or if another `cutout` or the shape's end comes first. The refusal names the cutout's line.
- A refused shape is named by the first line that draws it. One that reaches beyond 3276.7 mm is only refused if a hole does.
- A row through a point of a path is broken there if a gap opens just above it. A slit or a cutout with no width breaks nothing.
- A run lies above another if they share some x, even if only their ends do.
- A sequin keeps MARGIN from every part of the paths, including the line that closes one and a star's inner strokes.
- The thread that may pass over a cutout is a jump, a stitch to the next row, or one between neighboring sequins.

### Splits
- A stitch goes to the position whose center is nearest to its middle, and so does its sequin unless it has to wait.
- A stitch of no length doesn't count as a sequin's stitch, so it leaves no plain hole when the sequin moves.
- A position that takes a path up at a sequin drops the sequin there, and doesn't go down that hole twice.
- A position with nothing to sew is left out, unless it bridges a gap in the design or its only sequins have gone to later ones. It then sews only marks.
- Each bridge is a shortest way from the positions so far to the nearest work that's left.
- The crosses' usual places are at a quarter and three quarters of each shared side. A split into one position gets none.
- Of equally near clear places, a cross takes the lowest, and then the leftmost.
- Only a cross's holes have to be clear, and only of sequins. Its thread may pass nearer, and it may lie on other stitching or on another cross.
- A shift doesn't need a position centered beyond 3276.7 mm if the nearest positions that are in range can reach the design's edge. Those then take its work.
- A refusal for a stitch on a seam also suggests a larger hoop, if the overlap that it suggests needs one.
- Refusals come in this order: a center out of range, a stitch that leaves its hoop, a cross with no clear place, a sequin that's out of reach, and the folder. If several crosses have no place, the message names one, and of several sequins it names the design's first.
