# Notes

## Open questions
None.

## Rules that must always hold
1. The needle never leaves the hoop, even in the middle of a jump.
2. A long move is made of short steps that add up to it exactly, so a design never drifts.
3. Every sequin is dropped once, in its own place, across all the files of a split.
4. A jump longer than the workshop's limit always has a thread cut before it, however many steps it takes.
5. A split sews every stitch of the design once, in its own color.
6. Every hoop position after the first starts on two well-separated crosses that are already on the cloth.
7. A file reads back as it was written, and a damaged one is refused.
8. No hole of a mark is nearer to a sequin's center than the clearance, in any file of a split.
9. A split is refused for its marks only when some cross really has no clear place.
10. No hole of a fill is more than 0.1 mm outside its shape, or more than 0.1 mm inside a cutout.
11. Every run of a fill is sewn exactly once, so there's no bare or doubled row.
12. Shifting the seams never shifts the embroidery on the cloth.
13. With no `--shift`, or with `0,0`, a split's files are byte for byte those of the smallest grid that's centered on the design.
14. No file of a split makes a hole within the clearance of a sequin that an earlier file dropped, except at the center of a sequin elsewhere.
15. `--stitch-length` adds no hole nearer than 3 mm to a sequin's center, apart from the steps of a stitch too long for the format.
16. Satin covers the outside of every corner, and has no hole more than half of WIDTH plus 0.1 mm from its path.

## Other rules
- A jump is measured in a straight line from the last hole to the next. One of exactly the limit isn't cut, and one that goes nowhere is left out.
- A file remembers its jump limit. `mirror`, `scale` and `split` keep it unless they're given another, and work out the cuts again.
- Every file starts with a cut and a color change, and its counts include those.
- A color's opacity is rounded to one of 256 steps, as its channels are, before it's checked.
- In a paths file, `sequin` and `circle` start a new path, as `move` does. A `line` after one goes on from there.
- Satin is evenly spaced from each corner to the next, or along the whole path if it has none. A curve's turn is measured by its true direction at the joint, and a line or a curve of no length is passed over.
- There's no corner inside one curve, however sharply it bends, or where two paths meet. A `thread` or style line ends a path.
- A `move` with nothing drawn from it isn't a path, so it's neither a shape nor a cutout, and doesn't end a shape.
- A `cutout` has no path after it if anything is drawn before a `move` or a `circle`, or if another `cutout` or the shape's end comes first. The refusal names the cutout's line.
- A refused shape is named by the first line that draws it. One that reaches beyond 3276.7 mm is only refused if a hole does.
- A row that's on a corner is broken there if a gap opens just above it. A slit or a cutout with no width breaks nothing.
- Two runs share some x even if only their ends do.
- A sequin keeps MARGIN from every part of the paths, including the line that closes one and a star's inner strokes.
- Only a fill's holes keep out of its cutouts. A stitch to the next row, or between neighboring sequins, may pass over one, and so may a jump.
- The limit of 10,000,000 holes is for each shape, and not for the design.
- `compile` gives a place only one sequin, however many paths meet there. It doesn't know a sequin's size, so near ones may overlap.
- `scale` doesn't respace sequins, satin or fills. It merges plain holes that coincide in a row.
- Holes are rounded to 0.1 mm, so a stitch can be slightly longer than was asked. One of over 12.7 mm on either axis is always divided, so the widest satin can get holes down its middle.
- A stitch goes to the position whose center is nearest to its middle, and so does its sequin unless a later position sews near that. Each position keeps the design's order, but within half a stitch of a seam, the later position's stitches lie on top.
- A sequin stays in its own position if later holes are exactly the clearance away, and always with a clearance of 0.
- A stitch of no length doesn't count as a sequin's stitch, so it leaves no plain hole when the sequin moves.
- A position that takes a path up at a sequin drops the sequin there, and doesn't go down that hole twice.
- A position whose only sequins go to later ones keeps its file, and sews only marks.
- A `--shift` that slides the grid off part of the design adds the fewest rows and columns that cover it. That can take more hoopings, even for a design that fits one hoop.
- A `--shift` that needs a position centered beyond 3276.7 mm is refused, before any stitch or cross is looked at. It doesn't need one if the nearest positions that are in range can reach the design's edge, and those then take its work.
- A split that's refused for a stitch on a seam suggests an overlap as long as the longest stitch, and a larger hoop if that overlap needs one.
- Positions with nothing to sew are left out, unless they bridge a gap in the design. Those sew only marks. Each bridge is a shortest way from the positions so far to the nearest work that's left.
- Marks are 4 mm crosses, whose usual places are at a quarter and three quarters of each shared side. A split into one position gets none.
- A cross that moves keeps to its own half of the shared side, so the two never come closer together along it. Of equally near clear places it takes the lowest, and then the leftmost.
- Only a cross's holes have to be clear, and only of sequins. Its thread may pass nearer, and it may lie on other stitching or on another cross.
- A stitch that leaves its hoop is reported before a cross with no clear place, and that before a sequin that's out of reach. If several crosses have none, the message names one, and of several sequins it names the design's first. The folder is only looked at after all of these.
- One position's file can't be mirrored, scaled or split, since it would no longer line up with the others.
- An output file is replaced if it exists, unless it's the input. A split's folder has to be new or empty, and can't be given as `.` or as a link. Its refusal says so, and exits with 3.
- A split's empty folder has to be the user's own. It gets its mode and group back just after its files appear, so a split that's killed in between leaves them unset. An access list isn't kept, and the files get the group that a new file beside the folder would.
