# Reviews

## 2027-01-08, at f129969

**No bug found.** Some behavior that the rules allow could still hurt, and is listed below for the owner.

### What was tried, on the built program
- 1,325 random splits, with shifts up to 500 mm and designs at the format's limit, read by a new reader written from
  FORMAT.md. In the 1,128 that weren't refused, the stitches, sequins, lone holes, cuts, marks, headers, thread
  estimates and the plan's centers were right. So were the grid and each stitch's position, which were checked wherever
  the whole grid was in range. No refusal left a folder. About a fifth of the designs were also mirrored and scaled.
- 4,000 filled polygons with cutouts and many ties, against a model in exact fractions. Every hole, its order and its
  jump matched. 200 circles with a cutout, filled at any angle, kept within 0.1 mm.
- A small file cut short at each byte, damaged at each byte, and doubled. All were refused.
- Pipes, links, an output that's the input, odd folders, odd spellings of `--shift`, odd thread names, and paths of
  little or no length.
- A filled circle 3.8 m across, one of sequins 6.4 m across, 10,000 cutouts, an outline of 200,000 lines, and a split
  into 5,783 positions. Each command took about a second or less.

### For the owner to decide, worst first
In these inputs, `;` separates the lines of a paths file.

1. **A split can sew the background through sequins that are already on the cloth, with no warning.** Compile
   `thread teal; fill 0.4 3; move -80 -20; line 80 -20 80 20 -80 20; thread gold; sequin -1 0` and split it with
   `--hoop 100x100`. The whole design drops its sequin last. In the split, file 1 drops it, and file 2 then makes 12
   holes within 2.5 mm of its center, so through a 5 mm sequin. The same happens to 27 of the 593 sequins in
   `thread teal; fill 0.4 3; circle 0 0 140; thread gold; sequin-fill 10 3; circle 0 0 140` with `--hoop 130x180`.
   NOTES.md allows a later position's stitches to lie on top at a seam, and the last ticket keeps today's files. But the
   ticket on marks says that such a hole cracks the sequin and can break the needle. Should a split avoid this, or warn?
2. **A small shift can add a hooping and a seam.** `thread gold; move -90 0; line 90 0` with `--hoop 100x100` takes two
   positions, and three with `--shift 2.6,0`. A 20 mm line, `thread gold; move -10 0; line 10 0`, with `--shift 45,0`
   is cut in two, though the first of its positions, at (-40.0, 0.0), holds all of it. This is NOTES.md's first question.
3. **A cross can be sewn over before the position that lines up on it.** Split
   `thread teal; fill 0.4 3; move -70 -70; line 70 -70 70 70 -70 70; thread gold; sequin-fill 5 1; circle -20 0 20`
   with `--hoop 100x100`. The sequins move one of file 1's crosses to (-1.3, -2.5). File 2's fill makes 7 holes within
   2 mm of its center, which partly covers it, and file 3 then starts on it.
4. **A sequin fill's thread can cross a cutout.**
   `thread gold; sequin-fill 12 1; move -20 -20; line 20 -20 20 20 -20 20; cutout; circle 6 0 4.5` has a stitch from
   (12, 0) to (0, 0), across the middle of the 9 mm bare patch. No jump limit cuts a stitch. NOTES.md allows it, but if
   the patch is cut out as an eye, the thread that holds the row's sequins is cut too.
5. **A split replaces an empty folder with a new one.** In an empty folder `out`, `-o .` says to give the folder by its
   own name. `-o ../out` then succeeds, but `ls` shows nothing until you enter the folder again. And a shared folder
   with mode 2775 came back as 755, so its group could no longer write there.
6. **A hand-made file's extra cuts are lost.** Take a file with a 10 mm limit, and a cut before an 8 mm jump. Its mirror
   image has no cut there. NOTES.md says that cuts are worked out again.

## 2027-01-08, a second review, at 7972591

**No bug found.** This one looked where the first didn't. The first one's six questions are still open.

### What was tried, on the built program
- 2,500 paths of lines, curves and circles in `running`, `satin` and `sequins`, against a model of even spacing. Running
  stitches and sequins were within 0.08 mm of it. So was satin's typical path, but its edge was up to 1.3 mm off at the
  tightest bends, and a hole exactly where a path doubles back may go to either side. In 52 paths a stitch was divided
  or a repeated hole merged, so those weren't compared hole by hole.
- 3,000 sequin fills with cutouts and many ties, against an exact model. Every sequin, its order and its jump matched.
  300 fills of both kinds, with Bézier outlines and cutouts, kept to their shapes and margins.
- 6,000 random runs of paths commands, with tiny and zero lengths. Odd numbers, colors and line endings, and the fan
  twice in one file. Nothing crashed, and no hole got two sequins.
- 1,200 hand-made files, with up to 300 threads and their own basting, through `mirror`, `scale --stitch-length` and
  `split`. No sequin was lost, and each split kept every stitch, in the design's order within a file.
- 4,000 files that were altered and then given a right checksum. None that a separate reader refused was accepted.
- 600 scattered designs. Every bridge was a shortest one, and the plan's map was right.
- Two splits into one folder at once, splits killed at 50 moments, writes that fail partway, hard links and long names.
  The output was always whole or absent, and a failed write left the old file as it was.
- 65,535 threads, 90,000 shapes, 7 million sequins, and a split into 11,457 positions. The slowest command took 14 s,
  to refuse a split of those sequins with a 500 mm overlap and a 20 mm clearance.

### For the owner to decide, worst first
In these inputs, `;` separates the lines of a paths file.

1. **`scale --stitch-length` adds holes through sequins, with no warning.** It divides the stitch between two sequins
   like any other. Scale `thread gold; sequins 6; move 0 0; line 12 0` with `--percent 110 --stitch-length 2.5`, and the
   needle goes down 2.2 mm from the center of the sequin that it has just dropped, so through a 5 mm one. With
   `--percent 150 --stitch-length 2.5`, which restores the running stitch's length, that happens to 91 of the 96 sequins
   in examples/fan.paths. It happens to none in the fan as compiled, or with README.md's `--stitch-length 7`. The help
   says "any stitch", and the program doesn't know a sequin's size. But the ticket on marks says that such a hole cracks
   the sequin and can break the needle. Should those stitches be left whole, or their new holes keep a clearance?
2. **No file ends with a cut, so its last thread may not be tied off.** README.md takes the machine to tie off at a cut,
   and says nothing of a file's end. The compiled fan's last record is a sequin. Split with `--hoop 130x180`, all six of
   its files end on a hole too. `scale --percent 100` also drops a hand-made file's closing cut, and the stitches that it
   makes in one place before that. Does the machine tie off by itself at the end?
3. **`compile` sews through earlier sequins, with no warning.** In
   `thread gold; sequins 6; move -30 0; line 30 0; thread teal; fill 0.4 3; circle 0 0 20`, the fill makes holes within
   2.5 mm of the centers of 7 of the 11 sequins. That's the order asked for, but nothing says to put sequins last.
4. **A row of sequins can be nearly twice as crowded as its SPACING, and skips corners.**
   `thread gold; sequins 6; move 0 0; line 6.1 0` drops three sequins about 3 mm apart, so 5 mm ones overlap. In
   `thread gold; sequins 6; move 0 0; line 20 0 20 20 0 20; close`, two corners get a sequin and two don't. README.md
   says "up to SPACING apart", and NOTES.md allows overlaps.
5. **Satin leaves the outside of a sharp corner bare.** `thread gold; satin 6 0.4; move 0 0; line 20 0 20 20` makes no
   hole in the 3 mm square below and to the right of (20, 0), so a border has a notch at each corner.
6. **A fill is sewn over the crosses that its own file starts on.** Split
   `thread teal; fill 0.4 3; move -80 -40; line 80 -40 80 40 -80 40` with `--hoop 100x100`. File 2 bastes both crosses,
   and its fill then makes 12 and 8 holes within 2 mm of their centers. Lining up isn't affected, but the plan says to
   pull the crosses out at the end, and by then they're partly under the fill.
