# Reviews

## 2027-01-08, at f129969

**No bug found.** Some behavior that the rules allow could still hurt, and is listed below for the owner.

### What was tried, on the built program
- 1,325 random splits, with shifts up to 500 mm and designs at the format's limit, read by a new reader written from
  FORMAT.md. In the 1,128 that weren't refused, the stitches, sequins, lone holes, cuts, marks, headers, thread
  estimates and the plan's centers were right. So were the grid and each stitch's position, which were checked wherever
  the whole grid was in range. No refusal left a folder. About a fifth of the designs were also mirrored and scaled.
- 4,000 filled polygons with cutouts and many ties, against a model in exact fractions. Every hole, its order and its
  jump matched. 200 circles with a cutout, filled at any angle, kept within 0.1 mm.
- A small file cut short at each byte, damaged at each byte, and doubled. All were refused.
- Pipes, links, an output that's the input, odd folders, odd spellings of `--shift`, odd thread names, and paths of
  little or no length.
- A filled circle 3.8 m across, one of sequins 6.4 m across, 10,000 cutouts, an outline of 200,000 lines, and a split
  into 5,783 positions. Each command took about a second or less.

### For the owner to decide, worst first
In these inputs, `;` separates the lines of a paths file.

1. **A split can sew the background through sequins that are already on the cloth, with no warning.** Compile
   `thread teal; fill 0.4 3; move -80 -20; line 80 -20 80 20 -80 20; thread gold; sequin -1 0` and split it with
   `--hoop 100x100`. The whole design drops its sequin last. In the split, file 1 drops it, and file 2 then makes 12
   holes within 2.5 mm of its center, so through a 5 mm sequin. The same happens to 27 of the 593 sequins in
   `thread teal; fill 0.4 3; circle 0 0 140; thread gold; sequin-fill 10 3; circle 0 0 140` with `--hoop 130x180`.
   NOTES.md allows a later position's stitches to lie on top at a seam, and the last ticket keeps today's files. But the
   ticket on marks says that such a hole cracks the sequin and can break the needle. Should a split avoid this, or warn?
2. **A small shift can add a hooping and a seam.** `thread gold; move -90 0; line 90 0` with `--hoop 100x100` takes two
   positions, and three with `--shift 2.6,0`. A 20 mm line, `thread gold; move -10 0; line 10 0`, with `--shift 45,0`
   is cut in two, though the first of its positions, at (-40.0, 0.0), holds all of it. This is NOTES.md's first question.
3. **A cross can be sewn over before the position that lines up on it.** Split
   `thread teal; fill 0.4 3; move -70 -70; line 70 -70 70 70 -70 70; thread gold; sequin-fill 5 1; circle -20 0 20`
   with `--hoop 100x100`. The sequins move one of file 1's crosses to (-1.3, -2.5). File 2's fill makes 7 holes within
   2 mm of its center, which partly covers it, and file 3 then starts on it.
4. **A sequin fill's thread can cross a cutout.**
   `thread gold; sequin-fill 12 1; move -20 -20; line 20 -20 20 20 -20 20; cutout; circle 6 0 4.5` has a stitch from
   (12, 0) to (0, 0), across the middle of the 9 mm bare patch. No jump limit cuts a stitch. NOTES.md allows it, but if
   the patch is cut out as an eye, the thread that holds the row's sequins is cut too.
5. **A split replaces an empty folder with a new one.** In an empty folder `out`, `-o .` says to give the folder by its
   own name. `-o ../out` then succeeds, but `ls` shows nothing until you enter the folder again. And a shared folder
   with mode 2775 came back as 755, so its group could no longer write there.
6. **A hand-made file's extra cuts are lost.** Take a file with a 10 mm limit, and a cut before an 8 mm jump. Its mirror
   image has no cut there. NOTES.md says that cuts are worked out again.
