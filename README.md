# stitches

Compiles paths into embroidery files for a carnival workshop's machine, mirrors and scales them, and divides a large
design among overlapping hoop positions. [FORMAT.md](FORMAT.md) describes the files.

    stet build -o tmp/stitches
    cd tmp
    ./stitches compile ../examples/fan.paths -o fan.stitch --jump-limit 8
    ./stitches mirror fan.stitch -o flipped.stitch --flip vertical
    ./stitches scale fan.stitch -o large.stitch --percent 150 --stitch-length 7
    ./stitches split large.stitch -o hoops --hoop 200x200 --overlap 20
    ./stitches info hoops/hoop-01.stitch

Lengths are in millimeters. `info --records` lists every needle move, and each command has a `--help`.

`split` makes a folder with a file for each position, numbered in sewing order, and plan.txt, which has a map of the
positions and estimates of their thread. Neighboring positions baste the same two crosses on the seam between them.
Hoop the cloth so that a file's first crosses fall on those already there. Only `split` knows the hoop's size, so use
it on a small design too, which it centers in one file.

The exit code is 1 if the input is refused, 2 for a wrong command line, and 3 if a file can't be read or written.

## Paths

A paths file has a command on each line, and `//` starts a comment. x runs to the right and y runs up.
Mirroring and scaling are about (0, 0).

| Command | What it does |
|-|-|
| `thread NAME COLOR` | Changes thread, as in `thread sun #d4a017`. A name that's been used before, or is a color such as `teal`, needs no COLOR |
| `running LENGTH` | Sews the following paths in stitches of up to that length. A file starts with `running 2.5` |
| `satin WIDTH SPACING` | Sews them as a zigzag that advances up to SPACING with each stitch |
| `sequins SPACING` | Sews them as rows of sequins, up to SPACING apart |
| `move X Y` | Starts a path |
| `line X Y ...` | Continues it in straight lines |
| `curve X1 Y1 X2 Y2 X Y` | Continues it in a cubic Bézier curve |
| `close` | Returns to its start |
| `circle X Y RADIUS` | Sews a circle |
| `sequin X Y` | Drops one sequin |

## What's proved, and what's tested

These are proved of the records that a design is turned into, for any run that finishes:
- In each file of a split the needle stays inside the hoop, including jumps and marks. The split tests each hole, and
  refuses the design if one is outside, but it never does so when the overlap is as long as the longest stitch.
- The steps of a long move add up to it exactly.
- Between them, a split's files drop each of the design's sequins once, in its place, and no others.
- Every jump longer than the limit has a cut before it.

It's also proved that mirroring a design twice restores it, that scaling keeps the number of sequins, and that each
record's bytes read back as that record.

The jump limit, and a position's hoop, are checked again whenever a file is written or read.

The rest is only tested: reading paths and placing their stitches, where mirroring and scaling put each hole, that a
split sews each stitch once in its color, the marks and the order of positions, thread estimates, headers and
checksums, the command line, and that a crash leaves no partial output. test/large_panel.py, which needs Python 3,
checks a 6.5 m panel with a separate reader. Nothing has been sewn on a real machine.
