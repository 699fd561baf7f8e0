# stitches

Compiles paths into embroidery files for a carnival workshop's machine, mirrors and scales them, and divides a large
design among overlapping hoop positions. [FORMAT.md](FORMAT.md) describes the files.

    stet build -o tmp/stitches
    cd tmp
    ./stitches compile ../examples/fan.paths -o fan.stitch --jump-limit 8
    ./stitches mirror fan.stitch -o flipped.stitch --flip vertical
    ./stitches scale fan.stitch -o large.stitch --percent 150 --stitch-length 7
    ./stitches split large.stitch -o hoops --hoop 200x200 --overlap 20
    ./stitches info hoops/hoop-01.stitch

Lengths are in millimeters. `info --records` lists every needle move, and each command has a `--help`.

`scale --stitch-length` divides longer stitches evenly, but leaves out each new hole that would be nearer than 3 mm to the
center of any sequin. A stitch that's then too long for the format is still divided, wherever its steps fall.

`split` fills a new or empty folder with a file for each position, numbered in sewing order, and plan.txt, which has a
map of the positions and estimates of their thread. Neighboring positions baste the same two crosses on the seam between
them. Hoop the cloth so that a file's first crosses fall on those already there. The design's stitching may cover a
cross. Only `split` knows the hoop's size, so use it on a small design too, which it centers in one file.

An empty folder is replaced by a new one, which keeps its mode, and its group if you may set that. A shell that's
standing in it has to enter it again to see the files.

The positions are centered on the design. To take a seam off a place where it would show, give `--shift X,Y`, which
moves them X mm to the right and Y mm up, with their seams and crosses. So `--shift 20,-10` turns a position centered on
(-42.5, 15.0) into one centered on (-22.5, 5.0), as `info` and the plan then say. X and Y are each from -500 to 500,
with at most one decimal place and no space between them, and the default is `0,0`. The embroidery stays where it is on
the cloth, so a design that takes one position sits off center in its file. If the moved positions no longer cover the
design, more are added at the same spacing, so a shift can cost extra hoopings and bring in a new seam. A shift is
refused if it needs a position that's centered beyond 3,276.7 mm.

Each hole of a cross keeps 3 mm from the center of every sequin, or whatever `--mark-clearance` gives, from 0 to 20.
A cross that would be nearer moves to the nearest clear place that's inside both hoops, on its own half of their shared
side and no closer to the middle of it. If it has no such place, the split is refused. Leave a gap in the sequins where
the message says, or give a larger `--overlap` or a smaller `--mark-clearance`.

The same clearance keeps later positions from sewing through a sequin. If any of them make holes nearer than that to its
center, the last one drops it, at its turn in the design's order. A hole at the center of a sequin elsewhere doesn't
count. The sequin's stitches stay in their files, with a plain hole in its place. If that last position's hoop can't
reach the sequin, the split is refused, and needs a larger `--overlap` or a smaller `--mark-clearance`.

The exit code is 1 if the input is refused, 2 for a wrong command line, and 3 if a file can't be read or written.

## Paths

A paths file has a command on each line, and `//` starts a comment. x runs to the right and y runs up.
Mirroring and scaling are about (0, 0). `compile` keeps the order that's given, so sequins belong last, or what follows
may be sewn through them.

| Command | What it does |
|-|-|
| `thread NAME COLOR` | Changes thread, as in `thread sun #d4a017`. A name that's been used before, or is a color such as `teal`, needs no COLOR. A color has to be fully opaque, so list clear thread as in `thread transparent #eeeeee` |
| `running LENGTH` | Sews the following paths in stitches of up to that length. A file starts with `running 2.5` |
| `satin WIDTH SPACING` | Sews them as a zigzag that advances up to SPACING with each stitch, and goes round their corners |
| `sequins SPACING` | Sews them as rows of sequins, up to SPACING apart |
| `fill SPACING LENGTH ANGLE` | Fills them with rows of stitches of that LENGTH (1 to 10), SPACING apart (0.2 to 10). ANGLE (-180 to 180, or 0 if it's left out) turns the rows counterclockwise |
| `sequin-fill SPACING MARGIN` | Fills them with a grid of sequins, SPACING apart (1 to 12.7) and at least MARGIN (0.1 to 20) from the shape's paths |
| `cutout` | Makes the next path, begun by `move` or `circle`, a bare patch in the filled shape before it |
| `move X Y` | Starts a path |
| `line X Y ...` | Continues it in straight lines |
| `curve X1 Y1 X2 Y2 X Y` | Continues it in a cubic Bézier curve |
| `close` | Returns to its start |
| `circle X Y RADIUS` | Sews a circle |
| `sequin X Y` | Drops one sequin |

A corner is where two of a path's lines or curves meet and turn by more than 20°, including where it ends on its own
start. Satin turns on the spot there, so every point on the corner's outside that's within half of WIDTH of it is within
SPACING plus 0.1 mm of the thread.

## Fills

    // A mask with two eyes, and a ring of sequins above it.
    thread teal
    fill 0.4 3 45
    move 0 -15
    curve 60 -50  110 40  0 25
    curve -110 40  -60 -50  0 -15
    cutout
    circle -30 2 12
    cutout
    circle 30 2 12

    thread gold
    sequin-fill 6 2.5
    circle 0 60 30
    cutout
    circle 0 60 10

Under `fill` or `sequin-fill`, each path is a shape, which is closed by a straight line if it's left open. All that it
winds around is inside, so a star drawn in one stroke is solid. Its outline isn't sewn. Its cutouts may overlap each
other or its edge. The needle keeps out of a cutout, but thread may pass over a small one. A `thread`, style or `sequin`
line ends the shape, and shapes are sewn in order.

Rows and sequins lie at multiples of SPACING from (0, 0), so neighboring shapes match. A row that's exactly on an edge
counts as a hair above it. A run is an unbroken stretch of a row. Runs are sewn back and forth from the lowest up, for
as long as one lies above the last, so a ring doesn't need a cut on every row. `fill` leaves out a run that's under
0.5 mm long. Its holes are a quarter of LENGTH further on in each row, and keep 0.5 mm from those at the run's ends.

A shape is refused if it gets no hole, or more than 10,000,000. Sequins under about 6 mm apart leave no room between
them for a cross, so splitting such a fill needs cutouts on the seams or a smaller `--mark-clearance`.

`scale` doesn't respace a fill: its rows and sequins spread out or crowd together with the rest of the design. To keep
their spacing at another size, change the paths and compile them again.

## Limits and assumptions

- Cloth is taken to fill the hoop, since marks can lie far from the design. A narrow strip needs a backing under it.
- `scale` keeps every sequin, even where shrinking makes them overlap or share a hole.
- A hand-made design may use the basting thread. A split keeps those stitches, and counts their thread with the marks'.
- The jump limit is 10 mm unless `--jump-limit` gives another.
- A design can reach 3,276.7 mm each way from (0, 0).
- A shape's curves and circles are followed to within 0.001 mm, so a sequin may be that much short of its margin.
- The machine ties off at a cut and also at a file's end, and sews down each sequin, so no lock or tack stitches are
  added.
- The allowances in a thread estimate, which FORMAT.md gives, are estimates themselves.

## What's proved, and what's tested

The proofs are about a model of the machine, in src/machine.stet, and cover any run that finishes.

**Writing a design**
- The machine goes through each of the design's holes, in order, in its color and with its sequin. A stitch stays a
  stitch and a jump stays a jump, except that a jump which goes nowhere is left out, and no stitch joins two colors.
- A long move is made of steps that add up to it exactly. The only holes that are added are those of a long stitch's
  steps, which are as few as can be and keep to its line.
- Every jump longer than the limit, from one hole to the next, has a cut before it. That shorter ones are left uncut is
  only tested.
- The records of every design that a command makes pass the checks under Reading, and turning them into bytes never
  crashes.

**A split's files, with any shift**
- In each file the needle stays inside the hoop, including jumps and marks. The split checks each of the design's holes
  on every run, and refuses the design if one is outside.
- Between them, the files drop each of the design's sequins once and sew each of its stitches once, in its place on the
  cloth and in its color. They add nothing but basting. A hand-made design's own basting is sewn at least once. That a
  plain hole is kept when no stitch leads to or from another place is only tested.
- That each file keeps the design's order is only tested. The order isn't kept across a seam, so a later file can sew
  over an earlier one's stitches.
- No file makes a hole nearer than the clearance to the center of a sequin that an earlier file dropped, except at the
  center of a sequin elsewhere. It's only tested that a sequin waits no longer than it has to, what it leaves in its
  place, and that the positions, their order and their marks don't depend on that.
- Each file is centered on a position of the unshifted grid, moved by the shift, or on one that continues its rows and
  columns. The grid gains no position if it's still in range and covers the design, and `0,0` leaves it as it is. It's
  only tested that the unshifted grid is centered and as small as can be, that a shift adds as few positions as it can,
  and that each stitch goes to the nearest position.
- Each file keeps the design's threads and jump limit, and working the files out never crashes.

**A split's marks**
- Each file after the first starts by basting two marks, wholly in holes that an earlier file has basted. They're at
  least half the hoop's shorter side apart, less 0.1 mm. A file in between may have sewn over part of one. Their shape
  is only tested, and so is that gaps in the design are bridged by the shortest way.
- No hole of a mark, in any file, is nearer than the clearance to the center of any of the design's sequins. Basting
  in a hole where a hand-made design has its own doesn't count as a mark.
- The search for a cross's place finds the nearest clear one, so a cross that's clear already stays put. That the files
  have their crosses in just those places is only tested.

**When a split is refused**
- For a stitch that leaves its hoop: never when the overlap is as long as the longest stitch. That's the overlap that
  the refusal suggests. The size of hoop that it suggests is only tested.
- For a cross with no clear place: only if the cross that it names is on a seam, and has a hole too near a sequin
  wherever it may go. So never with a clearance of 0, or no sequins. That the positions on both sides of that seam are
  needed is only tested.
- For a sequin that's out of reach: only if a position that sews nearer to it than the clearance can't reach it. So
  never with a clearance of 0. That it's the last such position is only tested, and so is the order of the refusals.
- For a center beyond 3,276.7 mm: only with a shift, and a design that comes within half a hoop of that limit. It's
  only tested that such a design is accepted whenever the positions that are in range can cover it.

**Mirroring and scaling**
- Mirroring moves each hole to the other side of the chosen axis, and keeps its order, color and sequin.
- Scaling moves each hole to the nearest 0.1 mm of its scaled place, and only leaves out a plain hole that repeats the
  one before. It's refused just when a hole would be out of range.
- `--stitch-length` loses no hole, adds no sequin or jump, and adds no hole nearer than 3 mm to the center of any sequin.
  That leaves out the steps of a stitch that's too long for the format. That it divides stitches, and where, is only
  tested.
- All of these keep the threads and the jump limit, and never crash. Like a split, they work the cuts out again, so a
  hand-made file loses any cut that it doesn't need.

**Reading**
- A file's bytes read back as that file, and no bytes can crash the reader.
- Records are accepted just when they sew something, the needle stays in its hoop and in range, long jumps and color
  changes have cuts, and each stitch has a listed thread. That's checked whenever a file is written or read.
- The holes that are read from a file are those that the machine would make.
- A file with a wrong checksum is refused. That the checksum notices damage is only tested.

**Filling**
- The sewing order has each run that was found exactly once.
- Given where the paths cross a row, the stretches that are found are just those that the outline winds around and no
  cutout does, and none is found twice or in two pieces.
- Finding those crossings and the margins, placing a run's holes, and the order itself are only tested, against a slow
  model. So it's only tested that no hole is more than 0.1 mm outside its shape or inside a cutout.

It's also proved that `compile` never gives one hole two sequins. That paths which meet go down the same hole is only
tested.

The rest is only tested: reading paths and placing their stitches, including satin's corners, thread estimates, the
header's counts and bounds, that the bytes are laid out as FORMAT.md says, what's printed, that each command passes its
options on and saves what it worked out, that a folder keeps its mode and group, and that a crash leaves no partial
output. test/large_panel.py, which needs Python 3, checks a 6.5 m panel, a 3 m one that's covered in sequins, a filled
circle with sequins on top, and a filled 1 m circle with a hundred cutouts, with a separate reader. Nothing has been sewn
on a real machine.
