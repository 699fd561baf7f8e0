# stitches

`stitches` makes embroidery files for a carnival workshop's machine. You describe a design in a text file of lines,
curves, filled shapes and sequins, and the program compiles that into the needle's moves. It can also mirror or scale a
design, and split one that's larger than the hoop that holds the cloth. [FORMAT.md](FORMAT.md) describes the files.

This page uses these words:

- A **hole** is a place where the needle goes through the cloth. A stitch sews from one hole to the next, and a jump
  moves there without sewing.
- A **hoop position**, or just a position, is one placing of the hoop on the cloth. A large design takes several, which
  overlap, and a split writes a file for each.
- A **seam** is the line down the middle of the overlap between two neighboring positions. One position's share of the
  design ends there, and the other's begins.
- A **cross** is two 4 mm lines of basting, which is temporary thread. Neighboring positions baste the same two crosses
  on their seam, so that you can line the second position up with the first. A **mark** is one of these crosses, and
  the program's messages and options use that word.

## From a paths file to the cloth

This example splits a fan that's 342 mm wide for a hoop of 130 by 180 mm. From the top of the project, build the
program, compile the fan's paths and split the result:

    stet build -o tmp/stitches
    cd tmp
    ./stitches compile ../examples/fan.paths -o fan.stitch
    ./stitches split fan.stitch -o hoops --hoop 130x180

`compile` prints nothing when it succeeds. `split` prints a map of the positions as they lie on the cloth, and how much
thread they need:

    6 positions of a 130.0 x 180.0 mm hoop, with 96 sequins

    3  5  6
    1  2  4

    Estimated thread in all
      gold #d4a017        2.33 m
      teal #008080       25.57 m
      basting for marks   1.57 m
      fuchsia #ff00ff     3.32 m

The folder has to be new or empty. It now holds hoop-01.stitch to hoop-06.stitch, which are numbered in sewing order,
and plan.txt, which has the map and a summary of each file. You can print the summary of any stitch file:

    ./stitches info hoops/hoop-01.stitch

This one says that the first position is centered 115 mm to the left of the design's (0, 0), and 76 mm below it:

    Size           115.5 x 131.5 mm
    Bounds         (-56.0, -47.0) to (59.5, 84.5)
    Stitches       754
    Sequins        14
    Jump steps     52
    Cuts           10
    Color changes  4
    Jump limit     10.0 mm
    Hoop           130.0 x 180.0 mm, centered on (-115.0, -76.0)
    Estimated thread
      gold #d4a017       0.32 m
      teal #008080       4.31 m
      basting for marks  0.23 m

To sew the fan:

1. Hoop the cloth at the first position, and sew its file. It ends by basting crosses for its neighbors.
2. Move the hoop to the next position on the map. Its file starts on crosses that are already there, so hoop the cloth
   so that the needle meets their centers. Then sew it, and do the same for each of the others.
3. Pull the crosses out.

Only `split` knows the hoop's size, so use it on a small design too, which it centers in one file. Neighboring positions
share 15 mm of cloth, unless `--overlap` gives another length.

## Other commands and options

Lengths are in millimeters, and each command has a `--help`. `info --records` lists every needle move. `mirror` and
`scale` change a whole design about (0, 0), so use them before you split it:

    ./stitches mirror fan.stitch -o flipped.stitch --flip vertical
    ./stitches scale fan.stitch -o large.stitch --percent 150 --stitch-length 7

`--stitch-length` divides longer stitches evenly, but leaves out each new hole that would be nearer than 3 mm to the
center of any sequin.

The thread is cut before any jump that's longer than the jump limit. That's 10 mm, unless you give `compile` another by
`--jump-limit`. `mirror`, `scale` and `split` keep a file's limit unless you give them one. They work the cuts out
again, so a hand-made file loses any cut that it doesn't need.

The exit code is 1 if the input is refused, 2 for a wrong command line, and 3 if a file can't be read or written.

## Paths

A paths file has a command on each line, and `//` starts a comment. x runs to the right and y runs up.
`compile` keeps the order that's given, so sequins belong last, or what follows may be sewn through them.

| Command | What it does |
|-|-|
| `thread NAME COLOR` | Changes thread, as in `thread sun #d4a017`. A name that's been used before, or is a color such as `teal`, needs no COLOR. A color has to be fully opaque, so list clear thread as in `thread transparent #eeeeee` |
| `running LENGTH` | Sews the following paths in stitches of up to that length. A file starts with `running 2.5` |
| `satin WIDTH SPACING` | Sews them as a zigzag that advances up to SPACING with each stitch, and goes round their corners |
| `sequins SPACING` | Sews them as rows of sequins, up to SPACING apart |
| `fill SPACING LENGTH ANGLE` | Fills them with rows of stitches of that LENGTH (1 to 10), SPACING apart (0.2 to 10). ANGLE (-180 to 180, or 0 if it's left out) turns the rows counterclockwise |
| `sequin-fill SPACING MARGIN` | Fills them with a grid of sequins, SPACING apart (1 to 12.7) and at least MARGIN (0.1 to 20) from the shape's paths |
| `cutout` | Makes the next path, begun by `move` or `circle`, a bare patch in the filled shape before it |
| `move X Y` | Starts a path |
| `line X Y ...` | Continues it in straight lines |
| `curve X1 Y1 X2 Y2 X Y` | Continues it in a cubic Bézier curve |
| `close` | Returns to its start |
| `circle X Y RADIUS` | Sews a circle |
| `sequin X Y` | Drops one sequin |

A corner is where two of a path's lines or curves meet and turn by more than 20°, including where it ends on its own
start. Satin turns on the spot there, so every point on the corner's outside that's within half of WIDTH of it is within
SPACING plus 0.1 mm of the thread.

## Fills

    // A mask with two eyes, and a ring of sequins above it.
    thread teal
    fill 0.4 3 45
    move 0 -15
    curve 60 -50  110 40  0 25
    curve -110 40  -60 -50  0 -15
    cutout
    circle -30 2 12
    cutout
    circle 30 2 12

    thread gold
    sequin-fill 6 2.5
    circle 0 60 30
    cutout
    circle 0 60 10

Under `fill` or `sequin-fill`, each path is a shape, which is closed by a straight line if it's left open. All that it
winds around is inside, so a star drawn in one stroke is solid. Its outline isn't sewn. Its cutouts may overlap each
other or its edge. The needle keeps out of a cutout, but thread may pass over a small one. A `thread`, style or `sequin`
line ends the shape, and shapes are sewn in order.

Rows and sequins lie at multiples of SPACING from (0, 0), so neighboring shapes match. A row that's exactly on an edge
counts as a hair above it. A run is an unbroken stretch of a row. Runs are sewn back and forth from the lowest up, for
as long as one lies above the last, so a ring doesn't need a cut on every row. `fill` leaves out a run that's under
0.5 mm long. Its holes are a quarter of LENGTH further on in each row, and keep 0.5 mm from those at the run's ends.

A shape is refused if it gets no hole, or more than 10,000,000. Sequins under about 6 mm apart leave no room between
them for a cross, so splitting such a fill needs cutouts on the seams or a smaller `--mark-clearance`.

`scale` doesn't respace a fill: its rows and sequins spread out or crowd together with the rest of the design. To keep
their spacing at another size, change the paths and compile them again.

## Moving the seams with `--shift`

A split lays its positions on the smallest grid that covers the design, centered on it. To take a seam off a place where
it would show, give `--shift X,Y`, which moves the positions X mm to the right and Y mm up, with their seams and
crosses. So `--shift 20,-10` turns a position centered on (-42.5, 15.0) into one centered on (-22.5, 5.0), as `info` and
the plan then say. X and Y are each from -500 to 500, with at most one decimal place and no space between them, and the
default is `0,0`.

The embroidery stays where it is on the cloth, so a design that takes one position sits off center in its file. If the
moved positions no longer cover the design, the fewest rows and columns that do are added at the same spacing. So a
shift can cost extra hoopings and bring in a new seam, even for a design that fits one hoop. A shift is refused if it
needs a position that's centered beyond 3,276.7 mm.

## Keeping clear of sequins with `--mark-clearance`

A hole through a sequin cracks it, and can break the needle. The clearance is how far a split's crosses and later files
keep from each sequin's center. It's 3 mm, or whatever `--mark-clearance` gives, from 0 to 20.

A cross that would have a hole nearer than that moves to the nearest clear place that's inside both hoops, on its own
half of their shared side and no closer to the middle of it. If it has no such place, the split is refused. Leave a gap
in the sequins where the message says, or give a larger `--overlap` or a smaller `--mark-clearance`.

If later positions make holes nearer than the clearance to a sequin's center, the last of them drops it, at its turn in
the design's order. A hole at the center of a sequin elsewhere doesn't count. The sequin's stitches stay in their files,
with a plain hole in its place. If that last position's hoop can't reach the sequin, the split is refused, and needs a
larger `--overlap` or a smaller `--mark-clearance`.

## Limits and assumptions

- Cloth is taken to fill the hoop, since marks can lie far from the design. A narrow strip needs a backing under it.
- The design's stitching may cover a cross, even before the position that lines up on it is sewn.
- Each file keeps the design's order, but that order isn't kept across a seam. Within half a stitch of one, the later
  file's stitches lie on top.
- A stitch of over 12.7 mm on either axis is too long for the format, and is always divided into steps. Those can land
  on or near a sequin, even with `--stitch-length`.
- `scale` keeps every sequin, even where shrinking makes them overlap or share a hole.
- A hand-made design may use the basting thread. A split keeps those stitches, and counts their thread with the marks'.
- A design can reach 3,276.7 mm each way from (0, 0).
- A shape's curves and circles are followed to within 0.001 mm, so a sequin may be that much short of its margin.
- The machine ties off at a cut and also at a file's end, and sews down each sequin, so no lock or tack stitches are
  added.
- The allowances in a thread estimate, which FORMAT.md gives, are estimates themselves.
- `split` refuses an empty folder that belongs to someone else, though its message only asks for a new or empty one.
- `split` replaces an empty folder with a new one, so a shell that's standing in it has to enter it again. The new one
  gets the old one's mode, and its group if you may set that. That happens just after the files appear, so a split
  that's killed in between leaves them unset. An access list isn't kept, and the files get the group that a new file
  beside the folder would, even if the folder is setgid.

## What's proved

The proofs are about a model of the machine, in src/machine.stet, and cover any run that finishes.
`stet prove --thorough` checks them.

**Writing a design**
- The machine goes through each of the design's holes, in order, in its color and with its sequin. A stitch stays a
  stitch and a jump stays a jump, except that a jump which goes nowhere is left out, and no stitch joins two colors.
- A long move is made of steps that add up to it exactly. The only holes that are added are those of a long stitch's
  steps, which are as few as can be and keep to its line.
- Every jump longer than the limit, from one hole to the next, has a cut before it.
- The records of every design that a command makes pass the checks under Reading, and turning them into bytes never
  crashes.

**Reading**
- A file's bytes read back as that file, and no bytes can crash the reader.
- Records are accepted just when they sew something, the needle stays in its hoop and in range, long jumps and color
  changes have cuts, and each stitch has a listed thread. That's checked whenever a file is written or read.
- The holes that are read from a file are those that the machine would make.
- A file with a wrong checksum is refused.

**Compiling**
- `compile` never gives one hole two sequins.
- A fill's sewing order has each run that was found exactly once.
- Given where the paths cross a row, the stretches that are found are just those that the outline winds around and no
  cutout does, and none is found twice or in two pieces.

**Mirroring and scaling**
- Mirroring moves each hole to the other side of the chosen axis, and keeps its order, color and sequin.
- Scaling moves each hole to the nearest 0.1 mm of its scaled place, and only leaves out a plain hole that repeats the
  one before. It's refused just when a hole would be out of range.
- `--stitch-length` loses no hole, and adds no sequin or jump. None of the holes that it adds itself, before the design
  is written, is nearer than 3 mm to the center of any sequin.
- All of these keep the threads and the jump limit, and never crash.

**A split's files, with any shift**
- In each file the needle stays inside the hoop, including jumps and marks. The split checks each of the design's holes
  on every run, and refuses the design if one is outside.
- Between them, the files drop each of the design's sequins once and sew each of its stitches once, in its place on the
  cloth and in its color. They add no sequin, and no stitch but basting.
  A hand-made design's own basting is sewn at least once.
- No file makes a hole nearer than the clearance to the center of a sequin that an earlier file dropped, except at the
  center of a sequin elsewhere.
- Each file is centered on a position of the unshifted grid, moved by the shift, or on one that continues its rows and
  columns. The grid gains no position if it's still in range and covers the design, and `0,0` leaves it as it is.
- Each file keeps the design's threads and jump limit, and working the files out never crashes.

**A split's marks**
- Each file after the first starts by basting two marks, wholly in holes that an earlier file has basted. They're at
  least half the hoop's shorter side apart, less 0.1 mm.
- No hole of a mark, in any file, is nearer than the clearance to the center of any of the design's sequins. Basting
  in a hole where a hand-made design has its own doesn't count as a mark.
- The search for a cross's place finds the nearest clear one, so it doesn't move a cross that's clear already.

**A split's refusals**
- A split is never refused for a stitch that leaves its hoop when the overlap is as long as the longest stitch. That's
  the overlap that the refusal suggests.
- It's only refused for a cross if the one that it names is on a seam, and has a hole too near a sequin wherever it may
  go. So that never happens with a clearance of 0, or with no sequins.
- It's only refused for a sequin if a position that sews nearer to it than the clearance can't reach it. So that never
  happens with a clearance of 0.
- It's only refused for a center beyond 3,276.7 mm if it has a shift, and the design comes within half a hoop of that
  limit.

## What's only tested

`stet test --thorough --scripts` runs the tests, whose scripts need Python 3. Nothing has been sewn on a real machine.

**Writing and reading**
- A jump that's within the limit is left uncut.
- The bytes are laid out as FORMAT.md says, with the right counts, bounds and thread estimates.
- The checksum notices damage.

**Compiling**
- Paths are read and their stitches are placed as this page says, including satin's corners.
- Paths that meet go down the same hole.
- A fill's crossings, margins, holes and order match a slow model's. No hole is more than 0.1 mm outside its shape or
  inside a cutout.

**Scaling**
- `--stitch-length` divides the longer stitches, and divides them evenly.

**A split's files**
- Each stitch goes to the nearest position, and each file keeps the design's order.
- A plain hole is kept even if no stitch joins it to another place.
- A sequin waits no longer than it has to, and leaves a plain hole just where its stitches need one. The positions,
  their order and their marks don't depend on which sequins wait.
- The unshifted grid is centered and as small as can be, and a shift adds as few positions as it can.
- Gaps in the design are bridged by the shortest way.

**A split's marks**
- Each mark is a 4 mm cross, and the files have their crosses in just the places that the search finds.

**A split's refusals**
- The size of hoop that a refusal suggests is large enough.
- The positions on both sides of a refused cross's seam are needed.
- The position that can't reach a refused sequin is the last one that sews near it.
- A design near 3,276.7 mm is accepted whenever the positions that are in range can cover it.
- If there are several reasons to refuse a split, they come in the order that [NOTES.md](NOTES.md) gives.

**The command**
- Each command passes its options on, saves what it worked out and prints what it should.
- A folder keeps its mode and group, and a crash leaves no partial output.
- The built program copes with large designs. The scripts in test/ use a separate reader to check a 6.5 m panel, a 3 m
  one that's covered in sequins, a filled circle with sequins on top, and a filled 1 m circle with a hundred cutouts.
  They also compile, split and scale a shape of 10,000,000 sequins.
