#!/usr/bin/env python3
"""Takes a panel of the largest size through every command of the built program, and checks the
files with a reader of its own, written from FORMAT.md. Then it splits one that's covered in sequins,
and fills large shapes."""
import math
import os
import struct
import subprocess
import zlib
from collections import Counter, defaultdict
from itertools import product
from pathlib import Path

STITCH, SEQUIN, JUMP, CUT, COLOR = range(5)
JUMP_LIMIT = 200
CLEARANCE = 30
HALF_HOOP = (650, 900)


def run(arguments, exit_code=0):
    result = subprocess.run([os.environ["PROGRAM"], *arguments.split()], capture_output=True, timeout=60)
    assert result.returncode == exit_code, result.stderr


def sew(path, stitches, sequins, marks, is_part):
    """Checks a file, and counts its stitches, sequins and marks' holes by where they fall on the whole design.
    Returns the places of all its holes."""
    data = path.read_bytes()
    assert zlib.crc32(data[:-4]) == int.from_bytes(data[-4:], "little")
    offset = 0

    def read(layout):
        nonlocal offset
        fields = struct.unpack_from("<" + layout, data, offset)
        offset += struct.calcsize("<" + layout)
        return fields

    assert read("4sBHB") == (b"STCH", 1, JUMP_LIMIT, is_part)
    center_x = center_y = 0
    if is_part:
        assert read("HH") == HALF_HOOP
        center_x, center_y = read("hh")
    (thread_count,) = read("H")
    for _ in range(thread_count):
        _, name_size = read("3sB")
        read(f"{name_size}s")
    counts, bounds, thread_use = read("5Q"), read("4h"), read(f"{thread_count + 1}Q")
    records = data[offset:-4]
    assert counts == tuple(records[::3].count(kind) for kind in range(5))

    x = y = last_x = last_y = 0
    is_cut, previous, xs, ys = False, None, [], []
    for kind, dx, dy in struct.iter_unpack("Bbb", records):
        if kind == CUT:
            is_cut = True
        elif kind == COLOR:
            thread = dx
            assert is_cut and thread_use[thread] > 0
        else:
            x, y = x + dx, y + dy
            assert not is_part or (abs(x) <= HALF_HOOP[0] and abs(y) <= HALF_HOOP[1])
        if kind == JUMP:
            assert is_cut or (x - last_x) ** 2 + (y - last_y) ** 2 <= JUMP_LIMIT**2
        if kind in (STITCH, SEQUIN):
            if thread != 0 and previous in (STITCH, SEQUIN) and (dx or dy):
                stitches[center_x + x, center_y + y, dx, dy, thread] += 1
            if kind == SEQUIN:
                sequins[center_x + x, center_y + y] += 1
            if thread == 0:
                marks[center_x + x, center_y + y] += 1
            last_x, last_y, is_cut = x, y, False
            xs.append(x)
            ys.append(y)
        previous = kind
    assert bounds == (min(xs), min(ys), max(xs), max(ys))
    return ((center_x + x, center_y + y) for x, y in zip(xs, ys))


def check_clearance(last_sewn, dropped, marks):
    """Checks that no mark is too near a sequin, and nor is any hole of a file after the one that drops it,
    except at the center of a sequin elsewhere. The first two give a file's turn for each place."""
    assert all(last_sewn[at] == turn and at not in marks for at, turn in dropped.items())
    squares = defaultdict(list)
    for x, y in last_sewn.keys() - dropped.keys():
        squares[x // CLEARANCE, y // CLEARANCE].append((x, y))
    around = list(product((-1, 0, 1), repeat=2))
    for (sequin_x, sequin_y), turn in dropped.items():
        column, row = sequin_x // CLEARANCE, sequin_y // CLEARANCE
        for dx, dy in around:
            for x, y in squares.get((column + dx, row + dy), ()):
                if (x - sequin_x) ** 2 + (y - sequin_y) ** 2 < CLEARANCE**2:
                    assert last_sewn[x, y] <= turn and (x, y) not in marks


def cloth(paths, is_part=False):
    stitches, sequins, marks = Counter(), Counter(), Counter()
    last_sewn, dropped = {}, {}
    for turn, path in enumerate(sorted(paths)):
        drops = Counter()
        places = sew(Path(path), stitches, drops, marks, is_part)
        sequins.update(drops)
        if is_part:
            last_sewn.update(dict.fromkeys(places, turn))
            dropped.update(dict.fromkeys(drops, turn))

    # Two positions baste each hole of a mark.
    assert bool(marks) == is_part and all(times % 2 == 0 for times in marks.values())
    if dropped:
        check_clearance(last_sewn, dropped, marks)
    return stitches, sequins


lines = ["thread gold", "sequin -1638.3 -1638.3", "sequin 1638.3 1638.3"]
styles = ["thread gold\nsequins 5", "thread teal\nsatin 8 1", "thread red\nrunning 2"]
for ring in range(1, 160):
    lines += [styles[ring % 3], f"circle 30 0 {ring * 10}"]
Path("panel.paths").write_text("\n".join(lines))

run("compile panel.paths -o half --jump-limit 20")
run("scale half -o left --percent 200")
run("mirror left -o right")
run("info right --records")
run("split right -o hoops --hoop 130x180")

stitches, sequins = cloth(["right"])
assert len(stitches) > 500_000 and len(sequins) > 50_000
assert sequins == Counter((-2 * x, 2 * y) for x, y in cloth(["half"])[1])
assert cloth(Path("hoops").glob("*.stitch"), is_part=True) == (stitches, sequins)

# This shift takes the grid off two of the panel's edges, and beyond the format's range at the others.
run("split right -o shifted --hoop 130x180 --shift 465,-500")
assert cloth(Path("shifted").glob("*.stitch"), is_part=True) == (stitches, sequins)

# After this one, only a position at x = -3295 could reach the left edge.
run("split right -o too-far --hoop 130x180 --shift 500,-500", exit_code=1)
assert not Path("too-far").exists()

# A 3 m panel with a sequin every 6 mm leaves a cross only just enough room.
rows = [f"move -1500 {y}\nline 1500 {y}" for y in range(-1500, 1501, 6)]
Path("covered.paths").write_text("\n".join(["thread gold", "sequins 6", *rows]))
run("compile covered.paths -o covered --jump-limit 20")
run("split covered -o covered-hoops --hoop 130x180")
assert len(cloth(Path("covered-hoops").glob("*.stitch"), is_part=True)[1]) == 501 * 501

# Here a cross has over 100 million places to rule out.
run("split covered -o refused --hoop 2999x2999 --overlap 1499 --mark-clearance 20", exit_code=1)
assert not Path("refused").exists()

# Each seam of this one has a background that's sewn beside the sequins of an earlier position.
layers = ["thread teal", "fill 0.4 3", "circle 0 0 250", "thread gold", "sequin-fill 10 3", "circle 0 0 250"]
Path("layered.paths").write_text("\n".join(layers))
run("compile layered.paths -o layered --jump-limit 20")
run("split layered -o layered-hoops --hoop 130x180")
assert cloth(Path("layered-hoops").glob("*.stitch"), is_part=True) == cloth(["layered"])

# A circle 1 m across with a hundred round cutouts, in units.
RADIUS, CUTOUT_RADIUS = 5000, 200
CENTERS = range(-2700, 2701, 600)


def fill_circle(name, style):
    cutouts = [f"cutout\ncircle {x / 10} {y / 10} 20" for x, y in product(CENTERS, repeat=2)]
    Path(f"{name}.paths").write_text("\n".join(["thread red", style, "circle 0 0 500", *cutouts]))
    run(f"compile {name}.paths -o {name} --jump-limit 20")
    run(f"split {name} -o {name}-hoops --hoop 130x180")
    whole = cloth([name])
    assert cloth(Path(f"{name}-hoops").glob("*.stitch"), is_part=True) == whole
    return whole


def depth(x, y):
    """How far a place is from the nearest path, which is negative on bare cloth."""
    near_x, near_y = (min(max(v // 600 * 600 + 300, CENTERS[0]), CENTERS[-1]) for v in (x, y))
    return min(RADIUS - math.hypot(x, y), math.hypot(x - near_x, y - near_y) - CUTOUT_RADIUS)


rows = defaultdict(list)
for (x, y, dx, dy, _), times in fill_circle("solid", "fill 0.4 3")[0].items():
    assert times == 1 and depth(x, y) >= -1 and depth(x - dx, y - dy) >= -1
    if dy == 0:
        rows[y].append(sorted((x - dx, x)))
assert sorted(rows) == list(range(-RADIUS + 4, RADIUS, 4))
for y, row in rows.items():
    # No stitch lies on another, and a row is only bare from one path to the next.
    row.sort()
    ends = [-RADIUS, *(x for stitch in row for x in stitch), RADIUS]
    for left, right in zip(ends[::2], ends[1::2]):
        assert left <= right
        assert left == right or all(depth(x, y) <= 1 for x in (left, (left + right) // 2, right))
    assert all(depth((left + right) // 2, y) >= -1 for left, right in row)

grid = product(range(-4980, RADIUS, 60), repeat=2)
assert fill_circle("shiny", "sequin-fill 6 4")[1] == Counter(at for at in grid if depth(*at) >= 40)

# A shape of just 10,000,000 holes is sewn, and a row more is refused.
for name, top, exit_code in [("most", 2500.5, 0), ("too-many", 2501.5, 1)]:
    outline = f"move -1999.5 0.5\nline 2000.5 0.5 2000.5 {top} -1999.5 {top}"
    Path(f"{name}.paths").write_text(f"thread red\nsequin-fill 1 0.1\n{outline}")
    run(f"compile {name}.paths -o {name}", exit_code)
    assert Path(name).exists() == (exit_code == 0)
assert Path("most").stat().st_size > 3 * 10_000_000
