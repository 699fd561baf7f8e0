"""Runs the built program for the scripts beside this, and works out what its files leave on the cloth."""
import gc
import os
import subprocess
from collections import Counter, defaultdict, namedtuple
from itertools import product
from pathlib import Path

import reader

# The scripts make millions of tuples and no cycles, so looking for cycles would only slow them down.
gc.disable()

# Every script uses this jump limit and this hoop, and the default clearance. They're in units.
JUMP_LIMIT = 200
HALF_HOOP = (650, 900)
CLEARANCE = 30

# How often each stitch is sewn, and a sequin is dropped in each place.
Cloth = namedtuple("Cloth", "stitches sequins")

def run(arguments, exit_code=0):
    result = subprocess.run([os.environ["PROGRAM"], *arguments.split()], capture_output=True, timeout=60)
    assert result.returncode == exit_code, result.stderr

def compile_paths(name, lines):
    Path(f"{name}.paths").write_text("\n".join(lines))
    run(f"compile {name}.paths -o {name} --jump-limit 20")

def split(name, folder, options=""):
    run(f"split {name} -o {folder} --hoop 130x180 {options}")

def expect_refused_split(name, options):
    run(f"split {name} -o refused {options}", exit_code=1)
    assert not Path("refused").exists()

def whole_cloth(name):
    cloth = Cloth(Counter(), Counter())
    add_embroidery(cloth, checked_holes(name, None))
    return cloth

def checked_split_cloth(folder):
    """Returns what a split's files sew between them, after checking their marks and their clearance."""
    cloth = Cloth(Counter(), Counter())
    marks, last_sewn, dropped = Counter(), {}, {}
    for turn, path in enumerate(sorted(Path(folder).glob("*.stitch"))):
        holes = checked_holes(path, HALF_HOOP)
        add_embroidery(cloth, holes)
        marks.update(hole.at for hole in holes if hole.thread == reader.BASTING)
        last_sewn.update({hole.at: turn for hole in holes})
        dropped.update({hole.at: turn for hole in holes if hole.has_sequin})

    # Two positions baste each hole of a mark.
    assert marks and all(times % 2 == 0 for times in marks.values())
    if dropped:
        check_clearance(last_sewn, dropped, marks)
    return cloth

def checked_holes(path, half_hoop):
    header, holes = reader.read(path)
    assert (header.jump_limit, header.half_hoop) == (JUMP_LIMIT, half_hoop)

    # Only a split's files have marks.
    assert half_hoop or all(hole.thread != reader.BASTING for hole in holes)
    return holes

def add_embroidery(cloth, holes):
    cloth.stitches.update(
        (*at, *step, thread)
        for at, step, thread, _ in holes
        if thread != reader.BASTING and step not in (None, (0, 0))
    )
    cloth.sequins.update(hole.at for hole in holes if hole.has_sequin)

def check_clearance(last_sewn, dropped, marks):
    """Checks that no mark is too near a sequin, and nor is any hole of a file after the one that drops it,
    except at the center of a sequin elsewhere. The first two give a file's turn for each place."""
    assert all(last_sewn[at] == turn and at not in marks for at, turn in dropped.items())
    squares = defaultdict(list)
    for x, y in last_sewn.keys() - dropped.keys():
        squares[x // CLEARANCE, y // CLEARANCE].append((x, y))
    around = list(product((-1, 0, 1), repeat=2))
    for (sequin_x, sequin_y), turn in dropped.items():
        column, row = sequin_x // CLEARANCE, sequin_y // CLEARANCE
        for dx, dy in around:
            for x, y in squares.get((column + dx, row + dy), ()):
                if (x - sequin_x) ** 2 + (y - sequin_y) ** 2 < CLEARANCE**2:
                    assert last_sewn[x, y] <= turn and (x, y) not in marks
