#!/usr/bin/env python3
"""Fills a circle 1 m across that has a hundred round cutouts, with stitches and with sequins, and splits it."""
import math
from collections import Counter, defaultdict
from itertools import product

from workshop import checked_split_cloth, compile_paths, split, whole_cloth

# These are in units.
RADIUS, CUTOUT_RADIUS = 5000, 200
CENTERS = range(-2700, 2701, 600)


def fill_and_check_split(name, style):
    cutouts = [f"cutout\ncircle {x / 10} {y / 10} 20" for x, y in product(CENTERS, repeat=2)]
    compile_paths(name, ["thread red", style, "circle 0 0 500", *cutouts])
    split(name, f"{name}-hoops")
    whole = whole_cloth(name)
    assert checked_split_cloth(f"{name}-hoops") == whole
    return whole


def depth(x, y):
    """How far a place is from the nearest path, which is negative on bare cloth."""
    near_x, near_y = (min(max(v // 600 * 600 + 300, CENTERS[0]), CENTERS[-1]) for v in (x, y))
    return min(RADIUS - math.hypot(x, y), math.hypot(x - near_x, y - near_y) - CUTOUT_RADIUS)


def check_stitches(stitches):
    rows = defaultdict(list)
    for (x, y, dx, dy, _), times in stitches.items():
        assert times == 1 and depth(x, y) >= -1 and depth(x - dx, y - dy) >= -1
        if dy == 0:
            rows[y].append(sorted((x - dx, x)))
    assert sorted(rows) == list(range(-RADIUS + 4, RADIUS, 4))
    for y, row in rows.items():
        check_row(y, sorted(row))


def check_row(y, row):
    """Checks that no stitch lies on another, and that the row is only bare from one path to the next."""
    ends = [-RADIUS, *(x for stitch in row for x in stitch), RADIUS]
    for left, right in zip(ends[::2], ends[1::2]):
        assert left <= right
        assert left == right or all(depth(x, y) <= 1 for x in (left, (left + right) // 2, right))
    assert all(depth((left + right) // 2, y) >= -1 for left, right in row)


def check_sequins(sequins):
    grid = product(range(-4980, RADIUS, 60), repeat=2)
    assert sequins == Counter(at for at in grid if depth(*at) >= 40)


check_stitches(fill_and_check_split("solid", "fill 0.4 3").stitches)
check_sequins(fill_and_check_split("shiny", "sequin-fill 6 4").sequins)
