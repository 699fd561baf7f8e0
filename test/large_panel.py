#!/usr/bin/env python3
"""Takes a panel of the largest size through every command of the built program."""
from collections import Counter

from workshop import checked_split_cloth, compile_paths, expect_refused_split, run, split, whole_cloth

lines = ["thread gold", "sequin -1638.3 -1638.3", "sequin 1638.3 1638.3"]
styles = ["thread gold\nsequins 5", "thread teal\nsatin 8 1", "thread red\nrunning 2"]
for ring in range(1, 160):
    lines += [styles[ring % 3], f"circle 30 0 {ring * 10}"]

compile_paths("half", lines)
run("scale half -o left --percent 200")
run("mirror left -o right")
run("info right --records")

whole = whole_cloth("right")
assert len(whole.stitches) > 500_000 and len(whole.sequins) > 50_000
assert whole.sequins == Counter((-2 * x, 2 * y) for x, y in whole_cloth("half").sequins)

split("right", "hoops")
assert checked_split_cloth("hoops") == whole

# This shift takes the grid off two of the panel's edges, and beyond the format's range at the others.
split("right", "shifted", "--shift 465,-500")
assert checked_split_cloth("shifted") == whole

# After this one, only a position at x = -3295 could reach the left edge.
expect_refused_split("right", "--hoop 130x180 --shift 500,-500")
