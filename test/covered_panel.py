#!/usr/bin/env python3
"""Splits a 3 m panel with a sequin every 6 mm, which leaves a cross only just enough room."""
from workshop import checked_split_cloth, compile_paths, expect_refused_split, split

rows = [f"move -1500 {y}\nline 1500 {y}" for y in range(-1500, 1501, 6)]
compile_paths("covered", ["thread gold", "sequins 6", *rows])
split("covered", "hoops")
assert len(checked_split_cloth("hoops").sequins) == 501 * 501

# Here a cross has over 100 million places to rule out.
expect_refused_split("covered", "--hoop 2999x2999 --overlap 1499 --mark-clearance 20")
