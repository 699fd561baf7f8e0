#!/usr/bin/env python3
"""Splits a filled circle with sequins on top. At each seam, a later position sews its background beside
the sequins of an earlier one."""
from workshop import checked_split_cloth, compile_paths, split, whole_cloth

background = ["thread teal", "fill 0.4 3", "circle 0 0 250"]
sequins = ["thread gold", "sequin-fill 10 3", "circle 0 0 250"]
compile_paths("layered", background + sequins)
split("layered", "hoops")
assert checked_split_cloth("hoops") == whole_cloth("layered")
