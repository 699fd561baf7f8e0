#!/bin/sh
# Compiles, splits and scales a shape of 10,000,000 sequins, which is the most that one may have.
set -eu

# Compiles the file $1, from a rectangle with $2 rows of 4,000 sequins.
compile_rows() {
  top=$2.5
  printf '%s\n' 'thread red' 'sequin-fill 1 0.1' 'move -1999.5 0.5' \
    "line 2000.5 0.5 2000.5 $top -1999.5 $top" > "$1.paths"
  "$PROGRAM" compile "$1.paths" -o "$1"
}

compile_rows most 2500
[ "$(wc -c < most)" -gt 30000000 ]

# A row more is refused.
code=0
compile_rows too-many 2501 2> err || code=$?
[ "$code" = 1 ]
[ ! -e too-many ]

# Each sequin has to be kept clear of other holes.
"$PROGRAM" split most -o hoops --hoop 130x180 --mark-clearance 0.5 > out
grep -q 'with 10,\{0,1\}000,\{0,1\}000 sequins' out

# Every hole that this would add is too near a sequin.
"$PROGRAM" scale most -o divided --percent 100 --stitch-length 0.5
cmp most divided
