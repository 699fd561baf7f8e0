#!/bin/sh
# Splits and scales a shape of 10,000,000 sequins, where each has to be kept clear of other holes.
set -eu

printf 'thread red\nsequin-fill 1 0.1\nmove -1999.5 0.5\nline 2000.5 0.5 2000.5 2500.5 -1999.5 2500.5\n' > most.paths
"$PROGRAM" compile most.paths -o most
"$PROGRAM" split most -o hoops --hoop 130x180 --mark-clearance 0.5 > out
grep -q 'with 10,\{0,1\}000,\{0,1\}000 sequins' out

# Every hole that this would add is too near a sequin.
"$PROGRAM" scale most -o divided --percent 100 --stitch-length 0.5
cmp most divided
