#!/bin/sh
# Runs the built program on the longest legs that it accepts, and on a show far larger than any.
set -eu
. "$(dirname "$0")/helpers.sh"

{
  echo 'tolerance 0'
  ample_stock 1000000 15240 6096 1524 610 95 1
  echo 'beam A at 500000 500000 500000'
  echo 'beam B at -500000 -500000 500000'
  echo 'beam C at -500000 500000 500000'
  echo 'bridle M at -500000 -500000 -500000 load 1000000 from A B C'
} > longest.rig
"$PROGRAM" longest.rig > out
grep -q '^A  *1732051  *1732051 ' out
grep -q '^B  *1000000  *1000000  *1000000  *1000000 ' out

{
  echo 'tolerance 25'
  ample_stock 15240 9144 6096 3048 1524 914 762 610 305 95
  echo 'beam A at 0 0 30000'
  echo 'beam B at 20000 0 31000'
  echo 'beam C at 10000 20000 32000'
  awk 'BEGIN {
    for (i = 0; i < 5000; i++) print "bridle m" i, "at", 7500 + i, 3000 + i, 3 * i, "load 1000 from A B C"
  }'
} > many.rig
"$PROGRAM" many.rig > out

# Every leg is within the tolerance, and all the upward pulls add up to all the loads.
awk '/^[ABC] / { legs++; upward += $5; if ($3 - $2 > 25 || $2 - $3 > 25) off++ }
  END { exit !(legs == 15000 && upward == 5000000 && off == 0) }' out
