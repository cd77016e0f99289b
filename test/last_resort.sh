#!/bin/sh
# Runs the built program on two-leg bridles that make it try every choice of pieces. Each is drawn a
# little to one side of its beams, where no pieces can hang it.
set -eu
. "$(dirname "$0")/helpers.sh"

# Takes the tolerance, and then each length of steel.
header() {
  echo "tolerance $1"
  echo 'apex-tolerance 0'
  shift
  ample_stock "$@"
}

expect_refusals() {
  expect_exit 1 "$PROGRAM"
  [ ! -s out ]
  [ "$(grep -c "^bridle: m[0-9]* is refused: built from .* past the limit of 0 mm$2\$" err)" = "$1" ]
}

# Each leg can be made in all 101 of its lengths, and every pair is ruled out.
{
  header 50 6096 3048 1524 610 95 1
  echo 'beam A at 0 0 30000'
  echo 'beam B at 9000 0 30000'
  awk 'BEGIN {
    for (i = 0; i < 200; i++) print "bridle m" i, "at", 1000 + 35 * i, 10, 100 * i, "load 1000 from A B"
  }'
} | expect_refusals 200 ''

longest() {
  header "$1" 1000000 15240 6096 1524 95 1
  echo 'beam A at 500000 500000 500000'
  echo 'beam B at -500000 -500000 500000'
  echo 'bridle m at -400000 -399990 -500000 load 1000000 from A B'
}

# Even the longest legs stay within the limit on steps, unless the tolerance is wide.
longest 50 | expect_refusals 1 ''
longest 1000000 | expect_refusals 1 ', but other pieces might pass'
