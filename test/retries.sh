#!/bin/sh
# Runs the built program on very long legs, with the widest tolerance and the tightest limit on the
# apex, so that it tries every margin before it refuses them.
set -eu
. "$(dirname "$0")/helpers.sh"

{
  echo 'tolerance 1000000'
  echo 'apex-tolerance 0'
  ample_stock 1000000 15240 6096 1524 610 95 1
  echo 'beam A at 500000 500000 500000'
  echo 'beam B at -500000 -500000 500000'
  echo 'beam C at -500000 500000 500000'
  echo 'bridle M at -400000 -300000 -500000 load 1000000 from A B C'
} | expect_exit 1 "$PROGRAM"
[ ! -s out ]
diff - err <<'END'
bridle: M is refused: built from the stock that's left, its apex would hang 1 mm away, past the limit of 0 mm, but other pieces might pass
END
