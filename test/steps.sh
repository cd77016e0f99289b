#!/bin/sh
# Runs the built program on bridles that use up all 20 million of the search's steps.
set -eu
. "$(dirname "$0")/helpers.sh"

# Takes the height of the beams, and then the count of each kind of stock.
rig() {
  height=$1
  shift
  echo 'tolerance 0'
  for length in 610 305 200 100 50 10 1; do
    stock "s$length" "$length" "$1" 2000
    shift
  done
  echo "beam A at -3000 0 $height"
  echo "beam B at 3000 0 $height"
  echo "beam C at 0 3000 $height"
  echo 'bridle M at 0 1000 0 load 1000 from A B C'
}

# It has found 99 pieces that will do. A search with no limit goes on to find 96.
rig 11431 33 29 54 22 40 59 11 | "$PROGRAM" > out
diff - out <<'END'
Bridle M: 1000 kg, spread 29.3 degrees
Apex wanted at 0 1000 0, hangs at 0 997 0, 3 mm away
Beam  Needed mm  Built mm  Tension kg  Upward kg  Rating kg  Pieces
A         11860     11860         347        334       2000  19 x s610 + 1 x s200 + 1 x s50 + 2 x s10
B         11860     11860         347        334       2000  14 x s610 + 4 x s305 + 10 x s200 + 1 x s100
C         11605     11605         338        332       2000  21 x s305 + 26 x s200

Pull from stock
Piece  Length mm  Used  Left
s610         610    33     0
s305         305    25     4
s200         200    37    17
s100         100     1    21
s50           50     1    39
s10           10     2    57
END

# It has found nothing.
rig 5307 27 59 31 42 38 24 3 | expect_exit 1 "$PROGRAM"
[ ! -s out ]
diff - err <<'END'
bridle: M is refused: its legs compete for the stock that's left, and the search for pieces gave up
END

# There are millions of ways to begin each leg, but the legs don't compete, so it doesn't give up.
{
  echo 'tolerance 0'
  for kind in $(seq 11); do stock "s$kind" 1 1000000 2000; done
  echo 'beam A at -300000 0 400000'
  echo 'beam B at 300000 0 400000'
  echo 'beam C at 0 300000 400000'
  echo 'bridle M at 0 1000 -400000 load 1000 from A B C'
} | "$PROGRAM" > out
grep -q '^A  *854401  *854401 ' out
