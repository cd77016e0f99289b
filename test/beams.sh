#!/bin/sh
# Runs the built program on the longest beams that it accepts, and on a great many legs and beams.
set -eu
. "$(dirname "$0")/helpers.sh"

"$PROGRAM" > out <<'END'
tolerance 0
stock long length 1000000 count 2 rating 1000000
stock medium length 1000 count 1000000 rating 1000000
stock link length 1 count 1000000 rating 1000000
beam A from -500000 -500000 499999 to 499999 500000 500000 rating 1000000
beam B from -500000 500000 500000 to 500000 499999 400000 rating 1000000
bridle M at -150000 200001 -500000 load 1000000 from A B
END
grep -qx 'M  *742463  *632743  *156597  25000 25001 500000' out
grep -qx 'M  *50250  *367257  *156597  -449999 500000 495000' out

# Every bridle has one leg on the spine, which is full after 50,000, and one on a rib of its own.
awk 'BEGIN {
  print "tolerance 0"
  print "stock s length 5 count 1000000 rating 1000"
  print "beam spine from -3 500000 4 to -3 -500000 4 rating 1000000"
  for (i = 0; i <= 50000; i++) {
    print "beam rib" i, "from 3", 9 * i - 4, "4 to 3", 9 * i + 4, "4 rating 20"
    print "bridle m" i, "at 0", 9 * i, "0 load 40 from spine rib" i
  }
}' | expect_exit 1 "$PROGRAM"
diff - err <<'END'
bridle: m50000 is refused: it would overload beam spine with 1000020 kg in all, past its rating of 1000000 kg
END
grep -q '^Beam spine: 1000000 kg down, rated 1000000 kg$' out
[ "$(grep -c '^Beam rib[0-9]*: 20 kg down, rated 20 kg$' out)" = 50000 ]
[ "$(grep -c '^m[0-9]*  *[0-9]*  *20  *15  -\{0,1\}3 [0-9]* 4$' out)" = 100000 ]

# A named spot can be as far along as the longest beam is long, and no farther.
far_spot() {
  cat <<END
tolerance 0
stock long length 1000000 count 1 rating 1000000
beam A from -500000 -500000 -500000 to 500000 500000 500000
beam end on A at $1
bridle M at 500000 500000 -500000 load 1000000 from end
END
}
far_spot 1732051 | expect_exit 0 "$PROGRAM"
grep -qx 'M  *1732051  *1000000  *0  500000 500000 500000' out
far_spot 1732052 | expect_exit 2 "$PROGRAM"
grep -q 'line 4: .* from 0 to 1732051, not 1732052' err

# Every bridle hangs between two named spots on the spine, which is full after 50,000.
awk 'BEGIN {
  print "tolerance 0"
  print "stock s length 5 count 1000000 rating 1000"
  print "beam spine from 0 0 4 to 0 500000 4 rating 1000000"
  print "beam s0 on spine at 0"
  for (i = 0; i <= 50000; i++) {
    print "beam s" (i + 1), "on spine at", 6 * i + 6
    print "bridle m" i, "at 0", 6 * i + 3, "0 load 20 from s" i, "s" (i + 1)
  }
}' | expect_exit 1 "$PROGRAM"
diff - err <<'END'
bridle: m50000 is refused: it would overload beam spine with 1000020 kg in all, past its rating of 1000000 kg
END
[ "$(grep '^Beam [^ ]' out)" = 'Beam spine: 1000000 kg down, rated 1000000 kg' ]
[ "$(grep -c '^m[0-9]*  *[0-9]*  *10  *8  0 [0-9]* 4$' out)" = 100000 ]
