#!/bin/sh
# Tests the output and exit codes of the built program, $PROGRAM. It runs in an empty folder.
set -eu
. "$(dirname "$0")/helpers.sh"

expect_text() {
  grep -qF -- "$2" "$1" || { echo "expected '$2' in $1, but got: $(cat "$1")"; exit 1; }
}

cat > show.rig <<'END'
tolerance 0
stock steel length 5000 count 2 rating 2000
beam A at -3000 0 4000
beam B at 3000 0 4000
bridle M1 at 0 0 0 load 1000 from A B
END
expect_exit 0 "$PROGRAM" show.rig
expect_text out 'A          5000      5000         625        500       2000  1 x steel'
mv out expected

echo 'bridle wide at 0 0 3000 load 1000 from A B' >> show.rig
expect_exit 1 "$PROGRAM" < show.rig
diff expected out
expect_text err 'wide is refused: its legs spread 143.1 degrees'

expect_exit 2 "$PROGRAM" missing
expect_text err 'no such file or folder'

expect_exit 0 "$PROGRAM" --help
expect_text out 'beam NAME at X Y Z [rating KG]'
expect_text out 'beam NAME from X Y Z to X Y Z [rating KG]'
expect_text out 'beam NAME on BEAM at MM'
expect_text out 'from BEAM [BEAM [BEAM]]'
expect_text out 'apex-tolerance MM'
