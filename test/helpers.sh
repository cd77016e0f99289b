# What the scripts share. This has no #! line, so it isn't run as a test.

# Runs a command, saves what it prints in the files out and err, and checks its exit code.
expect_exit() {
  expected_code=$1
  shift
  code=0
  "$@" > out 2> err || code=$?
  if [ "$code" != "$expected_code" ]; then
    echo "$*: expected exit code $expected_code, but got $code: $(cat err)"
    exit 1
  fi
}

# Prints a line of stock, given its name, length, count and rating.
stock() { echo "stock $1 length $2 count $3 rating $4"; }

# Prints a line of stock for each length, with the largest count and rating that are allowed.
ample_stock() {
  for length in "$@"; do stock "s$length" "$length" 1000000 1000000; done
}
