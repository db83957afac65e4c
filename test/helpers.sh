# What the shell scripts share. Each runs in an empty folder, with the built program in $PROGRAM.
set -eu

here=$(dirname "$0")
riverside=$here/../examples/riverside.json
city=$here/../examples/city.json

# Names the latest run, and stops.
complain() {
  echo "vouchers $arguments: $1"
  exit 1
}

# Takes an exit code and the program's arguments. What it prints is saved in the files out and err.
expect_exit() {
  expected_code=$1
  shift
  arguments=$*
  code=0
  "$PROGRAM" "$@" > out 2> err || code=$?
  [ "$code" = "$expected_code" ] || complain "exited with $code, not $expected_code: $(cat err)"
}

# Takes out or err, and some text that it should have.
expect_text() {
  grep -qF -- "$2" "$1" || complain "expected '$2' in: $(cat "$1")"
}

# Takes a whole row of the report, with one space between its columns.
expect_row() {
  tr -s ' ' < out | grep -qxF -- "$1" || complain "expected the row '$1' in: $(cat out)"
}

# Takes the fewest move-ins that the report may give.
expect_housed() {
  housed=$(sed -n 's/^On average, \(.*\) households.*/\1/p' out | tr -d ,)
  awk "BEGIN { exit !(${housed:-0} >= $1) }" || complain "housed ${housed:-0}, not at least $1"
}
