#!/bin/sh
# The built program's exit codes, its help and its seeds.
. "$(dirname "$0")/helpers.sh"

expect_exit 2 missing
expect_text err 'no such file or folder'

expect_exit 0 --help
expect_text out usage

# The same seed gives the same report, and another seed gives another.
expect_exit 0 "$riverside" --trials 5000
mv out first
expect_exit 0 "$riverside" --trials 5000
cmp first out
expect_exit 0 "$riverside" --trials 5000 --seed 2
if cmp -s first out; then complain "the seed made no difference"; fi

sed 's/6000000.00/5000000.00/' "$riverside" > short.json
expect_exit 1 short.json
expect_text out 'No plan met the limit'

# README.md's example runs as it's shown.
expect_exit 0 "$riverside"
sed -n '/^    Issue this many/,/^    2027-04/{s/^    //;p;}' "$here/../README.md" > shown
head -n 8 out | diff shown -
