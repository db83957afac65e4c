#!/bin/sh
# A large city's reports have to stay the same to the byte. Those in city/ were printed before any
# tuning, when every plan was tried on every trial.
set -eu

here=$(dirname "$0")
for seed in 1 2 3; do
  "$PROGRAM" "$here/../examples/city.json" --seed $seed > report
  diff "$here/city/seed$seed.txt" report
done
