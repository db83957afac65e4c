#!/bin/sh
# A large city's reports have to stay the same to the byte. Those in city/ were printed before any
# tuning, when every plan was tried on every trial.
. "$(dirname "$0")/helpers.sh"

for seed in 1 2 3; do
  expect_exit 0 "$city" --seed $seed
  diff "$here/city/seed$seed.txt" out
done
