#!/bin/sh
# With each of these seeds, the practice trials give a misleading picture of the risk. That should
# cost only a few vouchers.
. "$(dirname "$0")/helpers.sh"

# Takes the fewest move-ins to accept, a program's file, a sed script that changes it, and a seed.
expect_unlucky_houses() {
  sed "$3" "$2" > changed.json
  expect_exit 0 changed.json --seed "$4"
  expect_housed "$1"
}

# The first plan fails its check. Each is held to 95% of what the median seed houses.
from_july='/plan_from/s/01/07/; /spent_so_far/s/0.00/2730000/; s/6000000/5520000/'
expect_unlucky_houses 52 "$riverside" s/6000000/5542000/ 1
expect_unlucky_houses 38.9 "$riverside" "$from_july" 1
expect_unlucky_houses 1180 "$city" s/128000000/121000000/ 28
expect_unlucky_houses 68 "$riverside" '' 47
expect_unlucky_houses 1295 "$city" '' 17

# Issuing nothing is within the limit, but looks too risky on the practice trials. December's twenty
# vouchers cost nothing this year, and house 13.
expect_unlucky_houses 12.9 "$riverside" s/6000000/5478000/ 2

# Those already housed take up most of the risk that's allowed, and the practice trials make it look
# like all of it, or nearly all. The median seed houses about 47.
expect_unlucky_houses 40 "$here/near_the_limit.json" '' 4
expect_unlucky_houses 40 "$here/near_the_limit.json" '' 7
