#!/bin/sh
# Has searches try thousands of branches that are just too small, in plans with six cuts and up to
# 5,000 keys. Each takes a few seconds at most.
set -eu
. "$(dirname "$0")/helpers.sh"

# A rekey of these doors fills 10,000 large branches almost to the end, and then the floor shifts. A
# lost door has to find that out too.
packed_hotel 49 5-7-9 > plan
expect_exit 1 "$PROGRAM" rekey plan --lost Room.7
grep -q -- '--lost Hotel --all' err
expect_exit 0 "$PROGRAM" rekey plan --lost Hotel --all
grep -Eq '^door Room.7 [0-9]+-[0-9]+-[0-9]+-0-6-6 ' plan

# A tower with 5,000 keys. Its floors' own last cuts leave each of their smallest branches one door
# short of 17.
{
  empty_building 17 1
  for floor in $(seq 0 29); do
    echo "floor F$floor $((floor / 6))-$((floor % 6))-17-17-17-16 under Building shares 1 2"
  done
} > plan
expect_exit 0 "$PROGRAM" reserve plan --tenants 300 --keys 16
expect_exit 0 "$PROGRAM" reserve plan --tenants 30 --keys 17
[ "$(grep -Ec -- ' [0-9]+-[0-9]+-[0-9]+-[0-9]+-\*-\*$' out)" = 30 ]
