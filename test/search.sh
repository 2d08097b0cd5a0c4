#!/bin/sh
# Has searches try thousands of branches that are just too small, in plans with six cuts and up to
# 5,000 keys. Each takes a few seconds at most, and the time limit is well below a plain search's.
set -eu

timed() {
  expected_code=$1
  shift
  code=0
  timeout 60 "$PROGRAM" "$@" > out 2> err || code=$?
  [ "$code" = "$expected_code" ] || { echo "$*: exit code $code: $(cat err)"; exit 1; }
}

# These doors are packed more tightly than a search would pack them. So a rekey fills 10,000 large
# branches almost to the end, and then the floor shifts. A lost door has to find that out too.
{
  printf 'cuts 6\ndepths 0-49\nmax-step 49\nmin-difference 2\n'
  echo 'master Building 49-49-49-49-49-49'
  echo 'floor Hotel 5-7-9-49-49-49 under Building shares 1 2 3'
  awk 'BEGIN {
    for (a = 0; a < 49; a++) for (b = 0; b < 49; b++) {
      print "door Room." ++n " 5-7-9-" a "-" b "-" (a + b) % 49 " under Hotel"
    }
  }'
} > plan
timed 1 rekey plan --lost Room.7
grep -q -- '--lost Hotel --all' err
timed 0 rekey plan --lost Hotel --all
grep -Eq '^door Room.7 [0-9]+-[0-9]+-[0-9]+-0-6-6 ' plan

# A tower with 5,000 keys. Its floors' own last cuts leave each of their smallest branches one door
# short of 17.
{
  printf 'cuts 6\ndepths 0-17\nmax-step 17\nmin-difference 1\n'
  echo 'master Building 17-17-17-17-17-17'
  for floor in $(seq 0 29); do
    echo "floor F$floor $((floor / 6))-$((floor % 6))-17-17-17-16 under Building shares 1 2"
  done
} > plan
timed 0 reserve plan --tenants 300 --keys 16
timed 0 reserve plan --tenants 30 --keys 17
[ "$(grep -Ec -- ' [0-9]+-[0-9]+-[0-9]+-[0-9]+-\*-\*$' out)" = 30 ]
