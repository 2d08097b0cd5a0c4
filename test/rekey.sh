#!/bin/sh
# Rekeys plans with six cuts and about 5,000 keys, in each way, and checks the locksmith's lists with
# awk.
set -eu
. "$(dirname "$0")/helpers.sh"

# Takes the exit code to expect, and then the lost key and any options. A refusal has to change and
# print nothing.
rekey() {
  rekey_code=$1
  shift
  cp plan before
  expect_exit "$rekey_code" "$PROGRAM" rekey plan --lost "$@"
  if [ "$rekey_code" != 0 ]; then cmp plan before && [ ! -s out ]; fi
}

# Checks how many locks are listed and how many keys are replaced, and that none of the first few
# old keys opens a listed lock.
expect_list() {
  awk -v locks="$1" -v keys="$2" '
    NR > 1 && NF == 11 {
      listed++
      if ($4 != "-" && ++replaced <= 20) old[replaced] = $4
      for (at = 1; at <= 6; at++) pins[listed, at] = "/" $(5 + at) "/"
    }
    END {
      if (listed != locks || replaced != keys) { print listed " locks, " replaced " keys"; exit 1 }
      for (key in old) {
        split(old[key], cuts, "-")
        for (lock = 1; lock <= listed; lock++) {
          for (at = 1; at <= 6 && index(pins[lock, at], "/" cuts[at] "/"); at++);
          if (at > 6) { print old[key] " opens lock " lock; exit 1 }
        }
      }
    }
  ' out
}

# Each branch that reserve tries for these doors is filled almost to the end before it turns out too
# small. Then the floor shifts.
packed_hotel 17 5-7 > plan
rekey 1 Room.7
rekey 1 Building --all
rekey 0 Hotel
expect_list 4914 4914
rekey 0 Building
expect_list 4915 1

# Chosen cuts, now that about 5,000 keys are retired too. The first would bring the old floor back.
rekey 2 Hotel --to 5-7-17-17-17-17
rekey 0 Hotel --to 9-11-17-17-17-17 --all
expect_list 4914 4914
grep -q '^floor Hotel 9-11-17-17-17-17 ' plan
grep -q '^door Room.7 9-11-0-0-6-6 ' plan

# Here the floor's doors fit a new branch.
{
  empty_building 17 2
  echo 'floor Hotel 5-17-17-17-17-16 under Building shares 1'
} > plan
"$PROGRAM" issue plan --under Hotel --keys 4998 > out
rekey 0 Hotel.7
expect_list 1 1
rekey 0 Hotel --all
expect_list 4999 4999
