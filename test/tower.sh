#!/bin/sh
# Fills a 30-floor tower with 300 tenants, and checks the locksmith's list with awk, which knows
# only what the list says about each lock.
set -eu

{
  printf 'cuts 6\ndepths 0-9\nmax-step 7\nmin-difference 1\nmaster Building 352641\n'
  for first in 1 2 4 5 6; do
    for second in 1 2 3 4 6 7; do
      echo "floor F$first$second $first${second}2641 under Building shares 1 2"
    done
  done
  echo 'retired 110000 110012 440123'
} > plan

"$PROGRAM" reserve plan --tenants 300 --keys 10 > out
grep -q 'room for 300 tenants' out

# These run at the same time, so they have to take turns with the file.
runs=
for tenant in 1 2 31 300; do
  "$PROGRAM" issue plan --under "Tenant-$tenant" --keys 15 > "issued.$tenant" &
  runs="$runs $!"
done
for run in $runs; do wait "$run"; done
"$PROGRAM" issue plan --under F11 --keys 500 > out

"$PROGRAM" count plan > out
grep -Eq '^Total +560 +2,960 ' out

"$PROGRAM" list plan > list
awk '
  function fail(message) { print message; exit 1 }
  function opens(cuts, lock,  at) {
    for (at = 1; at <= 6; at++) if (!index(pins[lock, at], substr(cuts, at, 1))) return 0
    return 1
  }
  function is_over(key, lock) {
    for (; lock != "-"; lock = master[lock]) if (lock == key) return 1
    return 0
  }
  NR > 1 {
    cuts[$1] = $3 ""; master[$1] = $4
    for (at = 1; at <= 6; at++) pins[$1, at] = $(4 + at)
  }
  END {
    if (NR != 1 + 31 + 4 + 560) fail("the list has " NR " lines")
    for (lock in cuts) {
      for (key in cuts) {
        if (opens(cuts[key], lock) != is_over(key, lock)) fail(key " is wrong for " lock)
      }
      if (opens("110000", lock) || opens("110012", lock) || opens("440123", lock)) {
        fail("a retired key opens " lock)
      }
      for (at = 1; at < 6; at++) {
        step = substr(cuts[lock], at, 1) - substr(cuts[lock], at + 1, 1)
        if (step > 7 || step < -7) fail(lock " is too steep")
      }
    }
  }
' list
