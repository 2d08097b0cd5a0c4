# What the scripts share. It has no #! line, so it isn't run as a test.

# Runs a command, saves what it prints in the files out and err, and checks its exit code. The time
# limit is far above the few seconds that any should take, and well below a slow search's.
expect_exit() {
  expected_code=$1
  shift
  code=0
  timeout 60 "$@" > out 2> err || code=$?
  if [ "$code" != "$expected_code" ]; then
    echo "$*: expected exit code $expected_code, but got $code: $(cat err)"
    exit 1
  fi
}

# Prints the start of a plan with six cuts, given its deepest depth and its minimum difference.
empty_building() {
  printf 'cuts 6\ndepths 0-%s\nmax-step %s\nmin-difference %s\n' "$1" "$1" "$2"
  echo "master Building $1-$1-$1-$1-$1-$1"
}

# Prints a plan with one floor, given the deepest depth and the cuts that the floor shares, such as
# 5-7. Its doors are packed more tightly than a search would pack them: they have every row of free
# cuts that leaves out the deepest depth and whose last cut is a check digit.
packed_hotel() {
  empty_building "$1" 2
  awk -v deepest="$1" -v shared="$2" 'BEGIN {
    shared_count = split(shared, unused, "-")
    floor = shared
    for (at = 1; at <= 6; at++) {
      if (at <= shared_count) positions = positions " " at; else floor = floor "-" deepest
    }
    print "floor Hotel " floor " under Building shares" positions

    digits = 5 - shared_count
    for (room = 0; room < deepest ^ digits; room++) {
      cuts = shared
      sum = 0
      for (place = digits - 1; place >= 0; place--) {
        depth = int(room / deepest ^ place) % deepest
        cuts = cuts "-" depth
        sum += depth
      }
      print "door Room." room + 1 " " cuts "-" sum % deepest " under Hotel"
    }
  }'
}
