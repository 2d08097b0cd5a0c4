#!/bin/sh
# Tests the output and exit codes of the built program, $PROGRAM. It runs in an empty folder.
set -eu
. "$(dirname "$0")/helpers.sh"

expect_text() {
  grep -qF -- "$2" "$1" || { echo "expected '$2' in $1, but got: $(cat "$1")"; exit 1; }
}

cat > plan <<PLAN
cuts 6
depths 0-9
max-step 5
min-difference 1 by 2
master Building 352641
floor Ground 572641 under Building shares 1 2
PLAN

expect_exit 0 "$PROGRAM" list plan
expect_text out '3/5 5/7 2 6 4 1'

expect_exit 2 "$PROGRAM" list missing
expect_text err 'no such file or folder'

expect_exit 0 "$PROGRAM" --help
expect_text out usage

# A key is recorded even if its list is lost, here to a pipe that nobody reads any more.
mkfifo pipe
exec 3<> pipe 4> pipe 3<&-
expect_exit 3 sh -c '"$0" issue plan --under Ground --keys 1 >&4' "$PROGRAM"
expect_text err 'the output is incomplete'
expect_exit 0 "$PROGRAM" list plan
expect_text out Ground.1

# So is a rekey.
expect_exit 3 sh -c '"$0" rekey plan --lost Ground.1 >&4' "$PROGRAM"
expect_text plan '# was Ground.1'
