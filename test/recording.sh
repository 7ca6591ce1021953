#!/bin/sh
# What `run` leaves on the disk if the program can't start, the file exists or the disk fills.
set -eu
. "$(dirname "$0")/helpers.sh"

expect_exit 127 "$PROGRAM" run -o unused ./missing
expect_text err ./missing
echo input > in
expect_exit 126 "$PROGRAM" run -o unused ./in
test ! -e unused

expect_exit 0 "$PROGRAM" run -o earlier true
cp earlier before
expect_exit 1 "$PROGRAM" run -o earlier touch started
expect_text err earlier
test ! -e started
cmp earlier before

# A full disk, as a limit of 512 bytes for each file.
expect_exit 1 sh -c 'ulimit -f 1; exec "$PROGRAM" run -o full --interval 50ms \
  sh -c "sleep 1; touch finished" 2> /dev/null'
test -e finished
expect_exit 0 "$PROGRAM" report full
expect_text out 'the recording breaks off'
