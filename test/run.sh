#!/bin/sh
# Checks that a program runs under the tool as it would without it, whatever happens to the tool.
set -eu
. "$(dirname "$0")/helpers.sh"

echo input > in
export SETTING=kept
expect_exit 7 "$PROGRAM" run -o streams sh -c 'cat; echo "$1 $SETTING"; echo 3 >&3; exit 7' sh '-o b' \
  < in 3> three
[ "$(cat out three)" = "$(printf 'input\n-o b kept\n3')" ] || fail "the program's streams were changed"
expect_text err 'exited with code 7'

expect_exit 137 "$PROGRAM" run -o killed sh -c 'kill -KILL $$'
expect_text err 'killed by signal 9'

expect_exit 127 "$PROGRAM" run -o unused ./missing
expect_exit 126 "$PROGRAM" run -o unused ./in
test ! -e unused

cp streams before
expect_exit 1 "$PROGRAM" run -o streams touch started
test ! -e started
cmp streams before

# A full disk, as a limit of 512 bytes for each file.
expect_exit 1 sh -c 'ulimit -f 1; exec "$PROGRAM" run -o full --interval 50ms \
  sh -c "sleep 1; touch finished" 2> /dev/null'
test -e finished
expect_exit 0 "$PROGRAM" report full
expect_text out 'the recording breaks off'

# This signals the tool, and goes on until it's told to finish.
cat > solver <<'END'
until grep -q usage "$1"; do sleep 0.1; done
kill -"$1" $PPID
for _ in $(seq 100); do
  if [ -e "$1.finish" ]; then touch "$1.done"; exit; fi
  sleep 0.1
done
END

for signal_and_code in TERM:143 KILL:137; do
  signal=${signal_and_code%:*}
  expect_exit "${signal_and_code#*:}" "$PROGRAM" run -o "$signal" --interval 100ms sh solver "$signal"
  touch "$signal.finish"
  wait_until test -e "$signal.done"
  expect_exit 0 "$PROGRAM" report "$signal"
done

expect_exit 0 "$PROGRAM" run -o interrupted sh -c 'kill -INT $PPID; sleep 0.3'
expect_text err 'exited with code 0'

expect_exit 0 "$PROGRAM" run -o stalled --interval 100ms sh -c \
  'sleep 0.3; kill -STOP $PPID; sleep 1; kill -CONT $PPID; sleep 0.3'
expect_text err 'gap: not sampled'

# Reaping an orphan leaves the rest of its process group alone.
expect_exit 0 "$PROGRAM" run -o reaped --interval 50ms sh -c \
  '(setsid sh -c "echo \$\$ > leader; (sleep 1; touch survived) & sleep 0.2" &) | cat
  test ! -e /proc/$(cat leader)'
test -e survived
