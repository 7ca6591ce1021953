#!/bin/sh
# Signals to the program and to the tool, under `run`. terminal.sh has those that concern a terminal.
set -eu
. "$(dirname "$0")/helpers.sh"

# If Ctrl-C kills the program, the tool dies of it too. Only a second copy can see how it ended.
expect_exit 130 "$PROGRAM" run -o outer "$PROGRAM" run -o inner \
  env --default-signal=INT sh -c 'kill -INT $$'
expect_exit 0 "$PROGRAM" report outer
expect_text out 'killed by signal 2'

expect_exit 137 "$PROGRAM" run -o killed sh -c 'kill -KILL $$'
expect_text err 'killed by signal 9'

# This signals the tool, and goes on until it's told to finish.
cat > solver <<'END'
until grep -q usage "$1"; do sleep 0.1; done
kill -"$1" $PPID
for _ in $(seq 100); do
  if [ -e "$1.finish" ]; then touch "$1.done"; exit; fi
  sleep 0.1
done
END

for signal_and_code in TERM:143 HUP:129 KILL:137; do
  signal=${signal_and_code%:*}
  expect_exit "${signal_and_code#*:}" env --default-signal=HUP \
    "$PROGRAM" run -o "$signal" --interval 100ms sh solver "$signal"
  [ "$signal" = KILL ] || expect_text err 'was left running'
  touch "$signal.finish"
  wait_until test -e "$signal.done"
  expect_exit 0 "$PROGRAM" report "$signal"
done

expect_exit 0 "$PROGRAM" run -o interrupted sh -c 'kill -INT $PPID; sleep 0.3'
expect_text err 'exited with code 0'

expect_exit 0 env --default-signal=QUIT "$PROGRAM" run -o quit sh -c 'kill -QUIT $PPID; sleep 0.3'
expect_text err 'exited with code 0'

expect_exit 0 "$PROGRAM" run -o stalled --interval 100ms sh -c \
  'sleep 0.3; kill -STOP $PPID; sleep 1; kill -CONT $PPID; sleep 0.3'
expect_text err 'gap: not sampled'

# The program fills standard error, which nobody reads. A signal can still end the wait to report.
mkfifo unread
expect_exit 143 sh -c 'exec 3<> unread; exec timeout --preserve-status -k 5 2 "$PROGRAM" run -o stuck \
  timeout 0.2 cat /dev/zero >&3 2>&3'
