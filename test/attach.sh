#!/bin/sh
# Attaches to real processes.
set -eu
. "$(dirname "$0")/helpers.sh"

timeout 60 sh -c 'while :; do :; done' &
solver=$!
trap 'kill $solver 2> /dev/null || true' EXIT
sleep 0.5

# Two can watch at once, and stopping one leaves the solver running.
"$PROGRAM" attach $solver -o first --interval 200ms --min-phase 500ms > first.txt &
first=$!
"$PROGRAM" attach $solver -o second --interval 200ms --min-phase 500ms > second.txt &
second=$!
wait_until has_samples first 8
kill -INT $first
wait $first
expect_text first.txt 'was left running'
expect_text first.txt '  single-threaded work  '
grep -q '^0:00:00.0  .*  gap: not sampled' first.txt
[ "$(sed -n '2s/.*"at_ms":\([0-9]*\).*/\1/p' first)" -ge 500 ] || fail "the gap is too short"

for signal in TERM HUP; do
  env --default-signal=HUP "$PROGRAM" attach $solver -o $signal --interval 50ms > $signal.txt &
  wait_until has_samples $signal 2
  kill -$signal $!
  wait $!
  expect_text $signal.txt 'was left running'
done

# A full disk, as a limit of 512 bytes for each file. A pipe has none, so the report goes by one.
sleep 30 &
sleeper=$!
sh -c 'ulimit -f 1; "$PROGRAM" attach "$1" -o full --interval 50ms 2>&1; echo "exit $?"' sh $sleeper \
  | cat > full.txt &
wait_until grep -qs 'the recording is incomplete' full.txt
kill $sleeper
wait $!
expect_text full.txt 'and ended after'
expect_text full.txt 'exit 1'

expect_exit 1 "$PROGRAM" attach $solver -o first
expect_exit 0 "$PROGRAM" report first --min-phase 500ms
diff out first.txt

# A thread isn't a process.
for thread in $(ls /proc/$second/task | grep -vx $second); do
  expect_exit 1 timeout 10 "$PROGRAM" attach "$thread" -o third
done

kill $solver
wait $second
expect_text second.txt 'and ended after'

wait $solver || true
expect_exit 1 "$PROGRAM" attach $solver -o third
expect_text err 'no such process'
test ! -e third
