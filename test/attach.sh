#!/bin/sh
# Attaches to real processes.
set -eu
. "$(dirname "$0")/helpers.sh"

timeout 60 sh -c 'while :; do :; done' &
solver=$!
trap 'kill $solver 2> /dev/null || true' EXIT
sleep 0.5

# Two can watch at once, and stopping one leaves the solver running.
"$PROGRAM" attach $solver -o first --interval 200ms --min-phase 500ms > first.txt &
first=$!
"$PROGRAM" attach $solver -o second --interval 200ms --min-phase 500ms > second.txt &
second=$!
wait_until has_samples first 8
kill -INT $first
wait $first
expect_text first.txt 'was left running'
expect_text first.txt '  single-threaded work  '
grep -q '^0:00:00.0  .*  gap: not sampled' first.txt

expect_exit 1 "$PROGRAM" attach $solver -o first
expect_exit 0 "$PROGRAM" report first --min-phase 500ms
diff out first.txt

# A thread isn't a process.
for thread in $(ls /proc/$second/task | grep -vx $second); do
  expect_exit 1 timeout 10 "$PROGRAM" attach "$thread" -o third
done

kill $solver
wait $second
expect_text second.txt 'and ended after'

wait $solver || true
expect_exit 1 "$PROGRAM" attach $solver -o third
expect_text err 'no such process'
test ! -e third
