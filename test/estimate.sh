#!/bin/sh
# Estimates a run of a million samples, each with its own cap for the same threads.
set -eu
. "$(dirname "$0")/helpers.sh"

# record TARGET: a last sample of waiting brings the run with the same threads, on seven cores, to
# within half a millisecond of TARGET.
record() {
  write_recording 3 '
    for (at = 0; at < 1000000; at++) {
      cpu = 2000 + at % 997
      queued = at % 4001
      cap = (cpu + queued) / cpu
      total += 1000 / (cap < 7 / 3 ? cap : 7 / 3)
      sample(1000, cpu, queued, 0, 900)
    }
    sample(int('"$1"' - total + 0.5), 0, 0, 0, 900)' > million
}

# Both print as 200 hours. An error of over 10 ms, up or down, would tip one of them to another tenth.
for target in 719999960 720000039; do
  record $target
  expect_exit 0 "$PROGRAM" estimate million --machine cores=7
  grep -q '^parallel work  *277:46:40.0  119:02:51.4$' out || fail "wrong with more threads"
  grep -q '^run with the same threads .* 200:00:00.0$' out || fail "wrong with the same threads"
done
