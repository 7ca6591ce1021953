#!/bin/sh
# Estimates a run of a million samples, each with its own cap for the same threads.
set -eu
. "$(dirname "$0")/helpers.sh"

# record TARGET: a last sample of waiting brings the run with the same threads, on seven cores, to
# within half a millisecond of TARGET.
record() {
  awk -v target="$1" '
    function sample(ms, cpu, queued) {
      now += ms
      printf "{\"sample\":{\"at_ms\":%d,\"usage\":{\"cpu_ms\":%d,\"queued_ms\":%d,", now, cpu, queued
      printf "\"read_bytes\":0,\"written_bytes\":0,\"memory_bytes\":900000000,"
      print "\"blocked_threads\":0,\"has_hidden_traffic\":false}}}"
    }
    BEGIN {
      print "{\"header\":{\"command\":\"solver\",\"started\":\"2027-01-01T00:00:00Z\",\"interval_ms\":1000,\"cores\":3}}"
      for (at = 0; at < 1000000; at++) {
        cpu = 2000 + at % 997
        queued = at % 4001
        cap = (cpu + queued) / cpu
        total += 1000 / (cap < 7 / 3 ? cap : 7 / 3)
        sample(1000, cpu, queued)
      }
      sample(int(target - total + 0.5), 0, 0)
    }' > million
}

# Both print as 200 hours. An error of over 10 ms, up or down, would tip one of them to another tenth.
for target in 719999960 720000039; do
  record $target
  expect_exit 0 "$PROGRAM" estimate million --machine cores=7
  grep -q '^parallel work  *277:46:40.0  119:02:51.4$' out || fail "wrong with more threads"
  grep -q '^run with the same threads .* 200:00:00.0$' out || fail "wrong with the same threads"
done
