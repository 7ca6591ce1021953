#!/bin/sh
# Reports on a week of samples, one for each second, with noise and a brief checkpoint every minute.
set -eu
. "$(dirname "$0")/helpers.sh"

write_recording 16 '
  for (second = 0; second < 7 * 86400; second++) {
    cpu = int(second / 86400) % 2 ? 14000 + second * 7919 % 2000 : 990
    written = 0
    if (second % 60 == 30) { cpu = 10; written = 80000000 }
    sample(1000, cpu, 0, written, 900)
  }' > week

for minimum in 2s 10s 12h; do
  "$PROGRAM" report week --min-phase $minimum > out
  test "$(grep -c '24:00:00.0  single-threaded work' out)" = 4
  test "$(grep -c '24:00:00.0  parallel work' out)" = 3
done

# The last hour of the third day, and the first two of the fourth.
"$PROGRAM" report week --from 71h --to 74h > out
grep -q 'only the part from 71:00:00.0 to 74:00:00.0' out
grep -q '71:00:00.0  1:00:00.0  single-threaded work' out
grep -q '72:00:00.0  2:00:00.0  parallel work' out
grep -q 'by more cores .* 1:58:00.0 (65.6%)$' out

# report_quickly LEVEL: reports on four days in which memory follows a formula of the second, t.
# It should take a second, though the minimum phase length is 115,200 samples.
report_quickly() {
  write_recording 16 "for (t = 0; t < 4 * 86400; t++) sample(1000, 990, 0, 0, 1 + ($1))" > shape
  (ulimit -t 15; "$PROGRAM" report shape --min-phase 32h > out) || { echo "too slow: $1"; exit 1; }
}

# A climb, a fall, a sawtooth, stairs, and a step up and a step down that a spike spoils.
for level in t '400000 - t' 't % 150000' 'int(t / 10000) * 10000' \
  't < 170000 || t == 280000 ? 0 : 9000' 't < 170000 && t != 60000 ? 9000 : 0'; do
  report_quickly "$level"
done
