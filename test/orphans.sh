#!/bin/sh
# Under `run`, the tool adopts the program's orphans, counts their work once and reaps them at once.
set -eu
. "$(dirname "$0")/helpers.sh"

# An orphan that's killed after one second of work is counted once, though no sample saw it alive.
expect_exit 0 "$PROGRAM" run -o orphan --interval 1h sh -c \
  '(sh -c "ulimit -t 1; while :; do :; done" &) | cat; sleep 0.2'
cpu_ms=$(sed -n 's/.*"cpu_ms":\([0-9]*\).*/\1/p' orphan)
[ "${cpu_ms:-0}" -gt 500 ] && [ "$cpu_ms" -lt 1500 ] || fail "$cpu_ms ms were counted"

# Reaping an orphan leaves the rest of its process group alone.
expect_exit 0 "$PROGRAM" run -o reaped --interval 50ms sh -c \
  '(setsid sh -c "echo \$\$ > leader; (sleep 1; touch survived) & sleep 0.2" &) | cat
  test ! -e /proc/$(cat leader)'
test -e survived

# A shell hands its children over to what it execs, as bash does with `2> >(tee log)`.
expect_exit 0 sh -c 'timeout 1 sh -c "while :; do :; done" &
  exec "$PROGRAM" run -o beside --interval 1h sleep 1.2'
cpu_ms=$(sed -n 's/.*"cpu_ms":\([0-9]*\).*/\1/p' beside)
[ "$cpu_ms" -lt 100 ] || fail "$cpu_ms ms of another job's work were counted"

# A program that waits for a detached helper to go doesn't wait for a sample. Alone, this takes 4.3 s.
cat > sweep <<'END'
for i in $(seq 20); do
  p=$(sleep 0.2 > /dev/null & echo $!)
  while kill -0 $p 2> /dev/null; do sleep 0.02; done
done
echo done
END

for interval in 1s 20s; do
  expect_exit 0 timeout 6 "$PROGRAM" run -o "sweep$interval" --interval $interval sh sweep
  [ "$(cat out)" = done ] || fail "the sweep didn't finish"
done

# The helpers bring no samples of their own.
[ "$(grep -c usage sweep1s)" -le 6 ] && has_samples sweep1s 4 || fail "not one sample a second"
[ "$(grep -c usage sweep20s)" = 1 ] || fail "there were extra samples"
