#!/bin/sh
# Checks that a program runs under the tool as it would without it, whatever happens to the tool.
set -eu
. "$(dirname "$0")/helpers.sh"

echo input > in
export SETTING=kept
expect_exit 7 "$PROGRAM" run -o streams sh -c 'cat; echo "$1 $SETTING"; echo 3 >&3; exit 7' sh '-o b' \
  < in 3> three
[ "$(cat out three)" = "$(printf 'input\n-o b kept\n3')" ] || fail "the program's streams were changed"
expect_text err 'exited with code 7'

# It keeps standard error, and the process group that the terminal sends Ctrl-C to.
expect_exit 0 "$PROGRAM" run -o group sh -c 'echo warning >&2; cut -d " " -f 5 /proc/$$/stat'
[ "$(cat out)" = "$(cut -d ' ' -f 5 /proc/$$/stat)" ] || fail "the process group was changed"
[ "$(head -n 1 err)" = warning ] || fail "standard error was changed"
expect_text err 'Sampled every 1s. The minimum phase length is 10s.'

# If Ctrl-C kills the program, the tool dies of it too. Only a second copy can see how it ended.
expect_exit 130 "$PROGRAM" run -o outer "$PROGRAM" run -o inner \
  env --default-signal=INT sh -c 'kill -INT $$'
expect_exit 0 "$PROGRAM" report outer
expect_text out 'killed by signal 2'

expect_exit 137 "$PROGRAM" run -o killed sh -c 'kill -KILL $$'
expect_text err 'killed by signal 9'

expect_exit 127 "$PROGRAM" run -o unused ./missing
expect_exit 126 "$PROGRAM" run -o unused ./in
test ! -e unused

cp streams before
expect_exit 1 "$PROGRAM" run -o streams touch started
test ! -e started
cmp streams before

# A full disk, as a limit of 512 bytes for each file.
expect_exit 1 sh -c 'ulimit -f 1; exec "$PROGRAM" run -o full --interval 50ms \
  sh -c "sleep 1; touch finished" 2> /dev/null'
test -e finished
expect_exit 0 "$PROGRAM" report full
expect_text out 'the recording breaks off'

# This signals the tool, and goes on until it's told to finish.
cat > solver <<'END'
until grep -q usage "$1"; do sleep 0.1; done
kill -"$1" $PPID
for _ in $(seq 100); do
  if [ -e "$1.finish" ]; then touch "$1.done"; exit; fi
  sleep 0.1
done
END

for signal_and_code in TERM:143 HUP:129 KILL:137; do
  signal=${signal_and_code%:*}
  expect_exit "${signal_and_code#*:}" env --default-signal=HUP \
    "$PROGRAM" run -o "$signal" --interval 100ms sh solver "$signal"
  [ "$signal" = KILL ] || expect_text err 'was left running'
  touch "$signal.finish"
  wait_until test -e "$signal.done"
  expect_exit 0 "$PROGRAM" report "$signal"
done

expect_exit 0 "$PROGRAM" run -o interrupted sh -c 'kill -INT $PPID; sleep 0.3'
expect_text err 'exited with code 0'

expect_exit 0 env --default-signal=QUIT "$PROGRAM" run -o quit sh -c 'kill -QUIT $PPID; sleep 0.3'
expect_text err 'exited with code 0'

# An orphan that's killed after one second of work is counted once, though no sample saw it alive.
expect_exit 0 "$PROGRAM" run -o orphan --interval 1h sh -c \
  '(sh -c "ulimit -t 1; while :; do :; done" &) | cat; sleep 0.2'
cpu_ms=$(sed -n 's/.*"cpu_ms":\([0-9]*\).*/\1/p' orphan)
[ "${cpu_ms:-0}" -gt 500 ] && [ "$cpu_ms" -lt 1500 ] || fail "$cpu_ms ms were counted"

expect_exit 0 "$PROGRAM" run -o stalled --interval 100ms sh -c \
  'sleep 0.3; kill -STOP $PPID; sleep 1; kill -CONT $PPID; sleep 0.3'
expect_text err 'gap: not sampled'

# Reaping an orphan leaves the rest of its process group alone.
expect_exit 0 "$PROGRAM" run -o reaped --interval 50ms sh -c \
  '(setsid sh -c "echo \$\$ > leader; (sleep 1; touch survived) & sleep 0.2" &) | cat
  test ! -e /proc/$(cat leader)'
test -e survived

# A shell hands its children over to what it execs, as bash does with `2> >(tee log)`.
expect_exit 0 sh -c 'timeout 1 sh -c "while :; do :; done" &
  exec "$PROGRAM" run -o beside --interval 1h sleep 1.2'
cpu_ms=$(sed -n 's/.*"cpu_ms":\([0-9]*\).*/\1/p' beside)
[ "$cpu_ms" -lt 100 ] || fail "$cpu_ms ms of another job's work were counted"

# A program that waits for a detached helper to go doesn't wait for a sample. Alone, this takes 4.3 s.
cat > sweep <<'END'
for i in $(seq 20); do
  p=$(sleep 0.2 > /dev/null & echo $!)
  while kill -0 $p 2> /dev/null; do sleep 0.02; done
done
echo done
END

for interval in 1s 20s; do
  expect_exit 0 timeout 6 "$PROGRAM" run -o "sweep$interval" --interval $interval sh sweep
  [ "$(cat out)" = done ] || fail "the sweep didn't finish"
done

# The helpers bring no samples of their own.
[ "$(grep -c usage sweep1s)" -le 6 ] && has_samples sweep1s 4 || fail "not one sample a second"
[ "$(grep -c usage sweep20s)" = 1 ] || fail "there were extra samples"

# The program fills standard error, which nobody reads. A signal can still end the wait to report.
mkfifo unread
expect_exit 143 sh -c 'exec 3<> unread; exec timeout --preserve-status -k 5 2 "$PROGRAM" run -o stuck \
  timeout 0.2 cat /dev/zero >&3 2>&3'
