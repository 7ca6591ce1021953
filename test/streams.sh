#!/bin/sh
# Under `run`, a program has the streams and the exit code that it would have without the tool.
set -eu
. "$(dirname "$0")/helpers.sh"

echo input > in
export SETTING=kept
expect_exit 7 "$PROGRAM" run -o streams sh -c 'cat; echo "$1 $SETTING"; echo 3 >&3; exit 7' sh '-o b' \
  < in 3> three
[ "$(cat out three)" = "$(printf 'input\n-o b kept\n3')" ] || fail "the program's streams were changed"
expect_text err 'exited with code 7'

# It keeps standard error, and the process group that the terminal sends Ctrl-C to.
expect_exit 0 "$PROGRAM" run -o group sh -c 'echo warning >&2; cut -d " " -f 5 /proc/$$/stat'
[ "$(cat out)" = "$(cut -d ' ' -f 5 /proc/$$/stat)" ] || fail "the process group was changed"
[ "$(head -n 1 err)" = warning ] || fail "standard error was changed"
expect_text err 'Sampled every 1s. The minimum phase length is 10s.'

cat > solver <<'END'
read mesh
echo "$mesh|$1|$2"
exit 7
END

echo cone > mesh
expect_exit 7 "$PROGRAM" run -o arguments sh solver -o 'two words' < mesh
[ "$(cat out)" = 'cone|-o|two words' ] || fail "the program's arguments were changed"
expect_text err 'exited with code 7'
