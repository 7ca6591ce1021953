#!/bin/sh
# A recording's cores are the program's, whatever the tool's own are.
set -eu
. "$(dirname "$0")/helpers.sh"

if ! taskset -c 0 true || ! taskset -c 1 true || ! taskset -c 2 true; then
  echo "this needs cores 0 to 2" > "$SKIP_FILE"
  exit 0
fi

cat > solver <<'END'
for _ in 1 2 3 4; do timeout 1.5 sh -c 'while :; do :; done' & done
wait
END

# Four workers on two cores take half as long on four.
expect_two_cores() {
  expect_exit 2 "$PROGRAM" estimate "$1" --machine cores=1
  expect_exit 0 "$PROGRAM" estimate "$1" --min-phase 500ms --machine cores=2 --machine cores=4
  grep '^parallel work' out | sed 's/0:00://g' \
    | awk '{ exit !($3 >= 0.5 && $4 == $3 && ($5 - $3 / 2) ^ 2 < 0.01) }' || fail "wrong for $1"
}

expect_exit 0 "$PROGRAM" run -o pinned --interval 250ms taskset -c 0,1 sh solver
expect_two_cores pinned

taskset -c 0,1 sh solver &
expect_exit 0 taskset -c 2 "$PROGRAM" attach $! -o attached --interval 250ms
expect_two_cores attached
