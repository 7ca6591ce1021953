#!/bin/sh
# Stops the tool where it's a terminal's own command, whose end would hang up on the solver.
set -eu
. "$(dirname "$0")/helpers.sh"

if ! command -v tmux > /dev/null; then
  echo "tmux isn't installed" > "$SKIP_FILE"
  exit 0
fi

# A server of our own, which a first session keeps going for at most two minutes.
tmux() { env --default-signal SHELL=/bin/sh tmux -f /dev/null -S socket "$@"; }
trap 'tmux kill-server' EXIT
tmux new -d sleep 120
touch out err

for signal in TERM HUP; do
  tmux new -d "exec '$PROGRAM' run -o $signal sh -c 'echo \$PPID > $signal.pid; sleep 1; touch $signal.done'"
  wait_until test -s $signal.pid
  kill -$signal "$(cat $signal.pid)"
  wait_until test -e $signal.done
done
