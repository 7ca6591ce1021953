#!/bin/sh
# Stops the tool where it's a terminal's own command, whose end would hang up on the solver.
set -eu
. "$(dirname "$0")/helpers.sh"

if ! command -v tmux > /dev/null; then
  echo "tmux isn't installed" > "$SKIP_FILE"
  exit 0
fi

# A server of our own, which a first session keeps going for at most two minutes.
tmux() { env --default-signal SHELL=/bin/sh tmux -f /dev/null -S socket "$@"; }
trap 'tmux kill-server' EXIT
tmux new -d sleep 120
touch out err

for signal in TERM HUP; do
  tmux new -d "exec '$PROGRAM' run -o $signal sh -c 'echo \$PPID > $signal.pid; sleep 1; touch $signal.done'"
  wait_until test -s $signal.pid
  kill -$signal "$(cat $signal.pid)"
  wait_until test -e $signal.done
done

# This reads a line, waits for a detached helper to go if the tool has adopted it, and then waits
# for Ctrl-C.
cat > solver <<'END'
trap 'touch $1.done; exit' INT
echo $PPID > $1.pid
read -r line < /dev/tty
helper=$(sleep 0.1 > /dev/null & echo $!)
while [ "$(cut -d " " -f 4 /proc/$helper/stat 2> /dev/null)" = $PPID ]; do sleep 0.02; done

# A shell that started the tool may die of Ctrl-C, and hang up before the trap has run.
trap '' HUP
echo "$line" > $1.typed
for _ in $(seq 200); do sleep 0.1; done
END

has_ended() { ! tmux has-session -t "=$1" 2> /dev/null; }
shows() { tmux capture-pane -p -J -S - -t "=$1:" | grep -qF "$2"; }

# start NAME COMMAND: in the command, $watch is the tool with its arguments.
start() {
  tmux new -d -s "$1" "watch='$PROGRAM run -o $1 --interval 1h sh solver $1'; $2"
  wait_until test -s "$1.pid"
}

# stop NAME SIGNAL: the recording is finished, and the report printed, while the solver still runs.
stop() {
  kill -"$2" "$(cat "$1.pid")"
  wait_until grep -q left_running "$1"
  wait_until shows "$1" 'was left running'
}

expect_to_finish() {
  tmux send-keys -t "=$1:" mesh Enter
  wait_until grep -qsx mesh "$1.typed"
  tmux send-keys -t "=$1:" C-c
  wait_until test -e "$1.done"
}

# Every signal that would end the tool and that it can catch, with the first and last real-time ones.
for signal in TERM HUP USR1 USR2 ALRM XCPU VTALRM PROF IO PWR RTMIN RTMAX; do
  start own-$signal 'exec $watch'
  stop own-$signal $signal
  for again in $signal TERM HUP INT QUIT; do kill -$again "$(cat own-$signal.pid)"; done
  expect_to_finish own-$signal
  wait_until has_ended own-$signal
done

# A shell that's the terminal's own command would end as soon as the tool did.
start listed '$watch; echo finished'
start nested 'sh -c "$watch; true"; true'
for name in listed nested; do
  stop $name TERM
  expect_to_finish $name
  wait_until has_ended $name
done

# The tool can also attach to a solver on its own terminal.
tmux new -d -s attached "env --default-signal=INT sh solver attached &
  exec '$PROGRAM' attach \$! -o attached"
wait_until test -s attached.pid -a -s attached
stop attached TERM
expect_to_finish attached
wait_until has_ended attached

# The way that README.md gives to start a run that survives SIGKILL.
start killed 'trap : INT QUIT; $watch; for _ in 1 2; do sleep 30; done'
kill -KILL "$(cat killed.pid)"
expect_to_finish killed
tmux has-session -t =killed

# At an interactive shell, or with no terminal, the tool has no need to stay.
tmux new -d -s typed "exec sh -i"
tmux send-keys -t =typed: "'$PROGRAM' run -o typed sh -c 'kill \$PPID; sleep 60'; echo \$? > code" Enter
wait_until grep -qsx 143 code
expect_exit 143 timeout -s KILL 4 setsid -w "$PROGRAM" run -o alone sh -c 'echo $$ > pid; kill $PPID; exec sleep 5'
kill "$(cat pid)"
