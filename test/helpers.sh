# Shared by the scripts in this folder.

fail() {
  echo "$*"
  cat out err
  exit 1
}

# expect_exit CODE COMMAND...: saves what the command prints in the files out and err.
expect_exit() {
  expected_code=$1
  shift
  code=0
  "$@" > out 2> err || code=$?
  [ "$code" = "$expected_code" ] || fail "$*: expected exit code $expected_code, but got $code"
}

expect_text() { grep -qF -- "$2" "$1" || fail "expected '$2' in $1"; }

# wait_until COMMAND...: gives up after 20 seconds.
wait_until() {
  for _ in $(seq 200); do
    if "$@"; then return; fi
    sleep 0.1
  done
  fail "still not true: $*"
}

has_samples() { [ -e "$1" ] && [ "$(grep -c usage "$1")" -ge "$2" ]; }
