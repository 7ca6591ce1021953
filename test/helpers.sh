# Shared by the scripts in this folder.

fail() {
  echo "$*"
  cat out err
  exit 1
}

# expect_exit CODE COMMAND...: saves what the command prints in the files out and err.
expect_exit() {
  expected_code=$1
  shift
  code=0
  "$@" > out 2> err || code=$?
  [ "$code" = "$expected_code" ] || fail "$*: expected exit code $expected_code, but got $code"
}

expect_text() { grep -qF -- "$2" "$1" || fail "expected '$2' in $1"; }

# wait_until COMMAND...: gives up after 20 seconds.
wait_until() {
  for _ in $(seq 200); do
    if "$@"; then return; fi
    sleep 0.1
  done
  fail "still not true: $*"
}

has_samples() { [ -e "$1" ] && [ "$(grep -c usage "$1")" -ge "$2" ]; }

# write_recording CORES STATEMENTS: prints a recording in the older format, without the program's
# own encoder. The statements are awk's, and call sample() for each sample in turn.
write_recording() {
  awk -v cores="$1" '
    function sample(ms, cpu_ms, queued_ms, written_bytes, megabytes) {
      at_ms += ms
      printf "{\"sample\":{\"at_ms\":%d,\"usage\":{\"cpu_ms\":%d,\"queued_ms\":%d,", at_ms, cpu_ms, queued_ms
      printf "\"read_bytes\":0,\"written_bytes\":%d,\"memory_bytes\":%d000000,", written_bytes, megabytes
      print "\"blocked_threads\":0,\"has_hidden_traffic\":false}}}"
    }
    BEGIN {
      printf "{\"header\":{\"command\":\"solver\",\"started\":\"2027-01-01T00:00:00Z\","
      printf "\"interval_ms\":1000,\"cores\":%d}}\n", cores
      '"$2"'
    }'
}
