#!/bin/sh
# Records real work, and checks the phases and the totals.
set -eu
. "$(dirname "$0")/helpers.sh"

bytes_read() { sed -n 's/^read_bytes: //p' /proc/$$/io; }

dd if=/dev/urandom of=mesh bs=1M count=8 conv=fsync status=none
before=$(bytes_read)
dd if=mesh of=/dev/null bs=1M iflag=direct status=none || true
if [ $(($(bytes_read) - before)) -lt 8000000 ]; then
  echo "Linux doesn't count direct reads in this folder" > "$SKIP_FILE"
  exit 0
fi

cat > solver <<'END'
repeat_for() { timeout "$1" sh -c "while :; do $2; done"; }

repeat_for 2.5 'dd if=mesh of=/dev/null bs=256k iflag=direct status=none'
repeat_for 1.5 :
sleep 0.5  # This is too brief to be a phase.
repeat_for 1.5 :
# These workers are orphans from the start.
(for _ in 1 2 3; do repeat_for 2.5 : & done) | cat
sleep 2.5
repeat_for 2.5 'dd if=mesh of=result bs=256k oflag=direct conv=notrunc status=none'
exit 0
END

expect_exit 0 "$PROGRAM" run -o five --interval 250ms --min-phase 1.5s sh solver
# A disk's speed may step partway through, which rightly makes two phases of one activity.
phases=$(sed -n 's/^phase *|\(.*\)|.*/\1/p' err | tr -s RSPW.)
[ "$phases" = RSP.W ] || fail "the phases were $phases"

# Many children end and are reaped while samples are being taken. Each reads 8 MiB.
cat > batch <<'END'
for _ in 1 2 3 4; do
  for _ in $(seq 10); do
    sh -c 'dd if=mesh of=/dev/null bs=1M iflag=direct status=none; sleep 0.21; :'
  done &
done
wait
sleep 0.5
END

expect_exit 0 "$PROGRAM" run -o many --interval 200ms sh batch
mebibytes=$(sed -n 's/.*"read_bytes":\([0-9]*\).*/\1/p' many | awk '{ n += $1 } END { print int(n / 1048576) }')
[ "$mebibytes" = 320 ] || fail "$mebibytes MiB were counted"
