#!/bin/sh
# Output that can't be written is reported, with exit code 3.
set -eu

[ -w /dev/full ] || { echo "there's no /dev/full" > "$SKIP_FILE"; exit 0; }

status=0
"$PROGRAM" simulate --scores 100 > /dev/full 2> out || status=$?
[ "$status" -eq 3 ] || { echo "expected exit code 3, but got $status"; exit 1; }
grep -q '^leaderboards: output was lost: ' out || { echo "wrong message: $(cat out)"; exit 1; }
