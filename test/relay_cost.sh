#!/bin/sh
# On a large season, relaying may send at most two and a half times the bytes.
set -eu

bytes_sent() {
  "$PROGRAM" simulate --top 100 --regions 8 --scores 1000000 --players 200000 --disqualify 5000 \
    --remove 2000 --restarts 50 --rounds 1000 "$@" > out
  grep -q '^Settled after' out || { echo "the season didn't settle" >&2; exit 1; }
  awk '$1 == "bytes" { gsub(",", "", $2); print $2 }' out
}

direct=$(bytes_sent)
relayed=$(bytes_sent --relay)
[ $((2 * relayed)) -le $((5 * direct)) ] || { echo "$relayed bytes, against $direct"; exit 1; }
