#!/bin/sh
# Many regions with long lists exchange for many rounds. That takes two seconds, but takes minutes
# if a region goes through its whole list for each of its peers.
set -eu

{
  echo "regions $(seq -s ' ' 300)"
  echo "top 900"
  for player in $(seq 900); do echo "score $((player % 300 + 1)) p$player $player"; done
  for _ in $(seq 200); do printf 'exchange\nsettle\n'; done
} > scenario

timeout 45 "$PROGRAM" play scenario > out || { echo "failed, or took too long: $?"; exit 1; }
grep -q '^Settled after 200 rounds' out
