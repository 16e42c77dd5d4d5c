#!/bin/sh
# Many regions with long lists exchange for many rounds. That takes seconds, but takes minutes
# if a region goes through its whole list for each of its peers.
set -eu

# Takes the numbers of regions and of places, and then any options.
play() {
  regions=$1 top=$2
  shift 2
  {
    echo "regions $(seq -s ' ' "$regions")"
    echo "top $top"
    for player in $(seq "$top"); do echo "score $((player % regions + 1)) p$player $player"; done
    for _ in $(seq 200); do printf 'exchange\nsettle\n'; done
  } > scenario

  timeout 45 "$PROGRAM" play "$@" scenario > out || { echo "failed, or took too long: $?"; exit 1; }
}

play 300 900
grep -q '^Settled after 200 rounds' out

# One more round goes on asking what the peers hold.
play 120 300 --relay
grep -q '^Settled after 201 rounds' out
