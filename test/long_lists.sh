#!/bin/sh
# Moderators pick from a long list many times. That takes seconds, but takes minutes if each pick
# goes through the list.
set -eu

timeout 60 "$PROGRAM" simulate --scores 1000000 --players 200000 --top 100000 --disqualify 100000 \
  > out || { echo "failed, or took too long: $?"; exit 1; }
grep -q '^Scores: 1,000,000 recorded, 375,292 shared' out || { tail -n 7 out; exit 1; }
