#!/bin/sh
# Regions disqualify many of their own held-back scores. That costs no traffic, and takes little
# time even if the list is long.
set -eu

# Takes the number of places, how many games there are for each disqualified one, or 0 for none, and
# then any options. The first games fill the list, so every later score is held back.
traffic_sent() {
  awk -v top="$1" -v every="$2" 'BEGIN {
    print "regions 0 1 2 3 4 5 6 7"
    print "top " top
    for (game = 0; game < top; game++) print "score " game % 8 " star" game " " 1000 + game
    print "settle"
    for (game = 1; game <= 200000; game++) {
      score = game % 7 " p" game " " game % 1000
      print "score " score
      if (every && game % every == 0) print "disqualify " score
      if (game % 50000 == 0) print "restart " game % 7 "\nsettle"
    }
  }' > scenario
  shift 2

  timeout 45 "$PROGRAM" play "$@" scenario > out || { echo "failed, or took too long: $?" >&2; exit 1; }
  grep '^Settled after' out || { echo "the scenario didn't settle" >&2; exit 1; }
  awk '$1 ~ /^(scores|removals|bytes|Messages:)$/ { print $1, $2 }' out
}

expect_no_cost() {
  top=$1 every=$2
  shift 2
  plain=$(traffic_sent "$top" 0 "$@")
  disqualified=$(traffic_sent "$top" "$every" "$@")
  [ "$disqualified" = "$plain" ] || { echo "expected '$plain', but got '$disqualified'"; exit 1; }
}

expect_no_cost 100 50
expect_no_cost 100 50 --relay
expect_no_cost 100000 1
