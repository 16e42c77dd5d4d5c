#!/bin/sh
# Long scenarios show their lists again and again. That takes seconds, but takes minutes if each
# `show` goes through the scores so far, or all of one player's.
set -eu

# Takes the numbers of scores, of scores for each `show` and of players, how the points go, and
# which score is struck out before each `show`. Every tenth time its player is removed too, if there
# are plenty of them.
play() {
  awk -v scores="$1" -v every="$2" -v players="$3" -v trend="$4" -v struck="$5" 'BEGIN {
    print "regions 0 1 2 3 4 5 6 7\ntop 10"
    for (i = x = 1; i <= scores; i++) {
      x = x * 16807 % 2147483647
      points = trend == "random" ? x % 100000 : trend == "rising" ? i : 0
      game[i] = i % 8 " p" i % players " " points
      print "score", game[i]
      if (i % every) continue

      hit = struck == "oldest" ? i / every : i
      if (struck != "none") print "disqualify", game[hit]
      if (struck != "none" && players > 1000 && i % (10 * every) == 0) print "remove 0 p" hit - 1
      print "settle\nshow"
    }
  }' > scenario

  timeout 45 "$PROGRAM" play scenario > out || { echo "$*: failed, or took too long: $?"; exit 1; }
  [ "$(grep -c 'Every list equals' out)" -eq $(($1 / $2 + 1)) ] || { tail -n 20 out; exit 1; }
}

# With few players the list never fills. The best score is the newest if the points are rising, and
# the oldest if they're tied.
for players in 1 5 200000; do
  play 200000 20 "$players" random none
  play 200000 20 "$players" rising newest
  play 200000 20 "$players" tied oldest
done

play 1000000 1000 200000 random none
play 1000000 1000 200000 random oldest
