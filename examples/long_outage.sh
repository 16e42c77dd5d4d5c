#!/bin/sh
# Prints a scenario of 1,000 rounds, in which region 7 is stopped for the first $1 of them. The
# other seven record 200,000 scores, and 4,000 are disqualified by a region that didn't record them.
awk -v down="$1" 'BEGIN {
  print "regions 0 1 2 3 4 5 6 7\ntop 100"
  if (down) print "stop 7"
  for (i = x = 1; i <= 200000; i++) {
    x = x * 16807 % 2147483647
    game = "p" i " " x % 100000
    print "score", i % 7, game
    if (i % 50 == 0) print "disqualify", (i + 1) % 7, game
    if (i % 200 == 0) print "settle"
    if (i == 200 * down) print "restart 7"
  }
}'
