#!/bin/sh
# A long scenario shows its lists again and again. That takes seconds, but takes minutes if each
# `show` goes through the scores so far.
set -eu

awk 'BEGIN {
  print "regions 0 1 2 3 4 5 6 7\ntop 10"
  for (i = x = 1; i <= 1000000; i++) {
    x = x * 16807 % 2147483647
    print "score", i % 8, "p" i % 200000, x % 100000
    if (i % 1000 == 0) print "settle\nshow"
  }
}' > scenario

timeout 45 "$PROGRAM" play scenario > out || { echo "failed, or took too long: $?"; exit 1; }
[ "$(grep -c 'Every list equals' out)" -eq 1001 ] || { tail -n 20 out; exit 1; }
