#!/bin/sh
# Large seasons, and one on the worst network allowed, all end with the right lists.
set -eu

expect_text() {
  grep -qE -- "$1" out || { echo "expected '$1', but got: $(cat out)"; exit 1; }
}

expect_agreement() {
  "$PROGRAM" simulate "$@" > out
  expect_text 'Every list equals the one from all valid scores'
}

expect_agreement --scores 1000000 --players 100000 --regions 5 --top 100 --disqualify 300 --remove 100
expect_text '^bytes .* 9[0-9]\.[0-9]%$'

# One player has every score, and thousands of them are released in turn.
expect_agreement --scores 200000 --players 1 --disqualify 20000 --remove 0 --rounds 20000

expect_agreement --loss 99 --delay 99 --repeat 99 --restarts 100 --scores 10000
