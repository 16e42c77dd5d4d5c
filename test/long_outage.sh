#!/bin/sh
# The long outage in README.md saves the shares of the bytes that it says.
set -eu

expect_saving() {
  sh "$(dirname "$0")/../examples/long_outage.sh" "$1" | "$PROGRAM" play - > out
  grep -q "^bytes .* $2\$" out || { echo "$1 rounds: expected $2"; tail -n 7 out; exit 1; }
}

expect_saving 0 89.5%
expect_saving 100 86.3%
expect_saving 500 21.5%
expect_saving 600 -8.2%
