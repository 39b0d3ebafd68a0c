#!/bin/sh
# Runs the built program on the 250 identical sites that README.md lists as solved, with the middle
# state listed first.
set -eu
. "$(dirname "$0")/limits.inc"

run_within_limits row 250 same
is_derived && grep -q -- '-> 250 c$' out || unexpected row
[ "$(grep -m 2 -o '^  E[0-9]* ' out | tr -d ' \n')" = E125E0 ] || unexpected row in another order
