#!/bin/sh
# Runs the built program on mechanisms that are short to write, and would fill a machine's memory,
# and on large ones that it mustn't refuse for their size.
set -eu
. "$(dirname "$0")/limits.inc"

for case in 'sites 4 distinct' 'sites 5 same' 'complete 9 distinct'; do
  run_within_limits $case
  is_too_large || unexpected $case
done

# These need little memory, so they have to be solved, and soon.
for case in 'cycle 2000 ones' 'star 1000 distinct' 'ring 150 distinct' 'drain 30000 distinct'; do
  run_within_limits $case
  is_derived || unexpected $case
done

# Trapped groups are shown at a size that's far too large to solve.
extra_lines='states: Lost'
run_within_limits ring 100000 distinct
[ "$code" = 1 ] && grep -q 'group 2: Lost' err && [ ! -s out ] || unexpected ring and Lost
