#!/bin/sh
# Runs the built program, $PROGRAM, on mechanisms that are short to write and would fill a machine's
# memory, which it has to refuse within its limits.
set -eu
. "$(dirname "$0")/limits.inc"

for case in 'sites 4 distinct' 'sites 5 same' 'complete 9 distinct'; do
  run_within_limits $case
  is_too_large || unexpected $case
done

# There's a section for each pair of substances, and even those with no constants add up.
options=$(seq -f '--vary=Q%g' 0 9999; seq -f '--plentiful=Q%g' 0 9999)
run_within_limits byproducts 10000 ones
is_too_large || unexpected byproducts

# Trapped groups are shown at a size that's far too large to solve.
options=
extra_lines='states: Lost'
run_within_limits ring 100000 distinct
shows_lost_group || unexpected ring and Lost
