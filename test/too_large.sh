#!/bin/sh
# Runs the built program on mechanisms that are short to write, and would fill a machine's memory,
# and on large ones that it mustn't refuse for their size.
set -eu
. "$(dirname "$0")/limits.inc"

for case in 'sites 4 distinct' 'sites 5 same' 'complete 9 distinct'; do
  run_within_limits $case
  is_too_large || unexpected $case
done

# These need little memory, so they have to be solved, and soon.
for case in 'cycle 2000 ones' 'star 1000 distinct' 'ring 150 distinct' 'drain 30000 distinct'; do
  run_within_limits $case
  is_derived || unexpected $case
done

# Each of these inhibitors' constants has all of the others in it.
options='--vary S -p S'
run_within_limits inhibitors 1000 distinct
is_derived && [ "$(grep -c 'a competitive inhibitor$' out)" = 1000 ] || unexpected inhibitors

# A long list is settled without trying its orders, whatever the verdict is.
options="-p S,$(list I 1000) -p $(list I 1000)"
run_within_limits inhibitors 1000 distinct
is_derived && grep -q 'compare as they grow' out && grep -q -- '-> 0$' out || unexpected inhibitors

options="-p $(list S 100)"
run_within_limits substrates 100 ones
is_derived && grep -q -- '-> k$' out || unexpected substrates

# There's a section for each pair of substances, and even those with no constants add up.
options=$(seq -f '--vary=Q%g' 0 9999; seq -f '--plentiful=Q%g' 0 9999)
run_within_limits byproducts 10000 ones
is_too_large || unexpected byproducts

# Leaving substances out isn't counted, so it has to be quick however many there are.
options=$(seq -f '--without=Q%g' 950000 999999)
run_within_limits byproducts 1000000 ones
is_derived || unexpected byproducts left out

# Trapped groups are shown at a size that's far too large to solve.
options=
extra_lines='states: Lost'
run_within_limits ring 100000 distinct
[ "$code" = 1 ] && grep -q 'group 2: Lost' err && [ ! -s out ] || unexpected ring and Lost
