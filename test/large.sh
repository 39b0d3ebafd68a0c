#!/bin/sh
# Runs the built program, $PROGRAM, on mechanisms far too large to do by hand, which it has to solve
# within its limits.
set -eu
. "$(dirname "$0")/limits.inc"

# Counts the terms of the shares' denominator. Each is positive, so there's one more than there are
# plus signs.
has_terms() {
  plus_signs=$(sed -n '/^  D *= /,/^$/p' out | tr -cd '+' | wc -c)
  if [ $((plus_signs + 1)) != "$1" ]; then
    echo "expected $1 terms, but got $((plus_signs + 1))"
    return 1
  fi
}

# If n states all lead to each other, Cayley's formula gives n^(n-1) terms.
run_within_limits complete 7 distinct
is_derived && has_terms 117649 || unexpected complete

# A ring of n reversible steps has n^2.
run_within_limits ring 60 distinct
is_derived && has_terms 3600 || unexpected ring

# README.md lists these 250 identical sites as solved in any order. The shares keep the input's.
run_within_limits row 250 same
is_derived && grep -q -- '-> 250 c$' out || unexpected row
[ "$(grep -m 2 -o '^  E[0-9]* ' out | tr -d ' \n')" = E125E0 ] || unexpected row in another order

# These need little memory, so they have to be solved, and soon.
for case in 'cycle 2000 ones' 'star 1000 distinct' 'ring 150 distinct' 'drain 30000 distinct'; do
  run_within_limits $case
  is_derived || unexpected $case
done

# Each of these inhibitors' constants has all of the others in it.
options='--vary S -p S'
run_within_limits inhibitors 1000 distinct
is_derived && [ "$(grep -c 'a competitive inhibitor$' out)" = 1000 ] || unexpected inhibitors

# A long list is settled without trying its orders, whatever the verdict is.
options="-p S,$(list I 1000) -p $(list I 1000)"
run_within_limits inhibitors 1000 distinct
is_derived && grep -q 'compare as they grow' out && grep -q -- '-> 0$' out || unexpected inhibitors

options="-p $(list S 100)"
run_within_limits substrates 100 ones
is_derived && grep -q -- '-> k$' out || unexpected substrates

# Leaving substances out isn't counted, so it has to be quick however many there are.
options=$(seq -f '--without=Q%g' 950000 999999)
run_within_limits byproducts 1000000 ones
is_derived || unexpected byproducts left out
