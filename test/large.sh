#!/bin/sh
# Runs the built program, $PROGRAM, on mechanisms far too large to do by hand, and checks that the
# shares' denominator has as many terms as it should.
set -eu

# Every term is positive, so there's one more than there are plus signs.
expect_terms() {
  "$PROGRAM" "$1" > out
  plus_signs=$(sed -n '/^  D *= /,/^$/p' out | tr -cd '+' | wc -c)
  if [ $((plus_signs + 1)) != "$2" ]; then
    echo "$1: expected $2 terms, but got $((plus_signs + 1))"
    exit 1
  fi
}

# If n states all lead to each other, Cayley's formula gives n^(n-1) terms.
{
  echo 'E1 + S -> E1 + P : k'
  for a in $(seq 7); do
    echo "states: E$a"
    for b in $(seq $((a - 1))); do echo "E$a <-> E$b : k$a$b, k$b$a"; done
  done
} > complete
expect_terms complete 117649

# A ring of n reversible steps has n^2.
{
  echo 'E1 + S -> E1 + P : k'
  for a in $(seq 60); do
    echo "states: E$a"
    echo "E$a <-> E$((a % 60 + 1)) : k$a, k-$a"
  done
} > ring
expect_terms ring 3600
