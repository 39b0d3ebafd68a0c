#!/bin/sh
# Runs the built program on mechanisms that are short to write, and would fill a machine's memory.
set -eu
. "$(dirname "$0")/limits.inc"

for case in 'sites 4 distinct' 'sites 5 same' 'complete 9 distinct'; do
  run_within_limits $case
  is_too_large || unexpected $case
done
