#!/bin/sh
# Grows each shape of mechanism until the built program, $PROGRAM, refuses it. At every size, the
# run has to keep to the limits, and either print a derivation or say that it's too large. Run it
# in an empty folder. It takes about fifteen minutes.
set -eu
. "$(dirname "$0")/../test/limits.inc"

# `grow SHAPE NAMING SOLVED LARGER...`. The first size needs less than 500 MB, so it must be solved.
grow() {
  shape=$1 naming=$2 solved=$3
  shift 2
  for size in "$@"; do
    run_within_limits "$shape" "$size" "$naming"
    echo "$shape $size $naming: exit code $code after $seconds s"
    if [ "$size" != "$solved" ] && is_too_large; then return; fi
    is_derived || unexpected "$shape" "$size" "$naming"
  done
}

grow sites distinct 3 4
grow sites same 4 5 6
grow row same 200 250 300
grow twins same 10 12 14 16 20
grow complete distinct 7 8 9
grow grid same 5 6 7 8
grow grid ones 8 9 10 11
grow ring distinct 150 200 300 400
grow ring same 200 400 800
grow star distinct 1000 2000 4000 8000
grow cycle ones 2000 8000 32000
grow substances distinct 300 600 1200 2400
grow powers same 10000 40000 160000
grow digits distinct 3000 30000 300000
grow drain distinct 30000 300000

# The kinetic constants count too.
options='--vary S -p S'
grow inhibitors distinct 2000 4000 8000
grow displacers ones 3500 7800
grow activators distinct 30000 100000 400000

# So do lists. Among the mixtures, it takes a search to tell which terms lead.
options="-p $(list S 40)"
grow mixtures ones 300 1000 4000
options="-p $(list S 600),$(list T 600)"
grow substances distinct 600 1200 2400

# Trapped groups are shown at sizes that are far too large to solve.
options=
extra_lines='states: Lost'
for shape in ring drain star; do
  run_within_limits $shape 300000 distinct
  shows_lost_group || unexpected $shape and Lost
done
