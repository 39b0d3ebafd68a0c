# Helpers for scripts that try the built program, $PROGRAM, against its limits on memory and time.

# `mechanism SHAPE N NAMING` prints one of the mechanisms in shapes.awk. The script that calls it
# may be in test/ or in slow/.
mechanism() {
  awk -v shape="$1" -v n="$2" -v naming="$3" -f "$(dirname "$0")/../test/shapes.awk"
}

# Runs the program on the mechanism that the arguments describe, with any lines in $extra_lines
# and any options in $options. Sets $code, and leaves what's printed in the files out and err. A run
# that passes 2 GB or two and a half minutes is stopped, and fails the script.
run_within_limits() {
  { mechanism "$@"; echo "${extra_lines:-}"; } > in
  started=$(date +%s)
  "$PROGRAM" in ${options:-} > out 2> err &
  pid=$!
  while kill -0 "$pid" 2> /dev/null; do
    kilobytes=$(awk '/^VmHWM/ { print $2 }' "/proc/$pid/status" 2> /dev/null || true)
    seconds=$(($(date +%s) - started))
    if [ "${kilobytes:-0}" -gt 1950000 ] || [ "$seconds" -gt 150 ]; then
      kill "$pid"
      echo "$*: still running after $seconds s, with $kilobytes KB"
      exit 1
    fi
    sleep 0.1
  done

  code=0
  wait "$pid" || code=$?
}

# `list S 3` prints S0,S1,S2.
list() { seq -s , -f "$1%g" 0 $(($2 - 1)); }

is_derived() { [ "$code" = 0 ] && grep -q '^Limiting rate' out && [ ! -s err ]; }
is_too_large() { [ "$code" = 4 ] && grep -q 'too large' err && [ ! -s out ]; }
shows_lost_group() { [ "$code" = 1 ] && grep -q 'group 2: Lost' err && [ ! -s out ]; }

unexpected() {
  echo "$*: unexpected exit code $code: $(head -c 300 err)"
  exit 1
}
