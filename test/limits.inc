# Helpers for scripts that try the built program, $PROGRAM, against its limits on memory and time.

# `mechanism SHAPE N NAMING` prints a mechanism. Its constants are all `distinct`, the `same` for
# each kind of step, or all `ones`.
mechanism() {
  awk -v shape="$1" -v n="$2" -v naming="$3" '
    function k(kind, number) {
      return naming == "ones" ? 1 : naming == "same" ? kind : kind number
    }
    function states(count,   s) { for (s = 0; s < count; s++) print "states: E" s }
    function link(from, to) {
      links++
      print "E" from " <-> E" to " : " k("a", links) ", " k("b", links)
    }
    function repeat(text, count,   all) {
      for (; count >= 1; count = int(count / 2)) {
        if (count % 2) all = all text
        text = text text
      }
      return all
    }
    BEGIN {
      print "product: P"
      if (shape !~ /^(sites|row|twins|inhibitors|activators|displacers|substrates)$/) print "E0 + S -> E0 + P : k"
      if (shape == "sites") {
        states(2 ^ n)
        for (s = 0; s < 2 ^ n; s++) for (i = 0; i < n; i++) if (int(s / 2 ^ i) % 2 == 0) {
          print "E" s " + S <-> E" s + 2 ^ i " : " k("a", i) ", " k("b", i)
          print "E" s + 2 ^ i " -> E" s " + P : " k("c", i)
        }
      } else if (shape == "row") {
        print "states: E" int(n / 2)
        for (i = 0; i <= n; i++) if (i != int(n / 2)) print "states: E" i
        for (i = 0; i < n; i++) {
          print "E" i " + S <-> E" i + 1 " : " n - i "*a, " i + 1 "*b"
          print "E" i + 1 " -> E" i " + P : " i + 1 "*c"
        }
      } else if (shape == "twins") {
        # Two identical branches leave E0 and come back to it, and cross over on the way.
        states(2 * n + 1)
        for (own = 1; own <= 2; own++) {
          print "E0 + S <-> E" own " : a0, b0"
          print "E" 2 * (n - 1) + own " <-> E0 + P : a1, b1"
          for (i = 0; i < n - 1; i++) {
            from = "E" 2 * i + own
            print from repeat(" + S", i % 2) " <-> E" 2 * (i + 1) + own " : a" i % 2 ", b" i % 2
            if (i % 2 == 0 && i < n - 2) print from " <-> E" 2 * (i + 2) + 3 - own " + P : a1, b0"
          }
        }
      } else if (shape == "complete") {
        states(n)
        for (i = 0; i < n; i++) for (j = 0; j < i; j++) link(j, i)
      } else if (shape == "grid") {
        states(n * n)
        for (i = 0; i < n * n; i++) {
          if (i % n > 0) link(i - 1, i)
          if (i >= n) link(i - n, i)
        }
      } else if (shape == "ring") {
        states(n)
        for (i = 0; i < n; i++) link(i, (i + 1) % n)
      } else if (shape == "cycle") {
        states(n)
        for (i = 0; i < n; i++) print "E" i " -> E" (i + 1) % n " : " k("a", i)
      } else if (shape == "drain") {
        states(n)
        for (i = 1; i < n; i++) print "E" i " -> E" (i + 1) % n " : " k("a", i)
      } else if (shape == "star") {
        states(n)
        for (i = 1; i < n; i++) link(0, i)
      } else if (shape == "substances") {
        states(2)
        for (i = 0; i < n; i++) {
          print "E0 + S" i " -> E1 : " k("a", i)
          print "E1 + T" i " -> E0 + P : " k("b", i)
        }
      } else if (shape == "inhibitors") {
        states(n + 2)
        print "E0 + S -> E1 : k\nE1 -> E0 + P : j"
        for (i = 0; i < n; i++) print "E0 + I" i " <-> E" i + 2 " : " k("a", i) ", 1"
      } else if (shape == "activators") {
        states(2)
        print "E0 + S -> E1 : k"
        for (i = 0; i < n; i++) print "E1 + A" i " -> E0 + P : " k("a", i)
      } else if (shape == "displacers") {
        states(2)
        print "E0 + S -> E1 : 1\nE1 -> E0 + P : 1"
        for (i = 0; i < n; i++) print "E1 + I" i " -> E0 : " k("a", i)
      } else if (shape == "byproducts") {
        states(1)
        for (i = 0; i < n; i++) print "E0 -> E0 + Q" i " : " k("a", i)
      } else if (shape == "substrates") {
        states(n + 1)
        for (i = 0; i < n; i++) print "E" i " + S" i " <-> E" i + 1 " : " k("a", i) ", " k("b", i)
        print "E" n " -> E0 + P : k"
      } else if (shape == "mixtures") {
        states(1)
        srand(1)
        for (i = 0; i < n; i++) {
          bound = ""
          for (j = 0; j < 40; j++) bound = bound repeat(" + S" j, int(4 * rand()))
          print "E0" bound " -> E0 + P : " k("a", i)
        }
      } else if (shape == "powers") {
        states(4)
        for (i = 0; i < 4; i++) {
          print "E" i repeat(" + S", n + i) " <-> E" (i + 1) % 4 " + P : " \
            "a" repeat("*a", int(n * i / 3)) ", b" repeat("*b", int(n / (i + 1)))
        }
      } else if (shape == "digits") {
        states(8)
        for (i = 0; i < 8; i++) {
          print "E" i " + S <-> E" (i + 1) % 8 " + P : " \
            repeat(173 + i, n) "1*" k("a", i) ", " repeat(619 + i, n) "7*" k("b", i)
        }
      } else exit 1
    }'
}

# Runs the program on the mechanism that the arguments describe, with any lines in $extra_lines
# and any options in $options. Sets $code, and leaves what's printed in the files out and err. A run
# that passes 2 GB or two and a half minutes is stopped, and fails the script.
run_within_limits() {
  { mechanism "$@"; echo "${extra_lines:-}"; } > in
  started=$(date +%s)
  "$PROGRAM" in ${options:-} > out 2> err &
  pid=$!
  while kill -0 "$pid" 2> /dev/null; do
    kilobytes=$(awk '/^VmHWM/ { print $2 }' "/proc/$pid/status" 2> /dev/null || true)
    seconds=$(($(date +%s) - started))
    if [ "${kilobytes:-0}" -gt 1950000 ] || [ "$seconds" -gt 150 ]; then
      kill "$pid"
      echo "$*: still running after $seconds s, with $kilobytes KB"
      exit 1
    fi
    sleep 0.1
  done

  code=0
  wait "$pid" || code=$?
}

# `list S 3` prints S0,S1,S2.
list() { seq -s , -f "$1%g" 0 $(($2 - 1)); }

is_derived() { [ "$code" = 0 ] && grep -q '^Limiting rate' out && [ ! -s err ]; }
is_too_large() { [ "$code" = 4 ] && grep -q 'too large' err && [ ! -s out ]; }

unexpected() {
  echo "$*: unexpected exit code $code: $(head -c 300 err)"
  exit 1
}
