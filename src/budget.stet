// Keeps a derivation within a laptop's means.
//
// Nothing is measured. The code counts what it's about to use, from the sizes of its polynomials,
// so a mechanism gets the same answer on every machine. slow/growth.sh checks the counts against
// real runs.

// The count is rough, so this is twice the 500 MB that must be allowed, and half of the 2 GB that
// mustn't be reached.
const max_bytes = 1_000_000_000

// A run has to end within about two minutes.
const max_steps = 90_000_000_000

pub table TooLarge | reason: Str {
  memory           | "its formulas would take too much memory"
  work             | "its formulas would take too long to work out"
}

// Once a call has failed, the derivation is over, so nothing has to be released.
pub port Budget {
  hold(bytes: Int) fails TooLarge
  release(bytes: Int)

  // A step is about a nanosecond's work. Each caller's figures were fitted to timed runs.
  spend(steps: Int) fails TooLarge
  refund(steps: Int)  // This is for work that ended sooner than it might have.
}

// What's left of the budget.
pub data Allowance { bytes: Int = max_bytes, steps: Int = max_steps }

pub Allowance is Budget {
  fn hold(edit self, bytes: Int) {
    if bytes > @bytes { fail TooLarge.memory }
    @bytes -= bytes
  }

  fn release(edit self, bytes: Int) { @bytes += bytes }

  fn spend(edit self, steps: Int) {
    if steps > @steps { fail TooLarge.work }
    @steps -= steps
  }

  fn refund(edit self, steps: Int) { @steps += steps }
}

default Budget = Allowance {}

// For memory that's only needed for a moment.
pub fn need_room(bytes: Int) {
  Budget.hold(bytes)
  Budget.release(bytes)
}

// The steps for a quick look at each of this many items. It takes up to four times as long for each
// once they no longer fit in the processor's cache.
pub fn scan_steps(count: Size) -> Int { count * (count / 40_000).clamp(1, 4) }
