// Keeps a derivation within a laptop's means.
//
// Nothing is measured. The code counts what it's about to use, from the sizes of its polynomials,
// so a mechanism gets the same answer on every machine. slow/growth.sh checks the counts against
// real runs.

pub table TooLarge | reason: Str {
  memory           | "its formulas would take too much memory"
}

// Once a call has failed, the derivation is over, so nothing has to be released.
pub port Budget {
  hold(bytes: Int) fails TooLarge
  release(bytes: Int)
}

// What's left of the budget.
pub data Allowance { bytes: Int }

pub Allowance is Budget {
  fn hold(edit self, bytes: Int) {
    if bytes > @bytes { fail TooLarge.memory }
    @bytes -= bytes
  }

  fn release(edit self, bytes: Int) { @bytes += bytes }
}

// The count is rough, so this is twice the 500 MB that must be allowed, and half of the 2 GB that
// mustn't be reached.
default Budget = Allowance { bytes: 1_000_000_000 }

// For memory that's only needed for a moment.
pub fn need_room(bytes: Int) {
  Budget.hold(bytes)
  Budget.release(bytes)
}
