// Arithmetic modulo a prime that's drawn at random.
import big { Integer }
import random { Rng }
import u128 { U128 }
import ../budget { Budget }

// A remainder modulo some field's prime.
internal type Residue = u64

// The whole numbers modulo `prime`, which is small enough for a sum of residues to fit in a u64.
internal type Field { internal readonly prime: u64 } where 3 <= prime < 1 << 62

// Every residue that a field makes is one of its own, if those that it's given are.
internal spec fn Field.has(self, a: Residue) -> Bool { a < @prime }

// The steps for a product of residues, and a sum to go with it. Loops count these themselves.
internal const product_steps = 5

// With primes of the full size, bad luck is too rare to meet. Tests ask for small ones to meet it.
internal data Dice { rng: Rng, prime_bits: PrimeBits = 62 }
type PrimeBits = Int where 2 <= it <= 62

internal fn Dice.field(edit self) -> Field {
  Budget.spend(4000 * product_steps)
  loop {
    odd = @rng.between(1 << (@prime_bits - 1), (1 << @prime_bits) - 1) | 1
    if is_prime(odd) { return Field { prime: u64(odd) } }
  }
}

internal fn Dice.residue(edit self, field: Field) -> Residue {
  claim field.has(result)

  u64(@rng.below(Int(field.prime)))
}

// No composite number below 2^64 passes Miller and Rabin's test for all of these.
const witnesses = [2, 3, 5, 7, 11, 13, 17, 19, 23, 29, 31, 37]

fn is_prime(number: Int) -> Bool {
  if witnesses.any(witness => number % witness == 0) { return witnesses.has(number) }

  // Products and powers work modulo any number.
  candidate = Field { prime: u64(number) }
  halvings = u64(number - 1).trailing_zeros()
  witnesses.all(witness => {
    var root = candidate.power(u64(witness), (number - 1) >> halvings)
    if root == 1 { return true }
    for _ in 0..halvings {
      if root == u64(number - 1) { return true }
      root = candidate.times(root, root)
    }

    false
  })
}

internal fn Field.plus(self, a: Residue, b: Residue) -> Residue {
  claim if @has(a) and @has(b) { @has(result) }

  if a + b >= @prime { a + b - @prime } else { a + b }
}

internal fn Field.minus(self, a: Residue, b: Residue) -> Residue {
  claim if @has(a) and @has(b) { @has(result) }

  @plus(a, @prime - b)
}

internal fn Field.times(self, a: Residue, b: Residue) -> Residue {
  claim @has(result)

  a.mul_high(b).div_wide(a *% b, @prime).1
}

internal fn Field.power(self, base: Residue, exponent: Int) -> Residue {
  require exponent >= 1
  claim if @has(base) { @has(result) }

  var product = base
  for bit in reverse 0..exponent.bit_width() - 1 {
    product = @times(product, product)
    if (exponent >> bit) & 1 == 1 { product = @times(product, base) }
  }

  product
}

// Zero has none.
internal fn Field.reciprocal(self, a: Residue) -> Residue? {
  claim if succeeds and @has(a) and result is some(found) { @has(found) }

  Budget.spend(150 * product_steps)
  if a == 0 { none } else { @power(a, Int(@prime) - 2) }
}

internal fn Field.residue_of(self, number: Integer) -> Residue {
  claim @has(result)

  // Dividing at each limb would be slow. Multiplying by these keeps the rest within two limbs.
  base = u64(1).div_wide(0, @prime).1
  base_squared = @times(base, base)
  var rest = u128.zero
  for limb in reverse number.magnitude.limbs {
    // Each product is below 2^126, so these sums never wrap.
    products = u128.mul_wide(rest.high, base_squared).wrapping_add(u128.mul_wide(rest.low, base))
    rest = products.wrapping_add(U128 { low: limb })
  }

  residue = (rest.high % @prime).div_wide(rest.low, @prime).1
  if number.negative { @minus(0, residue) } else { residue }
}

// Of the whole numbers with this residue, the one that's nearest to zero.
internal fn Field.number_of(self, a: Residue) -> Int {
  if a > @prime / 2 { Int(a) - Int(@prime) } else { Int(a) }
}
