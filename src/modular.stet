// Counts outgrow a machine word quickly, but a table of big numbers would be slow. So a count is
// worked out once for each of several moduli, and the Chinese remainder theorem rebuilds it.
import big { Nat }

part proofs/modular

// Two residues add up without overflow.
const max_modulus = (1 << 62) - 1

pub type Modulus = Int where 2 <= it <= max_modulus
pub type Residue = Int where 0 <= it < max_modulus

pub spec fn is_residue(residue: Int, number: Int, modulus: Int) -> Bool {
  opaque

  claim if result { 0 <= residue < modulus }
  claim if number == 0 and modulus > 0 { result == (residue == 0) }

  0 <= residue < modulus and (number - residue) % modulus == 0
}

pub spec fn product_of(moduli: [Modulus]) -> Int {
  last = moduli.last() else return 1
  product_of(moduli[..moduli.size - 1]) * last
}

pub fn add(a: Residue, b: Residue, modulus: Modulus) -> Residue {
  require a < modulus, b < modulus
  claim result == (a + b) % modulus

  sum = a + b
  if sum >= modulus { sum - modulus } else { sum }
}

pub fn subtract(a: Residue, b: Residue, modulus: Modulus) -> Residue {
  require a < modulus, b < modulus
  claim result < modulus and (result + b) % modulus == a

  if a >= b { a - b } else { a - b + modulus }
}

pub fn multiply(a: Residue, b: Residue, modulus: Modulus) -> Residue {
  claim result == a * b % modulus

  Int(i128(a) * b % modulus)
}

// Returns pairwise coprime moduli whose product is above `bound`, so that their residues tell apart
// all the numbers from 0 to `bound`.
pub fn moduli_above(bound: Nat) -> List<Modulus> {
  claim product_of(result) > bound.value()

  var moduli = List<Modulus>(), product = nat(1), next = max_modulus
  while product.compare(bound) <= 0 {
    invariant product.value() == product_of(moduli)

    if moduli.all(modulus => modulus.gcd(next) == 1) {
      moduli.push(next)
      product = product.mul(nat(next))
    }

    next -= 1
  }

  moduli
}

// Numbers that are known so far only modulo `product`.
pub type Rebuilder { pub readonly numbers: List<Nat>, pub readonly product: Nat }

// This lets a claim be about every number, and not only those of 64 bits.
pub spec data Number { value: Int }

pub spec fn Rebuilder.agrees_with(self, at: Int, number: Number) -> Bool {
  0 <= at < @numbers.size and is_residue(@numbers[at].value(), number.value, @product.value())
}

pub fn Rebuilder.new(size: Size) -> Rebuilder {
  claim result.product.value() == 1 and result.numbers.size == size
  claim every at in 0..size {
    every number: Number { result.agrees_with(at, number) }
  }

  Rebuilder { numbers: List.filled(size, Nat.zero()), product: nat(1) }
}

// Takes in each number's residue for one more modulus, which is coprime to the earlier ones.
pub fn Rebuilder.learn(edit self, residues: [Residue], modulus: Modulus) {
  require residues.size == @numbers.size
  claim @product.value() == (old @product).value() * modulus and @numbers.size == residues.size
  claim every at, residue in residues {
    every number: Number {
      if (old self).agrees_with(at, number) and is_residue(residue, number.value, modulus) {
        @agrees_with(at, number)
      }
    }
  }

  inverse_of_product = inverse(residue_of(@product, modulus), modulus)
  for at, edit number in @numbers {
    invariant every i in 0..at {
      is_extended(
        (old @numbers)[i].value(),
        @numbers[i].value(),
        @product.value(),
        residues[i],
        modulus,
      )
    }

    gap = subtract(residues[at], residue_of(number, modulus), modulus)
    proof extend(number.value(), @product.value(), residues[at], gap, inverse_of_product, modulus)
    number = number.add(@product.mul(nat(multiply(gap, inverse_of_product, modulus))))
  }

  @product = @product.mul(nat(modulus))
}

pub fn nat(n: Int) -> Nat {
  require n >= 0
  claim result.value() == n

  Nat.from_u64(u64(n))
}

fn residue_of(number: Nat, modulus: Modulus) -> Residue {
  claim result == number.value() % modulus

  division = number.div_rem(nat(modulus)) else panic("a modulus isn't zero")
  Int(division.remainder.to_u64() else panic("a remainder is below its modulus"))
}

// The extended Euclidean algorithm.
fn inverse(number: Residue, modulus: Modulus) -> Residue {
  claim result < modulus and is_residue(1, number * result, modulus)

  var remainder: Int = modulus, next_remainder: Int = number, factor = 0, next_factor = 1
  spec var wraps = -1
  spec var next_wraps = 0
  while next_remainder != 0 {
    invariant number * factor == remainder + modulus * wraps
    invariant number * next_factor == next_remainder + modulus * next_wraps

    quotient = remainder / next_remainder
    spec following_wraps = wraps - quotient * next_wraps
    spec wraps = next_wraps
    spec next_wraps = following_wraps
    (remainder, next_remainder) = (next_remainder, remainder % next_remainder)
    (factor, next_factor) = (next_factor, factor - quotient * next_factor)
  }

  if remainder != 1 { panic("the moduli are coprime") }
  factor.floor_mod(modulus)
}
