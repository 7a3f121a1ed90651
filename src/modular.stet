// Counts outgrow a machine word quickly, but a table of big numbers would be slow. So a count is
// worked out once for each of several moduli, and the Chinese remainder theorem rebuilds it.
import big { Nat }

// Two residues add up without overflow.
const max_modulus = (1 << 62) - 1

pub type Modulus = Int where 2 <= it <= max_modulus
pub type Residue = Int where 0 <= it < max_modulus

pub fn add(a: Residue, b: Residue, modulus: Modulus) -> Residue {
  require a < modulus, b < modulus
  claim result == (a + b) % modulus

  sum = a + b
  if sum >= modulus { sum - modulus } else { sum }
}

pub fn subtract(a: Residue, b: Residue, modulus: Modulus) -> Residue {
  require a < modulus, b < modulus
  claim result < modulus and (result + b) % modulus == a

  if a >= b { a - b } else { a - b + modulus }
}

pub fn multiply(a: Residue, b: Residue, modulus: Modulus) -> Residue {
  claim result == a * b % modulus

  Int(i128(a) * b % modulus)
}

// Returns pairwise coprime moduli whose product is above `bound`, so that their residues tell apart
// all the numbers from 0 to `bound`.
pub fn moduli_above(bound: Nat) -> List<Modulus> {
  var moduli = List<Modulus>(), product = nat(1), next = max_modulus
  while product.compare(bound) <= 0 {
    if moduli.all(modulus => modulus.gcd(next) == 1) {
      moduli.push(next)
      product = product.mul(nat(next))
    }

    next -= 1
  }

  moduli
}

// Numbers that are known so far only modulo `product`.
pub type Rebuilder { pub readonly numbers: List<Nat>, product: Nat }

pub fn Rebuilder.new(size: Size) -> Rebuilder {
  Rebuilder { numbers: List.filled(size, Nat.zero()), product: nat(1) }
}

// Takes in each number's residue for one more modulus, which is coprime to the earlier ones.
pub fn Rebuilder.learn(edit self, residues: [Residue], modulus: Modulus) {
  require residues.size == @numbers.size

  inverse_of_product = inverse(residue_of(@product, modulus), modulus)
  for at, edit number in @numbers {
    gap = subtract(residues[at], residue_of(number, modulus), modulus)
    number = number.add(@product.mul(nat(multiply(gap, inverse_of_product, modulus))))
  }

  @product = @product.mul(nat(modulus))
}

pub fn nat(n: Int) -> Nat {
  require n >= 0

  Nat.from_u64(u64(n))
}

fn residue_of(number: Nat, modulus: Modulus) -> Residue {
  division = number.div_rem(nat(modulus)) else panic("a modulus isn't zero")
  Int(division.remainder.to_u64() else panic("a remainder is below its modulus"))
}

// The extended Euclidean algorithm.
fn inverse(number: Residue, modulus: Modulus) -> Residue {
  var remainder: Int = modulus, next_remainder: Int = number, factor = 0, next_factor = 1
  while next_remainder != 0 {
    quotient = remainder / next_remainder
    (remainder, next_remainder) = (next_remainder, remainder % next_remainder)
    (factor, next_factor) = (next_factor, factor - quotient * next_factor)
  }

  if remainder != 1 { panic("the moduli are coprime") }
  factor.floor_mod(modulus)
}
