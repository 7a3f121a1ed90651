// Arithmetic on residues, and the Chinese remainder theorem.
part of modular

// A number that's below the modulus is its own residue, and has no other.
pub proof fn small_residue(residue: Int, number: Int, modulus: Int) {
  require 0 <= number < modulus
  claim is_residue(residue, number, modulus) == (residue == number)
}

pub proof fn residue_of_sum(a: Int, x: Int, b: Int, y: Int, modulus: Int) {
  require is_residue(a, x, modulus), is_residue(b, y, modulus)
  claim is_residue((a + b) % modulus, x + y, modulus)
}

pub proof fn residue_of_difference(a: Int, x: Int, b: Int, y: Int, modulus: Int) {
  require is_residue(a, x, modulus), is_residue(b, y, modulus)
  claim is_residue(if a >= b { a - b } else { a - b + modulus }, x - y, modulus)
}

pub proof fn residue_of_product(a: Int, x: Int, b: Int, y: Int, modulus: Int) {
  require is_residue(a, x, modulus), is_residue(b, y, modulus)
  claim is_residue(a * b % modulus, x * y, modulus)
}

// Any number that agrees with `before` and with the new residue agrees with `after`.
spec fn is_extended(before: Int, after: Int, product: Int, residue: Int, modulus: Int) -> Bool {
  every number: Number {
    if is_residue(before, number.value, product) and is_residue(residue, number.value, modulus) {
      is_residue(after, number.value, product * modulus)
    }
  }
}

// `gap` is how far `known` is from the residue, and `inverse` is that of the product.
proof fn extend(known: Int, product: Int, residue: Int, gap: Int, inverse: Int, modulus: Int) {
  require known >= 0, 0 <= inverse < modulus, is_residue(1, product % modulus * inverse, modulus)
  require gap == residue - known % modulus + if residue >= known % modulus { 0 } else { modulus }
  claim is_extended(known, known + product * (gap * inverse % modulus), product, residue, modulus)
}
