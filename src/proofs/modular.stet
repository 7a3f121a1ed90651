// Arithmetic on residues, and the Chinese remainder theorem.
part of modular

// A number that's below the modulus is its own residue, and has no other.
pub proof fn small_residue(residue: Int, number: Int, modulus: Int) {
  require 0 <= number < modulus
  claim is_residue(residue, number, modulus) == (residue == number)
}

proof fn residue_by_quotient(residue: Int, number: Int, modulus: Int, quotient: Int) {
  require 0 <= residue < modulus, number == residue + modulus * quotient
  claim is_residue(residue, number, modulus)

  prove modulus * quotient % modulus == 0
}

spec fn quotient_of(residue: Int, number: Int, modulus: Int) -> Int {
  require is_residue(residue, number, modulus)
  claim number == residue + modulus * result

  (number - residue) / modulus
}

pub proof fn residue_of_sum(a: Int, x: Int, b: Int, y: Int, modulus: Int) {
  require is_residue(a, x, modulus), is_residue(b, y, modulus)
  claim is_residue((a + b) % modulus, x + y, modulus)

  quotient = quotient_of(a, x, modulus) + quotient_of(b, y, modulus) + (a + b) / modulus
  residue_by_quotient((a + b) % modulus, x + y, modulus, quotient)
}

pub proof fn residue_of_difference(a: Int, x: Int, b: Int, y: Int, modulus: Int) {
  require is_residue(a, x, modulus), is_residue(b, y, modulus)
  claim is_residue(if a >= b { a - b } else { a - b + modulus }, x - y, modulus)

  quotient = quotient_of(a, x, modulus) - quotient_of(b, y, modulus)
  if a >= b {
    residue_by_quotient(a - b, x - y, modulus, quotient)
  } else {
    residue_by_quotient(a - b + modulus, x - y, modulus, quotient - 1)
  }
}

pub proof fn residue_of_product(a: Int, x: Int, b: Int, y: Int, modulus: Int) {
  require is_residue(a, x, modulus), is_residue(b, y, modulus)
  claim is_residue(a * b % modulus, x * y, modulus)

  p = quotient_of(a, x, modulus)
  q = quotient_of(b, y, modulus)
  prove x * y == a * b + modulus * (p * y + a * q)
  residue_by_quotient(a * b % modulus, x * y, modulus, p * y + a * q + a * b / modulus)
}

proof fn residue_of_remainder(number: Int, modulus: Int) {
  require number >= 0, modulus > 0
  claim is_residue(number % modulus, number, modulus)

  residue_by_quotient(number % modulus, number, modulus, number / modulus)
}

// `gap` is how far `known` is from the number, modulo the new modulus.
proof fn extend_residue(
  known: Int,
  number: Int,
  product: Int,
  gap: Int,
  inverse: Int,
  modulus: Int,
) {
  require is_residue(known, number, product), is_residue(gap, number - known, modulus)
  require 0 <= inverse < modulus, is_residue(1, product % modulus * inverse, modulus)
  claim is_residue(known + product * (gap * inverse % modulus), number, product * modulus)

  times = quotient_of(known, number, product)
  digit = gap * inverse % modulus
  small_residue(inverse, inverse, modulus)
  residue_of_product(gap, number - known, inverse, inverse, modulus)
  p = quotient_of(digit, (number - known) * inverse, modulus)
  q = quotient_of(1, product % modulus * inverse, modulus) + product / modulus * inverse
  prove product * inverse == 1 + modulus * q
  prove times * (product * inverse) == digit + modulus * p
  prove times == digit + modulus * (p - times * q)
  prove product * digit <= product * (modulus - 1)
  residue_by_quotient(known + product * digit, number, product * modulus, p - times * q)
}

// Any number that agrees with `before` and with the new residue agrees with `after`.
spec fn is_extended(before: Int, after: Int, product: Int, residue: Int, modulus: Int) -> Bool {
  every number: Number {
    if is_residue(before, number.value, product) and is_residue(residue, number.value, modulus) {
      is_residue(after, number.value, product * modulus)
    }
  }
}

proof fn extend(known: Int, product: Int, residue: Int, gap: Int, inverse: Int, modulus: Int) {
  require known >= 0, 0 <= inverse < modulus, is_residue(1, product % modulus * inverse, modulus)
  require gap == residue - known % modulus + if residue >= known % modulus { 0 } else { modulus }
  claim is_extended(known, known + product * (gap * inverse % modulus), product, residue, modulus)

  residue_of_remainder(known, modulus)
  prove every number: Number {
    if is_residue(known, number.value, product) and is_residue(residue, number.value, modulus) {
      is_residue(known + product * (gap * inverse % modulus), number.value, product * modulus)
    }
  } by {
    residue_of_difference(residue, number.value, known % modulus, known, modulus)
    extend_residue(known, number.value, product, gap, inverse, modulus)
  }
}
