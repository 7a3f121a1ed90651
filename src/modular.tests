fn rebuilt(number: Nat, bound: Nat) -> Nat {
  var rebuilder = Rebuilder.new(1)
  for modulus in moduli_above(bound) { rebuilder.learn([residue_of(number, modulus)], modulus) }
  rebuilder.numbers[0]
}

test "a number is rebuilt from its residues" (limbs: List<u64>) {
  number = Nat.from_limbs(limbs)
  expect rebuilt(number, number) == number
  expect rebuilt(number, number.shl(200)) == number
}

test "a number at the edge of one modulus is rebuilt" {
  number = nat(max_modulus + each(-1, 0, 1))
  expect rebuilt(number, number) == number
}

test "a number of thousands of bits is rebuilt" {
  number = nat(3).pow(4000)
  expect rebuilt(number, number) == number
}
