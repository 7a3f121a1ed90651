test "the check rejects counts that don't add up" {
  one = nat(1)
  expect Tally { explanations: one, uses: [one, nat(0)] }.balances([5, 6], 5, 1)
  expect not Tally { explanations: one, uses: [nat(0), one] }.balances([5, 6], 5, none)
  expect not Tally { explanations: one, uses: [one, one] }.balances([5, 0], 5, 1)
  expect not Tally { explanations: one, uses: [nat(5)] }.balances([1], 5, none)
  expect not Tally { explanations: one, uses: [one] }.balances([5, 6], 5, none)
}
