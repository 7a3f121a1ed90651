// Counts a total's explanations exactly, and how many of them have each amount.
import ./cost { Cost }
import ./problem { Problem }
import ./split
import ./tally { Tally }

// Fails with a cost.Shortage if it doesn't fit the budget. If the steps that it will take are
// known in advance, they're passed to `forecast` first.
pub fn count(
  amounts: [Int],
  total: i128,
  item_count: Int?,
  budget: Cost,
  forecast: fn(i128) = cost.no_forecast,
) -> Tally {
  // The counts are exact, however large they are, and whichever method made them.
  claim if succeeds { result.is_exact(amounts, total, item_count) }
  claim if succeeds { result.balances(amounts, total, item_count) }

  whole = Problem.of(amounts, total, item_count)
  found = match split.plan(whole, amounts, total, item_count, budget) {
    some(plan) => plan.count(proof_only(amounts), forecast)
    none => Tally.of(whole, amounts.size, budget, forecast)
  }

  if not found.balances(amounts, total, item_count) { panic("the counts don't add up") }
  found
}
