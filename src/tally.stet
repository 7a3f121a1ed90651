// Counts a total's explanations exactly, and how many of them have each amount.
import big { Integer, Nat }
import ./cost { Cost }
import ./dense
import ./modular { Modulus, nat }
import ./problem { Item, Problem, Residues }
import ./sparse

// `uses` has, for each amount, the number of explanations that it's in.
pub data Tally { explanations: Nat, uses: List<Nat> }

// Fails with a cost.Shortage if neither method fits the budget. If the steps that it will take are
// known in advance, they're passed to `forecast` first.
pub fn count(
  amounts: [Int],
  total: Int,
  item_count: Int?,
  budget: Cost,
  forecast: fn(i128) = no_forecast,
) -> Tally {
  claim if succeeds { result.balances(amounts, total, item_count) }

  var tally = Tally { explanations: Nat.zero(), uses: List.filled(amounts.size, Nat.zero()) }
  if Problem.of(amounts, total, item_count) is some(problem) {
    tally.fill(problem, count_sets(problem, budget, forecast))
  }

  if not tally.balances(amounts, total, item_count) { panic("the counts don't add up") }
  tally
}

pub fn no_forecast(_steps: i128) {}

// Each explanation adds up to the total, so all of them together add up to that many totals, and
// likewise for their sizes. With one explanation, this says that it's a true one.
pub fn Tally.balances(self, amounts: [Int], total: Int, item_count: Int?) -> Bool {
  if @uses.size != amounts.size { return false }
  var all_amounts = Integer.from_int(0), all_items = Nat.zero()
  for position, uses_of_amount in @uses {
    if uses_of_amount.compare(@explanations) > 0 { return false }
    all_amounts = all_amounts.add(uses_of_amount.to_integer().mul_int(amounts[position]))
    all_items = all_items.add(uses_of_amount)
  }

  if item_count is some(size) and all_items != @explanations.mul(nat(size)) { return false }
  all_amounts == @explanations.to_integer().mul_int(total)
}

// The exact numbers behind a problem's Residues.
data Counts { sets: Nat, sets_with: List<Nat> }

type Method = dense | sparse

fn count_sets(problem: Problem, budget: Cost, forecast: fn(i128)) -> Counts {
  proved require problem.is_ready()

  moduli = modular.moduli_above(problem.max_sets())
  pass_budget = Cost { ..budget, steps: budget.steps / moduli.size }
  (method, first_pass) =
    try_methods(problem, moduli[0], pass_budget, steps => forecast(steps * moduli.size))

  var rebuilder = modular.Rebuilder.new(problem.items.size + 1)
  rebuilder.learn([first_pass.sets] + first_pass.sets_with, moduli[0])
  for modulus in moduli[1..] {
    pass = match method {
      :dense => dense.count(problem, modulus)
      :sparse => sparse.count(problem, modulus, pass_budget)
    }

    rebuilder.learn([pass.sets] + pass.sets_with, modulus)
  }

  Counts { sets: rebuilder.numbers[0], sets_with: copy rebuilder.numbers[1..] }
}

// The dense method's cost is known in advance, but the sparse one's only shows as it runs. So that
// goes first, and gives up once the table looks like the better choice.
fn try_methods(
  problem: Problem,
  modulus: Modulus,
  budget: Cost,
  forecast: fn(i128),
) -> (Method, Residues) {
  proved require problem.is_ready()

  dense_steps = dense.steps_within(problem, budget) catch dense_shortage {
    residues = sparse.count(problem, modulus, budget) catch sparse_shortage {
      fail if dense_shortage is :time { dense_shortage } else { sparse_shortage }
    }

    return (:sparse, residues)
  }

  trial_budget = Cost { ..budget, steps: dense_steps / 2 }
  residues = sparse.count(problem, modulus, trial_budget) catch _ {
    forecast(dense_steps)
    return (:dense, dense.count(problem, modulus))
  }

  (:sparse, residues)
}

// Maps the problem's counts back to the original amounts.
fn Tally.fill(edit self, problem: Problem, counts: Counts) {
  doublings = problem.optional.size
  @explanations = counts.sets.shl(doublings)
  for at, item in problem.items { @set_uses(item, counts.sets_with[at].shl(doublings)) }
  for item in problem.optional { @set_uses(item, @explanations.shr(1)) }
  for item in problem.never_picked { @set_uses(item, Nat.zero()) }
}

fn Tally.set_uses(edit self, item: Item, times_picked: Nat) {
  @uses[item.position] = if item.is_flipped {
    @explanations.checked_sub(times_picked) else panic("an item is in at most every set")
  } else {
    times_picked
  }
}
