// A total's explanations in numbers, and how they follow from the counts of a restated problem.
import big { Integer, Nat }
import ./cost { Cost }
import ./exact { Counts }
import ./modular { nat }
import ./problem { Item, Problem, doubled, rules_out }
import ./ways { holders, no_pin, sets_of, take_out, unit_of, ways }

part proofs/tally

// `uses` has, for each amount, the number of explanations that it's in.
pub data Tally { explanations: Nat, uses: List<Nat> }

pub spec fn Tally.is_exact(self, amounts: [Int], total: Int, item_count: Int?) -> Bool {
  unit = unit_of(item_count)
  size = item_count else 0
  @explanations.value() == sets_of(amounts, unit, total, size, no_pin)
    and @uses.size == amounts.size
    and every position, times in @uses {
      times.value() == sets_of(amounts, unit, total, size, position)
    }
}

// Each explanation adds up to the total, so all of them together add up to that many totals, and
// likewise for their sizes. With one explanation, this says that it's a true one.
pub fn Tally.balances(self, amounts: [Int], total: i128, item_count: Int?) -> Bool {
  if @uses.size != amounts.size { return false }
  var all_amounts = Integer.from_int(0), all_items = Nat.zero()
  for position, uses_of_amount in @uses {
    if uses_of_amount.compare(@explanations) > 0 { return false }
    all_amounts = all_amounts.add(uses_of_amount.to_integer().mul_int(amounts[position]))
    all_items = all_items.add(uses_of_amount)
  }

  sets = @explanations.to_integer()
  if item_count is some(size) and all_items.to_integer() != sets.mul_int(size) { return false }
  all_amounts == sets.mul(Integer.from_i128(total))
}

pub fn Tally.zero(size: Size) -> Tally {
  Tally { explanations: Nat.zero(), uses: List.filled(size, Nat.zero()) }
}

// Counts a problem in one piece, or fails with a cost.Shortage. `size` is the number of amounts
// that it was made from, and there's no problem if they plainly have no explanation.
pub fn Tally.of(
  whole: Problem?,
  size: Size,
  budget: Cost,
  forecast: fn(i128) = cost.no_forecast,
) -> Tally {
  proved require if whole is some(problem) { is_made_from(problem, size) }
  claim if succeeds { result.is_count_of(whole, size) }

  var tally = Tally.zero(size)
  if whole is some(problem) { tally.fill(problem, exact.count(problem, budget, forecast)) }
  tally
}

pub spec fn is_made_from(problem: Problem, size: Int) -> Bool {
  problem.is_ready() and every at: Int {
    problem.items_at(at) == if 0 <= at < size { 1 } else { 0 }
  }
}

pub spec fn Tally.is_count_of(self, whole: Problem?, size: Int) -> Bool {
  @explanations.value() == explanations_of(whole, no_pin)
    and @uses.size == size
    and every position, times in @uses { times.value() == explanations_of(whole, position) }
}

spec fn explanations_of(whole: Problem?, pin: Int) -> Int {
  if whole is some(problem) { problem.explanations(pin) } else { 0 }
}

// Maps the problem's counts back to the original amounts.
fn Tally.fill(edit self, problem: Problem, counts: Counts) {
  proved require counts.are_of(problem)
  proved require every at: Int {
    problem.items_at(at) == if 0 <= at < @uses.size { 1 } else { 0 }
  }

  claim @explanations.value() == problem.explanations(no_pin) and @uses.size == (old @uses).size
  claim every position in 0..@uses.size { @is_right_about(problem, position) }

  doublings = problem.optional.size
  @explanations = counts.sets.shl(doublings)
  proof all_explanations(problem)
  for at, item in problem.items {
    invariant @explanations.value() == problem.explanations(no_pin)
      and @uses.size == (old @uses).size
    invariant every i in 0..at { @is_right_about(problem, problem.items[i].position) }

    proof counted_item(problem, at)
    @set_uses(item, counts.sets_with[at].shl(doublings))
  }

  for at, item in problem.optional {
    invariant @explanations.value() == problem.explanations(no_pin)
      and @uses.size == (old @uses).size
    invariant every done in problem.items { @is_right_about(problem, done.position) }
    invariant every i in 0..at { @is_right_about(problem, problem.optional[i].position) }

    proof optional_item(problem, at)
    @set_uses(item, @explanations.shr(1))
  }

  for at, item in problem.never_picked {
    invariant @explanations.value() == problem.explanations(no_pin)
      and @uses.size == (old @uses).size
    invariant every done in problem.items { @is_right_about(problem, done.position) }
    invariant every done in problem.optional { @is_right_about(problem, done.position) }
    invariant every i in 0..at { @is_right_about(problem, problem.never_picked[i].position) }

    proof never_picked_item(problem, at)
    @set_uses(item, Nat.zero())
  }

  prove every position in 0..@uses.size { @is_right_about(problem, position) } by {
    prove problem.items_at(position) == 1
  }
}

fn Tally.set_uses(edit self, item: Item, times_picked: Nat) {
  @uses[item.position] = if item.is_flipped {
    @explanations.checked_sub(times_picked) else panic("an item is in at most every set")
  } else {
    times_picked
  }
}
