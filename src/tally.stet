// Counts a total's explanations exactly, and how many of them have each amount.
import big { Integer, Nat }
import ./cost { Cost }
import ./exact { Counts }
import ./modular { nat }
import ./problem { Item, Problem, doubled, rules_out }
import ./split { Split }
import ./ways { holders, no_pin, sets_of, take_out, unit_of, ways }

part proofs/tally

const steps_per_amount = 400  // to restate it for one part of a split, and add up its counts

// `uses` has, for each amount, the number of explanations that it's in.
pub data Tally { explanations: Nat, uses: List<Nat> }

// Fails with a cost.Shortage if neither method fits the budget. If the steps that it will take are
// known in advance, they're passed to `forecast` first.
pub fn count(
  amounts: [Int],
  total: i128,
  item_count: Int?,
  budget: Cost,
  forecast: fn(i128) = no_forecast,
) -> Tally {
  // The counts are exact, however large they are, and whichever method made them.
  claim if succeeds { result.is_exact(amounts, total, item_count) }
  claim if succeeds { result.balances(amounts, total, item_count) }

  whole = Problem.of(amounts, total, item_count)
  tally = match plan_split(whole, amounts, total, item_count, budget) {
    some(plan) => count_split(plan, proof_only(amounts), forecast)
    none => count_whole(whole, amounts.size, budget, forecast)
  }

  if not tally.balances(amounts, total, item_count) { panic("the counts don't add up") }
  tally
}

pub spec fn Tally.is_exact(self, amounts: [Int], total: Int, item_count: Int?) -> Bool {
  unit = unit_of(item_count)
  size = item_count else 0
  @explanations.value() == sets_of(amounts, unit, total, size, no_pin)
    and @uses.size == amounts.size
    and every position, times in @uses {
      times.value() == sets_of(amounts, unit, total, size, position)
    }
}

pub fn no_forecast(_steps: i128) {}

// Each explanation adds up to the total, so all of them together add up to that many totals, and
// likewise for their sizes. With one explanation, this says that it's a true one.
pub fn Tally.balances(self, amounts: [Int], total: i128, item_count: Int?) -> Bool {
  if @uses.size != amounts.size { return false }
  var all_amounts = Integer.from_int(0), all_items = Nat.zero()
  for position, uses_of_amount in @uses {
    if uses_of_amount.compare(@explanations) > 0 { return false }
    all_amounts = all_amounts.add(uses_of_amount.to_integer().mul_int(amounts[position]))
    all_items = all_items.add(uses_of_amount)
  }

  sets = @explanations.to_integer()
  if item_count is some(size) and all_items.to_integer() != sets.mul_int(size) { return false }
  all_amounts == sets.mul(Integer.from_i128(total))
}

fn Tally.zero(size: Size) -> Tally {
  Tally { explanations: Nat.zero(), uses: List.filled(size, Nat.zero()) }
}

// `size` is the number of amounts that the problem was made from.
fn count_whole(
  whole: Problem?,
  size: Size,
  budget: Cost,
  forecast: fn(i128) = no_forecast,
) -> Tally {
  proved require if whole is some(problem) { is_made_from(problem, size) }
  claim if succeeds { result.answers(whole, size) }

  var tally = Tally.zero(size)
  if whole is some(problem) { tally.fill(problem, exact.count(problem, budget, forecast)) }
  tally
}

// The parts share the time allowed equally. `steps` is what they all take, if a table fits for
// each.
data Plan { split: Split, part_budget: Cost, steps: i128? }

// Returns none if no amounts can be set apart, or if one table for the whole would be quicker.
fn plan_split(
  whole: Problem?,
  amounts: [Int],
  total: i128,
  item_count: Int?,
  budget: Cost,
) -> Plan? {
  proved require if whole is some(problem) { problem.is_ready() }
  claim if result is some(plan) { plan.split.is_of(amounts, total, item_count) }

  problem = try whole
  if problem.items.size < split.min_small { return none }
  plan = Plan.of(try Split.of(amounts, total, item_count), budget) catch _ { return none }
  whole_steps = exact.table_steps(problem, budget) catch _ { return plan }
  if plan.steps is some(steps) and steps < whole_steps { plan } else { none }
}

// Fails with a cost.Shortage if there's no room to add up the parts' counts.
fn Plan.of(take parted: Split, budget: Cost) -> Plan {
  claim if succeeds { result.split == old parted }

  parts = max(parted.parts.size, 1)
  amounts: i128 = parted.positions.size
  words = amounts * (parted.large.size / 64)
  adding_up = Cost {
    bytes: words * cost.bytes_per_word,
    steps: parts * (amounts * steps_per_amount + words * cost.steps_per_word),
  }

  part_budget = budget.after(adding_up).shared_by(parts)
  var steps = adding_up.steps
  for part in parted.parts {
    problem = parted.small_problem(part) else continue
    steps += exact.table_steps(problem, part_budget) catch _ {
      return Plan { split: parted, part_budget, steps: none }
    }
  }

  Plan { split: parted, part_budget, steps }
}

// An explanation is a set of the large amounts that makes some part, and a set of the small ones
// that makes the remainder.
fn count_split(plan: Plan, amounts: ProofOnly<List<Int>>, forecast: fn(i128)) -> Tally {
  proved require plan.split.is_of(amounts, plan.split.total, plan.split.item_count)
  claim if succeeds {
    result.is_exact(amounts, plan.split.total, plan.split.item_count)
  }

  Plan { split: parted, part_budget, steps } = plan
  var sorted = Tally.zero(parted.positions.size), untold = steps
  for at, part in parted.parts {
    invariant sorted.has_parts(parted, at)

    large = count_whole(parted.large_problem(part), parted.large.size, part_budget)
    small = count_whole(parted.small_problem(part), parted.small.size, part_budget, _ => {
      if untold.take() is some(all_steps) { forecast(all_steps) }
    })

    spec before = sorted
    sorted.add_pairs(small, large)
    proof next_part(parted, at, before, small, large, sorted)
  }

  var uses = List.filled(parted.positions.size, Nat.zero())
  for at, position in parted.positions {
    invariant uses.size == amounts.size
    invariant every done in parted.positions[..at] {
      uses[done].value() == sets_of(amounts, parted.unit(), parted.total, parted.size(), done)
    }

    uses[position] = sorted.uses[at]
  }

  Tally { explanations: sorted.explanations, uses }
}

// Adds the explanations that join one of `small`'s to one of `large`'s, whose amounts come after.
fn Tally.add_pairs(edit self, small: Tally, large: Tally) {
  proved require @uses.size == small.uses.size + large.uses.size
  claim @has_added_pairs(old self, small, large)

  @explanations = @explanations.add(small.explanations.mul(large.explanations))
  for at, edit times in @uses {
    invariant every i in 0..at {
      @uses[i].value() == (old @uses)[i].value() + pairs_with(small, large, i)
    }

    times = times.add(
      if at < small.uses.size {
        small.uses[at].mul(large.explanations)
      } else {
        small.explanations.mul(large.uses[at - small.uses.size])
      }
    )
  }
}

// Maps the problem's counts back to the original amounts.
fn Tally.fill(edit self, problem: Problem, counts: Counts) {
  proved require counts.are_of(problem)
  proved require every at: Int {
    problem.items_at(at) == if 0 <= at < @uses.size { 1 } else { 0 }
  }

  claim @explanations.value() == problem.explanations(no_pin) and @uses.size == (old @uses).size
  claim every position in 0..@uses.size { @is_right_about(problem, position) }

  doublings = problem.optional.size
  @explanations = counts.sets.shl(doublings)
  proof all_explanations(problem)
  for at, item in problem.items {
    invariant @explanations.value() == problem.explanations(no_pin)
      and @uses.size == (old @uses).size
    invariant every i in 0..at { @is_right_about(problem, problem.items[i].position) }

    proof counted_item(problem, at)
    @set_uses(item, counts.sets_with[at].shl(doublings))
  }

  for at, item in problem.optional {
    invariant @explanations.value() == problem.explanations(no_pin)
      and @uses.size == (old @uses).size
    invariant every done in problem.items { @is_right_about(problem, done.position) }
    invariant every i in 0..at { @is_right_about(problem, problem.optional[i].position) }

    proof optional_item(problem, at)
    @set_uses(item, @explanations.shr(1))
  }

  for at, item in problem.never_picked {
    invariant @explanations.value() == problem.explanations(no_pin)
      and @uses.size == (old @uses).size
    invariant every done in problem.items { @is_right_about(problem, done.position) }
    invariant every done in problem.optional { @is_right_about(problem, done.position) }
    invariant every i in 0..at { @is_right_about(problem, problem.never_picked[i].position) }

    proof never_picked_item(problem, at)
    @set_uses(item, Nat.zero())
  }

  prove every position in 0..@uses.size { @is_right_about(problem, position) } by {
    prove problem.items_at(position) == 1
  }
}

fn Tally.set_uses(edit self, item: Item, times_picked: Nat) {
  @uses[item.position] = if item.is_flipped {
    @explanations.checked_sub(times_picked) else panic("an item is in at most every set")
  } else {
    times_picked
  }
}
