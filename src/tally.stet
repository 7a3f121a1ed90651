// Counts a total's explanations exactly, and how many of them have each amount.
import big { Integer, Nat }
import ./cost { Cost }
import ./dense
import ./modular { Modulus, Number, Rebuilder, nat, product_of, small_residue }
import ./problem { Item, Problem, Residues, doubled, rules_out }
import ./sparse
import ./split { Split }
import ./ways { holders, no_pin, sets_of, take_out, unit_of, ways }

part proofs/tally

const bytes_per_word = 16  // A number is copied as it's handed on.
const steps_per_word = 25
const steps_per_amount = 400  // to restate it for one part of a split, and add up its counts

// `uses` has, for each amount, the number of explanations that it's in.
pub data Tally { explanations: Nat, uses: List<Nat> }

// Fails with a cost.Shortage if neither method fits the budget. If the steps that it will take are
// known in advance, they're passed to `forecast` first.
pub fn count(
  amounts: [Int],
  total: i128,
  item_count: Int?,
  budget: Cost,
  forecast: fn(i128) = no_forecast,
) -> Tally {
  // The counts are exact, however large they are, and whichever method made them.
  claim if succeeds { result.is_exact(amounts, total, item_count) }
  claim if succeeds { result.balances(amounts, total, item_count) }

  whole = Problem.of(amounts, total, item_count)
  tally = match plan_split(whole, amounts, total, item_count, budget) {
    some(plan) => count_split(plan, proof_only(amounts), forecast)
    none => count_whole(whole, amounts.size, budget, forecast)
  }

  if not tally.balances(amounts, total, item_count) { panic("the counts don't add up") }
  tally
}

pub spec fn Tally.is_exact(self, amounts: [Int], total: Int, item_count: Int?) -> Bool {
  unit = unit_of(item_count)
  size = item_count else 0
  @explanations.value() == sets_of(amounts, unit, total, size, no_pin)
    and @uses.size == amounts.size
    and every position, times in @uses {
      times.value() == sets_of(amounts, unit, total, size, position)
    }
}

pub fn no_forecast(_steps: i128) {}

// Each explanation adds up to the total, so all of them together add up to that many totals, and
// likewise for their sizes. With one explanation, this says that it's a true one.
pub fn Tally.balances(self, amounts: [Int], total: i128, item_count: Int?) -> Bool {
  if @uses.size != amounts.size { return false }
  var all_amounts = Integer.from_int(0), all_items = Nat.zero()
  for position, uses_of_amount in @uses {
    if uses_of_amount.compare(@explanations) > 0 { return false }
    all_amounts = all_amounts.add(uses_of_amount.to_integer().mul_int(amounts[position]))
    all_items = all_items.add(uses_of_amount)
  }

  sets = @explanations.to_integer()
  if item_count is some(size) and all_items.to_integer() != sets.mul_int(size) { return false }
  all_amounts == sets.mul(Integer.from_i128(total))
}

fn Tally.zero(size: Size) -> Tally {
  Tally { explanations: Nat.zero(), uses: List.filled(size, Nat.zero()) }
}

// `size` is the number of amounts that the problem was made from.
fn count_whole(
  whole: Problem?,
  size: Size,
  budget: Cost,
  forecast: fn(i128) = no_forecast,
) -> Tally {
  proved require if whole is some(problem) { is_made_from(problem, size) }
  claim if succeeds { result.answers(whole, size) }

  var tally = Tally.zero(size)
  if whole is some(problem) { tally.fill(problem, count_sets(problem, budget, forecast)) }
  tally
}

// The parts share the time allowed equally. `steps` is what they all take, if a table fits for
// each.
data Plan { split: Split, part_budget: Cost, steps: i128? }

// Returns none if no amounts can be set apart, or if one table for the whole would be quicker.
fn plan_split(
  whole: Problem?,
  amounts: [Int],
  total: i128,
  item_count: Int?,
  budget: Cost,
) -> Plan? {
  proved require if whole is some(problem) { problem.is_ready() }
  claim if result is some(plan) { plan.split.is_of(amounts, total, item_count) }

  problem = try whole
  if problem.items.size < split.min_small { return none }
  plan = Plan.of(try Split.of(amounts, total, item_count), budget) catch _ { return none }
  whole_steps = table_steps(problem, budget) catch _ { return plan }
  if plan.steps is some(steps) and steps < whole_steps { plan } else { none }
}

// Fails with a cost.Shortage if there's no room to add up the parts' counts.
fn Plan.of(take parted: Split, budget: Cost) -> Plan {
  claim if succeeds { result.split == old parted }

  parts: i128 = max(parted.parts.size, 1)
  amounts: i128 = parted.positions.size
  words = amounts * (parted.large.size / 64)
  adding_up = Cost {
    bytes: words * bytes_per_word,
    steps: parts * (amounts * steps_per_amount + words * steps_per_word),
  }

  left = budget.after(adding_up)
  part_budget = Cost { ..left, steps: left.steps / parts }
  var steps = adding_up.steps
  for part in parted.parts {
    problem = parted.small_problem(part) else continue
    steps += table_steps(problem, part_budget) catch _ {
      return Plan { split: parted, part_budget, steps: none }
    }
  }

  Plan { split: parted, part_budget, steps }
}

// The steps that `count_sets` takes with a table. Fails with a cost.Shortage if it doesn't fit.
fn table_steps(problem: Problem, budget: Cost) -> i128 {
  proved require problem.is_ready()

  numbers = cost_of_numbers(problem)
  one_pass = dense.steps_within(problem, budget.after(numbers))
  steps = numbers.steps + one_pass * modular.moduli_above(problem.max_sets()).size
  Cost { ..numbers, steps }.check(budget)
  steps
}

// An explanation is a set of the large amounts that makes some part, and a set of the small ones
// that makes the remainder.
fn count_split(plan: Plan, amounts: ProofOnly<List<Int>>, forecast: fn(i128)) -> Tally {
  proved require plan.split.is_of(amounts, plan.split.total, plan.split.item_count)
  claim if succeeds {
    result.is_exact(amounts, plan.split.total, plan.split.item_count)
  }

  Plan { split: parted, part_budget, steps } = plan
  var sorted = Tally.zero(parted.positions.size), untold = steps
  for at, part in parted.parts {
    invariant sorted.has_parts(parted, at)

    large = count_whole(parted.large_problem(part), parted.large.size, part_budget)
    small = count_whole(parted.small_problem(part), parted.small.size, part_budget, _ => {
      if untold.take() is some(all_steps) { forecast(all_steps) }
    })

    spec before = sorted
    sorted.add_pairs(small, large)
    proof next_part(parted, at, before, small, large, sorted)
  }

  var uses = List.filled(parted.positions.size, Nat.zero())
  for at, position in parted.positions {
    invariant uses.size == amounts.size
    invariant every done in parted.positions[..at] {
      uses[done].value() == sets_of(amounts, parted.unit(), parted.total, parted.size(), done)
    }

    uses[position] = sorted.uses[at]
  }

  Tally { explanations: sorted.explanations, uses }
}

// Adds the explanations that join one of `small`'s to one of `large`'s, whose amounts come after.
fn Tally.add_pairs(edit self, small: Tally, large: Tally) {
  proved require @uses.size == small.uses.size + large.uses.size
  claim @has_added_pairs(old self, small, large)

  @explanations = @explanations.add(small.explanations.mul(large.explanations))
  for at, edit times in @uses {
    invariant every i in 0..at {
      @uses[i].value() == (old @uses)[i].value() + pairs_with(small, large, i)
    }

    times = times.add(
      if at < small.uses.size {
        small.uses[at].mul(large.explanations)
      } else {
        small.explanations.mul(large.uses[at - small.uses.size])
      }
    )
  }
}

// The exact numbers behind a problem's Residues.
data Counts { sets: Nat, sets_with: List<Nat> }

type Method = dense | sparse

fn count_sets(problem: Problem, budget: Cost, forecast: fn(i128)) -> Counts {
  proved require problem.is_ready()
  claim if succeeds { result.are_of(problem) }

  numbers = cost_of_numbers(problem)
  left = budget.after(numbers)
  moduli = modular.moduli_above(problem.max_sets())
  pass_budget = Cost { ..left, steps: left.steps / moduli.size }
  (method, first_pass) = try_methods(
    problem,
    moduli[0],
    pass_budget,
    steps => forecast(numbers.steps + steps * moduli.size),
  )

  var rebuilder = Rebuilder.new(problem.items.size + 1)
  learn(edit rebuilder, proof_only(problem), first_pass, moduli[0])
  for at in 1..moduli.size {
    invariant is_rebuilding(rebuilder, problem)
      and rebuilder.product.value() == product_of(moduli[..at])

    modulus = moduli[at]
    pass = match method {
      :dense => dense.count(problem, modulus)
      :sparse => sparse.count(problem, modulus, pass_budget)
    }

    learn(edit rebuilder, proof_only(problem), pass, modulus)
  }

  proof rebuilt(rebuilder, problem)
  Counts { sets: rebuilder.numbers[0], sets_with: copy rebuilder.numbers[1..] }
}

// Whatever the method, each amount that can be in an explanation gets an exact number. Its first
// word is free, like the amount itself.
fn cost_of_numbers(problem: Problem) -> Cost {
  proved require problem.is_ready()

  numbers: i128 =
    problem.items.size + problem.optional.size + problem.never_picked.count(item => item.is_flipped)
  words = numbers * ((problem.max_bits() + problem.optional.size) / 64)

  // There's about one modulus for each word, and each goes over the words before it.
  moduli: i128 = problem.max_bits() / 64
  words_rebuilt = problem.items.size * moduli * moduli / 2
  Cost { bytes: words * bytes_per_word, steps: (words + words_rebuilt) * steps_per_word }
}

fn learn(edit rebuilder: Rebuilder, problem: ProofOnly<Problem>, pass: Residues, modulus: Modulus) {
  proved require is_rebuilding(rebuilder, problem) and pass.are_of(problem, modulus)
  claim is_rebuilding(rebuilder, problem)
  claim rebuilder.product.value() == (old rebuilder).product.value() * modulus

  rebuilder.learn([pass.sets] + pass.sets_with, modulus)
}

// The dense method's cost is known in advance, but the sparse one's only shows as it runs. So that
// goes first, and gives up once the table looks like the better choice.
fn try_methods(
  problem: Problem,
  modulus: Modulus,
  budget: Cost,
  forecast: fn(i128),
) -> (Method, Residues) {
  proved require problem.is_ready()
  claim if succeeds { result.1.are_of(problem, modulus) }

  dense_steps = dense.steps_within(problem, budget) catch dense_shortage {
    residues = sparse.count(problem, modulus, budget) catch sparse_shortage {
      fail if dense_shortage is :time { dense_shortage } else { sparse_shortage }
    }

    return (:sparse, residues)
  }

  trial_budget = Cost { ..budget, steps: dense_steps / 2 }
  residues = sparse.count(problem, modulus, trial_budget) catch _ {
    forecast(dense_steps)
    return (:dense, dense.count(problem, modulus))
  }

  (:sparse, residues)
}

// Maps the problem's counts back to the original amounts.
fn Tally.fill(edit self, problem: Problem, counts: Counts) {
  proved require counts.are_of(problem)
  proved require every at: Int {
    problem.items_at(at) == if 0 <= at < @uses.size { 1 } else { 0 }
  }

  claim @explanations.value() == problem.explanations(no_pin) and @uses.size == (old @uses).size
  claim every position in 0..@uses.size { @is_right_about(problem, position) }

  doublings = problem.optional.size
  @explanations = counts.sets.shl(doublings)
  proof all_explanations(problem)
  for at, item in problem.items {
    invariant @explanations.value() == problem.explanations(no_pin)
      and @uses.size == (old @uses).size
    invariant every i in 0..at { @is_right_about(problem, problem.items[i].position) }

    proof counted_item(problem, at)
    @set_uses(item, counts.sets_with[at].shl(doublings))
  }

  for at, item in problem.optional {
    invariant @explanations.value() == problem.explanations(no_pin)
      and @uses.size == (old @uses).size
    invariant every done in problem.items { @is_right_about(problem, done.position) }
    invariant every i in 0..at { @is_right_about(problem, problem.optional[i].position) }

    proof optional_item(problem, at)
    @set_uses(item, @explanations.shr(1))
  }

  for at, item in problem.never_picked {
    invariant @explanations.value() == problem.explanations(no_pin)
      and @uses.size == (old @uses).size
    invariant every done in problem.items { @is_right_about(problem, done.position) }
    invariant every done in problem.optional { @is_right_about(problem, done.position) }
    invariant every i in 0..at { @is_right_about(problem, problem.never_picked[i].position) }

    proof never_picked_item(problem, at)
    @set_uses(item, Nat.zero())
  }

  prove every position in 0..@uses.size { @is_right_about(problem, position) } by {
    prove problem.items_at(position) == 1
  }
}

fn Tally.set_uses(edit self, item: Item, times_picked: Nat) {
  @uses[item.position] = if item.is_flipped {
    @explanations.checked_sub(times_picked) else panic("an item is in at most every set")
  } else {
    times_picked
  }
}
