// Counts a problem's sets exactly, by making one pass for each of several moduli.
import big { Nat }
import ./cost { Cost, Shortage }
import ./dense
import ./method
import ./modular { Modulus, Number, Rebuilder, product_of }
import ./problem { Problem, Residues }
import ./ways { no_pin, take_out }

part proofs/exact

// The exact numbers behind a problem's Residues.
pub data Counts { sets: Nat, sets_with: List<Nat> }

pub spec fn Counts.are_of(self, problem: Problem) -> Bool {
  @sets.value() == problem.sets(no_pin)
    and @sets_with.size == problem.items.size
    and every at, sets in @sets_with { sets.value() == problem.sets_with(at) }
}

// Fails with a cost.Shortage if neither method fits the budget. If it uses a table, `forecast` is
// first told the steps that the whole count takes.
pub fn count(problem: Problem, budget: Cost, forecast: fn(i128)) -> Counts {
  proved require problem.is_ready()
  claim if succeeds { result.are_of(problem) }

  allowance = Allowance.of(problem, budget)
  moduli = moduli_for(problem)
  pass_budget = allowance.for_each_pass(moduli.size)
  (chosen, first_pass) = method.choose(problem, moduli[0], pass_budget, pass_steps => {
    forecast(allowance.steps_in_all(moduli.size, pass_steps))
  })

  var rebuilder = Rebuilder.new(problem.items.size + 1)
  learn(edit rebuilder, proof_only(problem), first_pass, moduli[0])
  for at in 1..moduli.size {
    invariant is_rebuilding(rebuilder, problem)
      and rebuilder.product.value() == product_of(moduli[..at])

    pass = chosen.count(problem, moduli[at], pass_budget)
    learn(edit rebuilder, proof_only(problem), pass, moduli[at])
  }

  proof rebuilt(rebuilder, problem)
  Counts { sets: rebuilder.numbers[0], sets_with: copy rebuilder.numbers[1..] }
}

// What `count` forecasts if it uses a table. Fails with a cost.Shortage if that doesn't fit.
pub fn table_steps(problem: Problem, budget: Cost) -> i128 {
  proved require problem.is_ready()

  // Finding the moduli can take seconds, so first see that there's room for even one pass.
  allowance = Allowance.of(problem, budget)
  pass_steps = dense.steps_within(problem, allowance.for_each_pass(1))
  passes = moduli_for(problem).size
  if pass_steps > allowance.for_each_pass(passes).steps { fail Shortage.time }
  allowance.steps_in_all(passes, pass_steps)
}

fn moduli_for(problem: Problem) -> List<Modulus> {
  proved require problem.is_ready()
  claim product_of(result) > problem.sets(no_pin)

  modular.moduli_above(problem.max_sets())
}

fn learn(edit rebuilder: Rebuilder, problem: ProofOnly<Problem>, pass: Residues, modulus: Modulus) {
  proved require is_rebuilding(rebuilder, problem) and pass.are_of(problem, modulus)
  claim is_rebuilding(rebuilder, problem)
  claim rebuilder.product.value() == (old rebuilder).product.value() * modulus

  rebuilder.learn([pass.sets] + pass.sets_with, modulus)
}

// How a count spends its budget. It pays once for its exact numbers, and its passes share the rest.
data Allowance { numbers: Cost, rest: Cost }

// Fails with a cost.Shortage if even the numbers don't fit.
fn Allowance.of(problem: Problem, budget: Cost) -> Allowance {
  proved require problem.is_ready()

  numbers = cost_of_numbers(problem)
  Allowance { numbers, rest: budget.after(numbers) }
}

fn Allowance.for_each_pass(self, passes: Size) -> Cost { @rest.shared_by(passes) }

fn Allowance.steps_in_all(self, passes: Size, pass_steps: i128) -> i128 {
  @numbers.steps + pass_steps * passes
}

// Whatever the method, each amount that can be in an explanation gets an exact number. Its first
// word is free, like the amount itself.
fn cost_of_numbers(problem: Problem) -> Cost {
  proved require problem.is_ready()

  numbers: i128 =
    problem.items.size + problem.optional.size + problem.never_picked.count(item => item.is_flipped)
  words = numbers * ((problem.max_bits() + problem.optional.size) / 64)

  // There's about one modulus for each word, and each goes over the words before it.
  moduli: i128 = problem.max_bits() / 64
  words_rebuilt = problem.items.size * moduli * moduli / 2
  Cost { bytes: words * cost.bytes_per_word, steps: (words + words_rebuilt) * cost.steps_per_word }
}
