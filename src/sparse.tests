import random
import ./dense
import ./model

// Small moduli make the residues wrap, as large counts do.
test "meeting in the middle agrees with listing every set" (seed: u64) {
  var rng = random.new(seed)
  puzzle = model.random_puzzle(edit rng, each(3, 20, 1000))
  problem = Problem.of(puzzle.amounts, puzzle.total, puzzle.item_count) else return
  modulus: Modulus = each(2, 3, 1_000_003)
  weights = problem.items.map(item => item.weight)
  (sets, sets_with) = model.residues(weights, problem.target, problem.picks, modulus)
  found = count(problem, modulus, cost.unlimited)
  expect found.sets == sets
  expect found.sets_with.map(n => Int(n)) == sets_with
}

test "the two methods agree on problems that are too large to list" (seed: u64) {
  var rng = random.new(seed)
  amounts = List.filled_by(20 + rng.below(50), _ => rng.below(40) - 8)
  chosen = amounts.filter(_ => rng.below(3) == 0)
  problem = Problem.of(amounts, chosen.sum(), each(none, chosen.size)) else panic("it's possible")
  expect count(problem, 1_000_003, cost.unlimited) == dense.count(problem, 1_000_003)
}
