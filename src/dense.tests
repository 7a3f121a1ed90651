import random
import ./model

// Small moduli make the residues wrap, as large counts do.
test "the dense table agrees with listing every set" (seed: u64) {
  var rng = random.new(seed)
  puzzle = model.random_puzzle(edit rng, each(3, 20, 1000))
  problem = Problem.of(puzzle.amounts, puzzle.total, puzzle.item_count) else return
  modulus: Modulus = each(2, 3, 1_000_003)
  weights = problem.items.map(item => item.weight)
  (sets, sets_with) = model.residues(weights, problem.target, problem.picks, modulus)
  found = count(problem, modulus)
  expect found.sets == sets
  expect found.sets_with.map(n => Int(n)) == sets_with
}
