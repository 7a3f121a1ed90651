import random
import ./model { Puzzle, random_puzzle }

// Solves the problem by listing, and maps its sets back to positions among the original amounts.
fn Problem.listed_explanations(self) -> List<List<Int>> {
  restated = Puzzle {
    amounts: (@items + @optional).map(item => Int(item.weight)),
    total: Int(@target),
    item_count: @picks,
  }

  restated.explanations().map(picked => {
    var positions = List<Int>()
    for at, item in @items + @optional + @never_picked {
      if picked.has(at) != item.is_flipped { positions.push(item.position) }
    }

    positions.sorted()
  })
}

test "a restated problem has the same explanations" (seed: u64) {
  var rng = random.new(seed)
  puzzle = random_puzzle(edit rng, each(3, 20, 1000))
  expected = puzzle.explanations()
  if Problem.of(puzzle.amounts, puzzle.total, puzzle.item_count) is some(problem) {
    expect problem.listed_explanations().sorted() == expected.sorted()
    expect problem.items.all(item => 0 <= item.weight <= problem.target)
    expect problem.items.map(item => item.weight).is_sorted()
    expect problem.max_sets().shl(problem.optional.size).compare(nat(expected.size)) >= 0
  } else {
    expect expected.is_empty()
  }
}

test "the quick bound on a count's bits is never too low, and at most about double" {
  size = each(1, 2, 7, 64, 1000)
  picks = each(0, 1, 2, 3, size / 10, size / 3, size / 2)
  problem = Problem.of(List.filled(size, 1), picks, each(none, picks)) else return
  bits = problem.max_sets().bit_length()
  expect bits <= problem.max_bits() <= 2 * bits + 1
}

test "a total near the sum of all the amounts becomes a small target" {
  problem =
    Problem.of([700_00, 3_00, 900_00, 5_00, 2_00], 1605_00, none) else panic("it's possible")
  expect problem.target == 5 and problem.items.size == 3
}

test "a total that's off by a centime from whole dirhams is impossible" {
  expect Problem.of([1_00, 2_00, 3_00, 4_00], 5_01, each(none, 2)) is none
}
