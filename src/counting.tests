import random
import tasks
import ./model { Puzzle }
import ./modular { nat }

fn expect_agrees_with_listing(puzzle: Puzzle) {
  sets = puzzle.explanations()
  found = count(puzzle.amounts, puzzle.total, puzzle.item_count, cost.unlimited)
  expect found.explanations == nat(sets.size)
  for position, times in found.uses { expect times == nat(sets.count(set => set.has(position))) }
}

test "the counts agree with listing every set" (seed: u64) {
  var rng = random.new(seed)
  expect_agrees_with_listing(model.random_puzzle(edit rng, each(3, 20, 1000, 1_000_000_000_000)))
}

pub fn expect_agrees_with_table(puzzle: Puzzle, positions: [Int]) {
  found = count(puzzle.amounts, puzzle.total, puzzle.item_count, cost.unlimited)
  expect found.explanations.to_integer().to_i128() == puzzle.count()
  for position in positions {
    expect found.uses[position].to_integer().to_i128() == puzzle.count_with(position)
  }
}

test "past 10 amounts, the counts agree with a plain table of the amounts as given" (seed: u64) {
  var rng = random.new(seed)
  (scale, size) = each((4, 80), (12, 30), (1_000_000_000_000, 13))
  puzzle = model.random_puzzle_of(edit rng, scale, size - rng.below(size / 4))
  expect_agrees_with_table(puzzle, List.filled_by(2, _ => rng.below(puzzle.amounts.size)))
}

// No table could hold these sums, so they're met in the middle, once for each modulus.
test "a few large amounts, repeated, agree with a plain table" (seed: u64) {
  var rng = random.new(seed)
  values = List.filled_by(3, _ => rng.below(1 << 50) - (1 << 48))
  amounts = List.filled(75, values[0]) + List.filled_by(8, _ => values[1 + rng.below(2)])
  chosen = amounts.filter(_ => rng.below(2) == 0)
  puzzle = Puzzle { amounts, total: chosen.sum(), item_count: each(none, chosen.size) }
  expect_agrees_with_table(puzzle, [0, 75 + rng.below(8)])
}

test "every small case agrees with listing every set" {
  for code in 0..5 * 5 * 5 * 5 {
    amounts: List<Int> = [code % 5 - 2, code / 5 % 5 - 2, code / 25 % 5 - 1, code / 125 - 1]
    for total in -3..=4 {
      for item_count in [none, some(1), some(2), some(3)] {
        expect_agrees_with_listing(Puzzle { amounts, total, item_count })
      }
    }
  }
}

test "amounts at the ends of the range don't overflow" {
  most = Int.max_value()
  expect_agrees_with_listing(Puzzle {
    amounts: [most, most, -most, Int.min_value(), most - 1, 1, -1, 0],
    total: each(0, most, Int.min_value()),
    item_count: each(none, 3, 5, most),
  })
}

test "no amounts explain only a total of zero" {
  expect_agrees_with_listing(Puzzle {
    amounts: [],
    total: each(0, 1),
    item_count: each(none, 0, 1),
  })
}

test "a total may be larger than any amount can be" {
  largest = each(Int.max_value(), Int.min_value())
  found = count([largest, largest, largest, 1], 2 * i128(largest), each(none, 2), cost.unlimited)
  expect found.explanations == nat(3) and found.uses == [nat(2), nat(2), nat(2), nat(0)]
}

test "no set has fewer items than none" {
  expect_agrees_with_listing(Puzzle {
    amounts: [-5, 0, 5],
    total: each(-5, 0, 5),
    item_count: each(-1, -4),
  })
}

test "200 equal salaries explain half their sum in 200-choose-100 ways" {
  found = count(List.filled(200, 8_500_00), 850_000_00, each(none, 100), cost.unlimited)
  expect found.explanations.decimal()
    == "90548514656103281165404177077484163874504589675413336841320"
  expect found.uses.all(times => times == found.explanations.shr(1))
}

// This is term 100 of OEIS A063865.
test "the amounts 1 to 100 split evenly in the published number of ways" {
  found = count(List.filled_by(100, at => at + 1), 2525, none, cost.unlimited)
  expect found.explanations.decimal() == "1731024005948725016633786324"
}

test "one required amount is found among an astronomical number of explanations" {
  found = count(List.filled_by(150, at => 2 * at + 2) + [7], 9001, each(none, 60), cost.unlimited)
  expect found.explanations.bit_length() > 128
  expect found.uses.find(found.explanations) == 150
}

test "a count that doesn't fit the budget says what it lacks" {
  amounts = List.filled_by(30, at => 1000 + at * at * at)
  expect count(amounts, 90_000, none, Cost { ..cost.unlimited, bytes: 1000 }) fails :memory
  expect count(amounts, 90_000, none, Cost { ..cost.unlimited, steps: 1000 }) fails :time
}

// The table is quick to fill, but each small amount's count is read from all along it. That takes
// about 5 seconds, unless the large amounts are set apart.
test "reading the counts from the table has to fit in the time allowed" {
  amounts = List.filled_by(399, at => at + 1) + [20_000_000, 20_000_001, 20_000_002]
  budget = Cost { ..cost.unlimited, steps: cost.steps_in(1s) }
  expect Tally.of(Problem.of(amounts, 20_000_500, none), amounts.size, budget) fails :time
  expect count(amounts, 20_000_500, none, budget).uses[399..].all(times => not times.is_zero())
}

// Each of these amounts is in a number of explanations that takes 2.5 KB to write down.
test "the counts themselves have to fit in the memory allowed" {
  amounts = List.filled(20_000, 0) + [5]
  expect count(amounts, 5, none, Cost { ..cost.unlimited, bytes: 1 << 20 }) fails :memory
}

// Up to 16,000 amounts, in a few runs that are each zeros, equal, close together or far apart.
fn random_wide_puzzle(edit rng: random.Rng) -> Puzzle {
  var amounts = List<Int>()
  for _ in 0..1 + rng.below(2) {
    lowest = [0, 0, 500, -500][rng.below(4)]
    spread = [1, 1, 3, 1000, 1 << 40][rng.below(5)]
    for _ in 0..[20, 300, 8000][rng.below(3)] { amounts.push(lowest + rng.below(spread)) }
  }

  rng.shuffle(edit amounts)
  size = [2, 10, amounts.size / 2, amounts.size - 2][rng.below(4)]
  item_count = if rng.below(2) == 0 { some(size) } else { none }
  Puzzle { amounts, total: amounts[..size].sum(), item_count }
}

// This goes by what the runtime hands out, and not by the program's estimates. The test fails if
// the count is stopped.
test "a count keeps to the memory allowed, apart from a little for each amount" (seed: u64) {
  set_time_limit(120s)
  var rng = random.new(seed)
  for _ in 0..8 {
    puzzle = random_wide_puzzle(edit rng)
    bytes = 1 << (16 + rng.below(6))
    budget = Cost { bytes, steps: cost.steps_in(100ms) }
    limits = tasks.Limits { memory: 2 * bytes + 300 * puzzle.amounts.size + (1 << 18) }
    _ = tasks.isolated(limits: limits, () => {
      count(puzzle.amounts, puzzle.total, puzzle.item_count, budget).uses.size catch _ { 0 }
    })
  }
}

test "a forecast is the budget that the table needs" {
  amounts = List.filled_by(100, at => 1000 + at * at)
  var steps: i128 = 0
  found = count(amounts, 90_000, none, cost.unlimited, forecast => steps = forecast)
  expect count(amounts, 90_000, none, Cost { ..cost.unlimited, steps }) == found
  expect count(amounts, 90_000, none, Cost { ..cost.unlimited, steps: steps - 1 }) fails :time
}
