import random
import ./counting { count, expect_agrees_with_table }
import ./model { Puzzle }

// Enough small amounts to be set apart, and up to four that are far larger and may nearly cancel.
fn random_lopsided_puzzle(edit rng: random.Rng) -> Puzzle {
  var puzzle = model.random_puzzle_of(edit rng, 4, min_small + rng.below(4))
  sizes = [1000, 1 << 40, Int.max_value() / 8]
  for _ in 0..1 + rng.below(4) {
    amount = (sizes[rng.below(3)] + rng.below(3)) * [1, -1][rng.below(2)]
    puzzle.amounts.push(amount)
    if rng.below(2) == 0 {
      puzzle.total += amount
      puzzle.item_count = puzzle.item_count.map(size => size + 1)
    }
  }

  rng.shuffle(edit puzzle.amounts)
  puzzle
}

test "with large amounts set apart, the counts agree with a plain table" (seed: u64) {
  var rng = random.new(seed)
  puzzle = random_lopsided_puzzle(edit rng)
  large = puzzle.amounts.find_where(amount => amount.abs() >= 1000) else panic("there's one")
  expect_agrees_with_table(puzzle, [large, rng.below(puzzle.amounts.size)])

  // It's right even where it wouldn't be chosen.
  Puzzle { amounts, total, item_count } = puzzle
  split = Split.of(amounts, total, item_count) else panic("there's a gap")
  forced = Plan { split, part_budget: cost.unlimited, steps: none }
  expect forced.count(proof_only(amounts), cost.no_forecast)
    == Tally.of(Problem.of(amounts, total, item_count), amounts.size, cost.unlimited)
}

fn Puzzle.fits(self, budget: Cost) -> Bool {
  _ = count(@amounts, @total, @item_count, budget) catch _ { return false }
  true
}

test "whether a lopsided count fits doesn't depend on the order of its amounts" (seed: u64) {
  var rng = random.new(seed)
  var puzzle = random_lopsided_puzzle(edit rng)
  budget = Cost { bytes: 1 << (6 + rng.below(12)), steps: 1 << (12 + rng.below(10)) }
  fits = puzzle.fits(budget)
  rng.shuffle(edit puzzle.amounts)
  expect puzzle.fits(budget) == fits
}

test "the parts of a split share one forecast, and the time allowed" {
  small = List.filled_by(100, at => 1000 + at * at)
  amounts = small + [1 << 40, 1 - (1 << 40)]
  var forecasts = List<i128>()
  for total in [90_000, 89_999] {
    _ = count(small, total, none, cost.unlimited, steps => forecasts.push(steps))
  }

  found = count(amounts, 90_000, none, cost.unlimited, steps => forecasts.push(steps))
  [first, second, both] = forecasts else panic("each count has one forecast")
  expect first + second <= both < (first + second) * 11 / 10
  expect count(amounts, 90_000, none, Cost { ..cost.unlimited, steps: both * 11 / 10 }) == found
  expect count(amounts, 90_000, none, Cost { ..cost.unlimited, steps: both - 1 }) fails :time
}
