import random
import tasks
import ./model { Question }

fn expect_agrees_with_listing(question: Question) {
  sets = question.explanations()
  tally = count(question.amounts, question.total, question.item_count, cost.unlimited)
  expect tally.explanations == nat(sets.size)
  for position, found in tally.uses { expect found == nat(sets.count(set => set.has(position))) }
}

test "the counts agree with listing every set" (seed: u64) {
  var rng = random.new(seed)
  expect_agrees_with_listing(model.random_question(edit rng, each(3, 20, 1000, 1_000_000_000_000)))
}

fn expect_agrees_with_table(question: Question, positions: [Int]) {
  tally = count(question.amounts, question.total, question.item_count, cost.unlimited)
  expect tally.explanations.to_integer().to_i128() == question.count()
  for position in positions {
    expect tally.uses[position].to_integer().to_i128() == question.count_with(position)
  }
}

test "past 10 amounts, the counts agree with a plain table of the amounts as given" (seed: u64) {
  var rng = random.new(seed)
  (scale, size) = each((4, 80), (12, 30), (1_000_000_000_000, 13))
  question = model.random_question_of(edit rng, scale, size - rng.below(size / 4))
  expect_agrees_with_table(question, List.filled_by(2, _ => rng.below(question.amounts.size)))
}

// No table could hold these sums, so they're met in the middle, once for each modulus.
test "a few large amounts, repeated, agree with a plain table" (seed: u64) {
  var rng = random.new(seed)
  values = List.filled_by(3, _ => rng.below(1 << 50) - (1 << 48))
  amounts = List.filled(75, values[0]) + List.filled_by(8, _ => values[1 + rng.below(2)])
  chosen = amounts.filter(_ => rng.below(2) == 0)
  question = Question { amounts, total: chosen.sum(), item_count: each(none, chosen.size) }
  expect_agrees_with_table(question, [0, 75 + rng.below(8)])
}

// Enough small amounts to be set apart, and up to four that are far larger and may nearly cancel.
fn random_lopsided_question(edit rng: random.Rng) -> Question {
  var question = model.random_question_of(edit rng, 4, split.min_small + rng.below(4))
  sizes = [1000, 1 << 40, Int.max_value() / 8]
  for _ in 0..1 + rng.below(4) {
    amount = (sizes[rng.below(3)] + rng.below(3)) * [1, -1][rng.below(2)]
    question.amounts.push(amount)
    if rng.below(2) == 0 {
      question.total += amount
      question.item_count = question.item_count.map(size => size + 1)
    }
  }

  rng.shuffle(edit question.amounts)
  question
}

test "with large amounts set apart, the counts agree with a plain table" (seed: u64) {
  var rng = random.new(seed)
  question = random_lopsided_question(edit rng)
  large = question.amounts.find_where(amount => amount.abs() >= 1000) else panic("there's one")
  expect_agrees_with_table(question, [large, rng.below(question.amounts.size)])

  // It's right even where it wouldn't be chosen.
  Question { amounts, total, item_count } = question
  parted = Split.of(amounts, total, item_count) else panic("there's a gap")
  plan = Plan { split: parted, part_budget: cost.unlimited, steps: none }
  expect count_split(plan, proof_only(amounts), no_forecast)
    == count_whole(Problem.of(amounts, total, item_count), amounts.size, cost.unlimited)
}

fn Question.fits(self, budget: Cost) -> Bool {
  _ = count(@amounts, @total, @item_count, budget) catch _ { return false }
  true
}

test "whether a lopsided count fits doesn't depend on the order of its amounts" (seed: u64) {
  var rng = random.new(seed)
  var question = random_lopsided_question(edit rng)
  budget = Cost { bytes: 1 << (6 + rng.below(12)), steps: 1 << (12 + rng.below(10)) }
  fits = question.fits(budget)
  rng.shuffle(edit question.amounts)
  expect question.fits(budget) == fits
}

test "every small case agrees with listing every set" {
  for code in 0..5 * 5 * 5 * 5 {
    amounts: List<Int> = [code % 5 - 2, code / 5 % 5 - 2, code / 25 % 5 - 1, code / 125 - 1]
    for total in -3..=4 {
      for item_count in [none, some(1), some(2), some(3)] {
        expect_agrees_with_listing(Question { amounts, total, item_count })
      }
    }
  }
}

test "amounts at the ends of the range don't overflow" {
  most = Int.max_value()
  expect_agrees_with_listing(Question {
    amounts: [most, most, -most, Int.min_value(), most - 1, 1, -1, 0],
    total: each(0, most, Int.min_value()),
    item_count: each(none, 3, 5, most),
  })
}

test "no amounts explain only a total of zero" {
  expect_agrees_with_listing(Question {
    amounts: [],
    total: each(0, 1),
    item_count: each(none, 0, 1),
  })
}

test "a total may be larger than any amount can be" {
  largest = each(Int.max_value(), Int.min_value())
  tally = count([largest, largest, largest, 1], 2 * i128(largest), each(none, 2), cost.unlimited)
  expect tally.explanations == nat(3) and tally.uses == [nat(2), nat(2), nat(2), nat(0)]
}

test "no set has fewer items than none" {
  expect_agrees_with_listing(Question {
    amounts: [-5, 0, 5],
    total: each(-5, 0, 5),
    item_count: each(-1, -4),
  })
}

test "200 equal salaries explain half their sum in 200-choose-100 ways" {
  tally = count(List.filled(200, 8_500_00), 850_000_00, each(none, 100), cost.unlimited)
  expect tally.explanations.decimal()
    == "90548514656103281165404177077484163874504589675413336841320"
  expect tally.uses.all(found => found == tally.explanations.shr(1))
}

// This is term 100 of OEIS A063865.
test "the amounts 1 to 100 split evenly in the published number of ways" {
  tally = count(List.filled_by(100, at => at + 1), 2525, none, cost.unlimited)
  expect tally.explanations.decimal() == "1731024005948725016633786324"
}

test "one required amount is found among an astronomical number of explanations" {
  tally = count(List.filled_by(150, at => 2 * at + 2) + [7], 9001, each(none, 60), cost.unlimited)
  expect tally.explanations.bit_length() > 128
  expect tally.uses.find(tally.explanations) == 150
}

test "a count that doesn't fit the budget says what it lacks" {
  amounts = List.filled_by(30, at => 1000 + at * at * at)
  expect count(amounts, 90_000, none, Cost { ..cost.unlimited, bytes: 1000 }) fails :memory
  expect count(amounts, 90_000, none, Cost { ..cost.unlimited, steps: 1000 }) fails :time
}

// The table is quick to fill, but each small amount's count is read from all along it. That takes
// about 5 seconds, unless the large amounts are set apart.
test "reading the counts from the table has to fit in the time allowed" {
  amounts = List.filled_by(399, at => at + 1) + [20_000_000, 20_000_001, 20_000_002]
  budget = Cost { ..cost.unlimited, steps: cost.steps_in(1s) }
  expect count_whole(Problem.of(amounts, 20_000_500, none), amounts.size, budget) fails :time
  expect count(amounts, 20_000_500, none, budget).uses[399..].all(times => not times.is_zero())
}

// Each of these amounts is in a number of explanations that takes 2.5 KB to write down.
test "the counts themselves have to fit in the memory allowed" {
  amounts = List.filled(20_000, 0) + [5]
  expect count(amounts, 5, none, Cost { ..cost.unlimited, bytes: 1 << 20 }) fails :memory
}

// Up to 16,000 amounts, in a few runs that are each zeros, equal, close together or far apart.
fn random_wide_question(edit rng: random.Rng) -> Question {
  var amounts = List<Int>()
  for _ in 0..1 + rng.below(2) {
    lowest = [0, 0, 500, -500][rng.below(4)]
    spread = [1, 1, 3, 1000, 1 << 40][rng.below(5)]
    for _ in 0..[20, 300, 8000][rng.below(3)] { amounts.push(lowest + rng.below(spread)) }
  }

  rng.shuffle(edit amounts)
  size = [2, 10, amounts.size / 2, amounts.size - 2][rng.below(4)]
  item_count = if rng.below(2) == 0 { some(size) } else { none }
  Question { amounts, total: amounts[..size].sum(), item_count }
}

// This goes by what the runtime hands out, and not by the program's estimates. The test fails if
// the count is stopped.
test "a count keeps to the memory allowed, apart from a little for each amount" (seed: u64) {
  set_time_limit(120s)
  var rng = random.new(seed)
  for _ in 0..8 {
    question = random_wide_question(edit rng)
    bytes = 1 << (16 + rng.below(6))
    budget = Cost { bytes, steps: cost.steps_in(100ms) }
    limits = tasks.Limits { memory: 2 * bytes + 300 * question.amounts.size + (1 << 18) }
    _ = tasks.isolated(limits: limits, () => {
      count(question.amounts, question.total, question.item_count, budget).uses.size catch _ { 0 }
    })
  }
}

test "a forecast is the budget that the table needs" {
  amounts = List.filled_by(100, at => 1000 + at * at)
  var steps: i128 = 0
  found = count(amounts, 90_000, none, cost.unlimited, forecast => steps = forecast)
  expect count(amounts, 90_000, none, Cost { ..cost.unlimited, steps }) == found
  expect count(amounts, 90_000, none, Cost { ..cost.unlimited, steps: steps - 1 }) fails :time
}

test "the parts of a split share one forecast, and the time allowed" {
  small = List.filled_by(100, at => 1000 + at * at)
  amounts = small + [1 << 40, 1 - (1 << 40)]
  var forecasts = List<i128>()
  for total in [90_000, 89_999] {
    _ = count(small, total, none, cost.unlimited, steps => forecasts.push(steps))
  }

  found = count(amounts, 90_000, none, cost.unlimited, steps => forecasts.push(steps))
  [first, second, both] = forecasts else panic("each count has one forecast")
  expect first + second <= both < (first + second) * 11 / 10
  expect count(amounts, 90_000, none, Cost { ..cost.unlimited, steps: both * 11 / 10 }) == found
  expect count(amounts, 90_000, none, Cost { ..cost.unlimited, steps: both - 1 }) fails :time
}

test "the check rejects counts that don't add up" {
  one = nat(1)
  expect Tally { explanations: one, uses: [one, nat(0)] }.balances([5, 6], 5, 1)
  expect not Tally { explanations: one, uses: [nat(0), one] }.balances([5, 6], 5, none)
  expect not Tally { explanations: one, uses: [one, one] }.balances([5, 0], 5, 1)
  expect not Tally { explanations: one, uses: [nat(5)] }.balances([1], 5, none)
  expect not Tally { explanations: one, uses: [one] }.balances([5, 6], 5, none)
}
