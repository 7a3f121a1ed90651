// Sets apart a few amounts that are each larger than all the rest together, such as a large payment
// and its reversal. Nearly all the sums of those leave a remainder that the rest can't make up. So
// the rest only have to be counted for a few small totals, where the whole would need a vast table.
import big { Nat }
import ./cost { Cost }
import ./exact
import ./problem { Item, Problem }
import ./sums { Measure, Point, Span, origin }
import ./tally { Tally }
import ./ways { no_pin, reorder, sets_of, unit_of, ways }

part proofs/split

// Fewer amounts than this are quick to count, whatever their sizes.
const min_small = 24

const max_parts = 32     // The small amounts are counted once for each.
const max_listed = 4000  // This keeps the search for parts under a millisecond.

const steps_per_amount = 400  // to restate it for one part, and add up its counts

// A part is what a set of the large amounts puts toward an explanation.
pub type Split {
  pub readonly total: i128,
  pub readonly item_count: Int?,
  small: List<Int>,
  large: List<Int>,
  positions: List<Size>,  // of the small and then the large, among the amounts
  parts: List<Measure>,   // each one that the small amounts might complete
}

spec fn Split.unit(self) -> Int { unit_of(@item_count) }

spec fn Split.size(self) -> Int { @item_count else 0 }

// The explanations that have one of the first `parts` parts. `pin` counts through the small and
// then the large amounts.
spec fn Split.explanations(self, parts: Int, pin: Int) -> Int {
  require 0 <= parts <= @parts.size

  joined(
    @parts[..parts],
    @small,
    @large,
    @unit(),
    origin(),
    Point { sum: @total, size: @size() },
    pin,
  )
}

// It has as many explanations as the total, and as many with each amount.
pub spec fn Split.is_of(self, amounts: [Int], total: Int, item_count: Int?) -> Bool {
  @total == total
    and @item_count == item_count
    and @small.size + @large.size == @positions.size == amounts.size
    and (every position: Size { @positions.has(position) == (position < amounts.size) })
    and (every part in @parts { @unit() == 1 or part.size == 0 })
    and @explanations(@parts.size, no_pin) == sets_of(amounts, @unit(), total, @size(), no_pin)
    and every at, position in @positions {
      @explanations(@parts.size, at) == sets_of(amounts, @unit(), total, @size(), position)
    }
}

// The parts share the time allowed equally. `steps` is what they all take, if a table fits for
// each.
pub type Plan { pub readonly split: Split, part_budget: Cost, steps: i128? }

// Returns none if no amounts can be set apart, or if one table for the whole would be quicker.
pub fn plan(whole: Problem?, amounts: [Int], total: i128, item_count: Int?, budget: Cost) -> Plan? {
  proved require if whole is some(problem) { problem.is_ready() }
  claim if result is some(chosen) { chosen.split.is_of(amounts, total, item_count) }

  problem = try whole
  if problem.items.size < min_small { return none }
  chosen = Plan.of(try Split.of(amounts, total, item_count), budget) catch _ { return none }
  whole_steps = exact.table_steps(problem, budget) catch _ { return chosen }
  if chosen.steps is some(steps) and steps < whole_steps { chosen } else { none }
}

// Fails with a cost.Shortage if there's no room to add up the parts' counts.
fn Plan.of(take split: Split, budget: Cost) -> Plan {
  claim if succeeds { result.split == old split }

  parts = max(split.parts.size, 1)
  amounts: i128 = split.positions.size
  words = amounts * (split.large.size / 64)
  adding_up = Cost {
    bytes: words * cost.bytes_per_word,
    steps: parts * (amounts * steps_per_amount + words * cost.steps_per_word),
  }

  part_budget = budget.after(adding_up).shared_by(parts)
  var steps = adding_up.steps
  for part in split.parts {
    problem = split.small_problem(part) else continue
    steps += exact.table_steps(problem, part_budget) catch _ {
      return Plan { split, part_budget, steps: none }
    }
  }

  Plan { split, part_budget, steps }
}

// An explanation is a set of the large amounts that makes some part, and a set of the small ones
// that makes the remainder.
pub fn Plan.count(self, amounts: ProofOnly<List<Int>>, forecast: fn(i128)) -> Tally {
  proved require @split.is_of(amounts, @split.total, @split.item_count)
  claim if succeeds { result.is_exact(amounts, @split.total, @split.item_count) }

  split = @split
  var so_far = Tally.zero(split.positions.size), has_forecast = false
  for at, part in split.parts {
    invariant has_parts(so_far, split, at)

    large = Tally.of(split.large_problem(part), split.large.size, @part_budget)
    small = Tally.of(split.small_problem(part), split.small.size, @part_budget, _part_steps => {
      // The analyst waits for all the parts, so there's one forecast for them all. It's held back
      // until a part turns to its table, since meeting in the middle may finish far sooner.
      if not has_forecast and @steps is some(steps) { forecast(steps) }
      has_forecast = true
    })

    spec before = so_far
    add_pairs(edit so_far, small, large)
    proof added_part(split, at, before, small, large, so_far)
  }

  // `so_far` has the small amounts and then the large, so put them back in the order given.
  var uses = List.filled(split.positions.size, Nat.zero())
  for at, position in split.positions {
    invariant uses.size == amounts.size
    invariant every done in split.positions[..at] {
      uses[done].value() == sets_of(amounts, split.unit(), split.total, split.size(), done)
    }

    uses[position] = so_far.uses[at]
  }

  Tally { explanations: so_far.explanations, uses }
}

// Adds the explanations that join one of `small`'s to one of `large`'s, whose amounts come after.
fn add_pairs(edit sum: Tally, small: Tally, large: Tally) {
  proved require sum.uses.size == small.uses.size + large.uses.size
  claim has_added_pairs(sum, old sum, small, large)

  sum.explanations = sum.explanations.add(small.explanations.mul(large.explanations))
  for at, edit times in sum.uses {
    invariant every i in 0..at {
      sum.uses[i].value() == (old sum.uses)[i].value() + pairs_with(small, large, i)
    }

    times = times.add(
      if at < small.uses.size {
        small.uses[at].mul(large.explanations)
      } else {
        small.explanations.mul(large.uses[at - small.uses.size])
      }
    )
  }
}

// Sets apart as many amounts as it can, or returns none. The order of the amounts doesn't matter.
fn Split.of(amounts: [Int], total: i128, item_count: Int?) -> Split? {
  claim if result is some(split) { split.is_of(amounts, total, item_count) }

  var positions = List.filled_by(amounts.size, position => Size(position))
  spec unsorted = positions
  positions.sort_by(position => (i128(amounts[position]).abs(), amounts[position]))
  sorted = positions.map(position => amounts[position])
  unit = if item_count is none { 0 } else { 1 }
  (cut, parts) = try lowest_cut(sorted, unit, Measure { sum: total, size: item_count else 0 })
  small = copy sorted[..cut]
  large = copy sorted[cut..]
  split = Split { total, item_count, small, large, positions, parts }
  proof split.counts_every_set(amounts, unsorted)
  split
}

// Asks for the sets of the large amounts that make a part.
fn Split.large_problem(self, part: Measure) -> Problem? {
  Problem.of(@large, part.sum, if @item_count is none { none } else { part.size })
}

// Asks for the sets of the small amounts that complete it.
fn Split.small_problem(self, part: Measure) -> Problem? {
  Problem.of(
    @small,
    @total - part.sum,
    if @item_count is some(size) { size - part.size } else { none },
  )
}

// Returns how many of the amounts are small, and the parts that the others make.
fn lowest_cut(sorted: [Int], unit: Int, goal: Measure) -> (Size, List<Measure>)? {
  proved require unit == 0 or unit == 1
  claim if result is some((cut, parts)) { are_parts_at(parts, sorted, cut, unit, goal.point()) }

  spans = spans_of(sorted)
  is_gap = List.filled_by(sorted.size, cut => {
    cut >= min_small and i128(sorted[cut]).abs() > spans[cut].high - spans[cut].low
  })

  lowest_gap = try is_gap.find(true)
  var parts = Set.of([Measure { sum: 0, size: 0 }]), listed = 0
  var found: (Size, List<Measure>)? = none
  for cut in reverse lowest_gap..sorted.size {
    invariant are_parts_at(parts.keys(), sorted, cut, unit, goal.point())
    invariant if found is some((at, kept)) { are_parts_at(kept, sorted, at, unit, goal.point()) }

    spec before = parts.keys()
    parts = add_amount(parts, Measure { sum: sorted[cut], size: unit }, goal, spans[cut])
    proof lower_cut(before, parts.keys(), sorted, cut, unit, goal.point(), spans[cut])
    listed += parts.size + 1
    if listed > max_listed { break }
    if is_gap[cut] and parts.size <= max_parts { found = (Size(cut), parts.keys()) }
  }

  found
}

// The sums that the first `count` amounts could make, for each count from 0 to all of them.
fn spans_of(amounts: [Int]) -> List<Span> {
  claim result.size == amounts.size + 1
  claim every count, span in result { is_span_of(span, amounts[..count]) }

  var spans: List<Span> = [Span { low: 0, high: 0 }]
  for at, amount in amounts {
    spans.push(Span { low: spans[at].low + min(amount, 0), high: spans[at].high + max(amount, 0) })
  }

  spans
}

// The parts with and without one more amount, if they leave a remainder that's in `span`.
fn add_amount(parts: Set<Measure>, amount: Measure, goal: Measure, span: Span) -> Set<Measure> {
  claim every part in parts {
    keeps(result.keys(), part.point(), goal.point(), span)
      and keeps(result.keys(), part.point().plus(amount.point()), goal.point(), span)
  }

  claim if amount.size == 0 and (every part in parts { part.size == 0 }) {
    every part in result { part.size == 0 }
  }

  var next = Set<Measure>()
  for part in parts {
    larger = part.plus(amount)
    if leaves_room(part, goal, span) { next.add(part) }
    if leaves_room(larger, goal, span) { next.add(larger) }
  }

  next
}

fn leaves_room(part: Measure, goal: Measure, span: Span) -> Bool {
  part.size <= goal.size and span.low <= goal.sum - part.sum <= span.high
}
