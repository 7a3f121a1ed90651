// Sets apart a few amounts that are each larger than all the rest together, such as a large payment
// and its reversal. Nearly all the sums of those leave a remainder that the rest can't make up. So
// the rest only have to be counted for a few small totals, where the whole would need a vast table.
import ./problem { Item, Problem }
import ./ways { no_pin, reorder, sets_of, unit_of, ways }

part proofs/split

// Fewer amounts than this are quick to count, whatever their sizes.
pub const min_small = 24

const max_parts = 32     // The small amounts are counted once for each.
const max_listed = 4000  // This keeps the search for parts under a millisecond.

// What a set of the large amounts puts toward an explanation. `size` stays 0 if the number of items
// is unknown.
pub data Part { sum: i128, size: Int }

pub type Split {
  pub readonly total: i128,
  pub readonly item_count: Int?,
  pub readonly small: List<Int>,
  pub readonly large: List<Int>,
  pub readonly positions: List<Size>,  // of the small and then the large, among the amounts
  pub readonly parts: List<Part>,      // each one that the small amounts might complete
}

pub spec fn Split.unit(self) -> Int { unit_of(@item_count) }

pub spec fn Split.size(self) -> Int { @item_count else 0 }

// The explanations that have one of the first `parts` parts. `pin` counts through the small and
// then the large amounts.
pub spec fn Split.explanations(self, parts: Int, pin: Int) -> Int {
  require 0 <= parts <= @parts.size

  joined(
    @parts[..parts],
    @small,
    @large,
    @unit(),
    origin(),
    Point { sum: @total, size: @size() },
    pin,
  )
}

// It has as many explanations as the total, and as many with each amount.
pub spec fn Split.is_of(self, amounts: [Int], total: Int, item_count: Int?) -> Bool {
  @total == total
    and @item_count == item_count
    and @small.size + @large.size == @positions.size == amounts.size
    and (every position: Size { @positions.has(position) == (position < amounts.size) })
    and (every part in @parts { @unit() == 1 or part.size == 0 })
    and @explanations(@parts.size, no_pin) == sets_of(amounts, @unit(), total, @size(), no_pin)
    and every at, position in @positions {
      @explanations(@parts.size, at) == sets_of(amounts, @unit(), total, @size(), position)
    }
}

// Sets apart as many amounts as it can, or returns none. The order of the amounts doesn't matter.
pub fn Split.of(amounts: [Int], total: i128, item_count: Int?) -> Split? {
  claim if result is some(split) { split.is_of(amounts, total, item_count) }

  var positions = List.filled_by(amounts.size, position => Size(position))
  spec unsorted = positions
  positions.sort_by(position => (i128(amounts[position]).abs(), amounts[position]))
  sorted = positions.map(position => amounts[position])
  unit = if item_count is none { 0 } else { 1 }
  (cut, parts) = try lowest_cut(sorted, unit, Part { sum: total, size: item_count else 0 })
  small = copy sorted[..cut]
  large = copy sorted[cut..]
  split = Split { total, item_count, small, large, positions, parts }
  proof split.counts_every_set(amounts, unsorted)
  split
}

// Asks for the sets of the large amounts that make a part.
pub fn Split.large_problem(self, part: Part) -> Problem? {
  Problem.of(@large, part.sum, if @item_count is none { none } else { part.size })
}

// Asks for the sets of the small amounts that complete it.
pub fn Split.small_problem(self, part: Part) -> Problem? {
  Problem.of(
    @small,
    @total - part.sum,
    if @item_count is some(size) { size - part.size } else { none },
  )
}

// Returns how many of the amounts are small, and the parts that the others make.
fn lowest_cut(sorted: [Int], unit: Int, goal: Part) -> (Size, List<Part>)? {
  proved require unit == 0 or unit == 1
  claim if result is some((cut, parts)) { are_parts_at(parts, sorted, cut, unit, goal.point()) }

  ranges = ranges_of(sorted)
  is_gap = List.filled_by(sorted.size, cut => {
    cut >= min_small and i128(sorted[cut]).abs() > ranges[cut].high - ranges[cut].low
  })

  lowest_gap = try is_gap.find(true)
  var parts = Set.of([Part { sum: 0, size: 0 }]), listed = 0
  var found: (Size, List<Part>)? = none
  for cut in reverse lowest_gap..sorted.size {
    invariant are_parts_at(parts.keys(), sorted, cut, unit, goal.point())
    invariant if found is some((at, kept)) { are_parts_at(kept, sorted, at, unit, goal.point()) }

    spec before = parts.keys()
    parts = add_amount(parts, Part { sum: sorted[cut], size: unit }, goal, ranges[cut])
    proof lower_cut(before, parts.keys(), sorted, cut, unit, goal.point(), ranges[cut])
    listed += parts.size + 1
    if listed > max_listed { break }
    if is_gap[cut] and parts.size <= max_parts { found = (Size(cut), parts.keys()) }
  }

  found
}

// The least and the most that a set of some amounts can add up to.
data Range { low: i128, high: i128 }

// The range of the first `count` amounts, for each count from 0 to all of them.
fn ranges_of(amounts: [Int]) -> List<Range> {
  claim result.size == amounts.size + 1
  claim every count, range in result { range.is_of(amounts[..count]) }

  var ranges: List<Range> = [Range { low: 0, high: 0 }]
  for at, amount in amounts {
    ranges.push(Range {
      low: ranges[at].low + min(amount, 0),
      high: ranges[at].high + max(amount, 0),
    })
  }

  ranges
}

// The parts with and without one more amount, if they leave a remainder that's in `range`.
fn add_amount(parts: Set<Part>, amount: Part, goal: Part, range: Range) -> Set<Part> {
  claim every part in parts {
    keeps(result.keys(), part.point(), goal.point(), range)
      and keeps(result.keys(), part.point().plus(amount.point()), goal.point(), range)
  }

  claim if amount.size == 0 and (every part in parts { part.size == 0 }) {
    every part in result { part.size == 0 }
  }

  var next = Set<Part>()
  for part in parts {
    larger = Part { sum: part.sum + amount.sum, size: part.size + amount.size }
    if part.leaves_room(goal, range) { next.add(part) }
    if larger.leaves_room(goal, range) { next.add(larger) }
  }

  next
}

fn Part.leaves_room(self, goal: Part, range: Range) -> Bool {
  @size <= goal.size and range.low <= goal.sum - @sum <= range.high
}
