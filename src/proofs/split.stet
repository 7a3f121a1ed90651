// Why counting the large and the small amounts apart, part by part, counts each set once.
part of split

spec fn sets(amounts: [Int], unit: Int, point: Point, pin: Int) -> Int {
  sets_of(amounts, unit, point.sum, point.size, pin)
}

spec fn Split.small_sets(self, part: Measure, pin: Int) -> Int {
  sets_of(@small, @unit(), @total - part.sum, @size() - part.size, pin)
}

spec fn Split.large_sets(self, part: Measure, pin: Int) -> Int {
  sets_of(@large, @unit(), part.sum, part.size, pin)
}

// The sets of `small` and `large` together that reach the goal from `start`, by way of these parts.
spec fn joined(
  parts: [Measure],
  small: [Int],
  large: [Int],
  unit: Int,
  start: Point,
  goal: Point,
  pin: Int,
) -> Int {
  part = parts.last() else return 0
  joined(parts[..parts.size - 1], small, large, unit, start, goal, pin)
    + sets(small, unit, goal.minus(part.point()), pin) * sets(
      large,
      unit,
      part.point().minus(start),
      pin - small.size,
    )
}

spec fn lists(parts: [Measure], point: Point) -> Bool {
  any part in parts { part.point() == point }
}

spec fn are_distinct(parts: [Measure]) -> Bool {
  every j in 0..parts.size {
    every i in 0..j { parts[i] != parts[j] }
  }
}

// Wherever a set of the large amounts can be completed by the small ones, there's a part.
spec fn covers(
  parts: [Measure],
  small: [Int],
  large: [Int],
  unit: Int,
  start: Point,
  goal: Point,
) -> Bool {
  every point: Point {
    if sets(large, unit, point.minus(start), no_pin) > 0
        and sets(small, unit, goal.minus(point), no_pin) > 0 {
      lists(parts, point)
    }
  }
}

spec fn are_parts_at(parts: [Measure], sorted: [Int], cut: Int, unit: Int, goal: Point) -> Bool {
  0 <= cut <= sorted.size
    and are_distinct(parts)
    and (every part in parts { unit == 1 or part.size == 0 })
    and covers(parts, sorted[..cut], sorted[cut..], unit, origin(), goal)
}

spec fn is_span_of(span: Span, amounts: [Int]) -> Bool {
  span.low == amounts.sum(amount => min(amount, 0))
    and span.high == amounts.sum(amount => max(amount, 0))
}

spec fn keeps(parts: [Measure], point: Point, goal: Point, span: Span) -> Bool {
  if point.size <= goal.size and span.has(goal.sum - point.sum) { lists(parts, point) }
}

proof fn in_range(amounts: [Int], unit: Int, sum: Int, size: Int) {
  require unit >= 0
  decreases amounts.size
  claim if sets_of(amounts, unit, sum, size, no_pin) > 0 {
    size >= 0
      and amounts.sum(amount => min(amount, 0)) <= sum <= amounts.sum(amount => max(amount, 0))
  }

  if amounts.last() is some(amount) {
    in_range(amounts[..amounts.size - 1], unit, sum, size)
    in_range(amounts[..amounts.size - 1], unit, sum - amount, size - unit)
  }
}

// The first amount can be decided first.
proof fn take_first(amounts: [Int], unit: Int, sum: Int, size: Int) {
  require not amounts.is_empty()
  decreases amounts.size
  claim sets_of(amounts, unit, sum, size, no_pin)
    == sets_of(amounts[1..], unit, sum, size, no_pin)
      + sets_of(amounts[1..], unit, sum - amounts[0], size - unit, no_pin)

  last = amounts.size - 1
  if last > 0 {
    take_first(amounts[..last], unit, sum, size)
    take_first(amounts[..last], unit, sum - amounts[last], size - unit)
  }
}

proof fn lower_cut(
  before: [Measure],
  after: [Measure],
  sorted: [Int],
  cut: Int,
  unit: Int,
  goal: Point,
  span: Span,
) {
  require 0 <= cut < sorted.size, unit >= 0, is_span_of(span, sorted[..cut])
  require covers(before, sorted[..cut + 1], sorted[cut + 1..], unit, origin(), goal)

  spec step = Point { sum: sorted[cut], size: unit }

  require every part in before {
    keeps(after, part.point(), goal, span) and keeps(after, part.point().plus(step), goal, span)
  }

  claim covers(after, sorted[..cut], sorted[cut..], unit, origin(), goal)

  prove every point: Point {
    if sets(sorted[cut..], unit, point.minus(origin()), no_pin) > 0
        and sets(sorted[..cut], unit, goal.minus(point), no_pin) > 0 {
      lists(after, point)
    }
  } by {
    take_first(sorted[cut..], unit, point.sum, point.size)
    in_range(sorted[..cut], unit, goal.sum - point.sum, goal.size - point.size)
    earlier = point.minus(step)
    prove lists(before, point) or lists(before, earlier)
  }
}

// A pin can only leave sets out, and one that isn't a position leaves none out.
proof fn pinned(amounts: [Int], unit: Int, sum: Int, size: Int, pin: Int) {
  decreases amounts.size
  claim sets_of(amounts, unit, sum, size, pin) <= sets_of(amounts, unit, sum, size, no_pin)
  claim if pin < 0 or pin >= amounts.size {
    sets_of(amounts, unit, sum, size, pin) == sets_of(amounts, unit, sum, size, no_pin)
  }

  if amounts.last() is some(amount) {
    pinned(amounts[..amounts.size - 1], unit, sum, size, pin)
    pinned(amounts[..amounts.size - 1], unit, sum - amount, size - unit, pin)
  }
}

proof fn Split.next_part(self, at: Int, pin: Int) {
  require 0 <= at < @parts.size

  spec part = @parts[at]
  claim @explanations(at + 1, pin)
    == @explanations(at, pin)
      + if pin < 0 {
        @small_sets(part, no_pin) * @large_sets(part, no_pin)
      } else if pin < @small.size {
        @small_sets(part, pin) * @large_sets(part, no_pin)
      } else {
        @small_sets(part, no_pin) * @large_sets(part, pin - @small.size)
      }

  pinned(@small, @unit(), @total - part.sum, @size() - part.size, pin)
  pinned(@large, @unit(), part.sum, part.size, pin - @small.size)
}

proof fn joined_to_nothing(
  parts: [Measure],
  small: [Int],
  unit: Int,
  start: Point,
  goal: Point,
  pin: Int,
) {
  require are_distinct(parts)
  decreases parts.size
  claim joined(parts, small, [], unit, start, goal, pin)
    == if lists(parts, start) { sets(small, unit, goal.minus(start), pin) } else { 0 }

  if not parts.is_empty() {
    joined_to_nothing(parts[..parts.size - 1], small, unit, start, goal, pin)
  }
}

proof fn joined_to_last(
  parts: [Measure],
  small: [Int],
  large: [Int],
  unit: Int,
  start: Point,
  goal: Point,
  pin: Int,
) {
  require not large.is_empty()

  spec rest = large[..large.size - 1]
  spec next = start.plus(Point { sum: large[rest.size], size: unit })

  decreases parts.size

  claim joined(parts, small, large, unit, start, goal, pin)
    == joined(parts, small, rest, unit, next, goal, pin)
      + if pin == small.size + rest.size {
        0
      } else {
        joined(parts, small, rest, unit, start, goal, pin)
      }

  if not parts.is_empty() {
    joined_to_last(parts[..parts.size - 1], small, large, unit, start, goal, pin)
  }
}

// Every set passes through one part, so adding over the parts counts it once.
proof fn join(
  parts: [Measure],
  small: [Int],
  large: [Int],
  unit: Int,
  start: Point,
  goal: Point,
  pin: Int,
) {
  require are_distinct(parts), covers(parts, small, large, unit, start, goal)
  decreases large.size
  claim joined(parts, small, large, unit, start, goal, pin)
    == sets(small + large, unit, goal.minus(start), pin)

  if large.last() is some(amount) {
    rest = large[..large.size - 1]
    join(parts, small, rest, unit, start, goal, pin)
    join(parts, small, rest, unit, start.plus(Point { sum: amount, size: unit }), goal, pin)
    joined_to_last(parts, small, large, unit, start, goal, pin)
  } else {
    joined_to_nothing(parts, small, unit, start, goal, pin)
    pinned(small, unit, goal.sum - start.sum, goal.size - start.size, pin)
  }
}

spec fn item_at(amounts: [Int], position: Size) -> Item {
  Item { position, weight: amounts.get(position) else 0, is_flipped: false }
}

// `at` is where the pinned item is, if there is one.
proof fn ways_by_index(
  items: [Item],
  amounts: [Int],
  unit: Int,
  sum: Int,
  size: Int,
  pin: Int,
  at: Int,
) {
  require items.size == amounts.size
  require every i, item in items {
    item.weight == amounts[i] and not item.is_flipped and (item.position == pin) == (i == at)
  }

  decreases items.size
  claim ways(items, unit, sum, size, pin) == sets_of(amounts, unit, sum, size, at)

  if items.last() is some(item) {
    last = items.size - 1
    ways_by_index(items[..last], amounts[..last], unit, sum, size, pin, at)
    ways_by_index(items[..last], amounts[..last], unit, sum - item.weight, size - unit, pin, at)
  }
}

// `unsorted` has each position in turn.
spec fn Split.rearranges(self, amounts: [Int], unsorted: [Size]) -> Bool {
  sorted = @small + @large
  unsorted.size == amounts.size == sorted.size == @positions.size
    and (every at, position in unsorted { position == at })
    and is_permutation(@positions, unsorted)
    and (every at, position in @positions { amounts.get(position) == sorted[at] })
    and (every amount in amounts { i128.min_value() <= amount <= i128.max_value() })
}

proof fn Split.sorting_keeps_sets(self, amounts: [Int], unsorted: [Size], at: Int) {
  require @rearranges(amounts, unsorted)

  spec pin = if @positions.get(at) is some(position) { position } else { no_pin }
  claim sets_of(@small + @large, @unit(), @total, @size(), at)
    == sets_of(amounts, @unit(), @total, @size(), pin)

  sorted_items = @positions.map(position => item_at(amounts, position))
  items = unsorted.map(position => item_at(amounts, position))
  reorder(sorted_items, items, @unit(), @total, @size(), pin)
  ways_by_index(items, amounts, @unit(), @total, @size(), pin, pin)
  ways_by_index(sorted_items, @small + @large, @unit(), @total, @size(), pin, at)
}

proof fn Split.counts_every_set(self, amounts: [Int], unsorted: [Size]) {
  spec goal = Point { sum: @total, size: @size() }

  require @rearranges(amounts, unsorted), are_distinct(@parts)
  require every part in @parts { @unit() == 1 or part.size == 0 }
  require covers(@parts, @small, @large, @unit(), origin(), goal)

  claim @is_of(amounts, @total, @item_count)

  join(@parts, @small, @large, @unit(), origin(), goal, no_pin)
  @sorting_keeps_sets(amounts, unsorted, no_pin)
  prove every at, position in @positions {
    @explanations(@parts.size, at) == sets_of(amounts, @unit(), @total, @size(), position)
  } by {
    join(@parts, @small, @large, @unit(), origin(), goal, at)
    @sorting_keeps_sets(amounts, unsorted, at)
  }
}

// The tally counts the explanations that have one of the split's first parts.
spec fn has_parts(tally: Tally, split: Split, parts: Int) -> Bool {
  0 <= parts <= split.parts.size
    and tally.explanations.value() == split.explanations(parts, no_pin)
    and tally.uses.size == split.small.size + split.large.size
    and every at, times in tally.uses { times.value() == split.explanations(parts, at) }
}

spec fn pairs_with(small: Tally, large: Tally, at: Int) -> Int {
  if small.uses.get(at) is some(times) { return times.value() * large.explanations.value() }
  times = large.uses.get(at - small.uses.size) else return 0
  small.explanations.value() * times.value()
}

spec fn has_added_pairs(tally: Tally, before: Tally, small: Tally, large: Tally) -> Bool {
  tally.explanations.value()
      == before.explanations.value() + small.explanations.value() * large.explanations.value()
    and tally.uses.size == before.uses.size
    and every at, times in tally.uses {
      times.value() == before.uses[at].value() + pairs_with(small, large, at)
    }
}

proof fn added_part(
  split: Split,
  at: Int,
  before: Tally,
  small: Tally,
  large: Tally,
  after: Tally,
) {
  require has_parts(before, split, at), at < split.parts.size

  spec part = split.parts[at]

  require small.explanations.value() == split.small_sets(part, no_pin)
  require large.explanations.value() == split.large_sets(part, no_pin)
  require small.uses.size == split.small.size, large.uses.size == split.large.size
  require every i, times in small.uses { times.value() == split.small_sets(part, i) }
  require every i, times in large.uses { times.value() == split.large_sets(part, i) }
  require has_added_pairs(after, before, small, large)

  claim has_parts(after, split, at + 1)

  split.next_part(at, no_pin)
  prove every i, times in after.uses { times.value() == split.explanations(at + 1, i) } by {
    split.next_part(at, i)
  }
}
