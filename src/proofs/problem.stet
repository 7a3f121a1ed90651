// Why each rewrite of a problem keeps its explanations.
part of problem

spec fn Problem.counts_the_same_as(self, other: Problem) -> Bool {
  every pin: Int {
    @explanations(pin) == other.explanations(pin) and @items_at(pin) == other.items_at(pin)
  }
}

// The same, for a rewrite that only changes `items`, `target` and `picks`.
spec fn Problem.is_rewrite_of(self, other: Problem) -> Bool {
  @never_picked == other.never_picked
    and @optional == other.optional
    and @unit() == other.unit()
    and @items.size == other.items.size
    and every pin: Int {
      @sets(pin) == other.sets(pin) and holders(@items, pin) == holders(other.items, pin)
    }
}

spec fn Problem.has_no_sets(self) -> Bool {
  every pin: Int { @sets(pin) == 0 }
}

proof fn same_holders(a: [Item], b: [Item], position: Int) {
  require a.size == b.size, every at in 0..a.size { b[at].position == a[at].position }
  claim holders(a, position) == holders(b, position)
}

proof fn items_of_amounts(items: [Item], amounts: [Int], unit: Int, sum: Int, size: Int, pin: Int) {
  require items.size == amounts.size
  require every at, item in items {
    item.position == at and item.weight == amounts[at] and not item.is_flipped
  }

  decreases items.size
  claim ways(items, unit, sum, size, pin) == sets_of(amounts, unit, sum, size, pin)
  claim holders(items, pin) == if 0 <= pin < amounts.size { 1 } else { 0 }

  if items.last() is some(item) {
    last = items.size - 1
    items_of_amounts(items[..last], amounts[..last], unit, sum, size, pin)
    items_of_amounts(items[..last], amounts[..last], unit, sum - item.weight, size - unit, pin)
  }
}

spec fn is_made_positive(before: Item, after: Item) -> Bool {
  after.position == before.position
    and after.weight == max(before.weight, -before.weight)
    and after.is_flipped == (before.weight < 0)
    and not before.is_flipped
}

spec fn reversals(items: [Item]) -> Int { items.sum(item => min(item.weight, 0)) }

proof fn flip_reversals(a: [Item], b: [Item], sum: Int, pin: Int) {
  require a.size == b.size, every at in 0..a.size { is_made_positive(a[at], b[at]) }
  decreases a.size
  claim ways(b, 0, sum - reversals(a), 0, pin) == ways(a, 0, sum, 0, pin)

  if a.last() is some(item) {
    last = a.size - 1
    flip_reversals(a[..last], b[..last], sum, pin)
    flip_reversals(a[..last], b[..last], sum - item.weight, pin)
  }
}

proof fn zeros_double(items: [Item], sum: Int, pin: Int) {
  decreases items.size
  claim ways(items, 0, sum, 0, pin) == doubled(
    ways(items.filter(item => item.weight != 0), 0, sum, 0, pin),
    items.filter(item => item.weight == 0).count(item => item.position != pin),
  )

  claim holders(items, pin)
    == holders(items.filter(item => item.weight != 0), pin)
      + holders(items.filter(item => item.weight == 0), pin)

  if items.last() is some(last) {
    rest = items[..items.size - 1]
    kept = rest.filter(item => item.weight != 0)
    zeros = rest.filter(item => item.weight == 0)
    zeros_double(rest, sum, pin)
    zeros_double(rest, sum - last.weight, pin)
    if last.weight == 0 {
      prove items.filter(item => item.weight != 0) == kept
      prove items.filter(item => item.weight == 0) == zeros + [last]
    } else {
      prove items.filter(item => item.weight != 0) == kept + [last]
      prove items.filter(item => item.weight == 0) == zeros
      push(kept, last, 0, sum, 0, pin)
      doubled_sum(
        ways(kept, 0, sum - last.weight, 0, pin),
        ways(kept, 0, sum, 0, pin),
        zeros.count(item => item.position != pin),
      )
    }
  }
}

proof fn doubled_sum(a: Int, b: Int, times: Int) {
  claim doubled(a + b, times) == doubled(a, times) + doubled(b, times)
}

proof fn flip_all(a: [Item], b: [Item], unit: Int, sum: Int, size: Int, pin: Int) {
  require a.size == b.size, unit == 0 or unit == 1
  require every at, item in a { b[at] == Item { ..item, is_flipped: not item.is_flipped } }
  decreases a.size
  claim ways(b, unit, weight_of(a) - sum, unit * a.size - size, pin)
    == ways(a, unit, sum, size, pin)
  claim weight_of(b) == weight_of(a)

  if a.last() is some(item) {
    last = a.size - 1
    flip_all(a[..last], b[..last], unit, sum, size, pin)
    flip_all(a[..last], b[..last], unit, sum - item.weight, size - unit, pin)
  }
}

spec fn is_reweighed(before: Item, after: Item, weight: Int) -> Bool {
  after.position == before.position
    and after.is_flipped == before.is_flipped
    and after.weight == weight
}

proof fn shift(a: [Item], b: [Item], change: Int, sum: Int, size: Int, pin: Int) {
  require a.size == b.size, every at, item in a { is_reweighed(item, b[at], item.weight - change) }
  decreases a.size
  claim ways(b, 1, sum - change * size, size, pin) == ways(a, 1, sum, size, pin)

  if a.last() is some(item) {
    last = a.size - 1
    shift(a[..last], b[..last], change, sum, size, pin)
    shift(a[..last], b[..last], change, sum - item.weight, size - 1, pin)
  }
}

proof fn scale(a: [Item], b: [Item], factor: Int, unit: Int, sum: Int, size: Int, pin: Int) {
  require factor != 0, a.size == b.size
  require every at, item in a { is_reweighed(item, b[at], item.weight * factor) }
  decreases a.size
  claim ways(b, unit, sum * factor, size, pin) == ways(a, unit, sum, size, pin)

  if a.last() is some(item) {
    last = a.size - 1
    scale(a[..last], b[..last], factor, unit, sum, size, pin)
    scale(a[..last], b[..last], factor, unit, sum - item.weight, size - unit, pin)
  }
}

// 0 only divides itself.
spec fn divides(factor: Int, number: Int) -> Bool {
  if factor == 0 { number == 0 } else { number % factor == 0 }
}

proof fn off_the_factor(items: [Item], factor: Int, unit: Int, sum: Int, size: Int, pin: Int) {
  require factor >= 0, every item in items { divides(factor, item.weight) }
  require not divides(factor, sum)
  decreases items.size
  claim ways(items, unit, sum, size, pin) == 0

  if items.last() is some(item) {
    off_the_factor(items[..items.size - 1], factor, unit, sum, size, pin)
    off_the_factor(items[..items.size - 1], factor, unit, sum - item.weight, size - unit, pin)
  }
}

// No set of the items before this one can top it up to the target.
spec fn Problem.is_too_heavy(self, at: Int) -> Bool {
  0 <= at < @items.size and @items[at].weight > @max_weight()
}

spec fn Problem.max_weight(self) -> Int {
  picks = @picks else return @target
  if 0 < picks <= @items.size { @target - weight_of(@items[..picks - 1]) } else { -1 }
}

proof fn Problem.leaves_no_room(self, at: Int, pin: Int) {
  require @is_in_order(), @is_too_heavy(at)
  claim ways(@items[..at], @unit(), @target - @items[at].weight, @size() - @unit(), pin) == 0

  sum = @target - @items[at].weight
  size_in_range(@items[..at], @unit(), sum, @size() - @unit(), pin)
  sum_in_range(@items[..at], @unit(), sum, @size() - @unit(), pin)
  if @picks is some(picks) and 0 < picks <= at + 1 {
    at_least_lightest(@items[..at], sum, picks - 1, pin)
  }
}

proof fn Problem.drop_from(self, start: Int, end: Int, pin: Int) {
  require @is_in_order(), 0 <= start <= end <= @items.size
  require every at in start..end { @is_too_heavy(at) }
  decreases end
  claim ways(@items[..end], @unit(), @target, @size(), pin)
    == if rules_out(@items[start..end], pin) {
      0
    } else {
      ways(@items[..start], @unit(), @target, @size(), pin)
    }

  if start < end {
    @drop_from(start, end - 1, pin)
    @leaves_no_room(end - 1, pin)
  }
}

// With no pick left the sum has to be 0, and with one it has to be an item's weight.
proof fn last_pick(items: [Item], sum: Int, size: Int, pin: Int) {
  require size < 0
    or size == 0 and sum != 0
    or size == 1 and every item in items { item.weight != sum }
  decreases items.size
  claim ways(items, 1, sum, size, pin) == 0

  if items.last() is some(item) {
    last_pick(items[..items.size - 1], sum, size, pin)
    last_pick(items[..items.size - 1], sum - item.weight, size - 1, pin)
  }
}

spec fn is_among(weights: Set<i128>, weight: Int) -> Bool {
  i128.min_value() <= weight <= i128.max_value() and weights.has(i128(weight))
}

// `sum` and `size` are what's left of a pair that reaches the target.
proof fn unpaired_are_unused(
  items: [Item],
  weights: Set<i128>,
  target: Int,
  sum: Int,
  size: Int,
  pin: Int,
) {
  spec paired = items.filter(item => is_among(weights, target - item.weight))
  spec unpaired = items.filter(item => not is_among(weights, target - item.weight))

  require every item in items { is_among(weights, item.weight) }
  require size <= 0 or size == 1 and is_among(weights, target - sum) or size == 2 and sum == target
  decreases items.size

  claim ways(items, 1, sum, size, pin)
    == if rules_out(unpaired, pin) { 0 } else { ways(paired, 1, sum, size, pin) }
  claim holders(items, pin) == holders(paired, pin) + holders(unpaired, pin)

  if items.last() is some(item) {
    rest = items[..items.size - 1]
    unpaired_are_unused(rest, weights, target, sum, size, pin)
    if is_among(weights, target - item.weight) {
      unpaired_are_unused(rest, weights, target, sum - item.weight, size - 1, pin)
    } else {
      last_pick(rest, sum - item.weight, size - 1, pin)
    }
  }
}

// Pascal's triangle.
spec fn choose(items: Int, size: Int) -> Int {
  decreases items
  claim result >= 0
  claim if size <= 0 {
    result == if size == 0 { 1 } else { 0 }
  }

  if items <= 0 {
    return if size == 0 { 1 } else { 0 }
  }

  choose(items - 1, size) + choose(items - 1, size - 1)
}

spec fn choose_up_to(items: Int, size: Int) -> Int {
  decreases items
  claim result >= 0
  claim if size <= 0 {
    result == if size == 0 { 1 } else { 0 }
  }

  if items <= 0 {
    return if size >= 0 { 1 } else { 0 }
  }

  choose_up_to(items - 1, size) + choose_up_to(items - 1, size - 1)
}

proof fn next_choice(items: Int, size: Int) {
  require items >= 0
  decreases items
  claim choose(items, size) * size == choose(items, size - 1) * (items - size + 1)
  claim choose_up_to(items, size) == choose_up_to(items, size - 1) + choose(items, size)

  if items > 0 {
    next_choice(items - 1, size)
    next_choice(items - 1, size - 1)
  }
}

proof fn exact_quotient(quotient: Int, exact: Int, divisor: Int, remainder: Int) {
  require 0 <= remainder < divisor, quotient * divisor + remainder == exact * divisor
  claim quotient == exact
}

proof fn sized_sets_at_most(items: [Item], sum: Int, size: Int) {
  decreases items.size
  claim ways(items, 1, sum, size, no_pin) <= choose(items.size, size)

  if items.last() is some(item) {
    sized_sets_at_most(items[..items.size - 1], sum, size)
    sized_sets_at_most(items[..items.size - 1], sum - item.weight, size - 1)
  }
}

// If no more than `most` items fit, every set is one of that many items or fewer.
proof fn light_sets_at_most(items: [Item], sum: Int, most: Int) {
  require is_lightest_first(items), every item in items { item.weight >= 0 }
  require most >= -1, most >= items.size or weight_of(items[..most + 1]) > sum
  decreases items.size
  claim ways(items, 0, sum, 0, no_pin) <= choose_up_to(items.size, most)

  if items.last() is some(item) and most >= 0 {
    rest = items[..items.size - 1]

    light_sets_at_most(rest, sum, most)
    light_sets_at_most(rest, sum - item.weight, most - 1)
  }
}
