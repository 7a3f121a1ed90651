// What it means to count sets, and the facts about that which the proofs of the counts share.
// None of this is compiled.
//
// A set has a sum and a size. Each pick adds `unit` to the size, which is 1 if the size is known.
// Otherwise both it and the size are 0, so that any number of picks will do.
import ./problem { Item }

// Positions count from 0, so with this in place of one, every set is counted.
pub const no_pin = -1

// The number of sets of these amounts that have this sum and size. If `pin` is a position, it's
// just those that have the amount there.
pub spec fn sets_of(amounts: [Int], unit: Int, sum: Int, size: Int, pin: Int) -> Int {
  claim result >= 0

  amount = amounts.last() else return if sum == 0 and size == 0 { 1 } else { 0 }
  rest = amounts[..amounts.size - 1]
  sets_of(rest, unit, sum - amount, size - unit, pin)
    + if pin == rest.size { 0 } else { sets_of(rest, unit, sum, size, pin) }
}

pub spec fn unit_of(size: Int?) -> Int {
  if size is none { 0 } else { 1 }
}

// The same for a problem's items. The pinned amount is in a set if its item is picked, unless the
// item is flipped.
pub spec fn ways(items: [Item], unit: Int, sum: Int, size: Int, pin: Int) -> Int {
  claim result >= 0

  item = items.last() else return if sum == 0 and size == 0 { 1 } else { 0 }
  rest = items[..items.size - 1]
  either(
    item,
    pin,
    ways(rest, unit, sum - item.weight, size - unit, pin),
    ways(rest, unit, sum, size, pin),
  )
}

// Adds up the ways that pick an item and that leave it, as far as the pin allows.
pub spec fn either(item: Item, pin: Int, picked: Int, left: Int) -> Int {
  if item.position != pin { picked + left } else if item.is_flipped { left } else { picked }
}

pub spec fn weight_of(items: [Item]) -> Int { items.sum(item => item.weight) }

pub spec fn holders(items: [Item], position: Int) -> Int {
  items.count(item => item.position == position)
}

pub spec fn is_lightest_first(items: [Item]) -> Bool {
  every j in 0..items.size {
    every i in 0..j { items[i].weight <= items[j].weight }
  }
}

// Any item can be decided first, and not just the last.
pub proof fn take_out(items: [Item], at: Int, unit: Int, sum: Int, size: Int, pin: Int) {
  require 0 <= at < items.size
  decreases items.size
  claim ways(items, unit, sum, size, pin) == either(
    items[at],
    pin,
    ways(items.without(at), unit, sum - items[at].weight, size - unit, pin),
    ways(items.without(at), unit, sum, size, pin),
  )

  last = items.size - 1
  rest = items[..last]
  if at < last {
    take_out(rest, at, unit, sum, size, pin)
    take_out(rest, at, unit, sum - items[last].weight, size - unit, pin)
  }
}

pub proof fn push(items: [Item], item: Item, unit: Int, sum: Int, size: Int, pin: Int) {
  claim ways(items + [item], unit, sum, size, pin) == either(
    item,
    pin,
    ways(items, unit, sum - item.weight, size - unit, pin),
    ways(items, unit, sum, size, pin),
  )
}

pub proof fn reorder(a: [Item], b: [Item], unit: Int, sum: Int, size: Int, pin: Int) {
  require is_permutation(a, b)
  decreases a.size
  claim ways(a, unit, sum, size, pin) == ways(b, unit, sum, size, pin)

  if a.last() is some(item) {
    rest = a[..a.size - 1]
    if b.find(item) is some(at) {
      take_out(b, at, unit, sum, size, pin)
      reorder(rest, b.without(at), unit, sum, size, pin)
      reorder(rest, b.without(at), unit, sum - item.weight, size - unit, pin)
    }
  }
}

pub proof fn same_weights(a: [Item], b: [Item], unit: Int, sum: Int, size: Int) {
  require a.size == b.size, every at in 0..a.size { a[at].weight == b[at].weight }
  decreases a.size
  claim ways(a, unit, sum, size, no_pin) == ways(b, unit, sum, size, no_pin)

  if a.last() is some(item) {
    same_weights(a[..a.size - 1], b[..a.size - 1], unit, sum, size)
    same_weights(a[..a.size - 1], b[..a.size - 1], unit, sum - item.weight, size - unit)
  }
}

pub proof fn more_items(items: [Item], more: [Item], unit: Int, sum: Int, size: Int) {
  decreases more.size
  claim ways(items, unit, sum, size, no_pin) <= ways(items + more, unit, sum, size, no_pin)

  if more.last() is some(item) {
    rest = more[..more.size - 1]
    more_items(items, rest, unit, sum, size)
  }
}

// No set has more picks than there are items, or fewer than none.
pub proof fn size_in_range(items: [Item], unit: Int, sum: Int, size: Int, pin: Int) {
  require unit == 0 or unit == 1
  decreases items.size
  claim if size < 0 or size > unit * items.size { ways(items, unit, sum, size, pin) == 0 }

  if items.last() is some(item) {
    size_in_range(items[..items.size - 1], unit, sum, size, pin)
    size_in_range(items[..items.size - 1], unit, sum - item.weight, size - unit, pin)
  }
}

pub proof fn sum_in_range(items: [Item], unit: Int, sum: Int, size: Int, pin: Int) {
  require every item in items { item.weight >= 0 }
  decreases items.size
  claim if sum < 0 or sum > weight_of(items) { ways(items, unit, sum, size, pin) == 0 }

  if items.last() is some(item) {
    sum_in_range(items[..items.size - 1], unit, sum, size, pin)
    sum_in_range(items[..items.size - 1], unit, sum - item.weight, size - unit, pin)
  }
}

// No set weighs less than the lightest items of its size.
pub proof fn at_least_lightest(items: [Item], sum: Int, size: Int, pin: Int) {
  require is_lightest_first(items), 0 <= size <= items.size, sum < weight_of(items[..size])
  decreases items.size
  claim ways(items, 1, sum, size, pin) == 0

  if items.last() is some(item) {
    rest = items[..items.size - 1]
    size_in_range(rest, 1, sum, size, pin)
    if size < items.size { at_least_lightest(rest, sum, size, pin) }
    if size > 0 { at_least_lightest(rest, sum - item.weight, size - 1, pin) }
  }
}

pub proof fn at_most_heaviest(items: [Item], sum: Int, size: Int, pin: Int) {
  require is_lightest_first(items), 0 <= size <= items.size
  require sum > weight_of(items[items.size - size..])
  decreases items.size
  claim ways(items, 1, sum, size, pin) == 0

  if items.last() is some(item) {
    rest = items[..items.size - 1]
    size_in_range(rest, 1, sum, size, pin)
    if size > 0 { at_most_heaviest(rest, sum - item.weight, size - 1, pin) }
    if size < items.size { at_most_heaviest(rest, sum, size, pin) }
  }
}
