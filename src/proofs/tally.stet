// How a problem's counts answer for the amounts that it was made from.
part of tally

spec fn Tally.is_right_about(self, problem: Problem, position: Int) -> Bool {
  0 <= position < @uses.size and @uses[position].value() == problem.explanations(position)
}

// Whether this is how many of the problem's explanations pick the item.
spec fn is_times_picked(problem: Problem, item: Item, times: Int) -> Bool {
  problem.explanations(item.position)
    == if item.is_flipped { problem.explanations(no_pin) - times } else { times }
}

proof fn doubled_is_shifted(number: Int, times: Int) {
  require times >= 0
  claim doubled(number, times) == number * big.power(2, times)

  if times > 0 { doubled_is_shifted(number, times - 1) }
}

proof fn pin_elsewhere(items: [Item], unit: Int, sum: Int, size: Int, pin: Int) {
  require holders(items, pin) == 0
  decreases items.size
  claim ways(items, unit, sum, size, pin) == ways(items, unit, sum, size, no_pin)

  if items.last() is some(item) {
    pin_elsewhere(items[..items.size - 1], unit, sum, size, pin)
    pin_elsewhere(items[..items.size - 1], unit, sum - item.weight, size - unit, pin)
  }
}

proof fn only_holder(items: [Item], at: Int) {
  require 0 <= at < items.size

  spec position = items[at].position
  claim holders(items, position) == holders(items.without(at), position) + 1
  claim if holders(items, position) == 1 { rules_out(items, position) == not items[at].is_flipped }
}

proof fn pin_aside(problem: Problem, pin: Int) {
  claim problem.optional.count(item => item.position != pin)
    == problem.optional.size - holders(problem.optional, pin)
  claim if holders(problem.never_picked, pin) == 0 { not rules_out(problem.never_picked, pin) }
}

proof fn all_explanations(problem: Problem) {
  claim problem.explanations(no_pin) == problem.sets(no_pin) * big.power(2, problem.optional.size)

  doubled_is_shifted(problem.sets(no_pin), problem.optional.size)
}

proof fn counted_item(problem: Problem, at: Int) {
  require 0 <= at < problem.items.size, problem.items_at(problem.items[at].position) <= 1
  claim is_times_picked(
    problem,
    problem.items[at],
    problem.sets_with(at) * big.power(2, problem.optional.size),
  )

  item = problem.items[at]
  rest = problem.items.without(at)
  only_holder(problem.items, at)
  pin_aside(problem, item.position)
  all_explanations(problem)
  take_out(problem.items, at, problem.unit(), problem.target, problem.size(), item.position)
  take_out(problem.items, at, problem.unit(), problem.target, problem.size(), no_pin)
  pin_elsewhere(rest, problem.unit(), problem.target, problem.size(), item.position)
  pin_elsewhere(
    rest,
    problem.unit(),
    problem.target - item.weight,
    problem.size() - problem.unit(),
    item.position,
  )
  doubled_is_shifted(problem.sets(item.position), problem.optional.size)
}

proof fn optional_item(problem: Problem, at: Int) {
  require 0 <= at < problem.optional.size, problem.items_at(problem.optional[at].position) <= 1
  claim is_times_picked(problem, problem.optional[at], problem.explanations(no_pin) / 2)

  position = problem.optional[at].position
  pin_elsewhere(problem.items, problem.unit(), problem.target, problem.size(), position)
}

proof fn never_picked_item(problem: Problem, at: Int) {
  require 0 <= at < problem.never_picked.size,
    problem.items_at(problem.never_picked[at].position) <= 1
  claim is_times_picked(problem, problem.never_picked[at], 0)

  position = problem.never_picked[at].position
  pin_elsewhere(problem.items, problem.unit(), problem.target, problem.size(), position)
}
