// Why the rebuilt numbers are the true counts.
part of exact

// The numbers that `count` rebuilds, which are the sets and then those with each item.
spec fn true_count(problem: Problem, at: Int) -> Number {
  require 0 <= at <= problem.items.size

  Number { value: if at == 0 { problem.sets(no_pin) } else { problem.sets_with(at - 1) } }
}

spec fn is_rebuilding(rebuilder: Rebuilder, problem: Problem) -> Bool {
  rebuilder.numbers.size == problem.items.size + 1
    and every at in 0..rebuilder.numbers.size { rebuilder.agrees_with(at, true_count(problem, at)) }
}

proof fn rebuilt(rebuilder: Rebuilder, problem: Problem) {
  require is_rebuilding(rebuilder, problem), problem.sets(no_pin) < rebuilder.product.value()
  claim every at, number in rebuilder.numbers { number.value() == true_count(problem, at).value }

  prove every at, number in rebuilder.numbers {
    number.value() == true_count(problem, at).value
  } by {
    if at > 0 {
      take_out(problem.items, at - 1, problem.unit(), problem.target, problem.size(), no_pin)
    }
  }
}
