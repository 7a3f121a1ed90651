// Why the table holds the counts. Row n has the sets of size n, and a size is 0 if it's unknown.
part of dense

// The sets of the problem's first `done` items.
spec fn sets_so_far(problem: Problem, done: Int, sum: Int, size: Int) -> Int {
  require 0 <= done <= problem.items.size

  ways(problem.items[..done], problem.unit(), sum, size, no_pin)
}

// Whether the items that a set of this size still lacks could take it to the target.
spec fn is_wanted(problem: Problem, row: Int, sum: Int) -> Bool {
  max_weight = if problem.items.last() is some(item) { item.weight } else { 0 }
  sum <= problem.target
    and (problem.picks is not some(picks) or sum >= problem.target - max_weight * (picks - row))
}

spec fn is_span_of(problem: Problem, row: Int, span: Span) -> Bool {
  picks = problem.picks else return span.low == 0 and span.high == problem.target
  items = problem.items
  max_weight = if items.last() is some(item) { item.weight } else { 0 }
  0 <= row <= items.size
    and span.low == max(weight_of(items[..row]), problem.target - max_weight * (picks - row))
    and span.high == min(weight_of(items[items.size - row..]), problem.target)
}

spec fn are_spans_of(problem: Problem, spans: [Span]) -> Bool {
  problem.is_ready()
    and spans.size == problem.size() + 1
    and every row, span in spans { is_span_of(problem, row, span) }
}

spec fn is_row_after(
  problem: Problem,
  done: Int,
  row: Int,
  span: Span,
  cells: [Residue],
  modulus: Int,
) -> Bool {
  0 <= done <= problem.items.size
    and cells.size == max(span.high - span.low + 1, 0)
    and every at, cell in cells {
      is_residue(cell, sets_so_far(problem, done, span.low + at, row), modulus)
    }
}

spec fn Table.is_after(self, problem: Problem, done: Int, modulus: Int) -> Bool {
  are_spans_of(problem, @spans) and @rows.size == @spans.size and every row, cells in @rows {
    is_row_after(problem, done, row, @spans[row], cells, modulus)
  }
}

// The update stays inside its rows, and leaves out no sum that picking the item could make.
spec fn Update.is_enough(self, problem: Problem, spans: [Span], at: Int) -> Bool {
  unit = problem.unit()
  0 <= at < problem.items.size
    and unit <= @row < spans.size
    and @weight == problem.items[at].weight
    and (unit == 1 or @sums.low == @weight)
    and (@sums.low > @sums.high
      or (spans[@row].has(@sums.low)
        and spans[@row].has(@sums.high)
        and spans[@row - unit].has(@sums.low - @weight)
        and spans[@row - unit].has(@sums.high - @weight)))
    and every sum in spans[@row].low..=spans[@row].high {
      @sums.has(sum) or sets_so_far(problem, at, sum - @weight, @row - unit) == 0
    }
}

// `after` is `before` with the update's sources added.
spec fn Update.is_applied(
  self,
  before: [Residue],
  after: [Residue],
  low: Int,
  sources: [Residue],
  source_low: Int,
  modulus: Modulus,
) -> Bool {
  after.size == before.size and every at, cell in after {
    source = low + at - @weight - source_low
    if @sums.has(low + at) {
      0 <= source < sources.size and cell == (before[at] + sources[source]) % modulus
    } else {
      cell == before[at]
    }
  }
}

proof fn outside_span(problem: Problem, span: Span, done: Int, sum: Int, row: Int) {
  require problem.is_ready(), is_span_of(problem, row, span), 0 <= done <= problem.items.size
  require is_wanted(problem, row, sum), not span.has(sum)
  claim sets_so_far(problem, done, sum, row) == 0

  items = problem.items
  more_items(items[..done], items[done..], problem.unit(), sum, row)
  sum_in_range(items, problem.unit(), sum, row, no_pin)
  if problem.picks is not none {
    if sum < span.low {
      at_least_lightest(items, sum, row, no_pin)
    } else {
      at_most_heaviest(items, sum, row, no_pin)
    }
  }
}

proof fn outside_update(problem: Problem, spans: [Span], at: Int, sum: Int, row: Int) {
  require are_spans_of(problem, spans), 0 <= at < problem.items.size
  require problem.unit() <= row <= at + 1, row < spans.size, spans[row].has(sum)

  spec items = problem.items
  spec source = sum - items[at].weight

  require not spans[row - problem.unit()].has(source)
    or sum
      > weight_of(items[..at + 1]) - if row == 0 { 0 } else { weight_of(items[..at + 1 - row]) }

  claim sets_so_far(problem, at, source, row - problem.unit()) == 0

  if not spans[row - problem.unit()].has(source) {
    outside_span(problem, spans[row - problem.unit()], at, source, row - problem.unit())
  } else if row == 0 {
    sum_in_range(items[..at], 0, source, 0, no_pin)
  } else {
    at_most_heaviest(items[..at], source, row - 1, no_pin)
  }
}

proof fn updated_row(
  problem: Problem,
  spans: [Span],
  at: Int,
  update: Update,
  before: [Residue],
  after: [Residue],
  sources: [Residue],
  modulus: Modulus,
) {
  require update.is_enough(problem, spans, at)
  require is_row_after(problem, at, update.row, spans[update.row], before, modulus)
  require is_row_after(
    problem,
    at,
    update.row - problem.unit(),
    spans[update.row - problem.unit()],
    sources,
    modulus,
  )
  require update.is_applied(
    before,
    after,
    spans[update.row].low,
    sources,
    spans[update.row - problem.unit()].low,
    modulus,
  )
  claim is_row_after(problem, at + 1, update.row, spans[update.row], after, modulus)
}

// Picking an item can't make a set of no items, or of more than there have been.
proof fn untouched_row(
  problem: Problem,
  at: Int,
  row: Int,
  span: Span,
  cells: [Residue],
  modulus: Int,
) {
  require 0 <= at < problem.items.size, is_row_after(problem, at, row, span, cells, modulus)
  require row < problem.unit() or row > at + 1
  claim is_row_after(problem, at + 1, row, span, cells, modulus)

  prove every i, cell in cells {
    is_residue(cell, sets_so_far(problem, at + 1, span.low + i, row), modulus)
  } by {
    source = span.low + i - problem.items[at].weight
    size_in_range(problem.items[..at], problem.unit(), source, row - problem.unit(), no_pin)
  }
}

// The sets without an item that are short of the target by `times` of it.
spec fn short_by(problem: Problem, at: Int, times: Int) -> Int {
  require 0 <= at < problem.items.size

  ways(
    problem.items.without(at),
    problem.unit(),
    problem.target - problem.items[at].weight * times,
    problem.size() - problem.unit() * times,
    no_pin,
  )
}

// What the terms before this one add up to.
spec fn partial_sum(problem: Problem, at: Int, times: Int) -> Int {
  require 0 <= at < problem.items.size

  rest = short_by(problem, at, times)
  short_by(problem, at, 1) + if times % 2 == 1 { -rest } else { rest }
}

proof fn Table.cell_is_right(self, problem: Problem, row: Size, sum: i128, modulus: Modulus) {
  require @is_after(problem, problem.items.size, modulus),
    row < @spans.size,
    is_wanted(problem, row, sum)
  claim is_residue(@cell(row, sum), sets_so_far(problem, problem.items.size, sum, row), modulus)

  if not @spans[row].has(sum) {
    outside_span(problem, @spans[row], problem.items.size, sum, row)
  }
}

proof fn next_term(problem: Problem, at: Int, times: Int) {
  require problem.is_ready(), 0 <= at < problem.items.size, times >= 0

  spec sum = problem.target - problem.items[at].weight * times
  spec row = problem.size() - problem.unit() * times
  claim sets_so_far(problem, problem.items.size, sum, row)
    == short_by(problem, at, times) + short_by(problem, at, times + 1)
  claim is_wanted(problem, row, sum)
  claim if sum < 0 or row < 0 { short_by(problem, at, times) == 0 }

  items = problem.items
  take_out(items, at, problem.unit(), sum, row, no_pin)
  sum_in_range(items, problem.unit(), sum, row, no_pin)
  size_in_range(items, problem.unit(), sum, row, no_pin)
}
