// Counts sets with a table that has a cell for every sum up to the target. Its cost grows with the
// target and only slowly with the number of items, so it suits many modest amounts.
import ./cost { Cost }
import ./modular {
  Modulus, Residue, is_residue, residue_of_difference, residue_of_sum, small_residue,
}
import ./problem { Problem, Residues }
import ./sums { Span }
import ./ways {
  at_least_lightest, at_most_heaviest, more_items, no_pin, push, same_weights, size_in_range,
  sum_in_range, take_out, ways, weight_of,
}

part proofs/dense

const cell_bytes = 8
const steps_to_allocate_cell = 6
const steps_to_start_update = 20
const steps_to_read_cell = 6

// One item's effect on one row: each cell in `sums` gains the cell that's `weight` lower. That cell
// is in the row before if rows stand for sizes, and otherwise in the same row.
data Update { row: Size, sums: Span, weight: i128 }

// If the sets' size is known, row n counts the sets of n items. Otherwise one row counts them all.
type Table { spans: List<Span>, rows: List<List<Residue>> }

pub fn count(problem: Problem, modulus: Modulus) -> Residues {
  proved require problem.is_ready()
  claim result.are_of(problem, modulus)

  var table = Table.new(problem)
  lightest = problem.lightest_sums()
  for at in 0..problem.items.size {
    // Each cell counts the sets of the items so far.
    invariant table.is_after(problem, at, modulus)

    table.add_item(problem, lightest, at, modulus)
  }

  var sets_with = List<Residue>()
  for at, item in problem.items {
    invariant sets_with.size == at
    invariant every i in 0..at { is_residue(sets_with[i], problem.sets_with(i), modulus) }

    if at > 0 and problem.items[at - 1].weight == item.weight {
      proof same_weights(
        problem.items.without(at - 1),
        problem.items.without(at),
        problem.unit(),
        problem.target - item.weight,
        problem.size() - problem.unit(),
      )
      sets_with.push(sets_with[at - 1])
    } else {
      sets_with.push(table.sets_with(problem, at, modulus))
    }
  }

  proof table.cell_is_right(problem, problem.size(), problem.target, modulus)
  Residues { sets: table.cell(table.spans.size - 1, problem.target), sets_with }
}

// The steps that one call of `count` takes. Fails with a cost.Shortage if it's over the budget.
pub fn steps_within(problem: Problem, budget: Cost) -> i128 {
  proved require problem.is_ready()

  spans = row_spans(problem)
  cells = spans.sum(span => span.size())
  var needed = Cost { bytes: cells * cell_bytes, steps: cells * steps_to_allocate_cell }

  lightest = problem.lightest_sums()
  for at, item in problem.items {
    // Even listing the updates takes long for a table that's far too large.
    needed.check(budget)
    (first_row, last_row) = rows_changed_by(problem, at)
    for row in first_row..=last_row {
      size = Update.of(problem, spans, lightest, at, row).sums.size()
      needed.steps += steps_to_start_update + size
    }

    if at == 0 or problem.items[at - 1].weight != item.weight {
      needed.steps += steps_to_read_cell * cells_to_read(problem, item.weight)
    }
  }

  needed.check(budget)
  needed.steps
}

// A row only holds the sums that its number of items can make, and that the rest could top up.
fn row_spans(problem: Problem) -> List<Span> {
  proved require problem.is_ready()
  claim are_spans_of(problem, result)

  picks = problem.picks else return [Span { low: 0, high: problem.target }]
  lightest = problem.lightest_sums()
  heaviest = problem.heaviest_sums()
  max_weight: i128 = problem.items.last()?.weight else 0
  List.filled_by(picks + 1, size => Span {
    low: max(lightest[size], problem.target - max_weight * (picks - size)),
    high: min(heaviest[size], problem.target),
  })
}

// The first and last rows that an item can add sets to.
fn rows_changed_by(problem: Problem, at: Size) -> (Size, Int) {
  if problem.picks is some(picks) { (1, min(picks, at + 1)) } else { (0, 0) }
}

// Leaves out the sums that the items so far can't make.
fn Update.of(problem: Problem, spans: [Span], lightest: [i128], at: Size, row: Size) -> Update {
  proved require are_spans_of(problem, spans) and problem.has_lightest_sums(lightest)
  proved require at < problem.items.size and problem.unit() <= row <= min(problem.size(), at + 1)
  claim result.row == row and result.is_enough(problem, spans, at)

  weight = problem.items[at].weight
  sums = if problem.picks is none {
    Span { low: weight, high: min(problem.target, lightest[at + 1]) }
  } else {
    heaviest_so_far = lightest[at + 1] - lightest[at + 1 - row]
    Span {
      low: max(spans[row].low, spans[row - 1].low + weight),
      high: min(min(spans[row].high, spans[row - 1].high + weight), heaviest_so_far),
    }
  }

  prove every sum in spans[row].low..=spans[row].high {
    sums.has(sum) or sets_so_far(problem, at, sum - weight, row - problem.unit()) == 0
  } by {
    if not sums.has(sum) { outside_update(problem, spans, at, sum, row) }
  }

  Update { row, sums, weight }
}

// Before any item, the only set is the empty one.
fn Table.new(problem: Problem) -> Table {
  proved require problem.is_ready()
  claim every modulus: Modulus { result.is_after(problem, 0, modulus) }

  spans = row_spans(problem)
  var table = Table { spans, rows: spans.map(span => List.filled(Int(span.size()), Residue(0))) }
  if table.index(0, 0) is some(empty_set) { table.rows[0][empty_set] = 1 }
  table
}

fn Table.add_item(edit self, problem: Problem, lightest: [i128], at: Size, modulus: Modulus) {
  proved require at < problem.items.size and problem.has_lightest_sums(lightest)
  proved require @is_after(problem, at, modulus)
  claim @is_after(problem, at + 1, modulus)

  (first_row, last_row) = rows_changed_by(problem, at)
  prove every row, cells in @rows {
    first_row <= row <= last_row or is_row_after(problem, at + 1, row, @spans[row], cells, modulus)
  } by {
    if not (first_row <= row <= last_row) {
      untouched_row(problem, at, row, @spans[row], cells, modulus)
    }
  }

  // Going down the rows keeps the item from being picked twice.
  for row in reverse first_row..last_row + 1 {
    invariant every r in 0..@rows.size {
      if row <= r <= last_row {
        is_row_after(problem, at + 1, r, @spans[r], @rows[r], modulus)
      } else {
        @rows[r] == (old @rows)[r]
      }
    }

    update = Update.of(problem, @spans, lightest, at, row)
    spec before = @rows
    if update.sums.size() > 0 { @apply(update, modulus) }
    proof updated_row(
      problem,
      @spans,
      at,
      update,
      before[row],
      @rows[row],
      before[row - problem.unit()],
      modulus,
    )
  }
}

fn Table.index(self, row: Size, sum: i128) -> Int? {
  span = @spans[row]
  if span.low <= sum <= span.high { Int(sum - span.low) } else { none }
}

fn Table.cell(self, row: Size, sum: i128) -> Residue {
  if @index(row, sum) is some(at) { @rows[row][at] } else { 0 }
}

fn Table.apply(edit self, update: Update, modulus: Modulus) {
  proved require update.row < @spans.size == @rows.size
  proved require update.row > 0 or update.sums.low == @spans[0].low + update.weight
  claim @spans == old @spans and @rows.size == (old @rows).size
  claim every row, cells in @rows { row == update.row or cells == (old @rows)[row] }
  claim update.is_applied(
    (old @rows)[update.row],
    @rows[update.row],
    @spans[update.row].low,
    (old @rows)[max(update.row - 1, 0)],
    @spans[max(update.row - 1, 0)].low,
    modulus,
  )

  row = update.row
  start = Int(update.sums.low - @spans[row].low)
  size = Int(update.sums.size())
  if row == 0 {
    return add_shifted(edit @rows[0][..start + size], Int(update.weight), modulus)
  }

  source_start = Int(update.sums.low - update.weight - @spans[row - 1].low)
  @rows.edit_two(row, row - 1, (cells, sources) => {
    add_cells(edit cells[start..start + size], sources[source_start..source_start + size], modulus)
  })
}

// Adds to each cell the old value of the one that's `shift` before it.
fn add_shifted(edit cells: [Residue], shift: Int, modulus: Modulus) {
  require shift > 0
  claim every at, cell in cells {
    cell
      == if at < shift {
        (old cells)[at]
      } else {
        ((old cells)[at] + (old cells)[at - shift]) % modulus
      }
  }

  var end = cells.size
  while end > shift {
    start = max(end - shift, shift)
    add_cells(edit cells[start..end], cells[..start][start - shift..end - shift], modulus)
    end = start
  }
}

// Nearly all of a large count's time is spent here, waiting for memory.
simd fn add_cells(edit cells: [Residue], sources: [Residue], modulus: Modulus) {
  require sources.size == cells.size
  claim every at, cell in cells { cell == ((old cells)[at] + sources[at]) % modulus }

  for at in 0..cells.size { cells[at] = modular.add(cells[at], sources[at], modulus) }
}

// How many cells it takes to find the sets that have an item of this weight.
fn cells_to_read(problem: Problem, weight: i128) -> i128 {
  if problem.picks is some(picks) { picks } else { problem.target / weight }
}

// The sets that have an item are the sets without it that are short by its weight. Those are all
// the sets that are short by its weight, less the ones that have it, and so on down to a sum of 0.
fn Table.sets_with(self, problem: Problem, at: Size, modulus: Modulus) -> Residue {
  proved require at < problem.items.size and @is_after(problem, problem.items.size, modulus)
  claim is_residue(result, problem.sets_with(at), modulus)

  weight = problem.items[at].weight
  terms = Int(cells_to_read(problem, weight))
  var sets: Residue = 0
  for times in 1..terms + 1 {
    // The terms so far are off by just the sets that are short by `times` of the item.
    invariant is_residue(sets, partial_sum(problem, at, times), modulus)

    row = if problem.picks is some(picks) { picks - times } else { 0 }
    term = @cell(row, problem.target - weight * times)
    proof next_term(problem, at, times)
    proof @cell_is_right(problem, row, problem.target - weight * times, modulus)
    spec exact_term = short_by(problem, at, times) + short_by(problem, at, times + 1)

    // The term is added or taken away, in turn.
    proof residue_of_sum(sets, partial_sum(problem, at, times), term, exact_term, modulus)
    proof residue_of_difference(sets, partial_sum(problem, at, times), term, exact_term, modulus)
    sets = if times % 2 == 1 {
      modular.add(sets, term, modulus)
    } else {
      modular.subtract(sets, term, modulus)
    }
  }

  sets
}
