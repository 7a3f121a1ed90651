// Counts sets with a table that has a cell for every sum up to the target. Its cost grows with the
// target and only slowly with the number of items, so it suits many modest amounts.
import ./cost { Cost }
import ./modular { Modulus, Residue }
import ./problem { Problem, Residues }

const cell_bytes = 8
const steps_to_allocate_cell = 6
const steps_to_start_update = 20

// The sums from `low` to `high`. It's empty if `low` is the greater.
data Span { low: i128, high: i128 }

fn Span.size(self) -> i128 { max(@high - @low + 1, 0) }

// One item's effect on one row: each cell in `sums` gains the cell that's `weight` lower. That cell
// is in the row before if rows stand for sizes, and otherwise in the same row.
data Update { row: Size, sums: Span, weight: i128 }

// If the sets' size is known, row n counts the sets of n items. Otherwise one row counts them all.
type Table { spans: List<Span>, rows: List<List<Residue>> }

pub fn count(problem: Problem, modulus: Modulus) -> Residues {
  spans = row_spans(problem)
  var table = Table { spans, rows: spans.map(span => List.filled(Int(span.size()), Residue(0))) }
  if table.index(0, 0) is some(empty_set) { table.rows[0][empty_set] = 1 }
  for_each_update(problem, spans, update => table.apply(update, modulus))

  var sets_with = List<Residue>()
  for equal_items in problem.items.chunks_by(item => item.weight) {
    sets = table.sets_with(equal_items[0].weight, problem, modulus)
    sets_with.grow_by(equal_items.size, sets)
  }

  Residues { sets: table.cell(spans.size - 1, problem.target), sets_with }
}

// The steps that one call of `count` takes. Fails with a cost.Shortage if it's over the budget.
pub fn steps_within(problem: Problem, budget: Cost) -> i128 {
  spans = row_spans(problem)
  cells = spans.sum(span => span.size())
  var needed = Cost { bytes: cells * cell_bytes, steps: cells * steps_to_allocate_cell }

  // Even listing the updates takes long for a table that's far too large.
  needed.check(budget)
  for_each_update(
    problem,
    spans,
    update => needed.steps += steps_to_start_update + update.sums.size(),
  )
  needed.check(budget)
  needed.steps
}

// A row only holds the sums that its number of items can make, and that the rest could top up.
fn row_spans(problem: Problem) -> List<Span> {
  picks = problem.picks else return [Span { low: 0, high: problem.target }]
  lightest = problem.lightest_sums()
  heaviest = problem.heaviest_sums()
  max_weight: i128 = problem.items.last()?.weight else 0
  List.filled_by(picks + 1, size => Span {
    low: max(lightest[size], problem.target - max_weight * (picks - size)),
    high: min(heaviest[size], problem.target),
  })
}

// Lists the updates that fill the table, leaving out sums that the items so far can't make.
fn for_each_update(problem: Problem, spans: [Span], handle: fn(Update)) {
  lightest = problem.lightest_sums()
  for at, item in problem.items {
    weight = item.weight
    if problem.picks is some(picks) {
      // Going down the rows keeps the item from being picked twice.
      for row in reverse 1..=min(picks, at + 1) {
        heaviest_so_far = lightest[at + 1] - lightest[at + 1 - row]
        sums = Span {
          low: max(spans[row].low, spans[row - 1].low + weight),
          high: min(min(spans[row].high, spans[row - 1].high + weight), heaviest_so_far),
        }

        if sums.size() > 0 { handle(Update { row, sums, weight }) }
      }
    } else {
      sums = Span { low: weight, high: min(problem.target, lightest[at + 1]) }
      handle(Update { row: 0, sums, weight })
    }
  }
}

fn Table.index(self, row: Size, sum: i128) -> Int? {
  span = @spans[row]
  if span.low <= sum <= span.high { Int(sum - span.low) } else { none }
}

fn Table.cell(self, row: Size, sum: i128) -> Residue {
  if @index(row, sum) is some(at) { @rows[row][at] } else { 0 }
}

fn Table.apply(edit self, update: Update, modulus: Modulus) {
  row = update.row
  start = Int(update.sums.low - @spans[row].low)
  size = Int(update.sums.size())
  if row == 0 {
    return add_shifted(edit @rows[0][..start + size], Int(update.weight), modulus)
  }

  source_start = Int(update.sums.low - update.weight - @spans[row - 1].low)
  @rows.edit_two(row, row - 1, (cells, sources) => {
    add_cells(edit cells[start..start + size], sources[source_start..source_start + size], modulus)
  })
}

// Adds to each cell the old value of the one that's `shift` before it.
fn add_shifted(edit cells: [Residue], shift: Int, modulus: Modulus) {
  require shift > 0

  var end = cells.size
  while end > shift {
    start = max(end - shift, shift)
    add_cells(edit cells[start..end], cells[..start][start - shift..end - shift], modulus)
    end = start
  }
}

// Nearly all of a large count's time is spent here, waiting for memory.
simd fn add_cells(edit cells: [Residue], sources: [Residue], modulus: Modulus) {
  require sources.size == cells.size

  for at in 0..cells.size { cells[at] = modular.add(cells[at], sources[at], modulus) }
}

// The sets that have an item are the sets without it that are short by its weight. Those are all
// the sets that are short by its weight, less the ones that have it, and so on down to a sum of 0.
fn Table.sets_with(self, weight: i128, problem: Problem, modulus: Modulus) -> Residue {
  var sets: Residue = 0
  for times in 1..=(problem.picks else Int(problem.target / weight)) {
    row = if problem.picks is some(picks) { picks - times } else { 0 }
    term = @cell(row, problem.target - weight * times)
    sets = if times % 2 == 1 {
      modular.add(sets, term, modulus)
    } else {
      modular.subtract(sets, term, modulus)
    }
  }

  sets
}
