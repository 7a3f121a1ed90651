// Counts every batch, hands out the certain matches, and repeats until nothing changes.
import big { Nat }
import ./books { Batch, Books, Record }
import ./cost { Cost, Shortage }
import ./ledger { Demand, Ledger }
import ./modular { nat }
import ./tally

// `uses` has each record that's in any explanation, and how many it's in.
pub data Explanations { count: Nat, uses: Map<Size, Nat> }

// A batch that's too large keeps the pool of records that it was to be counted from.
pub type Outcome = counted(Explanations) | too_large(shortage: Shortage, pool: List<Size>)

// What's known of one batch. Records and batches are named by their positions in the books.
pub data Finding {
  candidates: List<Size>,  // every record in its window
  outcome: Outcome,        // of its latest count
  round: Int = 1,          // when that was
  first_count: Nat?,       // from before any record was handed out

  // The batches that it has lost a possible record to, or taken one from.
  rivals: Set<Size> = Set(),
}

pub data Reconciliation { findings: List<Finding>, ledger: Ledger, rounds: Int }

// A status is troubled if it casts doubt on the batches that competed with this one for records.
pub table Status | label: Str    | is_troubled: Bool {
  resolved       | "resolved"    | false
  ambiguous      | "ambiguous"   | false
  conflict       | "in conflict" | true
  unexplained    | "unexplained" | true
  crowded_out    | "crowded out" | true
  not_counted    | "not counted" | true
}

// Whether a record belongs to a batch. It's unknown if the batch has no explanations to go by.
pub table Verdict | label: Str {
  must            | "must belong"
  may             | "may belong"
  unknown         | "unknown"
  cannot          | "cannot belong"
}

// `forecast` is told how many steps a batch's count is about to take, when that's known.
pub fn reconcile(
  books: Books,
  budget: Cost,
  forecast: fn(Batch, i128) = no_forecast,
) -> Reconciliation {
  // A record only goes to a batch whose window it's in.
  claim every record, entry in result.ledger.entries {
    if entry.owner is some(batch) { is_in_window(books, batch, record) }
  }

  var findings = List<Finding>()
  for at, batch in books.batches {
    invariant findings.size == at and stay_in_windows(findings, books)

    candidates = batch.candidates(books.records)
    outcome = count(batch, candidates, books.records, budget, forecast)
    findings.push(Finding { candidates, outcome, first_count: outcome.count() })
  }

  var ledger = Ledger.new(books.records.size), round = 1
  var just_counted = List.filled_by(findings.size, batch => Size(batch))
  loop {
    invariant every record, entry in ledger.entries {
      every batch in entry.required_by { is_in_window(books, batch, record) }
    }

    ledger.settle(demands_of(findings, just_counted))
    just_counted = recount(edit findings, ledger, round + 1, books, budget, forecast)
    if just_counted.is_empty() { return Reconciliation { findings, ledger, rounds: round } }
    round += 1
  }
}

spec fn is_in_window(books: Books, batch: Int, record: Int) -> Bool {
  0 <= batch < books.batches.size
    and 0 <= record < books.records.size
    and books.batches[batch].covers(books.records[record].date)
}

spec fn Outcome.has(self, record: Size) -> Bool {
  match self {
    :counted(explanations) => explanations.uses.has(record)
    :too_large(_, pool) => pool.has(record)
  }
}

spec fn stay_in_windows(findings: [Finding], books: Books) -> Bool {
  every batch, finding in findings {
    every record: Size {
      if finding.outcome.has(record) { is_in_window(books, batch, record) }
    }
  }
}

pub fn no_forecast(_batch: Batch, _steps: i128) {}

pub fn Reconciliation.status(self, batch: Size) -> Status {
  claim (result is :conflict) == @ledger.in_conflict.has(batch)
  claim if result is :resolved {
    @findings[batch].outcome is :counted(found) and found.count.value() == 1
  }

  finding = @findings[batch]
  if @ledger.in_conflict.has(batch) { return :conflict }
  remaining = finding.outcome.count() else return :not_counted
  if remaining == nat(1) { return :resolved }
  if not remaining.is_zero() { return :ambiguous }
  if finding.round == 1 { :unexplained } else { :crowded_out }
}

pub fn Reconciliation.verdict(self, batch: Size, record: Size) -> Verdict {
  if not @ledger.is_open_to(batch, record) { return :cannot }
  :counted(explanations) = @findings[batch].outcome else return :unknown
  if explanations.count.is_zero() { return :unknown }
  times = explanations.uses.get(record) else return :cannot
  if times == explanations.count { :must } else { :may }
}

pub fn Outcome.count(self) -> Nat? {
  if self is :counted(explanations) { explanations.count } else { none }
}

// Counts again each batch that has lost a record that it might have used, and returns those
// batches.
fn recount(
  edit findings: [Finding],
  ledger: Ledger,
  round: Int,
  books: Books,
  budget: Cost,
  forecast: fn(Batch, i128),
) -> List<Size> {
  proved require stay_in_windows(findings, books)
  claim stay_in_windows(findings, books)

  var recounted = List<Size>()
  for batch in 0..findings.size {
    invariant stay_in_windows(findings, books)

    possible = findings[batch].outcome.possible_records()
    pool = possible.filter(record => ledger.is_open_to(batch, record))
    if pool.size == possible.size { continue }

    findings[batch].outcome = count(books.batches[batch], pool, books.records, budget, forecast)
    findings[batch].round = round
    recounted.push(batch)
    for record in possible {
      if ledger.entries[record].owner is some(rival) and rival != batch {
        findings[batch].rivals.add(rival)
        findings[rival].rivals.add(batch)
      }
    }
  }

  recounted
}

// Losing records only ever removes explanations, so a record that's in none can be left out for
// good.
fn Outcome.possible_records(self) -> List<Size> {
  claim every record in result { @has(record) }

  match self {
    :counted(explanations) => explanations.uses.keys()
    :too_large(_, pool) => pool
  }
}

// The records that are in every explanation of one of these batches.
fn demands_of(findings: [Finding], batches: [Size]) -> List<Demand> {
  claim every demand in result {
    demand.batch < findings.size and findings[demand.batch].outcome.has(demand.record)
  }

  var demands = List<Demand>()
  for batch in batches {
    :counted(explanations) = findings[batch].outcome else continue
    for record, times in explanations.uses {
      if times == explanations.count { demands.push(Demand { batch, record }) }
    }
  }

  demands
}

fn count(
  batch: Batch,
  pool: [Size],
  records: [Record],
  budget: Cost,
  forecast: fn(Batch, i128),
) -> Outcome {
  claim every record: Size {
    if result.has(record) { pool.has(record) }
  }

  amounts = pool.map(record => records[record].amount.units)
  found = tally.count(amounts, batch.total.units, batch.item_count, budget, steps => {
    forecast(batch, steps)
  }) catch shortage {
    return :too_large(shortage, pool)
  }

  var by_record = Map<Size, Nat>()
  for at, times in found.uses {
    if not times.is_zero() { by_record[pool[at]] = times }
  }

  :counted(Explanations { count: found.explanations, uses: by_record })
}
