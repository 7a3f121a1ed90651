// Counts every batch, hands out the certain matches, and repeats until nothing changes.
import big { Nat }
import ./books { Batch, Books, Record }
import ./cost { Cost, Shortage }
import ./ledger { Demand, Ledger }
import ./modular { nat }
import ./tally

// `uses` has each record that's in any explanation, and how many it's in.
pub data Explanations { count: Nat, uses: Map<Size, Nat> }

// A batch that's too large keeps the pool of records that it was to be counted from.
pub type Outcome = counted(Explanations) | too_large(shortage: Shortage, pool: List<Size>)

// What's known of one batch. Records and batches are named by their positions in the books.
pub data Finding {
  candidates: List<Size>,  // every record in its window
  outcome: Outcome,        // of its latest count
  round: Int = 1,          // when that was
  first_count: Nat?,       // from before any record was handed out

  // The batches that it has lost a possible record to, or taken one from.
  rivals: Set<Size> = Set(),
}

pub data Reconciliation { findings: List<Finding>, ledger: Ledger, rounds: Int }

// A status is troubled if it casts doubt on the batches that competed with this one for records.
pub table Status | label: Str    | is_troubled: Bool {
  resolved       | "resolved"    | false
  ambiguous      | "ambiguous"   | false
  conflict       | "in conflict" | true
  unexplained    | "unexplained" | true
  crowded_out    | "crowded out" | true
  not_counted    | "not counted" | true
}

// Whether a record belongs to a batch. It's unknown if the batch has no explanations to go by.
pub table Verdict | label: Str {
  must            | "must belong"
  may             | "may belong"
  unknown         | "unknown"
  cannot          | "cannot belong"
}

// `forecast` is told how many steps a batch's count is about to take, when that's known.
pub fn reconcile(
  books: Books,
  budget: Cost,
  forecast: fn(Batch, i128) = no_forecast,
) -> Reconciliation {
  findings = books.batches.map(batch => {
    candidates = batch.candidates(books.records)
    outcome = count(batch, candidates, books.records, budget, forecast)
    Finding { candidates, outcome, first_count: outcome.count() }
  })

  var state = Reconciliation { findings, ledger: Ledger.new(books.records.size), rounds: 1 }
  var just_counted = List.filled_by(findings.size, batch => Size(batch))
  loop {
    state.ledger.settle(just_counted.flat_map(batch => state.findings[batch].demands(batch)))
    just_counted = state.recount(books, budget, forecast)
    if just_counted.is_empty() { return state }
    state.rounds += 1
  }
}

pub fn no_forecast(_batch: Batch, _steps: i128) {}

pub fn Reconciliation.status(self, batch: Size) -> Status {
  finding = @findings[batch]
  if @ledger.in_conflict.has(batch) { return :conflict }
  remaining = finding.outcome.count() else return :not_counted
  if remaining == nat(1) { return :resolved }
  if not remaining.is_zero() { return :ambiguous }
  if finding.round == 1 { :unexplained } else { :crowded_out }
}

pub fn Reconciliation.verdict(self, batch: Size, record: Size) -> Verdict {
  if not @ledger.is_open_to(batch, record) { return :cannot }
  :counted(explanations) = @findings[batch].outcome else return :unknown
  if explanations.count.is_zero() { return :unknown }
  times = explanations.uses.get(record) else return :cannot
  if times == explanations.count { :must } else { :may }
}

pub fn Outcome.count(self) -> Nat? {
  if self is :counted(explanations) { explanations.count } else { none }
}

// Counts again each batch that has lost a record that it might have used, and returns those
// batches.
fn Reconciliation.recount(
  edit self,
  books: Books,
  budget: Cost,
  forecast: fn(Batch, i128),
) -> List<Size> {
  var recounted = List<Size>()
  for batch in 0..@findings.size {
    var pool = List<Size>(), lost_to = Set<Size>()
    for record in @findings[batch].outcome.possible_records() {
      owner = @ledger.entries[record].owner else batch
      if owner == batch { pool.push(record) } else { lost_to.add(owner) }
    }

    if lost_to.is_empty() { continue }
    for rival in lost_to {
      @findings[batch].rivals.add(rival)
      @findings[rival].rivals.add(batch)
    }

    @findings[batch].outcome = count(books.batches[batch], pool, books.records, budget, forecast)
    @findings[batch].round = @rounds + 1
    recounted.push(batch)
  }

  recounted
}

// Losing records only ever removes explanations, so a record that's in none can be left out for
// good.
fn Outcome.possible_records(self) -> List<Size> {
  match self {
    :counted(explanations) => explanations.uses.keys()
    :too_large(_, pool) => pool
  }
}

fn Finding.demands(self, batch: Size) -> List<Demand> {
  :counted(explanations) = @outcome else return []
  explanations.uses.filter_map((record, times) => {
    if times == explanations.count { Demand { batch, record } } else { none }
  })
}

fn count(
  batch: Batch,
  pool: [Size],
  records: [Record],
  budget: Cost,
  forecast: fn(Batch, i128),
) -> Outcome {
  amounts = pool.map(record => records[record].amount.units)
  found = tally.count(amounts, batch.total.units, batch.item_count, budget, steps => {
    forecast(batch, steps)
  }) catch shortage {
    return :too_large(shortage, pool)
  }

  var by_record = Map<Size, Nat>()
  for at, times in found.uses {
    if not times.is_zero() { by_record[pool[at]] = times }
  }

  :counted(Explanations { count: found.explanations, uses: by_record })
}
