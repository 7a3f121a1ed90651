// Counts every batch, hands out the certain matches, and repeats until nothing changes.
import big { Nat }
import ./answers { Answers }
import ./books { Batch, Books, Record }
import ./cost { Cost, Shortage }
import ./counting
import ./explanations {
  completes, count_completions, explains, explanations_among, is_in_all, is_in_any, is_increasing,
  is_within, are_amounts_of, same_members, subset_members, total_of, uses_in_all_or_any, uses_of,
  window_members, window_of,
}
import ./ledger { Demand, Entry, Ledger }
import ./modular { nat }
import ./ways { no_pin, sets_of, unit_of }

part cautions, rules
part proofs/findings, proofs/rounds, proofs/links, proofs/cautions, proofs/truth

// `uses` has each record that's in any explanation, and how many it's in. It leaves out the
// confirmed records, which are in them all.
pub data Explanations { count: Nat, uses: Map<Size, Nat> }

// A batch that's too large keeps the pool of records that it was to be counted from.
pub type Outcome = counted(Explanations) | too_large(shortage: Shortage, pool: List<Size>)

// What's known of one batch. Records and batches are named by their positions in the books.
pub data Finding {
  candidates: List<Size>,  // every record in its window
  confirmed: List<Size>,   // those of them that are confirmed to it
  outcome: Outcome,        // of its latest count
  round: Int = 1,          // when that was
  first_count: Nat?,       // from before any round handed out a record

  competed_for: List<Size> = [],  // records, as cautions.stet explains
}

pub data Reconciliation {
  findings: List<Finding>,
  ledger: Ledger,
  rivals: List<Set<Size>>,  // for each batch, those that it competed with
  rounds: Int,
  history: ProofOnly<List<Round>>,
}

// A status is troubled if it casts doubt on the batches that competed with this one for records.
pub table Status | label: Str    | is_troubled: Bool {
  resolved       | "resolved"    | false
  ambiguous      | "ambiguous"   | false
  conflict       | "in conflict" | true
  unexplained    | "unexplained" | true
  crowded_out    | "crowded out" | true
  not_counted    | "not counted" | true
}

// Whether a record belongs to a batch. It's unknown if the batch has no explanations to go by.
pub table Verdict | label: Str {
  must            | "must belong"
  may             | "may belong"
  unknown         | "unknown"
  cannot          | "cannot belong"
}

// `forecast` is told how many steps a batch's count is about to take, when that's known.
pub fn reconcile(
  books: Books,
  budget: Cost,
  forecast: fn(Batch, i128) = no_forecast,
) -> Reconciliation {
  require books.confirms_within_windows()
  claim result.findings.size == books.batches.size
  claim result.ledger.entries.size == books.records.size

  // A record only goes to a batch whose window it's in.
  claim every record, entry in result.ledger.entries {
    if entry.owner is some(batch) { is_in_window(books, batch, record) }
  } by {
    owners_are_allowed(books, result.history, result.ledger)
  }

  // A confirmed record is with its batch, whatever became of that, and no record is with a batch
  // that it's ruled out of.
  claim places_the_confirmed(books, result.ledger)
  claim every record, entry in result.ledger.entries {
    if entry.owner is some(batch) { not is_ruled_out(books, batch, record) }
  } by {
    owners_are_allowed(books, result.history, result.ledger)
  }

  // Each batch's count is of the explanations that remain when the rounds stop, and so is the
  // number that each record is in. Its first count is of all that it ever had.
  claim every batch, finding in result.findings {
    finding.is_true(books, result.ledger, batch)
  } by {
    current_findings(books, result.ledger, result.findings)
  }

  // Statuses and verdicts mean what they say about those explanations.
  claim every batch in 0..books.batches.size {
    result.is_true_status(books, batch, result.status(batch))
      and every record in 0..books.records.size {
        result.is_true_verdict(books, batch, record, result.verdict(books.answers, batch, record))
      }
  } by {
    result.reads_its_counts(books)
  }

  // A resolved batch has received the one explanation that remains, and nothing else. So its
  // records add up to its total, in the known number of items.
  claim every at, batch in books.batches {
    if result.status(at) is :resolved {
      records = received(result.ledger.entries, at)
      remaining(books, result.ledger, at) == [records] and explains(books.records, records, batch)
    }
  } by {
    result.resolves_whole_batches(books)
  }

  // The ledger has what's confirmed, what counted batches required and nothing else, and so did the
  // one that each round started from. No record is taken back, and the rounds only stop when
  // there's nothing more to require.
  claim result.history.size == result.rounds and is_history_of(books, result.history, result.ledger)
  claim result.has_heard_all(books)

  // If two counted batches both require one record, in any rounds, both are in conflict and neither
  // receives it.
  claim every record, entry in result.ledger.entries {
    every a: Size {
      every b: Size {
        if a != b
            and has_required(books, result.history, a, record)
            and has_required(books, result.history, b, record) {
          result.ledger.in_conflict.has(a) and entry.owner is none
        }
      }
    }
  } by {
    contests_are_conflicts(books, result.history, result.ledger)
  }

  // The same for the books as they were given, without relying on `history` to say who was counted.
  claim every record, entry in result.ledger.entries {
    every a: Size {
      every b: Size {
        if a != b
            and required_at_first(books, result.findings, a, record)
            and required_at_first(books, result.findings, b, record) {
          result.ledger.in_conflict.has(a) and entry.owner is none
        }
      }
    }
  } by {
    first_round_requires(books, result.history, result.ledger, result.findings)
  }

  // A batch that takes a record is cautioned about every other that required it in any round, which
  // can only be one that wasn't counted then.
  claim every taker in 0..books.batches.size {
    if result.cautions(taker) returns rivals {
      every rival in 0..books.batches.size {
        if result.took_required_record(books, taker, rival) { rivals.has(rival) }
      }
    }
  } by {
    if result.cautions(taker) returns rivals { result.cautions_the_taker(books, taker, rivals) }
  }

  // If the books are sound and the answers are true, then whichever way the records really were
  // divided, none goes to the wrong batch, no batch is in conflict, and no batch loses its true
  // explanation.
  claim every truth: Truth {
    if truth.fits(books) { truth.is_respected_by(books, result.ledger) }
  } by {
    sound_books(books, result.history, result.ledger)
  }

  // A batch is linked to just the records that must belong to it, less any that its conflict holds
  // back. A resolved batch's links add up to its total, in the known number of items.
  claim every at, batch in books.batches {
    if result.linked_to(books.answers, at) returns linked {
      result.are_true_links(books, at, linked)
        and if result.status(at) is :resolved { explains(books.records, linked, batch) }
    }
  } by {
    if result.linked_to(books.answers, at) returns linked {
      result.links_what_must_belong(books, at, linked)
    }
  }

  // Whatever the books say, loading the links attaches no record to two batches.
  claim every a in 0..books.batches.size {
    every b in 0..a {
      every record in result.linked_to(books.answers, a) {
        not result.linked_to(books.answers, b).has(record)
      }
    }
  }

  var ledger = first_ledger(books), round = 1
  var findings = first_findings(books, proof_only(ledger), budget, forecast)
  var just_counted = List.filled_by(findings.size, batch => Size(batch))
  spec var history = List<Round>()
  loop {
    // The ledger is what the earlier rounds made it.
    invariant history.size == round - 1 and is_history_of(books, history, ledger)

    // The counts are of what remains, and what a batch once required it still does.
    invariant are_current(books, ledger, findings) and are_still_required(books, ledger)

    // The first counts are the first round's.
    invariant have_first_counts(findings, history.first()?.findings else findings)

    // Only the new counts can demand anything more.
    invariant are_heard_but(findings, ledger, just_counted)

    // A batch that isn't counted competes for all that it requires.
    invariant compete_for_all_required(books, history, ledger, findings)

    spec this_round = Round { findings, ledger }
    ledger.settle(demands_of(findings, just_counted))
    proof after_round(books, history, this_round, just_counted, ledger)
    just_counted = recount(edit findings, ledger, round + 1, books, budget, forecast)
    proof competing_after_round(books, history, this_round, ledger, findings)
    spec history = history + [this_round]
    if just_counted.is_empty() {
      rivals = rivals_of(findings, ledger)
      return Reconciliation {
        findings,
        ledger,
        rivals,
        rounds: round,
        history: proof_only(history),
      }
    }

    round += 1
  }
}

// A batch receives its confirmed records before any is counted, so nothing can hold them back.
fn first_ledger(books: Books) -> Ledger {
  claim result.entries.size == books.records.size and places_the_confirmed(books, result)
  claim every record, entry in result.entries {
    every batch: Size {
      entry.required_by.has(batch) == is_confirmed(books, batch, record)
    }
  }

  var ledger = Ledger.new(books.records.size)
  demands = books.answers.confirmed_to.map((record, batch) => Demand { batch, record })
  ledger.settle(demands)
  proof first_ledger_places(books, ledger, demands)
  ledger
}

fn first_findings(
  books: Books,
  ledger: ProofOnly<Ledger>,
  budget: Cost,
  forecast: fn(Batch, i128),
) -> List<Finding> {
  proved require confirmed_are_candidates(books) and has_only_the_confirmed(books, ledger)
  claim are_current(books, ledger, result) and have_first_counts(result, result)

  var findings = List<Finding>()
  for at, batch in books.batches {
    invariant findings.size == at and every i, finding in findings {
      finding.is_sound(books, ledger, i) and is_free(ledger, i, finding.outcome.pool())
    }

    candidates = batch.candidates(books.records)
    proof candidates_are_window(books, at, candidates)
    confirmed = candidates.filter(record => books.answers.confirms(at, record))
    pool = candidates.filter(record => books.answers.leaves_open(at, record))
    proof first_pool(books, at, confirmed, pool)
    outcome = count(books, at, confirmed, pool, budget, forecast)
    findings.push(Finding { candidates, confirmed, outcome, first_count: outcome.count() })
    proof first_finding(books, ledger, at, findings[at])
  }

  findings
}

pub fn no_forecast(_batch: Batch, _steps: i128) {}

pub fn Reconciliation.status(self, batch: Size) -> Status {
  claim (result is :conflict) == @ledger.in_conflict.has(batch)
  claim if result is :resolved {
    @findings[batch].outcome is :counted(found) and found.count.value() == 1
  }

  finding = @findings[batch]
  if @ledger.in_conflict.has(batch) { return :conflict }
  remaining = finding.outcome.count() else return :not_counted
  if remaining == nat(1) { return :resolved }
  if not remaining.is_zero() { return :ambiguous }
  if finding.round == 1 { :unexplained } else { :crowded_out }
}

pub fn Reconciliation.verdict(self, answers: Answers, batch: Size, record: Size) -> Verdict {
  if answers.confirms(batch, record) { return :must }
  if answers.excludes(batch, record) or not @ledger.is_open_to(batch, record) { return :cannot }
  :counted(explanations) = @findings[batch].outcome else return :unknown
  if explanations.count.is_zero() { return :unknown }
  times = explanations.uses.get(record) else return :cannot
  if times == explanations.count { :must } else { :may }
}

// The records to load into a batch, in the books' order. Neither test implies the other: a conflict
// holds back records that must belong, and a batch can lose its explanations after receiving some.
pub fn Reconciliation.linked_to(self, answers: Answers, batch: Size) -> List<Size> {
  @findings[batch].candidates.filter(record => {
    @ledger.entries[record].owner == batch and @verdict(answers, batch, record) is :must
  })
}

pub fn Outcome.count(self) -> Nat? {
  if self is :counted(explanations) { explanations.count } else { none }
}

// Counts again each batch that has lost a record that it might have used, and returns those
// batches.
fn recount(
  edit findings: [Finding],
  ledger: Ledger,
  round: Int,
  books: Books,
  budget: Cost,
  forecast: fn(Batch, i128),
) -> List<Size> {
  proved require are_sound(books, ledger, findings) and round > 1
  claim are_current(books, ledger, findings)
  claim every batch, finding in findings {
    finding.first_count == (old findings)[batch].first_count
  }

  claim every batch, finding in findings {
    result.has(batch) or identical(finding.outcome, (old findings)[batch].outcome)
  }

  claim every batch, finding in findings {
    finding.still_competes((old findings)[batch], remaining(books, ledger, batch))
  }

  var recounted = List<Size>()
  for batch in 0..findings.size {
    // Every finding stays true, whether or not its turn has come.
    invariant are_sound(books, ledger, findings)

    // No batch drops a record that it may have required.
    invariant every other, finding in findings {
      finding.still_competes((old findings)[other], remaining(books, ledger, other))
    }

    // A turn only changes its own batch.
    invariant every other in batch..findings.size {
      identical(findings[other], (old findings)[other])
    }

    // Each new outcome is listed.
    invariant every other, finding in findings {
      recounted.has(other) or identical(finding.outcome, (old findings)[other].outcome)
    }

    possible = findings[batch].outcome.possible_records()
    pool = possible.filter(record => ledger.is_open_to(batch, record))
    proof smaller_pool(books, ledger, batch, findings[batch], pool)
    if pool.size == possible.size { continue }

    spec before = findings[batch]
    outcome = count(books, batch, findings[batch].confirmed, pool, budget, forecast)
    edit finding = findings[batch]
    finding.competed_for.append(newly_competed_for(finding.outcome, outcome, ledger, batch))
    finding.outcome = outcome
    finding.round = round
    proof recount_forgets_nothing(books, ledger, batch, before, findings[batch], pool)
    recounted.push(batch)
  }

  recounted
}

// Losing records only ever removes explanations, so a record that's in none can be left out for
// good.
fn Outcome.possible_records(self) -> List<Size> {
  claim result == @pool()

  match self {
    :counted(explanations) => explanations.uses.keys()
    :too_large(_, pool) => pool
  }
}

// The records that are in every explanation of one of these batches.
fn demands_of(findings: [Finding], batches: [Size]) -> List<Demand> {
  claim every demand: Demand {
    result.has(demand)
      == (batches.has(demand.batch) and is_demanded(findings, demand.batch, demand.record))
  }

  var demands = List<Demand>()
  for at, batch in batches {
    :counted(explanations) = findings[batch].outcome else continue
    for record, times in explanations.uses {
      invariant every demand: Demand {
        is_done = demand.batch == batch and not _rest.has(demand.record)
        demands.has(demand)
          == ((batches[..at].has(demand.batch) or is_done)
            and is_demanded(findings, demand.batch, demand.record))
      }

      if times == explanations.count { demands.push(Demand { batch, record }) }
    }
  }

  demands
}

// Counts the ways to complete the confirmed records with some from the pool.
fn count(
  books: Books,
  batch: Size,
  confirmed: [Size],
  pool: [Size],
  budget: Cost,
  forecast: fn(Batch, i128),
) -> Outcome {
  proved require are_the_confirmed(books, batch, confirmed) and is_pool(books, batch, pool)
  claim result.stands_for(books, batch, drawn_from(books, batch, pool))
  claim is_within(result.pool(), pool) and if result is :too_large(_, kept) { kept == pool }

  given = books.batches[batch]
  amounts = pool.map(record => books.records[record].amount.units)
  total = given.total.units - confirmed.sum(record => i128(books.records[record].amount.units))
  item_count = given.item_count.map(size => size - confirmed.size)
  found = counting.count(amounts, total, item_count, budget, steps => {
    forecast(given, steps)
  }) catch shortage {
    return :too_large(shortage, pool)
  }

  spec sets = drawn_from(books, batch, pool)
  prove total == given.total.units - total_of(books.records, confirmed)
  proof count_drawn(books, batch, confirmed, pool, amounts, no_pin)
  prove every at, record in pool { found.uses[at].value() == uses_of(sets, record) } by {
    count_drawn(books, batch, confirmed, pool, amounts, at)
  }

  outcome =
    Outcome.counted(Explanations { count: found.explanations, uses: by_record(pool, found.uses) })
  prove every record: Size {
    pool.has(record) or is_confirmed(books, batch, record) or uses_of(sets, record) == 0
  } by {
    uses_in_all_or_any(sets, record)
  }

  proof drop_unused(books, batch, pool, outcome)
  outcome
}

// Leaves out the records that are in no explanation.
fn by_record(pool: [Size], uses: [Nat]) -> Map<Size, Nat> {
  proved require is_increasing(pool) and uses.size == pool.size
  claim is_increasing(result.keys()) and is_within(result.keys(), pool)
  claim every at, record in pool {
    result.get(record) == if uses[at].value() == 0 { none } else { some(uses[at]) }
  }

  var found = Map<Size, Nat>()
  for at, times in uses {
    invariant is_increasing(found.keys()) and is_within(found.keys(), pool[..at])
    invariant every i in 0..at {
      found.get(pool[i]) == if uses[i].value() == 0 { none } else { some(uses[i]) }
    }

    if not times.is_zero() { found[pool[at]] = times }
  }

  found
}
