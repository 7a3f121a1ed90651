// Why a batch that takes a record is cautioned about every other that required it.
part of reconcile

// The batch has competed for the record, demands it, or has it in a pool that's yet to be counted.
spec fn Finding.competes_for(self, record: Size) -> Bool {
  @competed_for.has(record) or match @outcome {
    :counted(found) => found.uses.get(record) == found.count
    :too_large(_, pool) => pool.has(record)
  }
}

// Whatever a batch has required, counted or not, is in the ledger or is competed for.
spec fn compete_for_all_required(
  books: Books,
  rounds: [Round],
  ledger: Ledger,
  findings: [Finding],
) -> Bool {
  opaque

  claim if rounds.is_empty() { result }

  every batch, finding in findings {
    every record, entry in ledger.entries {
      if has_required_counted_or_not(books, rounds, batch, record) {
        entry.required_by.has(batch) or finding.competes_for(record)
      }
    }
  }
}

// Since `before`, the batch has only stopped competing for records that it had demanded, or that
// some explanation does without.
spec fn Finding.still_competes(self, before: Finding, sets: [List<Size>]) -> Bool {
  every record: Size {
    was_in_pool = before.outcome is :too_large(_, pool) and pool.has(record)
    is_in_every_set = every set in sets { set.has(record) }
    if (before.competed_for.has(record) or was_in_pool) and is_in_every_set {
      @competes_for(record)
    }
  }
}

proof fn recount_forgets_nothing(
  books: Books,
  ledger: Ledger,
  batch: Size,
  before: Finding,
  after: Finding,
  pool: [Size],
) {
  spec sets = remaining(books, ledger, batch)

  require is_pool(books, batch, pool), after.outcome.is_count_of(books, batch, sets)
  require if after.outcome is :too_large(_, kept) { kept == pool }
  require every record in before.competed_for { after.competed_for.has(record) }
  require if before.outcome is :too_large(_, possible) {
    every record in possible {
      after.competed_for.has(record)
        or pool.has(record) and (after.outcome is not :counted(found) or found.count.value() > 0)
    }
  }

  claim after.still_competes(before, sets)

  prove every record in pool {
    if after.outcome is :counted(found) and is_in_all(sets, record) {
      found.uses.get(record) == found.count
    }
  } by {
    uses_in_all_or_any(sets, record)
    if after.outcome is :counted(found) and found.uses.get(record) is some(times) {
      times.equals_by_value(found.count)
    }
  }
}

proof fn required_for_good(
  books: Books,
  history: [Round],
  ledger: Ledger,
  batch: Size,
  record: Size,
) {
  require is_history_of(books, history, ledger),
    has_required_counted_or_not(books, history, batch, record)
  claim every set in remaining(books, ledger, batch) { set.has(record) }
}

proof fn Round.competes_if_required(self, books: Books, batch: Size, record: Size) {
  require are_current(books, @ledger, @findings), batch < @findings.size
  require is_in_all(remaining(books, @ledger, batch), record)
  claim is_confirmed(books, batch, record) or @findings[batch].competes_for(record)

  @demands_what_it_requires(books)
  prove remaining(books, @ledger, batch)[0].has(record)
}

proof fn competing_after_round(
  books: Books,
  history: [Round],
  round: Round,
  after: Ledger,
  findings: [Finding],
) {
  spec longer = history + [round]

  require are_current(books, round.ledger, round.findings)
  require compete_for_all_required(books, history, round.ledger, round.findings)
  require is_history_of(books, longer, after), are_heard_but(round.findings, after, [])
  require findings.size == round.findings.size,
    every batch, finding in findings {
      finding.still_competes(round.findings[batch], remaining(books, after, batch))
    }

  claim compete_for_all_required(books, longer, after, findings)

  prove follows_from(books, longer, after) and follows_from(books, history, round.ledger)
  prove every batch, finding in findings {
    every record, entry in after.entries {
      if has_required_counted_or_not(books, longer, batch, record) {
        entry.required_by.has(batch) or finding.competes_for(record)
      }
    }
  } by {
    if has_required_counted_or_not(books, longer, batch, record) {
      required_for_good(books, longer, after, batch, record)
      if not has_required_counted_or_not(books, history, batch, record) {
        round.competes_if_required(books, batch, record)
      }

      prove entry.required_by.has(batch) or round.findings[batch].competes_for(record)
    }
  }
}

// Each other batch that received one of these records has this one as a rival.
spec fn is_rival_for(rivals: [Set<Size>], ledger: Ledger, batch: Size, records: [Size]) -> Bool {
  every record in records {
    if ledger.entries.get(record) is some(entry) and entry.owner is some(taker) and taker != batch {
      rivals.get(taker) is some(others) and others.has(batch)
    }
  }
}

// A batch that has lost a record which it required has no explanation left, so it's troubled.
proof fn Reconciliation.loser_is_troubled(self, books: Books, batch: Size, record: Size) {
  require are_current(books, @ledger, @findings), is_history_of(books, @history, @ledger)
  require compete_for_all_required(books, @history, @ledger, @findings), batch < books.batches.size
  require record < @ledger.entries.size, not is_open(@ledger, batch, record)
  require has_required_counted_or_not(books, @history, batch, record)
  claim @findings[batch].competed_for.has(record) and @status(batch).is_troubled

  sets = remaining(books, @ledger, batch)
  required_for_good(books, @history, @ledger, batch, record)
  current_findings(books, @ledger, @findings)
  prove sets.is_empty()

  prove @findings[batch].competes_for(record)
}

proof fn Reconciliation.cautions_the_taker(self, books: Books, taker: Size, rivals: [Size]) {
  require are_current(books, @ledger, @findings), is_history_of(books, @history, @ledger)
  require compete_for_all_required(books, @history, @ledger, @findings), taker < books.batches.size
  require every batch, finding in @findings {
    is_rival_for(@rivals, @ledger, batch, finding.competed_for)
  }

  require rivals == @cautions(taker)
  claim every batch in 0..books.batches.size {
    if @took_required_record(books, taker, batch) { rivals.has(batch) }
  }

  prove every batch in 0..books.batches.size {
    every record, entry in @ledger.entries {
      if taker != batch
          and entry.owner == taker
          and has_required_counted_or_not(books, @history, batch, record) {
        rivals.has(batch)
      }
    }
  } by {
    if taker != batch
        and entry.owner == taker
        and has_required_counted_or_not(books, @history, batch, record) {
      @loser_is_troubled(books, batch, record)
      prove @rivals[taker].has(batch)
    }
  }
}
