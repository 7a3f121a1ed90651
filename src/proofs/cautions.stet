// Why a batch that takes a record is cautioned about every other that required it.
part of reconcile

// The batch demands the record, has competed for it, or may yet do one of those.
spec fn Finding.has_stake_in(self, record: Size) -> Bool {
  @competed_for.has(record) or match @outcome {
    :counted(found) => found.uses.get(record) == found.count
    :too_large(_, pool) => pool.has(record)
  }
}

spec fn are_needs_known(
  books: Books,
  rounds: [Round],
  ledger: Ledger,
  findings: [Finding],
) -> Bool {
  opaque

  claim if rounds.is_empty() { result }

  every batch, finding in findings {
    every record, entry in ledger.entries {
      if has_needed(books, rounds, batch, record) {
        entry.required_by.has(batch) or finding.has_stake_in(record)
      }
    }
  }
}

// Counting again loses no stake, but for one that was heard or that an explanation does without.
spec fn keeps_stakes(sets: [List<Size>], before: Finding, after: Finding) -> Bool {
  every record: Size {
    is_unheard =
      before.competed_for.has(record) or before.outcome is :too_large(_, pool) and pool.has(record)
    if is_unheard and (every set in sets { set.has(record) }) { after.has_stake_in(record) }
  }
}

spec fn keep_their_stakes(
  books: Books,
  ledger: Ledger,
  before: [Finding],
  after: [Finding],
) -> Bool {
  before.size == after.size and every batch, finding in after {
    keeps_stakes(remaining(books, ledger, batch), before[batch], finding)
  }
}

proof fn stakes_are_kept(
  books: Books,
  ledger: Ledger,
  batch: Size,
  before: Finding,
  after: Finding,
  pool: [Size],
) {
  spec sets = remaining(books, ledger, batch)

  require is_pool(books, batch, pool), after.outcome.is_count_of(books, batch, sets)
  require if after.outcome is :too_large(_, kept) { kept == pool }
  require every record in before.competed_for { after.competed_for.has(record) }
  require if before.outcome is :too_large(_, possible) {
    every record in possible {
      after.competed_for.has(record)
        or pool.has(record) and (after.outcome is not :counted(found) or found.count.value() > 0)
    }
  }

  claim keeps_stakes(sets, before, after)

  prove every record in pool {
    if after.outcome is :counted(found) and is_in_all(sets, record) {
      found.uses.get(record) == found.count
    }
  } by {
    uses_in_all_or_any(sets, record)
    if after.outcome is :counted(found) and found.uses.get(record) is some(times) {
      times.equals_by_value(found.count)
    }
  }
}

proof fn stays_needed(books: Books, history: [Round], ledger: Ledger, batch: Size, record: Size) {
  require is_history_of(books, history, ledger), has_needed(books, history, batch, record)
  claim every set in remaining(books, ledger, batch) { set.has(record) }
}

proof fn Round.knows_its_needs(self, books: Books, batch: Size, record: Size) {
  require are_current(books, @ledger, @findings), batch < @findings.size
  require is_in_all(remaining(books, @ledger, batch), record)
  claim is_confirmed(books, batch, record) or @findings[batch].has_stake_in(record)

  @demands_what_it_requires(books)
  prove remaining(books, @ledger, batch)[0].has(record)
}

proof fn needs_stay_known(
  books: Books,
  history: [Round],
  round: Round,
  after: Ledger,
  findings: [Finding],
) {
  spec longer = history + [round]

  require are_current(books, round.ledger, round.findings)
  require are_needs_known(books, history, round.ledger, round.findings)
  require is_history_of(books, longer, after), are_heard_but(round.findings, after, [])
  require keep_their_stakes(books, after, round.findings, findings)

  claim are_needs_known(books, longer, after, findings)

  prove follows_from(books, longer, after) and follows_from(books, history, round.ledger)
  prove every batch, finding in findings {
    every record, entry in after.entries {
      if has_needed(books, longer, batch, record) {
        entry.required_by.has(batch) or finding.has_stake_in(record)
      }
    }
  } by {
    if has_needed(books, longer, batch, record) {
      stays_needed(books, longer, after, batch, record)
      if not has_needed(books, history, batch, record) {
        round.knows_its_needs(books, batch, record)
      }

      prove entry.required_by.has(batch) or round.findings[batch].has_stake_in(record)
    }
  }
}

// Each other batch that received one of these records has this one as a rival.
spec fn is_rival_for(rivals: [Set<Size>], ledger: Ledger, batch: Size, records: [Size]) -> Bool {
  every record in records {
    if ledger.entries.get(record) is some(entry) and entry.owner is some(taker) and taker != batch {
      rivals.get(taker) is some(others) and others.has(batch)
    }
  }
}

// A batch that has lost a record which it needed has no explanation left, so it's troubled.
proof fn Reconciliation.remembers_the_loss(self, books: Books, batch: Size, record: Size) {
  require are_current(books, @ledger, @findings), is_history_of(books, @history, @ledger)
  require are_needs_known(books, @history, @ledger, @findings), batch < books.batches.size
  require record < @ledger.entries.size, not is_open(@ledger, batch, record)
  require has_needed(books, @history, batch, record)
  claim @findings[batch].competed_for.has(record) and @status(batch).is_troubled

  sets = remaining(books, @ledger, batch)
  stays_needed(books, @history, @ledger, batch, record)
  current_findings(books, @ledger, @findings)
  prove sets.is_empty()

  prove @findings[batch].has_stake_in(record)
}

proof fn Reconciliation.cautions_of_the_deprived(self, books: Books, taker: Size, rivals: [Size]) {
  require are_current(books, @ledger, @findings), is_history_of(books, @history, @ledger)
  require are_needs_known(books, @history, @ledger, @findings), taker < books.batches.size
  require every batch, finding in @findings {
    is_rival_for(@rivals, @ledger, batch, finding.competed_for)
  }

  require rivals == @cautions(taker)
  claim every batch in 0..books.batches.size {
    if @has_deprived(books, taker, batch) { rivals.has(batch) }
  }

  prove every batch in 0..books.batches.size {
    every record, entry in @ledger.entries {
      if taker != batch and entry.owner == taker and has_needed(books, @history, batch, record) {
        rivals.has(batch)
      }
    }
  } by {
    if taker != batch and entry.owner == taker and has_needed(books, @history, batch, record) {
      @remembers_the_loss(books, batch, record)
      prove @rivals[taker].has(batch)
    }
  }
}
