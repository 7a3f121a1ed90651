// The terms that `reconcile`'s claims are stated in. None of this is compiled.
part of reconcile

spec fn is_in_window(books: Books, batch: Int, record: Int) -> Bool {
  0 <= batch < books.batches.size
    and 0 <= record < books.records.size
    and books.batches[batch].covers(books.records[record].date)
}

// Every set of the records in a batch's window that makes its total and its items.
spec fn matching_sets(books: Books, batch: Size) -> [List<Size>] {
  given = books.batches.get(batch) else return []
  explanations_among(books.records, window_of(books.records, given), given)
}

spec fn is_confirmed(books: Books, batch: Size, record: Size) -> Bool {
  books.answers.confirmed_to.get(record) == batch
}

spec fn is_ruled_out(books: Books, batch: Size, record: Size) -> Bool {
  books.answers.ruled_out.has((batch, record))
}

// The set has every record that's confirmed to the batch, and none that's ruled out of it or
// confirmed to another.
spec fn agrees_with_answers(books: Books, batch: Size, set: [Size]) -> Bool {
  (every record, owner in books.answers.confirmed_to { set.has(record) == (owner == batch) })
    and every record in set { not is_ruled_out(books, batch, record) }
}

spec fn all_explanations(books: Books, batch: Size) -> [List<Size>] {
  matching_sets(books, batch).filter(set => agrees_with_answers(books, batch, set))
}

spec fn places_the_confirmed(books: Books, ledger: Ledger) -> Bool {
  every record, batch in books.answers.confirmed_to {
    record < ledger.entries.size and ledger.entries[record].owner == batch
  }
}

spec fn is_open(ledger: Ledger, batch: Size, record: Size) -> Bool {
  ledger.entries.get(record) is some(entry) and (entry.owner is none or entry.owner == batch)
}

spec fn is_free(ledger: Ledger, batch: Size, set: [Size]) -> Bool {
  every record in set { is_open(ledger, batch, record) }
}

// The explanations that have no record which went to another batch.
spec fn remaining(books: Books, ledger: Ledger, batch: Size) -> [List<Size>] {
  all_explanations(books, batch).filter(set => is_free(ledger, batch, set))
}

// A batch that's too large says nothing of its explanations. A confirmed record needs no number.
spec fn Outcome.is_count_of(self, books: Books, batch: Size, sets: [List<Size>]) -> Bool {
  :counted(found) = self else return true
  found.count.value() == sets.size and every record: Size {
    if found.uses.get(record) is some(times) {
      times.value() == uses_of(sets, record) > 0
    } else {
      uses_of(sets, record) == 0 or is_confirmed(books, batch, record)
    }
  }
}

spec fn Finding.is_true(self, books: Books, ledger: Ledger, batch: Size) -> Bool {
  batch < books.batches.size
    and @candidates == window_of(books.records, books.batches[batch])
    and @outcome.is_count_of(books, batch, remaining(books, ledger, batch))
    and (@first_count is not some(first) or first.value() == all_explanations(books, batch).size)
}

spec fn Reconciliation.is_true_status(self, books: Books, batch: Size, status: Status) -> Bool {
  finding = @findings.get(batch) else return false
  sets = remaining(books, @ledger, batch)
  if @ledger.in_conflict.has(batch) { return status is :conflict }
  if finding.outcome is :too_large(_, _) { return status is :not_counted }
  if sets.size == 1 { return status is :resolved }
  if sets.size > 1 { return status is :ambiguous }
  status is :crowded_out or status is :unexplained and all_explanations(books, batch).is_empty()
}

spec fn Reconciliation.is_true_verdict(
  self,
  books: Books,
  batch: Size,
  record: Size,
  verdict: Verdict,
) -> Bool {
  finding = @findings.get(batch) else return false
  sets = remaining(books, @ledger, batch)
  if is_confirmed(books, batch, record) {
    return verdict is :must and every set in sets { set.has(record) }
  }

  if is_ruled_out(books, batch, record) or books.answers.confirmed_to.has(record) {
    return verdict is :cannot and not is_in_any(sets, record)
  }

  match verdict {
    :must => is_in_all(sets, record)
    :may => is_in_any(sets, record) and not is_in_all(sets, record)
    :cannot => not is_in_any(sets, record)
    :unknown => finding.outcome is :too_large(_, _) or sets.is_empty()
  }
}

// They're in the books' order, once each, and the batch has received them all.
spec fn Reconciliation.are_true_links(self, books: Books, batch: Size, linked: [Size]) -> Bool {
  now = Round { findings: @findings, ledger: @ledger }
  is_increasing(linked) and every record: Size {
    is_received = @ledger.entries.get(record) is some(entry) and entry.owner == batch
    is_held_back = @ledger.in_conflict.has(batch) and not is_received
    is_deduced = now.requires(books, batch, record) and not is_held_back
    linked.has(record) == (is_confirmed(books, batch, record) or is_deduced)
      and if linked.has(record) { is_received }
  }
}

// How things stood when a round began.
pub spec data Round { findings: List<Finding>, ledger: Ledger }

// The batch is counted, and the record is in every explanation that it has left.
spec fn Round.requires(self, books: Books, batch: Size, record: Size) -> Bool {
  @findings.get(batch) is some(finding)
    and finding.outcome is :counted(_)
    and is_in_all(remaining(books, @ledger, batch), record)
}

spec fn has_required(books: Books, rounds: [Round], batch: Size, record: Size) -> Bool {
  any round in rounds { round.requires(books, batch, record) }
}

// In one of these rounds, the record was in every explanation that the batch had left, whether or
// not it was counted.
spec fn has_required_counted_or_not(
  books: Books,
  rounds: [Round],
  batch: Size,
  record: Size,
) -> Bool {
  any round in rounds { is_in_all(remaining(books, round.ledger, batch), record) }
}

// The taker has received a record that the other batch required.
spec fn Reconciliation.took_required_record(self, books: Books, taker: Size, batch: Size) -> Bool {
  taker != batch and any record, entry in @ledger.entries {
    entry.owner == taker and has_required_counted_or_not(books, @history, batch, record)
  }
}

// The batch has a first count, and the record is in every explanation that it ever had.
spec fn required_at_first(books: Books, findings: [Finding], batch: Size, record: Size) -> Bool {
  findings.get(batch) is some(finding)
    and finding.first_count is not none
    and is_in_all(all_explanations(books, batch), record)
}

// The ledger has exactly what's confirmed or these rounds required, and has handed over all of it,
// except to batches in conflict. Its own claims say that nothing else is handed over, or in
// conflict.
spec fn follows_from(books: Books, rounds: [Round], ledger: Ledger) -> Bool {
  ledger.entries.size == books.records.size and every record, entry in ledger.entries {
    every batch: Size {
      entry.required_by.has(batch)
          == (is_confirmed(books, batch, record) or has_required(books, rounds, batch, record))
        and if entry.required_by.has(batch) {
          entry.owner == batch or ledger.in_conflict.has(batch)
        }
    }
  }
}

spec fn keeps_owners(before: Ledger, after: Ledger) -> Bool {
  after.entries.size == before.entries.size and every record, entry in before.entries {
    entry.owner is none or after.entries[record].owner == entry.owner
  }
}

spec fn is_history_of(books: Books, history: [Round], ledger: Ledger) -> Bool {
  opaque

  follows_from(books, history, ledger) and every at, round in history {
    follows_from(books, history[..at], round.ledger) and keeps_owners(round.ledger, ledger)
  }
}

// Another round would require nothing new.
spec fn Reconciliation.has_heard_all(self, books: Books) -> Bool {
  next = Round { findings: @findings, ledger: @ledger }
  every record, entry in @ledger.entries {
    every batch: Size {
      if next.requires(books, batch, record) { entry.required_by.has(batch) }
    }
  }
}

// The positions of the records that went to a batch.
spec fn received(entries: [Entry], batch: Size) -> [Size] {
  entry = entries.last() else return []
  received(entries[..entries.size - 1], batch)
    + if entry.owner == batch { [Size(entries.size - 1)] } else { [] }
}

// The records that each batch really had.
spec data Truth { sets: List<List<Size>> }

spec fn Truth.has(self, batch: Size, record: Size) -> Bool {
  @sets.get(batch) is some(set) and set.has(record)
}

// Every answer is true, each batch's records explain it, and no record is in two batches.
spec fn Truth.fits(self, books: Books) -> Bool {
  (every record, batch in books.answers.confirmed_to { @has(batch, record) })
    and (every pair in books.answers.ruled_out { not @has(pair.0, pair.1) })
    and @sets.size == books.batches.size
    and every batch in 0..books.batches.size {
      matching_sets(books, batch).has(@sets[batch]) and every other in 0..books.batches.size {
        other == batch or every record in @sets[batch] { not @sets[other].has(record) }
      }
    }
}

spec fn Truth.is_respected_by(self, books: Books, ledger: Ledger) -> Bool {
  (every batch: Size { not ledger.in_conflict.has(batch) })
    and (every record, entry in ledger.entries {
      if entry.owner is some(batch) { @has(batch, record) }
    })
    and every batch in 0..books.batches.size {
      @sets.get(batch) is some(set) and remaining(books, ledger, batch).has(set)
    }
}
