// Why each batch's count is of the explanations that it has left.
part of reconcile

// The records that the next count would start from.
spec fn Outcome.pool(self) -> [Size] {
  match self {
    :counted(explanations) => explanations.uses.keys()
    :too_large(_, pool) => pool
  }
}

spec fn confirmed_are_candidates(books: Books) -> Bool {
  every record, batch in books.answers.confirmed_to { is_in_window(books, batch, record) }
}

spec fn has_only_the_confirmed(books: Books, ledger: Ledger) -> Bool {
  ledger.entries.size == books.records.size and every record, entry in ledger.entries {
    entry.owner == books.answers.confirmed_to.get(record)
  }
}

spec fn are_the_confirmed(books: Books, batch: Size, confirmed: [Size]) -> Bool {
  batch < books.batches.size
    and is_increasing(confirmed)
    and (every record in confirmed { is_in_window(books, batch, record) })
    and every record: Size { confirmed.has(record) == is_confirmed(books, batch, record) }
}

// Candidates that no answer has settled for this batch.
spec fn is_pool(books: Books, batch: Size, pool: [Size]) -> Bool {
  is_increasing(pool) and every record in pool {
    is_in_window(books, batch, record)
      and not books.answers.confirmed_to.has(record)
      and not is_ruled_out(books, batch, record)
  }
}

spec fn is_drawn_from(books: Books, batch: Size, set: [Size], pool: [Size]) -> Bool {
  every record in set { pool.has(record) or is_confirmed(books, batch, record) }
}

// The explanations that need nothing but the confirmed records and the pool.
spec fn drawn_from(books: Books, batch: Size, pool: [Size]) -> [List<Size>] {
  all_explanations(books, batch).filter(set => is_drawn_from(books, batch, set, pool))
}

// The outcome is right about its pool, which has every unconfirmed record of these sets.
spec fn Outcome.stands_for(self, books: Books, batch: Size, sets: [List<Size>]) -> Bool {
  is_pool(books, batch, @pool())
    and @is_count_of(books, batch, drawn_from(books, batch, @pool()))
    and every set in sets { is_drawn_from(books, batch, set, @pool()) }
}

// This stays true while records are handed out, even before the batch is counted again.
spec fn Finding.is_sound(self, books: Books, ledger: Ledger, batch: Size) -> Bool {
  batch < books.batches.size
    and @outcome.stands_for(books, batch, remaining(books, ledger, batch))
    and @candidates == window_of(books.records, books.batches[batch])
    and are_the_confirmed(books, batch, @confirmed)
    and (@first_count is not some(first) or first.value() == all_explanations(books, batch).size)
    and (@round != 1 or @outcome.count() == @first_count)
}

spec fn are_sound(books: Books, ledger: Ledger, findings: [Finding]) -> Bool {
  findings.size == books.batches.size
    and ledger.entries.size == books.records.size
    and places_the_confirmed(books, ledger)
    and every batch, finding in findings { finding.is_sound(books, ledger, batch) }
}

spec fn are_current(books: Books, ledger: Ledger, findings: [Finding]) -> Bool {
  are_sound(books, ledger, findings)
    and every batch, finding in findings { is_free(ledger, batch, finding.outcome.pool()) }
}

proof fn candidates_are_window(books: Books, batch: Size, candidates: [Size]) {
  require batch < books.batches.size,
    every at in 1..candidates.size { candidates[at - 1] < candidates[at] }
  require every record: Size { candidates.has(record) == is_in_window(books, batch, record) }
  claim candidates == window_of(books.records, books.batches[batch]) and is_increasing(candidates)

  window_members(books.records, books.batches[batch])
  prove is_increasing(candidates)
}

proof fn one_filter(
  books: Books,
  batch: Size,
  sets: [List<Size>],
  confirmed: [Size],
  pool: [Size],
) {
  require every set in sets {
    completes(set, confirmed, pool)
      == (agrees_with_answers(books, batch, set) and is_drawn_from(books, batch, set, pool))
  }

  decreases sets.size
  claim sets
      .filter(set => agrees_with_answers(books, batch, set))
      .filter(set => is_drawn_from(books, batch, set, pool))
    == sets.filter(set => completes(set, confirmed, pool))

  if not sets.is_empty() {
    one_filter(books, batch, sets[..sets.size - 1], confirmed, pool)
  }
}

proof fn count_drawn(
  books: Books,
  batch: Size,
  confirmed: [Size],
  pool: [Size],
  amounts: [Int],
  pin: Int,
) {
  require are_the_confirmed(books, batch, confirmed), is_pool(books, batch, pool)
  require are_amounts_of(books.records, pool, amounts)

  spec given = books.batches[batch]
  spec sets = drawn_from(books, batch, pool)
  spec total = given.total.units - total_of(books.records, confirmed)
  spec size = if given.item_count is some(items) { items - confirmed.size } else { 0 }
  claim sets_of(amounts, unit_of(given.item_count), total, size, pin)
    == if pool.get(pin) is some(record) { uses_of(sets, record) } else { sets.size }

  window_members(books.records, given)
  prove every set in matching_sets(books, batch) {
    completes(set, confirmed, pool)
      == (agrees_with_answers(books, batch, set) and is_drawn_from(books, batch, set, pool))
  }

  one_filter(books, batch, matching_sets(books, batch), confirmed, pool)
  count_completions(
    books.records,
    window_of(books.records, given),
    confirmed,
    pool,
    amounts,
    given,
    pin,
  )
}

// A record that's in no explanation makes no difference to them.
proof fn drop_unused(books: Books, batch: Size, pool: [Size], outcome: Outcome) {
  spec sets = drawn_from(books, batch, pool)

  require is_pool(books, batch, pool),
    outcome.is_count_of(books, batch, sets),
    outcome is :counted(_)
  require is_increasing(outcome.pool()), is_within(outcome.pool(), pool)

  claim outcome.stands_for(books, batch, sets)

  prove every set in sets {
    every record in set {
      outcome.pool().has(record) or is_confirmed(books, batch, record)
    }
  } by {
    uses_in_all_or_any(sets, record)
  }

  filter_same(
    all_explanations(books, batch),
    set => is_drawn_from(books, batch, set, pool),
    set => is_drawn_from(books, batch, set, outcome.pool()),
  )
}

proof fn within_window(books: Books, batch: Size) {
  claim every set in matching_sets(books, batch) {
    is_increasing(set) and every record in set { is_in_window(books, batch, record) }
  }

  if books.batches.get(batch) is some(given) {
    window_members(books.records, given)
    subset_members(window_of(books.records, given))
  }
}

// A pool of free records that has all that the remaining explanations need gives just those.
proof fn pool_is_enough(books: Books, ledger: Ledger, batch: Size, pool: [Size]) {
  require places_the_confirmed(books, ledger), is_free(ledger, batch, pool)
  require every set in remaining(books, ledger, batch) { is_drawn_from(books, batch, set, pool) }
  claim drawn_from(books, batch, pool) == remaining(books, ledger, batch)

  filter_same(
    all_explanations(books, batch),
    set => is_drawn_from(books, batch, set, pool),
    set => is_free(ledger, batch, set),
  )
}

// No explanation has a record that's confirmed to another batch, so at first they all remain.
proof fn all_remain(books: Books, ledger: Ledger, batch: Size) {
  require ledger.entries.size == books.records.size
  require every record, entry in ledger.entries {
    if entry.owner is some(owner) { is_confirmed(books, owner, record) }
  }

  claim remaining(books, ledger, batch) == all_explanations(books, batch)

  within_window(books, batch)
  filter_all(all_explanations(books, batch), set => is_free(ledger, batch, set))
}

// A record is confirmed to at most one batch, so there's no conflict to hold one back.
proof fn first_ledger_places(books: Books, ledger: Ledger, demands: [Demand]) {
  require every demand: Demand {
    demands.has(demand) == is_confirmed(books, demand.batch, demand.record)
  }

  require every record, entry in ledger.entries {
    every batch: Size {
      entry.required_by.has(batch) == is_confirmed(books, batch, record)
    }
  }

  require every demand in demands {
    demand.record < ledger.entries.size
      and (ledger.in_conflict.has(demand.batch)
        or ledger.entries[demand.record].owner == demand.batch)
  }

  claim places_the_confirmed(books, ledger)

  prove every batch: Size { not ledger.in_conflict.has(batch) }
  prove every record, batch in books.answers.confirmed_to { demands.has(Demand { batch, record }) }
}

proof fn first_pool(books: Books, batch: Size, confirmed: [Size], pool: [Size]) {
  require batch < books.batches.size, confirmed_are_candidates(books)

  spec window = window_of(books.records, books.batches[batch])

  require confirmed == window.filter(record => books.answers.confirms(batch, record))
  require pool == window.filter(record => books.answers.leaves_open(batch, record))

  claim are_the_confirmed(books, batch, confirmed) and is_pool(books, batch, pool)
  claim drawn_from(books, batch, pool) == all_explanations(books, batch)

  window_members(books.records, books.batches[batch])
  within_window(books, batch)
  filter_all(all_explanations(books, batch), set => is_drawn_from(books, batch, set, pool))
}

proof fn first_finding(books: Books, ledger: Ledger, batch: Size, finding: Finding) {
  require are_the_confirmed(books, batch, finding.confirmed), has_only_the_confirmed(books, ledger)
  require finding.candidates == window_of(books.records, books.batches[batch])
  require finding.outcome.stands_for(books, batch, all_explanations(books, batch))
  require finding.outcome.count() == finding.first_count
  claim finding.is_sound(books, ledger, batch) and is_free(ledger, batch, finding.outcome.pool())

  all_remain(books, ledger, batch)
}

proof fn fewer_remain(books: Books, before: Ledger, after: Ledger, batch: Size) {
  require keeps_owners(before, after)
  claim every set in remaining(books, after, batch) { remaining(books, before, batch).has(set) }
}

proof fn stay_sound(books: Books, before: Ledger, after: Ledger, findings: [Finding]) {
  require are_sound(books, before, findings), keeps_owners(before, after)
  claim are_sound(books, after, findings)

  prove every batch, finding in findings { finding.is_sound(books, after, batch) } by {
    fewer_remain(books, before, after, batch)
  }
}

proof fn smaller_pool(books: Books, ledger: Ledger, batch: Size, finding: Finding, pool: [Size]) {
  require finding.is_sound(books, ledger, batch), places_the_confirmed(books, ledger)
  require pool == finding.outcome.pool().filter(record => is_open(ledger, batch, record))
  claim is_pool(books, batch, pool) and is_free(ledger, batch, pool)
  claim drawn_from(books, batch, pool) == remaining(books, ledger, batch)

  pool_is_enough(books, ledger, batch, pool)
}

proof fn current_findings(books: Books, ledger: Ledger, findings: [Finding]) {
  require are_current(books, ledger, findings)
  claim every batch, finding in findings { finding.is_true(books, ledger, batch) }

  prove every batch, finding in findings { finding.is_true(books, ledger, batch) } by {
    pool_is_enough(books, ledger, batch, finding.outcome.pool())
  }
}

proof fn Reconciliation.reads_its_counts(self, books: Books) {
  require are_current(books, @ledger, @findings)
  claim every batch in 0..books.batches.size { @is_true_status(books, batch, @status(batch)) }
  claim every batch in 0..books.batches.size {
    every record in 0..books.records.size {
      @is_true_verdict(books, batch, record, @verdict(books.answers, batch, record))
    }
  }

  current_findings(books, @ledger, @findings)
  prove every batch in 0..books.batches.size { @is_true_status(books, batch, @status(batch)) } by {
    prove @findings[batch].is_sound(books, @ledger, batch)
    if @findings[batch].outcome is :counted(found) { found.count.equals_by_value(nat(1)) }
  }

  prove every batch in 0..books.batches.size {
    every record in 0..books.records.size {
      @is_true_verdict(books, batch, record, @verdict(books.answers, batch, record))
    }
  } by {
    sets = remaining(books, @ledger, batch)
    uses_in_all_or_any(sets, record)
    prove if is_in_any(sets, record) { is_open(@ledger, batch, record) }
    if @findings[batch].outcome is :counted(found) and found.uses.get(record) is some(times) {
      times.equals_by_value(found.count)
    }
  }
}
