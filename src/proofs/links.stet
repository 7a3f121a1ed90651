// Why a resolved batch has received its one explanation, and a batch is linked to what must belong.
part of reconcile

proof fn received_members(entries: [Entry], batch: Size) {
  require entries.size <= Size.max_items()
  decreases entries.size
  claim is_increasing(received(entries, batch))
  claim every record: Size {
    received(entries, batch).has(record)
      == (record < entries.size and entries[record].owner == batch)
  }

  if not entries.is_empty() { received_members(entries[..entries.size - 1], batch) }
}

proof fn Reconciliation.receives_the_last_set(self, books: Books, batch: Size) {
  require are_current(books, @ledger, @findings), are_still_required(books, @ledger)
  require @has_heard_all(books), follows_from(books, @history, @ledger), batch < books.batches.size

  spec sets = remaining(books, @ledger, batch)

  require sets.size == 1,
    @findings[batch].outcome is :counted(_),
    not @ledger.in_conflict.has(batch)

  claim sets == [received(@ledger.entries, batch)]
    and explains(books.records, sets[0], books.batches[batch])

  prove all_explanations(books, batch).has(sets[0]) and is_free(@ledger, batch, sets[0])
  within_window(books, batch)
  received_members(@ledger.entries, batch)
  prove every record in sets[0] { @ledger.entries[record].owner == batch }

  same_members(sets[0], received(@ledger.entries, batch))
}

proof fn Reconciliation.resolves_whole_batches(self, books: Books) {
  require are_current(books, @ledger, @findings), are_still_required(books, @ledger)
  require @has_heard_all(books), is_history_of(books, @history, @ledger)
  claim every at, batch in books.batches {
    if @status(at) is :resolved {
      records = received(@ledger.entries, at)
      remaining(books, @ledger, at) == [records] and explains(books.records, records, batch)
    }
  }

  current_findings(books, @ledger, @findings)
  prove every at, batch in books.batches {
    if @status(at) is :resolved {
      records = received(@ledger.entries, at)
      remaining(books, @ledger, at) == [records] and explains(books.records, records, batch)
    }
  } by {
    @receives_the_last_set(books, at)
  }
}

proof fn Reconciliation.links_what_must_belong(self, books: Books, batch: Size, linked: [Size]) {
  require are_current(books, @ledger, @findings), are_still_required(books, @ledger)
  require @has_heard_all(books), is_history_of(books, @history, @ledger), batch < books.batches.size
  require confirmed_are_candidates(books), linked == @linked_to(books.answers, batch)

  claim @are_true_links(books, batch, linked)
  claim if @status(batch) is :resolved { explains(books.records, linked, books.batches[batch]) }

  sets = remaining(books, @ledger, batch)
  now = Round { findings: @findings, ledger: @ledger }
  current_findings(books, @ledger, @findings)
  window_members(books.records, books.batches[batch])
  within_window(books, batch)
  now.demands_what_it_requires(books)
  prove follows_from(books, @history, @ledger)
  prove is_increasing(linked)
  prove every record: Size {
    if now.requires(books, batch, record) {
      is_in_window(books, batch, record) and @verdict(books.answers, batch, record) is :must
    }
  } by {
    prove all_explanations(books, batch).has(sets[0]) and is_free(@ledger, batch, sets[0])
    uses_in_all_or_any(sets, record)
  }

  prove every record: Size {
    linked.has(record)
      == (is_in_window(books, batch, record)
        and @ledger.entries[record].owner == batch
        and @verdict(books.answers, batch, record) is :must)
  }

  owners_are_allowed(books, @history, @ledger)
  prove every record: Size {
    if is_confirmed(books, batch, record) { linked.has(record) }
  }

  prove every record in linked {
    is_confirmed(books, batch, record) or now.requires(books, batch, record)
  }

  prove every record: Size {
    if now.requires(books, batch, record) {
      @ledger.entries[record].owner == batch or @ledger.in_conflict.has(batch)
    }
  }

  prove @are_true_links(books, batch, linked)
  if @status(batch) is :resolved {
    @receives_the_last_set(books, batch)
    received_members(@ledger.entries, batch)
    same_members(linked, received(@ledger.entries, batch))
  }
}
