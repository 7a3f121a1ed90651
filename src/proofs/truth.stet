// Why no record goes to the wrong batch, if the books are sound and the answers are true.
part of reconcile

spec fn Truth.bears_out(self, books: Books, rounds: [Round]) -> Bool {
  every batch: Size {
    every record: Size {
      if has_required(books, rounds, batch, record) { @has(batch, record) }
    }
  }
}

proof fn Truth.survives(self, books: Books, rounds: [Round], ledger: Ledger) {
  require @fits(books), @bears_out(books, rounds), follows_from(books, rounds, ledger)
  claim @is_respected_by(books, ledger)

  prove every record, entry in ledger.entries {
    every batch in entry.required_by { @has(batch, record) }
  }

  prove every record, entry in ledger.entries {
    if entry.owner is some(batch) { @has(batch, record) }
  }

  prove every batch in 0..books.batches.size {
    remaining(books, ledger, batch).has(@sets[batch])
  } by {
    within_window(books, batch)
    prove agrees_with_answers(books, batch, @sets[batch])
    prove all_explanations(books, batch).has(@sets[batch])
    prove is_free(ledger, batch, @sets[batch])
    filter_is(all_explanations(books, batch), set => is_free(ledger, batch, set))
  }
}

// A batch's true explanation remains in each round, so it has whatever the round requires.
proof fn Truth.is_never_contradicted(self, books: Books, history: [Round], rounds: Int) {
  require @fits(books), 0 <= rounds <= history.size
  require every at, round in history { follows_from(books, history[..at], round.ledger) }
  decreases rounds
  claim @bears_out(books, history[..rounds])

  if rounds > 0 {
    round = history[rounds - 1]
    @is_never_contradicted(books, history, rounds - 1)
    @survives(books, history[..rounds - 1], round.ledger)
  }
}

proof fn sound_books(books: Books, history: [Round], ledger: Ledger) {
  require is_history_of(books, history, ledger)
  claim every truth: Truth {
    if truth.fits(books) { truth.is_respected_by(books, ledger) }
  }

  prove every truth: Truth {
    if truth.fits(books) { truth.is_respected_by(books, ledger) }
  } by {
    truth.is_never_contradicted(books, history, history.size)
    truth.survives(books, history, ledger)
  }
}
