// Why the rounds hand out just what's required, and see each conflict between counted batches.
part of reconcile

spec fn is_demanded(findings: [Finding], batch: Size, record: Size) -> Bool {
  findings.get(batch) is some(finding)
    and finding.outcome is :counted(found)
    and found.uses.get(record) == found.count
}

// The ledger has heard all that the batches demand, apart from those that are `waiting`.
spec fn are_heard_but(findings: [Finding], ledger: Ledger, waiting: [Size]) -> Bool {
  every record, entry in ledger.entries {
    every batch: Size {
      if is_demanded(findings, batch, record) { entry.required_by.has(batch) or waiting.has(batch) }
    }
  }
}

// What `Ledger.settle` does with the demands of these batches.
spec fn Round.is_settled_by(self, batches: [Size], after: Ledger) -> Bool {
  keeps_owners(@ledger, after)
    and (every batch in @ledger.in_conflict { after.in_conflict.has(batch) })
    and every record, entry in after.entries {
      every batch: Size {
        is_new = batches.has(batch) and is_demanded(@findings, batch, record)
        entry.required_by.has(batch) == (@ledger.entries[record].required_by.has(batch) or is_new)
          and if is_new { entry.owner == batch or after.in_conflict.has(batch) }
      }
    }
}

proof fn Round.demands_what_it_requires(self, books: Books) {
  require are_current(books, @ledger, @findings)
  claim every batch: Size {
    every record: Size {
      is_demanded(@findings, batch, record)
        == (@requires(books, batch, record) and not is_confirmed(books, batch, record))
    }
  }

  current_findings(books, @ledger, @findings)
  prove every batch: Size {
    every record: Size {
      is_demanded(@findings, batch, record)
        == (@requires(books, batch, record) and not is_confirmed(books, batch, record))
    }
  } by {
    uses_in_all_or_any(remaining(books, @ledger, batch), record)
    if @findings.get(batch) is some(finding)
        and finding.outcome is :counted(found)
        and found.uses.get(record) is some(times) {
      times.equals_by_value(found.count)
    }
  }
}

proof fn settled(books: Books, history: [Round], round: Round, batches: [Size], after: Ledger) {
  require are_current(books, round.ledger, round.findings),
    is_history_of(books, history, round.ledger)
  require are_heard_but(round.findings, round.ledger, batches), round.is_settled_by(batches, after)
  claim is_history_of(books, history + [round], after) and are_heard_but(round.findings, after, [])

  round.demands_what_it_requires(books)
  longer = history + [round]
  prove every batch: Size {
    every record: Size {
      has_required(books, longer, batch, record)
        == (has_required(books, history, batch, record) or round.requires(books, batch, record))
    }
  }

  prove follows_from(books, longer, after)
}

proof fn contests_are_conflicts(books: Books, history: [Round], ledger: Ledger) {
  require is_history_of(books, history, ledger)
  claim every record, entry in ledger.entries {
    every a: Size {
      every b: Size {
        if a != b
            and has_required(books, history, a, record)
            and has_required(books, history, b, record) {
          ledger.in_conflict.has(a) and entry.owner is none
        }
      }
    }
  }
}

spec fn have_first_counts(findings: [Finding], first: [Finding]) -> Bool {
  findings.size == first.size and every batch, finding in findings {
    finding.first_count is none or first[batch].outcome is :counted(_)
  }
}

// Only confirmed records are handed out before the first round, so all of a batch's explanations
// remain.
proof fn first_round_requires(books: Books, history: [Round], ledger: Ledger, findings: [Finding]) {
  require is_history_of(books, history, ledger), not history.is_empty()
  require have_first_counts(findings, history[0].findings)
  claim every batch: Size {
    every record: Size {
      if required_at_first(books, findings, batch, record) {
        has_required(books, history, batch, record)
      }
    }
  }

  start = history[0].ledger
  prove every record, entry in start.entries {
    if entry.owner is some(owner) { is_confirmed(books, owner, record) }
  }

  prove every batch in 0..books.batches.size {
    remaining(books, start, batch) == all_explanations(books, batch)
  } by {
    all_remain(books, start, batch)
  }
}

spec fn are_still_required(books: Books, ledger: Ledger) -> Bool {
  opaque

  every record, entry in ledger.entries {
    every batch in entry.required_by {
      every set in remaining(books, ledger, batch) { set.has(record) }
    }
  }
}

proof fn stay_required(books: Books, round: Round, batches: [Size], after: Ledger) {
  require are_current(books, round.ledger, round.findings), are_still_required(books, round.ledger)
  require round.is_settled_by(batches, after)
  claim are_still_required(books, after)

  round.demands_what_it_requires(books)
  prove every record, entry in after.entries {
    every batch in entry.required_by {
      every set in remaining(books, after, batch) { set.has(record) }
    }
  } by {
    fewer_remain(books, round.ledger, after, batch)
    prove round.ledger.entries[record].required_by.has(batch)
      or round.requires(books, batch, record)
  }
}

proof fn after_round(books: Books, history: [Round], round: Round, batches: [Size], after: Ledger) {
  require are_current(books, round.ledger, round.findings), are_still_required(books, round.ledger)
  require is_history_of(books, history, round.ledger),
    are_heard_but(round.findings, round.ledger, batches)
  require round.is_settled_by(batches, after)
  claim are_sound(books, after, round.findings) and are_still_required(books, after)
  claim is_history_of(books, history + [round], after) and are_heard_but(round.findings, after, [])

  stay_sound(books, round.ledger, after, round.findings)
  stay_required(books, round, batches, after)
  settled(books, history, round, batches, after)
}

proof fn owners_are_allowed(books: Books, history: [Round], ledger: Ledger) {
  require is_history_of(books, history, ledger), confirmed_are_candidates(books)
  claim every record, entry in ledger.entries {
    if entry.owner is some(batch) {
      is_in_window(books, batch, record) and not is_ruled_out(books, batch, record)
    }
  }

  prove every round in history {
    every batch: Size {
      every record: Size {
        if round.requires(books, batch, record) {
          is_in_window(books, batch, record) and not is_ruled_out(books, batch, record)
        }
      }
    }
  } by {
    prove all_explanations(books, batch).has(remaining(books, round.ledger, batch)[0])
    within_window(books, batch)
  }
}
