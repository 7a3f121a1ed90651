// Why the rounds keep their counts up to date, and hand out just what's required.
part of reconcile

// The records that the next count would start from.
spec fn Outcome.pool(self) -> [Size] {
  match self {
    :counted(explanations) => explanations.uses.keys()
    :too_large(_, pool) => pool
  }
}

spec fn confirmed_are_candidates(books: Books) -> Bool {
  every record, batch in books.answers.confirmed_to { is_in_window(books, batch, record) }
}

spec fn has_only_the_confirmed(books: Books, ledger: Ledger) -> Bool {
  ledger.entries.size == books.records.size and every record, entry in ledger.entries {
    entry.owner == books.answers.confirmed_to.get(record)
  }
}

spec fn are_the_confirmed(books: Books, batch: Size, confirmed: [Size]) -> Bool {
  batch < books.batches.size
    and is_increasing(confirmed)
    and (every record in confirmed { is_in_window(books, batch, record) })
    and every record: Size { confirmed.has(record) == is_confirmed(books, batch, record) }
}

// Candidates that no answer has settled for this batch.
spec fn is_pool(books: Books, batch: Size, pool: [Size]) -> Bool {
  is_increasing(pool) and every record in pool {
    is_in_window(books, batch, record)
      and not books.answers.confirmed_to.has(record)
      and not is_ruled_out(books, batch, record)
  }
}

spec fn is_drawn_from(books: Books, batch: Size, set: [Size], pool: [Size]) -> Bool {
  every record in set { pool.has(record) or is_confirmed(books, batch, record) }
}

// The explanations that need nothing but the confirmed records and the pool.
spec fn drawn_from(books: Books, batch: Size, pool: [Size]) -> [List<Size>] {
  all_explanations(books, batch).filter(set => is_drawn_from(books, batch, set, pool))
}

// The outcome is right about its pool, which has every unconfirmed record of these sets.
spec fn Outcome.stands_for(self, books: Books, batch: Size, sets: [List<Size>]) -> Bool {
  is_pool(books, batch, @pool())
    and @is_count_of(books, batch, drawn_from(books, batch, @pool()))
    and every set in sets { is_drawn_from(books, batch, set, @pool()) }
}

// This stays true while records are handed out, even before the batch is counted again.
spec fn Finding.is_sound(self, books: Books, ledger: Ledger, batch: Size) -> Bool {
  batch < books.batches.size
    and @outcome.stands_for(books, batch, remaining(books, ledger, batch))
    and @candidates == window_of(books.records, books.batches[batch])
    and are_the_confirmed(books, batch, @confirmed)
    and (@first_count is not some(first) or first.value() == all_explanations(books, batch).size)
    and (@round != 1 or @outcome.count() == @first_count)
}

spec fn are_sound(books: Books, ledger: Ledger, findings: [Finding]) -> Bool {
  findings.size == books.batches.size
    and ledger.entries.size == books.records.size
    and places_the_confirmed(books, ledger)
    and every batch, finding in findings { finding.is_sound(books, ledger, batch) }
}

spec fn are_current(books: Books, ledger: Ledger, findings: [Finding]) -> Bool {
  are_sound(books, ledger, findings)
    and every batch, finding in findings { is_free(ledger, batch, finding.outcome.pool()) }
}

proof fn candidates_are_window(books: Books, batch: Size, candidates: [Size]) {
  require batch < books.batches.size,
    every at in 1..candidates.size { candidates[at - 1] < candidates[at] }
  require every record: Size { candidates.has(record) == is_in_window(books, batch, record) }
  claim candidates == window_of(books.records, books.batches[batch]) and is_increasing(candidates)

  window_members(books.records, books.batches[batch])
  prove is_increasing(candidates)
}

proof fn one_filter(
  books: Books,
  batch: Size,
  sets: [List<Size>],
  confirmed: [Size],
  pool: [Size],
) {
  require every set in sets {
    completes(set, confirmed, pool)
      == (agrees_with_answers(books, batch, set) and is_drawn_from(books, batch, set, pool))
  }

  decreases sets.size
  claim sets
      .filter(set => agrees_with_answers(books, batch, set))
      .filter(set => is_drawn_from(books, batch, set, pool))
    == sets.filter(set => completes(set, confirmed, pool))

  if not sets.is_empty() {
    one_filter(books, batch, sets[..sets.size - 1], confirmed, pool)
  }
}

proof fn count_drawn(
  books: Books,
  batch: Size,
  confirmed: [Size],
  pool: [Size],
  amounts: [Int],
  pin: Int,
) {
  require are_the_confirmed(books, batch, confirmed), is_pool(books, batch, pool)
  require are_amounts_of(books.records, pool, amounts)

  spec given = books.batches[batch]
  spec sets = drawn_from(books, batch, pool)
  spec total = given.total.units - total_of(books.records, confirmed)
  spec size = if given.item_count is some(items) { items - confirmed.size } else { 0 }
  claim sets_of(amounts, unit_of(given.item_count), total, size, pin)
    == if pool.get(pin) is some(record) { uses_of(sets, record) } else { sets.size }

  window_members(books.records, given)
  prove every set in matching_sets(books, batch) {
    completes(set, confirmed, pool)
      == (agrees_with_answers(books, batch, set) and is_drawn_from(books, batch, set, pool))
  }

  one_filter(books, batch, matching_sets(books, batch), confirmed, pool)
  count_completions(
    books.records,
    window_of(books.records, given),
    confirmed,
    pool,
    amounts,
    given,
    pin,
  )
}

// A record that's in no explanation makes no difference to them.
proof fn drop_unused(books: Books, batch: Size, pool: [Size], outcome: Outcome) {
  spec sets = drawn_from(books, batch, pool)

  require is_pool(books, batch, pool),
    outcome.is_count_of(books, batch, sets),
    outcome is :counted(_)
  require is_increasing(outcome.pool()), is_within(outcome.pool(), pool)

  claim outcome.stands_for(books, batch, sets)

  prove every set in sets {
    every record in set {
      outcome.pool().has(record) or is_confirmed(books, batch, record)
    }
  } by {
    uses_in_all_or_any(sets, record)
  }

  filter_same(
    all_explanations(books, batch),
    set => is_drawn_from(books, batch, set, pool),
    set => is_drawn_from(books, batch, set, outcome.pool()),
  )
}

proof fn within_window(books: Books, batch: Size) {
  claim every set in matching_sets(books, batch) {
    is_increasing(set) and every record in set { is_in_window(books, batch, record) }
  }

  if books.batches.get(batch) is some(given) {
    window_members(books.records, given)
    subset_members(window_of(books.records, given))
  }
}

// A pool of free records that has all that the remaining explanations need gives just those.
proof fn pool_is_enough(books: Books, ledger: Ledger, batch: Size, pool: [Size]) {
  require places_the_confirmed(books, ledger), is_free(ledger, batch, pool)
  require every set in remaining(books, ledger, batch) { is_drawn_from(books, batch, set, pool) }
  claim drawn_from(books, batch, pool) == remaining(books, ledger, batch)

  filter_same(
    all_explanations(books, batch),
    set => is_drawn_from(books, batch, set, pool),
    set => is_free(ledger, batch, set),
  )
}

// No explanation has a record that's confirmed to another batch, so at first they all remain.
proof fn all_remain(books: Books, ledger: Ledger, batch: Size) {
  require ledger.entries.size == books.records.size
  require every record, entry in ledger.entries {
    if entry.owner is some(owner) { is_confirmed(books, owner, record) }
  }

  claim remaining(books, ledger, batch) == all_explanations(books, batch)

  within_window(books, batch)
  filter_all(all_explanations(books, batch), set => is_free(ledger, batch, set))
}

// A record is confirmed to at most one batch, so there's no conflict to hold one back.
proof fn first_ledger_places(books: Books, ledger: Ledger, demands: [Demand]) {
  require every demand: Demand {
    demands.has(demand) == is_confirmed(books, demand.batch, demand.record)
  }

  require every record, entry in ledger.entries {
    every batch: Size {
      entry.required_by.has(batch) == is_confirmed(books, batch, record)
    }
  }

  require every demand in demands {
    demand.record < ledger.entries.size
      and (ledger.in_conflict.has(demand.batch)
        or ledger.entries[demand.record].owner == demand.batch)
  }

  claim places_the_confirmed(books, ledger)

  prove every batch: Size { not ledger.in_conflict.has(batch) }
  prove every record, batch in books.answers.confirmed_to { demands.has(Demand { batch, record }) }
}

proof fn first_pool(books: Books, batch: Size, confirmed: [Size], pool: [Size]) {
  require batch < books.batches.size, confirmed_are_candidates(books)

  spec window = window_of(books.records, books.batches[batch])

  require confirmed == window.filter(record => books.answers.confirms(batch, record))
  require pool == window.filter(record => books.answers.leaves_open(batch, record))

  claim are_the_confirmed(books, batch, confirmed) and is_pool(books, batch, pool)
  claim drawn_from(books, batch, pool) == all_explanations(books, batch)

  window_members(books.records, books.batches[batch])
  within_window(books, batch)
  filter_all(all_explanations(books, batch), set => is_drawn_from(books, batch, set, pool))
}

proof fn first_finding(books: Books, ledger: Ledger, batch: Size, finding: Finding) {
  require are_the_confirmed(books, batch, finding.confirmed), has_only_the_confirmed(books, ledger)
  require finding.candidates == window_of(books.records, books.batches[batch])
  require finding.outcome.stands_for(books, batch, all_explanations(books, batch))
  require finding.outcome.count() == finding.first_count
  claim finding.is_sound(books, ledger, batch) and is_free(ledger, batch, finding.outcome.pool())

  all_remain(books, ledger, batch)
}

proof fn fewer_remain(books: Books, before: Ledger, after: Ledger, batch: Size) {
  require keeps_owners(before, after)
  claim every set in remaining(books, after, batch) { remaining(books, before, batch).has(set) }
}

proof fn stay_sound(books: Books, before: Ledger, after: Ledger, findings: [Finding]) {
  require are_sound(books, before, findings), keeps_owners(before, after)
  claim are_sound(books, after, findings)

  prove every batch, finding in findings { finding.is_sound(books, after, batch) } by {
    fewer_remain(books, before, after, batch)
  }
}

proof fn smaller_pool(books: Books, ledger: Ledger, batch: Size, finding: Finding, pool: [Size]) {
  require finding.is_sound(books, ledger, batch), places_the_confirmed(books, ledger)
  require pool == finding.outcome.pool().filter(record => is_open(ledger, batch, record))
  claim is_pool(books, batch, pool) and is_free(ledger, batch, pool)
  claim drawn_from(books, batch, pool) == remaining(books, ledger, batch)

  pool_is_enough(books, ledger, batch, pool)
}

proof fn current_findings(books: Books, ledger: Ledger, findings: [Finding]) {
  require are_current(books, ledger, findings)
  claim every batch, finding in findings { finding.is_true(books, ledger, batch) }

  prove every batch, finding in findings { finding.is_true(books, ledger, batch) } by {
    pool_is_enough(books, ledger, batch, finding.outcome.pool())
  }
}

proof fn Reconciliation.reads_its_counts(self, books: Books) {
  require are_current(books, @ledger, @findings)
  claim every batch in 0..books.batches.size { @is_true_status(books, batch, @status(batch)) }
  claim every batch in 0..books.batches.size {
    every record in 0..books.records.size {
      @is_true_verdict(books, batch, record, @verdict(books.answers, batch, record))
    }
  }

  current_findings(books, @ledger, @findings)
  prove every batch in 0..books.batches.size { @is_true_status(books, batch, @status(batch)) } by {
    prove @findings[batch].is_sound(books, @ledger, batch)
    if @findings[batch].outcome is :counted(found) { found.count.equals_by_value(nat(1)) }
  }

  prove every batch in 0..books.batches.size {
    every record in 0..books.records.size {
      @is_true_verdict(books, batch, record, @verdict(books.answers, batch, record))
    }
  } by {
    sets = remaining(books, @ledger, batch)
    uses_in_all_or_any(sets, record)
    prove if is_in_any(sets, record) { is_open(@ledger, batch, record) }
    if @findings[batch].outcome is :counted(found) and found.uses.get(record) is some(times) {
      times.equals_by_value(found.count)
    }
  }
}

spec fn is_demanded(findings: [Finding], batch: Size, record: Size) -> Bool {
  findings.get(batch) is some(finding)
    and finding.outcome is :counted(found)
    and found.uses.get(record) == found.count
}

// The ledger has heard all that the batches demand, apart from those that are `waiting`.
spec fn are_heard_but(findings: [Finding], ledger: Ledger, waiting: [Size]) -> Bool {
  every record, entry in ledger.entries {
    every batch: Size {
      if is_demanded(findings, batch, record) { entry.required_by.has(batch) or waiting.has(batch) }
    }
  }
}

// What `Ledger.settle` does with the demands of these batches.
spec fn Round.is_settled_by(self, batches: [Size], after: Ledger) -> Bool {
  keeps_owners(@ledger, after)
    and (every batch in @ledger.in_conflict { after.in_conflict.has(batch) })
    and every record, entry in after.entries {
      every batch: Size {
        is_new = batches.has(batch) and is_demanded(@findings, batch, record)
        entry.required_by.has(batch) == (@ledger.entries[record].required_by.has(batch) or is_new)
          and if is_new { entry.owner == batch or after.in_conflict.has(batch) }
      }
    }
}

proof fn Round.demands_what_it_requires(self, books: Books) {
  require are_current(books, @ledger, @findings)
  claim every batch: Size {
    every record: Size {
      is_demanded(@findings, batch, record)
        == (@requires(books, batch, record) and not is_confirmed(books, batch, record))
    }
  }

  current_findings(books, @ledger, @findings)
  prove every batch: Size {
    every record: Size {
      is_demanded(@findings, batch, record)
        == (@requires(books, batch, record) and not is_confirmed(books, batch, record))
    }
  } by {
    uses_in_all_or_any(remaining(books, @ledger, batch), record)
    if @findings.get(batch) is some(finding)
        and finding.outcome is :counted(found)
        and found.uses.get(record) is some(times) {
      times.equals_by_value(found.count)
    }
  }
}

proof fn settled(books: Books, history: [Round], round: Round, batches: [Size], after: Ledger) {
  require are_current(books, round.ledger, round.findings),
    is_history_of(books, history, round.ledger)
  require are_heard_but(round.findings, round.ledger, batches), round.is_settled_by(batches, after)
  claim is_history_of(books, history + [round], after) and are_heard_but(round.findings, after, [])

  round.demands_what_it_requires(books)
  longer = history + [round]
  prove every batch: Size {
    every record: Size {
      has_required(books, longer, batch, record)
        == (has_required(books, history, batch, record) or round.requires(books, batch, record))
    }
  }

  prove follows_from(books, longer, after)
}

proof fn contests_are_conflicts(books: Books, history: [Round], ledger: Ledger) {
  require is_history_of(books, history, ledger)
  claim every record, entry in ledger.entries {
    every a: Size {
      every b: Size {
        if a != b
            and has_required(books, history, a, record)
            and has_required(books, history, b, record) {
          ledger.in_conflict.has(a) and entry.owner is none
        }
      }
    }
  }
}

spec fn have_first_counts(findings: [Finding], first: [Finding]) -> Bool {
  findings.size == first.size and every batch, finding in findings {
    finding.first_count is none or first[batch].outcome is :counted(_)
  }
}

// Only confirmed records are handed out before the first round, so all of a batch's explanations
// remain.
proof fn first_round_requires(books: Books, history: [Round], ledger: Ledger, findings: [Finding]) {
  require is_history_of(books, history, ledger), not history.is_empty()
  require have_first_counts(findings, history[0].findings)
  claim every batch: Size {
    every record: Size {
      if required_at_first(books, findings, batch, record) {
        has_required(books, history, batch, record)
      }
    }
  }

  start = history[0].ledger
  prove every record, entry in start.entries {
    if entry.owner is some(owner) { is_confirmed(books, owner, record) }
  }

  prove every batch in 0..books.batches.size {
    remaining(books, start, batch) == all_explanations(books, batch)
  } by {
    all_remain(books, start, batch)
  }
}

spec fn are_still_required(books: Books, ledger: Ledger) -> Bool {
  opaque

  every record, entry in ledger.entries {
    every batch in entry.required_by {
      every set in remaining(books, ledger, batch) { set.has(record) }
    }
  }
}

proof fn stay_required(books: Books, round: Round, batches: [Size], after: Ledger) {
  require are_current(books, round.ledger, round.findings), are_still_required(books, round.ledger)
  require round.is_settled_by(batches, after)
  claim are_still_required(books, after)

  round.demands_what_it_requires(books)
  prove every record, entry in after.entries {
    every batch in entry.required_by {
      every set in remaining(books, after, batch) { set.has(record) }
    }
  } by {
    fewer_remain(books, round.ledger, after, batch)
    prove round.ledger.entries[record].required_by.has(batch)
      or round.requires(books, batch, record)
  }
}

proof fn after_round(books: Books, history: [Round], round: Round, batches: [Size], after: Ledger) {
  require are_current(books, round.ledger, round.findings), are_still_required(books, round.ledger)
  require is_history_of(books, history, round.ledger),
    are_heard_but(round.findings, round.ledger, batches)
  require round.is_settled_by(batches, after)
  claim are_sound(books, after, round.findings) and are_still_required(books, after)
  claim is_history_of(books, history + [round], after) and are_heard_but(round.findings, after, [])

  stay_sound(books, round.ledger, after, round.findings)
  stay_required(books, round, batches, after)
  settled(books, history, round, batches, after)
}

proof fn owners_are_allowed(books: Books, history: [Round], ledger: Ledger) {
  require is_history_of(books, history, ledger), confirmed_are_candidates(books)
  claim every record, entry in ledger.entries {
    if entry.owner is some(batch) {
      is_in_window(books, batch, record) and not is_ruled_out(books, batch, record)
    }
  }

  prove every round in history {
    every batch: Size {
      every record: Size {
        if round.requires(books, batch, record) {
          is_in_window(books, batch, record) and not is_ruled_out(books, batch, record)
        }
      }
    }
  } by {
    prove all_explanations(books, batch).has(remaining(books, round.ledger, batch)[0])
    within_window(books, batch)
  }
}

proof fn received_members(entries: [Entry], batch: Size) {
  require entries.size <= Size.max_items()
  decreases entries.size
  claim is_increasing(received(entries, batch))
  claim every record: Size {
    received(entries, batch).has(record)
      == (record < entries.size and entries[record].owner == batch)
  }

  if not entries.is_empty() { received_members(entries[..entries.size - 1], batch) }
}

proof fn Reconciliation.receives_the_last_set(self, books: Books, batch: Size) {
  require are_current(books, @ledger, @findings), are_still_required(books, @ledger)
  require @has_heard_all(books), follows_from(books, @history, @ledger), batch < books.batches.size

  spec sets = remaining(books, @ledger, batch)

  require sets.size == 1,
    @findings[batch].outcome is :counted(_),
    not @ledger.in_conflict.has(batch)

  claim sets == [received(@ledger.entries, batch)]
    and explains(books.records, sets[0], books.batches[batch])

  prove all_explanations(books, batch).has(sets[0]) and is_free(@ledger, batch, sets[0])
  within_window(books, batch)
  received_members(@ledger.entries, batch)
  prove every record in sets[0] { @ledger.entries[record].owner == batch }

  same_members(sets[0], received(@ledger.entries, batch))
}

proof fn Reconciliation.resolves_whole_batches(self, books: Books) {
  require are_current(books, @ledger, @findings), are_still_required(books, @ledger)
  require @has_heard_all(books), is_history_of(books, @history, @ledger)
  claim every at, batch in books.batches {
    if @status(at) is :resolved {
      records = received(@ledger.entries, at)
      remaining(books, @ledger, at) == [records] and explains(books.records, records, batch)
    }
  }

  current_findings(books, @ledger, @findings)
  prove every at, batch in books.batches {
    if @status(at) is :resolved {
      records = received(@ledger.entries, at)
      remaining(books, @ledger, at) == [records] and explains(books.records, records, batch)
    }
  } by {
    @receives_the_last_set(books, at)
  }
}

proof fn Reconciliation.links_what_must_belong(self, books: Books, batch: Size, linked: [Size]) {
  require are_current(books, @ledger, @findings), are_still_required(books, @ledger)
  require @has_heard_all(books), is_history_of(books, @history, @ledger), batch < books.batches.size
  require confirmed_are_candidates(books), linked == @linked_to(books.answers, batch)

  claim @are_true_links(books, batch, linked)
  claim if @status(batch) is :resolved { explains(books.records, linked, books.batches[batch]) }

  sets = remaining(books, @ledger, batch)
  now = Round { findings: @findings, ledger: @ledger }
  current_findings(books, @ledger, @findings)
  window_members(books.records, books.batches[batch])
  within_window(books, batch)
  now.demands_what_it_requires(books)
  prove follows_from(books, @history, @ledger)
  prove is_increasing(linked)
  prove every record: Size {
    if now.requires(books, batch, record) {
      is_in_window(books, batch, record) and @verdict(books.answers, batch, record) is :must
    }
  } by {
    prove all_explanations(books, batch).has(sets[0]) and is_free(@ledger, batch, sets[0])
    uses_in_all_or_any(sets, record)
  }

  prove every record: Size {
    linked.has(record)
      == (is_in_window(books, batch, record)
        and @ledger.entries[record].owner == batch
        and @verdict(books.answers, batch, record) is :must)
  }

  owners_are_allowed(books, @history, @ledger)
  prove every record: Size {
    if is_confirmed(books, batch, record) { linked.has(record) }
  }

  prove every record in linked {
    is_confirmed(books, batch, record) or now.requires(books, batch, record)
  }

  prove every record: Size {
    if now.requires(books, batch, record) {
      @ledger.entries[record].owner == batch or @ledger.in_conflict.has(batch)
    }
  }

  prove @are_true_links(books, batch, linked)
  if @status(batch) is :resolved {
    @receives_the_last_set(books, batch)
    received_members(@ledger.entries, batch)
    same_members(linked, received(@ledger.entries, batch))
  }
}

// The batch demands the record, has competed for it, or may yet do one of those.
spec fn Finding.has_stake_in(self, record: Size) -> Bool {
  @competed_for.has(record) or match @outcome {
    :counted(found) => found.uses.get(record) == found.count
    :too_large(_, pool) => pool.has(record)
  }
}

spec fn are_needs_known(
  books: Books,
  rounds: [Round],
  ledger: Ledger,
  findings: [Finding],
) -> Bool {
  opaque

  claim if rounds.is_empty() { result }

  every batch, finding in findings {
    every record, entry in ledger.entries {
      if has_needed(books, rounds, batch, record) {
        entry.required_by.has(batch) or finding.has_stake_in(record)
      }
    }
  }
}

// Counting again loses no stake, but for one that was heard or that an explanation does without.
spec fn keeps_stakes(sets: [List<Size>], before: Finding, after: Finding) -> Bool {
  every record: Size {
    is_unheard =
      before.competed_for.has(record) or before.outcome is :too_large(_, pool) and pool.has(record)
    if is_unheard and (every set in sets { set.has(record) }) { after.has_stake_in(record) }
  }
}

spec fn keep_their_stakes(
  books: Books,
  ledger: Ledger,
  before: [Finding],
  after: [Finding],
) -> Bool {
  before.size == after.size and every batch, finding in after {
    keeps_stakes(remaining(books, ledger, batch), before[batch], finding)
  }
}

proof fn stakes_are_kept(
  books: Books,
  ledger: Ledger,
  batch: Size,
  before: Finding,
  after: Finding,
  pool: [Size],
) {
  spec sets = remaining(books, ledger, batch)

  require is_pool(books, batch, pool), after.outcome.is_count_of(books, batch, sets)
  require if after.outcome is :too_large(_, kept) { kept == pool }
  require every record in before.competed_for { after.competed_for.has(record) }
  require if before.outcome is :too_large(_, possible) {
    every record in possible {
      after.competed_for.has(record)
        or pool.has(record) and (after.outcome is not :counted(found) or found.count.value() > 0)
    }
  }

  claim keeps_stakes(sets, before, after)

  prove every record in pool {
    if after.outcome is :counted(found) and is_in_all(sets, record) {
      found.uses.get(record) == found.count
    }
  } by {
    uses_in_all_or_any(sets, record)
    if after.outcome is :counted(found) and found.uses.get(record) is some(times) {
      times.equals_by_value(found.count)
    }
  }
}

proof fn stays_needed(books: Books, history: [Round], ledger: Ledger, batch: Size, record: Size) {
  require is_history_of(books, history, ledger), has_needed(books, history, batch, record)
  claim every set in remaining(books, ledger, batch) { set.has(record) }
}

proof fn Round.knows_its_needs(self, books: Books, batch: Size, record: Size) {
  require are_current(books, @ledger, @findings), batch < @findings.size
  require is_in_all(remaining(books, @ledger, batch), record)
  claim is_confirmed(books, batch, record) or @findings[batch].has_stake_in(record)

  @demands_what_it_requires(books)
  prove remaining(books, @ledger, batch)[0].has(record)
}

proof fn needs_stay_known(
  books: Books,
  history: [Round],
  round: Round,
  after: Ledger,
  findings: [Finding],
) {
  spec longer = history + [round]

  require are_current(books, round.ledger, round.findings)
  require are_needs_known(books, history, round.ledger, round.findings)
  require is_history_of(books, longer, after), are_heard_but(round.findings, after, [])
  require keep_their_stakes(books, after, round.findings, findings)

  claim are_needs_known(books, longer, after, findings)

  prove follows_from(books, longer, after) and follows_from(books, history, round.ledger)
  prove every batch, finding in findings {
    every record, entry in after.entries {
      if has_needed(books, longer, batch, record) {
        entry.required_by.has(batch) or finding.has_stake_in(record)
      }
    }
  } by {
    if has_needed(books, longer, batch, record) {
      stays_needed(books, longer, after, batch, record)
      if not has_needed(books, history, batch, record) {
        round.knows_its_needs(books, batch, record)
      }

      prove entry.required_by.has(batch) or round.findings[batch].has_stake_in(record)
    }
  }
}

spec fn have_only_new_rivals(before: [Finding], after: [Finding]) -> Bool {
  before.size == after.size and every at, finding in after {
    identical(finding, Finding { ..before[at], rivals: finding.rivals })
      and every rival in before[at].rivals { finding.rivals.has(rival) }
  }
}

// Each other batch that received one of these records has this one as a rival.
spec fn is_rival_for(findings: [Finding], ledger: Ledger, batch: Size, records: [Size]) -> Bool {
  every record in records {
    if ledger.entries.get(record) is some(entry) and entry.owner is some(taker) and taker != batch {
      findings.get(taker) is some(other) and other.rivals.has(batch)
    }
  }
}

proof fn rivals_change_nothing(
  books: Books,
  history: [Round],
  ledger: Ledger,
  before: [Finding],
  after: [Finding],
) {
  require have_only_new_rivals(before, after), are_current(books, ledger, before)
  require are_needs_known(books, history, ledger, before)
  claim are_current(books, ledger, after) and are_needs_known(books, history, ledger, after)
}

// A batch that has lost a record which it needed has no explanation left, so it's troubled.
proof fn Reconciliation.remembers_the_loss(self, books: Books, batch: Size, record: Size) {
  require are_current(books, @ledger, @findings), is_history_of(books, @history, @ledger)
  require are_needs_known(books, @history, @ledger, @findings), batch < books.batches.size
  require record < @ledger.entries.size, not is_open(@ledger, batch, record)
  require has_needed(books, @history, batch, record)
  claim @findings[batch].competed_for.has(record) and @status(batch).is_troubled

  sets = remaining(books, @ledger, batch)
  stays_needed(books, @history, @ledger, batch, record)
  current_findings(books, @ledger, @findings)
  prove sets.is_empty()

  prove @findings[batch].has_stake_in(record)
}

proof fn Reconciliation.cautions_of_the_deprived(self, books: Books, taker: Size, rivals: [Size]) {
  require are_current(books, @ledger, @findings), is_history_of(books, @history, @ledger)
  require are_needs_known(books, @history, @ledger, @findings), taker < books.batches.size
  require every batch, finding in @findings {
    is_rival_for(@findings, @ledger, batch, finding.competed_for)
  }

  require rivals == @cautions(taker)
  claim every batch in 0..books.batches.size {
    if @has_deprived(books, taker, batch) { rivals.has(batch) }
  }

  prove every batch in 0..books.batches.size {
    every record, entry in @ledger.entries {
      if taker != batch and entry.owner == taker and has_needed(books, @history, batch, record) {
        rivals.has(batch)
      }
    }
  } by {
    if taker != batch and entry.owner == taker and has_needed(books, @history, batch, record) {
      @remembers_the_loss(books, batch, record)
      prove @findings[taker].rivals.has(batch)
    }
  }
}

spec fn Truth.bears_out(self, books: Books, rounds: [Round]) -> Bool {
  every batch: Size {
    every record: Size {
      if has_required(books, rounds, batch, record) { @has(batch, record) }
    }
  }
}

proof fn Truth.survives(self, books: Books, rounds: [Round], ledger: Ledger) {
  require @fits(books), @bears_out(books, rounds), follows_from(books, rounds, ledger)
  claim @is_respected_by(books, ledger)

  prove every record, entry in ledger.entries {
    every batch in entry.required_by { @has(batch, record) }
  }

  prove every record, entry in ledger.entries {
    if entry.owner is some(batch) { @has(batch, record) }
  }

  prove every batch in 0..books.batches.size {
    remaining(books, ledger, batch).has(@sets[batch])
  } by {
    within_window(books, batch)
    prove agrees_with_answers(books, batch, @sets[batch])
    prove all_explanations(books, batch).has(@sets[batch])
    prove is_free(ledger, batch, @sets[batch])
    filter_is(all_explanations(books, batch), set => is_free(ledger, batch, set))
  }
}

// A batch's true explanation remains in each round, so it has whatever the round requires.
proof fn Truth.is_never_contradicted(self, books: Books, history: [Round], rounds: Int) {
  require @fits(books), 0 <= rounds <= history.size
  require every at, round in history { follows_from(books, history[..at], round.ledger) }
  decreases rounds
  claim @bears_out(books, history[..rounds])

  if rounds > 0 {
    round = history[rounds - 1]
    @is_never_contradicted(books, history, rounds - 1)
    @survives(books, history[..rounds - 1], round.ledger)
  }
}

proof fn sound_books(books: Books, history: [Round], ledger: Ledger) {
  require is_history_of(books, history, ledger)
  claim every truth: Truth {
    if truth.fits(books) { truth.is_respected_by(books, ledger) }
  }

  prove every truth: Truth {
    if truth.fits(books) { truth.is_respected_by(books, ledger) }
  } by {
    truth.is_never_contradicted(books, history, history.size)
    truth.survives(books, history, ledger)
  }
}
