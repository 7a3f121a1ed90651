import random
import ./model { World, random_world }
import ./worlds { answers_file, books_of, date, ending_of, random_budget }

// Every record is a candidate for every batch.
fn open_books(amounts: [Int], totals: [Int]) -> Books {
  books_of(World {
    records: amounts.map(amount => model.PlainRecord { day: 0, amount }),
    batches: totals.map(total => model.PlainBatch {
      total,
      first_day: 0,
      last_day: 0,
      item_count: none,
    }),
    truth: [],
  })
}

fn Reconciliation.owners(self) -> List<Int?> {
  @ledger.entries.map(entry => entry.owner.map(b => Int(b)))
}

fn Reconciliation.statuses(self) -> List<Status> {
  List.filled_by(@findings.size, at => @status(at))
}

fn Reconciliation.links(self, given: Books) -> List<List<Int>> {
  List.filled_by(@findings.size, at => @linked_to(given.answers, at).map(record => Int(record)))
}

test "the rounds agree with listing explanations and crossing them out" (seed: u64) {
  var rng = random.new(seed)
  has_answers = each(false, true)
  for _ in 0..15 {
    world = random_world(edit rng, is_damaged: true, has_answers: has_answers)
    budget = random_budget(edit rng)
    ending = ending_of(world, budget)
    given = books_of(world)
    found = reconcile(given, budget)
    expect found.owners() == ending.owners
    for batch, fate in ending.fates {
      sets = fate.explanations
      is_in_conflict = ending.is_in_conflict(batch)
      expect found.links(given)[batch] == ending.links(batch)
      expect (found.status(batch) is :conflict) == is_in_conflict
      expect (found.status(batch) is :resolved)
        == (fate.is_counted and sets.size == 1 and not is_in_conflict)

      :counted(explanations) = found.findings[batch].outcome else {
        expect not fate.is_counted and budget != cost.unlimited
        continue
      }

      expect fate.is_counted and explanations.count == nat(sets.size)
      for record in 0..world.records.size {
        verdict = found.verdict(given.answers, batch, record)
        if world.confirmed_to(record) == batch {
          expect verdict is :must and not explanations.uses.has(record)
          continue
        }

        expect (explanations.uses.get(record) else nat(0)) == nat(fate.uses(record))
        expect (verdict is :must) == fate.requires(record)
        expect (verdict is :must | :may) == (fate.uses(record) > 0)
      }
    }
  }
}

test "in sound books, a record only goes to the batch that it really came from" (seed: u64) {
  var rng = random.new(seed)
  world = random_world(edit rng, is_damaged: false, has_answers: each(false, true))
  found = reconcile(books_of(world), Cost { ..cost.unlimited, bytes: each(100, 1 << 30) })
  expect found.statuses().all(status => status is :resolved | :ambiguous | :not_counted)
  for record, owner in found.owners() {
    truth = world.truth[record]
    expect owner is none or owner == truth
    if truth is some(batch) and found.status(batch) is :resolved { expect owner == batch }
  }
}

// This is about the harm, and doesn't use the model's rounds.
test "no record goes to a batch against an answer, even a false one" (seed: u64) {
  var rng = random.new(seed)
  for _ in 0..15 {
    world = random_world(edit rng, is_damaged: true, has_answers: true)
    owners = reconcile(books_of(world), random_budget(edit rng)).owners()
    expect world.answers.all(answer => (owners[answer.record] == answer.batch) == answer.belongs)
  }
}

// What's found for each batch and record, by their ids.
fn findings_by_id(given: Books, budget: Cost) -> Set<Text> {
  found = reconcile(given, budget)
  var facts = Set<Text>()
  for at, batch in given.batches {
    finding = found.findings[at]
    count = finding.outcome.count()?.decimal() else "none"
    rivals = found.rivals[at].map(rival => given.batches[rival].id).sorted()
    facts.add("{batch.id} is {found.status(at)} with {count} in round {finding.round}: {rivals}")
    for position, record in given.records {
      is_received = found.ledger.entries[position].owner == at
      facts.add("{batch.id} {record.id} {found.verdict(given.answers, at, position)} {is_received}")
    }

    for record in found.linked_to(given.answers, at) {
      facts.add("{batch.id} is linked to {given.records[record].id}")
    }
  }

  facts
}

test "the order of the rows doesn't change who receives what" (seed: u64) {
  var rng = random.new(seed)
  for _ in 0..10 {
    var given = books_of(random_world(edit rng, is_damaged: true, has_answers: false))
    budget = random_budget(edit rng)
    expected = findings_by_id(given, budget)
    given.records.reverse()
    given.batches.reverse()
    expect findings_by_id(given, budget) == expected
    rng.shuffle(edit given.records)
    rng.shuffle(edit given.batches)
    expect findings_by_id(given, budget) == expected
  }
}

test "the order of the rows doesn't matter with answers either" (seed: u64) {
  var rng = random.new(seed)
  for _ in 0..10 {
    var world = random_world(edit rng, is_damaged: true, has_answers: true)
    budget = random_budget(edit rng)
    given = books_of(world)
    var shuffled = Books { records: given.records, batches: given.batches }
    rng.shuffle(edit shuffled.records)
    rng.shuffle(edit shuffled.batches)
    rng.shuffle(edit world.answers)
    shuffled.read_answers(answers_file(world.answers))
    expect findings_by_id(shuffled, budget) == findings_by_id(given, budget)
  }
}

test "a certain match settles the next batch, and that one the next" {
  found = reconcile(open_books([1, 10, 11, 21], [21, 11, 1]), cost.unlimited)
  expect found.owners() == [2, none, 1, 0] and found.rounds == 3
  expect found.statuses() == [:resolved, :resolved, :resolved]
}

test "an ambiguous batch receives a record that's in all of its explanations" {
  found = reconcile(open_books([100, 7, 7, 60, 40], [207, 7]), cost.unlimited)
  expect found.owners() == [0, none, none, 0, 0]
  expect found.statuses() == [:ambiguous, :ambiguous]
}

test "a conflict that only shows in a later round is still a conflict" {
  found = reconcile(open_books([1, 10, 11], [1, 11, 11]), cost.unlimited)
  expect found.owners() == [0, none, none]
  expect found.statuses() == [:resolved, :conflict, :conflict]
}

test "a batch that loses all of its explanations at once is crowded out" {
  found = reconcile(open_books([1, 100, 10, 91], [1, 10, 101]), cost.unlimited)
  expect found.statuses() == [:resolved, :resolved, :crowded_out]
  expect found.findings[2].first_count == nat(2)
}

test "a batch that was too large is counted once others have taken their records" {
  var given = open_books(List.filled_by(24, at => (1 << 30) + (1 << at)) + [1], [])
  for at in 0..20 { given.records[at].date = date(at + 1) }
  amounts = given.records.map(record => record.amount)
  given.batches = List.filled_by(20, at => {
    Batch {
      id: "",
      total: amounts[at],
      first_day: date(at + 1),
      last_day: date(at + 1),
      item_count: 1,
    }
  })

  given.batches.push(Batch {
    id: "",
    total: amounts[21] + amounts[23] + amounts[24],
    first_day: none,
    last_day: none,
    item_count: none,
  })

  found = reconcile(given, Cost { ..cost.unlimited, bytes: 2000 })
  expect found.findings[20].first_count is none
  expect found.status(20) == :resolved and found.owners()[20..] == [none, 20, none, 20, 20]
}

fn answered(take given: Books, rows: Str) -> Books {
  given.read_answers("batch,record,belongs\n{rows}") catch e { panic("{e.message}") }
  given
}

test "an answer ends a conflict, and adds no round or rival" {
  given = answered(open_books([100, 7], [100, 107]), each("B1,R0,yes", "B0,R0,no"))
  found = reconcile(given, cost.unlimited)
  expect found.statuses() == [:unexplained, :resolved] and found.owners() == [1, 1]
  expect found.rounds == 1 and found.rivals.all(rivals => rivals.is_empty())
}

test "confirmed records may add up to more than any total, if reversals make up for it" {
  most = Int.max_value()
  given = answered(open_books([most, most, -most, -most, 5], [5]), "B0,R0,yes\nB0,R1,yes")
  found = reconcile(given, cost.unlimited)
  expect found.statuses() == [:resolved] and found.owners() == [0, 0, 0, 0, 0]
}

// Each of them is in 2^2000 explanations, which would take 5 MB to write down for them all.
test "confirmed records take none of the memory allowed" {
  rows = List.filled_by(20_000, at => "B0,R{at},yes").join("\n")
  given = answered(open_books(List.filled(22_000, 0), [0]), rows)
  found = reconcile(given, Cost { ..cost.unlimited, bytes: 1 << 20 })
  expect found.findings[0].outcome is :counted(sets)
    and sets.count == nat(1).shl(2000)
    and sets.uses.size == 2000
}

test "neither a contested record nor one that its conflict holds back is linked" {
  given = open_books([100, 7], [100, 107])
  found = reconcile(given, cost.unlimited)
  expect found.verdict(given.answers, 1, each(0, 1)) is :must
  expect found.links(given) == [[], []]
}

test "a batch in conflict is linked to what's confirmed, and what it received before" {
  given = answered(open_books([1, 10, 11, 500, 7000], [1, 11, 7511]), "B2,R4,yes")
  found = reconcile(given, cost.unlimited)
  expect found.statuses() == [:resolved, :conflict, :conflict]
  expect found.links(given) == [[0], [], [3, 4]]
}

test "a crowded-out batch is only linked to what's confirmed, though it received more" {
  given = answered(open_books([1, 100, 10, 91, 500, 7000], [1, 10, 7601]), "B2,R5,yes")
  found = reconcile(given, cost.unlimited)
  expect found.status(2) is :crowded_out and found.owners()[4..] == [2, 2]
  expect found.links(given) == [[0], [2], [5]]
}
