import random
import ./model { World, random_world }
import ./outputs { links_header, output_of }
import ./worlds { books_of, ending_of, random_budget, rename }

test "with nothing to link, there's still a header" {
  expect output_of(render, "", "") == links_header
  expect output_of(render, "a,2026-03-01,1", each("", "A,0,,,", "A,2,,,", "A,1,,,\nB,1,,,"))
    == links_header
}

test "ids are written as they are, and only quoted for a comma, a quote or a line break" {
  cell = each("\"a,b\"", "\"a\"\"b\"", "\"a\nb\"", "\"a\rb\"", "a;b", "a b", "=1", "007")
  expect output_of(render, "{cell},2026-03-01,-1250.5", "{cell},-1250.5,,,")
    == "{links_header}{cell},{cell},2026-03-01,-1250.50,deduced\n"
}

test "every row of the links says what the model does" (seed: u64) {
  var rng = random.new(seed)
  has_answers = each(false, true)
  for _ in 0..15 {
    is_damaged = rng.below(2) == 0
    world = random_world(edit rng, is_damaged, has_answers)
    budget = random_budget(edit rng)
    ending = ending_of(world, budget)
    var given = books_of(world)
    rename(edit given, edit rng)
    var expected = csv.rows(links_header, ',')
    for at, batch in given.batches {
      for position in ending.links(at) {
        record = given.records[position]
        basis = if world.confirmed_to(position) == at { "confirmed" } else { "deduced" }
        expected.push([batch.id, record.id, "{record.date}", record.amount.text(), basis])
      }
    }

    expect csv.rows(render(given, reconcile.reconcile(given, budget)), ',') == expected
  }
}

// The batch that the new system would attach each record to.
fn load(world: World, links: Str) -> List<Int?> {
  var attached = List<Int?>.filled(world.records.size, none)
  for row in csv.rows(links, ',')[1..] {
    record = row[1][1..].to_int() else panic("a record's id is R and its position")
    expect attached[record] is none
    attached[record] = row[0][1..].to_int()
  }

  attached
}

// This is about the harm, and doesn't use the model's rounds.
test "loading attaches no record twice or wrongly, and completes each resolved batch" (seed: u64) {
  var rng = random.new(seed)
  is_damaged = each(false, true)
  for _ in 0..15 {
    has_answers = rng.below(2) == 0
    world = random_world(edit rng, is_damaged, has_answers)
    given = books_of(world)
    found = reconcile.reconcile(given, random_budget(edit rng))
    attached = load(world, render(given, found))
    expect world.answers.all(answer => (attached[answer.record] == answer.batch) == answer.belongs)
    for record, batch in attached {
      expect is_damaged or batch is none or batch == world.truth[record]
    }

    for at, batch in world.batches {
      if found.status(at) is not :resolved { continue }
      records = world.window(at).filter(record => attached[record] == at)
      expect records.size == attached.count(owner => owner == at)
      expect records.sum(record => world.records[record].amount) == batch.total
      expect batch.item_count is none or batch.item_count == records.size
    }
  }
}

// A change to the drawing could leave the tests above with nothing to find.
test "drawn worlds have records that must belong or are received, and yet aren't linked" {
  var rng = random.new(1), seen = Map<Text, Int>()
  for _ in 0..4000 {
    world = random_world(edit rng, is_damaged: true, has_answers: true)
    ending = ending_of(world, random_budget(edit rng))
    for batch in 0..world.batches.size {
      for record in world.window(batch).filter(record => not ending.links(batch).has(record)) {
        if ending.owners[record] == batch { seen.increment("received") }
        if ending.verdict(batch, record) != "must belong" { continue }
        seen.increment(if ending.required_by[record].size > 1 { "contested" } else { "held back" })
      }
    }
  }

  for way in ["received", "contested", "held back"] { expect (seen.get(way) else 0) >= 5 }
}
