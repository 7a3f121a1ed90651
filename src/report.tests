import random
import ./cost
import ./model { Ending, World, random_world }
import ./outputs { output_of }
import ./worlds { books_of, date, ending_of, random_budget }

test "a crowded-out batch says where its records went, and casts doubt on their batches" {
  records = "a,2026-03-01,1\nb,2026-03-02,100\nc,2026-03-03,10\nd,2026-03-04,91"
  expect output_of(render, records, "A,1,,2026-03-01,\nB,10,2026-03-03,,1\nC,101,,,") == """
    Batch A: resolved
      Total 1.00, up to 2026-03-01
      1 candidate, 1 explanation
      Caution: it competed for records with C, which is crowded out
        must belong  a  2026-03-01  1.00  received

    Batch B: resolved
      Total 10.00 in 1 item, from 2026-03-03 on
      2 candidates, 1 explanation
      Caution: it competed for records with C, which is crowded out
        must belong    c  2026-03-03  10.00  received
        cannot belong  d  2026-03-04  91.00

    Batch C: crowded out
      Total 101.00, on any date
      4 candidates, 0 explanations in round 2 (2 in round 1)
        unknown        b  2026-03-02  100.00
        unknown        d  2026-03-04   91.00
        cannot belong  a  2026-03-01    1.00  went to A
        cannot belong  c  2026-03-03   10.00  went to B

    3 batches after 2 rounds
      2 resolved
      1 crowded out
    2 of 4 records placed

    """
}

test "a total of zero may be an empty batch, so a reversed payment isn't a certain match" {
  records = "a,2026-03-01,50\nb,2026-03-01,-50"
  expect output_of(render, records, "A,0,,,").starts_with("Batch A: ambiguous")
  expect output_of(render, records, "A,0,,,2").starts_with("Batch A: resolved")
}

test "an id can't add a line to the report" {
  report = output_of(render, "\"a\nb\",2026-03-01,1", "\"A\nBatch B\",1,,,\nC,1,,,")
  expect report.lines().count(line => line.starts_with("Batch")) == 2
  expect not report.contains("a\nb")
}

test "empty books have a summary" {
  expect output_of(render, "", "") == "0 batches after 1 round\n0 of 0 records placed\n"
}

test "a share is never rounded to a certainty" {
  expect share(nat(999_998), nat(999_999)) == "in 999,998 of 999,999"
  expect share(nat(999), nat(1_000_000)) == "in under 0.1%"
  expect share(nat(1000), nat(1_000_000)) == "in about 0.1%"
  expect share(nat(666_666), nat(1_000_000)) == "in about 66.7%"
  expect share(nat(999_000), nat(1_000_000)) == "in about 99.9%"
  expect share(nat(999_001), nat(1_000_000)) == "in over 99.9%"
}

// The lines of each of the report's sections, with single spaces between their words.
fn sections_of(report: Str) -> List<List<Text>> {
  report.split_text("\n\n").map(section => section.lines().map(line => single_spaced(line)))
}

fn single_spaced(line: Str) -> Text { line.words().list().join(" ") }

// A drawn amount is under 10 dirhams.
fn dirhams(centimes: Int) -> Text {
  "{if centimes < 0 { "-" } else { "" }}{centimes.abs() / 100}.{(centimes.abs() % 100).zero_pad(2)}"
}

fn expected_remark(ending: Ending, batch: Int, record: Int) -> Text {
  if ending.world.confirmed_to(record) is some(owner) {
    return if owner == batch { "confirmed" } else { "confirmed to B{owner}" }
  }

  if ending.world.rules_out(batch, record) and ending.owners[record] is none { return "ruled out" }
  if ending.owners[record] is some(owner) {
    return if owner == batch { "received" } else { "went to B{owner}" }
  }

  required_by = ending.required_by[record]
  if required_by.has(batch) {
    return if required_by.size > 1 { "contested" } else { "held back by the conflict" }
  }

  fate = ending.fates[batch]
  if ending.verdict(batch, record) != "may belong" { return "" }
  "in {fate.uses(record)} of {fate.explanations.size}"
}

fn expected_section(world: World, ending: Ending, batch: Int, shortage: Str) -> List<Text> {
  given = world.batches[batch]
  fate = ending.fates[batch]
  items = if given.item_count is some(size) { " in {size.with_noun("item")}" } else { "" }
  var count = if fate.is_counted {
    fate.explanations.size.with_noun("explanation")
  } else {
    "too large to count in the {shortage} allowed"
  }

  if not fate.lost.is_empty() {
    at_first = if fate.first_count is some(first) { "{first}" } else { "not counted" }
    count += " in round {fate.round} ({at_first} in round 1)"
  }

  var lines: List<Text> = [
    "Batch B{batch}: {ending.status(batch)}",
    "Total {dirhams(given.total)}{items}, from {date(given.first_day)} to {date(given.last_day)}",
    "{world.window(batch).size.with_noun("candidate")}, {count}",
  ]

  for other in ending.cautions(batch) {
    lines.push("Caution: it competed for records with B{other}, which is {ending.status(other)}")
  }

  for verdict in ["must belong", "may belong", "unknown", "cannot belong"] {
    for at in world.window(batch).filter(record => ending.verdict(batch, record) == verdict) {
      details = "{date(world.records[at].day)} {dirhams(world.records[at].amount)}"
      lines.push(single_spaced("{verdict} R{at} {details} {expected_remark(ending, batch, at)}"))
    }
  }

  lines
}

fn expected_conflicts(ending: Ending) -> List<Text> {
  var lines = List<Text>()
  for record, batches in ending.required_by {
    ids = batches.keys().sorted().map(batch => "B{batch}").join(" and ")
    if batches.size > 1 {
      lines.push("R{record} is required by {ids}, so no batch receives it")
    }
  }

  lines
}

fn expected_summary(ending: Ending) -> List<Text> {
  batches = ending.fates.size
  rounds = ending.fates.map(fate => fate.round).max() else 1
  var lines: List<Text> = [
    "{batches.with_noun("batch", "batches")} after {rounds.with_noun("round")}",
  ]
  statuses = List.filled_by(batches, batch => ending.status(batch))
  for status in [
    "resolved", "ambiguous", "in conflict", "unexplained", "crowded out", "not counted",
  ] {
    if statuses.has(status) {
      lines.push("{statuses.count(each => each == status)} {status}")
    }
  }

  placed = ending.owners.count(owner => owner is not none)
  var last = "{placed} of {ending.owners.size.with_noun("record")} placed"
  confirmed = Set.of(ending.world.answers.filter(row => row.belongs).map(row => row.record))
  if not confirmed.is_empty() { last += ", {confirmed.size} confirmed" }
  lines + [last]
}

test "every line of the report says what the model does" (seed: u64) {
  var rng = random.new(seed)
  has_answers = each(false, true)
  for _ in 0..15 {
    world = random_world(edit rng, is_damaged: true, has_answers: has_answers)
    budget = random_budget(edit rng)
    ending = ending_of(world, budget)
    shortage = if budget.bytes < cost.unlimited.bytes { "memory" } else { "time" }
    var expected =
      List.filled_by(world.batches.size, batch => expected_section(world, ending, batch, shortage))
    conflicts = expected_conflicts(ending)
    if not conflicts.is_empty() { expected.push(List<Text>.filled(1, "Conflicts") + conflicts) }
    expected.push(expected_summary(ending))

    given = books_of(world)
    expect sections_of(render(given, reconcile.reconcile(given, budget))) == expected
  }
}

// This is about the harm, and doesn't use the model's rule for cautions.
test "a conflict with a batch that wasn't counted never passes without a caution" (seed: u64) {
  var rng = random.new(seed)
  has_answers = each(false, true)
  for _ in 0..50 {
    world = random_world(edit rng, is_damaged: true, has_answers: has_answers)
    budget = random_budget(edit rng)
    ending = ending_of(world, budget)
    if ending.fates.all(fate => fate.required_uncounted.is_empty()) { continue }
    given = books_of(world)
    sections = sections_of(render(given, reconcile.reconcile(given, budget)))
    for loser in 0..world.batches.size {
      for winner in ending.unseen_conflicts(loser) {
        caution = "Caution: it competed for records with B{loser},"
        expect sections[winner].any(line => line.starts_with(caution))
      }
    }
  }
}

// A change to the costs or to the drawing could leave the tests above with nothing to find.
test "drawn worlds end in every way" {
  var rng = random.new(1), seen = Map<Text, Int>()
  for _ in 0..1500 {
    world = random_world(edit rng, is_damaged: true, has_answers: false)
    ending = ending_of(world, random_budget(edit rng))
    for batch, fate in ending.fates {
      seen.increment(ending.status(batch))
      if not ending.unseen_conflicts(batch).is_empty() { seen.increment("unseen conflict") }
      if fate.first_count is none and fate.is_counted { seen.increment("counted late") }
      for other in ending.cautions(batch) { seen.increment("cautioned of {ending.status(other)}") }
    }
  }

  expect Status.all.all(status => (seen.get(status.label) else 0) >= 20)
  for way in ["cautioned of in conflict", "cautioned of crowded out", "cautioned of not counted"] {
    expect (seen.get(way) else 0) >= 10
  }

  expect (seen.get("counted late") else 0) >= 10 and (seen.get("unseen conflict") else 0) >= 5
}

test "drawn worlds have records that are taken from a batch after it's crowded out uncounted" {
  var rng = random.new(1), seen = 0
  for _ in 0..6000 {
    world = random_world(edit rng, is_damaged: true, has_answers: false)
    ending = ending_of(world, random_budget(edit rng))
    seen += ending.fates.count(fate => {
      fate.competed_for.any(at => not fate.lost.has(at) and ending.owners[at] is not none)
    })
  }

  expect seen >= 5
}

test "drawn answers meet every way of ending" {
  var rng = random.new(1), seen = Map<Text, Int>()
  for _ in 0..4000 {
    world = random_world(edit rng, is_damaged: true, has_answers: true)
    ending = ending_of(world, random_budget(edit rng))
    for answer in world.answers {
      remark = expected_remark(ending, answer.batch, answer.record)
      seen.increment(if answer.belongs { ending.status(answer.batch) } else { remark.cut(' ').0 })
    }
  }

  for way in Status.all.map(status => status.label) + ["ruled", "went", "confirmed"] {
    expect (seen.get(way) else 0) >= 5
  }
}
