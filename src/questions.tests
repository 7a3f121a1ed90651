import random
import ./model { Ending, random_world }
import ./outputs { sheet_header, output_of }
import ./worlds { books_of, ending_of, random_budget, rename }

test "with nothing to ask, there's still a header" {
  expect output_of(render, "", "") == sheet_header
  expect output_of(render, "a,2026-03-01,1", each("A,1,,,", "A,2,,,", "A,1,,,\nB,1,,,"))
    == sheet_header
}

test "ties go by code point, and not by case, number or UTF-16" {
  (first, second) = each(("Z", "a"), ("R10", "R9"), ("z", "é"), ("\u{ff5e}", "\u{10000}"))
  records = "{second},2026-03-01,-1250.5\n{first},2026-03-01,-1250.5"
  expect output_of(render, records, "{second},-1250.5,,,\n{first},-1250.5,,,")
    == "{sheet_header}{first},{first},2026-03-01,-1250.50,1,1,\n"
}

test "only an id with a comma, a quote or a line break is quoted" {
  cell = each("\"a,b\"", "\"a\"\"b\"", "\"a\nb\"", "\"a\rb\"", "a;b", "a b", "=1", "007")
  expect output_of(render, "{cell},2026-03-01,0", "{cell},0,,,")
    == "{sheet_header}{cell},{cell},2026-03-01,0.00,1,1,\n"
}

// Each of a, b and c is in two thirds of the explanations, and each zero is in half.
test "counts of many digits are compared and written exactly" {
  zeros = List.filled_by(80, at => "z{at},2026-03-01,0").join("\n")
  records = "a,2026-03-01,1\nb,2026-03-01,1\nc,2026-03-01,1\n{zeros}"
  half = "1813388729421943762059264"  // 3 * 2^79
  expect output_of(render, records, "A,2,,,")
    == "{sheet_header}A,z0,2026-03-01,0.00,{half},{half},\n"
}

// The batch, the record and the two counts of each row, as README.md's "Asking and answering" says.
fn expected_rows(ending: Ending, given: Books) -> List<(Int, Int, Text, Text)> {
  var picks = List<(Int, Int, Text, Text)>()
  for batch, fate in ending.fates {
    if ending.status(batch) != "ambiguous" { continue }
    open = ending.world.window(batch).filter(at => ending.verdict(batch, at) == "may belong")
    without =
      List.filled_by(given.records.size, at => fate.explanations.count(set => not set.has(at)))
    ranked = open.sorted_by(at => ((fate.uses(at) - without[at]).abs(), given.records[at].id[..]))
    picks.push((batch, ranked[0], "{fate.uses(ranked[0])}", "{without[ranked[0]]}"))
  }

  picks.filter(pick => {
    not picks.any(
      other => other.1 == pick.1 and given.batches[other.0].id < given.batches[pick.0].id
    )
  })
}

test "every row of the sheet says what the model does" (seed: u64) {
  var rng = random.new(seed)
  has_answers = each(false, true)
  for _ in 0..15 {
    is_damaged = rng.below(2) == 0
    world = random_world(edit rng, is_damaged, has_answers)
    budget = random_budget(edit rng)
    var given = books_of(world)
    rename(edit given, edit rng)
    rows = csv.rows(render(given, reconcile.reconcile(given, budget)), ',')
    expected = expected_rows(ending_of(world, budget), given)
    expect rows.size == expected.size + 1
    for at, (batch, position, if_yes, if_no) in expected {
      record = given.records[position]
      expect rows[at + 1] == [
        given.batches[batch].id,
        record.id,
        "{record.date}",
        record.amount.text(),
        if_yes,
        if_no,
        "",
      ]
    }
  }
}

// Changes nothing in the sheet but its last column. None of `rename`'s ids has ",\n" in it.
fn filled_in(sheet: Str, edit rng: random.Rng) -> Text {
  pieces = sheet.split_text(",\n").list()
  var filled = Text(pieces[0])
  for piece in pieces[1..] {
    filled.add(",{["yes", "yes", "no", ""][rng.below(4)]}\n{piece}")
  }

  filled
}

test "however sheet after sheet is filled in, each is accepted, until nothing is ambiguous" (
  seed: u64,
) {
  var rng = random.new(seed)
  for _ in 0..10 {
    is_damaged = rng.below(2) == 0
    var given = books_of(random_world(edit rng, is_damaged, has_answers: true))
    rename(edit given, edit rng)
    budget = random_budget(edit rng)
    loop {
      found = reconcile.reconcile(given, budget)
      sheet = render(given, found)
      if sheet == sheet_header {
        expect List
          .filled_by(given.batches.size, at => found.status(at))
          .all(status => status is not :ambiguous)
        break
      }

      filled = filled_in(sheet, edit rng)
      before = given.answers.confirmed_to.size + given.answers.ruled_out.size
      given.read_answers(filled)
      expect given.answers.confirmed_to.size + given.answers.ruled_out.size - before
        == csv.rows(filled, ',')[1..].count(row => row[6] != "")
    }
  }
}
