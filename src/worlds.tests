// Puts the model's worlds into the program's terms.
import random
import time { Date }
import ./answers { Answer, Answers }
import ./books { Batch, Books, Dirhams, Record }
import ./cost { Cost }
import ./counting
import ./model { Ending, World }

pub fn date(day: Int) -> Date { Date.of(2026, 3, day + 1) else panic("it's a day in March") }

// Records are named R0, R1 and so on, and batches B0, B1.
pub fn books_of(world: World) -> Books {
  Books {
    records: List.filled_by(world.records.size, at => {
      record = world.records[at]
      Record { id: "R{at}", date: date(record.day), amount: Dirhams.units(record.amount) }
    }),
    batches: List.filled_by(world.batches.size, at => {
      batch = world.batches[at]
      Batch {
        id: "B{at}",
        total: Dirhams.units(batch.total),
        first_day: date(batch.first_day),
        last_day: date(batch.last_day),
        item_count: batch.item_count.map(size => Size(size)),
      }
    }),
    answers: answers_of(world),
  }
}

fn answers_of(world: World) -> Answers {
  var given = Answers()
  for answer in world.answers {
    given.add(Answer {
      batch: Size(answer.batch),
      record: Size(answer.record),
      belongs: answer.belongs,
    }) catch _ {
      panic("the model accepts that answer")
    }
  }

  given
}

pub fn answers_file(rows: [model.PlainAnswer]) -> Text {
  lines = rows.map(row => "B{row.batch},R{row.record},{if row.belongs { "yes" } else { "no" }}\n")
  "batch,record,belongs\n{lines.join("")}"
}

// Either no budget, or one that only some of a small world's batches fit.
pub fn random_budget(edit rng: random.Rng) -> Cost {
  match rng.below(3) {
    0 => cost.unlimited
    1 => Cost { ..cost.unlimited, bytes: rng.below(200) }
    else => Cost { ..cost.unlimited, steps: rng.below(400) }
  }
}

// The model's ending. All that it learns from the program is which puzzles fit the budget.
pub fn ending_of(world: World, budget: Cost) -> Ending {
  world.ending(puzzle => {
    _ = counting.count(puzzle.amounts, puzzle.total, puzzle.item_count, budget) catch _ {
      return false
    }

    true
  })
}

// Gives the records and the batches ids that are awkward to write, and in no order.
pub fn rename(edit given: Books, edit rng: random.Rng) {
  var ids: List<Text> = [
    "R9",
    "R10",
    "r1",
    "a,b",
    "a;b;c;d",
    "a\tb",
    "\"",
    "\"a\"",
    "a\nb",
    "a\r\nb",
    "a\rb",
    "a\n\nb",
    "=1",
    "'a",
    "\u{feff}a",
    "\u{1b}[0m",
    "\u{0}",
    "الرباط",
    "yes",
    "batch",
  ]

  rng.shuffle(edit ids)
  for at, edit record in given.records { record.id = ids[at] }
  rng.shuffle(edit ids)
  for at, edit batch in given.batches { batch.id = ids[at] }
}
