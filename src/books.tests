import random
import tasks

fn day(text: Str) -> Date { Date.read(text) else panic("that's a date") }

fn centimes(amount: Str) -> Int {
  read_records("id;date;amount\nR1;2026-03-01;{amount}\n")[0].amount.units
}

fn records_error(rows: Str) -> Text {
  _ = read_records("id,date,amount\n{rows}") catch e { return "{e.line}: {e.message}" }
  "none"
}

fn batches_error(rows: Str) -> Text {
  _ = read_batches("id,total,from,to,items\n{rows}") catch e { return "{e.line}: {e.message}" }
  "none"
}

test "columns are found by name, as a spreadsheet writes them" {
  text = "\u{feff}Amount; Note ;ID;Date\r\n-12,5;\"a;b\"; R1 ;2026-03-01\r\n;;;\r\n"
  expect read_records(text) == [Record { id: "R1", date: day("2026-03-01"), amount: -12.50 }]
}

fn only_record(text: Str) -> Text {
  [record] = read_records(text) else return "not one record"
  "{record.id} {record.date} {record.amount.units}"
}

test "columns that aren't used may share a name" {
  headings = each("note,note", "Note,note", " , ")
  expect only_record("id,date,amount,{headings}\nR1,2026-03-01,1,a,b") == "R1 2026-03-01 100"
}

test "a column that isn't used may be full of another separator" {
  text = "id\tdate\tamount\tnom, prénom, ville, pays, code\nR1\t2026-03-01\t1\tAlami, Sara"
  expect only_record(text) == "R1 2026-03-01 100"
}

test "a blank row is skipped, wherever it is and however many cells it has" {
  blank = each(" ", ",", ",,", ",,,,")
  expect only_record("id,date,amount\nR1,2026-03-01,1\n{blank}\n") == "R1 2026-03-01 100"
  expect only_record("{blank}\nid,date,amount\nR1,2026-03-01,1\n") == "R1 2026-03-01 100"
}

// Text for a column that isn't used. It never spells the heading of one that is.
fn random_clutter(edit rng: random.Rng) -> Text {
  pieces = [
    "note", "Note", " ", ",", ", a, b, c, d, e", ";", ";;;;;;", "\t", "|", "\"", "\n", "1,5",
  ]
  List.filled_by(rng.below(3), _ => pieces[rng.below(pieces.size)]).join("")
}

// Writes a table with its columns in any order, among unused columns and blank rows.
fn cluttered(edit rng: random.Rng, take rows: List<List<Text>>) -> Text {
  for _ in 0..rng.below(4) {
    for edit row in rows { row.push(random_clutter(edit rng)) }
  }

  var order = List.filled_by(rows[0].size, column => column)
  rng.shuffle(edit order)
  rows = rows.map(row => order.map(column => row[column]))
  for _ in 0..rng.below(3) {
    blank = List<Text>.filled(1 + rng.below(9), ["", " ", "\u{a0}"][rng.below(3)])
    rows.insert(rng.below(rows.size + 1), blank)
  }

  separators: List<csv.Separator> = [',', ';', '\t']
  var writer = csv.Writer.for_programs(separators[rng.below(3)])
  for row in rows { writer.write_row(row) }
  writer.take_text()
}

fn cells_of(text: Str) -> List<List<Text>> {
  text.lines().map(line => line.split('/').map(cell => Text(cell)))
}

test "whatever else is in a file, its records and batches are read the same" (seed: u64) {
  var rng = random.new(seed)
  records = cells_of("id/date/amount\nR1/2026-03-01/-12,5\nR2/2026-03-02/7.05")
  batches = cells_of("id/total/from/to/items\nA/1,05///\nB/2/2026-03-01/2026-03-02/3")
  for _ in 0..10 {
    expect read_records(cluttered(edit rng, records)) == [
      Record { id: "R1", date: day("2026-03-01"), amount: -12.50 },
      Record { id: "R2", date: day("2026-03-02"), amount: 7.05 },
    ]
    expect read_batches(cluttered(edit rng, batches)) == [
      Batch { id: "A", total: 1.05, first_day: none, last_day: none, item_count: none },
      Batch {
        id: "B",
        total: 2,
        first_day: day("2026-03-01"),
        last_day: day("2026-03-02"),
        item_count: 3,
      },
    ]
  }
}

test "whatever else is in a file, a column that's missing or doubled is refused" (seed: u64) {
  var rng = random.new(seed)
  (table, message) = each(
    ("id/date\nR1/2026-03-01", "there's no column named amount"),
    ("id/date/amount/Amount\nR1/2026-03-01/1/2", "two columns have the same name"),
  )

  _ = read_records(cluttered(edit rng, cells_of(table))) catch e {
    expect e.message == message
    return
  }

  panic("it was read")
}

test "a row that's shorter or longer than the header is refused" {
  row = each("R1,2026-03-01,1", "R1,2026-03-01,1,50,a")
  expect read_records("id,date,amount,note\n{row}") fails BadRow {
    line: 2,
    message: "a row has a different number of cells than the header",
  }
}

test "a file may have only its header" {
  expect read_records(["id", "date", "amount"].join(each(",", ";", "\t"))).is_empty()
}

test "a batch's dates and item count may be blank" {
  expect read_batches("id,total,from,to,items\nA,1,,,\nB,-2.05,2026-03-01,2026-03-01,0\n") == [
    Batch { id: "A", total: 1, first_day: none, last_day: none, item_count: none },
    Batch {
      id: "B",
      total: -2.05,
      first_day: day("2026-03-01"),
      last_day: day("2026-03-01"),
      item_count: 0,
    },
  ]
}

test "every amount is read to the centime" (amount: Dirhams) {
  expect centimes(amount.text()) == amount.units
  expect centimes(amount.text().replace(".", ",")) == amount.units
}

test "an amount that would have to be guessed or rounded is refused" {
  amount =
    each("", "-", "1.005", "1.500", "1,500", "1,234.50", "1 234", "1.2E+11", "1.", "--1", "5 DH")
  expect centimes(amount) fails BadRow { line: 2, .. }
}

test "a mistake is reported with its line" {
  expect records_error("R1,2026-03-01,1\nR1,2026-03-02,2") == "3: the id R1 is on line 2 too"
  expect records_error(" ,2026-03-01,1") == "2: the id is blank"
  expect records_error("R1,,1") == "2: the date is blank"
  expect records_error("R1,2026-02-30,1") == `2: date: "2026-02-30" isn't a date such as 2026-03-31`
  expect records_error("R1,2026-03-01,99999999999999999")
    == `2: amount: "99999999999999999" is too large`
  expect records_error("R1,2026-03-01,1,50").starts_with("2: ")
  expect batches_error("A,1,2026-03-02,2026-03-01,") == "2: the window ends before it starts"
  expect batches_error("A,1,,,-1") == `2: items: "-1" isn't a number of items`
  expect read_batches("id,total,from,to,count\n") fails BadRow {
    line: 1,
    message: "there's no column named items",
  }

  expect read_records("") fails BadRow { line: 1, .. }
}

test "a window includes both of its days" {
  records =
    read_records("id,date,amount\na,2026-03-04,1\nb,2026-03-01,1\nc,2026-03-02,1\nd,2026-02-28,1")
  batches = read_batches(
    "id,total,from,to,items\nA,1,2026-03-01,2026-03-02,\nB,1,,2026-03-01,\nC,1,2026-03-02,,"
  )
  expect batches.map(batch => batch.candidates(records)) == [[1, 2], [1, 3], [0, 2]]
}

test "damaged input is read or refused, and never hangs or crashes" (position: u16, new_byte: u8?) {
  var input = copy "id,total,from,to,items\n\"A\",-1.50,2026-03-01,2026-03-02,3\nB,2,,,\n".bytes
  index = Int(position) % input.size
  if new_byte is some(byte) { input[index] = byte } else { input.truncate(index) }
  _ = tasks.isolated(limits: tasks.Limits { cpu: :total(1s), memory: 1 << 28 }, () => {
    read_batches(input.utf8_lossy()).size catch _ { 0 }
  })
}

// A covers only R1, and B covers both records.
fn answers_in(files: [Text]) -> Answers {
  var given = Books {
    records: read_records("id,date,amount\nR1,2026-03-01,1\nR2,2026-03-02,2"),
    batches: read_batches("id,total,from,to,items\nA,1,,2026-03-01,\nB,2,,,"),
  }

  for file in files { given.read_answers(file) }
  given.answers
}

fn answers_error(rows: Str) -> Text {
  _ = answers_in(["batch,record,belongs\n{rows}"]) catch e { return "{e.line}: {e.message}" }
  "none"
}

test "answers are read like the other files, and count together" (seed: u64) {
  var rng = random.new(seed)
  files = [
    "batch/record/belongs\nA/R1/YES\nB/R1/No\nB/R2/\nA/R1/yes",
    "Batch/Record/Belongs\n A / R1 / yEs \nB/R1/no\nA/R2/no",
  ]

  found = answers_in(files.map(file => cluttered(edit rng, cells_of(file))))
  expect found.confirmed_to.entry_list().map(entry => (entry.key, entry.value)) == [(0, 0)]
  expect found.ruled_out.keys() == [(1, 0), (0, 1)]
}

test "a row with no answer is skipped, whatever it names" {
  expect answers_in(["batch,record,belongs\nZ,R9,\n,R1, \nA,R2,"]) == Answers()
}

test "an answer that can't be right is refused with its line" {
  expect answers_error("Z,R1,no") == `2: there's no batch with the id "Z"`
  expect answers_error("A,r1,yes") == `2: there's no record with the id "r1"`
  expect answers_error("A,,yes") == `2: there's no record with the id ""`
  expect answers_error("A,R1,y") == `2: belongs: "y" isn't yes or no`
  expect answers_error("A,R2,no\nA,R2,yes") == "3: R2 is dated outside the window of A"
  expect answers_in(["batch,record\n"]) fails BadRow {
    line: 1,
    message: "there's no column named belongs",
  }
}

test "of two answers that disagree, the later is refused" {
  expect answers_error("A,R1,yes\n\nA,R1,no") == "4: an earlier answer confirms R1 to A"
  expect answers_error("A,R1,no\nA,R1,yes") == "3: an earlier answer rules R1 out of A"
  expect answers_error("B,R1,yes\nA,R1,yes") == "3: an earlier answer confirms R1 to B"
  expect answers_error("B,R1,no\nA,R1,yes\nB,R1,no") == "none"
}

// A cell of an answer, and whether it plainly says something other than R1's date or amount.
type Cell = (Text, Bool)

fn random_date_cell(edit rng: random.Rng) -> Cell {
  other = "{2025 + rng.below(2)}-0{2 + rng.below(2)}-0{1 + rng.below(2)}"
  match rng.below(6) {
    0 | 1 => ("2026-03-01", false)
    2 => (["", " ", "02/03/2026", "2026-02-30", "46082", "1 mars"][rng.below(6)], false)
    else => (" {other} ", other != "2026-03-01")
  }
}

fn random_amount_cell(edit rng: random.Rng) -> Cell {
  other = [-100, 0, 99, 100, 101, 10_000][rng.below(6)]
  match rng.below(6) {
    0 | 1 => (["1", "1,0", "+1.00", " 01,00 "][rng.below(4)], false)
    2 => (["", "1 250,50", "2.005", "2E+3", "2 DH", "99999999999999999"][rng.below(6)], false)
    else => (Dirhams.units(other).text().replace(".", [".", ","][rng.below(2)]), other != 100)
  }
}

test "an answer is refused just when its readable date or amount isn't its record's" (seed: u64) {
  var rng = random.new(seed)
  belongs = each("yes", "no", "")
  for _ in 0..10 {
    var rows = cells_of("batch/record/belongs\nA/R1/{belongs}"), contradicts = false
    expected = answers_in([cluttered(edit rng, rows)])
    for (heading, cell) in [
      ("Date", random_date_cell(edit rng)),
      ("amount", random_amount_cell(edit rng)),
    ] {
      if rng.below(4) == 0 { continue }
      rows[0].push(heading)
      rows[1].push(cell.0)
      contradicts = contradicts or cell.1 and belongs != ""
    }

    found = answers_in([cluttered(edit rng, rows)]) catch e {
      expect contradicts and e.message.starts_with("R1 is 1.00 on 2026-03-01, ")
      continue
    }

    expect not contradicts and found == expected
  }
}

test "a second date or amount column can't hide a contradiction" {
  columns = each("date,Date\nA,R1,yes,2026-03-01,2026-02-01", "amount,amount\nA,R1,no,1,2")
  expect answers_in(["batch,record,belongs,{columns}"]) fails BadRow {
    line: 1,
    message: "two columns have the same name",
  }
}
