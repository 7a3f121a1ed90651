// The old records, the migrated batches and the analyst's answers, and how they're read from CSV.
import csv
import time { Date }
import unicode
import ./answers { Answer, Answers }

pub type Dirhams = Decimal(2)

// A reversal is a record with a negative amount.
pub data Record { id: Text, date: Date, amount: Dirhams }

// A window with no `first_day` or no `last_day` is open at that end.
pub data Batch { id: Text, total: Dirhams, first_day: Date?, last_day: Date?, item_count: Size? }

pub data Books { records: List<Record>, batches: List<Batch>, answers: Answers = Answers() }

pub data BadRow { line: Size, message: Text }

// The positions of the records in the batch's window.
pub fn Batch.candidates(self, records: [Record]) -> List<Size> {
  claim every at in result { at < records.size and @covers(records[at].date) }
  claim every at, record in records {
    if @covers(record.date) { result.has(at) }
  }

  claim every at in 1..result.size { result[at - 1] < result[at] }

  var found = List<Size>()
  for at, record in records {
    if @covers(record.date) { found.push(at) }
  }

  found
}

pub fn Batch.covers(self, date: Date) -> Bool {
  claim result
    == not (@first_day is some(first) and date < first or @last_day is some(last) and date > last)

  (@first_day else date) <= date <= (@last_day else date)
}

pub fn Books.confirms_within_windows(self) -> Bool {
  @answers.confirmed_to.all((record, batch) => {
    batch < @batches.size
      and record < @records.size
      and @batches[batch].covers(@records[record].date)
  })
}

// How a row of the sheet or of the links begins. Ids are just as they were read, since the row has
// to be read back.
pub fn Books.cells_naming(self, batch: Size, position: Size) -> List<Text> {
  record = @records[position]
  [@batches[batch].id, record.id, "{record.date}", record.amount.text()]
}

pub fn read_records(text: Str) -> List<Record> {
  var records = List<Record>()
  for_each_named_row(text, ["id", "date", "amount"], row => {
    date = row.date("date") else fail row.error("the date is blank")
    records.push(Record { id: row.cell("id"), date, amount: row.amount("amount") })
  })

  records
}

pub fn read_batches(text: Str) -> List<Batch> {
  var batches = List<Batch>()
  for_each_named_row(text, ["id", "total", "from", "to", "items"], row => {
    first_day = row.date("from")
    last_day = row.date("to")
    if first_day is some(first) and last_day is some(last) and first > last {
      fail row.error("the window ends before it starts")
    }

    batches.push(Batch {
      id: row.cell("id"),
      total: row.amount("total"),
      first_day,
      last_day,
      item_count: row.count("items"),
    })
  })

  batches
}

// Adds a file's answers to those that have been read already.
pub fn Books.read_answers(edit self, text: Str) {
  batches = positions_of(@batches.map(batch => batch.id))
  records = positions_of(@records.map(record => record.id))
  for_each_row(text, ["batch", "record", "belongs"], ["date", "amount"], row => {
    belongs = row.yes_or_no("belongs") else return
    batch = row.position("batch", batches)
    record = row.position("record", records)
    row.check_against(@records[record])
    id = @records[record].id
    if belongs and not @batches[batch].covers(@records[record].date) {
      fail row.error("{id} is dated outside the window of {@batches[batch].id}")
    }

    @answers.add(Answer { batch, record, belongs }) catch earlier {
      fail row.error(match earlier {
        :confirmed_to(owner) => "an earlier answer confirms {id} to {@batches[owner].id}"
        :ruled_out => "an earlier answer rules {id} out of {@batches[batch].id}"
      })
    }
  })
}

fn positions_of(take ids: List<Text>) -> Map<Text, Size> {
  var positions = Map<Text, Size>()
  for at, id in take ids { positions[id] = at }
  positions
}

// `headings` are trimmed, and in lower case.
type Row { reader: csv.Reader, headings: List<Text> = [] }

// Checks that each row has an id of its own.
fn for_each_named_row(text: Str, columns: [Str], handle: fn(Row) fails BadRow) {
  var lines_by_id = Map<Text, Size>()
  for_each_row(text, columns, [], row => {
    id = row.cell("id")
    if id.is_empty() { fail row.error("the id is blank") }
    if lines_by_id.get(id) is some(line) { fail row.error("the id {id} is on line {line} too") }
    lines_by_id[id] = row.reader.line
    handle(row)
  })
}

// Checks the header. Each of `columns` is required even if its cells may be blank, so that a
// misspelled heading can't quietly drop a window or a count.
fn for_each_row(text: Str, columns: [Str], optional: [Str], handle: fn(Row) fails BadRow) {
  var row = Row.header(text, separator_of(text, columns))
  for column in columns + optional {
    times = row.headings.count(heading => heading == column)
    if times == 0 and columns.has(column) { fail row.error("there's no column named {column}") }
    if times > 1 { fail row.error("two columns have the same name") }
  }

  while row.next() {
    if row.reader.row.size != row.headings.size {
      fail row.error("a row has a different number of cells than the header")
    }

    handle(row)
  }
}

// The separator that finds the most of these columns in the header. The library's guess only breaks
// a tie, since the text in other columns can mislead it.
fn separator_of(text: Str, columns: [Str]) -> csv.Separator {
  separators: List<csv.Separator> = [csv.guess_separator(text), ',', ';', '\t']
  separators.max_by(separator => {
    header = Row.header(text, separator) catch _ { return 0 }
    columns.count(column => header.headings.has(column))
  }) else panic("there are separators")
}

fn Row.header(text: Str, separator: csv.Separator) -> Row {
  var row = Row { reader: csv.reader(text, separator) }
  if row.next() {
    row.headings = row.reader.row.map(name => unicode.trim(name).lower_ascii())
  }

  row
}

// Moves on to the next row that isn't blank, or returns false if there's none.
fn Row.next(edit self) -> Bool {
  loop {
    has_row = @reader.next() catch e { fail BadRow { line: e.line, message: "{e.kind.message()}" } }

    if not has_row or not @reader.row.all(cell => cell.is_blank()) { return has_row }
  }
}

fn Row.error(self, message: Str) -> BadRow { BadRow { line: @reader.line, message } }

// Ids are reused, so an old sheet can name a record that it isn't about. Spreadsheets rewrite
// cells, so one that can't be read says nothing.
fn Row.check_against(self, record: Record) {
  if @headings.has("date") {
    date = @date("date") catch _ { none }
    if date is not none and date != record.date { fail @contradiction(record, "date") }
  }

  if @headings.has("amount") {
    amount = @amount("amount") catch _ { return }
    if amount != record.amount { fail @contradiction(record, "amount") }
  }
}

fn Row.contradiction(self, record: Record, column: Str) -> BadRow {
  own = "{record.amount.text()} on {record.date}"
  @error("{record.id} is {own}, but this row has another {column}")
}

fn Row.cell(self, column: Str) -> Str {
  unicode.trim(@reader.row[@headings.find(column) else panic("the header has been checked")])
}

fn Row.date(self, column: Str) -> Date? {
  cell = @cell(column)
  if cell.is_empty() { return none }
  Date.read(cell) else fail @error("{column}: \"{cell}\" isn't a date such as 2026-03-31")
}

fn Row.count(self, column: Str) -> Size? {
  cell = @cell(column)
  if cell.is_empty() { return none }
  if cell.parse_digits(10) is some(number) and Size.of(number) is some(size) { return size }
  fail @error("{column}: \"{cell}\" isn't a number of items")
}

fn Row.yes_or_no(self, column: Str) -> Bool? {
  cell = @cell(column)
  match cell.lower_ascii() {
    "" => none
    "yes" => true
    "no" => false
    else => fail @error("{column}: \"{cell}\" isn't yes or no")
  }
}

fn Row.position(self, column: Str, positions: Map<Text, Size>) -> Size {
  id = @cell(column)
  positions.get(id) else fail @error("there's no {column} with the id \"{id}\"")
}

fn Row.amount(self, column: Str) -> Dirhams {
  cell = @cell(column)
  written = cell.replace(",", ".")
  if not is_plain_amount(written) {
    fail @error("{column}: \"{cell}\" isn't an amount such as -1250.50, with at most two decimals")
  }

  Dirhams.read(written) else fail @error("{column}: \"{cell}\" is too large")
}

// This is stricter than Dirhams.read. 1.500 could mean 1500, and a spreadsheet that writes 1.2E+11
// has already lost the centimes.
fn is_plain_amount(text: Str) -> Bool {
  unsigned = text.strip_prefix("-") else text.trim_prefix("+")
  (whole, fraction) = unsigned.cut('.')
  is_digits(whole) and (fraction is not some(places) or is_digits(places) and places.size <= 2)
}

fn is_digits(text: Str) -> Bool {
  not text.is_empty() and text.bytes.all(byte => byte.is_digit())
}
