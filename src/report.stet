// Writes the analyst's report: a section for each batch, then the conflicts, then a summary.
import big { Nat }
import printf { replace_control_chars }
import unicode
import ./books { Batch, Books }
import ./modular { nat }
import ./reconcile { Explanations, Finding, Reconciliation, Status }

// From this many explanations on, a record's share is easier to read as a percentage.
const many_explanations = 1_000_000

type Report { books: read Books, found: read Reconciliation, text: Text = "" }

pub fn render(books: Books, found: Reconciliation) -> Text {
  var report = Report { books, found }
  for batch in 0..books.batches.size { report.add_batch(batch) }
  report.add_conflicts()
  report.add_summary()
  report.text
}

// A line for each batch in conflict and for each caution, for a run that doesn't print the report.
pub fn warnings(books: Books, found: Reconciliation) -> List<Text> {
  var lines = List<Text>()
  for at, batch in books.batches {
    if found.status(at) is :conflict { lines.push("batch {batch.id} is in conflict") }
    for rival in found.cautions(at) {
      lines.push("batch {batch.id} {caution(books, found, rival)}")
    }
  }

  lines.map(line => replace_control_chars(line))
}

fn caution(books: Books, found: Reconciliation, rival: Size) -> Text {
  "competed for records with {books.batches[rival].id}, which is {found.status(rival).label}"
}

// Ids come from the files, so they mustn't be able to break a line or drive the terminal.
fn Report.add_line(edit self, line: Str) { @text.add("{replace_control_chars(line)}\n") }

fn Report.add_batch(edit self, batch: Size) {
  finding = @found.findings[batch]
  @add_line("Batch {@books.batches[batch].id}: {@found.status(batch).label}")
  @add_line("  {terms(@books.batches[batch])}")
  @add_line("  {finding.candidates.size.with_noun("candidate")}, {outcome(finding)}")
  for rival in @found.cautions(batch) {
    @add_line("  Caution: it {caution(@books, @found, rival)}")
  }

  records =
    finding.candidates.sorted_by(record => Int(@found.verdict(@books.answers, batch, record)))
  rows = records.map(record => @record_row(batch, record))
  table = unicode.format_table(rows, [:left, :left, :left, :right])
  for line in table.lines() { @add_line("    {line.trim_end()}") }
  @add_line("")
}

fn terms(batch: Batch) -> Text {
  items = if batch.item_count is some(size) { " in {size.with_noun("item")}" } else { "" }
  window = match (batch.first_day, batch.last_day) {
    (some(first), some(last)) => "from {first} to {last}"
    (some(first), none) => "from {first} on"
    (none, some(last)) => "up to {last}"
    (none, none) => "on any date"
  }

  "Total {batch.total.text().with_commas()}{items}, {window}"
}

fn outcome(finding: Finding) -> Text {
  latest = match finding.outcome {
    :counted(explanations) if explanations.count == nat(1) => "1 explanation"
    :counted(explanations) => "{number(explanations.count)} explanations"
    :too_large(shortage, _) => "too large to count in the {shortage.name} allowed"
  }

  if finding.round == 1 { return latest }
  at_first = if finding.first_count is some(count) { number(count) } else { "not counted" }
  "{latest} in round {finding.round} ({at_first} in round 1)"
}

fn Report.record_row(self, batch: Size, position: Size) -> List<Text> {
  record = @books.records[position]
  [
    @found.verdict(@books.answers, batch, position).label,
    record.id,
    "{record.date}",
    record.amount.text().with_commas(),
    @remark(batch, position),
  ]
}

fn Report.remark(self, batch: Size, record: Size) -> Text {
  if @books.answers.confirmed_to.get(record) is some(owner) {
    return if owner == batch { "confirmed" } else { "confirmed to {@books.batches[owner].id}" }
  }

  entry = @found.ledger.entries[record]
  if entry.owner is some(owner) {
    return if owner == batch { "received" } else { "went to {@books.batches[owner].id}" }
  }

  if @books.answers.ruled_out.has((batch, record)) { return "ruled out" }
  if entry.required_by.has(batch) {
    return if entry.required_by.size > 1 { "contested" } else { "held back by the conflict" }
  }

  :counted(explanations) = @found.findings[batch].outcome else return ""
  share(explanations.uses.get(record) else return "", explanations.count)
}

// Never rounds to 0% or 100%, which would pass for a certainty.
fn share(times: Nat, count: Nat) -> Text {
  if count.compare(nat(many_explanations)) < 0 { return "in {number(times)} of {number(count)}" }
  if times.mul(nat(1000)).compare(count) < 0 { return "in under 0.1%" }
  if times.mul(nat(1000)).compare(count.mul(nat(999))) > 0 { return "in over 99.9%" }
  rounded = times.mul(nat(2000)).add(count).div_rem(count.shl(1)) else panic("the count is large")
  tenths = rounded.quotient.to_u64() else panic("a share is at most the whole")
  "in about {tenths / 10}.{tenths % 10}%"
}

fn number(count: Nat) -> Text { count.decimal().with_commas() }

fn Report.add_conflicts(edit self) {
  if @found.ledger.in_conflict.is_empty() { return }
  @add_line("Conflicts")
  for record, entry in @found.ledger.entries {
    if entry.required_by.size < 2 { continue }
    ids = entry.required_by.sorted().map(batch => @books.batches[batch].id).join(" and ")
    @add_line("  {@books.records[record].id} is required by {ids}, so no batch receives it")
  }

  @add_line("")
}

fn Report.add_summary(edit self) {
  statuses = List.filled_by(@books.batches.size, batch => @found.status(batch))
  @add_line(
    "{statuses.size.with_noun("batch", "batches")} after {@found.rounds.with_noun("round")}"
  )
  for status in Status.all {
    batches = statuses.count(each => each == status)
    if batches > 0 { @add_line("  {batches.with_commas()} {status.label}") }
  }

  placed = @found.ledger.entries.count(entry => entry.owner is not none)
  confirmed = @books.answers.confirmed_to.size
  of_those = if confirmed == 0 { "" } else { ", {confirmed.with_commas()} confirmed" }
  @add_line("{placed.with_commas()} of {@books.records.size.with_noun("record")} placed{of_those}")
}
