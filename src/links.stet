// Writes the links that the new system loads, to attach each row's record to that row's batch.
import csv
import ./books { Books }
import ./reconcile { Reconciliation }

pub fn render(books: Books, found: Reconciliation) -> Text {
  var file = csv.Writer.for_programs(',', line_ending: :lf)
  file.write_row(["batch", "record", "date", "amount", "basis"])
  for batch in 0..books.batches.size {
    for record in found.linked_to(books.answers, batch) {
      basis = if books.answers.confirms(batch, record) { "confirmed" } else { "deduced" }
      file.write_row(books.cells_naming(batch, record) + [basis])
    }
  }

  file.take_text()
}
