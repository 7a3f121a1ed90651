// What the tests of the report, the sheet and the links share.
import ./books { Books }
import ./cost
import ./reconcile { Reconciliation }

pub const sheet_header = "batch,record,date,amount,if_yes,if_no,belongs\n"
pub const links_header = "batch,record,date,amount,basis\n"

// What `render` makes of these rows of the two files, with no answers and no limits.
pub fn output_of(render: fn(Books, Reconciliation) -> Text, records: Str, batches: Str) -> Text {
  given = Books {
    records: books.read_records("id,date,amount\n{records}"),
    batches: books.read_batches("id,total,from,to,items\n{batches}"),
  }

  render(given, reconcile.reconcile(given, cost.unlimited))
}
