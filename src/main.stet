// totals RECORDS BATCHES
//
// Reads the two files, reconciles them and prints the report.
import cli
import io
import system
import ./books { BadRow, Books }
import ./cost
import ./reconcile
import ./report

// Counts the sets of old records that could explain each migrated batch total.
data Options {
  records: cli.File,  // a CSV file with the columns id, date and amount
  batches: cli.File,  // a CSV file with the columns id, total, from, to and items
}

Options is cli.Cli { records as "RECORDS", batches as "BATCHES" }

data BadInput { message: Text }

fn read_file<T: Owned>(file: cli.File, parse: fn(Str) -> T fails BadRow) -> T {
  text = io.read_text(file.path()) catch e { fail BadInput { message: e.unquoted() } }
  parse(text) catch e {
    fail BadInput { message: "{file.text()}: line {e.line}: {e.message}" }
  }
}

fn read_books(options: Options) -> Books {
  Books {
    records: read_file(options.records, books.read_records),
    batches: read_file(options.batches, books.read_batches),
  }
}

fn main() -> u8 {
  options = cli.read<Options>("totals") catch e { return cli.report(e) }
  given = read_books(options) catch e {
    return io.report(2, "totals: {system.unquoted_line(e.message)}")
  }

  found = reconcile.reconcile(given, cost.unlimited)
  io.with_stdout(add => add(report.render(given, found))) catch e {
    return io.report(3, "totals: the report is incomplete: {e}")
  }

  0
}
