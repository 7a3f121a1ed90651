// totals RECORDS BATCHES
//
// Reads the two files and any answers, reconciles them and prints the report, questions or links.
import cli
import io
import settings
import system
import ./books { BadRow, Batch, Books }
import ./cost { Cost }
import ./links
import ./questions
import ./reconcile
import ./report

// Counts the sets of old records that could explain each migrated batch total.
data Options {
  records: cli.File,  // a CSV file with the columns id, date and amount
  batches: cli.File,  // a CSV file with the columns id, total, from, to and items
  // a CSV file with the columns batch, record and belongs (yes or no)
  answers: List<cli.File> = [],
  questions: Bool,      // print a CSV sheet of what to look up next, in place of the report
  links: Bool,          // print a CSV file of the links to load, in place of the report
  memory: Text = "4G",  // skip a batch whose count needs more memory than this
  // skip a batch whose count would take about this long or more, such as 30s
  time_limit: Duration?,
} where not (links and questions), "--links can't be used with --questions"

Options is cli.Cli {
  records as "RECORDS", batches as "BATCHES", answers as "--answers FILE", memory as "--memory SIZE"
}

data BadInput { message: Text }

fn read_file<T: Owned>(file: cli.File, parse: fn(Str) -> T fails BadRow) -> T {
  text = io.read_text(file.path()) catch e { fail BadInput { message: e.unquoted() } }
  parse(text) catch e {
    fail BadInput { message: "{file.text()}: line {e.line}: {e.message}" }
  }
}

fn read_books(options: Options) -> Books {
  var given = Books {
    records: read_file(options.records, books.read_records),
    batches: read_file(options.batches, books.read_batches),
  }

  for file in options.answers { read_file(file, text => given.read_answers(text)) }
  given
}

fn budget_of(options: Options) -> Cost {
  bytes = settings.SizeBase.binary.parse_size(options.memory)
    else fail cli.invalid("totals", "--memory takes a size such as 512M or 8G")
  steps = options.time_limit.map(limit => cost.steps_in(limit)) else cost.unlimited.steps
  Cost { bytes, steps }
}

fn warn_if_slow(batch: Batch, steps: i128) {
  minutes = steps / cost.steps_in(1m)
  if minutes == 0 { return }
  Log.line("totals: batch {batch.id} will take about {minutes} min (see --time-limit)")
}

fn main() -> u8 {
  options = cli.read<Options>("totals") catch e { return cli.report(e) }
  budget = budget_of(options) catch e { return cli.report(e) }
  given = read_books(options) catch e {
    return io.report(2, "totals: {system.unquoted_line(e.message)}")
  }

  found = reconcile.reconcile(given, budget, warn_if_slow)
  output = if options.questions {
    questions.render(given, found)
  } else if options.links {
    links.render(given, found)
  } else {
    report.render(given, found)
  }

  io.with_stdout(add => add(output)) catch e {
    return io.report(3, "totals: the report is incomplete: {e}")
  }

  if options.links {
    // A log line would quote an id, or cut it short.
    for warning in report.warnings(given, found) { io.print_error("totals: {warning}") }
  }

  skipped = found.findings.count(finding => finding.outcome is :too_large(_, _))
  if skipped == 0 { return 0 }
  batches = system.unquoted_line(skipped.with_noun("batch", "batches"))
  io.report(
    1,
    "totals: {batches} couldn't be counted; narrow the windows, or raise --memory or --time-limit",
  )
}
