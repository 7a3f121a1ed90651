// These tests run the real main on a simulated machine. Here are its input, options and exit codes,
// and command/ has a file for each of its other jobs.
import server/scenarios { CommandResult, run_command, start_command, write_file }

const example_records: [u8] = embed "../examples/records.csv"
pub const example_batches: [u8] = embed "../examples/batches.csv"
pub const example_answers: [u8] = embed "../examples/answers.csv"
const example_report: [u8] = embed "../examples/report.txt"

// The files `records` and `batches` start out as the example's.
pub fn with_tool(scene: fn()) {
  files = [("records", example_records), ("batches", example_batches)]
  scenarios.run(main, autostart: false, files: files, scene)
}

test "the example prints its report" with scenarios {
  with_tool(() => {
    expect run_command("records batches") == CommandResult { stdout: example_report.utf8_lossy() }
  })
}

test "bad input is refused with its file and line, and no report" with scenarios {
  with_tool(() => {
    expect run_command("records x")
      == CommandResult { exit_code: 2, stderr: "totals: x: no such file or folder\n" }
    expect run_command("batches records") == CommandResult {
      exit_code: 2,
      stderr: "totals: batches: line 1: there's no column named date\n",
    }

    write_file("latin1", [u8(0xe9)])
    expect run_command("latin1 batches").exit_code == 2
    expect run_command("records").exit_code == 2
    expect run_command("--help").stdout.contains("usage")
  })
}

test "a count of a minute or more is announced" {
  batch = Batch { id: "B7", total: 1, first_day: none, last_day: none, item_count: none }
  warn_if_slow(batch, cost.steps_in(59s))
  expect Log.line never called
  warn_if_slow(batch, cost.steps_in(2h))
  expect "{Log.line.calls[0].args.s}".starts_with("totals: batch B7 will take about 120 min")
}

test "a budget that can't be read is refused" with scenarios {
  with_tool(() => {
    option = each("--memory lots", "--memory -1", "--time-limit soon", "--time-limit -1s")
    expect run_command("records batches {option}").exit_code == 2
  })
}

test "--links with --questions is refused, whatever the files" with scenarios {
  with_tool(() => {
    options = each("--links --questions", "--questions --links")
    ended = run_command("{options} records {each("batches", "missing")}")
    expect ended.exit_code == 2 and ended.stdout == ""
    expect ended.stderr.contains("--links can't be used with --questions")
  })
}

test "a reader that goes away ends the tool with 141" with scenarios {
  with_tool(() => {
    process = start_command("records batches")
    process.close_output()
    expect process.wait_for_exit(1m) == 141
  })
}
