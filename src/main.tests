// These tests run the real main on a simulated machine.
import server/scenarios { CommandResult, run_command, start_command, write_file }

const example_records: [u8] = embed "../examples/records.csv"
const example_batches: [u8] = embed "../examples/batches.csv"
const example_report: [u8] = embed "../examples/report.txt"

fn with_tool(scene: fn()) {
  files = [("records", example_records), ("batches", example_batches)]
  scenarios.run(main, autostart: false, files: files, scene)
}

test "the example prints its report" with scenarios {
  with_tool(() => {
    expect run_command("records batches") == CommandResult { stdout: example_report.utf8_lossy() }
  })
}

test "bad input is refused with its file and line, and no report" with scenarios {
  with_tool(() => {
    expect run_command("records x")
      == CommandResult { exit_code: 2, stderr: "totals: x: no such file or folder\n" }
    expect run_command("batches records") == CommandResult {
      exit_code: 2,
      stderr: "totals: batches: line 1: there's no column named date\n",
    }

    write_file("latin1", [u8(0xe9)])
    expect run_command("latin1 batches").exit_code == 2
    expect run_command("records").exit_code == 2
    expect run_command("--help").stdout.contains("usage")
  })
}

test "a batch that's over the budget is reported as not counted, and the rest go on"
    with scenarios {
  with_tool(() => {
    rows = List.filled_by(40, at => "R{at},2026-03-0{1 + min(at, 1)},{1000 + at * at * at}.{at}")
    write_file("records", "id,date,amount\n{rows.join("\n")}")
    write_file("batches", "id,total,from,to,items\nA,1000,,2026-03-01,\nB,200000,,,\n")
    (option, lack) = each(("--memory 64K", "memory"), ("--time-limit 1ms", "time"))
    ended = run_command("records batches {option}")
    expect ended.exit_code == 1 and ended.stderr.starts_with("totals: 1 batch couldn't be counted")
    expect ended.stdout.contains("Batch A: resolved")
    expect ended.stdout.contains("Caution: it competed for records with B, which is not counted")
    expect ended.stdout.contains("too large to count in the {lack} allowed in round 2")
  })
}

test "a count of a minute or more is announced" {
  batch = Batch { id: "B7", total: 1, first_day: none, last_day: none, item_count: none }
  warn_if_slow(batch, cost.steps_in(59s))
  expect Log.line never called
  warn_if_slow(batch, cost.steps_in(2h))
  expect "{Log.line.calls[0].args.s}".starts_with("totals: batch B7 will take about 120 min")
}

test "a budget that can't be read is refused" with scenarios {
  with_tool(() => {
    option = each("--memory lots", "--memory -1", "--time-limit soon", "--time-limit -1s")
    expect run_command("records batches {option}").exit_code == 2
  })
}

test "a reader that goes away ends the tool with 141" with scenarios {
  with_tool(() => {
    process = start_command("records batches")
    process.close_output()
    expect process.wait_for_exit(1m) == 141
  })
}
