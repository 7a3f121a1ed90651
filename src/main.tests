// These tests run the real main on a simulated machine. Here are its input, options and exit codes,
// and command/ has a file for each of its other jobs.
import server/scenarios { CommandResult, run_command, start_command, write_file }

const example_records: [u8] = embed "../examples/records.csv"
pub const example_batches: [u8] = embed "../examples/batches.csv"
pub const example_answers: [u8] = embed "../examples/answers.csv"
const example_report: [u8] = embed "../examples/report.txt"

// The files `records` and `batches` start out as the example's.
pub fn with_tool(scene: fn()) {
  files = [("records", example_records), ("batches", example_batches)]
  scenarios.run(main, autostart: false, files: files, scene)
}

test "the example prints its report" with scenarios {
  with_tool(() => {
    expect run_command("records batches") == CommandResult { stdout: example_report.utf8_lossy() }
  })
}

test "a spreadsheet's file is read as it is, and a batch of 0.00 may be empty" with scenarios {
  with_tool(() => {
    rows = [
      "\u{feff} Amount \tnom, ville, pays\tID\tDate",
      "+50\tAlami, Fes\t P1 \t2026-03-02",
      "\t\t\t",
      "-50,0\t\tV1\t2026-03-02",
      "",
      "1250,5\t\"a\tb\"\tT1\t2026-03-05",
      "7.00\t\tT2\t2026-03-06",
    ]

    write_file("records", rows.join("\r\n") + "\r\n")
    write_file(
      "batches",
      """
        id,total,from,to,items
        Z,0.00,2026-03-02,2026-03-02,
        E,0.00,2026-03-20,2026-03-21,
        L,1250.50,2026-03-03,,1
        """,
    )
    expect run_command("records batches") == CommandResult {
      stdout: """
        Batch Z: ambiguous
          Total 0.00, from 2026-03-02 to 2026-03-02
          2 candidates, 2 explanations
            may belong  P1  2026-03-02   50.00  in 1 of 2
            may belong  V1  2026-03-02  -50.00  in 1 of 2

        Batch E: resolved
          Total 0.00, from 2026-03-20 to 2026-03-21
          0 candidates, 1 explanation

        Batch L: resolved
          Total 1,250.50 in 1 item, from 2026-03-03 on
          2 candidates, 1 explanation
            must belong    T1  2026-03-05  1,250.50  received
            cannot belong  T2  2026-03-06      7.00

        3 batches after 1 round
          2 resolved
          1 ambiguous
        1 of 4 records placed

        """,
    }
  })
}

test "a blank line counts toward a bad row's line number" with scenarios {
  with_tool(() => {
    write_file("records", "id,date,amount\nR1,2026-03-02,30.00\n\nR2,2026-03-02,1.500\n")
    ended = run_command("records batches")
    expect ended.exit_code == 2 and ended.stdout == ""
    expect ended.stderr.starts_with(`totals: records: line 4: amount: "1.500"`)
  })
}

test "bad input is refused with its file and line, and no report" with scenarios {
  with_tool(() => {
    expect run_command("records x")
      == CommandResult { exit_code: 2, stderr: "totals: x: no such file or folder\n" }
    expect run_command("batches records") == CommandResult {
      exit_code: 2,
      stderr: "totals: batches: line 1: there's no column named date\n",
    }

    write_file("latin1", [u8(0xe9)])
    expect run_command("latin1 batches").exit_code == 2
    expect run_command("records").exit_code == 2
    expect run_command("--help").stdout.contains("usage")
  })
}

test "a count of a minute or more is announced" {
  batch = Batch { id: "B7", total: 1, first_day: none, last_day: none, item_count: none }
  warn_if_slow(batch, cost.steps_in(59s))
  expect Log.line never called
  warn_if_slow(batch, cost.steps_in(2h))
  expect "{Log.line.calls[0].args.s}".starts_with("totals: batch B7 will take about 120 min")
}

test "a budget that can't be read is refused" with scenarios {
  with_tool(() => {
    option = each("--memory lots", "--memory -1", "--time-limit soon", "--time-limit -1s")
    expect run_command("records batches {option}").exit_code == 2
  })
}

test "--links with --questions is refused, whatever the files" with scenarios {
  with_tool(() => {
    options = each("--links --questions", "--questions --links")
    ended = run_command("{options} records {each("batches", "missing")}")
    expect ended.exit_code == 2 and ended.stdout == ""
    expect ended.stderr.contains("--links can't be used with --questions")
  })
}

test "a reader that goes away ends the tool with 141" with scenarios {
  with_tool(() => {
    process = start_command("records batches")
    process.close_output()
    expect process.wait_for_exit(1m) == 141
  })
}
