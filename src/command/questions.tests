// The sheet that --questions prints.
import server/scenarios { CommandResult, run_command, write_file }
import ../main { with_tool }
import ../outputs { sheet_header }
import ./samples { write_ambiguous_batches }

test "a record that two batches pick is asked about once" with scenarios {
  with_tool(() => {
    write_ambiguous_batches()
    rows = "\"Rabat, 3\",R13,2026-03-16,100.00,2,2,\nB1,R10,2026-03-09,8500.00,1,1,\n"
    expect run_command("--questions records batches")
      == CommandResult { stdout: sheet_header + rows }
  })
}

test "the next questions follow from all the answers so far" with scenarios {
  with_tool(() => {
    write_ambiguous_batches()
    write_file("monday", "batch,record,belongs\nB1,R10,no\n\"Rabat, 3\",R13,YES\n")
    write_file("tuesday", "Record;Belongs;Batch;Box\nR13;yes;Rabat, 3;12\nR17;no;B2;12\n")
    expect run_command("--answers monday --answers tuesday --questions records batches")
      == CommandResult { stdout: sheet_header + "\"Rabat, 3\",R15,2026-03-16,300.00,1,1,\n" }
  })
}
