// The file that --links prints.
import server/scenarios { CommandResult, run_command, write_file }
import ../main { example_batches, with_tool }
import ../outputs { links_header }

test "resolved and ambiguous batches are linked to what must belong, on its basis" with scenarios {
  with_tool(() => {
    // The example's other two batches are in conflict.
    write_file("batches", example_batches.utf8_lossy().lines()[..4].join("\n"))
    expect run_command("--links records batches") == CommandResult {
      stdout: """
        batch,record,date,amount,basis
        B1,R02,2026-03-02,450.50,deduced
        B2,R01,2026-03-02,1200.00,deduced
        B2,R04,2026-03-03,3100.25,deduced
        B2,R05,2026-03-04,-200.00,deduced
        B3,R09,2026-03-10,312.75,deduced

        """,
    }

    write_file("found", "batch,record,belongs\nB3,R07,no\nB3,R09,yes\n")
    expect run_command("--links --answers found records batches") == CommandResult {
      stdout: """
        batch,record,date,amount,basis
        B1,R02,2026-03-02,450.50,deduced
        B2,R01,2026-03-02,1200.00,deduced
        B2,R04,2026-03-03,3100.25,deduced
        B2,R05,2026-03-04,-200.00,deduced
        B3,R08,2026-03-09,8500.00,deduced
        B3,R09,2026-03-10,312.75,confirmed

        """,
    }
  })
}

test "links are in the files' order, and written as on the sheet" with scenarios {
  with_tool(() => {
    write_file(
      "records",
      """
        id;date;amount
        T9;2026-03-06;1250000,5
        CHQ 12, Fes;2026-03-05;-0,07
        T10;2026-03-05;300
        "T""2";2026-03-07;999
        """,
    )
    write_file(
      "batches",
      """
        id,total,from,to,items
        "Lot 7, soir",999.00,2026-03-07,,
        A1,1250300.43,,2026-03-06,3
        """,
    )
    write_file("found", "batch,record,belongs\nA1,T10,yes\n")
    expect run_command("--links --answers found records batches") == CommandResult {
      stdout: """
        batch,record,date,amount,basis
        "Lot 7, soir","T""2",2026-03-07,999.00,deduced
        A1,T9,2026-03-06,1250000.50,deduced
        A1,"CHQ 12, Fes",2026-03-05,-0.07,deduced
        A1,T10,2026-03-05,300.00,confirmed

        """,
    }
  })
}

fn write_undecided_batches() {
  write_file(
    "records",
    """
      id,date,amount
      R1,2026-03-02,500.00
      R2,2026-03-02,500.00
      R3,2026-03-03,70.00
      R4,2026-03-04,25.00
      """,
  )
  write_file(
    "batches",
    """
      id,total,from,to,items
      B1,500.00,2026-03-02,2026-03-02,
      B2,70.01,2026-03-03,2026-03-03,
      B3,0.00,2026-03-04,2026-03-04,
      """,
  )
}

test "a batch with nothing to link has no row, but an unexplained one has what's confirmed"
    with scenarios {
  with_tool(() => {
    write_undecided_batches()
    expect run_command("--links records batches") == CommandResult { stdout: links_header }
    write_file("found", "batch,record,belongs\nB2,R3,yes\n")
    expect run_command("--links --answers found records batches")
      == CommandResult { stdout: links_header + "B2,R3,2026-03-03,70.00,confirmed\n" }
  })
}
