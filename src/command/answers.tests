// What --answers does to the report, and which answers it refuses.
import server/scenarios { CommandResult, run_command, write_file }
import ../main { example_answers, with_tool }
import ../outputs { links_header, sheet_header }
import ./samples { write_contested_transfer, write_ambiguous_batches }

test "the example's answers are its sheet filled in, and resolve the batch" with scenarios {
  with_tool(() => {
    sheet = run_command("--questions records batches").stdout
    expect sheet.replace(",\n", ",yes\n") == example_answers.utf8_lossy()
    write_file("sheet", example_answers)
    expect run_command("--answers sheet records batches").stdout.contains("Batch B3: resolved")
  })
}

test "one answer settles its batch, and that one the next" with scenarios {
  with_tool(() => {
    write_ambiguous_batches()
    write_file(
      "sheet",
      """
        batch,record,date,amount,if_yes,if_no,belongs
        "Rabat, 3",R13,2026-03-16,100.00,2,2,
        B1,R10,2026-03-09,8500.00,1,1,No
        """,
    )
    expect run_command("--answers sheet records batches") == CommandResult {
      stdout: """
        Batch Rabat, 3: ambiguous
          Total 600.00, from 2026-03-16 to 2026-03-16
          5 candidates, 4 explanations
            may belong  R13  2026-03-16  100.00  in 2 of 4
            may belong  R14  2026-03-16  200.00  in 3 of 4
            may belong  R15  2026-03-16  300.00  in 2 of 4
            may belong  R16  2026-03-16  300.00  in 2 of 4
            may belong  R17  2026-03-16  400.00  in 1 of 4

        Batch B2: resolved
          Total 8,300.00 in 2 items, from 2026-03-09 to 2026-03-10
          4 candidates, 1 explanation in round 2 (2 in round 1)
            must belong    R10  2026-03-09  8,500.00  received
            must belong    R12  2026-03-10   -200.00  received
            cannot belong  R9   2026-03-09  8,500.00  went to B1
            cannot belong  R11  2026-03-10    312.75  went to B1

        Batch B1: resolved
          Total 8,812.75 in 2 items, from 2026-03-09 to 2026-03-10
          4 candidates, 1 explanation
            must belong    R9   2026-03-09  8,500.00  received
            must belong    R11  2026-03-10    312.75  received
            cannot belong  R10  2026-03-09  8,500.00  went to B2
            cannot belong  R12  2026-03-10   -200.00  went to B2

        3 batches after 2 rounds
          2 resolved
          1 ambiguous
        4 of 9 records placed

        """,
    }
  })
}

test "answers end a conflict, and each record's row says what was found" with scenarios {
  with_tool(() => {
    write_contested_transfer()
    write_file("found", "batch,record,belongs\nB5,R1,yes\nB4,R1,no\nB5,R3,no\n")
    expect run_command("--answers found records batches") == CommandResult {
      stdout: """
        Batch B4: unexplained
          Total 15,000.00, from 2026-03-16 to 2026-03-16
          1 candidate, 0 explanations
            cannot belong  R1  2026-03-16  15,000.00  confirmed to B5

        Batch B5: resolved
          Total 15,064.10, from 2026-03-16 to 2026-03-17
          3 candidates, 1 explanation
            must belong    R1  2026-03-16  15,000.00  confirmed
            must belong    R2  2026-03-17      64.10  received
            cannot belong  R3  2026-03-17     500.00  ruled out

        2 batches after 1 round
          1 resolved
          1 unexplained
        2 of 3 records placed, 1 confirmed

        """,
    }
  })
}

test "a confirmed record is placed whatever its batch's status" with scenarios {
  with_tool(() => {
    write_file(
      "records",
      """
        id,date,amount
        R1,2026-03-02,100.00
        R2,2026-03-02,50.00
        R3,2026-03-02,50.00
        R4,2026-03-02,7.00
        R5,2026-03-05,900.00
        R6,2026-03-06,25.00
        R7,2026-03-06,11.00
        R8,2026-03-09,40.00
        R9,2026-03-09,-40.00
        """,
    )
    write_file(
      "batches",
      """
        id,total,from,to,items
        B1,100.00,2026-03-02,2026-03-02,1
        B2,900.00,2026-03-05,2026-03-05,
        B3,936.00,2026-03-05,2026-03-06,
        B4,0.00,2026-03-09,2026-03-09,
        """,
    )
    write_file(
      "found",
      "batch,record,belongs\nB1,R2,yes\nB1,R3,yes\nB1,R4,no\nB3,R6,yes\nB4,R9,yes\n",
    )
    expect run_command("--answers found records batches") == CommandResult {
      stdout: """
        Batch B1: unexplained
          Total 100.00 in 1 item, from 2026-03-02 to 2026-03-02
          4 candidates, 0 explanations
            must belong    R2  2026-03-02   50.00  confirmed
            must belong    R3  2026-03-02   50.00  confirmed
            unknown        R1  2026-03-02  100.00
            cannot belong  R4  2026-03-02    7.00  ruled out

        Batch B2: in conflict
          Total 900.00, from 2026-03-05 to 2026-03-05
          1 candidate, 1 explanation
            must belong  R5  2026-03-05  900.00  contested

        Batch B3: in conflict
          Total 936.00, from 2026-03-05 to 2026-03-06
          3 candidates, 1 explanation
            must belong  R5  2026-03-05  900.00  contested
            must belong  R6  2026-03-06   25.00  confirmed
            must belong  R7  2026-03-06   11.00  held back by the conflict

        Batch B4: resolved
          Total 0.00, from 2026-03-09 to 2026-03-09
          2 candidates, 1 explanation
            must belong  R8  2026-03-09   40.00  received
            must belong  R9  2026-03-09  -40.00  confirmed

        Conflicts
          R5 is required by B2 and B3, so no batch receives it

        4 batches after 1 round
          1 resolved
          2 in conflict
          1 unexplained
        5 of 9 records placed, 4 confirmed

        """,
    }
  })
}

test "a bad answer is refused with its file and line, and no report" with scenarios {
  with_tool(() => {
    write_contested_transfer()
    write_file("monday", "batch,record,belongs\nB4,R1,yes\n")
    write_file("tuesday", "batch,record,belongs\nB5,R2,yes\nB5,R1,yes\n")
    write_file("late", "batch,record,belongs\nB4,R3,no\nB9,R1,\nB4,R2,yes\n")
    (options, message) = each(
      (
        "--answers monday --answers tuesday",
        "tuesday: line 3: an earlier answer confirms R1 to B4",
      ),
      ("--answers tuesday --answers monday", "monday: line 2: an earlier answer confirms R1 to B5"),
      ("--answers late", "late: line 4: R2 is dated outside the window of B4"),
      ("--answers monday --answers x", "x: no such file or folder"),
    )

    expect run_command("{options} records batches{each("", " --questions", " --links")}")
      == CommandResult { exit_code: 2, stderr: "totals: {message}\n" }
  })
}

// B has one record from each pair, so it takes an answer about each pair to resolve it.
fn write_books_to_check_sheets_against() {
  write_file(
    "records",
    """
      id,date,amount
      R1,2026-03-02,30.00
      R2,2026-03-02,30.00
      R3,2026-03-03,1250.50
      R4,2026-03-03,1250.50
      """,
  )
  write_file("batches", "id,total,from,to,items\nB,1280.50,,,2\n")
}

test "last month's sheet is refused, with the record's own date and amount" with scenarios {
  with_tool(() => {
    write_books_to_check_sheets_against()
    rows = "B,R3,2026-02-10,75.00,1,1,\nB,R1,2026-02-09,8500.00,1,1,yes\n"
    write_file("sheet", sheet_header + rows)
    expect run_command("--links --answers sheet records batches") == CommandResult {
      exit_code: 2,
      stderr: "totals: sheet: line 3: R1 is 30.00 on 2026-03-02, but this row has another date\n",
    }
  })
}

test "a sheet with two date columns is refused" with scenarios {
  with_tool(() => {
    write_books_to_check_sheets_against()
    write_file("sheet", "batch,record,date,Date,belongs\nB,R1,2026-03-02,2026-02-09,yes\n")
    expect run_command("--answers sheet records batches") == CommandResult {
      exit_code: 2,
      stderr: "totals: sheet: line 1: two columns have the same name\n",
    }
  })
}

test "a sheet whose cells a spreadsheet has rewritten is accepted" with scenarios {
  with_tool(() => {
    write_books_to_check_sheets_against()
    write_file(
      "sheet",
      """
        batch;record;date;amount;if_yes;if_no;belongs
        B;R1;02/03/2026;30;2;2;yes
        B;R3;2026-03-03;1 250,50;2;2;no
        B;R2;;30,00;2;2;no
        B;R4;2026-02-10;75,00;1;1;
        """,
    )
    rows = "B,R1,2026-03-02,30.00,confirmed\nB,R4,2026-03-03,1250.50,deduced\n"
    expect run_command("--links --answers sheet records batches")
      == CommandResult { stdout: links_header + rows }
  })
}
