// These tests run the real main on a simulated machine.
import csv
import random
import server/scenarios { CommandResult, run_command, start_command, write_file }
import ./worlds

const example_records: [u8] = embed "../examples/records.csv"
const example_batches: [u8] = embed "../examples/batches.csv"
const example_answers: [u8] = embed "../examples/answers.csv"
const example_report: [u8] = embed "../examples/report.txt"

fn with_tool(scene: fn()) {
  files = [("records", example_records), ("batches", example_batches)]
  scenarios.run(main, autostart: false, files: files, scene)
}

test "the example prints its report" with scenarios {
  with_tool(() => {
    expect run_command("records batches") == CommandResult { stdout: example_report.utf8_lossy() }
  })
}

test "the example's answers are its sheet filled in, and resolve the batch" with scenarios {
  with_tool(() => {
    sheet = run_command("--questions records batches").stdout
    expect sheet.replace(",\n", ",yes\n") == example_answers.utf8_lossy()
    write_file("sheet", example_answers)
    expect run_command("--answers sheet records batches").stdout.contains("Batch B3: resolved")
  })
}

test "bad input is refused with its file and line, and no report" with scenarios {
  with_tool(() => {
    expect run_command("records x")
      == CommandResult { exit_code: 2, stderr: "totals: x: no such file or folder\n" }
    expect run_command("batches records") == CommandResult {
      exit_code: 2,
      stderr: "totals: batches: line 1: there's no column named date\n",
    }

    write_file("latin1", [u8(0xe9)])
    expect run_command("latin1 batches").exit_code == 2
    expect run_command("records").exit_code == 2
    expect run_command("--help").stdout.contains("usage")
  })
}

test "a batch that's over the budget is reported as not counted, and the rest go on"
    with scenarios {
  with_tool(() => {
    rows = List.filled_by(40, at => "R{at},2026-03-0{1 + min(at, 1)},{1000 + at * at * at}.{at}")
    write_file("records", "id,date,amount\n{rows.join("\n")}")
    write_file("batches", "id,total,from,to,items\nA,1000,,2026-03-01,\nB,200000,,,\n")
    (option, lack) = each(("--memory 64K", "memory"), ("--time-limit 1ms", "time"))
    ended = run_command("records batches {option}")
    expect ended.exit_code == 1 and ended.stderr.starts_with("totals: 1 batch couldn't be counted")
    expect ended.stdout.contains("Batch A: resolved")
    expect ended.stdout.contains("Caution: it competed for records with B, which is not counted")
    expect ended.stdout.contains("too large to count in the {lack} allowed in round 2")
  })
}

test "a count of a minute or more is announced" {
  batch = Batch { id: "B7", total: 1, first_day: none, last_day: none, item_count: none }
  warn_if_slow(batch, cost.steps_in(59s))
  expect Log.line never called
  warn_if_slow(batch, cost.steps_in(2h))
  expect "{Log.line.calls[0].args.s}".starts_with("totals: batch B7 will take about 120 min")
}

test "a budget that can't be read is refused" with scenarios {
  with_tool(() => {
    option = each("--memory lots", "--memory -1", "--time-limit soon", "--time-limit -1s")
    expect run_command("records batches {option}").exit_code == 2
  })
}

test "a reader that goes away ends the tool with 141" with scenarios {
  with_tool(() => {
    process = start_command("records batches")
    process.close_output()
    expect process.wait_for_exit(1m) == 141
  })
}

fn write_round_amounts() {
  write_file(
    "records",
    """
      id,date,amount
      R9,2026-03-09,8500.00
      R10,2026-03-09,8500.00
      R11,2026-03-10,312.75
      R12,2026-03-10,-200.00
      R13,2026-03-16,100.00
      R14,2026-03-16,200.00
      R15,2026-03-16,300.00
      R16,2026-03-16,300.00
      R17,2026-03-16,400.00
      """,
  )
  write_file(
    "batches",
    """
      id,total,from,to,items
      "Rabat, 3",600.00,2026-03-16,2026-03-16,
      B2,8300.00,2026-03-09,2026-03-10,2
      B1,8812.75,2026-03-09,2026-03-10,2
      """,
  )
}

fn write_contested_transfer() {
  write_file(
    "records",
    """
      id,date,amount
      R1,2026-03-16,15000.00
      R2,2026-03-17,64.10
      R3,2026-03-17,500.00
      """,
  )
  write_file(
    "batches",
    """
      id,total,from,to,items
      B4,15000.00,2026-03-16,2026-03-16,
      B5,15064.10,2026-03-16,2026-03-17,
      """,
  )
}

test "one answer settles its batch, and that one the next" with scenarios {
  with_tool(() => {
    write_round_amounts()
    write_file(
      "sheet",
      """
        batch,record,date,amount,if_yes,if_no,belongs
        "Rabat, 3",R13,2026-03-16,100.00,2,2,
        B1,R10,2026-03-09,8500.00,1,1,No
        """,
    )
    expect run_command("--answers sheet records batches") == CommandResult {
      stdout: """
        Batch Rabat, 3: ambiguous
          Total 600.00, from 2026-03-16 to 2026-03-16
          5 candidates, 4 explanations
            may belong  R13  2026-03-16  100.00  in 2 of 4
            may belong  R14  2026-03-16  200.00  in 3 of 4
            may belong  R15  2026-03-16  300.00  in 2 of 4
            may belong  R16  2026-03-16  300.00  in 2 of 4
            may belong  R17  2026-03-16  400.00  in 1 of 4

        Batch B2: resolved
          Total 8,300.00 in 2 items, from 2026-03-09 to 2026-03-10
          4 candidates, 1 explanation in round 2 (2 in round 1)
            must belong    R10  2026-03-09  8,500.00  received
            must belong    R12  2026-03-10   -200.00  received
            cannot belong  R9   2026-03-09  8,500.00  went to B1
            cannot belong  R11  2026-03-10    312.75  went to B1

        Batch B1: resolved
          Total 8,812.75 in 2 items, from 2026-03-09 to 2026-03-10
          4 candidates, 1 explanation
            must belong    R9   2026-03-09  8,500.00  received
            must belong    R11  2026-03-10    312.75  received
            cannot belong  R10  2026-03-09  8,500.00  went to B2
            cannot belong  R12  2026-03-10   -200.00  went to B2

        3 batches after 2 rounds
          2 resolved
          1 ambiguous
        4 of 9 records placed

        """,
    }
  })
}

test "answers end a conflict, and each record's row says what was found" with scenarios {
  with_tool(() => {
    write_contested_transfer()
    write_file("found", "batch,record,belongs\nB5,R1,yes\nB4,R1,no\nB5,R3,no\n")
    expect run_command("--answers found records batches") == CommandResult {
      stdout: """
        Batch B4: unexplained
          Total 15,000.00, from 2026-03-16 to 2026-03-16
          1 candidate, 0 explanations
            cannot belong  R1  2026-03-16  15,000.00  confirmed to B5

        Batch B5: resolved
          Total 15,064.10, from 2026-03-16 to 2026-03-17
          3 candidates, 1 explanation
            must belong    R1  2026-03-16  15,000.00  confirmed
            must belong    R2  2026-03-17      64.10  received
            cannot belong  R3  2026-03-17     500.00  ruled out

        2 batches after 1 round
          1 resolved
          1 unexplained
        2 of 3 records placed, 1 confirmed

        """,
    }
  })
}

test "a confirmed record is placed whatever its batch's status" with scenarios {
  with_tool(() => {
    write_file(
      "records",
      """
        id,date,amount
        R1,2026-03-02,100.00
        R2,2026-03-02,50.00
        R3,2026-03-02,50.00
        R4,2026-03-02,7.00
        R5,2026-03-05,900.00
        R6,2026-03-06,25.00
        R7,2026-03-06,11.00
        R8,2026-03-09,40.00
        R9,2026-03-09,-40.00
        """,
    )
    write_file(
      "batches",
      """
        id,total,from,to,items
        B1,100.00,2026-03-02,2026-03-02,1
        B2,900.00,2026-03-05,2026-03-05,
        B3,936.00,2026-03-05,2026-03-06,
        B4,0.00,2026-03-09,2026-03-09,
        """,
    )
    write_file(
      "found",
      "batch,record,belongs\nB1,R2,yes\nB1,R3,yes\nB1,R4,no\nB3,R6,yes\nB4,R9,yes\n",
    )
    expect run_command("--answers found records batches") == CommandResult {
      stdout: """
        Batch B1: unexplained
          Total 100.00 in 1 item, from 2026-03-02 to 2026-03-02
          4 candidates, 0 explanations
            must belong    R2  2026-03-02   50.00  confirmed
            must belong    R3  2026-03-02   50.00  confirmed
            unknown        R1  2026-03-02  100.00
            cannot belong  R4  2026-03-02    7.00  ruled out

        Batch B2: in conflict
          Total 900.00, from 2026-03-05 to 2026-03-05
          1 candidate, 1 explanation
            must belong  R5  2026-03-05  900.00  contested

        Batch B3: in conflict
          Total 936.00, from 2026-03-05 to 2026-03-06
          3 candidates, 1 explanation
            must belong  R5  2026-03-05  900.00  contested
            must belong  R6  2026-03-06   25.00  confirmed
            must belong  R7  2026-03-06   11.00  held back by the conflict

        Batch B4: resolved
          Total 0.00, from 2026-03-09 to 2026-03-09
          2 candidates, 1 explanation
            must belong  R8  2026-03-09   40.00  received
            must belong  R9  2026-03-09  -40.00  confirmed

        Conflicts
          R5 is required by B2 and B3, so no batch receives it

        4 batches after 1 round
          1 resolved
          2 in conflict
          1 unexplained
        5 of 9 records placed, 4 confirmed

        """,
    }
  })
}

test "a bad answer is refused with its file and line, and no report" with scenarios {
  with_tool(() => {
    write_contested_transfer()
    write_file("monday", "batch,record,belongs\nB4,R1,yes\n")
    write_file("tuesday", "batch,record,belongs\nB5,R2,yes\nB5,R1,yes\n")
    write_file("late", "batch,record,belongs\nB4,R3,no\nB9,R1,\nB4,R2,yes\n")
    (options, message) = each(
      (
        "--answers monday --answers tuesday",
        "tuesday: line 3: an earlier answer confirms R1 to B4",
      ),
      ("--answers tuesday --answers monday", "monday: line 2: an earlier answer confirms R1 to B5"),
      ("--answers late", "late: line 4: R2 is dated outside the window of B4"),
      ("--answers monday --answers x", "x: no such file or folder"),
    )

    expect run_command("{options} records batches{each("", " --questions", " --links")}")
      == CommandResult { exit_code: 2, stderr: "totals: {message}\n" }
  })
}

fn write_this_month() {
  write_file(
    "records",
    """
      id,date,amount
      R1,2026-03-02,30.00
      R2,2026-03-02,30.00
      R3,2026-03-03,1250.50
      R4,2026-03-03,1250.50
      """,
  )
  write_file("batches", "id,total,from,to,items\nB,1280.50,,,2\n")
}

test "last month's sheet is refused, with the record's own date and amount" with scenarios {
  with_tool(() => {
    write_this_month()
    rows = "B,R3,2026-02-10,75.00,1,1,\nB,R1,2026-02-09,8500.00,1,1,yes\n"
    write_file("sheet", sheet_header + rows)
    expect run_command("--links --answers sheet records batches") == CommandResult {
      exit_code: 2,
      stderr: "totals: sheet: line 3: R1 is 30.00 on 2026-03-02, but this row has another date\n",
    }
  })
}

test "a sheet whose cells a spreadsheet has rewritten is accepted" with scenarios {
  with_tool(() => {
    write_this_month()
    write_file(
      "sheet",
      """
        batch;record;date;amount;if_yes;if_no;belongs
        B;R1;02/03/2026;30;2;2;yes
        B;R3;2026-03-03;1 250,50;2;2;no
        B;R2;;30,00;2;2;no
        B;R4;2026-02-10;75,00;1;1;
        """,
    )
    rows = "B,R1,2026-03-02,30.00,confirmed\nB,R4,2026-03-03,1250.50,deduced\n"
    expect run_command("--links --answers sheet records batches")
      == CommandResult { stdout: links_header + rows }
  })
}

const sheet_header = "batch,record,date,amount,if_yes,if_no,belongs\n"

test "a record that two batches pick is asked about once" with scenarios {
  with_tool(() => {
    write_round_amounts()
    rows = "\"Rabat, 3\",R13,2026-03-16,100.00,2,2,\nB1,R10,2026-03-09,8500.00,1,1,\n"
    expect run_command("--questions records batches")
      == CommandResult { stdout: sheet_header + rows }
  })
}

test "the next questions follow from all the answers so far" with scenarios {
  with_tool(() => {
    write_round_amounts()
    write_file("monday", "batch,record,belongs\nB1,R10,no\n\"Rabat, 3\",R13,YES\n")
    write_file("tuesday", "Record;Belongs;Batch;Box\nR13;yes;Rabat, 3;12\nR17;no;B2;12\n")
    expect run_command("--answers monday --answers tuesday --questions records batches")
      == CommandResult { stdout: sheet_header + "\"Rabat, 3\",R15,2026-03-16,300.00,1,1,\n" }
  })
}

test "answers bring a batch within the memory allowed" with scenarios {
  with_tool(() => {
    amounts = [
      "2634547.09", "3356643.83", "1207736.81", "7844007.55", "4352642.98", "5241917.60",
      "1764002.14", "1067444.04", "814200.44", "312785.32", "4412050.69", "5999157.37",
      "9956467.22", "3207148.42", "8694791.67", "8315870.94", "731865.45", "2482935.63",
      "5687100.37", "5862557.71", "3968100.28", "3070857.26", "8472454.12", "1953971.22",
      "8978467.06", "1240134.43", "2910192.56", "2402107.06", "375303.94", "9000461.23",
      "6979341.88", "8761363.64", "2894457.60", "8694743.21", "3017869.35", "2176999.13",
      "1869722.57", "3426988.56", "3209993.21", "6832099.24", "9412795.28", "7958659.53",
      "9276716.81", "9211013.68", "9549473.00", "4098540.44", "1031130.10", "9170855.25",
      "6605285.09", "3722831.45", "7312339.51", "4265386.51", "5532637.30", "2772259.31",
      "2009007.44", "2755602.10", "5185111.21", "3106451.29", "1059347.53", "1059347.53",
    ]
    ids = List.filled_by(60, at => "R{(at + 1).zero_pad(2)}")
    records = List.filled_by(60, at => "{ids[at]},2026-03-02,{amounts[at]}")
    write_file("records", "id,date,amount\n{records.join("\n")}")
    write_file("batches", "id,total,from,to,items\nB1,123186616.00,2026-03-02,2026-03-02,30\n")
    ended = run_command("--memory 64M --questions records batches")
    expect ended.exit_code == 1 and ended.stdout == sheet_header

    rows = List.filled_by(54, at => "B1,{ids[at]},{if at < 28 { "yes" } else { "no" }}")
    write_file("found", "batch,record,belongs\n{rows.join("\n")}")
    expect run_command("--memory 64M --answers found --questions records batches")
      == CommandResult { stdout: sheet_header + "B1,R59,2026-03-02,1059347.53,1,1,\n" }
  })
}

const links_header = "batch,record,date,amount,basis\n"

test "resolved and ambiguous batches are linked to what must belong, on its basis" with scenarios {
  with_tool(() => {
    write_file(
      "records",
      """
        id,date,amount
        R01,2026-03-02,1200.00
        R02,2026-03-02,450.50
        R03,2026-03-03,749.50
        R04,2026-03-03,3100.25
        R05,2026-03-04,-200.00
        R06,2026-03-04,980.00
        R07,2026-03-09,8500.00
        R08,2026-03-09,8500.00
        R09,2026-03-10,312.75
        """,
    )
    write_file(
      "batches",
      """
        id,total,from,to,items
        B1,450.50,2026-03-02,2026-03-02,1
        B2,4100.25,2026-03-02,2026-03-04,
        B3,8812.75,2026-03-09,2026-03-10,2
        """,
    )
    expect run_command("--links records batches") == CommandResult {
      stdout: """
        batch,record,date,amount,basis
        B1,R02,2026-03-02,450.50,deduced
        B2,R01,2026-03-02,1200.00,deduced
        B2,R04,2026-03-03,3100.25,deduced
        B2,R05,2026-03-04,-200.00,deduced
        B3,R09,2026-03-10,312.75,deduced

        """,
    }

    write_file("found", "batch,record,belongs\nB3,R07,no\nB3,R09,yes\n")
    expect run_command("--links --answers found records batches") == CommandResult {
      stdout: """
        batch,record,date,amount,basis
        B1,R02,2026-03-02,450.50,deduced
        B2,R01,2026-03-02,1200.00,deduced
        B2,R04,2026-03-03,3100.25,deduced
        B2,R05,2026-03-04,-200.00,deduced
        B3,R08,2026-03-09,8500.00,deduced
        B3,R09,2026-03-10,312.75,confirmed

        """,
    }
  })
}

test "links are in the files' order, and written as on the sheet" with scenarios {
  with_tool(() => {
    write_file(
      "records",
      """
        id;date;amount
        T9;2026-03-06;1250000,5
        CHQ 12, Fes;2026-03-05;-0,07
        T10;2026-03-05;300
        "T""2";2026-03-07;999
        """,
    )
    write_file(
      "batches",
      """
        id,total,from,to,items
        "Lot 7, soir",999.00,2026-03-07,,
        A1,1250300.43,,2026-03-06,3
        """,
    )
    write_file("found", "batch,record,belongs\nA1,T10,yes\n")
    expect run_command("--links --answers found records batches") == CommandResult {
      stdout: """
        batch,record,date,amount,basis
        "Lot 7, soir","T""2",2026-03-07,999.00,deduced
        A1,T9,2026-03-06,1250000.50,deduced
        A1,"CHQ 12, Fes",2026-03-05,-0.07,deduced
        A1,T10,2026-03-05,300.00,confirmed

        """,
    }
  })
}

fn write_undecided_batches() {
  write_file(
    "records",
    """
      id,date,amount
      R1,2026-03-02,500.00
      R2,2026-03-02,500.00
      R3,2026-03-03,70.00
      R4,2026-03-04,25.00
      """,
  )
  write_file(
    "batches",
    """
      id,total,from,to,items
      B1,500.00,2026-03-02,2026-03-02,
      B2,70.01,2026-03-03,2026-03-03,
      B3,0.00,2026-03-04,2026-03-04,
      """,
  )
}

test "a batch with nothing to link has no row, but an unexplained one has what's confirmed"
    with scenarios {
  with_tool(() => {
    write_undecided_batches()
    expect run_command("--links records batches") == CommandResult { stdout: links_header }
    write_file("found", "batch,record,belongs\nB2,R3,yes\n")
    expect run_command("--links --answers found records batches")
      == CommandResult { stdout: links_header + "B2,R3,2026-03-03,70.00,confirmed\n" }
  })
}

test "a batch that isn't counted is linked to what's confirmed, and the exit code is 1"
    with scenarios {
  with_tool(() => {
    amounts = [
      "531874998.31", "80907095.84", "161864975.79", "798800332.72", "289492236.69",
      "97509772.40", "586970688.90", "313647978.39", "744040534.65", "71182633.34",
      "818607141.59", "878581499.77", "810042165.01", "93653462.17", "807880496.15",
      "69986969.80", "352577548.28", "742145151.20", "218669631.47", "580784372.70",
      "746340148.84", "788153251.20", "753393633.84", "946995492.31", "146611157.87",
      "808073650.09", "295139162.31", "154843371.55", "978418250.65", "785790879.27",
      "828603637.00", "663090953.91", "769367396.68", "624787939.67", "501910523.36",
      "323522605.25", "258866703.75", "106383211.47", "421218367.19", "676802112.33",
      "477083598.79", "642624857.92", "838410618.96", "137997535.28", "702265653.92",
      "242706603.28", "472015685.11", "589346553.62", "124598998.56", "772982509.10",
      "452972082.68", "512309111.19", "679773086.21", "115493215.78", "131975687.66",
      "394171127.90", "975255173.53", "124424466.18", "426675909.66", "810888085.77",
      "954596277.87", "646596822.13", "967116090.07", "511164818.22", "502276064.18",
      "833261409.02", "659274320.56", "270230110.72", "429542412.17", "536031051.55",
      "691672383.20", "228209305.35", "544688527.38", "377195648.17", "219739738.49",
      "603533549.69", "777252290.65", "966850898.69", "927352236.16", "563371868.21",
      "351781952.93", "102381349.73", "189367185.76", "921905603.74", "20021708.58",
      "250051026.87", "407831937.97", "181974510.97", "758138055.51", "841903106.37",
    ]
    records = List.filled_by(90, at => "R{(at + 1).zero_pad(2)},2026-03-02,{amounts[at]}")
    write_file("records", "id,date,amount\n{records.join("\n")}\nR91,2026-03-09,64.10\n")
    write_file(
      "batches",
      """
        id,total,from,to,items
        B1,24703567074.89,2026-03-02,2026-03-02,45
        B2,64.10,2026-03-09,2026-03-09,1
        """,
    )
    write_file("found", "batch,record,belongs\nB1,R03,yes\n")
    limit = each("--memory 64M", "--time-limit 1s")
    ended = run_command("--links {limit} --answers found records batches")
    expect ended.exit_code == 1 and ended.stderr.starts_with("totals: 1 batch couldn't be counted")
    expect ended.stdout == """
      batch,record,date,amount,basis
      B1,R03,2026-03-02,161864975.79,confirmed
      B2,R91,2026-03-09,64.10,deduced

      """
  })
}

test "--links with --questions is refused, whatever the files" with scenarios {
  with_tool(() => {
    write_undecided_batches()
    options = each("--links --questions", "--questions --links")
    ended = run_command("{options} records {each("batches", "missing")}")
    expect ended.exit_code == 2 and ended.stdout == ""
    expect ended.stderr.contains("--links can't be used with --questions")
  })
}

test "--links says which batches are in conflict" with scenarios {
  with_tool(() => {
    write_file(
      "records",
      "id,date,amount\nR1,2026-03-16,15000.00\nR2,2026-03-17,64.10\nR3,2026-03-20,500.00\n",
    )
    write_file(
      "batches",
      """
        id,total,from,to,items
        B4,15000.00,2026-03-16,2026-03-16,
        B5,15064.10,2026-03-16,2026-03-17,
        B6,500.00,2026-03-20,2026-03-20,1
        """,
    )
    expect run_command("--links records batches") == CommandResult {
      stdout: links_header + "B6,R3,2026-03-20,500.00,deduced\n",
      stderr: "totals: batch B4 is in conflict\ntotals: batch B5 is in conflict\n",
    }

    expect run_command("records batches{each("", " --questions")}").stderr == ""
  })
}

test "--links gives each caution" with scenarios {
  with_tool(() => {
    write_file(
      "records",
      """
        id,date,amount
        Y,2026-03-01,100.00
        X,2026-03-02,100.00
        P,2026-03-03,7.00
        Q,2026-03-04,7.00
        """,
    )
    write_file(
      "batches",
      """
        id,total,from,to,items
        A,107.00,2026-03-02,2026-03-04,
        C,100.00,2026-03-01,2026-03-02,
        D,7.00,2026-03-03,2026-03-03,
        E,7.00,2026-03-04,2026-03-04,
        """,
    )
    expect run_command("--links records batches") == CommandResult {
      stdout: """
        batch,record,date,amount,basis
        C,Y,2026-03-01,100.00,deduced
        D,P,2026-03-03,7.00,deduced
        E,Q,2026-03-04,7.00,deduced

        """,
      stderr: """
        totals: batch C competed for records with A, which is crowded out
        totals: batch D competed for records with A, which is crowded out
        totals: batch E competed for records with A, which is crowded out

        """,
    }

    expect run_command("records batches{each("", " --questions")}").stderr == ""
  })
}

fn write_books(given: Books) {
  var records = csv.Writer.for_programs(','), batches = csv.Writer.for_programs(',')
  records.write_row(["id", "date", "amount"])
  for record in given.records {
    records.write_row([record.id, "{record.date}", record.amount.text()])
  }

  batches.write_row(["id", "total", "from", "to", "items"])
  for batch in given.batches {
    window = [batch.first_day, batch.last_day].map(day => day.map(date => "{date}") else "")
    items = batch.item_count.map(size => "{size}") else ""
    batches.write_row([batch.id, batch.total.text(), window[0], window[1], items])
  }

  write_file("records", records.take_text())
  write_file("batches", batches.take_text())
}

// What a reader of the report is warned of, in the words of --links.
fn warnings_in(printed: Str) -> Text {
  var warnings = "", id = ""
  for line in printed.lines() {
    if line.strip_prefix("Batch ") is some(heading) {
      (name, status) = heading.cut_last(':')
      id = name
      if status == " in conflict" { warnings.add("totals: batch {id} is in conflict\n") }
    } else if line.strip_prefix("  Caution: it ") is some(caution) {
      warnings.add("totals: batch {id} {caution}\n")
    }
  }

  warnings
}

test "--links warns of all that the report does, and ends the same way" (seed: u64) with scenarios {
  var rng = random.new(seed)
  with_tool(() => {
    for _ in 0..5 {
      var given =
        worlds.books_of(worlds.random_world(edit rng, is_damaged: true, has_answers: false))
      worlds.rename(edit given, edit rng)
      for edit batch in given.batches { batch.id += "\u{200f}x".repeat([0, 400][rng.below(2)]) }
      write_books(given)
      arguments = "records batches --memory {[rng.below(200), 1 << 30][rng.below(2)]}"
      reported = run_command(arguments)
      linked = run_command("--links {arguments}")
      expect reported.exit_code <= 1 and reported.stderr.lines().size == reported.exit_code
      expect linked.exit_code == reported.exit_code
      expect linked.stderr == warnings_in(reported.stdout) + reported.stderr
    }
  })
}

test "batches in conflict have no links until an answer ends it" with scenarios {
  with_tool(() => {
    write_contested_transfer()
    expect run_command("--links records batches") == CommandResult {
      stdout: links_header,
      stderr: "totals: batch B4 is in conflict\ntotals: batch B5 is in conflict\n",
    }

    write_file("found", "batch,record,belongs\nB5,R1,yes\n")
    rows = "B5,R1,2026-03-16,15000.00,confirmed\nB5,R2,2026-03-17,64.10,deduced\n"
    expect run_command("--links --answers found records batches")
      == CommandResult { stdout: links_header + rows }
  })
}

// X is the only odd number of centimes, so A and B both require it. C takes all the other records.
fn write_unseen_conflict() {
  var rows = List<Text>(), draw = 1, all = 0, half = 0
  for at in 1..=60 {
    draw = draw * 48_271 % 49_999_991
    all += 2 * draw
    half += 2 * draw * (at % 2)
    rows.push("R{at},2026-03-02,{books.Dirhams.units(2 * draw).text()}")
  }

  write_file("records", "id,date,amount\n{rows.join("\n")}\nX,2026-03-03,12000000.01")
  write_file(
    "batches",
    """
      id,total,from,to,items
      A,12000000.01,,,
      B,{books.Dirhams.units(12_000_000_01 + half).text()},,,
      C,{books.Dirhams.units(all).text()},,2026-03-02,
      """,
  )
}

test "a batch is cautioned about one that was crowded out before it could be counted"
    with scenarios {
  with_tool(() => {
    write_unseen_conflict()
    ended = run_command("--memory 64M records batches")
    expect ended.exit_code == 0 and ended.stderr == ""
    expect ended.stdout.lines().filter(line => not line.starts_with("    ")).join("\n") == """
      Batch A: resolved
        Total 12,000,000.01, on any date
        61 candidates, 1 explanation in round 2 (not counted in round 1)
        Caution: it competed for records with B, which is crowded out

      Batch B: crowded out
        Total 25,763,983.57, on any date
        61 candidates, 0 explanations in round 2 (not counted in round 1)

      Batch C: resolved
        Total 29,133,997.80, up to 2026-03-02
        60 candidates, 1 explanation
        Caution: it competed for records with B, which is crowded out

      3 batches after 2 rounds
        2 resolved
        1 crowded out
      61 of 61 records placed
      """
  })
}
