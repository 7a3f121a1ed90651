// What becomes of a batch that's over --memory or --time-limit.
import server/scenarios { CommandResult, run_command, write_file }
import ../main { with_tool }
import ./samples { links_header, sheet_header }

test "a batch that's over the budget is reported as not counted, and the rest go on"
    with scenarios {
  with_tool(() => {
    rows = List.filled_by(40, at => "R{at},2026-03-0{1 + min(at, 1)},{1000 + at * at * at}.{at}")
    write_file("records", "id,date,amount\n{rows.join("\n")}")
    write_file("batches", "id,total,from,to,items\nA,1000,,2026-03-01,\nB,200000,,,\n")
    (option, lack) = each(("--memory 64K", "memory"), ("--time-limit 1ms", "time"))
    ended = run_command("records batches {option}")
    expect ended.exit_code == 1 and ended.stderr.starts_with("totals: 1 batch couldn't be counted")
    expect ended.stdout.contains("Batch A: resolved")
    expect ended.stdout.contains("Caution: it competed for records with B, which is not counted")
    expect ended.stdout.contains("too large to count in the {lack} allowed in round 2")
  })
}

test "answers bring a batch within the memory allowed" with scenarios {
  with_tool(() => {
    amounts = [
      "2634547.09", "3356643.83", "1207736.81", "7844007.55", "4352642.98", "5241917.60",
      "1764002.14", "1067444.04", "814200.44", "312785.32", "4412050.69", "5999157.37",
      "9956467.22", "3207148.42", "8694791.67", "8315870.94", "731865.45", "2482935.63",
      "5687100.37", "5862557.71", "3968100.28", "3070857.26", "8472454.12", "1953971.22",
      "8978467.06", "1240134.43", "2910192.56", "2402107.06", "375303.94", "9000461.23",
      "6979341.88", "8761363.64", "2894457.60", "8694743.21", "3017869.35", "2176999.13",
      "1869722.57", "3426988.56", "3209993.21", "6832099.24", "9412795.28", "7958659.53",
      "9276716.81", "9211013.68", "9549473.00", "4098540.44", "1031130.10", "9170855.25",
      "6605285.09", "3722831.45", "7312339.51", "4265386.51", "5532637.30", "2772259.31",
      "2009007.44", "2755602.10", "5185111.21", "3106451.29", "1059347.53", "1059347.53",
    ]
    ids = List.filled_by(60, at => "R{(at + 1).zero_pad(2)}")
    records = List.filled_by(60, at => "{ids[at]},2026-03-02,{amounts[at]}")
    write_file("records", "id,date,amount\n{records.join("\n")}")
    write_file("batches", "id,total,from,to,items\nB1,123186616.00,2026-03-02,2026-03-02,30\n")
    ended = run_command("--memory 64M --questions records batches")
    expect ended.exit_code == 1 and ended.stdout == sheet_header

    rows = List.filled_by(54, at => "B1,{ids[at]},{if at < 28 { "yes" } else { "no" }}")
    write_file("found", "batch,record,belongs\n{rows.join("\n")}")
    expect run_command("--memory 64M --answers found --questions records batches")
      == CommandResult { stdout: sheet_header + "B1,R59,2026-03-02,1059347.53,1,1,\n" }
  })
}

test "a batch that isn't counted is linked to what's confirmed, and the exit code is 1"
    with scenarios {
  with_tool(() => {
    amounts = [
      "531874998.31", "80907095.84", "161864975.79", "798800332.72", "289492236.69",
      "97509772.40", "586970688.90", "313647978.39", "744040534.65", "71182633.34",
      "818607141.59", "878581499.77", "810042165.01", "93653462.17", "807880496.15",
      "69986969.80", "352577548.28", "742145151.20", "218669631.47", "580784372.70",
      "746340148.84", "788153251.20", "753393633.84", "946995492.31", "146611157.87",
      "808073650.09", "295139162.31", "154843371.55", "978418250.65", "785790879.27",
      "828603637.00", "663090953.91", "769367396.68", "624787939.67", "501910523.36",
      "323522605.25", "258866703.75", "106383211.47", "421218367.19", "676802112.33",
      "477083598.79", "642624857.92", "838410618.96", "137997535.28", "702265653.92",
      "242706603.28", "472015685.11", "589346553.62", "124598998.56", "772982509.10",
      "452972082.68", "512309111.19", "679773086.21", "115493215.78", "131975687.66",
      "394171127.90", "975255173.53", "124424466.18", "426675909.66", "810888085.77",
      "954596277.87", "646596822.13", "967116090.07", "511164818.22", "502276064.18",
      "833261409.02", "659274320.56", "270230110.72", "429542412.17", "536031051.55",
      "691672383.20", "228209305.35", "544688527.38", "377195648.17", "219739738.49",
      "603533549.69", "777252290.65", "966850898.69", "927352236.16", "563371868.21",
      "351781952.93", "102381349.73", "189367185.76", "921905603.74", "20021708.58",
      "250051026.87", "407831937.97", "181974510.97", "758138055.51", "841903106.37",
    ]
    records = List.filled_by(90, at => "R{(at + 1).zero_pad(2)},2026-03-02,{amounts[at]}")
    write_file("records", "id,date,amount\n{records.join("\n")}\nR91,2026-03-09,64.10\n")
    write_file(
      "batches",
      """
        id,total,from,to,items
        B1,24703567074.89,2026-03-02,2026-03-02,45
        B2,64.10,2026-03-09,2026-03-09,1
        """,
    )
    write_file("found", "batch,record,belongs\nB1,R03,yes\n")
    limit = each("--memory 64M", "--time-limit 1s")
    ended = run_command("--links {limit} --answers found records batches")
    expect ended.exit_code == 1 and ended.stderr.starts_with("totals: 1 batch couldn't be counted")
    expect ended.stdout == """
      batch,record,date,amount,basis
      B1,R03,2026-03-02,161864975.79,confirmed
      B2,R91,2026-03-09,64.10,deduced

      """
  })
}
