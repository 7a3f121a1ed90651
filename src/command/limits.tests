// What becomes of a batch that's over --memory or --time-limit.
import random
import server/scenarios { CommandResult, run_command, write_file }
import ../books { Dirhams }
import ../main { with_tool }
import ../outputs { links_header, sheet_header }

test "a batch that's over the budget is reported as not counted, and the rest go on"
    with scenarios {
  with_tool(() => {
    rows = List.filled_by(40, at => "R{at},2026-03-0{1 + min(at, 1)},{1000 + at * at * at}.{at}")
    write_file("records", "id,date,amount\n{rows.join("\n")}")
    write_file("batches", "id,total,from,to,items\nA,1000,,2026-03-01,\nB,200000,,,\n")
    (option, lack) = each(("--memory 64K", "memory"), ("--time-limit 1ms", "time"))
    ended = run_command("records batches {option}")
    expect ended.exit_code == 1 and ended.stderr.starts_with("totals: 1 batch couldn't be counted")
    expect ended.stdout.contains("Batch A: resolved")
    expect ended.stdout.contains("Caution: it competed for records with B, which is not counted")
    expect ended.stdout.contains("too large to count in the {lack} allowed in round 2")
  })
}

test "a batch that's never counted lists its candidates as unknown, but for one that's taken"
    with scenarios {
  with_tool(() => {
    var records = "id,date,amount\n", unknown = List<Text>(), amount = 1
    for at in 1..=70 {
      amount = amount * 48_271 % 99_999_999_977
      records.add("T{at},2026-03-02,{dirhams(amount)}\n")
      shown = dirhams(amount).with_commas().pad_start(14)
      unknown.push("unknown        {"T{at}".pad_end(3)}  2026-03-02  {shown}")
    }

    write_file("records", records + "X,2026-03-03,64.10\n")
    write_file(
      "batches",
      "id,total,from,to,items\nBIG,16175110512.67,,,\nONE,64.10,2026-03-03,2026-03-03,1\n",
    )
    ended = run_command("--time-limit 10ms records batches")
    expect ended.exit_code == 1 and ended.stderr.starts_with("totals: 1 batch couldn't be counted")
    expect ended.stdout == """
      Batch BIG: not counted
        Total 16,175,110,512.67, on any date
        71 candidates, too large to count in the time allowed in round 2 (not counted in round 1)
          {unknown.join("\n    ")}
          cannot belong  X    2026-03-03           64.10  went to ONE

      Batch ONE: resolved
        Total 64.10 in 1 item, from 2026-03-03 to 2026-03-03
        1 candidate, 1 explanation
        Caution: it competed for records with BIG, which is not counted
          must belong  X  2026-03-03  64.10  received

      2 batches after 2 rounds
        1 resolved
        1 not counted
      1 of 71 records placed

      """
  })
}

// Centimes that are too far apart for a table, and have too many sums to meet in the middle.
fn unrelated_amounts(size: Size, largest: Int) -> List<Int> {
  var rng = random.new(1)
  List.filled_by(size, _ => 1 + rng.below(largest))
}

fn dirhams(centimes: Int) -> Text { Dirhams.units(centimes).text() }

// Records R0, R1 and so on, all on 2026-03-02.
fn records_file(amounts: [Int]) -> Text {
  rows = List.filled_by(amounts.size, at => "R{at},2026-03-02,{dirhams(amounts[at])}\n")
  "id,date,amount\n{rows.join("")}"
}

// The batch is its first 28 records, R54, and either of two equal ones. The answers leave six open.
test "answers bring a batch within the memory allowed" with scenarios {
  with_tool(() => {
    amounts = unrelated_amounts(58, 10_000_000_00) + [1_059_347_53, 1_059_347_53]
    total = dirhams(amounts[..28].sum() + amounts[54] + amounts[58])
    write_file("records", records_file(amounts))
    write_file("batches", "id,total,from,to,items\nB1,{total},2026-03-02,2026-03-02,30\n")
    ended = run_command("--memory 64M --questions records batches")
    expect ended.exit_code == 1 and ended.stdout == sheet_header

    rows = List.filled_by(54, at => "B1,R{at},{if at < 28 { "yes" } else { "no" }}")
    write_file("found", "batch,record,belongs\n{rows.join("\n")}")
    expect run_command("--memory 64M --answers found --questions records batches")
      == CommandResult { stdout: sheet_header + "B1,R58,2026-03-02,1059347.53,1,1,\n" }
  })
}

test "a batch that isn't counted is linked to what's confirmed, and the exit code is 1"
    with scenarios {
  with_tool(() => {
    amounts = unrelated_amounts(90, 1_000_000_000_00)
    write_file("records", records_file(amounts) + "R90,2026-03-09,64.10\n")
    write_file(
      "batches",
      """
        id,total,from,to,items
        B1,{dirhams(amounts[..45].sum())},2026-03-02,2026-03-02,45
        B2,64.10,2026-03-09,2026-03-09,1
        """,
    )
    write_file("found", "batch,record,belongs\nB1,R2,yes\n")
    limit = each("--memory 64M", "--time-limit 1s")
    ended = run_command("--links {limit} --answers found records batches")
    expect ended.exit_code == 1 and ended.stderr.starts_with("totals: 1 batch couldn't be counted")
    expect ended.stdout == """
      batch,record,date,amount,basis
      B1,R2,2026-03-02,{dirhams(amounts[2])},confirmed
      B2,R90,2026-03-09,64.10,deduced

      """
  })
}
