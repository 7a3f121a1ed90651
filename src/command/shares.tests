// The share of a batch's explanations that the report gives each record.
import server/scenarios { CommandResult, run_command, write_file }
import ../books { Dirhams }
import ../main { with_tool }

test "from a million explanations on, shares are percentages, but never 0% or 100%" with scenarios {
  with_tool(() => {
    var records = "id,date,amount\n", halves = List<Text>()
    for (letter, copies, amount) in [("Z", 9, "0.00"), ("F", 14, "1.00")] {
      for at in 1..=copies {
        id = "{letter}{at}"
        records.add("{id},2026-03-02,{amount}\n")
        halves.push("may belong  {id.pad_end(3)}  2026-03-02    {amount}  in about 50.0%")
      }
    }

    write_file("records", records + "X,2026-03-02,100.00\nY,2026-03-02,107.00\n")
    write_file("batches", "id,total,from,to,items\nB,107.00,,,\n")
    expect run_command("records batches") == CommandResult {
      stdout: """
        Batch B: ambiguous
          Total 107.00, on any date
          25 candidates, 1,757,696 explanations
            {halves.join("\n    ")}
            may belong  X    2026-03-02  100.00  in over 99.9%
            may belong  Y    2026-03-02  107.00  in under 0.1%

        1 batch after 1 round
          1 ambiguous
        0 of 25 records placed

        """,
    }
  })
}

test "large payments and their reversals count as items, and have exact shares" with scenarios {
  with_tool(() => {
    shares = [
      61, 34, 58, 24, 52, 45, 61, 32, 70, 35, 38, 28, 42, 34,
      63, 29, 36, 42, 42, 23, 64, 24, 40, 31, 49, 23, 48, 26,
    ]

    var records = "id,date,amount\n", small = List<Text>()
    for at in 1..=28 {
      id = "S{at}"
      amount = Dirhams.units(100 + 37 * at * at % 900).text()
      records.add("{id},2026-03-02,{amount}\n")
      row = "{id.pad_end(3)}  2026-03-02  {amount.pad_start(13)}"
      small.push("may belong  {row}  in {shares[at - 1]} of 201")
    }

    records.add("P,2026-03-02,6000000.00\nV,2026-03-02,-5999994.50\n")
    records.add("Q,2026-03-02,9000000.00\nW,2026-03-02,-9000000.00\n")
    write_file("records", records)
    write_file("batches", "id,total,from,to,items\nB,30.00,,,6\n")
    expect run_command("records batches") == CommandResult {
      stdout: """
        Batch B: ambiguous
          Total 30.00 in 6 items, on any date
          32 candidates, 201 explanations
            {small.join("\n    ")}
            may belong  P    2026-03-02   6,000,000.00  in 22 of 201
            may belong  V    2026-03-02  -5,999,994.50  in 22 of 201
            may belong  Q    2026-03-02   9,000,000.00  in 4 of 201
            may belong  W    2026-03-02  -9,000,000.00  in 4 of 201

        1 batch after 1 round
          1 ambiguous
        0 of 32 records placed

        """,
    }
  })
}
