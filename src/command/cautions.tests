// Conflicts and cautions, in the report and as the warnings of --links.
import csv
import random
import server/scenarios { CommandResult, run_command, write_file }
import ../books { Books }
import ../main { with_tool }
import ../model { random_world }
import ../outputs { links_header }
import ../worlds
import ./samples { contested_batches, write_contested_transfer }

test "--links warns of a conflict, and links only the other batches until an answer ends it"
    with scenarios {
  with_tool(() => {
    write_contested_transfer()
    warnings = "totals: batch B4 is in conflict\ntotals: batch B5 is in conflict\n"
    expect run_command("--links records batches")
      == CommandResult { stdout: links_header, stderr: warnings }

    write_file("more", contested_batches + "B6,500.00,2026-03-17,2026-03-17,1\n")
    expect run_command("--links records more") == CommandResult {
      stdout: links_header + "B6,R3,2026-03-17,500.00,deduced\n",
      stderr: warnings,
    }

    expect run_command("records more{each("", " --questions")}").stderr == ""

    write_file("found", "batch,record,belongs\nB5,R1,yes\n")
    rows = "B5,R1,2026-03-16,15000.00,confirmed\nB5,R2,2026-03-17,64.10,deduced\n"
    expect run_command("--links --answers found records batches")
      == CommandResult { stdout: links_header + rows }
  })
}

test "--links gives each caution" with scenarios {
  with_tool(() => {
    write_file(
      "records",
      """
        id,date,amount
        Y,2026-03-01,100.00
        X,2026-03-02,100.00
        P,2026-03-03,7.00
        Q,2026-03-04,7.00
        """,
    )
    write_file(
      "batches",
      """
        id,total,from,to,items
        A,107.00,2026-03-02,2026-03-04,
        C,100.00,2026-03-01,2026-03-02,
        D,7.00,2026-03-03,2026-03-03,
        E,7.00,2026-03-04,2026-03-04,
        """,
    )
    expect run_command("--links records batches") == CommandResult {
      stdout: """
        batch,record,date,amount,basis
        C,Y,2026-03-01,100.00,deduced
        D,P,2026-03-03,7.00,deduced
        E,Q,2026-03-04,7.00,deduced

        """,
      stderr: """
        totals: batch C competed for records with A, which is crowded out
        totals: batch D competed for records with A, which is crowded out
        totals: batch E competed for records with A, which is crowded out

        """,
    }

    expect run_command("records batches{each("", " --questions")}").stderr == ""
  })
}

// Once A has taken R1, the other three all require R3.
fn write_late_conflict() {
  write_file(
    "records",
    """
      id,date,amount
      R1,2026-03-02,1.00
      R2,2026-03-02,10.00
      R3,2026-03-02,11.00
      R4,2026-03-03,500.00
      """,
  )
  write_file(
    "batches",
    """
      id,total,from,to,items
      A,1.00,,,
      B,11.00,,,
      C,511.00,,,
      D,11.00,,2026-03-02,
      """,
  )
}

test "the batch that brings on a conflict is cautioned about each batch in it" with scenarios {
  with_tool(() => {
    write_late_conflict()
    expect run_command("records batches") == CommandResult {
      stdout: """
        Batch A: resolved
          Total 1.00, on any date
          4 candidates, 1 explanation
          Caution: it competed for records with B, which is in conflict
          Caution: it competed for records with C, which is in conflict
          Caution: it competed for records with D, which is in conflict
            must belong    R1  2026-03-02    1.00  received
            cannot belong  R2  2026-03-02   10.00
            cannot belong  R3  2026-03-02   11.00
            cannot belong  R4  2026-03-03  500.00  went to C

        Batch B: in conflict
          Total 11.00, on any date
          4 candidates, 1 explanation in round 2 (2 in round 1)
            must belong    R3  2026-03-02   11.00  contested
            cannot belong  R1  2026-03-02    1.00  went to A
            cannot belong  R2  2026-03-02   10.00
            cannot belong  R4  2026-03-03  500.00  went to C

        Batch C: in conflict
          Total 511.00, on any date
          4 candidates, 1 explanation in round 2 (2 in round 1)
            must belong    R3  2026-03-02   11.00  contested
            must belong    R4  2026-03-03  500.00  received
            cannot belong  R1  2026-03-02    1.00  went to A
            cannot belong  R2  2026-03-02   10.00

        Batch D: in conflict
          Total 11.00, up to 2026-03-02
          3 candidates, 1 explanation in round 2 (2 in round 1)
            must belong    R3  2026-03-02  11.00  contested
            cannot belong  R1  2026-03-02   1.00  went to A
            cannot belong  R2  2026-03-02  10.00

        Conflicts
          R3 is required by B and C and D, so no batch receives it

        4 batches after 2 rounds
          1 resolved
          3 in conflict
        2 of 4 records placed

        """,
    }

    expect run_command("--links records batches") == CommandResult {
      stdout: links_header + "A,R1,2026-03-02,1.00,deduced\nC,R4,2026-03-03,500.00,deduced\n",
      stderr: """
        totals: batch A competed for records with B, which is in conflict
        totals: batch A competed for records with C, which is in conflict
        totals: batch A competed for records with D, which is in conflict
        totals: batch B is in conflict
        totals: batch C is in conflict
        totals: batch D is in conflict

        """,
    }
  })
}

// X is the only odd number of centimes, so A and B both require it. C takes all the other records.
fn write_unseen_conflict() {
  var rows = List<Text>(), draw = 1, all = 0, half = 0
  for at in 1..=60 {
    draw = draw * 48_271 % 49_999_991
    all += 2 * draw
    half += 2 * draw * (at % 2)
    rows.push("R{at},2026-03-02,{books.Dirhams.units(2 * draw).text()}")
  }

  write_file("records", "id,date,amount\n{rows.join("\n")}\nX,2026-03-03,12000000.01")
  write_file(
    "batches",
    """
      id,total,from,to,items
      A,12000000.01,,,
      B,{books.Dirhams.units(12_000_000_01 + half).text()},,,
      C,{books.Dirhams.units(all).text()},,2026-03-02,
      """,
  )
}

test "a batch is cautioned about one that was crowded out before it could be counted"
    with scenarios {
  with_tool(() => {
    write_unseen_conflict()
    ended = run_command("--memory 64M records batches")
    expect ended.exit_code == 0 and ended.stderr == ""
    expect ended.stdout.lines().filter(line => not line.starts_with("    ")).join("\n") == """
      Batch A: resolved
        Total 12,000,000.01, on any date
        61 candidates, 1 explanation in round 2 (not counted in round 1)
        Caution: it competed for records with B, which is crowded out

      Batch B: crowded out
        Total 25,763,983.57, on any date
        61 candidates, 0 explanations in round 2 (not counted in round 1)

      Batch C: resolved
        Total 29,133,997.80, up to 2026-03-02
        60 candidates, 1 explanation
        Caution: it competed for records with B, which is crowded out

      3 batches after 2 rounds
        2 resolved
        1 crowded out
      61 of 61 records placed
      """
  })
}

fn write_books(given: Books) {
  var records = csv.Writer.for_programs(','), batches = csv.Writer.for_programs(',')
  records.write_row(["id", "date", "amount"])
  for record in given.records {
    records.write_row([record.id, "{record.date}", record.amount.text()])
  }

  batches.write_row(["id", "total", "from", "to", "items"])
  for batch in given.batches {
    window = [batch.first_day, batch.last_day].map(day => day.map(date => "{date}") else "")
    items = batch.item_count.map(size => "{size}") else ""
    batches.write_row([batch.id, batch.total.text(), window[0], window[1], items])
  }

  write_file("records", records.take_text())
  write_file("batches", batches.take_text())
}

// What a reader of the report is warned of, in the words of --links.
fn warnings_in(printed: Str) -> Text {
  var warnings = "", id = ""
  for line in printed.lines() {
    if line.strip_prefix("Batch ") is some(heading) {
      (name, status) = heading.cut_last(':')
      id = name
      if status == " in conflict" { warnings.add("totals: batch {id} is in conflict\n") }
    } else if line.strip_prefix("  Caution: it ") is some(caution) {
      warnings.add("totals: batch {id} {caution}\n")
    }
  }

  warnings
}

test "--links warns of all that the report does, and ends the same way" (seed: u64) with scenarios {
  var rng = random.new(seed)
  with_tool(() => {
    for _ in 0..5 {
      var given = worlds.books_of(random_world(edit rng, is_damaged: true, has_answers: false))
      worlds.rename(edit given, edit rng)
      for edit batch in given.batches { batch.id += "\u{200f}x".repeat([0, 400][rng.below(2)]) }
      write_books(given)
      arguments = "records batches --memory {[rng.below(200), 1 << 30][rng.below(2)]}"
      reported = run_command(arguments)
      linked = run_command("--links {arguments}")
      expect reported.exit_code <= 1 and reported.stderr.lines().size == reported.exit_code
      expect linked.exit_code == reported.exit_code
      expect linked.stderr == warnings_in(reported.stdout) + reported.stderr
    }
  })
}
