import ./cost

fn report_of(records: Str, batches: Str) -> Text {
  given = Books {
    records: books.read_records("id,date,amount\n{records}"),
    batches: books.read_batches("id,total,from,to,items\n{batches}"),
  }

  render(given, reconcile.reconcile(given, cost.unlimited))
}

test "a crowded-out batch says where its records went, and casts doubt on their batches" {
  records = "a,2026-03-01,1\nb,2026-03-02,100\nc,2026-03-03,10\nd,2026-03-04,91"
  expect report_of(records, "A,1,,2026-03-01,\nB,10,2026-03-03,,1\nC,101,,,") == """
    Batch A: resolved
      Total 1.00, up to 2026-03-01
      1 candidate, 1 explanation
      Caution: it competed for records with C, which is crowded out
        must belong  a  2026-03-01  1.00  received

    Batch B: resolved
      Total 10.00 in 1 item, from 2026-03-03 on
      2 candidates, 1 explanation
      Caution: it competed for records with C, which is crowded out
        must belong    c  2026-03-03  10.00  received
        cannot belong  d  2026-03-04  91.00

    Batch C: crowded out
      Total 101.00, on any date
      4 candidates, 0 explanations in round 2 (2 in round 1)
        unknown        b  2026-03-02  100.00
        unknown        d  2026-03-04   91.00
        cannot belong  a  2026-03-01    1.00  went to A
        cannot belong  c  2026-03-03   10.00  went to B

    3 batches after 2 rounds
      2 resolved
      1 crowded out
    2 of 4 records placed

    """
}

test "a total of zero may be an empty batch, so a reversed payment isn't a certain match" {
  records = "a,2026-03-01,50\nb,2026-03-01,-50"
  expect report_of(records, "A,0,,,").starts_with("Batch A: ambiguous")
  expect report_of(records, "A,0,,,2").starts_with("Batch A: resolved")
}

test "an id can't add a line to the report" {
  report = report_of("\"a\nb\",2026-03-01,1", "\"A\nBatch B\",1,,,\nC,1,,,")
  expect report.lines().count(line => line.starts_with("Batch")) == 2
  expect not report.contains("a\nb")
}

test "empty books have a summary" {
  expect report_of("", "") == "0 batches after 1 round\n0 of 0 records placed\n"
}

test "a share is never rounded to a certainty" {
  expect share(nat(999_998), nat(999_999)) == "in 999,998 of 999,999"
  expect share(nat(999), nat(1_000_000)) == "in under 0.1%"
  expect share(nat(1000), nat(1_000_000)) == "in about 0.1%"
  expect share(nat(666_666), nat(1_000_000)) == "in about 66.7%"
  expect share(nat(999_000), nat(1_000_000)) == "in about 99.9%"
  expect share(nat(999_001), nat(1_000_000)) == "in over 99.9%"
}
