# Reviews

## 2027-01-09, of a1bd54b
One bug, of speed. No wrong count, verdict, question or link turned up.

**Tried,** on the built program:
- 10,000 drawn books, sound and contradictory, with ties, zeros, reversals, huge amounts and
  answers. Statuses, counts, verdicts, sheets and links all matched a separate listing of subsets.
- 100,000 records in 10,000 batches, built from known links and then shuffled. Every link was true,
  and both orders gave the same ones.
- Odd ids (line breaks, quotes, escapes, Arabic), dates, amounts, encodings and options; files that
  are empty, cut short or swapped; a full disk; and the links piped back as answers.
- About 50 large shapes: few items among many records, equal salaries, reversals, open windows, a
  chain of 10,000 rounds, and 3,000 batches that need one record.

### Bug: one large payment and its reversal make an easy batch take minutes, or go uncounted
The input is 200 amounts under 4,000 dirhams, and a payment of 6,000,000 that was reversed:

    awk 'BEGIN { print "id,date,amount"
      for (i = 1; i <= 200; i++) printf "R%d,2026-03-02,%.2f\n", i, i*i*i*7919 % 399989 / 100
      print "P,2026-03-02,6000000"; print "V,2026-03-02,-6000000" }' > records.csv
    printf 'id,total,from,to,items\nB,4000.00,,,\n' > batches.csv
    tmp/main records.csv batches.csv

**The right answer** is 1,939,338 explanations, in seconds at most. With 300 in place of 200, it's
310,382,830. The small amounts add up to under 600,000, so an explanation has both P and V or
neither, and the count is twice what it is without them. A plain table in Python gives both numbers
in under 2 s. SPEC.md names reversals as ordinary input, and README.md says that hundreds of
candidates can be counted in seconds "if the total is modest".

**What it did,** with the default options:

| Small records | Without P and V | With them |
|-|-|-|
| 200 | 0.02 s | the right count after 122 s and 2.7 GB, with nothing on standard error |
| 300 | 0.03 s | "not counted", for lack of memory, after 16 s. Exit code 1 |

Smaller reversals cost too. With 1,000,000 in place of 6,000,000, the 300 took 11 s.

### For the owner to decide
Each of these was seen, and could hurt a user. None is counted as a bug. In 1 to 5 the exit code is
0, and nothing goes to standard error.

1. **`--links` links a record that two batches require, if one was too large at first.** A is one
   transfer, and B needs it plus 30 of 60 other large amounts. B is skipped in round 1, loses the
   transfer, and ends "crowded out". The links give the transfer to A as `deduced`. You accepted the
   unseen conflict given the report's caution, but `--links` doesn't show that. Should it warn
   (NOTES.md, question 3)?
2. **A link can rest on a match that's itself left out.** With X and Y of 100.00, and P and Q of
   7.00, A needs X and one of P and Q, C needs X or Y, D needs P, and E needs Q. A receives X and is
   then crowded out. X has no row, yet Y is linked to C as `deduced`, only because X went to A.
   Again, only the report has a caution (NOTES.md, questions 2 and 3).
3. **A sheet's `date` and `amount` aren't checked when it comes back.** The row
   `B,R1,2026-02-09,8500.00,1,1,yes` was accepted for books whose R1 is 30.00 on 2026-03-02, and
   gave a `confirmed` link. So last month's sheet confirms the wrong records if ids are reused, as
   does a spreadsheet that turns 007 into 7 when both exist. Should such a row be refused?
4. **Ditto marks in an ignored column can hide a record.** In a tab-separated file, R2 and R3 are
   both 100.00, and each has just `"` in a last column of notes. By CSV's rules that's one quoted
   cell, so R3 vanishes, and a batch of 100.00 is resolved and linked to R2.
5. **A file that's cut short in its last cell is accepted.** Of two records of 1250.50, the second
   was cut to `12`, and a batch of 1250.50 went from ambiguous to resolved and linked. Should a last
   line with no line ending get a warning?
6. **Some simple shapes take over a minute,** though they're announced: 3 items among 5,000 amounts
   of up to 1,000,000 took 75 s, and 5,000 items among 10,000 equal salaries took 68 s.

## 2027-01-09, second review, of e2ed67d
Two bugs: a conflict that leaves no caution, and one of speed. The code hasn't changed since the
first review, so its bug and questions are still open.

**Tried,** on the built program:
- 20,000 drawn books with answers. Each report's cautions, remarks, round numbers and records placed
  matched a separate model. Each was run again under a tight limit, in two orders of rows. The order
  never mattered, but 12 books lacked a caution, as in bug 1.
- 1,500 records' shares in 150 larger batches. All matched exact fractions.
- 1,200 mixed batches of up to tens of thousands of records, with `--time-limit 1s --memory 128M`.
  None crashed or went over either limit.
- A million records, thousands of open windows, a report of 4.5 GB, and equal fees among transfers.
- Pipes, links and a closed output; odd values for the limits; and files with stray CRs, quotes or
  NULs, a second header, a totals row or Latin-1 text. Each was read rightly or refused.

### Bug 1: a record that two skipped batches require is handed over with no caution
X is the only amount with an odd number of centimes, and A and B both have odd totals. A is X alone,
B is X and 30 of the 60 others, and C is all 60.

    awk -v n=60 'BEGIN { print "id,date,amount" > "records.csv"; x = 1
      for (i = 1; i <= n; i++) { x = x * 48271 % 49999991; all += 2 * x; if (i % 2) half += 2 * x
        printf "R%d,2026-03-02,%.2f\n", i, x / 50 > "records.csv" }
      print "X,2026-03-03,12000000.01" > "records.csv"
      print "id,total,from,to,items\nA,12000000.01,,,"
      printf "B,%.2f,,,\nC,%.2f,,2026-03-02,\n", 12000000.01 + half / 100, all / 100 }' > batches.csv
    tmp/main records.csv batches.csv

**The right answer:** A and B both require X from the start, so by SPEC.md they're in conflict and
neither receives it. The program says so with `n=40`. With 60, both are too large in round 1. The
owner accepts that such a conflict goes unseen "given the caution" (NOTES.md, and its rule 8), and
README.md says "An unseen conflict has to leave a caution on the batch that took the record". So A
needs a caution at least.

**What it did,** with the default options, exit code 0 and nothing on standard error:

    Batch A: resolved
      Total 12,000,000.01, on any date
      61 candidates, 1 explanation in round 2 (not counted in round 1)
        must belong    X    2026-03-03  12,000,000.01  received

A has no caution, and `--links` gives `A,X,2026-03-03,12000000.01,deduced`. B is "crowded out", and
the only caution is on C. So an analyst who reads the report, and checks each batch that has a
caution, still loads the contested record. This differs from the first review's question 1, where
the report did warn. B has no explanation left by the round in which A takes X, so rule 8 can be
read as not applying, but README.md's sentence can't.

### Bug 2: equal fees among a few transfers take minutes, or go uncounted
The input is 30 transfers of up to 1,000,000 dirhams, and 400 fees of 11.00:

    awk -v n=30 -v f=400 'BEGIN { print "id,date,amount"; x = 1
      for (i = 1; i <= n; i++) { x = x * 48271 % 99999989; printf "T%d,2026-03-02,%.2f\n", i, x / 100 }
      for (i = 1; i <= f; i++) printf "F%d,2026-03-02,11.00\n", i }' > records.csv
    printf 'id,total,from,to,items\nB,7000000.00,,,\n' > batches.csv
    tmp/main records.csv batches.csv

**The right answer** is a count of 121 digits, 7,226,224,…,562,811,990, in seconds at most. There
are only 31 different amounts. A short Python script gets it by counting the sets of transfers that
fall short by k fees, times the ways to choose k fees. Equal fees are ordinary in a bank's books,
and SPEC.md names equal amounts. Unlike the first review's bug, this needs no reversal.

**What it did,** with the default options, and three runs at a time on four cores:

| Transfers | Fees | The script (count alone) | The program |
|-|-|-|-|
| 30 | 0 | 0.03 s | the right count in under 0.1 s |
| 30 | 200 | 0.03 s | the right count after 38 s |
| 30 | 400 | 0.03 s | the right count after 270 s, with nothing on standard error |
| 36 | 200 | 0.4 s | "not counted", for lack of memory, after 17 s. Exit code 1 |
| 40 | 50 | 2.2 s | "not counted" too. The count is 1,545,451,694,606,746,772 |

### For the owner to decide
Each of these was seen, and could hurt a user. None is counted as a bug.

1. **One voucher that can't be found can stop all the questions.** With 30 one-item batches of
   500.00 and 30 records of 500.00, the first sheet has one row, since every batch picks the same
   record. If that row comes back blank, the next sheet is the same, and the other 29 batches are
   never asked about. With every row answered, it took 29 sheets. Should a batch get a second choice
   (NOTES.md says no), or should there be an answer for "can't tell"?
2. **`--memory` doesn't bound the run when many windows are blank,** as NOTES.md says, though
   README.md doesn't. 3,000 one-item batches with no dates, over 100,000 records, took 3 GB to print
   124 KB with `--links --memory 64M`. The report for 900 of them took 5 GB.
3. **An invisible mark lets one record in twice.** A second row `R1` with a right-to-left mark
   (U+200F) before its id, as pasting from Arabic text can leave, isn't refused as a repeat. With
   100.00 on both rows, a batch of 200.00 is resolved and linked to two ids that look the same.
4. **"Hundreds if the item count is small" can mean just five items.** Among 200 amounts of up to
   1,000,000, five items took 2 s, and six were "not counted". Should README.md give the number?
