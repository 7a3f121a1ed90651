# Reviews

## 2027-01-09, of a1bd54b
One bug, of speed. No wrong count, verdict, question or link turned up.

**Tried,** on the built program:
- 10,000 drawn books, sound and contradictory, with ties, zeros, reversals, huge amounts and
  answers. Statuses, counts, verdicts, sheets and links all matched a separate listing of subsets.
- 100,000 records in 10,000 batches, built from known links and then shuffled. Every link was true,
  and both orders gave the same ones.
- Odd ids (line breaks, quotes, escapes, Arabic), dates, amounts, encodings and options; files that
  are empty, cut short or swapped; a full disk; and the links piped back as answers.
- About 50 large shapes: few items among many records, equal salaries, reversals, open windows, a
  chain of 10,000 rounds, and 3,000 batches that need one record.

### Bug: one large payment and its reversal make an easy batch take minutes, or go uncounted
The input is 200 amounts under 4,000 dirhams, and a payment of 6,000,000 that was reversed:

    awk 'BEGIN { print "id,date,amount"
      for (i = 1; i <= 200; i++) printf "R%d,2026-03-02,%.2f\n", i, i*i*i*7919 % 399989 / 100
      print "P,2026-03-02,6000000"; print "V,2026-03-02,-6000000" }' > records.csv
    printf 'id,total,from,to,items\nB,4000.00,,,\n' > batches.csv
    tmp/main records.csv batches.csv

**The right answer** is 1,939,338 explanations, in seconds at most. With 300 in place of 200, it's
310,382,830. The small amounts add up to under 600,000, so an explanation has both P and V or
neither, and the count is twice what it is without them. A plain table in Python gives both numbers
in under 2 s. SPEC.md names reversals as ordinary input, and README.md says that hundreds of
candidates can be counted in seconds "if the total is modest".

**What it did,** with the default options:

| Small records | Without P and V | With them |
|-|-|-|
| 200 | 0.02 s | the right count after 122 s and 2.7 GB, with nothing on standard error |
| 300 | 0.03 s | "not counted", for lack of memory, after 16 s. Exit code 1 |

Smaller reversals cost too. With 1,000,000 in place of 6,000,000, the 300 took 11 s.

### For the owner to decide
Each of these was seen, and could hurt a user. None is counted as a bug. In 1 to 5 the exit code is
0, and nothing goes to standard error.

1. **`--links` links a record that two batches require, if one was too large at first.** A is one
   transfer, and B needs it plus 30 of 60 other large amounts. B is skipped in round 1, loses the
   transfer, and ends "crowded out". The links give the transfer to A as `deduced`. You accepted the
   unseen conflict given the report's caution, but `--links` doesn't show that. Should it warn
   (NOTES.md, question 3)?
2. **A link can rest on a match that's itself left out.** With X and Y of 100.00, and P and Q of
   7.00, A needs X and one of P and Q, C needs X or Y, D needs P, and E needs Q. A receives X and is
   then crowded out. X has no row, yet Y is linked to C as `deduced`, only because X went to A.
   Again, only the report has a caution (NOTES.md, questions 2 and 3).
3. **A sheet's `date` and `amount` aren't checked when it comes back.** The row
   `B,R1,2026-02-09,8500.00,1,1,yes` was accepted for books whose R1 is 30.00 on 2026-03-02, and
   gave a `confirmed` link. So last month's sheet confirms the wrong records if ids are reused, as
   does a spreadsheet that turns 007 into 7 when both exist. Should such a row be refused?
4. **Ditto marks in an ignored column can hide a record.** In a tab-separated file, R2 and R3 are
   both 100.00, and each has just `"` in a last column of notes. By CSV's rules that's one quoted
   cell, so R3 vanishes, and a batch of 100.00 is resolved and linked to R2.
5. **A file that's cut short in its last cell is accepted.** Of two records of 1250.50, the second
   was cut to `12`, and a batch of 1250.50 went from ambiguous to resolved and linked. Should a last
   line with no line ending get a warning?
6. **Some simple shapes take over a minute,** though they're announced: 3 items among 5,000 amounts
   of up to 1,000,000 took 75 s, and 5,000 items among 10,000 equal salaries took 68 s.
