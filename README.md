# totals

After a migration, some batch totals have lost their links to the records behind them. `totals`
counts the sets of old records that could explain each total, without listing them. It says which
batches have just one explanation, and which records must, may or can't belong to each. A record
that must belong to one batch is taken away from the others, and they're counted again until nothing
changes.

    stet build
    tmp/main examples/records.csv examples/batches.csv

That prints [examples/report.txt](examples/report.txt), which includes:

    Batch B3: ambiguous
      Total 8,812.75 in 2 items, from 2026-03-09 to 2026-03-10
      3 candidates, 2 explanations
        must belong  R09  2026-03-10    312.75  received
        may belong   R07  2026-03-09  8,500.00  in 1 of 2
        may belong   R08  2026-03-09  8,500.00  in 1 of 2

## The two files
Both are UTF-8 CSV with a header, separated by commas, semicolons or tabs. Other columns are ignored.

| File | Column | Holds |
|-|-|-|
| records | `id` | a name that no other record has |
| | `date` | such as 2026-03-31 |
| | `amount` | dirhams, such as 1250.50 or 1250,50, and negative for a reversal |
| batches | `id` | a name that no other batch has |
| | `total` | dirhams |
| | `from`, `to` | the window, including both days. Leave one blank for no bound |
| | `items` | the number of records, or blank if it's unknown |

An amount has at most two decimals and no thousands separators. Nothing is rounded.

## The report
| A batch is | When |
|-|-|
| resolved | exactly one explanation remains, and the batch has received its records |
| ambiguous | several remain. It still receives the records that are in all of them |
| in conflict | it and another batch both require one record. Neither receives it |
| unexplained | no set of its candidates reaches the total and agrees with the answers |
| crowded out | no explanation remains, now that other batches have taken records |
| not counted | counting it would go over `--memory` or `--time-limit` |

"Resolved" means unique among the records that you supplied. If a true record is missing from the
file, the one explanation can still be a coincidence.

The exit code is 0 if every batch was counted, whatever the counts were. It's 1 if some weren't, 2
for bad input or options, and 3 if the report couldn't be written. A closed pipe, as with `| head`,
ends it with 141.

## Asking and answering
An ambiguous batch can be settled from paper. `--questions` prints a CSV sheet of what to look up, in
place of the report, and with the same exit codes.

    tmp/main --questions examples/records.csv examples/batches.csv > sheet.csv

    batch,record,date,amount,if_yes,if_no,belongs
    B3,R07,2026-03-09,8500.00,1,1,

`if_yes` and `if_no` are the numbers of the batch's remaining explanations with and without the
record. Each ambiguous batch asks about the record for which they're closest. A record is only asked
about once on a sheet, so some batches wait for the next one. Ties go to the id that sorts first.

Write `yes` or `no` under `belongs`, or leave it blank, and pass the sheet back, as with
[examples/answers.csv](examples/answers.csv):

    tmp/main --answers examples/answers.csv examples/records.csv examples/batches.csv

    Batch B3: resolved
      Total 8,812.75 in 2 items, from 2026-03-09 to 2026-03-10
      3 candidates, 1 explanation
        must belong    R07  2026-03-09  8,500.00  confirmed
        must belong    R09  2026-03-10    312.75  received
        cannot belong  R08  2026-03-09  8,500.00

Repeat `--answers` for each file, and add `--questions` for the next sheet. Give that a new name,
since `>` empties its file first. In a spreadsheet, open the ids as text, or it may turn 007 into 7
and run one that starts with `=`.

Any CSV file with the columns `batch`, `record` and `belongs` will do, so you can answer what wasn't
asked. An explanation then has every record that's confirmed to its batch, and none that's ruled out
of it or confirmed to another. That can end a conflict, or leave a batch unexplained. A confirmed
record is placed with its batch, whatever the batch's status.

These are refused, with their file and line: an unknown batch or record, any other word under
`belongs`, `yes` for a record outside the batch's window, `yes` and `no` for one pair, and one
record confirmed to two batches.

Ids get reused, so a `yes` or a `no` is also refused if its row has a `date` or an `amount` that
differs from its record's. Both columns are optional, and `30` or `30,00` agrees with 30.00. A cell
isn't compared if it's blank, or if the records file wouldn't accept it, as with `02/03/2026` or
`1 250,50`. So an old sheet can still get through if a spreadsheet has rewritten the cells that
differ.

## Loading the links
`--links` prints a CSV file for the new system to load, in place of the report, and with the same
exit codes. It takes `--answers` and the two limits, but can't be used with `--questions`.

    tmp/main --links --answers examples/answers.csv examples/records.csv examples/batches.csv

    batch,record,date,amount,basis
    B1,R02,2026-03-02,450.50,deduced
    B2,R01,2026-03-02,1200.00,deduced
    B2,R04,2026-03-03,3100.25,deduced
    B2,R05,2026-03-04,-200.00,deduced
    B3,R07,2026-03-09,8500.00,confirmed
    B3,R09,2026-03-10,312.75,deduced

A batch has a row for each record that must belong to it, even if it isn't resolved. `basis` is
`confirmed` if an answer says so, and otherwise `deduced`. Rows follow the batches file, and then
the records file. Ids, dates and amounts are written as on the sheet.

A batch in conflict, such as B4 or B5, has no row for a record that's "contested" or "held back by
the conflict". A batch that ends with no explanation, or no count, only has rows for its confirmed
records, even if it received others in an earlier round.

Read standard error before you load the file. It has a line for each batch in conflict, and for each
caution that the report would show. They change neither the links nor the exit code.

    totals: batch B4 is in conflict
    totals: batch C competed for records with A, which is crowded out

## Large batches
Counts are exact however many digits they have, but some are out of reach. These are within it,
with the default options and on one core:

- **About 50 candidates of any size.** 50 different amounts of up to 1,000,000 take 7 seconds, and
  52 can be too many. With a small item count there can be more: 5 items among 200 such amounts take
  3 seconds, but 6 can be too many.
- **Equal amounts among those.** Each doubling of a run counts as one more candidate, so 400 equal
  fees count as 9. Each kind of fee counts separately, though with no item count, kinds such as 5.50
  and 11.00 can count as one longer run. 30 transfers and 400 fees take a second, 36 and 200 take 3,
  and 40 and 400 take 25. 44 and 200 are too many. Thousands of fees are slow too, since the count
  has so many digits: 30 and 5,000 take about a minute.
- **Hundreds of candidates, if the total is modest.** The time grows with the total plus all the
  reversals. 100 candidates for 65,000 dirhams take about half a second, or 20 seconds if they have
  to make 33 items.
- **A few large amounts among those,** if each is larger than all the rest together, ignoring signs.
  The rest are then counted once for each remainder that the large ones leave and they could make
  up. A payment of 6,000,000 and its reversal leave just the total, so they add no time to 300 small
  records.

A reversal that the rest could offset isn't set apart, and nor are large amounts that leave more
than 32 such remainders, or that have thousands of different sums. Among 300 records that add up to
600,000, with a total of 4,000, a payment of 300,000 and its reversal take 40 seconds. So do two
large pairs that differ by that much. Hundreds of different amounts are usually out of reach if the
total, a reversal that isn't set apart, or a remainder is in the millions.

100,000 records in 10,000 one-day batches take 3 seconds. A count of a minute or more is announced
on standard error if its cost is known in advance, as it is for a modest total. A count of large
transfers can take that long with no warning, if there are thousands of fees among them.

A batch is skipped if it needs more than `--memory` (4G by default), or if it's estimated to take
longer than `--time-limit` (none by default). It's tried again whenever it loses a candidate.
Answers narrow a batch before it's counted, so they can bring it within both limits.

    tmp/main --memory 8G --time-limit 30s examples/records.csv examples/batches.csv

## What's proved, and what's tested
The proofs cover the work between reading the files and printing the result. Here, an *explanation*
has to agree with the answers, and it *remains* if none of its records went to another batch. A
batch *requires* a record if it has explanations left and the record is in them all.

**Proved of the counts:**
- A batch's candidates are exactly the records in its window, once each.
- The counts are exact, however large. A batch's count is of the explanations that remain when the
  rounds stop, and a record's share is the number of those that have it. The count for round 1 is of
  all the explanations in the window.
- A record "must belong" only if it's in every remaining explanation, "cannot belong" only if it's
  in none, and "may belong" only if it's in some but not all. It's only "unknown" if the batch has
  no count or no explanation. Even then, a confirmed record must belong, and one that's ruled out or
  confirmed elsewhere cannot.
- A counted batch that isn't in conflict is resolved exactly when one explanation remains, and
  ambiguous when several do. An unexplained batch never had one.

**Proved of who receives a record:**
- A record only goes to a batch that requires it or that it's confirmed to, and whose window it's
  in. It never goes to a second batch, and is never taken back.
- A confirmed record always goes to its batch, and no record goes to a batch that it's ruled out of.
- A resolved batch has received the records of its one explanation and no others. So they add up to
  its total, to the centime and in the known number of items.
- If two batches both require one record, both are in conflict and neither receives it. This is
  proved only for what each requires in the rounds in which it has a count. No other batch is in
  conflict, and every other counted batch receives all that it requires.
- A batch that takes a record which another required, in a round in which that one wasn't counted,
  gets a caution naming it.
- Suppose that every batch can be explained at once, with no record used twice and every answer
  true. Then no batch is in conflict, and a batch only receives records that it has in every way of
  doing that. This holds even if some batches aren't counted.

**Proved of answers, questions and links:**
- An answer is refused for disagreeing with an earlier one exactly when it does, and none that's
  accepted is lost.
- Each question is about a candidate of its batch that the answers leave open, and no two are about
  one record. So answers to a sheet can't disagree with each other, or with those that it was made
  from. `if_yes` and `if_no` are exact.
- A batch is linked to its confirmed records. If it ends with a count, it's also linked to those
  that it then requires, unless a conflict keeps them from it. It's linked to no others, and has
  received each one. So no record is linked to two batches.
- A resolved batch's links add up to its total, to the centime and in the known number of items.

**Where the proofs stop:**
- They don't say that any batch gets counted.
- While a batch is too large to count, another can take a record that it requires, and no conflict
  is reported. That only happens if the batches can't all be explained at once. The large batch may
  then end as "crowded out", with exit code 0. The record is linked to the batch that took it,
  which gets a caution.
- They take the files as true. If a record is missing, or an amount or an answer is wrong, a
  `deduced` link can be a coincidence.
- They're about runs that finish. They don't rule out a crash, or limit time or memory.

**Checked as it runs:** after each count, the records' shares have to agree with the batch's total
and item count. Before the first, each confirmed record has to be in its batch's window.

**Only tested,** mostly on random books. Small ones are compared with a slow model that lists every
subset.
- Reading the files, the options and the exit codes. Unused columns and blank rows have to make no
  difference. An answer has to be refused if its readable date or amount isn't its record's.
- Which questions are asked, the sheet's text, and that a filled-in sheet reads back, even with
  awkward ids.
- The links' text, with each row's basis and the order of the batches. Loading that text has to
  attach no record twice, and complete each resolved batch. The warnings have to be the report's.
- Which batches fit `--memory` and `--time-limit`. A count's real memory has to stay within about
  twice the first, and its real time within about three times the second (test/time_limit.py).
- The report's text, with its round numbers, that each caution is printed, and which other cautions
  there are. A batch with no explanation that lost no possible record has to be called unexplained,
  and not crowded out.
- That the order of the rows doesn't matter, with or without limits or answers.

The counts are also compared with plain tables of the amounts as given, and test/large.py checks
what the built program prints for each record of a large batch. It also checks that batches with
equal fees or large reversals are within reach.

## The code
| In src/ | |
|-|-|
| books | reads the files |
| answers | keeps the answers, and refuses one that disagrees |
| problem | restates a total as a smaller subset-sum problem |
| dense, sparse | count its sets, by a table of sums or by meeting in the middle |
| split | sets a few large amounts apart from the rest |
| cost, modular, tally | choose the method, and make its counts exact |
| ledger | decides who receives a record |
| reconcile | runs the rounds, and says which records are linked |
| questions | chooses what to look up, and writes the sheet |
| links | writes the file to load |
| report, main | print the result |
| explanations, rules, ways | define what the claims say, and aren't compiled |
| proofs/ | has each module's lemmas |

The main claims are at the top of `reconcile` and of `tally.count`.
[NOTES.md](NOTES.md) has the choices that the spec left open.
