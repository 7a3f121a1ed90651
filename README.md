# totals

After a bank's migration, some batch totals have lost their links to the records behind them.
`totals` helps an analyst to restore those links. It counts the sets of old records that could
explain each total, and so tells a unique match from a coincidence. It also says which records must,
may or cannot belong to each batch.

A record that must belong to one batch is taken away from the others, which are then counted again.
These *rounds* go on until nothing changes.

## Running it
Build the program, and give it a file of records and a file of batches.

    stet build
    tmp/main examples/records.csv examples/batches.csv

That prints [examples/report.txt](examples/report.txt), which has a section for each batch:

    Batch B3: ambiguous
      Total 8,812.75 in 2 items, from 2026-03-09 to 2026-03-10
      3 candidates, 2 explanations
        must belong  R09  2026-03-10    312.75  received
        may belong   R07  2026-03-09  8,500.00  in 1 of 2
        may belong   R08  2026-03-09  8,500.00  in 1 of 2

The *candidates* are the records within the batch's dates. An *explanation* is a set of them that
makes the total to the centime, in the right number of items. Both of B3's explanations have R09, so
B3 receives it. The files can't say which of the two salaries goes with it. You can
[look that up on paper](#asking-and-answering), and then [load the links](#loading-the-links).

## The two files
Both are UTF-8 CSV with a header, separated by commas, semicolons or tabs. Other columns are
ignored.

| File | Column | Holds |
|-|-|-|
| records | `id` | a name that no other record has |
| | `date` | such as 2026-03-31 |
| | `amount` | dirhams, such as 1250.50 or 1250,50, and negative for a reversal |
| batches | `id` | a name that no other batch has |
| | `total` | dirhams |
| | `from`, `to` | the window, including both days. Leave one blank for no bound |
| | `items` | the number of records, or blank if it's unknown |

An amount has at most two decimals and no thousands separators. Nothing is rounded.

Check your files for three faults that the program can miss. Each can make a wrong match look
certain.
- A lone `"`, such as a ditto mark in an ignored column, opens a quoted cell. That cell can swallow
  the next record.
- A file that's cut short in its last cell can be accepted, as when 1250.50 is cut to 12.
- Ids are compared exactly. One with an invisible mark, such as the U+200F that's left by pasting
  from Arabic text, is a different record, and isn't refused as a repeat.

## Reading the report
| A batch is | When |
|-|-|
| resolved | exactly one explanation remains, and the batch has received its records |
| ambiguous | several remain. It still receives the records that are in all of them |
| in conflict | it and another batch both require one record. Neither receives it |
| unexplained | no set of its candidates reaches the total and agrees with the answers |
| crowded out | no explanation remains, now that other batches have taken records |
| not counted | counting it would go over `--memory` or `--time-limit` |

"Resolved" means unique among the records that you supplied. If a true record is missing from the
file, the one explanation can still be a coincidence.

A batch gets a *caution* if it competed for records with one that ends up in conflict, crowded out
or not counted. Check such a batch before you trust it. In particular, a batch can take a record
that another requires while that one is too large to count. No conflict is reported then, and the
exit code can be 0, so the caution is your only warning.

The exit code is 0 if every batch was counted, whatever the counts were. It's 1 if some weren't, 2
for bad input or options, and 3 if the report couldn't be written. A closed pipe, as with `| head`,
ends the program with 141.

## Asking and answering
An ambiguous batch can be settled from paper. `--questions` prints a CSV sheet of what to look up,
in place of the report, and with the same exit codes.

    tmp/main --questions examples/records.csv examples/batches.csv

    batch,record,date,amount,if_yes,if_no,belongs
    B3,R07,2026-03-09,8500.00,1,1,

`if_yes` and `if_no` are the numbers of the batch's remaining explanations with and without the
record. Each ambiguous batch asks about the record for which they're closest. A record is only asked
about once on a sheet, so the other batches that chose it wait for the next one. Ties go to the id
that sorts first.

Save the sheet, and write `yes` or `no` under `belongs`. Then pass it back with `--answers`, as with
[examples/answers.csv](examples/answers.csv):

    tmp/main --answers examples/answers.csv examples/records.csv examples/batches.csv

The report now has:

    Batch B3: resolved
      Total 8,812.75 in 2 items, from 2026-03-09 to 2026-03-10
      3 candidates, 1 explanation
        must belong    R07  2026-03-09  8,500.00  confirmed
        must belong    R09  2026-03-10    312.75  received
        cannot belong  R08  2026-03-09  8,500.00

Repeat `--answers` for each file, and add `--questions` for the next sheet. Save that under a new
name, since `>` empties its file first. In a spreadsheet, open the ids as text, or it may turn 007
into 7 and run one that starts with `=`.

You can leave a question blank, but it comes back on the next sheet, and the batches that chose the
same record go on waiting.

Any CSV file with the columns `batch`, `record` and `belongs` will do, so you can answer what wasn't
asked. An explanation then has every record that's confirmed to its batch, and none that's ruled out
of it or confirmed to another. That can end a conflict, or leave a batch unexplained. A confirmed
record is placed with its batch, whatever the batch's status.

An answer is refused, with its file and line, if:
- it names an unknown batch or record, or has any other word under `belongs`;
- it says `yes` to a record outside the batch's window;
- it contradicts an earlier answer, or confirms one record to a second batch;
- its `date` or its `amount` differs from its record's, as on an old sheet whose ids were reused.

Those last two columns are optional, and `30` or `30,00` agrees with 30.00. A cell isn't compared if
it's blank, or if the records file wouldn't accept it, as with `02/03/2026` or `1 250,50`. So an old
sheet can still get through if a spreadsheet has rewritten the cells that differ.

## Loading the links
`--links` prints a CSV file for the new system to load, in place of the report, and with the same
exit codes. It takes `--answers` and the two limits, but can't be used with `--questions`.

    tmp/main --links --answers examples/answers.csv examples/records.csv examples/batches.csv

    batch,record,date,amount,basis
    B1,R02,2026-03-02,450.50,deduced
    B2,R01,2026-03-02,1200.00,deduced
    B2,R04,2026-03-03,3100.25,deduced
    B2,R05,2026-03-04,-200.00,deduced
    B3,R07,2026-03-09,8500.00,confirmed
    B3,R09,2026-03-10,312.75,deduced

Read standard error before you load the file. It has a line for each batch in conflict, and for each
caution that the report would show. Those change neither the links nor the exit code. Here it says:

    totals: batch B4 is in conflict
    totals: batch B5 is in conflict

A batch has a row for each record that must belong to it, even if it isn't resolved. `basis` is
`confirmed` if an answer says so, and otherwise `deduced`. Rows follow the batches file, and then
the records file. Ids, dates and amounts are written as on the sheet.

There are two exceptions. A batch in conflict has no row for a record that's "contested" or "held
back by the conflict". A batch that ends with no explanation, or no count, only has rows for its
confirmed records, even if it received others in an earlier round.

## Large batches
Counts are exact however many digits they have, but some batches are too large to count. A batch is
skipped if it needs more than `--memory`, which is 4G by default. It's also skipped if it's
estimated to take longer than `--time-limit`, which has no default. So set that if you can't wait.

    tmp/main --memory 8G --time-limit 30s examples/records.csv examples/batches.csv

If a batch is skipped, narrow its window, answer for some of its records, or raise the limits. The
program also tries it again whenever it loses a candidate to another batch.

Many small batches are no trouble, and 100,000 records in 10,000 one-day batches take seconds. What
matters is the candidates of each batch. With the default options, these can be counted:
- About 50 candidates can be counted whatever their amounts, and about 200 if the batch has at most
  five items.
- Equal amounts add little to that. Each doubling of a run costs as much as one more candidate, so
  400 equal fees are like 9 other records. Each kind of fee usually counts separately.
- Hundreds of candidates can be counted if the total plus all the reversals is modest, such as
  65,000 dirhams. That takes longer with an item count, and is usually out of reach in the millions.
- A few large amounts among those, such as a payment and its reversal, add little if each is larger
  than all the small ones together. They're *set apart*, and the small ones are counted for each
  remainder that they leave. That works for up to 32 remainders, unless the large amounts have
  thousands of different sums.

Know these limits before a long run:
- Thousands of equal amounts are slow even alone. Half of 10,000 equal salaries takes about a
  minute.
- A large reversal that the other records could offset isn't set apart, so it's as slow as a large
  total.
- A count of a minute or more is only announced, on standard error, if its cost is known in advance.
  It is for a modest total, but not for large transfers among thousands of fees.
- `--memory` bounds each count and not the run. 1,000 batches with no dates, over 100,000 records,
  take 1 GB under `--memory 64M`.

## What's proved, and what's tested
The proofs cover the work between reading the files and printing the result, for every input. Here,
an explanation *remains* if it agrees with the answers and none of its records went to another
batch. A batch *requires* a record if some explanations remain and the record is in them all.

**The counts are proved to be exact.**
- A batch's candidates are the records in its window, once each.
- Its count is the number of explanations that remain at the end, and a record's share is the number
  of those that have it. Its count for round 1 is of all that it ever had.
- Unless it's in conflict, a counted batch is resolved exactly when one remains, and ambiguous when
  several do. An unexplained batch never had one.
- "Must belong", "may belong" and "cannot belong" mean that a record is in all, in only some, or in
  none of them. A record is only "unknown" if its batch has no count or no explanation, and no
  answer settles it.

**Records are proved to go only where they belong.**
- A record only goes to a batch that requires it or that it's confirmed to, and whose window it's
  in. It never goes to a second batch, and is never taken back.
- A confirmed record always goes to its batch. No record goes to a batch that it's ruled out of.
- A resolved batch has received its one explanation and nothing else. So its records make its total,
  to the centime and in the known number of items.
- If two batches both require one record while they're counted, both are in conflict and neither
  receives it. No other batch is in conflict, and every other counted batch receives all that it
  requires.
- If a batch takes a record that another required while it wasn't counted, the taker gets a caution
  that names the other.
- Suppose that the answers are true, and that the records can be divided so as to explain every
  batch at once. Then no batch is in conflict, and each only receives records that it has in every
  such division. This holds even if some batches aren't counted.

**Answers, questions and links are proved to agree with that.**
- An answer is refused for contradicting an earlier one exactly when it does. None that's accepted
  is lost.
- Each question is about a candidate that the answers leave open, and its `if_yes` and `if_no` are
  exact. No two on a sheet are about one record, so its answers can't contradict each other or the
  earlier ones.
- A batch is linked to its confirmed records. If it ends with a count, it's also linked to those
  that it requires, unless a conflict keeps them from it. It's linked to no others.
- A batch has received every record that it's linked to, so no record is linked twice. A resolved
  batch's links make its total, in the known number of items.

**The proofs have limits.** They take the files as true, so a missing record, a wrong amount or a
wrong answer can make a `deduced` link a coincidence. They don't say that any batch gets counted, or
that a conflict with an uncounted batch is seen. They're about runs that finish, so they don't rule
out a crash, or limit time or memory.

**Two things are checked as it runs.** Each confirmed record has to be in its batch's window. After
each count, the records' shares have to agree with the batch's total and item count.

**The rest is only tested,** mostly on random books. Small ones are compared with a slow model that
lists every subset, and large ones with counts that are made another way. The tests cover:
- reading the files and the options, refusing an old sheet, and the exit codes;
- the report's text, with its round numbers and its cautions, and which cautions there are besides
  the proved ones;
- that a batch with no explanation is only called crowded out if it lost a possible record;
- which questions are asked, and that a filled-in sheet reads back, even with awkward ids;
- the text of the links, with their basis, their order and their warnings;
- that the order of the rows doesn't matter, with or without limits or answers;
- which batches fit the limits, and that a count stays within about twice `--memory` and three times
  `--time-limit`.

`stet prove` checks the proofs, and `stet test --scripts` runs the tests.

## The code
| In src/ | What it does |
|-|-|
| main | reads the options, and prints the result |
| books, answers | read the files, and refuse an answer that contradicts another |
| reconcile, cautions | run the rounds, and say what's linked and who is cautioned |
| ledger | decides who receives a record |
| report, questions, links | write the three kinds of output |
| counting | counts one total, either whole or split |
| split | sets a few large amounts apart, and counts the rest for each remainder |
| problem | restates a total as a smaller subset-sum problem |
| tally | maps a problem's counts back to the amounts |
| exact, modular | make the counts exact, with a pass for each of several moduli |
| method, dense, sparse | make one pass, by a table of sums or by meeting in the middle |
| cost, sums | define a budget, and a set's sum and size |
| explanations, rules, ways | define what the claims say, and aren't compiled |
| proofs/ | has the lemmas |
| command/ | tests the whole command, with a file for each subject |

The main claims are at the top of `reconcile.reconcile` and `counting.count`. The scripts in test/
run the built program on large books. [NOTES.md](NOTES.md) has the rules that must always hold, and
the finer choices that the spec left open.
