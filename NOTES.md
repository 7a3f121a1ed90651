# Notes

## Rules that must always hold
An explanation is a set of candidates that reaches the total to the centime, with the known number
of items, and agrees with the answers. That is, it has every record that's confirmed to its batch,
and none that's ruled out of it or confirmed to another.

1. The count is exact: every explanation is counted once, and nothing else is. Records with equal
   amounts are different records.
2. A record "must belong" only if it's in every explanation, and "cannot belong" only if it's in
   none. A confirmed record must belong, even if its batch has no explanation or no count.
3. A batch is resolved only when exactly one explanation remains. Its records, and its links, add up
   to its total, to the centime and in the known number of items.
4. No record goes to two batches, or to a batch whose dates it falls outside.
5. If two counted batches both require one record, the conflict is reported and neither receives it.
6. The order of the rows in the files never changes who receives what.
7. If the records can be divided so that every batch is explained and every answer is true, no batch
   is in conflict, and no record goes to the wrong batch.
8. A batch that takes a record which an uncounted batch requires gets a caution, in the report and
   with `--links`. The record isn't held back, which falls short of SPEC.md. The owner accepts that,
   given the caution and README.md's warning.
9. No record goes to a batch against an answer, and a confirmed record is always placed.
10. A sheet, however its yeses and noes are filled in, is accepted along with the answers that it
    was made from.
11. A record is only linked to a batch that it must belong to, and that has received it. So rules 4
    to 7 and 9 hold for the links too.
12. No answer is accepted whose readable date or amount contradicts its record.

## Other rules
These are the ones that neither SPEC.md nor README.md gives.

**Counts and rounds**
- A batch can be empty. With a total of 0.00 and no item count, the empty set is an explanation, so
  a payment and its reversal aren't handed over as a certain match.
- A reversal is an ordinary record. It isn't tied to the payment that it reverses, and it counts as
  an item.
- All batches in a round are counted from the same records, and only then are any handed out.
- A batch in conflict receives nothing from that round on, but keeps its confirmed records and what
  it received earlier. The contested record stays a candidate for every other batch. A conflict is
  never withdrawn, even if one of its batches later has no explanation left.
- A batch that lost a possible record and has no explanation is crowded out, even if it wasn't
  counted before and so may never have had one. So is one that needs either of two records and loses
  both in one round. It required neither, so that isn't a conflict, and the others keep them.
- Answers apply from round 1, and add no round or caution. A batch that they leave with no
  explanation is unexplained, as when its confirmed records outnumber its items.

**Cautions**
- Two batches have competed if one took a possible record from the other. A batch that's too large,
  and has no explanation when it's next counted, has also competed with each batch that receives a
  record which it still had, in that round or later. Cautions aren't passed further along.

**The two limits**
- `--memory` and `--time-limit` apply to each count, and only to the records that the answers leave
  open. Memory includes the number that's kept for each record. Time goes by an estimate and not the
  clock, so the same input and options always give the same report. Neither covers reading the
  files, sorting a batch's candidates, or the report and what's kept for it.
- If a batch's large amounts are set apart, each remainder gets an equal share of `--time-limit`. So
  the batch is skipped if any one of them needs more than its share.

**Input**
- Each column that's used has to be in the header just once, even if all its cells are blank. An
  answer file's `date` and `amount` may be left out, but not doubled. Headings ignore case, cells
  are trimmed, and blank rows are skipped wherever they are. Any other row needs as many cells as
  the header. The first bad row stops the run, with no report.
- Answer files are read in the command line's order, which decides the later of two rows that
  disagree. A row with a blank `belongs` isn't checked for its ids.
- `--links` with `--questions` is refused before any file is read.

**Output**
- A batch with no explanation, or no count, lists its remaining candidates as "unknown", unless an
  answer settles them. Any that it received still count as placed, so there can be fewer links than
  records placed.
- A record that's ruled out, and that another batch has, is shown with that batch.
- From a million explanations on, a record's share is shown as a percentage, but never 0% or 100%.
- The sheet and the links have each id exactly as it was read, so that it can be read back. Control
  characters aren't replaced as they are in the report.
- The warnings of `--links` are written once the links are, so there are none if that fails.
