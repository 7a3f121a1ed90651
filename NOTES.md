# Notes

## Open questions
Each says what the program does today. The first falls short of SPEC.md, which leaves the rest open.

- **Should a record be held back while a batch that's too large to count might require it?** It
  isn't. No method can count every batch, so one that's over the budget is reported as not counted,
  and the rest go on, since their matches may shrink it. Nobody knows what it requires meanwhile, so
  a conflict with it isn't reported. Say that A is one large transfer, and B needs that transfer and
  some of 60 others. A is resolved and receives it, with a caution, B is crowded out, and the exit
  code is 0. With 6 others, both would be in conflict. The alternative is to hand out no candidate
  of an uncounted batch. Then neither would receive the transfer, but one large batch with no dates
  would stop every match, even in books with nothing wrong in them.
- **Should a batch that's too large be tried again in every round?** It is, if it has lost a
  candidate, so that it has its say as early as it can. Each try can fill `--memory`, which takes
  about 5 seconds at 4G. Waiting until the other batches have settled would be quicker, but would
  leave more conflicts unseen.
- **Can a batch be empty?** Yes. With a total of 0.00 and no item count, the empty set is an
  explanation, so a payment and its reversal aren't handed over as a certain match.
- **Is a record a certain match if its batch is still ambiguous?** Yes, if it's in every
  explanation. It goes to that batch, and stops being a candidate elsewhere.
- **Does a batch in a conflict receive its other records?** No. One of the batches is wrong, and
  nobody knows which, so from that round on they receive nothing. They keep what they received in
  earlier rounds. The contested record stays a candidate for every other batch.
- **What if a batch needs one of two records, and each goes to another batch in the same round?**
  It required neither, so that isn't a conflict. The other batches keep their records, and it's
  reported as crowded out.

## Rules that must always hold
1. The count is exact: every set of candidates that reaches the total to the centime, with the known
   number of items, is counted once. Records with equal amounts are different records.
2. A record "must belong" only if it's in every explanation, and "cannot belong" only if it's in none.
3. A batch is resolved only when exactly one explanation remains, and its records add up to its total.
4. No record goes to two batches, or to a batch whose dates it falls outside.
5. If two counted batches both require one record, the conflict is reported and neither receives it.
6. The order of the rows in the files never changes who receives what.
7. If the records can be divided so that every batch is explained, no batch is in conflict, and no
   record goes to the wrong batch.
8. A batch that takes a record which an uncounted batch requires gets a caution.

## Other rules
- All batches in a round are counted from the same records, and only then are any handed out.
- A reversal is an ordinary record. It isn't tied to the payment that it reverses, and it counts as
  an item.
- A conflict is never withdrawn, even if one of its batches later has no explanation left.
- A batch that lost a possible record and has no explanation is crowded out, even if it wasn't
  counted before and so may never have had one.
- A batch with no explanation, or no count, lists its remaining candidates as "unknown".
- A batch gets a caution if it took a possible record from, or lost one to, a batch that ends up in
  conflict, crowded out or not counted. Cautions aren't passed further along.
- From a million explanations on, a record's share is shown as a percentage, but never 0% or 100%.
- Each column that's used has to be in the header just once, even if all its cells are blank.
  Headings ignore case, cells are trimmed, and blank rows are skipped wherever they are. Any other
  row needs as many cells as the header. The first bad row stops the run, with no report.
- `--memory` applies to each count, including the number that it keeps for each record. Neither
  limit covers reading the files, sorting a batch's candidates, or the report and what's kept for it.
- `--time-limit` applies to each count, and goes by an estimate and not the clock, so the same input
  and options always give the same report. A count that's known in advance to take a minute or more
  is announced on standard error.
