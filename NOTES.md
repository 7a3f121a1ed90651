# Notes

## Open questions
SPEC.md leaves these open. Each says what the program does today.

- **Can a batch be empty?** Yes. With a total of 0.00 and no item count, the empty set is an
  explanation, so a payment and its reversal aren't handed over as a certain match.
- **Is a record a certain match if its batch is still ambiguous?** Yes, if it's in every
  explanation. It goes to that batch, and stops being a candidate elsewhere.
- **Does a batch in a conflict receive its other records?** No. One of the batches is wrong, and
  nobody knows which, so from that round on they receive nothing. They keep what they received in
  earlier rounds. The contested record stays a candidate for every other batch.
- **What if a batch needs one of two records, and each goes to another batch in the same round?**
  It required neither, so that isn't a conflict. The other batches keep their records, and it's
  reported as crowded out.

## Rules that must always hold
1. The count is exact: every set of candidates that reaches the total to the centime, with the known
   number of items, is counted once. Records with equal amounts are different records.
2. A record "must belong" only if it's in every explanation, and "cannot belong" only if it's in none.
3. A batch is resolved only when exactly one explanation remains, and its records add up to its total.
4. No record goes to two batches, or to a batch whose dates it falls outside.
5. If two batches both require one record, the conflict is reported and neither receives it.
6. The order of the rows in the files never changes who receives what.
