Batch B1: resolved
  Total 450.50 in 1 item, from 2026-03-02 to 2026-03-02
  2 candidates, 1 explanation
    must belong    R02  2026-03-02    450.50  received
    cannot belong  R01  2026-03-02  1,200.00  went to B2

Batch B2: resolved
  Total 4,100.25, from 2026-03-02 to 2026-03-04
  6 candidates, 1 explanation in round 2 (2 in round 1)
    must belong    R01  2026-03-02  1,200.00  received
    must belong    R04  2026-03-03  3,100.25  received
    must belong    R05  2026-03-04   -200.00  received
    cannot belong  R02  2026-03-02    450.50  went to B1
    cannot belong  R03  2026-03-03    749.50
    cannot belong  R06  2026-03-04    980.00

Batch B3: ambiguous
  Total 8,812.75 in 2 items, from 2026-03-09 to 2026-03-10
  3 candidates, 2 explanations
    must belong  R09  2026-03-10    312.75  received
    may belong   R07  2026-03-09  8,500.00  in 1 of 2
    may belong   R08  2026-03-09  8,500.00  in 1 of 2

Batch B4: in conflict
  Total 15,000.00, from 2026-03-16 to 2026-03-16
  1 candidate, 1 explanation
    must belong  R10  2026-03-16  15,000.00  contested

Batch B5: in conflict
  Total 15,064.10, from 2026-03-16 to 2026-03-17
  2 candidates, 1 explanation
    must belong  R10  2026-03-16  15,000.00  contested
    must belong  R11  2026-03-17      64.10  held back by the conflict

Conflicts
  R10 is required by B4 and B5, so no batch receives it

5 batches after 2 rounds
  2 resolved
  1 ambiguous
  2 in conflict
5 of 11 records placed
