// A batch *competes for* a record that it might have used, and may lose to another batch. Those two
// batches are then rivals, and each is cautioned about the other if that one ends up troubled.
part of reconcile

// Between two of its counts, a batch competes for the possible records that it loses. If its
// explanations went before they could be counted, it may have required any of the rest as well.
fn newly_competed_for(before: Outcome, after: Outcome, ledger: Ledger, batch: Size) -> List<Size> {
  possible = before.possible_records()
  if before is :too_large(_, _) and after is :counted(found) and found.count.is_zero() {
    return possible
  }

  possible.filter(record => not ledger.is_open_to(batch, record))
}

// Pairs each batch with those that received a record which it competed for, in any round.
fn rivals_of(findings: [Finding], ledger: Ledger) -> List<Set<Size>> {
  claim every batch, finding in findings {
    is_rival_for(result, ledger, batch, finding.competed_for)
  }

  var rivals = List.filled(findings.size, Set<Size>())
  for batch, finding in findings {
    for record in finding.competed_for {
      if ledger.entries[record].owner is some(taker) and taker != batch {
        rivals[batch].add(taker)
        rivals[taker].add(batch)
      }
    }
  }

  rivals
}

// The batches that cast doubt on this one, in the books' order.
pub fn Reconciliation.cautions(self, batch: Size) -> List<Size> {
  claim every rival in @rivals[batch] {
    if @status(rival).is_troubled { result.has(rival) }
  }

  @rivals[batch].keys().sorted().filter(rival => @status(rival).is_troubled)
}
