// Decides which batch receives which record. Both are named by their positions.

// The record is in every explanation of the batch.
pub data Demand { batch: Size, record: Size }

pub data Entry { required_by: List<Size> = [], owner: Size? = none }

pub type Ledger {
  pub readonly entries: List<Entry>,            // one for each record
  pub readonly in_conflict: Set<Size> = Set(),  // batches
}
  // A record only ever belongs to a batch that requires it, and that no other batch does.
  claim every entry in @entries {
    if entry.owner is some(batch) { entry.required_by == [batch] }
  }
  // Every batch that requires a contested record is in conflict.
  claim every entry in @entries {
    if entry.required_by.size > 1 {
      every batch in entry.required_by { @in_conflict.has(batch) }
    }
  }
  // No other batch is.
  claim every batch in @in_conflict {
    any entry in @entries {
      entry.required_by.has(batch) and entry.required_by.any(other => other != batch)
    }
  }

pub fn Ledger.new(record_count: Size) -> Ledger {
  claim result.entries.size == record_count
  claim every entry in result.entries { entry.required_by.is_empty() }

  Ledger { entries: List.filled(record_count, Entry {}) }
}

pub fn Ledger.is_open_to(self, batch: Size, record: Size) -> Bool {
  claim result == (@entries[record].owner is none or @entries[record].owner == batch)

  (@entries[record].owner else batch) == batch
}

// Settles one round. Every demand is heard before any is granted, so their order doesn't matter.
pub fn Ledger.settle(edit self, demands: [Demand]) {
  require every demand in demands {
    demand.record < @entries.size and @is_open_to(demand.batch, demand.record)
  }

  // If two batches both require one record, both are in conflict and neither receives it.
  claim every a in demands {
    every b in demands {
      if a.record == b.record and a.batch != b.batch {
        @entries[a.record].owner is none and @in_conflict.has(a.batch)
      }
    }
  }

  // Any batch that isn't in conflict receives all that it requires.
  claim every demand in demands {
    @in_conflict.has(demand.batch) or @entries[demand.record].owner == demand.batch
  }

  // A demand is never forgotten or made up, and a record is never taken back.
  claim @entries.size == (old @entries).size
  claim every record, entry in @entries {
    every batch: Size {
      entry.required_by.has(batch)
        == ((old @entries)[record].required_by.has(batch) or demands.has(Demand { batch, record }))
    }
  }

  claim every record, entry in old @entries {
    if entry.owner is not none { @entries[record].owner == entry.owner }
  }

  // A conflict is never withdrawn.
  claim every batch in old @in_conflict { @in_conflict.has(batch) }

  for demand in demands { @hear(demand) }
  for demand in demands { @grant(demand) }
}

fn Ledger.hear(edit self, demand: Demand) {
  proved require demand.record < @entries.size and @is_open_to(demand.batch, demand.record)

  edit entry = @entries[demand.record]
  if entry.required_by.has(demand.batch) { return }
  entry.required_by.push(demand.batch)
  if entry.required_by.size > 1 { @in_conflict.extend(entry.required_by) }
}

fn Ledger.grant(edit self, demand: Demand) {
  proved require demand.record < @entries.size
  proved require @entries[demand.record].required_by.has(demand.batch)

  if not @in_conflict.has(demand.batch) { @entries[demand.record].owner = demand.batch }
}
