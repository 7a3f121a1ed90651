// What an explanation is, in the terms of SPEC.md. The claims about the rounds are stated with
// these, and none of it is compiled. A set of records is a list of their positions, in order.
import ./books { Batch, Record }
import ./ways { sets_of }

part proofs/explanations

pub spec fn subsets(pool: [Size]) -> [List<Size>] {
  record = pool.last() else return [[]]
  others = subsets(pool[..pool.size - 1])
  others + others.map(set => set + [record])
}

pub spec fn centimes(records: [Record], position: Int) -> Int {
  if records.get(position) is some(record) { record.amount.units } else { 0 }
}

pub spec fn total_of(records: [Record], set: [Size]) -> Int {
  set.sum(record => centimes(records, record))
}

pub spec fn explains(records: [Record], set: [Size], batch: Batch) -> Bool {
  total_of(records, set) == batch.total.units
    and (batch.item_count is not some(size) or set.size == size)
}

pub spec fn explanations_among(records: [Record], pool: [Size], batch: Batch) -> [List<Size>] {
  subsets(pool).filter(set => explains(records, set, batch))
}

// The positions of the records that are dated in the batch's window.
pub spec fn window_of(records: [Record], batch: Batch) -> [Size] {
  record = records.last() else return []
  window_of(records[..records.size - 1], batch)
    + if batch.covers(record.date) { [Size(records.size - 1)] } else { [] }
}

pub spec fn uses_of(sets: [List<Size>], record: Size) -> Int { sets.count(set => set.has(record)) }

pub spec fn is_in_all(sets: [List<Size>], record: Size) -> Bool {
  not sets.is_empty() and every set in sets { set.has(record) }
}

pub spec fn is_in_any(sets: [List<Size>], record: Size) -> Bool {
  any set in sets { set.has(record) }
}

pub spec fn is_increasing(set: [Size]) -> Bool {
  every j in 0..set.size {
    every i in 0..j { set[i] < set[j] }
  }
}

pub spec fn is_within(set: [Size], pool: [Size]) -> Bool {
  every record in set { pool.has(record) }
}
