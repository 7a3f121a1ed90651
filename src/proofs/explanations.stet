// Ties the listed explanations to the counts, and to the explanations among fewer records.
part of explanations

pub proof fn window_members(records: [Record], batch: Batch) {
  require records.size <= Size.max_items()
  decreases records.size
  claim is_increasing(window_of(records, batch))
  claim every record: Size {
    window_of(records, batch).has(record)
      == (record < records.size and batch.covers(records[record].date))
  }

  if not records.is_empty() { window_members(records[..records.size - 1], batch) }
}

pub proof fn same_members(a: [Size], b: [Size]) {
  require is_increasing(a), is_increasing(b), every record: Size { a.has(record) == b.has(record) }
  claim a == b
}

pub proof fn subset_members(pool: [Size]) {
  require is_increasing(pool)
  decreases pool.size
  claim every set in subsets(pool) {
    is_increasing(set) and every record in set { pool.has(record) }
  }

  if pool.last() is some(last) {
    rest = pool[..pool.size - 1]
    subset_members(rest)
  }
}

spec fn is_within(set: [Size], pool: [Size]) -> Bool {
  every record in set { pool.has(record) }
}

proof fn extended_within(sets: [List<Size>], record: Size, pool: [Size]) {
  decreases sets.size
  claim sets.map(set => set + [record]).filter(set => is_within(set, pool))
    == if pool.has(record) {
      sets.filter(set => is_within(set, pool)).map(set => set + [record])
    } else {
      []
    }

  if sets.last() is some(last) {
    rest = sets[..sets.size - 1]
    extended_within(rest, record, pool)
  }
}

proof fn subsets_within(window: [Size], pool: [Size]) {
  decreases window.size
  claim subsets(window.filter(record => pool.has(record)))
    == subsets(window).filter(set => is_within(set, pool))

  if window.last() is some(last) {
    rest = window[..window.size - 1]
    subsets_within(rest, pool)
    extended_within(subsets(rest), last, pool)
  }
}

// Counting from fewer records just leaves out the explanations that have any of the others.
pub proof fn narrow(records: [Record], window: [Size], pool: [Size], batch: Batch) {
  require is_increasing(window), is_increasing(pool), every record in pool { window.has(record) }
  claim explanations_among(records, pool, batch)
    == explanations_among(records, window, batch).filter(set => set.all(record => pool.has(record)))

  same_members(window.filter(record => pool.has(record)), pool)
  subsets_within(window, pool)
  swap_filters(records, subsets(window), pool, batch)
}

proof fn swap_filters(records: [Record], sets: [List<Size>], pool: [Size], batch: Batch) {
  claim sets.filter(set => is_within(set, pool)).filter(set => explains(records, set, batch))
    == sets
      .filter(set => explains(records, set, batch))
      .filter(set => set.all(record => pool.has(record)))
}

spec fn fits(
  records: [Record],
  set: [Size],
  unit: Int,
  sum: Int,
  size: Int,
  pinned: Size?,
) -> Bool {
  total_of(records, set) == sum
    and unit * set.size == size
    and (pinned is not some(record) or set.has(record))
}

proof fn count_subsets(
  records: [Record],
  pool: [Size],
  amounts: [Int],
  unit: Int,
  sum: Int,
  size: Int,
  pin: Int,
) {
  require is_increasing(pool), are_amounts_of(records, pool, amounts), unit == 0 or unit == 1
  decreases pool.size
  claim subsets(pool).count(set => fits(records, set, unit, sum, size, pool.get(pin)))
    == sets_of(amounts, unit, sum, size, pin)

  if pool.last() is some(record) {
    last = pool.size - 1
    rest = pool[..last]
    others = subsets(rest)
    subset_members(rest)
    count_subsets(records, rest, amounts[..last], unit, sum, size, pin)
    count_subsets(records, rest, amounts[..last], unit, sum - amounts[last], size - unit, pin)
    prove every set in others {
      fits(records, set + [record], unit, sum, size, pool.get(pin))
        == fits(records, set, unit, sum - amounts[last], size - unit, rest.get(pin))
    }

    prove every set in others { not set.has(record) }
    prove others.count(set => fits(records, set, unit, sum, size, pool.get(pin)))
      == if pin == last {
        0
      } else {
        others.count(set => fits(records, set, unit, sum, size, rest.get(pin)))
      }
  }
}

pub spec fn are_amounts_of(records: [Record], pool: [Size], amounts: [Int]) -> Bool {
  amounts.size == pool.size
    and every at, record in pool { amounts[at] == centimes(records, record) }
}

pub proof fn count_explanations(
  records: [Record],
  pool: [Size],
  amounts: [Int],
  batch: Batch,
  pin: Int,
) {
  require is_increasing(pool), are_amounts_of(records, pool, amounts)

  spec sets = explanations_among(records, pool, batch)
  spec unit = if batch.item_count is none { 0 } else { 1 }
  spec size = batch.item_count else 0
  claim sets_of(amounts, unit, batch.total.units, size, pin)
    == if pool.get(pin) is some(record) { uses_of(sets, record) } else { sets.size }

  count_subsets(records, pool, amounts, unit, batch.total.units, size, pin)
  count_fitting(records, subsets(pool), batch, pool.get(pin))
}

proof fn count_fitting(records: [Record], sets: [List<Size>], batch: Batch, pinned: Size?) {
  spec found = sets.filter(set => explains(records, set, batch))
  spec unit = if batch.item_count is none { 0 } else { 1 }
  claim sets.count(
    set => fits(records, set, unit, batch.total.units, batch.item_count else 0, pinned)
  ) == if pinned is some(record) { uses_of(found, record) } else { found.size }
}

pub proof fn uses_in_all_or_any(sets: [List<Size>], record: Size) {
  claim is_in_any(sets, record) == (uses_of(sets, record) > 0)
  claim is_in_all(sets, record) == (0 < uses_of(sets, record) == sets.size)
}
