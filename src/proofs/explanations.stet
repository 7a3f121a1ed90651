// Ties the listed explanations to the counts.
part of explanations

pub proof fn window_members(records: [Record], batch: Batch) {
  require records.size <= Size.max_items()
  decreases records.size
  claim is_increasing(window_of(records, batch))
  claim every record: Size {
    window_of(records, batch).has(record)
      == (record < records.size and batch.covers(records[record].date))
  }

  if not records.is_empty() { window_members(records[..records.size - 1], batch) }
}

pub proof fn same_members(a: [Size], b: [Size]) {
  require is_increasing(a), is_increasing(b), every record: Size { a.has(record) == b.has(record) }
  claim a == b
}

pub proof fn subset_members(pool: [Size]) {
  require is_increasing(pool)
  decreases pool.size
  claim every set in subsets(pool) {
    is_increasing(set) and every record in set { pool.has(record) }
  }

  if pool.last() is some(last) {
    rest = pool[..pool.size - 1]
    subset_members(rest)
  }
}

// The set has all of the confirmed records, and its others are from the pool.
pub spec fn completes(set: [Size], confirmed: [Size], pool: [Size]) -> Bool {
  is_within(confirmed, set) and every record in set { confirmed.has(record) or pool.has(record) }
}

spec fn are_parts_of(window: [Size], confirmed: [Size], pool: [Size]) -> Bool {
  is_increasing(window)
    and is_increasing(confirmed)
    and is_increasing(pool)
    and is_within(confirmed, window)
    and is_within(pool, window)
    and every record in pool { not confirmed.has(record) }
}

spec fn fits(
  records: [Record],
  set: [Size],
  unit: Int,
  sum: Int,
  size: Int,
  pinned: Size?,
) -> Bool {
  total_of(records, set) == sum
    and unit * set.size == size
    and (pinned is not some(record) or set.has(record))
}

proof fn count_subsets(
  records: [Record],
  pool: [Size],
  amounts: [Int],
  unit: Int,
  sum: Int,
  size: Int,
  pin: Int,
) {
  require is_increasing(pool), are_amounts_of(records, pool, amounts), unit == 0 or unit == 1
  decreases pool.size
  claim subsets(pool).count(set => fits(records, set, unit, sum, size, pool.get(pin)))
    == sets_of(amounts, unit, sum, size, pin)

  if pool.last() is some(record) {
    last = pool.size - 1
    rest = pool[..last]
    others = subsets(rest)
    subset_members(rest)
    count_subsets(records, rest, amounts[..last], unit, sum, size, pin)
    count_subsets(records, rest, amounts[..last], unit, sum - amounts[last], size - unit, pin)
    prove every set in others {
      fits(records, set + [record], unit, sum, size, pool.get(pin))
        == fits(records, set, unit, sum - amounts[last], size - unit, rest.get(pin))
    }

    prove every set in others { not set.has(record) }
    prove others.count(set => fits(records, set, unit, sum, size, pool.get(pin)))
      == if pin == last {
        0
      } else {
        others.count(set => fits(records, set, unit, sum, size, rest.get(pin)))
      }
  }
}

spec fn up_to(set: [Size], last: Size) -> [Size] {
  if set.last() == last { set[..set.size - 1] } else { set }
}

proof fn drop_last(window: [Size], part: [Size]) {
  require is_increasing(window), is_increasing(part), is_within(part, window), not window.is_empty()

  spec last = window[window.size - 1]
  claim part.has(last) == (part.last() == last)
  claim is_increasing(up_to(part, last)) and is_within(up_to(part, last), window[..window.size - 1])
  claim every record: Size {
    up_to(part, last).has(record) == (part.has(record) and record != last)
  }
}

// Confirmed records are in every set, so they can be taken off the sum and the size.
proof fn take_off_confirmed(
  records: [Record],
  window: [Size],
  confirmed: [Size],
  pool: [Size],
  unit: Int,
  sum: Int,
  size: Int,
  pinned: Size?,
) {
  require are_parts_of(window, confirmed, pool), unit == 0 or unit == 1
  require pinned is not some(record) or not confirmed.has(record)
  decreases window.size
  claim subsets(window)
      .count(set => completes(set, confirmed, pool) and fits(records, set, unit, sum, size, pinned))
    == subsets(pool).count(
      set => fits(
        records,
        set,
        unit,
        sum - total_of(records, confirmed),
        size - unit * confirmed.size,
        pinned,
      )
    )

  if window.last() is some(last) {
    rest = window[..window.size - 1]
    others = subsets(rest)
    fewer = up_to(confirmed, last)
    smaller = up_to(pool, last)
    amount = centimes(records, last)
    unpinned = if pinned == last { none } else { pinned }
    drop_last(window, confirmed)
    drop_last(window, pool)
    subset_members(rest)
    prove every set in others { not set.has(last) }
    take_off_confirmed(records, rest, fewer, smaller, unit, sum, size, pinned)
    take_off_confirmed(records, rest, fewer, smaller, unit, sum - amount, size - unit, unpinned)
    prove every set in others {
      completes(set, confirmed, pool)
        == (not confirmed.has(last) and completes(set, fewer, smaller))
    }

    prove every set in others {
      completes(set + [last], confirmed, pool)
        == ((confirmed.has(last) or pool.has(last)) and completes(set, fewer, smaller))
    }

    prove every set in others {
      fits(records, set + [last], unit, sum, size, pinned)
        == fits(records, set, unit, sum - amount, size - unit, unpinned)
    }

    prove others.count(
      set => completes(set, confirmed, pool) and fits(records, set, unit, sum, size, pinned)
    )
      == if confirmed.has(last) {
        0
      } else {
        others.count(
          set => completes(set, fewer, smaller) and fits(records, set, unit, sum, size, pinned)
        )
      }

    prove others
        .map(set => set + [last])
        .count(
          set => completes(set, confirmed, pool) and fits(records, set, unit, sum, size, pinned)
        )
      == if confirmed.has(last) or pool.has(last) {
        others.count(
          set => completes(set, fewer, smaller)
            and fits(records, set, unit, sum - amount, size - unit, unpinned)
        )
      } else {
        0
      }

    prove subsets(window) == others + others.map(set => set + [last])
    if confirmed.has(last) {
      prove smaller == pool and confirmed == fewer + [last] and unpinned == pinned
      prove total_of(records, confirmed) == total_of(records, fewer) + amount
      prove size - unit * confirmed.size == size - unit - unit * fewer.size
    } else if not pool.has(last) {
      prove smaller == pool and fewer == confirmed
    } else {
      left = sum - total_of(records, confirmed)
      room = size - unit * confirmed.size
      prove every set in subsets(smaller) {
        fits(records, set + [last], unit, left, room, pinned)
          == fits(records, set, unit, left - amount, room - unit, unpinned)
      }

      prove subsets(pool).count(set => fits(records, set, unit, left, room, pinned))
        == subsets(smaller).count(set => fits(records, set, unit, left, room, pinned))
          + subsets(smaller)
            .count(set => fits(records, set, unit, left - amount, room - unit, unpinned))
    }
  }
}

pub spec fn are_amounts_of(records: [Record], pool: [Size], amounts: [Int]) -> Bool {
  amounts.size == pool.size
    and every at, record in pool { amounts[at] == centimes(records, record) }
}

pub proof fn count_completions(
  records: [Record],
  window: [Size],
  confirmed: [Size],
  pool: [Size],
  amounts: [Int],
  batch: Batch,
  pin: Int,
) {
  require are_parts_of(window, confirmed, pool), are_amounts_of(records, pool, amounts)

  spec sets =
    explanations_among(records, window, batch).filter(set => completes(set, confirmed, pool))
  spec unit = if batch.item_count is none { 0 } else { 1 }
  spec sum = batch.total.units - total_of(records, confirmed)
  spec size = (batch.item_count else 0) - unit * confirmed.size
  claim sets_of(amounts, unit, sum, size, pin)
    == if pool.get(pin) is some(record) { uses_of(sets, record) } else { sets.size }

  count_subsets(records, pool, amounts, unit, sum, size, pin)
  take_off_confirmed(
    records,
    window,
    confirmed,
    pool,
    unit,
    batch.total.units,
    batch.item_count else 0,
    pool.get(pin),
  )
  count_fitting(records, subsets(window), confirmed, pool, batch, pool.get(pin))
}

proof fn count_fitting(
  records: [Record],
  sets: [List<Size>],
  confirmed: [Size],
  pool: [Size],
  batch: Batch,
  pinned: Size?,
) {
  spec found =
    sets.filter(set => explains(records, set, batch)).filter(set => completes(set, confirmed, pool))
  spec unit = if batch.item_count is none { 0 } else { 1 }
  claim sets.count(
    set => completes(set, confirmed, pool)
      and fits(records, set, unit, batch.total.units, batch.item_count else 0, pinned)
  ) == if pinned is some(record) { uses_of(found, record) } else { found.size }
}

pub proof fn uses_in_all_or_any(sets: [List<Size>], record: Size) {
  claim is_in_any(sets, record) == (uses_of(sets, record) > 0)
  claim is_in_all(sets, record) == (0 < uses_of(sets, record) == sets.size)
}
