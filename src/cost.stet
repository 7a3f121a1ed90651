// Counting subsets is hard in general, so some batches are out of reach. Costs are worked out from
// the problem and never measured, so that the same input always gives the same report.

// A step is the work of updating one cell of a table, which takes about a nanosecond.
pub data Cost { bytes: i128, steps: i128 }

pub type Shortage = memory | time

pub fn Cost.check(self, budget: Cost) {
  if @bytes > budget.bytes { fail Shortage.memory }
  if @steps > budget.steps { fail Shortage.time }
}

// What's left of a budget. Fails with a Shortage if `spent` is over it.
pub fn Cost.after(self, spent: Cost) -> Cost {
  spent.check(self)
  Cost { bytes: @bytes - spent.bytes, steps: @steps - spent.steps }
}

pub const unlimited = Cost { bytes: i128.max_value(), steps: i128.max_value() }

pub fn steps_in(time: Duration) -> i128 { i128(time.micros()) * 1000 }
