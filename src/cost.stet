// Counting subsets is hard in general, so some batches are out of reach. Costs are worked out from
// the problem and never measured, so that the same input always gives the same report.

// A step is the work of updating one cell of a table, which takes about a nanosecond.
pub data Cost { bytes: i128, steps: i128 }

// These are for each 64-bit word of an exact number.
pub const bytes_per_word = 16  // A number is copied as it's handed on.
pub const steps_per_word = 25

pub type Shortage = memory | time

pub fn Cost.check(self, budget: Cost) {
  if @bytes > budget.bytes { fail Shortage.memory }
  if @steps > budget.steps { fail Shortage.time }
}

// What's left of a budget. Fails with a Shortage if `spent` is over it.
pub fn Cost.after(self, spent: Cost) -> Cost {
  spent.check(self)
  Cost { bytes: @bytes - spent.bytes, steps: @steps - spent.steps }
}

// The budget for each of several runs. They take turns, so each may use all the memory.
pub fn Cost.shared_by(self, runs: Int) -> Cost { Cost { ..self, steps: @steps / runs } }

pub const unlimited = Cost { bytes: i128.max_value(), steps: i128.max_value() }

pub fn steps_in(time: Duration) -> i128 { i128(time.micros()) * 1000 }

// A forecast is told how many steps a count is about to take. This one ignores that.
pub fn no_forecast(_steps: i128) {}
