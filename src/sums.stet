// The shapes in which every way of counting speaks of a set's sum and size.

// What a set adds up to, and how many items it has. `size` stays 0 if the number of items that an
// explanation needs is unknown.
pub data Measure { sum: i128, size: Int }
pub Measure is Ordered

pub fn Measure.plus(self, other: Measure) -> Measure {
  Measure { sum: @sum + other.sum, size: @size + other.size }
}

// The sums from `low` to `high`. It's empty if `low` is the greater.
pub data Span { low: i128, high: i128 }

pub fn Span.size(self) -> i128 { max(@high - @low + 1, 0) }

pub spec fn Span.has(self, sum: Int) -> Bool { @low <= sum <= @high }

// A Measure for proofs, without limits on its numbers.
pub spec data Point { sum: Int, size: Int }

pub spec fn Measure.point(self) -> Point { Point { sum: @sum, size: @size } }

pub spec fn origin() -> Point { Point { sum: 0, size: 0 } }

pub spec fn Point.plus(self, other: Point) -> Point {
  Point { sum: @sum + other.sum, size: @size + other.size }
}

pub spec fn Point.minus(self, other: Point) -> Point {
  Point { sum: @sum - other.sum, size: @size - other.size }
}

pub spec fn Point.is_below(self, other: Point) -> Bool {
  @sum < other.sum or @sum == other.sum and @size < other.size
}
