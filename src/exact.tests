// These amounts take two moduli, and a table is the quicker method for them.
test "table_steps is what a count forecasts, and the least time that its table fits in" {
  amounts = List.filled_by(100, at => 1000 + at * at)
  given = Problem.of(amounts, 90_000, each(none, 25)) else panic("it's possible")
  expect moduli_for(given).size == 2

  var steps: i128 = 0
  _ = count(given, cost.unlimited, forecast => steps = forecast)
  expect table_steps(given, Cost { ..cost.unlimited, steps }) == steps
  expect table_steps(given, Cost { ..cost.unlimited, steps: steps - 1 }) fails :time
}
