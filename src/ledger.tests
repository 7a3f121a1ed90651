fn Ledger.owners(self) -> List<Size?> { @entries.map(entry => entry.owner) }

fn demands(pairs: [(Size, Size)]) -> List<Demand> {
  pairs.map(((batch, record)) => Demand { batch, record })
}

test "a record goes to the one batch that requires it" {
  var ledger = Ledger.new(3)
  ledger.settle(demands([(0, 2), (1, 0)]))
  ledger.settle(demands([(0, 2)]))
  expect ledger.owners() == [1, none, 0] and ledger.in_conflict.is_empty()
}

test "batches in a conflict receive nothing more, but keep what they had" {
  var ledger = Ledger.new(4)
  ledger.settle(demands([(0, 0)]))
  ledger.settle(demands([(0, 0), (0, 1), (0, 2), (1, 2), (2, 3)]))
  expect ledger.owners() == [0, none, none, 2]
  expect ledger.in_conflict == Set.of([Size(0), 1])
}

test "a record that was held back from one batch doesn't go to another later" {
  var ledger = Ledger.new(2)
  ledger.settle(demands([(0, 0), (0, 1), (1, 1)]))
  ledger.settle(demands([(2, 0)]))
  expect ledger.owners() == [none, none]
  expect ledger.entries[0].required_by == [0, 2] and ledger.in_conflict.has(2)
}
