// Counts sets by meeting in the middle. The items are split into two halves, each half lists the
// sums that it can make, and the two lists are matched up. The cost depends on how many different
// sums there are and not on their size, so it suits a few large amounts, or many equal ones.
import ./cost { Cost }
import ./modular { Modulus, Residue }
import ./problem { Problem, Residues }

const entry_bytes = 48
const steps_per_entry = 50  // to merge it, and later to undo that

// `size` stays 0 if the sets' size is unknown.
data Key { sum: i128, size: Int }
Key is Ordered

fn Key.plus(self, other: Key) -> Key { Key { sum: @sum + other.sum, size: @size + other.size } }

data Entry {
  key: Key,
  first_reached: Size,       // how many of the half's items it took to reach this key
  ways: Residue,             // the sets of the half's items that have this key
  completions: Residue = 0,  // the ways to go on from here to the target
}

// `entries` is in the order of its keys, and `added` has positions among the problem's items.
type Half { entries: List<Entry>, added: List<Size> = [] }

// The sums from which a set of some size can still be topped up to the target.
data Reach { low: i128, high: i128 }

// Fails with a cost.Shortage just before it would go over the budget. The cost is the same for
// every modulus.
pub fn count(problem: Problem, modulus: Modulus, budget: Cost) -> Residues {
  reaches = reaches_by_size(problem)
  var left = Half.new(), right = Half.new(), steps: i128 = 0
  for at, item in reverse problem.items {
    // Equal weights make few different sums, as long as they stay in the same half.
    is_repeat = problem.items.get(at + 1)?.weight == item.weight
    if not is_repeat and right.entries.size < left.entries.size { swap(edit left, edit right) }

    step = step_of(problem, at)
    room = left.entries.size + left.entries.count(e => e.key.plus(step).can_reach_target(reaches))
    steps += room * steps_per_entry
    bytes = (left.entries.size + right.entries.size + room) * entry_bytes
    Cost { bytes, steps }.check(budget)
    left.add(at, step, reaches, room, modulus)
  }

  goal = Key { sum: problem.target, size: problem.picks else 0 }
  sets = match_up(edit left.entries, edit right.entries, goal, modulus)

  var sets_with = List.filled(problem.items.size, Residue(0))
  left.unwind(problem, edit sets_with, modulus)
  right.unwind(problem, edit sets_with, modulus)
  Residues { sets, sets_with }
}

// What picking an item adds to a set's key.
fn step_of(problem: Problem, at: Size) -> Key {
  Key { sum: problem.items[at].weight, size: if problem.picks is none { 0 } else { 1 } }
}

fn reaches_by_size(problem: Problem) -> List<Reach> {
  picks = problem.picks else return [Reach { low: 0, high: problem.target }]
  lightest = problem.lightest_sums()
  heaviest = problem.heaviest_sums()
  List.filled_by(picks + 1, size => Reach {
    low: problem.target - heaviest[picks - size],
    high: problem.target - lightest[picks - size],
  })
}

fn Key.can_reach_target(self, reaches: [Reach]) -> Bool {
  reaches.get(@size) is some(reach) and reach.low <= @sum <= reach.high
}

fn Half.new() -> Half {
  Half { entries: [Entry { key: Key { sum: 0, size: 0 }, first_reached: 0, ways: 1 }] }
}

// Merges the sets that leave the item out with the sets that pick it, into at most `room` entries.
fn Half.add(edit self, at: Size, step: Key, reaches: [Reach], room: Size, modulus: Modulus) {
  @added.push(at)
  var merged = List<Entry>(), next = 0
  merged.reserve(room)
  for source in @entries {
    key = source.key.plus(step)
    if not key.can_reach_target(reaches) { continue }
    while next < @entries.size and @entries[next].key < key {
      merged.push(@entries[next])
      next += 1
    }

    if @entries.get(next) is some(same) and same.key == key {
      merged.push(Entry { ..same, ways: modular.add(same.ways, source.ways, modulus) })
      next += 1
    } else {
      merged.push(Entry { key, first_reached: @added.size, ways: source.ways })
    }
  }

  merged.extend(@entries[next..])
  @entries = merged
}

// Counts the pairs of sets whose keys add up to the goal, and sets each entry's completions.
fn match_up(edit left: [Entry], edit right: [Entry], goal: Key, modulus: Modulus) -> Residue {
  var sets: Residue = 0, end = right.size
  for edit entry in left {
    while end > 0 and entry.key.plus(right[end - 1].key) > goal { end -= 1 }
    if end == 0 { break }
    edit partner = right[end - 1]
    if entry.key.plus(partner.key) == goal {
      entry.completions = partner.ways
      partner.completions = entry.ways
      sets = modular.add(sets, modular.multiply(entry.ways, partner.ways, modulus), modulus)
    }
  }

  sets
}

// Takes the items back out, last first, and records how many whole sets have each.
fn Half.unwind(edit self, problem: Problem, edit sets_with: [Residue], modulus: Modulus) {
  while @added.pop() is some(at) {
    sets_with[at] = @undo_add(step_of(problem, at), modulus)
    earlier_items = @added.size
    @entries.retain(entry => entry.first_reached <= earlier_items)
  }
}

// Moves an item from the `ways` to the `completions`. A whole set that has the item is a way to
// some key, then the item's step, and then a completion, so those are counted on the way.
//
// The order matters: when an entry's turn comes, its ways are already undone, and the completions
// of the entries above it are still as they were.
fn Half.undo_add(edit self, step: Key, modulus: Modulus) -> Residue {
  var sets: Residue = 0, above = 0
  for at in 0..@entries.size {
    source = @entries[at]
    if source.first_reached > @added.size { continue }
    key = source.key.plus(step)
    while above < @entries.size and @entries[above].key < key { above += 1 }
    if above == @entries.size { break }
    if @entries[above].key != key { continue }

    @entries[above].ways = modular.subtract(@entries[above].ways, source.ways, modulus)
    completions = @entries[above].completions
    if completions != 0 {
      sets = modular.add(sets, modular.multiply(source.ways, completions, modulus), modulus)
      @entries[at].completions = modular.add(source.completions, completions, modulus)
    }
  }

  sets
}
