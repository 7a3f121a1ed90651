// Counts sets by meeting in the middle. The items are split into two halves, each half lists the
// sums that it can make, and the two lists are matched up. The cost depends on how many different
// sums there are and not on their size, so it suits a few large amounts, or many equal ones.
import ./cost { Cost }
import ./modular {
  Modulus, Residue, is_residue, residue_of_difference, residue_of_product, residue_of_sum,
  small_residue,
}
import ./problem { Item, Problem, Residues }
import ./sums { Measure, Point, Span, origin }
import ./ways {
  at_least_lightest, at_most_heaviest, more_items, no_pin, push, reorder, size_in_range,
  sum_in_range, ways, weight_of,
}

part proofs/sparse

const entry_bytes = 48
const steps_per_entry = 50  // to merge it, and later to undo that

data Entry {
  key: Measure,
  first_reached: Size,       // how many of the half's items it took to reach this key
  ways: Residue,             // the sets of the half's items that have this key
  completions: Residue = 0,  // the ways to go on from here to the target
}

// `entries` is in the order of its keys, and `added` has positions among the problem's items.
type Half {
  entries: List<Entry>,
  added: List<Size> = [],
  items: ProofOnly<List<Item>> = proof_only([]),   // those that were added
  others: ProofOnly<List<Item>> = proof_only([]),  // all the rest, once the halves are matched up
}

// Fails with a cost.Shortage just before it would go over the budget. The cost is the same for
// every modulus.
pub fn count(problem: Problem, modulus: Modulus, budget: Cost) -> Residues {
  proved require problem.is_ready()
  claim if succeeds { result.are_of(problem, modulus) }

  reaches = reaches_by_size(problem)
  var left = Half.new(), right = Half.new(), steps: i128 = 0
  copies = copies_of(problem.items)
  order = order_of(problem.items, copies)
  for done, at in order {
    // Each half lists the keys of its own items, and between them they have all the items so far.
    invariant left.is_growing(problem, modulus) and right.is_growing(problem, modulus)
    invariant is_split(left.items, right.items, items_at(problem.items, order[..done]))
    invariant every i in order[..done] { left.added.has(i) or right.added.has(i) }

    // Equal weights make few different sums, as long as they stay in the same half.
    step = step_of(problem, at)
    is_repeat = problem.items.get(at + 1)?.weight == step.sum
    if not is_repeat and right.suits_better_than(left, step, copies[at]) {
      swap(edit left, edit right)
    }

    room = left.entries.size + left.entries.count(e => can_reach_target(e.key.plus(step), reaches))
    steps += room * steps_per_entry
    bytes = (left.entries.size + right.entries.size + room) * entry_bytes
    Cost { bytes, steps }.check(budget)
    left.add(problem, at, reaches, room, modulus)
  }

  goal = Measure { sum: problem.target, size: problem.picks else 0 }
  spec unmatched_left = left.entries
  spec unmatched_right = right.entries
  match_up(edit left.entries, edit right.entries, goal)
  left.others = proof_only(right.items)
  right.others = proof_only(left.items)
  proof matched(
    problem, left.items, right.items, unmatched_left, unmatched_right, left.entries, modulus,
  )
  proof matched(
    problem, right.items, left.items, unmatched_right, unmatched_left, right.entries, modulus,
  )
  sets = left.whole_sets(problem, modulus)

  var sets_with = List.filled(problem.items.size, Residue(0))
  left.unwind(problem, edit sets_with, modulus)
  right.unwind(problem, edit sets_with, modulus)
  Residues { sets, sets_with }
}

// For each item, how many have its weight.
fn copies_of(items: [Item]) -> List<Int> {
  items.chunks_by(item => item.weight).flat_map(run => List.filled(run.size, Int(run.size)))
}

// Adding an item goes over its whole half. So the longest runs of equal weights go in first, while
// the halves are small, and the other items then even them out. Among those, the heaviest go first,
// since fewer of their sums are in reach.
fn order_of(items: [Item], copies: [Int]) -> List<Size> {
  claim is_permutation(items_at(items, result), items)
  claim every at: Size { result.has(at) == (at < items.size) }

  var order = List.filled_by(items.size, at => Size(at))
  spec positions = order
  order.sort_by(at => (-copies[at], -at))
  prove items_at(items, positions) == items
  order
}

// A run goes to the smaller half, unless it makes few new keys in the other.
fn Half.suits_better_than(self, other: Half, step: Measure, copies: Int) -> Bool {
  overlaps = @overlaps(step, copies)
  if overlaps != other.overlaps(step, copies) { return overlaps }
  @entries.size < other.entries.size
}

// Whether half of a run, or less, makes a key that's listed already. Two fees of 5.50 do that if
// there's one of 11.00, and then many sets of the two kinds share a key.
fn Half.overlaps(self, step: Measure, copies: Int) -> Bool {
  var key = step
  for _ in 0..copies / 2 {
    if @entries.get(@entries.partition_point(entry => entry.key < key))?.key == key { return true }
    key = key.plus(step)
  }

  false
}

// What picking an item adds to a set's key.
fn step_of(problem: Problem, at: Size) -> Measure {
  Measure { sum: problem.items[at].weight, size: if problem.picks is none { 0 } else { 1 } }
}

// For each size, the sums from which a set can still be topped up to the target.
fn reaches_by_size(problem: Problem) -> List<Span> {
  proved require problem.is_ready()
  claim are_reaches_of(problem, result)

  picks = problem.picks else return [Span { low: 0, high: problem.target }]
  lightest = problem.lightest_sums()
  heaviest = problem.heaviest_sums()
  List.filled_by(picks + 1, size => Span {
    low: problem.target - heaviest[picks - size],
    high: problem.target - lightest[picks - size],
  })
}

fn can_reach_target(key: Measure, reaches: [Span]) -> Bool {
  reaches.get(key.size) is some(reach) and reach.low <= key.sum <= reach.high
}

fn Half.new() -> Half {
  Half { entries: [Entry { key: Measure { sum: 0, size: 0 }, first_reached: 0, ways: 1 }] }
}

// Merges the sets that leave the item out with the sets that pick it, into at most `room` entries.
fn Half.add(edit self, problem: Problem, at: Size, reaches: [Span], room: Size, modulus: Modulus) {
  proved require are_reaches_of(problem, reaches)
    and @is_growing(problem, modulus)
    and at < problem.items.size
  claim @is_growing(problem, modulus)
  claim @added == old @added + [at] and @items == old @items + [problem.items[at]]

  spec merge = Change {
    problem,
    items: @items,
    item: problem.items[at],
    entries: @entries,
    modulus,
  }

  step = step_of(problem, at)
  @added.push(at)
  @items = proof_only(@items + [problem.items[at]])
  var merged = List<Entry>(), next = 0
  merged.reserve(room)
  for done, source in @entries {
    invariant merge.has_merged(done, next, merged)

    key = source.key.plus(step)
    if not can_reach_target(key, reaches) {
      proof merge.skip_source(done, next, merged)
      continue
    }

    while next < @entries.size and @entries[next].key < key {
      proof merge.carry_over(done, next, merged)
      merged.push(@entries[next])
      next += 1
    }

    if @entries.get(next) is some(same) and same.key == key {
      entry = Entry { ..same, ways: modular.add(same.ways, source.ways, modulus) }
      proof merge.combine(done, next, merged, entry)
      merged.push(entry)
      next += 1
    } else {
      entry = Entry { key, first_reached: @added.size, ways: source.ways }
      proof merge.insert(done, next, merged, entry)
      merged.push(entry)
    }
  }

  proof merge.finish_merging(next, merged)
  merged.extend(@entries[next..])
  @entries = merged
}

// Pairs the entries whose keys add up to the goal. Each one's ways are the other's completions.
fn match_up(edit left: [Entry], edit right: [Entry], goal: Measure) {
  proved require is_increasing(left) and is_increasing(right)
  claim are_matched(old left, left, old right, goal.point())
  claim are_matched(old right, right, old left, goal.point())

  var end = right.size
  for at in 0..left.size {
    invariant at == left.size or every j in end..right.size {
      goal.point().is_below((old left)[at].point().plus((old right)[j].point()))
    }

    key = left[at].key
    while end > 0 and key.plus(right[end - 1].key) > goal { end -= 1 }

    if end > 0 and key.plus(right[end - 1].key) == goal {
      left[at].completions = right[end - 1].ways
      right[end - 1].completions = left[at].ways
    }
  }
}

// A whole set is a way to one of this half's keys, and then a completion.
fn Half.whole_sets(self, problem: Problem, modulus: Modulus) -> Residue {
  proved require is_met(problem, @items, @others, @entries, modulus)
  claim is_residue(result, problem.sets(no_pin), modulus)

  var sets: Residue = 0
  for at, entry in @entries {
    proof join_entry(problem, @items, @others, @entries, at, sets, modulus)
    if entry.completions != 0 {
      sets = modular.add(sets, modular.multiply(entry.ways, entry.completions, modulus), modulus)
    }
  }

  proof join_all(problem, @items, @others, @entries, modulus)
  sets
}

// Takes the items back out, last first, and records how many whole sets have each.
fn Half.unwind(edit self, problem: Problem, edit sets_with: [Residue], modulus: Modulus) {
  proved require @has_its_items(problem) and is_met(problem, @items, @others, @entries, modulus)
  proved require sets_with.size == problem.items.size
  claim every at, sets in sets_with {
    is_residue(sets, problem.sets_with(at), modulus)
      or sets == (old sets_with)[at] and not (old @added).has(at)
  }

  while @added.last() is some(at) {
    invariant every i, sets in sets_with {
      is_residue(sets, problem.sets_with(i), modulus)
        or sets == (old sets_with)[i] and (@added.has(i) or not (old @added).has(i))
    }

    sets_with[at] = @undo_add(problem, modulus)
  }
}

// Moves the last item from the `ways` to the `completions`. A whole set that has the item is a way
// to some key, then the item's step, and then a completion, so those are counted on the way.
//
// The order matters: when an entry's turn comes, its ways are already undone, and the completions
// of the entries above it are still as they were.
fn Half.undo_add(edit self, problem: Problem, modulus: Modulus) -> Residue {
  proved require not @added.is_empty()
    and @has_its_items(problem)
    and is_met(problem, @items, @others, @entries, modulus)
  claim @has_its_items(problem) and is_met(problem, @items, @others, @entries, modulus)
  claim @added == (old @added)[..(old @added).size - 1]
  claim is_residue(result, problem.sets_with((old @added)[@added.size]), modulus)

  position = @added.pop() else panic("there's an item to take out")
  step = step_of(problem, position)
  earlier_items = @added.size
  @items = proof_only(@items[..earlier_items])
  spec undo = Change {
    problem,
    items: @items,
    item: problem.items[position],
    entries: @entries,
    modulus,
  }

  proof undo.start_undoing(@others)
  var sets: Residue = 0, above = 0
  for at in 0..@entries.size {
    invariant undo.has_undone(@others, at, @entries, sets) and 0 <= above <= @entries.size
    invariant at == @entries.size or every i in 0..above {
      undo.entries[i].point().is_below(undo.entries[at].point().plus(step.point()))
    }

    spec before = @entries
    spec sets_before = sets
    source = @entries[at]
    if source.first_reached > earlier_items {
      proof undo.pass_over(@others, at, @entries, sets)
      continue
    }

    key = source.key.plus(step)
    while above < @entries.size and @entries[above].key < key { above += 1 }
    if above == @entries.size or @entries[above].key != key {
      proof undo.pass_over(@others, at, @entries, sets)
      continue
    }

    @entries[above].ways = modular.subtract(@entries[above].ways, source.ways, modulus)
    completions = @entries[above].completions
    if completions != 0 {
      sets = modular.add(sets, modular.multiply(source.ways, completions, modulus), modulus)
      @entries[at].completions = modular.add(source.completions, completions, modulus)
    }

    proof undo.move_ways(@others, at, above, before, sets_before, @entries, sets)
  }

  proof undo.finish_undoing(@others, position, @entries, sets)
  @entries.retain(entry => entry.first_reached <= earlier_items)
  @others = proof_only(@others + [problem.items[position]])
  sets
}
