// Why meeting in the middle counts the sets.
//
// A half drops the sets that can't reach the target, so it counts `kept` and not `sets`. The two
// agree wherever the other items can complete a set, which is all that matters.
part of sparse

spec fn Entry.point(self) -> Point { @key.point() }

spec fn goal_of(problem: Problem) -> Point { Point { sum: problem.target, size: problem.size() } }

spec fn stride(problem: Problem, item: Item) -> Point {
  Point { sum: item.weight, size: problem.unit() }
}

spec fn sets(problem: Problem, items: [Item], point: Point) -> Int {
  opaque

  claim result >= 0

  ways(items, problem.unit(), point.sum, point.size, no_pin)
}

spec fn is_in_reach(problem: Problem, point: Point) -> Bool {
  opaque

  picks = problem.picks else return point.size == 0 and 0 <= point.sum <= problem.target
  items = problem.items
  lacking = picks - point.size
  0 <= lacking <= picks <= items.size
    and weight_of(items[..lacking])
      <= problem.target - point.sum
      <= weight_of(items[items.size - lacking..])
}

spec fn are_reaches_of(problem: Problem, reaches: [Span]) -> Bool {
  reaches.size == problem.size() + 1 and every key: Measure {
    can_reach_target(key, reaches) == is_in_reach(problem, key.point())
  }
}

// The sets that were in reach after each of their picks.
spec fn kept(problem: Problem, items: [Item], point: Point) -> Int {
  claim result >= 0

  item = items.last() else return if point == origin() { 1 } else { 0 }
  rest = items[..items.size - 1]
  kept(problem, rest, point)
    + if is_in_reach(problem, point) {
      kept(problem, rest, point.minus(stride(problem, item)))
    } else {
      0
    }
}

spec fn first_reached(problem: Problem, items: [Item], point: Point) -> Int {
  claim 0 <= result <= items.size

  if items.is_empty() { return 0 }
  rest = items[..items.size - 1]
  if kept(problem, rest, point) > 0 { first_reached(problem, rest, point) } else { items.size }
}

// Between them, `a` and `b` have each item of `whole`.
spec fn is_split(a: [Item], b: [Item], whole: [Item]) -> Bool {
  every item: Item { a.count_of(item) + b.count_of(item) == whole.count_of(item) }
}

spec fn item_at(items: [Item], at: Size) -> Item {
  items.get(at) else Item { position: 0, weight: 0, is_flipped: false }
}

spec fn items_at(items: [Item], order: [Size]) -> [Item] { order.map(at => item_at(items, at)) }

spec fn is_increasing(entries: [Entry]) -> Bool {
  every j in 0..entries.size {
    every i in 0..j { entries[i].point().is_below(entries[j].point()) }
  }
}

spec fn lists(entries: [Entry], point: Point) -> Bool {
  any entry in entries { entry.point() == point }
}

spec fn Entry.is_placed(self, problem: Problem, items: [Item]) -> Bool {
  kept(problem, items, @point()) > 0 and @first_reached == first_reached(problem, items, @point())
}

spec fn Entry.is_counted(self, problem: Problem, items: [Item], modulus: Int) -> Bool {
  is_residue(@ways, kept(problem, items, @point()), modulus)
}

// There's one entry for each key that the items' kept sets have.
spec fn are_keys_of(problem: Problem, items: [Item], entries: [Entry]) -> Bool {
  is_increasing(entries)
    and (every entry in entries { entry.is_placed(problem, items) })
    and every point: Point {
      if kept(problem, items, point) > 0 { lists(entries, point) }
    }
}

spec fn is_listing(problem: Problem, items: [Item], entries: [Entry], modulus: Int) -> Bool {
  are_keys_of(problem, items, entries)
    and every entry in entries { entry.is_counted(problem, items, modulus) }
}

spec fn Half.has_its_items(self, problem: Problem) -> Bool {
  @items.size == @added.size
    and every i, at in @added { at < problem.items.size and @items[i] == problem.items[at] }
}

spec fn Half.is_growing(self, problem: Problem, modulus: Int) -> Bool {
  problem.is_ready()
    and @has_its_items(problem)
    and is_listing(problem, @items, @entries, modulus)
    and every entry in @entries { entry.completions == 0 }
}

spec fn Entry.is_completed(self, problem: Problem, others: [Item], modulus: Int) -> Bool {
  is_residue(@completions, sets(problem, others, goal_of(problem).minus(@point())), modulus)
}

// The entries count the ways by `items`, and the completions by all the `others`.
spec fn is_met(
  problem: Problem,
  items: [Item],
  others: [Item],
  entries: [Entry],
  modulus: Int,
) -> Bool {
  problem.is_ready()
    and is_split(items, others, problem.items)
    and is_listing(problem, items, entries, modulus)
    and every entry in entries { entry.is_completed(problem, others, modulus) }
}

// The sets of `a` and `b` together that reach the goal from `start`, by way of these entries' keys.
spec fn joined(
  problem: Problem,
  entries: [Entry],
  a: [Item],
  b: [Item],
  start: Point,
  goal: Point,
) -> Int {
  entry = entries.last() else return 0
  joined(problem, entries[..entries.size - 1], a, b, start, goal)
    + sets(problem, a, entry.point().minus(start)) * sets(problem, b, goal.minus(entry.point()))
}

proof fn add_item(problem: Problem, items: [Item], item: Item, point: Point) {
  spec before = point.minus(stride(problem, item))
  claim sets(problem, items + [item], point)
    == sets(problem, items, point) + sets(problem, items, before)
  claim kept(problem, items + [item], point)
    == kept(problem, items, point)
      + if is_in_reach(problem, point) { kept(problem, items, before) } else { 0 }
  claim first_reached(problem, items + [item], point)
    == if kept(problem, items, point) > 0 {
      first_reached(problem, items, point)
    } else {
      items.size + 1
    }
}

proof fn kept_are_sets(problem: Problem, items: [Item], point: Point) {
  decreases items.size
  claim kept(problem, items, point) <= sets(problem, items, point)

  if items.last() is some(item) {
    rest = items[..items.size - 1]
    kept_are_sets(problem, rest, point)
    kept_are_sets(problem, rest, point.minus(stride(problem, item)))
  }
}

proof fn kept_are_in_reach(problem: Problem, items: [Item], point: Point) {
  require kept(problem, items, point) > 0
  claim point == origin() or is_in_reach(problem, point)
}

proof fn split_sets(problem: Problem, a: [Item], b: [Item], whole: [Item], point: Point) {
  require is_split(a, b, whole)
  claim sets(problem, b + a, point) == sets(problem, whole, point)

  reorder(b + a, whole, problem.unit(), point.sum, point.size, no_pin)
}

proof fn sets_are_not_negative(problem: Problem, items: [Item], others: [Item], point: Point) {
  require problem.is_ready(),
    is_split(items, others, problem.items),
    sets(problem, items, point) > 0
  claim point.sum >= 0 and point.size >= 0 and (problem.unit() == 1 or point.size == 0)
  claim sets(problem, problem.items, point) > 0

  split_sets(problem, others, items, problem.items, point)
  more_items(items, others, problem.unit(), point.sum, point.size)
  sum_in_range(problem.items, problem.unit(), point.sum, point.size, no_pin)
  size_in_range(problem.items, problem.unit(), point.sum, point.size, no_pin)
}

proof fn completed_is_in_reach(problem: Problem, items: [Item], others: [Item], point: Point) {
  require problem.is_ready(), is_split(items, others, problem.items)
  require sets(problem, items, point) > 0, sets(problem, others, goal_of(problem).minus(point)) > 0
  claim is_in_reach(problem, point)

  lacking = goal_of(problem).minus(point)
  sets_are_not_negative(problem, items, others, point)
  sets_are_not_negative(problem, others, items, lacking)
  all = problem.items
  if problem.picks is not none {
    if lacking.sum < weight_of(all[..lacking.size]) {
      at_least_lightest(all, lacking.sum, lacking.size, no_pin)
    }

    if lacking.sum > weight_of(all[all.size - lacking.size..]) {
      at_most_heaviest(all, lacking.sum, lacking.size, no_pin)
    }
  }
}

proof fn move_item(rest: [Item], item: Item, others: [Item], whole: [Item]) {
  require is_split(rest + [item], others, whole)
  claim is_split(rest, others + [item], whole)
}

// No set that can be completed is ever dropped.
proof fn completed_is_kept(problem: Problem, items: [Item], others: [Item], point: Point) {
  require problem.is_ready(), is_split(items, others, problem.items)
  require sets(problem, others, goal_of(problem).minus(point)) > 0
  decreases items.size
  claim kept(problem, items, point) == sets(problem, items, point)

  kept_are_sets(problem, items, point)
  if items.last() is some(item) and sets(problem, items, point) > 0 {
    rest = items[..items.size - 1]
    before = point.minus(stride(problem, item))
    completed_is_in_reach(problem, items, others, point)
    completed_is_kept(problem, rest, others + [item], point)
    completed_is_kept(problem, rest, others + [item], before)
  }
}

proof fn joined_from_nothing(
  problem: Problem,
  entries: [Entry],
  b: [Item],
  start: Point,
  goal: Point,
) {
  require is_increasing(entries)
  decreases entries.size
  claim joined(problem, entries, [], b, start, goal)
    == if lists(entries, start) { sets(problem, b, goal.minus(start)) } else { 0 }

  if entries.last() is some(entry) {
    rest = entries[..entries.size - 1]
    joined_from_nothing(problem, rest, b, start, goal)
  }
}

proof fn joined_with_item(
  problem: Problem,
  entries: [Entry],
  a: [Item],
  item: Item,
  b: [Item],
  start: Point,
  goal: Point,
) {
  decreases entries.size
  claim joined(problem, entries, a + [item], b, start, goal)
    == joined(problem, entries, a, b, start, goal)
      + joined(problem, entries, a, b, start.plus(stride(problem, item)), goal)

  if entries.last() is some(entry) {
    joined_with_item(problem, entries[..entries.size - 1], a, item, b, start, goal)
    add_item(problem, a, item, entry.point().minus(start))
  }
}

spec fn lists_meetings(
  problem: Problem,
  entries: [Entry],
  a: [Item],
  b: [Item],
  start: Point,
  goal: Point,
) -> Bool {
  every point: Point {
    if sets(problem, a, point.minus(start)) > 0 and sets(problem, b, goal.minus(point)) > 0 {
      lists(entries, point)
    }
  }
}

// Every set of both lists of items passes through one key, so adding over the keys counts it once.
proof fn meet(problem: Problem, entries: [Entry], a: [Item], b: [Item], start: Point, goal: Point) {
  require is_increasing(entries), lists_meetings(problem, entries, a, b, start, goal)
  decreases a.size
  claim joined(problem, entries, a, b, start, goal) == sets(problem, b + a, goal.minus(start))

  if a.last() is some(item) {
    rest = a[..a.size - 1]
    next = start.plus(stride(problem, item))
    meet(problem, entries, rest, b, start, goal)
    meet(problem, entries, rest, b, next, goal)
    joined_with_item(problem, entries, rest, item, b, start, goal)
  } else {
    joined_from_nothing(problem, entries, b, start, goal)
  }
}

// Adding `item` to a half that has `items`, or taking it back out. `entries` are from before that.
spec data Change {
  problem: Problem,
  items: List<Item>,
  item: Item,
  entries: List<Entry>,
  modulus: Modulus,
}

spec fn Change.step(self) -> Point { stride(@problem, @item) }

spec fn Change.with_item(self) -> [Item] { @items + [@item] }

// The key that picking the item leads to.
spec fn Change.after(self, at: Int) -> Point {
  require 0 <= at < @entries.size

  @entries[at].point().plus(@step())
}

spec fn Change.is_fresh(self, entry: Entry) -> Bool {
  entry.is_placed(@problem, @with_item())
    and entry.is_counted(@problem, @with_item(), @modulus)
    and entry.completions == 0
}

// `merged` has the sets that pick the item from the first `done` entries, and that leave it from
// the first `next`.
spec fn Change.has_merged(self, done: Int, next: Int, merged: [Entry]) -> Bool {
  0 <= done <= @entries.size
    and 0 <= next <= @entries.size
    and is_listing(@problem, @items, @entries, @modulus)
    and (every entry in @entries { entry.completions == 0 })
    and is_increasing(merged)
    and (every entry in merged {
      @is_fresh(entry)
        and (next == @entries.size or entry.point().is_below(@entries[next].point()))
        and (done == @entries.size or entry.point().is_below(@after(done)))
    })
    and (every at in 0..next { lists(merged, @entries[at].point()) })
    and every at in 0..done {
      if is_in_reach(@problem, @after(at)) { lists(merged, @after(at)) }
    }
}

proof fn Change.skip_source(self, done: Int, next: Int, merged: [Entry]) {
  require @has_merged(done, next, merged),
    done < @entries.size,
    not is_in_reach(@problem, @after(done))
  claim @has_merged(done + 1, next, merged)
}

proof fn Change.carry_over(self, done: Int, next: Int, merged: [Entry]) {
  require @has_merged(done, next, merged), next < @entries.size
  require done == @entries.size or @entries[next].point().is_below(@after(done))
  claim @has_merged(done, next + 1, merged + [@entries[next]])

  point = @entries[next].point()
  prove if is_in_reach(@problem, point) { not lists(@entries, point.minus(@step())) }
}

proof fn Change.combine(self, done: Int, next: Int, merged: [Entry], entry: Entry) {
  require @has_merged(done, next, merged), done < @entries.size, next < @entries.size
  require is_in_reach(@problem, @after(done)), @entries[next].point() == @after(done)
  require entry.key == @entries[next].key,
    entry.first_reached == @entries[next].first_reached,
    entry.completions == 0
  require entry.ways == (@entries[next].ways + @entries[done].ways) % @modulus
  claim @has_merged(done + 1, next + 1, merged + [entry])

  prove @is_fresh(entry)
}

proof fn Change.insert(self, done: Int, next: Int, merged: [Entry], entry: Entry) {
  require @has_merged(done, next, merged), done < @entries.size, is_in_reach(@problem, @after(done))
  require next == @entries.size or @after(done).is_below(@entries[next].point())
  require entry.point() == @after(done), entry.first_reached == @items.size + 1
  require entry.ways == @entries[done].ways, entry.completions == 0
  claim @has_merged(done + 1, next, merged + [entry])
}

proof fn Change.finish_merging(self, next: Int, merged: [Entry]) {
  require @has_merged(@entries.size, next, merged)
  decreases @entries.size - next
  claim is_listing(@problem, @with_item(), merged + @entries[next..], @modulus)
  claim every entry in merged + @entries[next..] { entry.completions == 0 }

  if next < @entries.size {
    @carry_over(@entries.size, next, merged)
    @finish_merging(next + 1, merged + [@entries[next]])
  }
}

// The entry has taken the ways of its partner as its completions, if it has one.
spec fn is_matched(before: Entry, after: Entry, partners: [Entry], goal: Point) -> Bool {
  after == Entry { ..before, completions: after.completions }
    and (every partner in partners {
      if partner.point() == goal.minus(before.point()) { after.completions == partner.ways }
    })
    and (after.completions == before.completions or lists(partners, goal.minus(before.point())))
}

spec fn are_matched(before: [Entry], after: [Entry], partners: [Entry], goal: Point) -> Bool {
  after.size == before.size
    and every at, entry in after { is_matched(before[at], entry, partners, goal) }
}

proof fn matched(
  problem: Problem,
  items: [Item],
  others: [Item],
  before: [Entry],
  partners: [Entry],
  after: [Entry],
  modulus: Modulus,
) {
  require problem.is_ready(), is_split(items, others, problem.items)
  require is_listing(problem, items, before, modulus),
    is_listing(problem, others, partners, modulus)
  require are_matched(before, after, partners, goal_of(problem)),
    every entry in before { entry.completions == 0 }
  claim is_met(problem, items, others, after, modulus)

  prove every at, entry in after { entry.is_completed(problem, others, modulus) } by {
    lacking = goal_of(problem).minus(entry.point())
    prove entry.point() == before[at].point() and goal_of(problem).minus(lacking) == entry.point()
    kept_are_sets(problem, items, entry.point())
    completed_is_kept(problem, others, items, lacking)
  }
}

spec fn have_same_keys(a: [Entry], b: [Entry]) -> Bool {
  a.size == b.size and every at in 0..a.size {
    b[at].key == a[at].key and b[at].first_reached == a[at].first_reached
  }
}

proof fn same_keys(problem: Problem, items: [Item], before: [Entry], after: [Entry]) {
  require are_keys_of(problem, items, before), have_same_keys(before, after)
  claim are_keys_of(problem, items, after)
}

// One more term of a `joined`, from the residues of its two factors.
proof fn join_next(
  problem: Problem,
  entries: [Entry],
  at: Int,
  a: [Item],
  b: [Item],
  goal: Point,
  so_far: Int,
  ways_there: Int,
  completions: Int,
  modulus: Modulus,
) {
  require 0 <= at < entries.size

  spec point = entries[at].point()

  require is_residue(so_far, joined(problem, entries[..at], a, b, origin(), goal), modulus)
  require is_residue(ways_there, kept(problem, a, point), modulus)
  require is_residue(completions, sets(problem, b, goal.minus(point)), modulus)
  require if sets(problem, b, goal.minus(point)) > 0 {
    kept(problem, a, point) == sets(problem, a, point)
  }

  claim is_residue(
    (so_far + ways_there * completions % modulus) % modulus,
    joined(problem, entries[..at + 1], a, b, origin(), goal),
    modulus,
  )
  claim if ways_there == 0 or completions == 0 {
    (so_far + ways_there * completions % modulus) % modulus == so_far
  }
}

proof fn join_entry(
  problem: Problem,
  items: [Item],
  others: [Item],
  entries: [Entry],
  at: Int,
  so_far: Int,
  modulus: Modulus,
) {
  require is_met(problem, items, others, entries, modulus), 0 <= at < entries.size
  require is_residue(
    so_far,
    joined(problem, entries[..at], items, others, origin(), goal_of(problem)),
    modulus,
  )

  spec entry = entries[at]
  claim is_residue(
    if entry.completions == 0 {
      so_far
    } else {
      (so_far + entry.ways * entry.completions % modulus) % modulus
    },
    joined(problem, entries[..at + 1], items, others, origin(), goal_of(problem)),
    modulus,
  )

  if sets(problem, others, goal_of(problem).minus(entry.point())) > 0 {
    completed_is_kept(problem, items, others, entry.point())
  }

  join_next(
    problem,
    entries,
    at,
    items,
    others,
    goal_of(problem),
    so_far,
    entry.ways,
    entry.completions,
    modulus,
  )
}

proof fn join_all(
  problem: Problem,
  items: [Item],
  others: [Item],
  entries: [Entry],
  modulus: Modulus,
) {
  require is_met(problem, items, others, entries, modulus)
  claim joined(problem, entries[..entries.size], items, others, origin(), goal_of(problem))
    == problem.sets(no_pin)

  goal = goal_of(problem)
  prove every point: Point {
    if sets(problem, items, point.minus(origin())) > 0
        and sets(problem, others, goal.minus(point)) > 0 {
      lists(entries, point)
    }
  } by {
    completed_is_kept(problem, items, others, point)
  }

  meet(problem, entries, items, others, origin(), goal)
  split_sets(problem, items, others, problem.items, goal)
}

spec fn Change.can_undo(self, others: [Item]) -> Bool {
  is_met(@problem, @with_item(), others, @entries, @modulus) and origin().is_below(@step())
}

// What a set has to reach besides the item.
spec fn Change.goal(self) -> Point { goal_of(@problem).minus(@step()) }

// An entry's ways are undone once the key that it's one step above has had its turn.
spec fn Change.ways_at(self, at: Int, point: Point) -> Int {
  is_pending = 0 <= at < @entries.size and not point.is_below(@after(at))
  kept(@problem, if is_pending { @with_item() } else { @items }, point)
}

spec fn Change.is_undone(self, others: [Item], at: Int, i: Int, entry: Entry) -> Bool {
  0 <= i < @entries.size
    and entry.key == @entries[i].key
    and entry.first_reached == @entries[i].first_reached
    and is_residue(entry.ways, @ways_at(at, entry.point()), @modulus)
    and if i >= at {
      entry.completions == @entries[i].completions
    } else {
      entry.first_reached > @items.size or entry.is_completed(@problem, others + [@item], @modulus)
    }
}

spec fn Change.has_undone(self, others: [Item], at: Int, entries: [Entry], so_far: Int) -> Bool {
  @can_undo(others)
    and 0 <= at <= entries.size == @entries.size
    and (every i, entry in entries { @is_undone(others, at, i, entry) })
    and is_residue(
      so_far,
      joined(@problem, @entries[..at], @items, others, origin(), @goal()),
      @modulus,
    )
}

// Only the sets that pick the item tell the two counts of a key apart.
proof fn Change.ways_differ(self, others: [Item], i: Int) {
  require @can_undo(others), 0 <= i < @entries.size

  spec point = @entries[i].point()
  spec source = point.minus(@step())
  claim kept(@problem, @with_item(), point)
    == kept(@problem, @items, point) + kept(@problem, @items, source)
  claim if kept(@problem, @items, source) > 0 { lists(@entries, source) }
  claim (@entries[i].first_reached <= @items.size) == (kept(@problem, @items, point) > 0)

  add_item(@problem, @items, @item, point)
  kept_are_in_reach(@problem, @with_item(), point)
  if kept(@problem, @items, source) > 0 {
    kept_are_sets(@problem, @with_item(), source)
    sets_are_not_negative(@problem, @with_item(), others, source)
  }
}

proof fn Change.start_undoing(self, others: [Item]) {
  require @can_undo(others)
  claim @has_undone(others, 0, @entries, 0)

  prove every i, entry in @entries { @is_undone(others, 0, i, entry) } by {
    @ways_differ(others, i)
  }
}

// A turn only changes what's owed by the entry that's one step above.
proof fn Change.next_turn(self, others: [Item], at: Int, i: Int) {
  require @can_undo(others), 0 <= at < @entries.size, 0 <= i < @entries.size

  spec point = @entries[i].point()
  claim @ways_at(at + 1, point)
    == @ways_at(at, point)
      - if point == @after(at) { kept(@problem, @items, @entries[at].point()) } else { 0 }

  @ways_differ(others, i)
  if @after(at).is_below(point) and (at + 1 == @entries.size or point.is_below(@after(at + 1))) {
    prove not lists(@entries, point.minus(@step()))
  }
}

proof fn Change.completed_with_item(self, others: [Item], point: Point) {
  require @can_undo(others)

  spec with_item = sets(@problem, others, @goal().minus(point))
  claim sets(@problem, others + [@item], goal_of(@problem).minus(point))
    == sets(@problem, others, goal_of(@problem).minus(point)) + with_item
  claim if with_item > 0 {
    kept(@problem, @items, point) == sets(@problem, @items, point)
  }

  claim if with_item > 0 and kept(@problem, @items, point) > 0 {
    lists(@entries, point.plus(@step()))
  }

  if with_item > 0 {
    move_item(@items, @item, others, @problem.items)
    completed_is_kept(@problem, @with_item(), others, point.plus(@step()))
  }
}

proof fn Change.pass_over(self, others: [Item], at: Int, entries: [Entry], so_far: Int) {
  require @has_undone(others, at, entries, so_far), at < entries.size
  require @entries[at].first_reached > @items.size or not lists(@entries, @after(at))
  claim @has_undone(others, at + 1, entries, so_far)

  point = @entries[at].point()
  @ways_differ(others, at)
  @completed_with_item(others, point)
  prove every i, entry in entries { @is_undone(others, at + 1, i, entry) } by {
    @next_turn(others, at, i)
  }
}

proof fn Change.move_ways(
  self,
  others: [Item],
  at: Int,
  above: Int,
  before: [Entry],
  sets_before: Int,
  after: [Entry],
  sets_after: Int,
) {
  require @has_undone(others, at, before, sets_before), at < above < before.size == after.size
  require @entries[above].point() == @after(at)

  spec source = before[at]
  spec target = before[above]

  require every i, entry in after { i == at or i == above or entry == before[i] }
  require after[at] == Entry { ..source, completions: after[at].completions }
  require after[above] == Entry { ..target, ways: after[above].ways }
  require after[above].ways
    == target.ways - source.ways + if target.ways >= source.ways { 0 } else { @modulus }
  require if target.completions == 0 {
    after[at].completions == source.completions and sets_after == sets_before
  } else {
    after[at].completions == (source.completions + target.completions) % @modulus
      and sets_after == (sets_before + source.ways * target.completions % @modulus) % @modulus
  }

  claim @has_undone(others, at + 1, after, sets_after)

  point = @entries[at].point()
  with_item = sets(@problem, others, @goal().minus(point))
  prove @is_undone(others, at, at, source) and @is_undone(others, at, above, target)
  @completed_with_item(others, point)
  join_next(
    @problem,
    @entries,
    at,
    @items,
    others,
    @goal(),
    sets_before,
    source.ways,
    target.completions,
    @modulus,
  )
  residue_of_sum(
    source.completions,
    sets(@problem, others, goal_of(@problem).minus(point)),
    target.completions,
    with_item,
    @modulus,
  )
  residue_of_difference(
    target.ways,
    @ways_at(at, target.point()),
    source.ways,
    kept(@problem, @items, point),
    @modulus,
  )
  prove every i, entry in after { @is_undone(others, at + 1, i, entry) } by {
    prove @is_undone(others, at, i, before[i])
    @next_turn(others, at, i)
  }
}

proof fn Change.finish_undoing(self, others: [Item], position: Int, entries: [Entry], so_far: Int) {
  require @has_undone(others, entries.size, entries, so_far)
  require 0 <= position < @problem.items.size, @item == @problem.items[position]
  claim is_met(
    @problem,
    @items,
    others + [@item],
    entries.filter(entry => entry.first_reached <= @items.size),
    @modulus,
  )
  claim is_residue(so_far, @problem.sets_with(position), @modulus)

  move_item(@items, @item, others, @problem.items)
  remaining = entries.filter(entry => entry.first_reached <= @items.size)
  same_keys(@problem, @with_item(), @entries, entries)
  prove every i, entry in entries {
    (entry.first_reached <= @items.size) == (kept(@problem, @items, entry.point()) > 0)
      and if entry.first_reached <= @items.size {
        entry.is_placed(@problem, @items)
          and entry.is_counted(@problem, @items, @modulus)
          and entry.is_completed(@problem, others + [@item], @modulus)
      }
  } by {
    prove @is_undone(others, entries.size, i, entry)
  }

  prove is_increasing(remaining)
  @join_with_item(others, position)
}

proof fn Change.join_with_item(self, others: [Item], position: Int) {
  require @can_undo(others), 0 <= position < @problem.items.size, @item == @problem.items[position]
  claim joined(@problem, @entries[..@entries.size], @items, others, origin(), @goal())
    == @problem.sets_with(position)

  prove every point: Point {
    if sets(@problem, @items, point.minus(origin())) > 0
        and sets(@problem, others, @goal().minus(point)) > 0 {
      lists(@entries, point)
    }
  } by {
    @completed_with_item(others, point)
  }

  meet(@problem, @entries, @items, others, origin(), @goal())
  split_sets(@problem, @items, others, @problem.items.without(position), @goal())
}
