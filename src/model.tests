// The slow and obvious way to find explanations, and puzzles to try it on. It calls nothing of
// the program's.
import random

// A total whose explanations are to be counted.
pub data Puzzle { amounts: List<Int>, total: Int, item_count: Int? }

// Lists every explanation, as the positions of its amounts.
pub fn Puzzle.explanations(self) -> List<List<Int>> {
  var found = List<List<Int>>()
  for mask in 0..1 << @amounts.size {
    var positions = List<Int>(), sum: i128 = 0
    for position, amount in @amounts {
      if ((mask >> position) & 1) == 1 {
        positions.push(position)
        sum += amount
      }
    }

    if sum == @total and (@item_count is none or @item_count == positions.size) {
      found.push(positions)
    }
  }

  found
}

// Counts the explanations of a puzzle that's too large to list, by the size and sum of every set.
pub fn Puzzle.count(self) -> i128 {
  var ways = Map<(Int, Int), i128>()
  ways[(0, 0)] = 1
  size_step = if @item_count is none { 0 } else { 1 }
  for amount in @amounts {
    for (size, sum), sets in copy ways {
      if size + size_step > (@item_count else 0) { continue }
      ways.get_or_insert((size + size_step, sum + amount), 0) += sets
    }
  }

  ways.get((@item_count else 0, @total)) else 0
}

// The explanations that have an amount are all but those that do without it.
pub fn Puzzle.count_with(self, position: Int) -> i128 {
  var others = copy self
  others.amounts.remove(position)
  @count() - others.count()
}

// Makes a puzzle with up to 10 amounts, of at most `scale` times a small factor. Most totals are
// a real subset's, and zeros, reversals and equal amounts are common.
pub fn random_puzzle(edit rng: random.Rng, scale: Int) -> Puzzle {
  size = rng.below(11)
  random_puzzle_of(edit rng, scale, size)
}

pub fn random_puzzle_of(edit rng: random.Rng, scale: Int, size: Int) -> Puzzle {
  factor = [1, 1, 1, 5][rng.below(4)]
  lowest = [0, 1, scale / 2, -scale / 4, -scale][rng.below(5)]
  var amounts = List<Int>(), total = 0, item_count = 0
  for _ in 0..size {
    amount = match rng.below(12) {
      0 => 0
      1 | 2 if not amounts.is_empty() => amounts[rng.below(amounts.size)]
      3 if not amounts.is_empty() => -amounts[rng.below(amounts.size)]
      else => factor * (lowest + rng.below(scale - lowest + 1))
    }

    amounts.push(amount)
    if rng.below(2) == 0 {
      total += amount
      item_count += 1
    }
  }

  if rng.below(6) == 0 { total += rng.below(5) - 2 }
  if rng.below(6) == 0 { item_count = rng.below(12) }
  Puzzle { amounts, total, item_count: if rng.below(2) == 0 { item_count } else { none } }
}

// Lists the sets of `weights` that reach `target`. Returns how many there are, and how many have
// each weight, both modulo `modulus`.
pub fn residues(weights: [i128], target: i128, picks: Int?, modulus: Int) -> (Int, List<Int>) {
  puzzle = Puzzle { amounts: weights.map(w => Int(w)), total: Int(target), item_count: picks }
  sets = puzzle.explanations()
  (
    sets.size % modulus,
    List.filled_by(weights.size, at => sets.count(set => set.has(at)) % modulus),
  )
}

// Days count from 0, and amounts are in centimes.
pub data PlainRecord { day: Int, amount: Int }
pub data PlainBatch { total: Int, first_day: Int, last_day: Int, item_count: Int? }
pub data PlainAnswer { batch: Int, record: Int, belongs: Bool }

// `truth` has the batch that each record really came from, if any.
pub data World {
  records: List<PlainRecord>,
  batches: List<PlainBatch>,
  truth: List<Int?>,
  answers: List<PlainAnswer> = [],
}

// Makes up to 9 records and deals most of them to up to 5 batches. If `is_damaged`, some totals are
// then taken from any records, so that the batches may contradict each other, and a few are
// off by a centime.
pub fn random_world(edit rng: random.Rng, is_damaged: Bool, has_answers: Bool) -> World {
  scale = [4, 12, 40][rng.below(3)]
  var world = World { records: [], batches: [], truth: [] }
  for _ in 0..rng.below(10) {
    amount = rng.below(scale) - scale / 8
    world.records.push(PlainRecord { day: rng.below(4), amount })
    world.truth.push(none)
  }

  for batch in 0..rng.below(6) {
    first_day = rng.below(3)
    last_day = first_day + rng.below(4)
    ignores_others = is_damaged and rng.below(2) == 0
    var total = 0, size = 0
    for at, record in world.records {
      is_free = world.truth[at] is none or ignores_others
      if is_free and first_day <= record.day <= last_day and rng.below(5) < 2 {
        world.truth[at] = batch
        total += record.amount
        size += 1
      }
    }

    if is_damaged and rng.below(12) == 0 { total += 1 }
    item_count = if rng.below(2) == 0 { some(size) } else { none }
    world.batches.push(PlainBatch { total, first_day, last_day, item_count })
  }

  if has_answers { world.look_up_some(edit rng, is_damaged) }
  world
}

// Adds up to 8 answers that are to be accepted. If `is_damaged`, some of them are false.
fn World.look_up_some(edit self, edit rng: random.Rng, is_damaged: Bool) {
  if @records.is_empty() or @batches.is_empty() { return }
  if rng.below(2) == 0 {
    @add_confirmed_record(rng.below(@batches.size), rng.below(12) - 3)
  }

  for _ in 0..rng.below(8) {
    record = rng.below(@records.size)
    any_batch = rng.below(@batches.size)
    batch = if rng.below(3) == 0 { @truth[record] else any_batch } else { any_batch }
    is_false = is_damaged and rng.below(4) == 0
    answer = PlainAnswer { batch, record, belongs: (@truth[record] == batch) != is_false }
    if @accepts(answer) { @answers.push(answer) }
  }
}

// This leaves the batch as undecided as it was, which confirming one of its own records seldom
// does.
fn World.add_confirmed_record(edit self, batch: Int, amount: Int) {
  @answers.push(PlainAnswer { batch, record: @records.size, belongs: true })
  @records.push(PlainRecord { day: @batches[batch].first_day, amount })
  @truth.push(batch)
  @batches[batch].total += amount
  @batches[batch].item_count = @batches[batch].item_count.map(size => size + 1)
}

pub fn World.accepts(self, answer: PlainAnswer) -> Bool {
  if answer.belongs and not @window(answer.batch).has(answer.record) { return false }
  @answers.filter(earlier => earlier.record == answer.record).all(earlier => {
    if earlier.batch == answer.batch {
      earlier.belongs == answer.belongs
    } else {
      not (earlier.belongs and answer.belongs)
    }
  })
}

pub fn World.confirmed_to(self, record: Int) -> Int? {
  @answers.first_where(answer => answer.record == record and answer.belongs)?.batch
}

pub fn World.rules_out(self, batch: Int, record: Int) -> Bool {
  @answers.has(PlainAnswer { batch, record, belongs: false })
}

fn World.agrees_with(self, batch: Int, set: [Int]) -> Bool {
  @answers.all(answer => {
    if answer.batch == batch {
      set.has(answer.record) == answer.belongs
    } else {
      not (answer.belongs and set.has(answer.record))
    }
  })
}

// How one batch ends.
pub data Fate {
  explanations: List<List<Int>>,  // the sets of records that remain, even if it isn't counted
  possible: List<Int>,            // the unanswered records that it isn't known to do without
  is_counted: Bool = false,
  first_count: Int? = none,
  round: Int = 1,        // the one after it last lost a possible record
  lost: List<Int> = [],  // the possible records that went to other batches

  // Those, and all that it still had if it was skipped and then had no explanation when counted.
  competed_for: List<Int> = [],

  // The records that it required in a round in which it wasn't counted.
  required_uncounted: List<Int> = [],
}

pub fn Fate.requires(self, record: Int) -> Bool {
  not @explanations.is_empty() and @explanations.all(set => set.has(record))
}

pub fn Fate.uses(self, record: Int) -> Int { @explanations.count(set => set.has(record)) }

pub data Ending {
  world: World,
  fates: List<Fate>,            // for each batch
  owners: List<Int?>,           // for each record
  required_by: List<Set<Int>>,  // for each record, the batches that were counted and required it
}

pub fn Ending.is_in_conflict(self, batch: Int) -> Bool {
  @required_by.any(batches => batches.size > 1 and batches.has(batch))
}

// The status, in README.md's words.
pub fn Ending.status(self, batch: Int) -> Str {
  fate = @fates[batch]
  if @is_in_conflict(batch) { return "in conflict" }
  if not fate.is_counted { return "not counted" }
  match fate.explanations.size {
    0 => if fate.lost.is_empty() { "unexplained" } else { "crowded out" }
    1 => "resolved"
    else => "ambiguous"
  }
}

pub fn Ending.verdict(self, batch: Int, record: Int) -> Str {
  fate = @fates[batch]
  if @world.confirmed_to(record) == batch { return "must belong" }
  if @world.rules_out(batch, record) { return "cannot belong" }
  if (@owners[record] else batch) != batch { return "cannot belong" }
  if not fate.is_counted or fate.explanations.is_empty() { return "unknown" }
  if fate.requires(record) { return "must belong" }
  if fate.uses(record) > 0 { "may belong" } else { "cannot belong" }
}

// A batch is linked to what must belong to it, unless a conflict has kept that from it.
pub fn Ending.links(self, batch: Int) -> List<Int> {
  @world.window(batch).filter(record => {
    is_withheld = @is_in_conflict(batch) and @owners[record] is none
    @verdict(batch, record) == "must belong" and not is_withheld
  })
}

// The batches that this one is to be cautioned about.
pub fn Ending.cautions(self, batch: Int) -> List<Int> {
  List.filled_by(@fates.size, other => other).filter(other => {
    (@has_lost_to(batch, other) or @has_lost_to(other, batch))
      and @status(other) is "in conflict" | "crowded out" | "not counted"
  })
}

fn Ending.has_lost_to(self, loser: Int, winner: Int) -> Bool {
  loser != winner and @fates[loser].competed_for.any(record => @owners[record] == winner)
}

// The other batches that received a record which this one required while it wasn't counted.
pub fn Ending.unseen_conflicts(self, batch: Int) -> List<Int> {
  @fates[batch].required_uncounted
    .filter_map(record => @owners[record])
    .filter(owner => owner != batch)
}

pub fn World.window(self, batch: Int) -> List<Int> {
  terms = @batches[batch]
  List
    .filled_by(@records.size, record => record)
    .filter(record => terms.first_day <= @records[record].day <= terms.last_day)
}

fn World.puzzle(self, batch: Int, pool: [Int]) -> Puzzle {
  Puzzle {
    amounts: pool.map(record => @records[record].amount),
    total: @batches[batch].total,
    item_count: @batches[batch].item_count,
  }
}

// What's left to count, once the batch's confirmed records are taken off its total and its items.
fn World.narrowed_puzzle(self, batch: Int, pool: [Int]) -> Puzzle {
  var puzzle = @puzzle(batch, pool)
  for record in @window(batch).filter(record => @confirmed_to(record) == batch) {
    puzzle.total -= @records[record].amount
    puzzle.item_count = puzzle.item_count.map(size => size - 1)
  }

  puzzle
}

fn Fate.count_if(edit self, fits_budget: Bool) {
  @is_counted = fits_budget
  if fits_budget { @possible = @possible.filter(record => @uses(record) > 0) }
}

// Lists every batch's explanations once, and then crosses them out round by round. A batch only has
// a say while its puzzle fits the budget.
pub fn World.ending(self, fits_budget: fn(Puzzle) -> Bool) -> Ending {
  var ending = Ending {
    world: self,
    fates: List.filled_by(@batches.size, batch => {
      window = @window(batch)
      sets = @puzzle(batch, window).explanations().map(set => set.map(at => window[at]))
      explanations = sets.filter(set => @agrees_with(batch, set))
      possible =
        window.filter(record => @confirmed_to(record) is none and not @rules_out(batch, record))
      var fate = Fate { explanations, possible }
      fate.count_if(fits_budget(@narrowed_puzzle(batch, fate.possible)))
      if fate.is_counted { fate.first_count = explanations.size }
      fate
    }),
    owners: List.filled_by(@records.size, record => @confirmed_to(record)),
    required_by: @records.map(_ => Set<Int>()),
  }

  for round in 1..=@records.size + 1 {
    ending.hand_out()
    for batch, edit fate in ending.fates {
      lost = fate.possible.filter(record => (ending.owners[record] else batch) != batch)
      if lost.is_empty() { continue }
      fate.round = round + 1
      fate.lost.extend(lost)
      fate.competed_for.extend(lost)
      fate.explanations.retain(set => not set.any(record => lost.has(record)))
      fate.possible.retain(record => not lost.has(record))
      fits = fits_budget(@narrowed_puzzle(batch, fate.possible))
      if not fate.is_counted and fits and fate.explanations.is_empty() {
        fate.competed_for.extend(fate.possible)
      }

      fate.count_if(fits)
    }
  }

  ending
}

fn Ending.hand_out(edit self) {
  for batch, edit fate in @fates {
    for record, edit batches in @required_by {
      if not fate.requires(record) { continue }
      if fate.is_counted { batches.add(batch) } else { fate.required_uncounted.push_unique(record) }
    }
  }

  for record, batches in @required_by {
    if batches.keys() is [batch] and not @is_in_conflict(batch) { @owners[record] = batch }
  }
}
