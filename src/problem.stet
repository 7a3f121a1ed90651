// Restates "which sets of these amounts reach this total?" as a problem that's cheaper to count:
// one with no negative weights, and as small a target as we can find. Each rewrite keeps the
// explanations in one-to-one correspondence.
import big { Nat }
import ./modular { nat }

// Weights are i128s, so that no sum of amounts can overflow.
pub data Item {
  position: Size,  // among the original amounts
  weight: i128,
  is_flipped: Bool,  // If so, picking the item means leaving its amount out of the explanation.
}

// Asks for the sets of `items` whose weights add up to `target`.
pub type Problem {
  pub readonly items: List<Item>,  // Lightest first. Each weighs from 0 to `target`.
  pub readonly target: i128,
  pub readonly picks: Int?,  // the size of each set, if it's known

  // These were taken out of `items`. The optional ones are zero amounts when `picks` is unknown,
  // and each of them doubles the count.
  pub readonly never_picked: List<Item> = [],
  pub readonly optional: List<Item> = [],
}

// What a counting method finds, modulo one modulus.
pub data Residues {
  sets: modular.Residue,
  sets_with: List<modular.Residue>,  // for each of the problem's items, the sets that have it
}

// Returns none if it's already plain that there's no explanation.
pub fn Problem.of(amounts: [Int], total: Int, item_count: Int?) -> Problem? {
  items = List.filled_by(amounts.size, position => {
    Item { position, weight: amounts[position], is_flipped: false }
  })

  var problem = Problem { items, target: total, picks: item_count }
  is_possible = if item_count is none { problem.reduce_any_size() } else { problem.reduce_sized() }
  if is_possible and problem.divide_by_common_factor() { problem } else { none }
}

// The sum of the `count` lightest items, for each count from 0 to all of them.
pub fn Problem.lightest_sums(self) -> List<i128> { running_sums(@items) }

pub fn Problem.heaviest_sums(self) -> List<i128> { running_sums(@items.reversed()) }

// An upper bound on the number of sets, which counts every set of a size that could fit.
pub fn Problem.max_sets(self) -> Nat {
  largest_size = @picks else (@lightest_sums().count(sum => sum <= @target) - 1)
  var of_size = nat(1), up_to_size = nat(1)
  for size in 1..=largest_size {
    division =
      of_size.mul(nat(@items.size - size + 1)).div_rem(nat(size)) else panic("a size isn't zero")
    of_size = division.quotient
    up_to_size = up_to_size.add(of_size)
  }

  if @picks is none { up_to_size } else { of_size }
}

fn running_sums(items: [Item]) -> List<i128> {
  var sums: List<i128> = [0]
  for at, item in items { sums.push(sums[at] + item.weight) }
  sums
}

// Returns false if there's no explanation.
fn Problem.reduce_any_size(edit self) -> Bool {
  // Start with every reversal included. Leaving one out then adds to the sum.
  for edit item in @items {
    if item.weight < 0 {
      @target -= item.weight
      item = Item { ..item, weight: -item.weight, is_flipped: true }
    }
  }

  @optional = @items.filter(item => item.weight == 0)
  @items.retain(item => item.weight != 0)
  @items.sort_by(item => item.weight)
  while @target >= 0 {
    @drop_heavier_than(@target)
    if 2 * @target <= @items.sum(item => item.weight) { return true }
    @complement()
  }

  false
}

// Returns false if there's no explanation.
fn Problem.reduce_sized(edit self) -> Bool {
  loop {
    if @known_picks() > @items.size { return false }
    if 2 * @known_picks() > @items.size { @complement() }
    picks = @known_picks()

    // Measure the weights up from the lightest or down from the heaviest, whichever leaves the
    // smaller target.
    @shift_lightest_to_zero()
    heaviest: i128 = @items.last()?.weight else 0
    if heaviest * picks - @target < @target {
      @negate()
      @shift_lightest_to_zero()
    }

    if @target < 0 { return false }

    // An item has to leave room for the lightest companions that it could have.
    size_before = @items.size
    @drop_heavier_than(if picks == 0 { -1 } else { @target - @lightest_sums()[picks - 1] })
    if @items.size == size_before { return true }
  }
}

fn Problem.known_picks(self) -> Int { @picks else panic("only a sized problem asks") }

// Asks which items are left out, in place of which are picked.
fn Problem.complement(edit self) {
  @target = @items.sum(item => item.weight) - @target
  if @picks is some(picks) { @picks = @items.size - picks }
  for edit item in @items { item.is_flipped = not item.is_flipped }
}

fn Problem.negate(edit self) {
  @target = -@target
  for edit item in @items { item.weight = -item.weight }
}

// Every set has the same size, so taking the same from each weight takes the same from each sum.
fn Problem.shift_lightest_to_zero(edit self) {
  @items.sort_by(item => item.weight)
  lightest = @items.first()?.weight else return
  @target -= lightest * @known_picks()
  for edit item in @items { item.weight -= lightest }
}

fn Problem.drop_heavier_than(edit self, limit: i128) {
  @never_picked.append(@items.split_off(@items.partition_point(item => item.weight <= limit)))
}

// Amounts that are all whole dirhams, say, need a table a hundredth of the size. Returns false if
// the target doesn't share their factor.
fn Problem.divide_by_common_factor(edit self) -> Bool {
  var factor: i128 = 0
  for item in @items {
    var other = item.weight
    while other != 0 { (factor, other) = (other, factor % other) }
  }

  if factor == 0 { return @target == 0 }
  if @target % factor != 0 { return false }
  @target /= factor
  for edit item in @items { item.weight /= factor }
  true
}
