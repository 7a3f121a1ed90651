// Restates "which sets of these amounts reach this total?" as a problem that's cheaper to count:
// one with no negative weights, and as small a target as we can find. Each rewrite keeps the
// explanations in one-to-one correspondence.
import big { Nat }
import ./modular { Modulus, is_residue, nat }
import ./ways {
  at_least_lightest, holders, is_lightest_first, no_pin, push, reorder, sets_of, size_in_range,
  sum_in_range, unit_of, ways, weight_of,
}

part proofs/problem

// Weights are i128s, so that no sum of amounts can overflow.
pub data Item {
  position: Size,  // among the original amounts
  weight: i128,
  is_flipped: Bool,  // If so, picking the item means leaving its amount out of the explanation.
}

// Asks for the sets of `items` whose weights add up to `target`.
pub type Problem {
  pub readonly items: List<Item>,  // Lightest first. Each weighs from 0 to `target`.
  pub readonly target: i128,
  pub readonly picks: Int?,  // the size of each set, if it's known

  // These were taken out of `items`. The optional ones are zero amounts when `picks` is unknown,
  // and each of them doubles the count.
  pub readonly never_picked: List<Item> = [],
  pub readonly optional: List<Item> = [],
}

pub spec fn Problem.unit(self) -> Int { unit_of(@picks) }

pub spec fn Problem.size(self) -> Int { @picks else 0 }

// The sets of `items` that reach the target, as far as the pin allows.
pub spec fn Problem.sets(self, pin: Int) -> Int { ways(@items, @unit(), @target, @size(), pin) }

// The sets that pick one item.
pub spec fn Problem.sets_with(self, at: Int) -> Int {
  require 0 <= at < @items.size

  ways(@items.without(at), @unit(), @target - @items[at].weight, @size() - @unit(), no_pin)
}

// The explanations that the sets stand for.
pub spec fn Problem.explanations(self, pin: Int) -> Int {
  if rules_out(@never_picked, pin) { return 0 }
  doubled(@sets(pin), @optional.count(item => item.position != pin))
}

pub spec fn rules_out(never_picked: [Item], pin: Int) -> Bool {
  never_picked.count(item => item.position == pin and not item.is_flipped) > 0
}

pub spec fn doubled(number: Int, times: Int) -> Int {
  claim if number == 0 { result == 0 }

  if times <= 0 { number } else { 2 * doubled(number, times - 1) }
}

// How many items stand for the amount at this position.
pub spec fn Problem.items_at(self, position: Int) -> Int {
  holders(@items, position) + holders(@optional, position) + holders(@never_picked, position)
}

// Only a set of a known size can have an item that weighs nothing.
pub spec fn Problem.is_in_order(self) -> Bool {
  is_lightest_first(@items) and every item in @items { item.weight + @unit() > 0 }
}

// What the counting methods rely on.
pub spec fn Problem.is_ready(self) -> Bool {
  @is_in_order() and @target >= 0 and 0 <= @size() <= @items.size
}

// What a counting method finds, modulo one modulus.
pub data Residues {
  sets: modular.Residue,
  sets_with: List<modular.Residue>,  // for each of the problem's items, the sets that have it
}

pub spec fn Residues.are_of(self, problem: Problem, modulus: Modulus) -> Bool {
  is_residue(@sets, problem.sets(no_pin), modulus)
    and @sets_with.size == problem.items.size
    and every at, sets in @sets_with { is_residue(sets, problem.sets_with(at), modulus) }
}

// Returns none if it's already plain that there's no explanation.
pub fn Problem.of(amounts: [Int], total: i128, item_count: Int?) -> Problem? {
  // The problem has as many explanations as the total, and as many with each amount.
  claim every pin: Int {
    sets_of(amounts, unit_of(item_count), total, item_count else 0, pin)
      == if result is some(problem) { problem.explanations(pin) } else { 0 }
  }

  claim if result is some(problem) {
    problem.is_ready()
      and (every at: Int {
        problem.items_at(at) == if 0 <= at < amounts.size { 1 } else { 0 }
      })
      and every item in problem.optional { not item.is_flipped }
  }

  items = List.filled_by(amounts.size, position => {
    Item { position, weight: amounts[position], is_flipped: false }
  })

  var problem = Problem { items, target: total, picks: item_count }
  prove every pin: Int {
    problem.explanations(pin)
        == sets_of(amounts, unit_of(item_count), total, item_count else 0, pin)
      and problem.items_at(pin) == if 0 <= pin < amounts.size { 1 } else { 0 }
  } by {
    items_of_amounts(problem.items, amounts, unit_of(item_count), total, item_count else 0, pin)
  }

  is_possible = if item_count is none { problem.reduce_any_size() } else { problem.reduce_sized() }
  if is_possible and problem.divide_by_common_factor() { problem } else { none }
}

// The sum of the `count` lightest items, for each count from 0 to all of them.
pub fn Problem.lightest_sums(self) -> List<i128> {
  claim @has_lightest_sums(result)

  running_sums(@items)
}

pub spec fn Problem.has_lightest_sums(self, sums: [i128]) -> Bool {
  sums.size == @items.size + 1 and every count, sum in sums { sum == weight_of(@items[..count]) }
}

pub fn Problem.heaviest_sums(self) -> List<i128> {
  claim result.size == @items.size + 1
  claim every count, sum in result { sum == weight_of(@items[@items.size - count..]) }

  running_sums(@items.reversed())
}

// An upper bound on the number of sets, which counts every set of a size that could fit.
pub fn Problem.max_sets(self) -> Nat {
  proved require @is_ready()
  claim result.value() >= @sets(no_pin)

  largest_size = @picks else @most_that_fit()
  var of_size = nat(1), up_to_size = nat(1)
  for size in 1..largest_size + 1 {
    invariant of_size.value() == choose(@items.size, size - 1)
    invariant up_to_size.value() == choose_up_to(@items.size, size - 1)

    proof next_choice(@items.size, size)
    division =
      of_size.mul(nat(@items.size - size + 1)).div_rem(nat(size)) else panic("a size isn't zero")
    proof exact_quotient(
      division.quotient.value(),
      choose(@items.size, size),
      size,
      division.remainder.value(),
    )
    of_size = division.quotient
    up_to_size = up_to_size.add(of_size)
  }

  proof sized_sets_at_most(@items, @target, largest_size)
  proof if @picks is none { light_sets_at_most(@items, @target, largest_size) }
  if @picks is none { up_to_size } else { of_size }
}

// At least as many bits as `max_sets` has, but quick to work out however large that is. Of n items,
// there are at most 2^n sets, and at most (4n/k)^k that have up to k items.
pub fn Problem.max_bits(self) -> Int {
  proved require @is_ready()

  largest_size = @picks else @most_that_fit()
  if largest_size == 0 { return 1 }
  1 + min(@items.size, largest_size * ((@items.size / largest_size).bit_width() + 2))
}

fn Problem.most_that_fit(self) -> Int {
  proved require @target >= 0
  claim 0 <= result <= @items.size
  claim result == @items.size or weight_of(@items[..result + 1]) > @target

  (@lightest_sums().find_where(sum => sum > @target) else (@items.size + 1)) - 1
}

fn running_sums(items: [Item]) -> List<i128> {
  claim result.size == items.size + 1
  claim every count, sum in result { sum == weight_of(items[..count]) }

  var sums: List<i128> = [0]
  for at, item in items { sums.push(sums[at] + item.weight) }
  sums
}

// Returns false if there's no explanation.
fn Problem.reduce_any_size(edit self) -> Bool {
  proved require @picks is none and @optional.is_empty()
  proved require every item in @items { not item.is_flipped }
  claim @counts_the_same_as(old self) and every item in @optional { not item.is_flipped }
  claim if result { @is_ready() } else { @has_no_sets() }

  @flip_reversals()
  @set_zeros_aside()
  @sort()
  while @target >= 0 {
    invariant @picks is none and @is_in_order() and @counts_the_same_as(old self)

    @drop_heavier_than(@target)
    if 2 * @target <= @items.sum(item => item.weight) { return true }
    @complement()
  }

  prove every pin: Int { @sets(pin) == 0 } by { sum_in_range(@items, 0, @target, 0, pin) }
  false
}

// Start with every reversal included. Leaving one out then adds to the sum.
fn Problem.flip_reversals(edit self) {
  proved require @picks is none and every item in @items { not item.is_flipped }
  claim @is_rewrite_of(old self)
  claim every item in @items { item.weight > 0 or item.weight == 0 and not item.is_flipped }

  spec before = @items
  for at, edit item in @items {
    invariant @target == old @target - reversals(before[..at])

    if item.weight < 0 {
      @target -= item.weight
      item = Item { ..item, weight: -item.weight, is_flipped: true }
    }
  }

  prove every pin: Int {
    @sets(pin) == (old self).sets(pin) and holders(@items, pin) == holders(before, pin)
  } by {
    flip_reversals(before, @items, old @target, pin)
  }
}

fn Problem.set_zeros_aside(edit self) {
  proved require @picks is none and @optional.is_empty()
  claim @counts_the_same_as(old self) and @picks is none
  claim @items == (old @items).filter(item => item.weight != 0)
  claim @optional == (old @items).filter(item => item.weight == 0)

  @optional = @items.filter(item => item.weight == 0)
  @items.retain(item => item.weight != 0)
  prove every pin: Int {
    @explanations(pin) == (old self).explanations(pin)
      and @items_at(pin) == (old self).items_at(pin)
  } by {
    zeros_double(old @items, @target, pin)
  }
}

// Returns false if there's no explanation.
fn Problem.reduce_sized(edit self) -> Bool {
  proved require @picks is not none
  claim @counts_the_same_as(old self) and @optional == old @optional
  claim if result { @is_ready() } else { @has_no_sets() }

  loop {
    invariant @picks is not none and @counts_the_same_as(old self) and @optional == old @optional

    if not (0 <= @known_picks() <= @items.size) {
      prove every pin: Int { @sets(pin) == 0 } by {
        size_in_range(@items, 1, @target, @size(), pin)
      }

      return false
    }

    if 2 * @known_picks() > @items.size { @complement() }
    picks = @known_picks()

    // Measure the weights up from the lightest or down from the heaviest, whichever leaves the
    // smaller target.
    @shift_lightest_to_zero()
    heaviest: i128 = @items.last()?.weight else 0
    if heaviest * picks - @target < @target {
      @negate()
      @shift_lightest_to_zero()
    }

    if @target < 0 {
      prove every pin: Int { @sets(pin) == 0 } by { sum_in_range(@items, 1, @target, picks, pin) }
      return false
    }

    size_before = @items.size
    if picks == 2 {
      // Going by weight alone could take a whole pass for each item.
      @drop_unpaired()
    } else {
      // An item has to leave room for the lightest companions that it could have.
      @drop_heavier_than(if picks == 0 { -1 } else { @target - @lightest_sums()[picks - 1] })
    }

    if @items.size == size_before { return true }
  }
}

fn Problem.known_picks(self) -> Int { @picks else panic("only a sized problem asks") }

// Asks which items are left out, in place of which are picked.
fn Problem.complement(edit self) {
  claim @is_rewrite_of(old self) and @size() == @unit() * @items.size - (old self).size()
  claim if (old self).is_in_order() { @is_in_order() }

  @target = @items.sum(item => item.weight) - @target
  if @picks is some(picks) { @picks = @items.size - picks }
  for edit item in @items { item.is_flipped = not item.is_flipped }
  prove every pin: Int {
    @sets(pin) == (old self).sets(pin) and holders(@items, pin) == holders(old @items, pin)
  } by {
    flip_all(old @items, @items, @unit(), old @target, (old self).size(), pin)
    same_holders(old @items, @items, pin)
  }
}

fn Problem.negate(edit self) {
  claim @is_rewrite_of(old self) and @picks == old @picks

  @target = -@target
  for edit item in @items { item.weight = -item.weight }
  prove every pin: Int {
    @sets(pin) == (old self).sets(pin) and holders(@items, pin) == holders(old @items, pin)
  } by {
    scale(old @items, @items, -1, @unit(), old @target, @size(), pin)
  }
}

fn Problem.sort(edit self) {
  claim @is_rewrite_of(old self) and @picks == old @picks
  claim is_lightest_first(@items) and is_permutation(@items, old @items)

  @items.sort_by(item => item.weight)
  prove every pin: Int {
    @sets(pin) == (old self).sets(pin) and holders(@items, pin) == holders(old @items, pin)
  } by {
    reorder(@items, old @items, @unit(), @target, @size(), pin)
  }
}

// Every set has the same size, so taking the same from each weight takes the same from each sum.
fn Problem.shift_lightest_to_zero(edit self) {
  proved require @picks is not none
  claim @is_rewrite_of(old self) and @picks == old @picks and @is_in_order()

  @sort()
  spec sorted = self
  lightest = @items.first()?.weight else return
  @target -= lightest * @known_picks()
  for edit item in @items { item.weight -= lightest }
  prove every pin: Int {
    @sets(pin) == sorted.sets(pin) and holders(@items, pin) == holders(sorted.items, pin)
  } by {
    shift(sorted.items, @items, lightest, sorted.target, @size(), pin)
  }
}

fn Problem.drop_heavier_than(edit self, limit: i128) {
  proved require @is_in_order() and limit >= @max_weight()
  claim @counts_the_same_as(old self) and @is_in_order()
  claim @picks == old @picks and @target == old @target and @optional == old @optional

  kept = @items.partition_point(item => item.weight <= limit)
  @never_picked.append(@items.split_off(kept))
  prove every pin: Int {
    @explanations(pin) == (old self).explanations(pin)
      and @items_at(pin) == (old self).items_at(pin)
  } by {
    (old self).drop_from(kept, (old @items).size, pin)
  }
}

// With two picks, an item needs a partner that makes up the rest of the target.
fn Problem.drop_unpaired(edit self) {
  proved require @is_in_order() and @picks == 2
  claim @counts_the_same_as(old self) and @is_in_order()
  claim @picks == old @picks and @target == old @target and @optional == old @optional

  target = @target
  weights = Set.of(@items.map(item => item.weight))
  unpaired = @items.filter(item => not weights.has(target - item.weight))
  @items.retain(item => weights.has(target - item.weight))
  @never_picked.extend(unpaired)
  prove @items == (old @items).filter(item => is_among(weights, target - item.weight))
  prove unpaired == (old @items).filter(item => not is_among(weights, target - item.weight)) by {
    filter_same(
      old @items,
      item => not weights.has(target - item.weight),
      item => not is_among(weights, target - item.weight),
    )
  }

  prove every item in old @items { is_among(weights, item.weight) }
  prove every pin: Int {
    @explanations(pin) == (old self).explanations(pin)
      and @items_at(pin) == (old self).items_at(pin)
  } by {
    unpaired_are_unused(old @items, weights, target, target, 2, pin)
  }
}

// Amounts that are all whole dirhams, say, need a table a hundredth of the size. Returns false if
// the target doesn't share their factor.
fn Problem.divide_by_common_factor(edit self) -> Bool {
  proved require @is_ready()
  claim @is_rewrite_of(old self)
  claim if result { @is_ready() } else { @has_no_sets() }

  factor = common_factor(@items)
  prove every pin: Int {
    if not divides(factor, @target) { @sets(pin) == 0 }
  } by {
    off_the_factor(@items, factor, @unit(), @target, @size(), pin)
  }

  if factor == 0 { return @target == 0 }
  if @target % factor != 0 { return false }
  @target /= factor
  for edit item in @items { item.weight /= factor }
  prove every pin: Int {
    @sets(pin) == (old self).sets(pin) and holders(@items, pin) == holders(old @items, pin)
  } by {
    scale(@items, old @items, factor, @unit(), @target, @size(), pin)
  }

  true
}

fn common_factor(items: [Item]) -> i128 {
  proved require every item in items { item.weight >= 0 }
  claim result >= 0 and every item in items { divides(result, item.weight) }

  var factor: i128 = 0
  for item in items { factor = gcd(factor, item.weight) }
  factor
}

fn gcd(a: i128, b: i128) -> i128 {
  proved require a >= 0 and b >= 0
  claim result >= 0 and divides(result, a) and divides(result, b)

  if b == 0 { a } else { gcd(b, a % b) }
}
