// The slow and obvious way to find explanations, and questions to try it on. It calls nothing of
// the program's.
import random

pub data Question { amounts: List<Int>, total: Int, item_count: Int? }

// Lists every explanation, as the positions of its amounts.
pub fn Question.explanations(self) -> List<List<Int>> {
  var found = List<List<Int>>()
  for mask in 0..1 << @amounts.size {
    var positions = List<Int>(), sum: i128 = 0
    for position, amount in @amounts {
      if ((mask >> position) & 1) == 1 {
        positions.push(position)
        sum += amount
      }
    }

    if sum == @total and (@item_count is none or @item_count == positions.size) {
      found.push(positions)
    }
  }

  found
}

// Makes a question with up to 10 amounts, of at most `scale` times a small factor. Most totals are
// a real subset's, and zeros, reversals and equal amounts are common.
pub fn random_question(edit rng: random.Rng, scale: Int) -> Question {
  factor = [1, 1, 1, 5][rng.below(4)]
  lowest = [0, 1, scale / 2, -scale / 4, -scale][rng.below(5)]
  var amounts = List<Int>(), total = 0, item_count = 0
  for _ in 0..rng.below(11) {
    amount = match rng.below(12) {
      0 => 0
      1 | 2 if not amounts.is_empty() => amounts[rng.below(amounts.size)]
      3 if not amounts.is_empty() => -amounts[rng.below(amounts.size)]
      else => factor * (lowest + rng.below(scale - lowest + 1))
    }

    amounts.push(amount)
    if rng.below(2) == 0 {
      total += amount
      item_count += 1
    }
  }

  if rng.below(6) == 0 { total += rng.below(5) - 2 }
  if rng.below(6) == 0 { item_count = rng.below(12) }
  Question { amounts, total, item_count: if rng.below(2) == 0 { item_count } else { none } }
}

// Lists the sets of `weights` that reach `target`. Returns how many there are, and how many have
// each weight, both modulo `modulus`.
pub fn residues(weights: [i128], target: i128, picks: Int?, modulus: Int) -> (Int, List<Int>) {
  question = Question { amounts: weights.map(w => Int(w)), total: Int(target), item_count: picks }
  sets = question.explanations()
  (
    sets.size % modulus,
    List.filled_by(weights.size, at => sets.count(set => set.has(at)) % modulus),
  )
}
