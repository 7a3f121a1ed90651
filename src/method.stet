// Chooses between the two ways to count a problem's sets for one modulus.
import ./cost { Cost }
import ./dense
import ./modular { Modulus }
import ./problem { Problem, Residues }
import ./sparse

pub type Method = dense | sparse

// Returns the better method, and what it found. `forecast` is told the steps if that's the table.
//
// The dense method's cost is known in advance, but the sparse one's only shows as it runs. So that
// goes first, and gives up once the table looks like the better choice.
pub fn choose(
  problem: Problem,
  modulus: Modulus,
  budget: Cost,
  forecast: fn(i128),
) -> (Method, Residues) {
  proved require problem.is_ready()
  claim if succeeds { result.1.are_of(problem, modulus) }

  dense_steps = dense.steps_within(problem, budget) catch dense_shortage {
    residues = sparse.count(problem, modulus, budget) catch sparse_shortage {
      fail if dense_shortage is :time { dense_shortage } else { sparse_shortage }
    }

    return (:sparse, residues)
  }

  trial_budget = Cost { ..budget, steps: dense_steps / 2 }
  residues = sparse.count(problem, modulus, trial_budget) catch _ {
    forecast(dense_steps)
    return (:dense, dense.count(problem, modulus))
  }

  (:sparse, residues)
}

// Counts for another modulus, with the budget that the method was chosen for.
pub fn Method.count(self, problem: Problem, modulus: Modulus, budget: Cost) -> Residues {
  proved require problem.is_ready()
  claim if succeeds { result.are_of(problem, modulus) }

  match self {
    :dense => dense.count(problem, modulus)
    :sparse => sparse.count(problem, modulus, budget)
  }
}
