// Gives a repaired table the margin that the usual search would have given its eigenvalues.
//
// Newton's method and the polish end at a singular table even if the locks leave plenty of room,
// and a caller's own Cholesky routine would refuse that. So their table is repaired once more. It
// has only a hair to move, so trust hardly matters, and equal trust settles soonest.

import ./alternation { Alternation }
import ./locks { Locks }
import ./matrices { Matrix }
import ./projection { Problem }
import ./tables { Table }

// If it takes longer than this, the locks probably leave no room for a margin.
const most_rounds = 200

// Around thin locks a margin can drag an entry further than this, and then it isn't worth having.
// The nearness check may overlook that, if the entry has little trust.
const most_change = 1e-4

// Returns the table with a margin if it finds one that's still near enough, and otherwise the table
// as it was. It also returns the rounds that have now been used.
pub fn add(
  original: Table,
  locked: Locks,
  repaired: Table,
  rounds_used: Int,
  max_rounds: Size,
  is_near_enough: fn(Matrix) -> Bool,
) -> (Table, Int) {
  proved require locked.allow_repair(original, repaired)
  claim locked.allow_repair(original, result.0)

  // Locks that only hold through the allowance for rounding may be refused here.
  problem = Problem(repaired, repaired.rows.map(_ => 1.0), locked, :exactly_flat) catch _ {
    return (repaired, rounds_used)
  }

  var projections = Alternation(problem), round = rounds_used
  while round < min(max_rounds, rounds_used + most_rounds) {
    round += 1
    projected = projections.next_round() else break
    if projected.error <= problem.tolerance {
      raised = locked.restore(original, projected.matrix)
      is_slight = matrices.largest_difference(raised.rows, repaired.rows) <= most_change
      if is_slight and raised.is_valid() and is_near_enough(raised.rows) { return (raised, round) }
      break
    }
  }

  (repaired, round)
}
