// Alternating projections with Dykstra's correction, as in Higham's "Computing the nearest
// correlation matrix" (2002).
//
// Each round removes the negative eigenvalues, and then restores the required entries. Done
// naively, that ends at some valid table. It ends at the nearest one if each round starts again
// from the original, plus a correction that adds up what all the restoring has done so far.

import ./alternation { Alternation }
import ./blame
import ./eigen
import ./failures { RepairError }
import ./forced
import ./locks { Locks }
import ./margin
import ./newton
import ./projection { Problem, Projected }
import ./tables { Table }

// Rounding can keep the search from ever reaching its tolerance. If it has come this close, and
// then goes this many rounds without coming closer, its closest round is polished instead.
const close_enough = 1e-5
const patience = 500

type Closest { projected: Projected, round: Int }

// Returns the nearest valid table, and the number of rounds that it took.
pub fn nearest(original: Table, trust: [F64], locked: Locks, max_rounds: Size) -> (Table, Int)
    fails RepairError {
  claim if succeeds { locked.allow_repair(original, result.0) }
  claim if fails :impossible_locks(named) { locked.allow_blame(original.labels, named) }

  if blame.plain_mistake(original, locked) is some(pairs) { fail :impossible_locks(pairs) }
  if forced.with_forced_entries(original, locked) is some((filled, more_locks)) {
    // A failure here could blame locks that the caller never set, so the search below names them.
    { return solve(filled, trust, more_locks, max_rounds) } catch :impossible_locks(_) {}
  }

  solve(original, trust, locked, max_rounds)
}

fn solve(original: Table, trust: [F64], locked: Locks, max_rounds: Size) -> (Table, Int)
    fails RepairError {
  claim if succeeds { locked.allow_repair(original, result.0) }
  claim if fails :impossible_locks(named) { locked.allow_blame(original.labels, named) }

  problem = Problem(original, trust, locked, :nearly_flat)
  var used = 0

  // Newton's method costs more, so it waits until the usual search has taken nearly as long. If it
  // fails too, the usual search gets the rounds that are left.
  if newton.cost_in_rounds(original.rows.size, locked) is some(cost)
      and max(cost, patience) <= max_rounds / 2 {
    {
      return attempt(problem, original, trust, locked, 0, max(cost, patience))
    } catch :not_converged(rounds) {
      used = rounds
    }

    {
      return newton.nearest(original, trust, locked, used, max_rounds)
    } catch :not_converged(rounds) {
      used = rounds
    }
  }

  if not problem.has_inexact_pins {
    return attempt(problem, original, trust, locked, used, max_rounds)
  }

  // Whether the locks can hold may hang on the trace of freedom that pinning took away, so half of
  // the rounds are kept for a second try.
  attempt(problem, original, trust, locked, used, max_rounds / 2) catch :not_converged(rounds) {
    unpinned = Problem(original, trust, locked, :exactly_flat)
    attempt(unpinned, original, trust, locked, rounds, max_rounds)
  }
}

// Around thin locks, the margin or a pin can drag a free entry far from the nearest table's. The
// nearness check overlooks that if other variables are trusted far more. So the same margin and
// pins also have to pass it under equal trust, where every entry counts alike.
fn attempt(
  problem: Problem,
  original: Table,
  trust: [F64],
  locked: Locks,
  rounds_used: Int,
  max_rounds: Size,
) -> (Table, Int) fails RepairError {
  claim if succeeds { locked.allow_repair(original, result.0) }
  claim if fails :impossible_locks(named) { locked.allow_blame(original.labels, named) }

  found = alternate(problem, original, locked, rounds_used, max_rounds)
  if problem.has_thin_locks and trust.min() != trust.max() {
    // The check has rounds of its own, so that a search that needed most of them can still pass.
    even = Problem(original, trust.map(_ => 1.0), locked, problem.pinning)
    _ = alternate(even, original, locked, rounds_used, max_rounds)
  }

  found
}

fn alternate(
  problem: Problem,
  original: Table,
  locked: Locks,
  rounds_used: Int,
  max_rounds: Size,
) -> (Table, Int) fails RepairError {
  claim if succeeds { locked.allow_repair(original, result.0) }
  claim if fails :impossible_locks(named) { locked.allow_blame(original.labels, named) }

  var projections = Alternation(problem), round = rounds_used
  var closest: Closest? = none
  while round < max_rounds {
    round += 1
    projected = projections.next_round() else break
    if projected.error <= problem.tolerance {
      restored = locked.restore(original, projected.matrix)
      if restored.is_valid() {
        if problem.is_near_enough(projected, restored.rows) { return (restored, round) }
        fail :not_converged(round)
      }
    }

    // If the locks are impossible, the correction grows without limit, until this can show it.
    if blame.impossible_locks(original, locked, projected.removed) is some(pairs) {
      fail :impossible_locks(pairs)
    }

    if projected.error < (closest?.projected.error else close_enough) {
      closest = Closest { projected, round }
    }

    if closest is some(best) and round - best.round >= patience { break }
  }

  best = closest else fail :not_converged(round)
  polish(problem, best.projected, original, locked, round, max_rounds)
}

// Alternates with no correction, which leads from a nearly valid matrix to a valid one close by.
fn polish(
  problem: Problem,
  start: Projected,
  original: Table,
  locked: Locks,
  rounds_used: Int,
  max_rounds: Size,
) -> (Table, Int) fails RepairError {
  claim if succeeds { locked.allow_repair(original, result.0) }
  claim if fails :impossible_locks(named) { locked.allow_blame(original.labels, named) }

  var rows = locked.restore(original, start.matrix).rows
  for round in rounds_used + 1..=max_rounds {
    kept = eigen.compose(rows.size, eigen.decompose(rows), value => max(value, 0.0))
    restored = locked.restore(original, kept)
    if restored.is_valid() {
      if not problem.is_near_enough(start, restored.rows) { fail :not_converged(round) }
      return margin.add(original, locked, restored, round, max_rounds, raised => {
        problem.is_near_enough(start, raised)
      })
    }

    rows = restored.rows
  }

  fail :not_converged(max_rounds)
}
