// Finds the nearest valid correlation table to an inconsistent one.

pub module

import ./src/blanking
import ./src/decimals
import ./src/explain
import ./src/failures
import ./src/links
import ./src/locks as locking
import ./src/rounding
import ./src/rules
import ./src/search
import ./src/tables
import ./src/zeros

pub type Table = tables.Table
pub type TableError = tables.TableError
pub type Pair = tables.Pair
pub type Change = explain.Change
pub type Conflict = explain.Conflict
pub type Term = explain.Term
pub type RepairError = failures.RepairError
pub type PublishError = failures.PublishError

// Says what's impossible about a table without repairing it. Returns none if it's valid.
pub fn find_conflict(original: Table) -> Conflict? { explain.find_conflict(original) }

pub data Repair {
  table: Table,
  // Every correlation that moved, with the largest change first.
  changes: List<Change>,
  // What was impossible about the original, or none if it was valid.
  conflict: Conflict?,
  // How many times negative eigenvalues were removed.
  rounds: Int,
}

// Returns the valid table that's nearest to the original, and has its values for the locked pairs.
//
// A change to the correlation of two variables costs its square, times the trust in each of them. A
// variable that `trust` leaves out has a trust of 1.
pub fn repair(
  original: Table,
  trust: Map<Text, F64> = Map(),
  locks: [Pair] = [],
  max_rounds: Size = 10_000,
) -> Repair fails RepairError {
  claim if succeeds { rules.can_replace(original, result.table, locks) }
  claim if succeeds {
    rules.are_true_changes(result.changes, original, result.table)
  }

  claim if succeeds { (result.conflict is none) == original.is_valid() }
  claim if succeeds { identical(result.conflict, find_conflict(original)) }

  // The factoring check alone would let rounding take a correlation just beyond 1.
  claim if succeeds { tables.adds_none_beyond_one(original, result.table) }

  claim if fails :impossible_locks(named) {
    every pair in named { rules.has_lock(locks, pair.first, pair.second) }
  }

  claim if fails :impossible_locks(named) { links.are_linked(original.labels, named) }

  spec is_well_formed = rules.are_usable(original, trust, locks)
  claim if not is_well_formed { fails }
  claim if is_well_formed and original.is_valid() {
    succeeds and identical(result.table, original) and result.changes.is_empty()
  }

  weights = trust_by_position(original, trust)
  cells = locks_by_position(original, locks)
  if original.is_valid() {
    return Repair { table: original, changes: [], conflict: none, rounds: 0 }
  }

  (repaired, rounds) = search.nearest(original, weights, locking.Locks(cells), max_rounds)
  changes = explain.list_changes(original, repaired)
  Repair { table: repaired, changes, conflict: find_conflict(original), rounds }
}

fn trust_by_position(original: Table, trust: Map<Text, F64>) -> List<F64> fails RepairError {
  var weights = List.filled(original.labels.size, 1.0)
  for label, weight in trust {
    if not weight.is_finite() or weight <= 0.0 { fail :invalid_trust(label) }
    weights[position(original, label)] = weight
  }

  weights
}

fn locks_by_position(original: Table, locks: [Pair]) -> List<locking.Cell> fails RepairError {
  claim succeeds == rules.has_labels_of(original, locks)
  claim if succeeds {
    result.size == locks.size and every k, pair in locks {
      original.labels.find(pair.first) == result[k].0
        and original.labels.find(pair.second) == result[k].1
    }
  }

  var cells = List<locking.Cell>()
  for pair in locks {
    cells.push((position(original, pair.first), position(original, pair.second)))
  }

  cells
}

fn position(original: Table, label: Str) -> Int fails RepairError {
  original.labels.find(label) else fail :unknown_label(label)
}

// Returns at most `count` changes, with the largest first.
pub fn Repair.largest_changes(self, count: Size) -> [Change] {
  claim identical(result, @changes[..min(count, @changes.size)])

  @changes.first_items(count)
}

pub data Publication {
  table: Table,
  // Every correlation that moved, even if only by rounding, with the largest change first.
  changes: List<Change>,
  // What was impossible about the original, or none if it was valid.
  conflict: Conflict?,
}

// Returns a valid table near the original that can be printed at 1 to 8 decimal places, and read
// back, without changing. A correlation that would be published with a size below `cutoff` is zero
// instead, unless it's locked. The other arguments are those of `repair`.
pub fn publish(
  original: Table,
  places: Int,
  trust: Map<Text, F64> = Map(),
  locks: [Pair] = [],
  max_rounds: Size = 10_000,
  cutoff: F64 = 0.0,
) -> Publication fails PublishError | RepairError {
  claim if succeeds { rules.can_replace(original, result.table, locks) }
  claim if succeeds {
    rules.are_true_changes(result.changes, original, result.table)
  }

  claim if succeeds { (result.conflict is none) == original.is_valid() }
  claim if succeeds { identical(result.conflict, find_conflict(original)) }

  claim if succeeds { 1 <= places <= 8 and rules.reads_back(result.table, places) }
  claim if succeeds { rules.meets_cutoff(result.table, locks, cutoff) }
  claim if succeeds { tables.keeps_parts_unrelated(original, result.table) }

  spec is_well_formed =
    1 <= places <= 8 and 0.0 <= cutoff < 1.0 and rules.are_usable(original, trust, locks)
  claim if not is_well_formed { fails }
  claim (fails PublishError.cutoff_out_of_range(_))
    == (1 <= places <= 8 and not (0.0 <= cutoff < 1.0))

  spec is_ready = original.is_valid()
    and rules.reads_back(original, places)
    and rules.meets_cutoff(original, locks, cutoff)

  // With the claims above, this means that publishing a result again changes nothing.
  claim if is_well_formed and is_ready {
    succeeds and identical(result.table, original) and result.changes.is_empty()
  }

  if decimals.Places.of(places) is none { fail PublishError.places_out_of_range(places) }
  if blanking.Cutoff.of(cutoff) is none { fail PublishError.cutoff_out_of_range(cutoff) }
  weights = trust_by_position(original, trust)
  locked = locking.Locks(locks_by_position(original, locks))
  prove every i, first in original.labels {
    every j, second in original.labels {
      locked.requires(i, j) == (i == j or rules.has_lock(locks, first, second))
    }
  }

  unfit = decimals.unfit_locks(original, locked, places)
  if not unfit.is_empty() { fail PublishError.locks_do_not_fit(unfit) }
  needs_no_rounding = original.is_valid() and decimals.all_fit(original, places)
  if needs_no_rounding and blanking.has_none_small(original, locked, cutoff) {
    return Publication { table: original, changes: [], conflict: none }
  }

  repaired = repair(original, trust, locks, max_rounds)
  plain = if needs_no_rounding {
    original
  } else {
    rounding.near_table(original, repaired.table, weights, locked, places)
      else fail PublishError.no_table_found(places)
  }

  published = zeros.without_small(original, plain, weights, locked, places, cutoff)
    else fail PublishError.no_table_found(places)
  if not decimals.all_fit(published, places) {
    panic("every entry is rounded, or a lock that fits")
  }

  changes = explain.list_changes(original, published)
  Publication { table: published, changes, conflict: repaired.conflict }
}

// Returns at most `count` changes, with the largest first.
pub fn Publication.largest_changes(self, count: Size) -> [Change] {
  claim identical(result, @changes[..min(count, @changes.size)])

  @changes.first_items(count)
}
