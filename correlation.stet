// Finds the nearest valid correlation table to an inconsistent one.

pub module

import ./src/explain
import ./src/search
import ./src/tables

pub type Table = tables.Table
pub type TableError = tables.TableError
pub type Pair = tables.Pair
pub type Change = explain.Change
pub type Conflict = explain.Conflict
pub type Term = explain.Term
pub type RepairError = search.RepairError

// Says what's impossible about a table without repairing it. Returns none if it's valid.
pub fn find_conflict(original: Table) -> Conflict? { explain.find_conflict(original) }

pub data Repair {
  table: Table,
  // Every correlation that moved, with the largest change first.
  changes: List<Change>,
  // What was impossible about the original, or none if it was valid.
  conflict: Conflict?,
  // How many times negative eigenvalues were removed.
  rounds: Int,
}

// Returns the valid table that's nearest to the original.
pub fn repair(original: Table, max_rounds: Size = 2_000) -> Repair fails RepairError {
  claim if succeeds {
    result.table.is_valid() and result.table.labels == original.labels
  }

  claim if succeeds { (result.conflict is none) == original.is_valid() }
  claim if original.is_valid() {
    succeeds and identical(result.table, original) and result.changes.is_empty()
  }

  if original.is_valid() {
    return Repair { table: original, changes: [], conflict: none, rounds: 0 }
  }

  (repaired, rounds) = search.nearest(original, max_rounds)
  changes = explain.list_changes(original, repaired)
  Repair { table: repaired, changes, conflict: find_conflict(original), rounds }
}

// Returns at most `count` changes, with the largest first.
pub fn Repair.largest_changes(self, count: Size) -> [Change] { @changes.first_items(count) }
