// Finds the nearest valid correlation table to an inconsistent one.

pub module

import ./src/explain
import ./src/tables

pub type Table = tables.Table
pub type TableError = tables.TableError
pub type Pair = tables.Pair
pub type Change = explain.Change
pub type Conflict = explain.Conflict
pub type Term = explain.Term

// Says what's impossible about a table without repairing it. Returns none if it's valid.
pub fn find_conflict(original: Table) -> Conflict? { explain.find_conflict(original) }
