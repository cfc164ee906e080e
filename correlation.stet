// Finds the nearest valid correlation table to an inconsistent one.

pub module

import ./src/tables

pub type Table = tables.Table
pub type TableError = tables.TableError
pub type Pair = tables.Pair
