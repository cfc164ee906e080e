// Correlations that are too small to publish.

import ./decimals { Places }
import ./locks { Locks }
import ./matrices { Matrix }
import ./tables { Table }

pub type Cutoff = F64 where 0.0 <= it < 1.0

spec fn allows(entry: F64, cutoff: Cutoff) -> Bool {
  identical(entry, 0.0) or not (entry.abs() < cutoff)
}

pub spec fn allows_all(source: Table, locked: Locks, cutoff: Cutoff) -> Bool {
  every i in 0..source.rows.size {
    every j in 0..source.rows.size { locked.requires(i, j) or allows(source.rows[i][j], cutoff) }
  }
}

// Whether a table has nothing to set to zero. A negative zero counts, since it's printed with its
// sign.
pub fn has_none_small(source: Table, locked: Locks, cutoff: Cutoff) -> Bool {
  claim result == allows_all(source, locked, cutoff)

  for i, row in source.rows {
    for j, entry in row {
      if entry.abs() < cutoff and entry.bits() != 0 and not locked.requires(i, j) { return false }
    }
  }

  true
}

// Sets each free entry that's below the cutoff to zero. The result may not be valid.
pub fn blank(source: Table, locked: Locks, cutoff: Cutoff) -> Table {
  claim allows_all(result, locked, cutoff)

  rows = matrices.build(source.rows.size, (i, j) => {
    entry = source.rows[i][j]
    if entry.abs() < cutoff and not locked.requires(i, j) { 0.0 } else { entry }
  })

  tables.from_lower_half(source.labels, rows)
}

pub fn keeps_zeros(blanked: Table, changed: Table) -> Bool {
  for i, row in blanked.rows {
    for j, entry in row {
      if entry == 0.0 and changed.rows[i][j] != 0.0 { return false }
    }
  }

  true
}

// These locks, and one more on each entry whose size is below the limit.
pub fn with_cells_below(locked: Locks, rows: Matrix, limit: F64) -> Locks {
  var cells = locked.cells.keys()
  for i, row in rows {
    for j, entry in row[..i] {
      if entry.abs() < limit { cells.push((i, j)) }
    }
  }

  Locks(cells)
}

// The nearest number that fits, and is either zero or at least the cutoff in size.
pub fn nearest(entry: F64, places: Places, cutoff: Cutoff) -> F64 {
  claim allows(result, cutoff)
  claim if entry == 0.0 { result == 0.0 }

  rounded = decimals.nearest(entry, places)
  if not (rounded.abs() < cutoff) { return rounded }
  nearest_edge(entry, least_size(places, cutoff))
}

// The nearest of zero, `least` and its negative.
pub fn nearest_edge(entry: F64, least: F64) -> F64 {
  if entry > least / 2.0 { least } else if entry < -least / 2.0 { -least } else { 0.0 }
}

// The cutoff, rounded up to fit the places.
pub fn least_size(places: Places, cutoff: Cutoff) -> F64 {
  claim not (result < cutoff)

  var least = decimals.nearest(cutoff, places)
  while least < cutoff {
    least = decimals.nearest(least + decimals.step(places), places)
  }

  least
}
