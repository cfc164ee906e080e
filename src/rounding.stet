// Rounds a repaired table in such a way that it stays valid.

import ./decimals { Places }
import ./locks { Locks }
import ./matrices
import ./tables { Table }

// With no eigenvalue below this, a caller's own Cholesky routine accepts a table.
const margin = 5e-9

// Returns a valid table near the repaired one whose entries all fit, or none if it finds none.
pub fn near_table(repaired: Table, locked: Locks, places: Places) -> Table? {
  rows = repaired.rows.map(row => row.map(entry => decimals.nearest(entry, places)))
  rounded = locked.restore(repaired, rows)
  if matrices.is_above(rounded.rows, margin) { rounded } else { none }
}
