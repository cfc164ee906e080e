// Variables that are locked at 1 or -1 are copies, and have the same entries but for their signs.

import ./links
import ./locks { Locks }
import ./matrices { Matrix }
import ./tables { Table }

// Relates a table to the merged one, which only has the first of each set of copies.
pub type Copies {
  sets: List<List<Int>>,
  // Each variable's position in the merged table, and its correlation with the one that's there.
  positions: List<Int>,
  signs: List<F64>,
}

// Returns none if there are no copies.
pub fn find(valid: Table, locked: Locks) -> Copies? {
  size = valid.rows.size
  cells = locked.upper_cells(size).filter(((i, j)) => valid.rows[i][j].abs() == 1.0)
  if cells.is_empty() { return none }
  roots = links.roots(size, cells)
  sets = links.sets(roots)
  Copies {
    positions: roots.map(root => sets.count(members => members[0] < root)),
    signs: List.filled_by(size, i => F64(1).copysign(valid.rows[i][roots[i]])),
    sets,
  }
}

pub fn Copies.merge(self, source: Table) -> Table {
  tables.among(source, @sets.map(members => members[0]))
}

pub fn Copies.merge_locks(self, locked: Locks) -> Locks {
  Locks(locked.cells.map(((i, j)) => (@positions[i], @positions[j])))
}

// A sum would be truer to the cost, but then a copy could change which zeros are kept.
pub fn Copies.merge_trust(self, trust: [F64]) -> List<F64> {
  @sets.map(members => members.map(i => trust[i]).max() else panic("a set has its root"))
}

// Gives each copy its entries from a merged table.
pub fn Copies.expand(self, merged: Table) -> Matrix {
  matrices.build(
    @signs.size,
    (i, j) => @signs[i] * @signs[j] * merged.rows[@positions[i]][@positions[j]],
  )
}
