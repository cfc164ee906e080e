// The entries that have to keep their values, by position.

import ./links
import ./matrices { Matrix }
import ./tables { Pair, Table }

// A row and a column.
pub type Cell = (Int, Int)

pub fn cells_among(members: [Int]) -> List<Cell> { members.flat_map(i => members.map(j => (i, j))) }

pub type Locks { pub readonly cells: Set<Cell> }

pub fn Locks.new(cells: [Cell]) -> Locks { Locks { cells: Set.of(cells) } }

// Whether an entry is locked, in either order, or is on the diagonal.
pub fn Locks.requires(self, i: Int, j: Int) -> Bool {
  i == j or @cells.has((i, j)) or @cells.has((j, i))
}

// Lists the required entries in both halves of a table.
pub fn Locks.required_cells(self, size: Size) -> List<Cell> {
  claim every (i, j) in result { @requires(i, j) }

  var cells = List<Cell>()
  for i in 0..size {
    for j in 0..size {
      if @requires(i, j) { cells.push((i, j)) }
    }
  }

  cells
}

// Lists the locked entries above the diagonal, in order.
pub fn Locks.upper_cells(self, size: Size) -> List<Cell> {
  claim every (i, j) in result { i < j and @requires(i, j) }

  @required_cells(size).filter(((i, j)) => i < j)
}

// The locks among the variables at these positions, by their places in that list.
pub fn Locks.among(self, members: [Int]) -> Locks {
  Locks(@cells.filter_map(((i, j)) => (try members.find(i), try members.find(j))))
}

// Makes a table from a proposed matrix, with the original's required entries put back. Rounding
// may have taken another entry just beyond 1 or -1, so that's brought back too.
pub fn Locks.restore(self, original: Table, proposed: Matrix) -> Table {
  claim @are_kept(original, result) and tables.adds_none_beyond_one(original, result)

  restored = matrices.build(original.rows.size, (i, j) => if @requires(i, j) {
    original.rows[i][j]
  } else {
    proposed[i][j].clamp(-1.0, 1.0)
  })

  tables.from_lower_half(original.labels, restored)
}

// What has to be true of any table that a search returns.
pub spec fn Locks.allow_repair(self, original: Table, repaired: Table) -> Bool {
  repaired.is_valid()
    and @are_kept(original, repaired)
    and tables.adds_none_beyond_one(original, repaired)
}

pub spec fn Locks.are_kept(self, original: Table, repaired: Table) -> Bool {
  repaired.labels == original.labels and every i in 0..original.rows.size {
    every j in 0..original.rows.size {
      if @requires(i, j) { identical(repaired.rows[i][j], original.rows[i][j]) }
    }
  }
}

// What has to be true of any locks that a search names as impossible.
pub spec fn Locks.allow_blame(self, labels: [Text], named: [Pair]) -> Bool {
  @include(labels, named) and links.are_linked(labels, named)
}

// Whether each of these is a locked pair of two different variables.
spec fn Locks.include(self, labels: [Text], pairs: [Pair]) -> Bool {
  every pair in pairs {
    labels.find(pair.first) is some(i)
      and labels.find(pair.second) is some(j)
      and i != j
      and @requires(i, j)
  }
}
