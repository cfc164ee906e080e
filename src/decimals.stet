// Entries that can be written exactly with a set number of decimal places.

import ./locks { Locks }
import ./tables { Pair, Table }

pub type Places = Int where 1 <= it <= 8

// One unit in the last place.
pub fn step(places: Places) -> F64 { F64.from_decimal(1, -places) }

// Whether printing an entry and reading it back gives the same number.
pub fn fits(entry: F64, places: Places) -> Bool { entry.to_fixed(places).to_float() == entry }

pub fn all_fit(source: Table, places: Places) -> Bool {
  source.rows.all(row => row.all(entry => fits(entry, places)))
}

// The nearest number that fits. It's never negative zero, which would be printed with its sign.
pub fn nearest(entry: F64, places: Places) -> F64 {
  claim if entry == 0.0 { result == 0.0 }

  rounded = entry.round_to(places)
  if rounded == 0.0 { 0.0 } else { rounded }
}

// Names each locked pair whose entry doesn't fit, in the table's order.
pub fn unfit_locks(original: Table, locked: Locks, places: Places) -> List<Pair> {
  var pairs = List<Pair>()
  for i, row in original.rows {
    for j in i + 1..row.size {
      if locked.requires(i, j) and not fits(row[j], places) {
        pairs.push(Pair(original.labels[i], original.labels[j]))
      }
    }
  }

  pairs
}
