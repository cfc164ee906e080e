// What was impossible about a table, and what a repair changed.

import ./eigen
import ./tables { Pair, Table }

pub data Term { label: Text, weight: F64 }

// A weighted sum of standardized variables to which a table gives a negative variance, as no real
// data could. The heaviest term is first, and the squares of the weights add up to 1.
pub data Conflict { terms: List<Term>, variance: F64 }

pub data Change { pair: Pair, before: F64, after: F64 }

// A variable with less weight than this is only in an eigenvector through rounding.
const least_weight = 1e-9

// Returns the combination with the most negative variance, or none if the table is valid.
pub fn find_conflict(original: Table) -> Conflict? {
  claim (result is none) == original.is_valid()
  claim if result is some(conflict) { conflict.terms.size > 0 and conflict.terms[0].weight > 0.0 }

  claim if result is some(conflict) {
    every k, term in conflict.terms {
      original.labels.has(term.label)
        and term.weight.abs() >= 1e-9
        and every earlier in conflict.terms[..k] { earlier.weight.abs() >= term.weight.abs() }
    }
  }

  if original.is_valid() { return none }
  lowest = eigen.decompose(original.rows)[0]
  var terms = List.filled_by(original.labels.size, i => Term {
    label: original.labels[i],
    weight: lowest.vector[i],
  })

  terms.retain(term => term.weight.abs() >= least_weight)
  terms.sort_by(term => -term.weight.abs())

  // Either sign gives the same variance, and a positive first term reads better.
  if terms[0].weight < 0.0 {
    terms = terms.map(term => Term { ..term, weight: -term.weight })
  }

  Conflict { terms, variance: lowest.value }
}

// Lists each pair whose correlation differs between two tables of the same variables, with the
// largest change first.
pub fn list_changes(original: Table, repaired: Table) -> List<Change> {
  proved require repaired.labels == original.labels
  claim were_all_made(result, original, repaired)
  claim leave_none_out(result, original, repaired)
  claim repeat_no_pair(result) and follow_the_order(result, original.labels)
  claim are_largest_first(result)

  var changes = List<Change>()
  for i, row in original.rows {
    invariant repeat_no_pair(changes)
    invariant every change in changes { not original.labels[i..].has(change.pair.first) }

    for j in i + 1..row.size {
      invariant repeat_no_pair(changes)
      invariant every change in changes {
        not original.labels[i + 1..].has(change.pair.first)
          and (change.pair.first != original.labels[i]
            or not original.labels[j..].has(change.pair.second))
      }

      after = repaired.rows[i][j]
      if after == row[j] { continue }
      pair = Pair(original.labels[i], original.labels[j])
      changes.push(Change { pair, before: row[j], after })
    }
  }

  changes.sort_by(change => -change.amount())
  changes
}

pub spec fn were_all_made(changes: [Change], original: Table, repaired: Table) -> Bool {
  every change in changes {
    change.before != change.after
      and original.get(change.pair.first, change.pair.second) is some(before)
      and repaired.get(change.pair.first, change.pair.second) is some(after)
      and identical(change.before, before)
      and identical(change.after, after)
  }
}

// Each pair that moved is listed, and is named in the table's order.
pub spec fn leave_none_out(changes: [Change], original: Table, repaired: Table) -> Bool {
  repaired.labels == original.labels and every i in 0..original.rows.size {
    every j in i + 1..original.rows.size {
      identical(repaired.rows[i][j], original.rows[i][j])
        or repaired.rows[i][j] == original.rows[i][j]
        or any change in changes {
          change.pair.first == original.labels[i] and change.pair.second == original.labels[j]
        }
    }
  }
}

pub spec fn repeat_no_pair(changes: [Change]) -> Bool {
  every k, change in changes {
    every other in 0..changes.size { other == k or changes[other].pair != change.pair }
  }
}

// Without this, a pair could be listed once in each order.
pub spec fn follow_the_order(changes: [Change], labels: [Text]) -> Bool {
  every change in changes {
    labels.find(change.pair.first) is some(i)
      and labels.find(change.pair.second) is some(j)
      and i < j
  }
}

// This doesn't call `amount`, so that it can't share a mistake with the sort.
pub spec fn are_largest_first(changes: [Change]) -> Bool {
  every k, later in changes {
    every earlier in changes[..k] {
      not ((earlier.after - earlier.before).abs() < (later.after - later.before).abs())
    }
  }
}

// How far the correlation moved, in either direction.
pub fn Change.amount(self) -> F64 { (@after - @before).abs() }

pub Change is Shown {
  fn text(self) -> Text {
    places = places_to_show(@amount())
    "{@pair}: {@before.to_fixed(places)} -> {@after.to_fixed(places)}"
  }
}

pub Conflict is Shown {
  fn text(self) -> Text {
    // Rounding the weights more coarsely than this could make their variance positive.
    precision = min(@variance.abs(), 1.0).sqrt() / F64(@terms.size)
    var sum = ""
    for i, term in @terms {
      if i > 0 {
        sum.add(if term.weight < 0.0 { " - " } else { " + " })
      }

      weight = if i > 0 { term.weight.abs() } else { term.weight }
      sum.add("{weight.to_fixed(places_to_show(min(weight.abs(), precision)))} * {term.label}")
    }

    "{sum} has variance {@variance.to_fixed(places_to_show(@variance))}"
  }
}

// Three decimal places, or as many as it takes for a small number not to look like zero.
fn places_to_show(number: F64) -> Int {
  for places in 3..17 {
    if number.abs() * F64(10).powi(places) >= 1.0 { return places }
  }

  17
}
