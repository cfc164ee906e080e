// What was impossible about a table, and what a repair changed.

import ./eigen
import ./tables { Pair, Table }

pub data Term { label: Text, weight: F64 }

// A weighted sum of standardized variables to which a table gives a negative variance, as no real
// data could. The heaviest term is first, and the squares of the weights add up to 1.
pub data Conflict { terms: List<Term>, variance: F64 }

pub data Change { pair: Pair, before: F64, after: F64 }

// A variable with less weight than this is only in an eigenvector through rounding.
const least_weight = 1e-9

// Returns the combination with the most negative variance, or none if the table is valid.
pub fn find_conflict(original: Table) -> Conflict? {
  claim (result is none) == original.is_valid()

  if original.is_valid() { return none }
  lowest = eigen.decompose(original.rows)[0]
  var terms = List.filled_by(original.labels.size, i => Term {
    label: original.labels[i],
    weight: lowest.vector[i],
  })

  terms.retain(term => term.weight.abs() >= least_weight)
  terms.sort_by(term => -term.weight.abs())

  // Either sign gives the same variance, and a positive first term reads better.
  sign = terms[0].weight.sign()
  for edit term in terms { term.weight *= sign }
  Conflict { terms, variance: lowest.value }
}

// Lists each pair whose correlation differs between two tables of the same variables, with the
// largest change first.
pub fn list_changes(original: Table, repaired: Table) -> List<Change> {
  var changes = List<Change>()
  for i, row in original.rows {
    for j in i + 1..row.size {
      after = repaired.rows[i][j]
      if after == row[j] { continue }
      pair = Pair(original.labels[i], original.labels[j])
      changes.push(Change { pair, before: row[j], after })
    }
  }

  changes.sort_by(change => -change.amount())
  changes
}

// How far the correlation moved, in either direction.
pub fn Change.amount(self) -> F64 { (@after - @before).abs() }

pub Change is Shown {
  fn text(self) -> Text {
    places = places_to_show(@amount())
    "{@pair}: {@before.to_fixed(places)} -> {@after.to_fixed(places)}"
  }
}

pub Conflict is Shown {
  fn text(self) -> Text {
    var sum = ""
    for i, term in @terms {
      if i > 0 {
        sum.add(if term.weight < 0.0 { " - " } else { " + " })
      }

      weight = if i > 0 { term.weight.abs() } else { term.weight }
      sum.add("{weight.to_fixed(places_to_show(weight))} * {term.label}")
    }

    "{sum} has variance {@variance.to_fixed(places_to_show(@variance))}"
  }
}

// Three decimal places, or as many as it takes for a small number not to look like zero.
fn places_to_show(number: F64) -> Int {
  for places in 3..17 {
    if number.abs() * F64(10).powi(places) >= 1.0 { return places }
  }

  17
}
