import math
import random
import ./checks { variance_of }
import ./reference
import ./samples { labeled, triangle }

fn conflict_text(original: Table) -> Text? { find_conflict(original).map(found => "{found}") }

test "a valid table has no conflict, even if it's singular" {
  expect find_conflict(triangle(0.5, 0.5, each(0.2, -0.5))) is none
}

test "a conflict leaves out the variables that have no part in it" {
  original = labeled([
    [1.0, 0.0, 0.9, -0.3],
    [0.0, 1.0, 0.0, 0.0],
    [0.9, 0.0, 1.0, 0.7],
    [-0.3, 0.0, 0.7, 1.0],
  ])

  conflict = find_conflict(original) else panic("the table isn't valid")
  expect conflict.terms.map(term => (term.label, term.weight > 0.0))
    == [("v2", true), ("v0", false), ("v3", false)]
}

test "a conflict reads as a formula, and a tiny variance doesn't read as zero" {
  expect conflict_text(triangle(0.9, -1.2, 0.0))
    == "0.707 * v0 + 0.566 * v2 - 0.424 * v1 has variance -0.500"
  expect conflict_text(triangle(0.6000012, 0.8000016, 0.0))
    == "0.7071 * v0 - 0.5657 * v2 - 0.4243 * v1 has variance -0.000002"
}

// Reads the formula back, as someone who checked it by hand would.
fn expect_true_formula(original: Table) {
  text = conflict_text(original) else return
  words = text.replace("- ", "-").replace("+ ", "").words().map(word => copy word)
  terms = words[..words.size - 3].chunks(3).map(term => Term {
    label: term[2],
    weight: term[0].to_float() else panic("a term starts with its weight"),
  })

  expect variance_of(terms, original) < 0.0
}

test "the formula that's printed for a barely invalid table has a negative variance" {
  original = triangle(0.6, 0.8, -1e-8)
  expect not original.is_valid()
  expect_true_formula(original)
}

fn expect_true_conflict(original: Table) {
  conflict = find_conflict(original) else {
    expect reference.is_above(original.rows, -1.1e-13 * F64(original.rows.size))
    return
  }

  terms = conflict.terms
  expect Set.of(terms.map(term => term.label)).size == terms.size and terms[0].weight > 0.0
  expect terms.map(term => -term.weight.abs()).is_sorted()
  expect terms.all(term => term.weight.abs() >= 1e-9)
  expect (math.sum_of(terms, term => term.weight * term.weight) - 1.0).abs() <= 1e-14

  variance = variance_of(terms, original)
  rounding = 1e-14 * F64(original.rows.size) * max(1.0, -variance)
  expect variance < 0.0 and (variance - conflict.variance).abs() <= rounding

  // No other combination has a lower variance.
  expect reference.is_above(original.rows, variance - rounding)
  expect_true_formula(original)
}

test "the conflict in guesses is the most negative combination, scaled and in order" (seed: u32) {
  var rng = random.new(seed)
  size = rng.between(3, 40)
  expect_true_conflict(samples.guessed(edit rng, size))
}

test "the conflict from one wrong entry is true, however small or large the mistake" (seed: u32) {
  var rng = random.new(seed)
  size = rng.between(2, 20)
  observations = rng.between(1, size)
  truth = samples.measured(edit rng, size, observations)
  i = rng.between(1, size - 1)
  j = rng.below(i)
  for mistake in [1e-12, -1e-11, 1e-8, -1e-3, 2.0, -1e9, 1e200] {
    var rows = copy truth.rows
    rows[i][j] += mistake
    expect_true_conflict(tables.from_lower_half(truth.labels, rows))
  }
}

test "a conflict is still true when its weights tie, or several combinations do" {
  entry = each(-0.9, 1.5)
  expect_true_conflict(samples.alike(each(3, 4, 12), entry))
}

test "a weight is left out of a conflict only if it's below 1e-9" {
  // The weight of v2 is its correlation with v0, over the root of 8.
  expect find_conflict(triangle(2.0, 2.9e-9, 0.0))?.terms.size == 3
  expect find_conflict(triangle(2.0, 2.8e-9, 0.0))?.terms.size == 2
}

test "changes are listed largest first, without the entries that stayed" {
  changes = list_changes(triangle(0.1, 0.2, 0.3), triangle(0.10002, 0.2, -0.4))
  expect changes.map(change => "{change}")
    == ["v1 and v2: 0.300 -> -0.400", "v0 and v1: 0.10000 -> 0.10002"]
}
