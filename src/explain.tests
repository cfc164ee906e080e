import ./samples { labeled, triangle }

fn conflict_text(original: Table) -> Text? { find_conflict(original).map(found => "{found}") }

test "a valid table has no conflict, even if it's singular" {
  expect find_conflict(triangle(0.5, 0.5, each(0.2, -0.5))) is none
}

test "a conflict leaves out the variables that have no part in it" {
  original = labeled([
    [1.0, 0.0, 0.9, -0.3],
    [0.0, 1.0, 0.0, 0.0],
    [0.9, 0.0, 1.0, 0.7],
    [-0.3, 0.0, 0.7, 1.0],
  ])

  conflict = find_conflict(original) else panic("the table isn't valid")
  expect conflict.terms.map(term => (term.label, term.weight > 0.0))
    == [("v2", true), ("v0", false), ("v3", false)]
}

test "a conflict reads as a formula, and a tiny variance doesn't read as zero" {
  expect conflict_text(triangle(0.9, -1.2, 0.0))
    == "0.707 * v0 + 0.566 * v2 - 0.424 * v1 has variance -0.500"
  expect conflict_text(triangle(0.6000012, 0.8000016, 0.0))
    == "0.707 * v0 - 0.566 * v2 - 0.424 * v1 has variance -0.000002"
}

test "changes are listed largest first, without the entries that stayed" {
  changes = list_changes(triangle(0.1, 0.2, 0.3), triangle(0.10002, 0.2, -0.4))
  expect changes.map(change => "{change}")
    == ["v1 and v2: 0.300 -> -0.400", "v0 and v1: 0.10000 -> 0.10002"]
}
