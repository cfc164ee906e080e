// A labeled table of correlations, which may or may not be able to hold together.

import ./matrices { Matrix }

pub type Table { pub readonly labels: List<Text>, pub readonly rows: List<List<F64>> }
  claim @rows.size == @labels.size and every row in @rows { row.size == @labels.size }
  claim are_distinct(@labels)
  claim every i in 0..@rows.size { @rows[i][i] == 1.0 }
  claim every i in 0..@rows.size {
    every j in 0..@rows.size { identical(@rows[i][j], @rows[j][i]) }
  }

spec fn are_distinct(labels: [Text]) -> Bool {
  every i in 0..labels.size {
    every j in 0..i { labels[i] != labels[j] }
  }
}

pub data Pair { first: Text, second: Text }

pub fn Pair.new(first: Str, second: Str) -> Pair { Pair { first, second } }

pub Pair is Shown {
  fn text(self) -> Text { "{@first} and {@second}" }
}

pub type TableError =
  | repeated_label(Text)
  | wrong_row_count
  | wrong_row_size(Text)
  | not_finite(Pair)
  | diagonal_not_one(Text)
  | not_symmetric(Pair)

pub TableError is Shown {
  fn text(self) -> Text {
    match self {
      :repeated_label(label) => "two variables are labeled {label}"
      :wrong_row_count => "the table needs one row for each label"
      :wrong_row_size(label) => "the row for {label} needs one entry for each label"
      :not_finite(pair) => "the correlation of {pair} isn't a finite number"
      :diagonal_not_one(label) => "the correlation of {label} with itself isn't 1"
      :not_symmetric(pair) => "the table has two different correlations for {pair}"
    }
  }
}

// Computed tables often miss symmetry or a diagonal of ones by a rounding error. This is enough for
// one that was computed in single precision.
const input_rounding = 1e-6

// Makes a table from a row for each label. Where the two halves differ only by rounding, the lower
// one is kept. An entry outside -1 to 1 is accepted, as one more thing to repair.
pub fn Table.new(labels: [Text], rows: [List<F64>]) -> Table fails TableError {
  claim succeeds == (are_distinct(labels) and is_square(rows, labels.size) and is_tidy(rows))
  claim if succeeds { result.labels == labels }
  claim if succeeds {
    every i in 0..rows.size {
      every j in 0..i { identical(result.rows[i][j], rows[i][j]) }
    }
  }

  if rows.size != labels.size { fail :wrong_row_count }
  if rows.find_where(row => row.size != labels.size) is some(i) { fail :wrong_row_size(labels[i]) }
  check_labels(labels)
  check_entries(labels, rows)
  from_lower_half(labels, rows)
}

spec fn is_square(rows: [List<F64>], size: Int) -> Bool {
  rows.size == size and every row in rows { row.size == size }
}

// Whether square rows are finite, and are symmetric with a diagonal of ones but for rounding.
spec fn is_tidy(rows: [List<F64>]) -> Bool {
  every i, row in rows {
    not ((row[i] - 1.0).abs() > 1e-6) and every j, entry in row {
      entry.is_finite() and not (j < i and (entry - rows[j][i]).abs() > 1e-6)
    }
  }
}

fn check_labels(labels: [Text]) fails TableError {
  claim succeeds == are_distinct(labels)

  for i, label in labels {
    if labels[..i].has(label) { fail :repeated_label(label) }
  }
}

// A wrong diagonal suggests covariances or percentages, and halves that disagree suggest a typing
// mistake. Repairing either would hide it.
fn check_entries(labels: [Text], rows: [List<F64>]) fails TableError {
  for i, row in rows {
    for j, entry in row {
      if not entry.is_finite() { fail :not_finite(Pair(labels[i], labels[j])) }
      if j < i and (entry - rows[j][i]).abs() > input_rounding {
        fail :not_symmetric(Pair(labels[j], labels[i]))
      }
    }

    if (row[i] - 1.0).abs() > input_rounding { fail :diagonal_not_one(labels[i]) }
  }
}

// Makes a table from the entries below a matrix's diagonal.
pub fn from_lower_half(labels: [Text], matrix: [List<F64>]) -> Table {
  proved require are_distinct(labels)
  claim result.labels == labels
  claim every i in 0..labels.size {
    every j in 0..i { identical(result.rows[i][j], matrix[i][j]) }
  }

  rows =
    matrices.build(labels.size, (i, j) => if i == j { 1.0 } else { matrix[max(i, j)][min(i, j)] })
  Table { labels, rows }
}

// The table of just the variables at these positions, which have to differ.
pub fn among(source: Table, members: [Int]) -> Table {
  labels = members.map(i => source.labels[i])
  check_labels(labels) catch _ { panic("the members differ") }
  from_lower_half(labels, matrices.submatrix(source.rows, members))
}

// Returns the correlation of two variables, or none if the table lacks one of them.
pub fn Table.get(self, first: Str, second: Str) -> F64? {
  @rows[try @labels.find(first)][try @labels.find(second)]
}

// Whether each entry of the repaired table that's beyond 1 or -1 is the original's own.
pub spec fn adds_none_beyond_one(original: Table, repaired: Table) -> Bool {
  repaired.labels == original.labels and every i in 0..original.rows.size {
    every j in 0..original.rows.size {
      if repaired.rows[i][j].abs() > 1.0 { identical(repaired.rows[i][j], original.rows[i][j]) }
    }
  }
}

// A table's parts have only zeros between them. This says that any variables that are unrelated to
// the rest in the original still are.
pub spec fn keeps_parts_unrelated(original: Table, changed: Table) -> Bool {
  every subset: Set<Int> {
    if is_unrelated(original, subset) { is_unrelated(changed, subset) }
  }
}

// Whether the variables at these positions have zero with every other.
pub spec fn is_unrelated(source: Table, subset: Set<Int>) -> Bool {
  every i in 0..source.rows.size {
    every j in 0..source.rows.size { subset.has(i) == subset.has(j) or source.rows[i][j] == 0.0 }
  }
}

// Whether these correlations can all be true together, as judged by the factoring check.
pub fn Table.is_valid(self) -> Bool { matrices.can_factor(@rows) }
