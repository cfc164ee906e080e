fn two_by_two(upper: F64, lower: F64, corner: F64 = 1.0) -> Table {
  Table(["a", "b"], [[1.0, upper], [lower, corner]])
}

test "an entry is found by its labels, in either order" {
  pair = two_by_two(0.3, 0.3)
  expect pair.get("a", "b") == 0.3 and pair.get("b", "a") == 0.3 and pair.get("b", "b") == 1.0
  expect pair.get("a", "z") is none and pair.get("z", "a") is none
}

test "a table of the wrong shape is refused" {
  expect Table(["a", "b"], [[1.0, 0.0]]) fails :wrong_row_count
  expect Table(["a", "b"], [[1.0, 0.0], [0.0]]) fails :wrong_row_size("b")
  expect Table(["a", "a"], [[1.0, 0.0], [0.0, 1.0]]) fails :repeated_label("a")
}

test "an entry that isn't finite is refused" {
  bad = each(F64.nan(), F64.infinity())
  expect two_by_two(bad, 0.0) fails :not_finite(Pair { first: "a", second: "b" })
  expect two_by_two(0.0, bad) fails :not_finite(Pair { first: "b", second: "a" })
  expect two_by_two(0.0, 0.0, bad) fails :not_finite(Pair { first: "b", second: "b" })
}

test "rounding errors are tidied, and real disagreements are refused" {
  expect two_by_two(0.1 + 0.2, 0.3, 0.9999999).rows == [[1.0, 0.3], [0.3, 1.0]]
  expect two_by_two(0.3001, 0.3) fails :not_symmetric(Pair { first: "a", second: "b" })
  expect two_by_two(0.3, 0.3, 0.9999) fails :diagonal_not_one("b")
}

test "a correlation above 1 is accepted, but isn't valid" {
  expect two_by_two(1.0, 1.0).is_valid() and not two_by_two(1.1, 1.1).is_valid()
}

fn message(error: TableError) -> Text { "{error}" }

test message {
  :repeated_label("a")           => "two variables are labeled a"
  :wrong_row_count               => "the table needs one row for each label"
  :wrong_row_size("a")           => "the row for a needs one entry for each label"
  :not_finite(Pair("a", "b"))    => "the correlation of a and b isn't a finite number"
  :diagonal_not_one("a")         => "the correlation of a with itself isn't 1"
  :not_symmetric(Pair("a", "b")) => "the table has two different correlations for a and b"
}
