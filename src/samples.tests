// Tables that several modules' tests use. Their variables are named v0, v1 and so on.

import ./tables { Table }

pub fn labeled(rows: [List<F64>]) -> Table { Table(List.filled_by(rows.size, i => "v{i}"), rows) }

// The arguments are the correlations of v0 and v1, of v0 and v2, and of v1 and v2.
pub fn triangle(a: F64, b: F64, c: F64) -> Table {
  labeled([[1.0, a, b], [a, 1.0, c], [b, c, 1.0]])
}
