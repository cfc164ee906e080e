// Splits a table into its parts, which have only zeros between them. They can't make room for each
// other, so each is published by itself.

import ./goals { Goal }
import ./links { has_own_roots, none_leave }
import ./locks { Cell }
import ./matrices
import ./tables { Table }

// Searches each part of `source`, and joins the results. `search_part` is given the part's goal and
// its variables' positions.
pub fn search_each(goal: Goal, source: Table, search_part: fn(Goal, [Int]) -> Table?) -> Table? {
  proved require goal.locked.are_kept(goal.baseline, source)
  claim goal.allows(result)
  claim if result is some(found) { tables.keeps_parts_unrelated(source, found) }

  roots = roots_of_parts(source)
  var rows = copy goal.start.rows
  for members in links.sets(roots) {
    (baseline, start) = (tables.among(goal.baseline, members), tables.among(goal.start, members))
    (trust, locked) = (members.map(i => goal.trust[i]), goal.locked.among(members))
    part = Goal(baseline, start, trust, locked, goal.places, goal.cutoff)

    // The whole table has a larger allowance for rounding, so it may pass though this part didn't.
    found = search_part(part, members) else continue
    for a, i in members {
      for b, j in members { rows[i][j] = found.rows[a][b] }
    }
  }

  joined = matrices.build(roots.size, (i, j) => if roots[i] == roots[j] { rows[i][j] } else { 0.0 })

  // Each part that could get the margin has it, and one that couldn't leaves the whole without it.
  goal.without_margin().round(joined)
}

// Returns the first variable of each variable's part.
fn roots_of_parts(source: Table) -> List<Int> {
  claim result.size == source.rows.size
  claim every subset: Set<Int> {
    if tables.is_unrelated(source, subset) { has_own_roots(subset, result) }
  }

  var related = List<Cell>()
  for i, row in source.rows {
    invariant every subset: Set<Int> {
      if tables.is_unrelated(source, subset) { none_leave(related, subset) }
    }

    for j in 0..i {
      if row[j] != 0.0 { related.push((i, j)) }
    }
  }

  links.roots(source.rows.size, related)
}
