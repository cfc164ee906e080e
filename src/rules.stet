// The terms in which `repair` and `publish` make their claims. These are for the prover, and are
// kept apart from the code that they judge.

import ./decimals { Places }
import ./explain { Change }
import ./tables { Pair, Table }

// Whether the trust and the locks have no mistake.
pub spec fn are_usable(original: Table, trust: Map<Text, F64>, locks: [Pair]) -> Bool {
  is_trust_usable = every label, weight in trust {
    original.labels.has(label) and weight.is_finite() and weight > 0.0
  }

  is_trust_usable and has_labels_of(original, locks)
}

pub spec fn has_labels_of(source: Table, locks: [Pair]) -> Bool {
  every pair in locks {
    source.labels.has(pair.first) and source.labels.has(pair.second)
  }
}

// Whether a table is valid, and has the original's labels and its very same locked entries.
pub spec fn can_replace(original: Table, changed: Table, locks: [Pair]) -> Bool {
  changed.is_valid() and changed.labels == original.labels and every pair in locks {
    identical(changed.get(pair.first, pair.second), original.get(pair.first, pair.second))
  }
}

// Whether each pair that moved is listed once, with its true values and the largest first, and no
// other pair is.
pub spec fn are_true_changes(changes: [Change], original: Table, changed: Table) -> Bool {
  explain.were_all_made(changes, original, changed)
    and explain.leave_none_out(changes, original, changed)
    and explain.repeat_no_pair(changes)
    and explain.follow_the_order(changes, original.labels)
    and explain.are_largest_first(changes)
}

// Whether printing a table at these places and reading it back gives the same numbers.
pub spec fn reads_back(source: Table, places: Places) -> Bool {
  every row in source.rows {
    every entry in row { entry.to_fixed(places).to_float() == entry }
  }
}

// Whether each correlation is a zero that isn't negative, is locked, or is at least the cutoff in
// size.
pub spec fn meets_cutoff(source: Table, locks: [Pair], cutoff: F64) -> Bool {
  every i, first in source.labels {
    every j, second in source.labels {
      identical(source.rows[i][j], 0.0)
        or not (source.rows[i][j].abs() < cutoff)
        or has_lock(locks, first, second)
    }
  }
}

pub spec fn has_lock(locks: [Pair], first: Str, second: Str) -> Bool {
  any lock in locks {
    (lock.first == first and lock.second == second)
      or (lock.first == second and lock.second == first)
  }
}
