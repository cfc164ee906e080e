import correlation { Pair, RepairError, Table, publish, repair }
import /src/matrices
import /src/samples { beside, labeled, lower }
import ./publish as publishing { pairs_at }

// The locks that a repair names as impossible, if it does. Publishing has to name the same ones.
fn named_by(original: Table, locks: [Pair]) -> List<Pair>? {
  _ = repair(original, locks: locks) catch :impossible_locks(named) {
    _ = publish(original, 2, locks: locks) catch RepairError.impossible_locks(again) {
      expect again == named
      return named
    }

    panic("publishing kept impossible locks")
  }

  none
}

// Every pair of 50 variables is locked at 0.3, but for the first.
fn named_for_mistyped(entry: F64) -> List<Pair> {
  original = labeled(matrices.build(50, (i, j) => if i == j {
    1.0
  } else if i + j == 1 {
    entry
  } else {
    0.3
  }))

  locks = samples.mix(original, original, (_, _) => true).locks
  named_by(original, locks) else panic("the locks are impossible")
}

test "one mistyped entry in a locked table is shown by three locks" {
  named = named_for_mistyped(-0.9)
  expect named.size == 3
  expect named == pairs_at([(0, 1), (0, 2), (1, 2)])
}

test "one that's impossible by itself is named alone" {
  named = named_for_mistyped(-3.0)
  expect named.size == 1
  expect named == pairs_at([(0, 1)])
}

test "unrelated locks at 1 aren't named along with an impossible ring" {
  ring = pairs_at([(0, 1), (0, 3), (1, 2), (2, 3)])
  var original = lower([[0.9], [0.0, 0.9], [-0.9, 0.0, 0.9]])
  for _ in 0..20 { original = beside(original, lower([[1.0]])) }
  copies = pairs_at(List.filled_by(20, k => (4 + 2 * k, 5 + 2 * k)))
  expect named_by(original, ring + copies) == ring
}
