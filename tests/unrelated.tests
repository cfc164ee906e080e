import correlation { Pair, Table }
import /src/samples { beside, lower }
import ./publish as publishing { checked, pairs_at, trusting }

fn expect_added_pair_stays(
  entry: F64,
  others: Table,
  places: Int,
  locks: [Pair] = [],
  cutoff: F64 = 0.0,
) {
  size = others.rows.size
  original = beside(others, lower([[entry]]))
  for weight in [1.0, 0.1, 1000.0] {
    trust = trusting(List.filled(size, 1.0) + [weight, weight])
    rows = checked(original, places, trust, locks, cutoff: cutoff).table.rows
    expect rows[size][size + 1] == entry
    expect rows[size..] == original.rows[size..]
  }
}

test "an unrelated pair stays beside a table that's hard to publish at one place" {
  set_time_limit(120s)
  expect_added_pair_stays(-0.8, samples.rising(100), 1)
}

test "an unrelated pair stays beside tight locks, with a cutoff" {
  others = lower([[0.99], [0.04, 0.1], [0.08, 0.14, 0.999]])
  expect_added_pair_stays(0.8, others, 3, pairs_at([(0, 1), (2, 3)]), 0.05)
}

test "an unrelated pair stays beside tight locks, with no cutoff" {
  others = lower([[0.99], [0.25, 0.75], [-0.25, 0.5, 0.99]])
  expect_added_pair_stays(0.8, others, 2, pairs_at([(0, 1), (2, 3)]))
}
