import random
import /src/matrices
import /src/samples
import ./helpers { expect_margin_within }

test "a valid table of a hundred variables isn't flattened at one place" {
  set_time_limit(120s)
  expect_margin_within(1.0, samples.rising(100), 1)
}

test "large tables of one or two factors are within a step at one place, in any order and with any signs" {
  set_time_limit(120s)
  var rng = random.new(each(0..8))
  size = rng.between(80, 160)
  share_negative = [0.0, 0.4][rng.below(2)]
  loadings = List.filled_by(
    size,
    _ => (0.3 + 0.6 * rng.float()) * if rng.chance(share_negative) { -1.0 } else { 1.0 },
  )
  one = samples.one_factor(loadings)
  expect_margin_within(1.0, one, 1)

  angles = loadings.map(_ => 2.0 * rng.float())
  two = matrices.build(size, (i, j) => one.rows[i][j] * (angles[i] - angles[j]).cos())
  expect_margin_within(1.0, samples.labeled(two), 1)
}

test "large tables of one factor with a few locks are within a step at one place" {
  set_time_limit(120s)
  var rng = random.new(each(0..4))
  original = samples.rising(120)
  rounded = samples.rounded(original, 1)
  mixed = samples.mix(rounded, original, (_, _) => rng.chance(0.003))
  expect_margin_within(1.0, mixed.table, 1, mixed.locks)
}
