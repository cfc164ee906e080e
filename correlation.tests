import random
import ./src/checks { expect_near, expect_nearest, has_margin }
import ./src/eigen
import ./src/matrices
import ./src/reference
import ./src/samples { guessed, labeled, pairs_at, triangle, trusting }

fn entry(source: Table, first: Str, second: Str) -> F64 {
  source.get(first, second) else panic("the labels are the table's")
}

fn expect_true_explanation(original: Table, repaired: Repair) {
  checks.expect_true_changes(original, repaired.table, repaired.changes)
  if repaired.conflict is some(conflict) {
    variance = checks.variance_of(conflict.terms, original)
    expect variance < 0.0 and (variance - conflict.variance).abs() <= 1e-13
  }
}

test "a valid table comes back unchanged, even if it's singular or empty" {
  original = each(
    triangle(0.3, 0.2, 0.1),
    triangle(-0.5, -0.5, -0.5),
    triangle(1.0, -1.0, -1.0),
    labeled([[1.0]]),
    labeled([]),
  )
  repaired = repair(original)
  expect repaired.table.rows == original.rows and repaired.rounds == 0
  expect repaired.changes.is_empty() and repaired.conflict is none
}

test "the example in Higham's paper has its published answer" {
  repaired = repair(triangle(1.0, 0.0, 1.0))
  expect_near(repaired.table, triangle(0.7607, 0.1573, 0.7607), 5e-5)
  expect repaired.largest_changes(2).map(change => change.before) == [1.0, 1.0]
  expect repaired.largest_changes(10).size == 3
}

test "a correlation beyond 1 is brought back" {
  repaired = repair(triangle(-1.3, 0.0, 0.0))
  expect_near(repaired.table, triangle(-1.0, 0.0, 0.0), 1e-7)
}

test "a table that's barely invalid is barely changed" {
  original = triangle(-0.5, -0.5, -0.5 - 1e-11)
  repaired = repair(original)
  expect repaired.conflict is not none
  expect_near(repaired.table, original, 1e-7)
  expect_true_explanation(original, repaired)
}

test "running out of rounds is a failure" {
  rounds = each(0, 2)
  expect repair(triangle(1.0, 0.0, 1.0), max_rounds: rounds) fails :not_converged(_)
}

test "an entry that's too large to work with is a failure" {
  huge = each(1e200, F64.max_value())
  expect repair(triangle(huge, -huge, huge)) fails :not_converged(_)
}

test "guesses become positive definite, are explained, and need no second repair" (seed: u32) {
  var rng = random.new(seed)
  original = guessed(edit rng, 3 + Int(seed % 6))
  repaired = repair(original)
  expect eigen.decompose(repaired.table.rows)[0].value >= 5e-9
  expect_true_explanation(original, repaired)
  expect repair(repaired.table).table.rows == repaired.table.rows
}

test "the correlation of two trusted variables moves least" {
  repaired = repair(triangle(0.9, 0.9, -0.9), trusting([100.0, 100.0]))
  expect repaired.changes[2].pair == Pair("v0", "v1")
  expect repaired.changes[2].amount() < 0.05 and repaired.changes[1].amount() > 0.6
}

test "only the ratios of trust matter" {
  unit = each(1e-300, 7.0, 1e300)
  original = triangle(0.9, 0.7, -0.4)
  expect_near(
    repair(original, trusting([unit, 2.0 * unit, 5.0 * unit])).table,
    repair(original, trusting([1.0, 2.0, 5.0])).table,
    1e-8,
  )
}

test "a mistake in the trust is refused, even if the table is valid" {
  original = triangle(0.9, 0.9, each(0.9, -0.9))
  bad = each(0.0, -1.0, F64.nan(), F64.infinity())
  expect repair(original, trusting([1.0, bad])) fails :invalid_trust("v1")
  expect repair(original, trusting([1.0, 1.0, 1.0, 1.0])) fails :unknown_label("v3")
}

test "a locked entry is untouched, in whichever order and however often it's named" {
  locks = [Pair("v1", "v0"), Pair("v0", "v2"), Pair("v2", "v0"), Pair("v1", "v1")]
  repaired = repair(triangle(0.6, 0.8, -0.5), locks: locks)
  expect repaired.table.rows[0] == [1.0, 0.6, 0.8] and repaired.changes.size == 1
  expect_near(repaired.table, triangle(0.6, 0.8, 0.0), 1e-7)
}

test "a lock on an unknown variable is refused, even if the table is valid" {
  original = triangle(0.9, 0.9, each(0.9, -0.9))
  expect repair(original, locks: [each(Pair("v0", "z"), Pair("z", "v0"))]) fails :unknown_label("z")
}

test "the repair is the table that an independent method finds" (seed: u32) {
  var rng = random.new(seed)
  size = 3 + rng.below(4)
  truth = samples.measured(edit rng, size, 3 * size)
  weights = List.filled_by(size, _ => F64(1000).pow(rng.float()))
  is_locked = List.filled_by(size * size, _ => rng.chance(0.3))
  mixed = samples.mix(truth, guessed(edit rng, size), (i, j) => is_locked[i * size + j])

  repaired = repair(mixed.table, trusting(weights), mixed.locks)
  expected = reference.nearest(mixed.table.rows, weights, mixed.free, truth.rows)
  expect_near(repaired.table, labeled(expected), 1e-4)
  expect_true_explanation(mixed.table, repaired)
}

fn expect_finds_known_answer(
  seed: u32,
  size: Size,
  rank: Size,
  trust_ratio: F64,
  locked_share: F64,
) {
  var rng = random.new(seed), lock_rng = random.stream(seed, 1)
  answer = samples.measured(edit rng, size, rank)
  weights = List.filled_by(size, _ => trust_ratio.pow(rng.float()))
  mixed = samples.spoiled(edit rng, answer, rank, weights, (_, _) => lock_rng.chance(locked_share))
  expect_near(repair(mixed.table, trusting(weights), mixed.locks).table, answer, 1e-5)
}

test "a known answer is found, for up to thirty variables with trust and locks" (seed: u32) {
  size = 7 + Int(seed % 24)
  expect_finds_known_answer(seed, size, size / 2 + 1, 1000.0, 0.2)
}

test "a known answer of low rank is found, however uneven the trust" (seed: u32) {
  for ratio in [1.0, 1e3, 1e6, 1e9] {
    expect_finds_known_answer(seed, 10, 1 + Int(seed % 4), ratio, 0.0)
  }
}

test "a known answer is found for a hundred variables" {
  set_time_limit(120s)
  expect_finds_known_answer(1, 100, 30, 100.0, 0.1)
}

test "a lock that's close to 1 takes few rounds" {
  repaired = repair(triangle(0.999999, 0.9, -0.9), locks: [Pair("v0", "v1")], max_rounds: 100)
  limit = F64(0.5e-6).sqrt()
  expect_near(repaired.table, triangle(0.999999, limit, -limit), 1e-5)
}

test "very uneven trust takes few rounds" {
  var rng = random.new(1)
  weights = List.filled_by(30, i => F64(10).powi(i % 5))
  expect repair(guessed(edit rng, 30), trusting(weights), max_rounds: 60) succeeds
}

test "one variable can be trusted far more than the rest, wherever it is in the table" {
  trust = each(1e9, 1e12, 1e18)
  for (label, original, expected) in [
    ("v0", triangle(0.9, 0.9, -0.9), triangle(0.9, 0.9, 0.62)),
    ("v1", triangle(0.9, -0.9, 0.9), triangle(0.9, 0.62, 0.9)),
    ("v2", triangle(-0.9, 0.9, 0.9), triangle(0.62, 0.9, 0.9)),
  ] {
    expect_near(repair(original, Map.of_pairs([(label, trust)])).table, expected, 1e-7)
  }
}

test "variables that are locked at 1 or -1 share a compromise, by their trust" {
  sign = each(1.0, -1.0)
  repaired = repair(triangle(sign, 0.8, sign * 0.4), trusting([3.0]), [Pair("v0", "v1")])
  expect_near(repaired.table, triangle(sign, 0.7, sign * 0.7), 1e-6)
}

test "a chain of locks at 1 forces the rest" {
  expect_near(
    repair(triangle(1.0, 0.0, 1.0), locks: pairs_at([(0, 1), (1, 2)])).table,
    triangle(1.0, 1.0, 1.0),
    1e-12,
  )
}

test "a correlation that the locks force to 1 doesn't come back above 1" {
  original = labeled([
    [1.0, -0.5, -0.5, 0.5],
    [-0.5, 1.0, 0.5, 0.5],
    [-0.5, 0.5, 1.0, 0.5],
    [0.5, 0.5, 0.5, 1.0],
  ])

  repaired = repair(original, locks: pairs_at([(0, 1), (0, 2), (0, 3), (1, 3), (2, 3)]))
  expect 1.0 - 1e-12 <= entry(repaired.table, "v1", "v2") <= 1.0
}

// The locked entries come from a valid table, so a repair exists.
fn expect_repairs_around(truth: Table, seed: u32, is_locked: fn(Int, Int) -> Bool) {
  var rng = random.stream(seed, 1)
  mixed = samples.mix(truth, guessed(edit rng, truth.rows.size), is_locked)
  repaired = repair(mixed.table, locks: mixed.locks)
  expect_true_explanation(mixed.table, repaired)
  expect_nearest(mixed.table, mixed.locks, truth.rows.map(_ => 1.0), repaired.table, 3e-4, truth)
}

test "a block with fewer observations than variables can be locked" (seed: u32) {
  var rng = random.new(seed)
  expect_repairs_around(samples.measured(edit rng, 8, 3), seed, (i, _) => i < 5)
}

test "two singular blocks that overlap can be locked" (seed: u32) {
  var rng = random.new(seed)
  expect_repairs_around(samples.measured(edit rng, 8, 2), seed, (i, j) => i < 4 or j >= 2)
}

test "the variables that two singular blocks share can be nearly alike" {
  seed = each(10, 31, 37, 4118044599)
  var rng = random.new(seed)
  truth = samples.measured(edit rng, 8, 2)
  expect truth.rows[2][3] > 0.9999
  expect_repairs_around(truth, u32(seed), (i, j) => i < 4 or j >= 2)
}

test "a repaired table can be locked when a variable is added to it" (seed: u32) {
  var rng = random.new(seed)
  expect_repairs_around(repair(guessed(edit rng, 8)).table, seed, (i, _) => i < 7)
}

test "a locked block that's nearly singular, as along a yield curve, takes few rounds" {
  var rng = random.new(1)
  curve = labeled(matrices.build(20, (i, j) => (-F64((i - j) * (i - j)) / 6.0).exp()))
  mixed = samples.mix(curve, guessed(edit rng, 20), (i, _) => i < 12)
  expect repair(mixed.table, locks: mixed.locks, max_rounds: 200) succeeds
}

// Newton's method isn't tried with so few rounds, just as on a table that's too large for it.
test "a hundred variables, each locked to one other, settle under uneven trust" {
  set_time_limit(120s)
  var rng = random.new(9)
  original = guessed(edit rng, 100)
  locks = pairs_at(List.filled_by(99, i => (i + 1, rng.below(i + 1))))
  weights = List.filled_by(100, _ => if rng.chance(0.3) { 100.0 } else { 1.0 })
  expect repair(original, trusting(weights), locks, 999) succeeds
}

test "strongly correlated groups take few rounds when they're locked, however small they are" {
  set_time_limit(120s)
  members = each(2, 3, 4)
  for seed in 0..10 {
    var rng = random.new(seed)
    strengths = List.filled_by(24, _ => 1.0 - 0.3 * F64(0.01).pow(rng.float()))
    inside = matrices.build(24, (i, j) => if i == j { 1.0 } else { strengths[min(i, j) / members] })
    guesses = guessed(edit rng, 24)
    mixed = samples.mix(labeled(inside), guesses, (i, j) => i / members == j / members)
    weights = List.filled_by(24, _ => if rng.chance(0.3) { 100.0 } else { 1.0 })
    expect repair(mixed.table, trusting(weights), mixed.locks, 300) succeeds
  }
}

fn expect_nearest_around_singular_block(seed: u32) {
  var rng = random.new(seed)
  truth = samples.measured(edit rng, 5, 2)
  weights = List.filled_by(5, _ => F64(10).pow(rng.float()))
  mixed = samples.mix(truth, guessed(edit rng, 5), (i, _) => i < 3)

  // The independent method needs a positive definite block. Loosening this one moves the answer in
  // proportion to the square root of the amount, so two amounts let us cancel that.
  answers = [1e-7, 4e-7].map(amount => {
    loosened =
      matrices.build(5, (i, j) => if i == j { 1.0 } else { truth.rows[i][j] * (1.0 - amount) })
    reference.nearest(mixed.table.rows, weights, mixed.free, loosened)
  })

  expected = matrices.build(5, (i, j) => 2.0 * answers[0][i][j] - answers[1][i][j])
  expect_near(repair(mixed.table, trusting(weights), mixed.locks).table, labeled(expected), 3e-3)
}

test "the repair around a singular block is near the independent method's" (seed: u32) {
  expect_nearest_around_singular_block(seed)
}

test "a singular block gets the nearest repair, even if that's sensitive to loosening it" {
  expect_nearest_around_singular_block(3458367608)
}

test "two variables that are locked as almost alike don't force a pair that has room" {
  original = labeled([
    [1.0, 0.99999999, 0.5, 0.5, 0.0],
    [0.99999999, 1.0, 0.50001, 0.49999, 0.0],
    [0.5, 0.50001, 1.0, 0.3, 0.0],
    [0.5, 0.49999, 0.3, 1.0, 1.0],
    [0.0, 0.0, 0.0, 1.0, 1.0],
  ])

  repaired = repair(original, locks: pairs_at([(0, 1), (0, 2), (0, 3), (1, 2), (1, 3)]))
  expect (entry(repaired.table, "v2", "v3") - 0.3).abs() < 0.02
}

fn expect_nearest_with_scattered_locks(
  edit rng: random.Rng,
  truth: Table,
  locked_share: F64,
  trust_ratio: F64,
  max_rounds: Size = 10_000,
) {
  guesses = guessed(edit rng, truth.rows.size)
  mixed = samples.mix(truth, guesses, (_, _) => rng.chance(locked_share))
  weights = truth.rows.map(_ => trust_ratio.pow(rng.float()))
  repaired = repair(mixed.table, trusting(weights), mixed.locks, max_rounds)
  expect_nearest(mixed.table, mixed.locks, weights, repaired.table, truth: truth)
}

test "a pin isn't kept if, through other locks, it drags a free entry by 0.44" {
  var rng = random.new(1681)
  truth = repair(guessed(edit rng, 6)).table
  expect_nearest_with_scattered_locks(edit rng, truth, 0.7, 10.0)
}

test "a pin of two variables that are almost alike isn't kept if it drags a free entry by 0.04" {
  var rng = random.new(579)
  truth = samples.measured(edit rng, 7, 2)
  expect_nearest_with_scattered_locks(edit rng, truth, 0.5, 1.0)
}

test "with too few rounds to do without a pin that drags a free entry, the repair fails" {
  var rng = random.new(1681)
  truth = repair(guessed(edit rng, 6)).table
  expect expect_nearest_with_scattered_locks(edit rng, truth, 0.7, 10.0, 400) fails :not_converged(
    _
  )
}

test "scattered locks from a repaired table get the nearest repair" (seed: u32) {
  var rng = random.new(seed)
  truth = repair(guessed(edit rng, 6)).table
  expect_nearest_with_scattered_locks(edit rng, truth, 0.7, 10.0)
}

// With fewer than 1,000 rounds, Newton's method isn't tried, just as on a table that's too large
// for it. The seeds are some that end in each way.
test "an answer that's polished, or comes from the second try, or both, is the nearest" {
  (polished, second_try, both) = ([2722, 3001, 3218], [71, 86, 193, 237], [736, 826, 991])
  for seed in each(polished[..], second_try[..], both[..]) {
    var rng = random.new(seed)
    truth = repair(guessed(edit rng, 6)).table
    expect_nearest_with_scattered_locks(edit rng, truth, 0.7, 10.0, 999)
  }
}

test "a taut ring of locks among other variables gets its forced entries, and the nearest repair" (
  seed: u32,
) {
  var rng = random.new(seed)
  length = rng.between(4, 6)
  truth = samples.fanned(edit rng, 8)
  mixed = samples.mix(truth, guessed(edit rng, 8), (i, j) => samples.is_side_of_ring(length, i, j))
  weights = truth.rows.map(_ => F64(10).pow(rng.float()))

  // This is too few rounds unless the entries are filled in beforehand.
  repaired = repair(mixed.table, trusting(weights), mixed.locks, 200).table
  expect_near(repaired, labeled(matrices.build(length, (i, j) => truth.rows[i][j])), 1e-13)
  expect_nearest(mixed.table, mixed.locks, weights, repaired, 3e-5)
}

// How many of the first `count` tables end in :not_converged. Their locks are scattered, and come
// from a valid table of this rank, so any other failure is a mistake.
fn unsettled(
  count: Size,
  size: Size,
  rank: Size,
  locked_share: F64,
  trust_ratio: F64 = 1.0,
) -> Int {
  var failures = 0
  for seed in 0..count {
    var rng = random.new(seed)
    truth = samples.measured(edit rng, size, rank)
    guesses = guessed(edit rng, size)
    mixed = samples.mix(truth, guesses, (_, _) => rng.chance(locked_share))
    weights = List.filled_by(size, _ => if rng.chance(0.3) { trust_ratio } else { 1.0 })
    repaired = repair(mixed.table, trusting(weights), mixed.locks) catch :not_converged(_) {
      failures += 1
      continue
    }

    // The independent method takes seconds on twenty variables, and can't follow extreme trust.
    if trust_ratio <= 1e3 and (size <= 10 or seed < 2) {
      expect_nearest(mixed.table, mixed.locks, weights, repaired.table, 1e-4, truth)
    }
  }

  failures
}

test "ten variables settle, with 40% of the pairs locked from a table of rank 3" {
  set_time_limit(120s)
  expect unsettled(100, 10, 3, 0.4) == 0
}

test "twenty variables nearly always settle, with 30% locked from a table of rank 3" {
  set_time_limit(120s)
  expect unsettled(30, 20, 3, 0.3) <= 2
}

test "tables with no locks settle, even with a trust ratio of 1e12" {
  set_time_limit(120s)
  expect unsettled(100, 6, 18, 0.0, each(1.0, 1e6, 1e9, 1e12)) == 0
}

test "locks with room to spare settle up to a trust ratio of 1e6, and nearly always beyond it" {
  set_time_limit(120s)
  for ratio in [1.0, 1e3, 1e6] { expect unsettled(100, 6, 18, 0.3, ratio) == 0 }
  expect unsettled(100, 6, 18, 0.3, 1e12) <= 3
}

// A small table with 60% of its pairs locked from a valid one, including two near copies.
fn locking_near_copies(seed: Int) -> samples.Mixed {
  var rng = random.new(seed)
  size = rng.between(4, 7)
  observations = rng.between(2, 7)
  truth = samples.with_near_copies(edit rng, size, observations)
  guesses = guessed(edit rng, size)
  samples.mix(truth, guesses, (i, _) => i == 1 or rng.chance(0.6))
}

test "a small table with locked near copies settles, though Newton's method is slow on it" {
  mixed = locking_near_copies(39)
  repaired = repair(mixed.table, locks: mixed.locks).table
  expect_nearest(mixed.table, mixed.locks, repaired.rows.map(_ => 1.0), repaired)
}

test "small tables with locked near copies nearly always settle" {
  set_time_limit(120s)
  var failures = 0
  for seed in 0..400 {
    mixed = locking_near_copies(seed)
    _ = repair(mixed.table, locks: mixed.locks) catch :not_converged(_) { failures += 1 }
  }

  expect failures <= 2
}

// Repairs a table along with others that are unrelated to it, and so can't affect its nearest
// repair. Returns the table's own part of the answer.
fn repair_beside(mixed: samples.Mixed, others: Table, trust_in_others: F64) -> Table {
  size = mixed.table.rows.size
  weights = List.filled(size, 1.0) + List.filled(others.rows.size, trust_in_others)
  rows = repair(samples.beside(mixed.table, others), trusting(weights), mixed.locks).table.rows
  labeled(matrices.build(size, (i, j) => rows[i][j]))
}

test "two unrelated variables with much trust don't take a repair 0.46 further from the original" {
  mixed = locking_near_copies(390)
  repaired = repair_beside(mixed, labeled(matrices.identity(2)), 1e4)
  expect_nearest(mixed.table, mixed.locks, repaired.rows.map(_ => 1.0), repaired)
}

test "a repair is still the nearest beside unrelated variables, however much they're trusted" {
  set_time_limit(120s)
  others = each(triangle(0.0, 0.0, 0.0), triangle(0.9, 0.9, -0.9))
  var failures = 0
  for seed in 0..200 {
    mixed = locking_near_copies(seed)
    repaired = repair_beside(mixed, others, F64(100).powi(1 + seed % 4)) catch :not_converged(_) {
      failures += 1
      continue
    }

    expect_nearest(mixed.table, mixed.locks, repaired.rows.map(_ => 1.0), repaired)
  }

  expect failures <= 2
}

test "a table with roomy locks and very uneven trust isn't left singular" {
  var rng = random.new(1)
  truth = samples.measured(edit rng, 15, 45)
  guesses = guessed(edit rng, 15)
  mixed = samples.mix(truth, guesses, (_, _) => rng.chance(0.3))
  expect has_margin(repair(mixed.table, trusting([1e6; 5]), mixed.locks).table)
}

// With 999 rounds, Newton's method isn't tried, so some of these are polished, and some fail.
test "if the locks leave room, a repair has its margin, whichever search finds it" {
  set_time_limit(120s)
  max_rounds = each(999, 10_000)
  var repairs = 0
  for seed in 0..300 {
    var rng = random.new(seed)
    truth = samples.measured(edit rng, 6, 18)
    guesses = guessed(edit rng, 6)
    mixed = samples.mix(truth, guesses, (_, _) => rng.chance(0.3))
    ratio = F64(10).powi(rng.between(4, 12))
    weights = List.filled_by(6, _ => if rng.chance(0.3) { ratio } else { 1.0 })
    repaired = repair(
      mixed.table,
      trusting(weights),
      mixed.locks,
      max_rounds,
    ) catch :not_converged(_) {
      continue
    }

    expect has_margin(repaired.table)
    repairs += 1
  }

  expect repairs >= 200
}

test "any numbers at all end in a valid table or a failure" (
  entries: [F64; 3],
  weights: [F64; 2],
  is_locked: [Bool; 3],
) {
  if not entries.all(value => value.is_finite()) { return }
  original = triangle(entries[0], entries[1], entries[2])
  cells = [(0, 1), (0, 2), (1, 2)].filter(((i, j)) => is_locked[i + j - 1])
  repaired = repair(
    original,
    trusting(weights.map(weight => weight.abs())),
    pairs_at(cells),
    each(200, 1000),
  ) catch _ {
    return
  }

  expect eigen.decompose(repaired.table.rows)[0].value >= -1e-12
}

test "a failure says what went wrong" {
  expect "{RepairError.unknown_label("z")}" == "the table has no variable labeled z"
  expect "{RepairError.invalid_trust("a")}" == "the trust in a has to be a finite number above 0"
  expect "{RepairError.not_converged(2)}"
    == "the repair hadn't settled on a valid table after 2 rounds"
}

test "a table of a hundred variables is repaired" {
  set_time_limit(120s)
  var rng = random.new(1)
  mixed =
    samples.mix(samples.measured(edit rng, 100, 200), guessed(edit rng, 100), (i, _) => i < 20)
  weights = List.filled_by(100, i => F64(1 + i % 5))
  expect_true_explanation(mixed.table, repair(mixed.table, trusting(weights), mixed.locks, 50))
}
