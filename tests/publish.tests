import correlation { Pair, PublishError, RepairError, Table, publish, repair }
import random
import /src/checks { cost, has_margin, leaves_room }
import /src/decimals { Places }
import /src/samples { alike, labeled, pairs_at, triangle, trusting }
import ./helpers { checked, excess, expect_margin_within }

test "a valid table is just rounded, if that leaves it the margin" {
  published = checked(triangle(0.314, -0.002, 0.268), 2)
  expect published.table.rows == triangle(0.31, 0.0, 0.27).rows
  expect published.table.rows[0][2].bits() == 0
  expect published.changes.size == 3 and published.conflict is none
  expect published.largest_changes(1).map(change => change.pair) == pairs_at([(0, 1)])
  expect published.largest_changes(10).size == 3
}

test "a valid table that fits is published unchanged, even if it's singular or empty" {
  original =
    each(triangle(0.5, 0.5, -0.5), triangle(1.0, -1.0, -1.0), labeled([[1.0]]), labeled([]))
  published = checked(original, each(1, 2, 8))
  expect published.table.rows == original.rows and published.changes.is_empty()
}

test "a negative zero only stays if it's locked, or if nothing changes" {
  published = checked(triangle(-0.0, -0.0, 0.123), 2, locks: pairs_at([(0, 1)])).table
  expect published.rows[0][1].bits() != 0 and published.rows[0][2].bits() == 0
  expect checked(triangle(-0.0, 0.0, 0.12), 2).table.rows[0][1].bits() != 0
}

test "publishing fails for the first reason that applies" {
  original = triangle(0.905, 0.9, -0.9)
  locks = pairs_at([(0, 1), (0, 2), (1, 2), (1, 0)])
  mistaken = trusting([0.0])
  expect publish(original, 0, mistaken, locks) fails PublishError.places_out_of_range(0)
  expect publish(original, 9, locks: locks) fails PublishError.places_out_of_range(9)
  expect publish(original, 2, mistaken, locks) fails RepairError.invalid_trust("v0")
  expect publish(original, 2, locks: locks + pairs_at([(0, 3)])) fails RepairError.unknown_label(
    "v3"
  )
  expect publish(original, 2, locks: locks) fails PublishError.locks_do_not_fit([
    Pair { first: "v0", second: "v1" },
  ])
  expect publish(original, 3, locks: locks) fails RepairError.impossible_locks([_, _, _])
  expect publish(original, 3, max_rounds: 1) fails RepairError.not_converged(1)
}

fn failure_text(original: Table, places: Int, locks: [Pair]) -> Text? {
  _ = publish(original, places, locks: locks) catch e { return "{e}" }
  none
}

test "locks that don't fit are named in the table's order, even if the table is valid" {
  original = triangle(0.314, -0.002, 0.268)
  expect failure_text(original, 2, pairs_at([(0, 1)]))
    == "these locks have too many decimal places: v0 and v1"
  expect failure_text(original, 2, pairs_at([(2, 1), (1, 1), (2, 0), (1, 2)]))
    == "these locks have too many decimal places: v0 and v2; v1 and v2"
}

test "a failure to publish gives the places" {
  expect failure_text(labeled([]), -1, [])
    == "a table is published at 1 to 8 decimal places, not -1"
  expect "{PublishError.no_table_found(1)}" == "no valid table was found at 1 decimal place"
}

test "a correlation isn't rounded to 1, which has no margin" {
  expect checked(alike(2, 0.999), 2).table.rows[0][1] == 0.99
  expect checked(alike(2, -1.3), 8).table.rows[0][1] == -0.99999999
}

test "an invalid table isn't rounded to a singular one" {
  original = triangle(0.9, 0.9, -0.9)
  published = checked(original, 2)
  expect has_margin(published.table) and cost(original, published.table.rows, [1.0; 3]) <= 0.505
  expect published.conflict is some(conflict) and conflict.variance.is_near(-0.8, 1e-12)
}

test "the only free entry goes to the first step that has the margin" {
  (places, expected) = each((2, 0.63), (1, 0.7))
  published = checked(triangle(0.9, 0.9, -0.9), places, locks: pairs_at([(0, 1), (0, 2)]))
  expect published.table.rows == triangle(0.9, 0.9, expected).rows and published.changes.size == 1
}

test "a lock at 1 is published in a singular table" {
  rows = checked(triangle(1.0, 0.3, 0.55), 2, locks: pairs_at([(0, 1)])).table.rows
  expect rows == triangle(1.0, 0.42, 0.42).rows or rows == triangle(1.0, 0.43, 0.43).rows
}

test "an entry that the locks force is published only if it fits" {
  original = labeled([
    [1.0, 0.6, 0.8, 0.5],
    [0.6, 1.0, 0.0, 0.1],
    [0.8, 0.0, 1.0, 0.1],
    [0.5, 0.1, 0.1, 1.0],
  ])

  locks = pairs_at([(0, 1), (0, 2), (1, 2), (1, 3), (2, 3)])
  changes = checked(original, 2, locks: locks).changes
  expect changes.size == 1 and changes[0].pair == Pair("v0", "v3") and changes[0].after == 0.14
  expect publish(original, 1, locks: locks) fails PublishError.no_table_found(1)
}

test "with no locks, there's always a table with the margin, within a step for each variable" (
  seed: u32,
  places: Places,
) {
  var rng = random.new(seed)
  size = rng.between(2, 12)
  ratio = F64(1e9).pow(rng.float())
  weights = List.filled_by(size, _ => ratio.pow(rng.float()))
  for original in [
    samples.guessed(edit rng, size),
    samples.measured(edit rng, size, 2),
    samples.curve(size, rng.float()),
  ] {
    // A valid table's repair takes no rounds.
    max_rounds = if original.is_valid() { 0 } else { 10_000 }
    published = checked(original, places, trusting(weights), [], max_rounds).table
    expect has_margin(published) and excess(original, published, places, weights) <= F64(size)
  }
}

test "the README's table keeps its lock and stays near, though its rounded repair is invalid" {
  original = labeled([
    [1.0, 0.8, -0.4, 0.2],
    [0.8, 1.0, 0.7, 0.1],
    [-0.4, 0.7, 1.0, 0.3],
    [0.2, 0.1, 0.3, 1.0],
  ])
  (weights, locks) = ([1.0, 4.0, 1.0, 0.5], pairs_at([(0, 1)]))
  repaired = repair(original, trusting(weights), locks).table
  expect not samples.rounded(repaired, 2).is_valid()
  published = checked(original, 2, trusting(weights), locks).table
  expect has_margin(published) and cost(original, published.rows, weights) <= 0.231
}

test "expert tables of twelve variables are published within a step of their repairs" {
  set_time_limit(120s)
  places = each(2, 4, 6)
  var rng = random.new(1)
  for _ in 0..100 {
    expect_margin_within(1.0, samples.expert(edit rng, 12), places)
  }
}

test "an expert table of two hundred variables is published within a step of its repair" {
  set_time_limit(120s)
  var rng = random.new(1)
  expect_margin_within(1.0, samples.expert(edit rng, 200), each(1, 2, 4, 6))
}

test "an expert table of 150 variables is within a step at one place, which is the closest call" {
  set_time_limit(120s)
  var rng = random.new(each(0..3))
  expect_margin_within(0.95, samples.expert(edit rng, 150), 1)
}

test "an expert table of a hundred variables, with twenty locked, is within a step of its repair" {
  set_time_limit(120s)
  var rng = random.new(1)
  halves = alike(100, 0.5)
  mixed = samples.mix(halves, samples.expert(edit rng, 100), (i, _) => i < 20)
  expect_margin_within(1.0, mixed.table, each(1, 2, 4, 6), mixed.locks)
}

test "the room for rounding comes from the variables with less trust" {
  set_time_limit(120s)
  places = each(2, 4, 6)
  var rng = random.new(1)
  weights = List.filled_by(60, i => if i % 25 == 0 { 1e4 } else { 1.0 })
  for original in [samples.expert(edit rng, 60), samples.curve(60, 0.5)] {
    published = checked(original, places, trusting(weights)).table
    expect has_margin(published) and excess(original, published, places, weights) <= 1.0
    repaired = repair(original, trusting(weights)).table
    expect (published.rows[0][25] - repaired.rows[0][25]).abs() <= F64(0.1).powi(places)
  }
}

test "entries are rounded together, so that a singular block of locks is kept at little cost" {
  set_time_limit(120s)
  block = each(triangle(0.6, 0.8, 0.0), triangle(0.5, 0.5, -0.5), triangle(1.0, -1.0, -1.0))
  var rng = random.new(1)
  for places in 1..=8 {
    for _ in 0..5 {
      mixed = samples.mix(block, samples.expert(edit rng, 12), (i, _) => i < 3)
      published = checked(mixed.table, places, locks: mixed.locks).table
      expect excess(mixed.table, published, places, [1.0; 12], mixed.locks) <= 1.0
    }
  }
}

test "ten pairs that are locked at 0.99 are published with the margin" {
  var rng = random.new(1)
  close = alike(20, 0.99)
  mixed = samples.mix(close, samples.expert(edit rng, 20), (i, j) => i / 2 == j / 2)
  expect_margin_within(1.0, mixed.table, 2, mixed.locks)
}

test "a published table can be locked when variables are added to it" {
  set_time_limit(120s)
  places = each(1, 2, 4)
  var rng = random.new(1)
  for _ in 0..20 {
    earlier = publish(samples.expert(edit rng, 8), places).table
    mixed = samples.mix(earlier, samples.expert(edit rng, 12), (i, _) => i < 8)
    expect_margin_within(1.0, mixed.table, places, mixed.locks)
  }
}

test "a yield curve of forty points is published within three steps" {
  set_time_limit(120s)
  expect_margin_within(3.0, samples.curve(40, 0.6), each(2, 4, 6))
}

test "if scattered locks leave two steps of room, a table with the margin is found" (
  seed: u32,
  places: Places,
) {
  var rng = random.new(seed)
  size = rng.between(4, 9)
  observations = rng.between(3, 9)
  truth = samples.measured(edit rng, size, observations)
  rounded = samples.rounded(truth, places)
  guesses = samples.guessed(edit rng, size)
  mixed = samples.mix(rounded, guesses, (_, _) => rng.chance(0.4))
  trust = trusting(List.filled_by(size, _ => F64(1000).pow(rng.float())))
  if leaves_room(mixed.table, mixed.free, 2.0 * F64(0.1).powi(places)) {
    expect has_margin(checked(mixed.table, places, trust, mixed.locks).table)
  }
}

test "any numbers at all are published rightly, or refused" (
  entries: [F64; 3],
  weights: [F64; 2],
  is_locked: [Bool; 3],
  places: Places,
) {
  if not entries.all(value => value.is_finite()) { return }
  original = each(triangle(entries[0], entries[1], entries[2]), triangle(0.9, 0.9, 0.620000001))
  locks = pairs_at([(0, 1), (0, 2), (1, 2)].filter(((i, j)) => is_locked[i + j - 1]))
  trust = trusting(weights.map(weight => weight.abs()))
  _ = checked(original, places, trust, locks, 200) catch _ {
    if locks.is_empty() { expect repair(original, trust, locks, 200) fails _ }
  }
}

test "tight locks and extreme trust never cause a panic or a wrong table" (
  seed: u32,
  places: Places,
) {
  var rng = random.new(seed)
  (mixed, trust) = samples.extreme(edit rng, places)
  published = checked(mixed.table, places, trust, mixed.locks, 200) catch _ {
    if mixed.locks.is_empty() { expect repair(mixed.table, trust, [], 200) fails _ }
    return
  }

  expect has_margin(published.table) or not mixed.locks.is_empty()
}
