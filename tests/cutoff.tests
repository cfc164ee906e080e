import correlation { Pair, PublishError, Table, publish, repair }
import random
import /src/checks { cost, has_lock, has_margin, leaves_room }
import /src/decimals { Places }
import /src/matrices
import /src/samples { alike, labeled, lower, pairs_at, triangle, trusting }
import ./helpers { checked, excess }

test "a small correlation is published as a zero that isn't negative" {
  original = triangle(0.314, -0.032, 0.268)
  published = checked(original, 2, cutoff: 0.05)
  expect published.table.rows == triangle(0.31, 0.0, 0.27).rows
  expect published.table.rows[0][2].bits() == 0
  expect published.changes.size == 3 and published.conflict is none
  first = published.changes[0]
  expect first.pair == Pair("v0", "v2") and first.before == -0.032 and first.after == 0.0
  expect checked(original, 2, cutoff: 0.5).table.rows == triangle(0.0, 0.0, 0.0).rows
}

test "a cutoff of 0, or none, keeps a small correlation" {
  original = triangle(0.314, -0.032, 0.268)
  kept = triangle(0.31, -0.03, 0.27).rows
  expect publish(original, 2).table.rows == kept
  expect checked(original, 2, cutoff: each(0.0, -0.0)).table.rows == kept
}

test "the rounded value counts, and one that's exactly at the cutoff stays" {
  original = triangle(0.046, -0.05, 0.044)
  published = checked(original, 2, cutoff: 0.05)
  expect published.table.rows == triangle(0.05, -0.05, 0.0).rows and published.changes.size == 2
  expect checked(original, 3, cutoff: 0.05).table.rows == triangle(0.0, -0.05, 0.0).rows
  expect checked(original, 2, cutoff: 0.051).table.rows == triangle(0.0, 0.0, 0.0).rows
}

test "a valid table that fits loses its small correlations, unless they're locked" {
  original = triangle(0.4, 0.02, 0.3)
  published = checked(original, 2, cutoff: 0.05)
  expect published.table.rows == triangle(0.4, 0.0, 0.3).rows
  expect published.changes.size == 1 and published.conflict is none
  locks = pairs_at([each((0, 2), (2, 0))])
  expect checked(original, 2, locks: locks, cutoff: 0.05).changes.is_empty()
}

test "a valid table with nothing to set to zero is unchanged, even if it's singular or empty" {
  original = each(triangle(0.5, 0.5, -0.5), triangle(0.6, 0.8, 0.0), labeled([[1.0]]), labeled([]))
  expect checked(original, 2, cutoff: 0.05).changes.is_empty()
}

test "a negative zero loses its sign unless it's locked, and nothing else moves" {
  singular = triangle(0.6, 0.8, -0.0)
  published = checked(singular, 2, cutoff: 0.05)
  expect published.changes.is_empty() and published.table.rows[1][2].bits() == 0
  expect checked(singular, 2, locks: pairs_at([(1, 2)]), cutoff: 0.05).table.rows[1][2].bits() != 0
}

test "an invalid table is repaired as well, and keeps its conflict" {
  original = labeled([
    [1.0, 0.9, 0.9, 0.02],
    [0.9, 1.0, -0.9, 0.02],
    [0.9, -0.9, 1.0, 0.02],
    [0.02, 0.02, 0.02, 1.0],
  ])

  published = checked(original, 2, locks: pairs_at([(0, 1), (0, 2)]), cutoff: 0.05)
  expect published.table.rows
    == [[1.0, 0.9, 0.9, 0.0], [0.9, 1.0, 0.63, 0.0], [0.9, 0.63, 1.0, 0.0], [0.0, 0.0, 0.0, 1.0]]

  expect published.changes.size == 4 and published.changes[0].pair == Pair("v1", "v2")
  expect published.conflict is not none
}

test "publishing a result again changes nothing, with the same cutoff or none" {
  published = publish(triangle(0.314, -0.032, 0.268), 2, cutoff: 0.05).table
  again = publish(published, each(2, 5), cutoff: each(0.05, 0.0))
  expect again.table.rows == published.rows and again.changes.is_empty()
}

test "a cutoff that's out of range fails after the places, and before all else" {
  cutoff = each(-0.01, 1.0, F64.infinity(), F64.nan())
  original = each(labeled([]), triangle(0.905, 0.9, -0.9))
  trust = trusting([0.0][..each(0, 1)])
  locks = pairs_at([(0, 1), (0, 7)][..each(0, 1, 2)])
  expect publish(original, 9, trust, locks, cutoff: cutoff) fails PublishError.places_out_of_range(
    9
  )
  _ = publish(
    original,
    2,
    trust,
    locks,
    cutoff: cutoff,
  ) catch PublishError.cutoff_out_of_range(given) {
    expect given.bits() == cutoff.bits()
    return
  }

  panic("the cutoff was accepted")
}

expect "{PublishError.cutoff_out_of_range(-0.01)}"
  == "a cutoff has to be at least 0 and below 1, not -0.01"

test "other entries make room if a zero would leave the table invalid or singular" {
  original = each(triangle(0.72, 0.72, 0.04), triangle(0.6, 0.8, 0.02), triangle(1.0, 0.02, 0.02))
  published = checked(original, 2, cutoff: 0.05)
  expect has_margin(published.table) and published.table.rows[1][2] == 0.0
  expect published.changes.all(change => change.amount() < 0.041)
}

// What a user would do by hand.
fn blanked(plain: Table, locks: [Pair], cutoff: F64) -> Table {
  labeled(matrices.build(plain.rows.size, (i, j) => {
    is_kept = plain.rows[i][j].abs() >= cutoff or has_lock(plain, locks, i, j)
    if is_kept { plain.rows[i][j] } else { 0.0 }
  }))
}

// Whether each entry that's zero in the first table is zero in the second too.
fn keeps_zeros(by_hand: Table, published: Table) -> Bool {
  for i, row in by_hand.rows {
    for j, entry in row {
      if entry == 0.0 and published.rows[i][j] != 0.0 { return false }
    }
  }

  true
}

test "with no locks, there's always a table with the margin, and every small entry is zero" (
  seed: u32,
  places: Places,
) {
  var rng = random.new(seed)
  size = rng.between(2, 12)
  ratio = F64(1e9).pow(rng.float())
  trust = trusting(List.filled_by(size, _ => ratio.pow(rng.float())))
  cutoff = rng.float().powi(2)
  for original in [
    samples.guessed(edit rng, size),
    samples.measured(edit rng, size, 2),
    samples.curve(size, rng.float()),
  ] {
    // A valid table's repair takes no rounds.
    max_rounds = if original.is_valid() { 0 } else { 10_000 }
    published = checked(original, places, trust, [], max_rounds, cutoff).table
    by_hand = blanked(publish(original, places, trust).table, [], cutoff)
    expect has_margin(published) and keeps_zeros(by_hand, published)
    expect published.rows == by_hand.rows or not has_margin(by_hand)
  }
}

// Tests that the zeros are kept with the margin, and that making room for them adds at most this
// share of the cutoff to the typical change.
fn expect_room_within(share: F64, original: Table, places: Int, cutoff: F64, locks: [Pair] = []) {
  published = checked(original, places, locks: locks, cutoff: cutoff).table
  by_hand = blanked(publish(original, places, locks: locks).table, locks, cutoff)
  expect has_margin(published) and keeps_zeros(by_hand, published)
  weights = original.rows.map(_ => 1.0)
  steps = excess(original, published, places, weights, locks)
    - excess(original, by_hand, places, weights, locks)
  expect steps * F64(0.1).powi(places) <= share * cutoff
}

test "an expert table stays about as near as one that's blanked by hand" {
  set_time_limit(120s)
  (places, cutoff) = each((1, 0.2), (2, 0.05), (2, 0.2), (4, 0.1), (8, 0.05))
  var rng = random.new(1)
  for _ in 0..30 {
    expect_room_within(0.2, samples.expert(edit rng, 12), places, cutoff)
  }

  expect_room_within(0.2, samples.expert(edit rng, 60), places, cutoff)
}

test "a yield curve with barely related ends stays about as near as one that's blanked by hand" {
  set_time_limit(120s)
  expect_room_within(0.5, samples.curve(40, 0.02), each(2, 6), each(0.05, 0.2))
}

test "a table that extends a locked published one stays about as near as if blanked by hand" {
  set_time_limit(120s)
  places = each(2, 4)
  var rng = random.new(1)
  for _ in 0..20 {
    earlier = publish(samples.expert(edit rng, 8), places, cutoff: 0.05).table
    mixed = samples.mix(earlier, samples.expert(edit rng, 12), (i, _) => i < 8)
    expect_room_within(0.2, mixed.table, places, 0.05, mixed.locks)
  }
}

test "the room for a zero comes from the variable with less trust" {
  (trusted, other) = each((1, 2), (2, 1))
  trust = Map.of_pairs([("v{trusted}", 1000.0)])
  rows = checked(triangle(0.8, 0.8, 0.29), 2, trust, cutoff: 0.3).table.rows

  // Steering may move any entry by a step, whatever its trust.
  expect 0.79 <= rows[0][trusted] <= 0.8 and 0.59 <= rows[0][other] <= 0.61 and rows[1][2] == 0.0
}

test "an unrelated pair isn't moved to make room for a zero" {
  original = labeled([
    [1.0, 0.8, 0.8, 0.0, 0.0],
    [0.8, 1.0, 0.29, 0.0, 0.0],
    [0.8, 0.29, 1.0, 0.0, 0.0],
    [0.0, 0.0, 0.0, 1.0, 0.9],
    [0.0, 0.0, 0.0, 0.9, 1.0],
  ])

  rows = checked(original, 2, cutoff: 0.3).table.rows
  expect rows[0] == [1.0, 0.7, 0.7, 0.0, 0.0] and rows[3][4] == 0.9
}

test "an entry that the locks keep from zero goes to the cutoff, and nothing else moves" {
  sign = each(1.0, -1.0)
  original = labeled([
    [1.0, 0.72, 0.72 * sign, 0.01],
    [0.72, 1.0, 0.04 * sign, 0.1],
    [0.72 * sign, 0.04 * sign, 1.0, -0.1 * sign],
    [0.01, 0.1, -0.1 * sign, 1.0],
  ])

  (cutoff, least) = each((0.05, 0.05), (0.051, 0.06))
  locks = pairs_at([(0, 1), (0, 2)])
  changes = checked(original, 2, locks: locks, cutoff: cutoff).changes
  expect changes.size == 2
  expect changes.any(change => change.pair == Pair("v1", "v2") and change.after == least * sign)
  expect changes.any(change => change.pair == Pair("v0", "v3") and change.after == 0.0)
}

test "no table is found if the locks force an entry to be below the cutoff, but not zero" {
  original = triangle(1.0, 0.02, 0.02)
  locks = pairs_at([(0, 1), (0, 2)])
  expect checked(original, 2, locks: locks, cutoff: 0.02).changes.is_empty()
  expect publish(original, 2, locks: locks, cutoff: 0.05) fails PublishError.no_table_found(2)
}

// Whether the independent method can keep the locks and the zeros, with no eigenvalue below 0.02.
fn allows_zeros(by_hand: Table, free: [(Int, Int)]) -> Bool {
  leaves_room(by_hand, free.filter(((i, j)) => by_hand.rows[i][j] != 0.0), 0.02)
}

test "if the locks come from a table that meets the cutoff, one is found, with the zeros they allow" {
  set_time_limit(120s)
  cutoff = each(0.05, 0.1, 0.3)
  var raised = 0
  for seed in 0..300 {
    var rng = random.new(seed)
    truth = publish(samples.measured(edit rng, 6, 3), 2, cutoff: cutoff).table
    guesses = samples.guessed(edit rng, 6)
    mixed = samples.mix(truth, guesses, (_, _) => rng.chance(0.4))
    published = checked(mixed.table, 2, locks: mixed.locks, cutoff: cutoff).table
    expect has_margin(published)
    by_hand = blanked(publish(mixed.table, 2, locks: mixed.locks).table, mixed.locks, cutoff)
    if not keeps_zeros(by_hand, published) {
      expect not allows_zeros(by_hand, mixed.free)
      raised += 1
    }
  }

  expect raised > 0
}

test "a zero that the locks only just allow is published in a singular table" {
  published = checked(triangle(0.6, 0.8, 0.02), 2, locks: pairs_at([(0, 1), (0, 2)]), cutoff: 0.05)
  expect published.table.rows == triangle(0.6, 0.8, 0.0).rows
}

test "copies that are locked at 1 lose their small correlations together" {
  published = checked(triangle(1.0, 0.01, 0.05), 2, locks: pairs_at([(0, 1)]), cutoff: 0.05)
  expect published.table.rows == triangle(1.0, 0.0, 0.0).rows
}

test "copies keep a small correlation that's locked for both of them" {
  locks = pairs_at([(0, 1), (0, 2), (1, 2)])
  expect checked(triangle(1.0, 0.02, 0.02), 2, locks: locks, cutoff: 0.05).changes.is_empty()
}

test "a copy that's locked at -1 gets a zero that isn't negative" {
  original = lower([[-1.0], [0.03, -0.03], [0.5, -0.5, 0.2]])
  published = checked(original, 2, locks: pairs_at([(0, 1)]), cutoff: 0.05)
  rows = published.table.rows
  expect rows == lower([[-1.0], [0.0, 0.0], [0.5, -0.5, 0.2]]).rows and published.changes.size == 2
  expect rows[0][2].bits() == 0 and rows[1][2].bits() == 0
}

test "tight locks, extreme trust and any cutoff never cause a panic or a wrong table" (
  seed: u32,
  places: Places,
) {
  set_time_limit(120s)
  var rng = random.new(seed)
  (mixed, trust) = samples.extreme(edit rng, places)
  cutoff = [5e-324, 0.05, rng.float(), rng.float(), F64(1).nextafter(0.0)][rng.below(5)]
  published = checked(mixed.table, places, trust, mixed.locks, 200, cutoff) catch _ {
    if mixed.locks.is_empty() { expect repair(mixed.table, trust, [], 200) fails _ }
    return
  }

  expect has_margin(published.table) or not mixed.locks.is_empty()
}

test "a singular block of locks doesn't cost the other variables their correlations" {
  set_time_limit(120s)
  var rng = random.new(1)
  mixed = samples.mix(triangle(0.6, 0.8, 0.0), samples.expert(edit rng, 40), (i, _) => i < 3)
  plain = publish(mixed.table, 2, locks: mixed.locks).table.rows
  rows = checked(mixed.table, 2, locks: mixed.locks, cutoff: 0.05).table.rows
  for i in 3..40 {
    for j in 3..i { expect (rows[i][j] - plain[i][j]).abs() <= 0.1 }
  }
}

// With equal trust.
fn typical_change(original: Table, changed: Table) -> F64 {
  size = original.rows.size
  (cost(original, changed.rows, List.filled(size, 1.0)) / F64(size * (size - 1) / 2)).sqrt()
}

test "an exact zero that the locks allow stays beside a lock at 1" {
  original = lower([[0.7], [0.7, 0.0], [0.3, 0.2, 0.04], [1.0, 0.7, 0.7, 0.3]])
  locks = pairs_at([(0, 1), (0, 2), (0, 4)])
  published = checked(original, each(2..=8), locks: locks, cutoff: 0.05).table
  expect published.rows[1][2] == 0.0 and published.rows[2][3] == 0.0
  expect typical_change(original, published) <= 0.025
}

// Adds a variable that's locked to this one at 1 or -1.
fn add_copy(edit original: Table, edit locks: List<Pair>, source: Int, sign: F64) {
  size = original.rows.size
  half = List.filled_by(size - 1, i => copy original.rows[i + 1][..i + 1])
  original = lower(half + [original.rows[source].map(entry => sign * entry)])
  locks.extend(pairs_at([(source, size)]))
}

test "adding locked copies to a valid table never costs a zero" (seed: u32, places: Places) {
  set_time_limit(120s)
  var rng = random.new(seed)
  size = rng.between(4, 7)
  cutoff = [0.05, 0.15, 0.3][rng.below(3)]
  var original = publish(samples.guessed(edit rng, size), places).table
  var locks = samples.mix(
    original,
    original,
    (i, j) => original.rows[i][j].abs() >= 0.4 and rng.chance(0.7),
  ).locks
  alone = publish(
    original,
    places,
    locks: locks,
    cutoff: cutoff,
  ).table catch PublishError.no_table_found(_) {
    return
  }

  for _ in 0..3 {
    add_copy(edit original, edit locks, rng.below(original.rows.size), [1.0, -1.0][rng.below(2)])
    rows = checked(original, places, locks: locks, cutoff: cutoff).table.rows
    for i, row in alone.rows {
      for j, entry in row {
        if entry == 0.0 and original.rows[i][j].abs() < cutoff { expect rows[i][j] == 0.0 }
      }
    }
  }
}

test "a lock at 0.999 doesn't cost the large correlations that needn't move" {
  original = lower([[0.999], [0.04, 0.08], [0.8, 0.8, 0.06]])
  rows = checked(original, each(3..=8), locks: pairs_at([(0, 1)]), cutoff: 0.05).table.rows
  expect rows[0][2] == 0.0 and rows[1][2] == 0.0
  expect 0.78 <= rows[0][3] <= 0.82 and 0.78 <= rows[1][3] <= 0.82
}

test "a singular block of locks doesn't cost the large correlations that needn't move" {
  original = lower([[0.6], [0.8, 0.0], [0.75, 0.0, 0.25], [-0.25, 0.25, 0.25, -0.25]])
  published = checked(original, 2, locks: pairs_at([(0, 1), (0, 2), (1, 2)]), cutoff: 0.05).table
  expect published.rows[2][4] == 0.0 and typical_change(original, published) <= 0.19
}

// Tests that the zeros are kept, and add at most half of the cutoff to the typical change.
fn expect_cheap_zeros(mixed: samples.Mixed, places: Int, cutoff: F64) {
  plain = publish(mixed.table, places, locks: mixed.locks).table
  published = checked(mixed.table, places, locks: mixed.locks, cutoff: cutoff).table
  expect keeps_zeros(blanked(plain, mixed.locks, cutoff), published)
  expect typical_change(mixed.table, published) - typical_change(mixed.table, plain) <= cutoff / 2.0
}

test "a cutoff costs expert tables little beside a lock at 0.999" {
  set_time_limit(120s)
  var rng = random.new(1)
  for _ in 0..100 {
    mixed = samples.mix(lower([[0.999]]), samples.expert(edit rng, 12), (i, _) => i < 2)
    expect_cheap_zeros(mixed, 3, 0.05)
  }
}

test "a cutoff costs expert tables little beside tight or singular locks, at any places they fit" {
  set_time_limit(120s)
  (block, least_places) = each(
    (alike(2, 0.98), 2),
    (alike(2, 0.998), 3),
    (alike(2, -0.999), 3),
    (alike(2, 0.99999), 5),
    (alike(4, 0.999), 3),
    (alike(4, 1.0), 2),
    (samples.beside(alike(2, 0.99), alike(2, 0.999)), 3),
    (triangle(0.6, 0.8, 0.0), 2),
    (triangle(0.5, 0.5, -0.5), 2),
    (triangle(0.96, -0.28, 0.0), 3),
  )

  var rng = random.new(1)
  for _ in 0..40 {
    size = rng.between(6, 16)
    mixed = samples.mix(block, samples.expert(edit rng, size), (i, _) => i < block.rows.size)
    expect_cheap_zeros(mixed, rng.between(least_places, 8), [0.05, 0.1, 0.2][rng.below(3)])
  }
}

test "a zero that takes most of a tight lock's room doesn't wipe out a large correlation" {
  original = lower([[0.999], [0.454, 0.424], [0.036, 0.018, 0.483]])
  locks = pairs_at([(0, 1), (0, 2), (1, 2), (1, 3)])
  rows = checked(original, each(3..=8), locks: locks, cutoff: 0.05).table.rows

  // The zero only leaves room for about 0.28.
  expect rows[0][3] == 0.0 and rows[2][3] >= 0.23
}

test "two singular blocks may lose their correlations with each other, but not with the rest" {
  set_time_limit(120s)
  blocks = samples.beside(triangle(0.6, 0.8, 0.0), triangle(0.6, 0.8, 0.0))
  var rng = random.new(1)
  for _ in 0..60 {
    mixed = samples.mix(blocks, samples.expert(edit rng, 12), (i, j) => i < 6 and i / 3 == j / 3)
    plain = publish(mixed.table, 8, locks: mixed.locks).table.rows
    rows = checked(mixed.table, 8, locks: mixed.locks, cutoff: 0.05).table.rows
    before = matrices.magnitude(plain[..6].map(row => copy row[6..]))
    expect matrices.magnitude(rows[..6].map(row => copy row[6..])) >= before / 2.0
  }
}
