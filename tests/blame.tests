// When locks are called impossible, and which ones are named.

import correlation { Pair, RepairError, Table, publish, repair }
import math
import random
import /src/checks { expect_nearest, has_lock, verdict_on }
import /src/matrices
import /src/reference
import /src/samples { beside, guessed, labeled, lower, pairs_at, triangle, trusting }

// The locks that a repair names as impossible, if it does. Publishing has to name the same ones.
fn named_by(original: Table, locks: [Pair], max_rounds: Size = 10_000) -> List<Pair>? {
  _ = repair(original, Map(), locks, max_rounds) catch :impossible_locks(named) {
    _ = publish(original, 2, Map(), locks, max_rounds) catch RepairError.impossible_locks(again) {
      expect again == named
      return named
    }

    panic("publishing kept impossible locks")
  }

  none
}

// Every pair of 50 variables is locked at 0.3, but for the first.
fn named_for_mistyped(entry: F64) -> List<Pair> {
  var rows = samples.alike_rows(50, 0.3)
  (rows[0][1], rows[1][0]) = (entry, entry)
  original = labeled(rows)
  locks = samples.mix(original, original, (_, _) => true).locks
  named_by(original, locks) else panic("the locks are impossible")
}

test "one mistyped entry in a locked table is shown by three locks" {
  named = named_for_mistyped(-0.9)
  expect named.size == 3
  expect named == pairs_at([(0, 1), (0, 2), (1, 2)])
}

test "a mistyped lock that's impossible by itself is named alone" {
  named = named_for_mistyped(-3.0)
  expect named.size == 1
  expect named == pairs_at([(0, 1)])
}

test "unrelated locks at 1 aren't named along with an impossible ring" {
  sides = pairs_at([(0, 1), (0, 3), (1, 2), (2, 3)])
  var original = lower([[0.9], [0.0, 0.9], [-0.9, 0.0, 0.9]])
  for _ in 0..20 { original = beside(original, lower([[1.0]])) }
  copies = pairs_at(List.filled_by(20, k => (4 + 2 * k, 5 + 2 * k)))
  expect named_by(original, sides + copies) == sides
}

test "of the locks that are impossible by themselves, only the first in the table's order is named" {
  original = lower([[0.9], [0.9, -0.9], [0.2, 1.2, -3.0]])
  locks = pairs_at([(2, 3), (1, 3), (0, 3), (1, 2), (0, 2), (0, 1)])
  expect named_by(original, locks) == pairs_at([(1, 3)])
}

test "the first three impossible locks are named, though a later three are further from holding" {
  original = beside(lower([[0.9], [0.9, -0.9]]), lower([[1.0], [1.0, -1.0]]))
  locks = pairs_at([(4, 5), (3, 5), (3, 4), (1, 2), (0, 2), (0, 1)])
  expect named_by(original, locks) == pairs_at([(0, 1), (0, 2), (1, 2)])
}

test "three impossible locks are named with no rounds, which are too few to repair around two" {
  original = lower([[0.9], [0.9, -0.9]])
  locks = pairs_at([(0, 1), (0, 2), (1, 2)])
  expect named_by(original, locks, max_rounds: 0) == locks
  expect repair(original, locks: locks[..2], max_rounds: 0) fails :not_converged(0)
  expect publish(original, 2, locks: locks[..2], max_rounds: 0) fails RepairError.not_converged(0)
}

test "singular locks can hold, but are impossible once they're rounded up" {
  locks = pairs_at([(0, 1), (0, 2), (1, 2)])
  expect named_by(lower([[0.71], [0.71, 0.0]]), locks) == locks
  root = F64(0.5).sqrt()
  singular = lower([[root], [root, 0.0]])
  repaired = repair(singular, locks: locks)
  expect repaired.table.rows == singular.rows and repaired.changes.is_empty()
}

fn are_linked(pairs: [Pair]) -> Bool {
  var reached = Set.of([pairs[0].first])
  for _ in pairs {
    for pair in pairs {
      if reached.has(pair.first) or reached.has(pair.second) {
        reached.extend([pair.first, pair.second])
      }
    }
  }

  pairs.all(pair => reached.has(pair.first))
}

// Every list of one lock that's impossible, or if there are none, of three among three variables.
fn plain_mistakes(original: Table, locks: [Pair]) -> List<List<Pair>> {
  size = original.rows.size
  var singles = List<List<Pair>>(), triples = List<List<Pair>>()
  for i in 0..size {
    for j in i + 1..size {
      if has_lock(original, locks, i, j) and not can_hold(original, [i, j]) {
        singles.push(pairs_at([(i, j)]))
      }

      for k in j + 1..size {
        cells = [(i, j), (i, k), (j, k)]
        is_locked = cells.all(((a, b)) => has_lock(original, locks, a, b))
        if is_locked and not can_hold(original, [i, j, k]) { triples.push(pairs_at(cells)) }
      }
    }
  }

  if singles.is_empty() { triples } else { singles }
}

fn can_hold(original: Table, members: [Int]) -> Bool {
  reference.is_above(matrices.submatrix(original.rows, members), -1e-13 * F64(original.rows.size))
}

test "the named locks are the plainest mistake, are linked, and can't hold together" (seed: u32) {
  set_time_limit(120s)
  var rng = random.new(seed)
  values = [-1.0, -0.9, -0.9, 0.5, 0.8, 0.9, 0.9, 1.0]
  entries = matrices.build(10, (i, j) => if i == j {
    1.0
  } else if rng.chance(0.02) {
    1.5
  } else {
    values[rng.below(8)]
  })

  original = labeled(matrices.mirrored(entries))

  // There are two rings of four and a pair, and sometimes more locks, which may join them.
  share = [0.0, 0.03, 0.4][rng.below(3)]
  locks = samples.mix(
    original,
    original,
    (i, j) => (i / 4 == j / 4 and (i + j) % 2 == 1) or rng.chance(share),
  ).locks
  plainest = plain_mistakes(original, locks)
  named = named_by(original, locks) else {
    expect plainest.is_empty()
    return
  }

  expect plainest.is_empty() or plainest.has(named)
  expect are_linked(named)
  expect verdict_on(original, named) == :impossible
}

test "locks that are only off by the table's allowance for rounding aren't named" {
  nearly = each(lower([[1.0 + 6e-13], [0.0, 0.0]]), lower([[-0.5], [-0.5, -0.5 - 9e-13]]))
  original = beside(nearly, lower([[0.9], [0.0, 0.9], [-0.9, 0.0, 0.9]]))
  sides = pairs_at([(3, 4), (3, 6), (4, 5), (5, 6)])
  _ = repair(
    original,
    locks: pairs_at([(0, 1), (0, 2), (1, 2)]) + sides,
  ) catch :impossible_locks(named) {
    expect named == sides
    return
  }

  panic("the ring was kept")
}

fn failure_text(original: Table, locks: [Pair]) -> Text? {
  _ = repair(original, locks: locks) catch e { return "{e}" }
  none
}

test "impossible locks are named, and an innocent one isn't" {
  original = labeled([
    [1.0, 0.9, 0.9, 0.1],
    [0.9, 1.0, -0.9, 0.0],
    [0.9, -0.9, 1.0, 0.0],
    [0.1, 0.0, 0.0, 1.0],
  ])

  expect failure_text(original, pairs_at([(0, 1), (0, 2), (0, 3), (1, 2)]))
    == "no valid table can keep these locks: v0 and v1; v0 and v2; v1 and v2"
}

test "a lock beyond 1 is impossible" {
  expect failure_text(
    triangle(each(1.01, 1.0 + 1e-11, -1e200, F64.max_value()), 0.2, 0.3),
    pairs_at([(0, 1)]),
  ) == "no valid table can keep these locks: v0 and v1"
}

// Four variables, with a correlation for each side of a square.
fn ring(sides: [F64]) -> Table {
  labeled([
    [1.0, sides[0], 0.3, sides[3]],
    [sides[0], 1.0, sides[1], -0.6],
    [0.3, sides[1], 1.0, sides[2]],
    [sides[3], -0.6, sides[2], 1.0],
  ])
}

const ring_sides = [(0, 1), (1, 2), (2, 3), (0, 3)]

// A ring's sides can all hold exactly if this isn't negative (Barrett, Johnson and Tarazaga, 1993).
fn room_in_ring(sides: [F64]) -> F64 {
  angles = sides.map(side => side.acos())
  var room = math.pi
  for angle in angles {
    excess = math.sum(angles) - 2.0 * angle
    room = min(room, min(excess, math.tau - excess))
  }

  room
}

fn expect_right_verdict(sides: [F64]) {
  if room_in_ring(sides) >= -1e-12 {
    repaired = repair(ring(sides), locks: pairs_at(ring_sides))
    expect_nearest(ring(sides), pairs_at(ring_sides), [1.0; 4], repaired.table)
  } else {
    expect repair(ring(sides), locks: pairs_at(ring_sides)) fails :impossible_locks(_)
  }
}

test "a ring of locks is called impossible exactly when it is" (seed: u32) {
  var rng = random.new(seed)
  expect_right_verdict(List.filled_by(4, _ => (math.pi * rng.float()).cos()))
}

test "a tight ring gets the right verdict when a side is a hair short of 1 or -1" {
  expect_right_verdict([-0.78877078, -0.99999991133, 0.19506997, 0.75956186])
  expect_right_verdict([-0.99999998951, -0.72739698, 0.65762272, -0.03864395])
  expect_right_verdict([0.03894791, 0.9849681, 0.21801393, 0.99999990985])
}

test "every ring of round numbers is repaired or refused rightly, even if it has no room to spare" {
  set_time_limit(120s)
  values = [-1.0, -0.8, 0.0, 0.6, 0.8, 1.0]
  for n in 0..6 * 6 * 6 * 6 {
    sides = [values[n % 6], values[n / 6 % 6], values[n / 36 % 6], values[n / 216]]
    expect_right_verdict(sides)
  }
}

test "a ring is impossible if its locks at 1 force two different values on one entry" {
  expect failure_text(ring([1.0, 1.0, 0.5, 0.3]), pairs_at(ring_sides))
    == "no valid table can keep these locks: v0 and v1; v0 and v3; v1 and v2; v2 and v3"
}

fn expect_fair_blame(mixed: samples.Mixed, weights: [F64] = []) {
  _ = repair(mixed.table, trusting(weights), mixed.locks) catch :impossible_locks(named) {
    expect named.all(pair => mixed.locks.has(Pair(pair.second, pair.first)))
    expect verdict_on(mixed.table, named) == :impossible
    return
  }

  expect verdict_on(mixed.table, mixed.locks) != :impossible
}

test "scattered locks are kept, or those that are named can't hold by themselves" (seed: u32) {
  var rng = random.new(seed)
  size = rng.between(4, 9)
  share = 0.2 + 0.6 * rng.float()
  guesses = guessed(edit rng, size)
  weights = List.filled_by(size, _ => F64(1000).pow(rng.float()))

  // With no three variables all locked, only the search can find the contradiction.
  has_triangles = rng.chance(0.3)
  mixed = samples.mix(guesses, guesses, (i, j) => if has_triangles {
    rng.chance(share)
  } else {
    (i + j) % 2 == 1 and rng.chance(0.8)
  })

  expect_fair_blame(mixed, weights)
}

test "locks around a singular block are kept, or those that are named can't hold" (seed: u32) {
  var rng = random.new(seed)
  size = rng.between(5, 8)
  truth = samples.measured(edit rng, size, rng.between(1, 2))
  guesses = samples.mix(truth, guessed(edit rng, size), (i, _) => i < 3).table
  expect_fair_blame(samples.mix(guesses, guesses, (i, _) => i < 3 or rng.chance(0.3)))
}

// These often leave no room to spare.
test "locks of round numbers are kept, or those that are named can't hold" (seed: u32) {
  var rng = random.new(seed)
  size = rng.between(5, 8)
  values = [-1.0, -0.8, -0.6, -0.5, 0.0, 0.0, 0.5, 0.6, 0.8, 1.0]
  rounded = matrices.mirrored(matrices.build(size, (i, j) => if i == j {
    1.0
  } else {
    values[rng.below(10)]
  }))

  guesses = guessed(edit rng, size)
  expect_fair_blame(samples.mix(labeled(rounded), guesses, (_, _) => rng.chance(0.35)))
}
