import random
import ./samples

test "a taut ring forces the entries inside it, whatever its signs, and a slack one doesn't" (
  seed: u32,
) {
  var rng = random.new(seed)
  length = rng.between(4, 7)
  fan = samples.fanned(edit rng, 8)
  guesses = samples.guessed(edit rng, 8)
  signs = List.filled_by(8, _ => if rng.chance(0.5) { 1.0 } else { -1.0 })
  truth = samples.labeled(matrices.build(8, (i, j) => signs[i] * signs[j] * fan.rows[i][j]))
  original = samples.mix(truth, guesses, (i, j) => samples.is_side_of_ring(length, i, j)).table
  sides = Locks(List.filled_by(length, i => (i, (i + 1) % length)))

  (filled, more_locks) = with_forced_entries(original, sides) else panic("the ring is taut")
  for i in 0..8 {
    for j in 0..i {
      expect more_locks.requires(i, j) == (i < length)
      if i < length {
        expect (filled.rows[i][j] - truth.rows[i][j]).abs() <= 1e-14
      } else {
        expect filled.rows[i][j] == original.rows[i][j]
      }
    }
  }

  var slackened = copy original.rows
  slackened[1][0] *= 1.0 - 1e-12
  expect with_forced_entries(tables.from_lower_half(original.labels, slackened), sides) is none
}
