import random

test fits {
  0.9, 1       => true
  0.905, 2     => false
  0.905, 3     => true
  0.1 + 0.2, 8 => false
  -1e-300, 8   => false
  -0.0, 1      => true
  1e308, 8     => true
}

test "a rounded entry is within half a step, and fits at its places or more" (
  seed: u32,
  places: Places,
) {
  var rng = random.new(seed)
  entry = (2.0 * rng.float() - 1.0) * F64(0.1).powi(rng.below(10))
  rounded = nearest(entry, places)
  expect (rounded - entry).abs() <= 0.5 * F64(0.1).powi(places)
  expect rounded != 0.0 or rounded.bits() == 0
  for more in places..=8 { expect fits(rounded, more) }
}
