import /src/samples
import ./publish as publishing { expect_margin_within }

test "a valid table of a hundred variables isn't flattened at one place" {
  set_time_limit(120s)
  expect_margin_within(1.0, samples.rising(100), 1)
}
