import system { FakeLog, FakeStdout }

test "the demo prints what the README shows" {
  var stdout = FakeStdout.new()
  code = with Console = edit stdout, Log = FakeLog.new() { main() }
  expect code == 0
  expect stdout.out.utf8_lossy().lines() == [
    "0.613 * energy - 0.560 * steel - 0.534 * freight + 0.160 * labor has variance -0.314",
    "steel and freight: -0.400 -> -0.015",
    "energy and freight: 0.700 -> 0.582",
    "steel and labor: 0.200 -> 0.096",
    "  1.000  0.800 -0.015  0.096",
    "  0.800  1.000  0.582  0.132",
    " -0.015  0.582  1.000  0.222",
    "  0.096  0.132  0.222  1.000",
    "At two places:",
    "   1.00   0.80  -0.01   0.10",
    "   0.80   1.00   0.58   0.13",
    "  -0.01   0.58   1.00   0.22",
    "   0.10   0.13   0.22   1.00",
    "With a cutoff of 0.05:",
    "   1.00   0.80   0.00   0.10",
    "   0.80   1.00   0.58   0.13",
    "   0.00   0.58   1.00   0.22",
    "   0.10   0.13   0.22   1.00",
  ]
}
