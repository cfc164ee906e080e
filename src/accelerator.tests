test "the first move is the estimated step" {
  var steps = Accelerator()
  expect steps.next([1.0, 2.0], [0.5, -0.25], wanted => [wanted[0], 2.0 * wanted[1]]) == [1.5, 1.5]
}

test "the accelerator settles quickly where plain steps would take millions of rounds" {
  rates = [1.0, 1e-3, 1e-6]
  var steps = Accelerator(), point = List.filled(3, 0.0)
  for _ in 0..60 {
    if point.all(entry => (entry - 1.0).abs() <= 1e-9) { break }
    point =
      steps.next(point, List.filled_by(3, k => rates[k] * (1.0 - point[k])), wanted => copy wanted)
  }

  expect point.all(entry => (entry - 1.0).abs() <= 1e-9)
}
