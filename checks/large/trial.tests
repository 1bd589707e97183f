import ./grids { grid, with_paces }

// This lets `stet test` try the large checks' helpers, without the wait for the scripts.
test "a small grid passes the checks that the large ones get" {
  (plain, sources) = grid(side: 50)
  trial = Trial(with_paces(plain, 100), sources, 200_000, [50_000, 100_000], each(Direction.all))
  expect not trial.coverage.borders.is_empty() and not trial.coverage.unserved.is_empty()
  trial.check_totals()
  trial.audit()
}
