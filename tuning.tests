const usual = Tuning { gain: 0.5, delay: 1 }

test "the gain may have either sign, or be zero" {
  Tuning { ..usual, gain: each(-2.0, 0.0, 300.0) }.check(4)
}

test "the default smoothing suits even a task of one sample" {
  Tuning { gain: 0.5, delay: 0 }.check(1)
}

test "a setting that's out of range is refused by name" {
  expect Tuning { ..usual, gain: each(F64.nan(), F64.infinity()) }.check(4) fails :bad_gain
  expect Tuning { ..usual, delay: each(-1, 4) }.check(4) fails :bad_delay
  expect Tuning { ..usual, smoothing: each(-1, 5) }.check(4) fails :bad_smoothing
  expect Tuning { ..usual, tolerance: each(-0.1, F64.nan()) }.check(4) fails :bad_tolerance
  expect Tuning { ..usual, error_floor: each(-0.1, F64.nan()) }.check(4) fails :bad_error_floor
  expect Tuning { ..usual, min_coverage: each(-0.1, 1.1) }.check(4) fails :bad_min_coverage
  expect Tuning { ..usual, patience: 0 }.check(4) fails :bad_patience
  expect Tuning { ..usual, report_runs: 4 }.check(4) fails :bad_report_runs
}
