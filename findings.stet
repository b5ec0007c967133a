// Tells the errors that repeat from those that are noise.

// With fewer measurements than this, noise too often lands on one side every time.
pub const min_measurements = 5

// What the latest report_runs completed runs show at one sample.
pub type Finding =
  // The error keeps to one side of the target. This holds its median, which is positive if the
  // measurement is too low, and is never zero.
  | repeating(F64)
  // The error favors neither side, or its median is zero. This holds its median size.
  | noise(F64)
  // Too few of the runs measured this sample.
  | unknown

// Takes the errors at one sample, from each run that measured it.
//
// This is a sign test. A test of the mean against the spread would take an error that learning is
// shrinking for noise, since it differs so much from run to run.
pub fn finding_of(errors: [F64]) -> Finding {
  claim (result is :unknown) == (errors.size < 5)
  claim (result is :repeating(_))
    == (errors.size >= 5 and favors_one_side(errors) and median(errors) != 0.0)

  // An error that's on the same side in every run is never dismissed as noise.
  claim if errors.all(error => error > 0.0) or errors.all(error => error < 0.0) {
    result is not :noise(_)
  }

  // Nor is it ever put on the wrong side.
  claim if result is :repeating(typical) {
    (if errors.all(error => error > 0.0) { typical > 0.0 })
      and if errors.all(error => error < 0.0) { typical < 0.0 }
  }

  // A repeating error always says which way the measurement is off.
  claim if result is :repeating(typical) { typical != 0.0 }

  if errors.size < min_measurements { return :unknown }

  // For noise, the lead has a standard deviation of the square root of the count. It takes more
  // than two of those to count as repeating.
  lead = errors.count(error => error > 0.0) - errors.count(error => error < 0.0)
  if i128(lead) * lead > 4 * errors.size {
    typical = median(errors)
    if typical != 0.0 { return :repeating(typical) }
  }

  :noise(median(errors.map(error => error.abs())))
}

// Whether one side of the target leads the other by more than twice the square root of the count.
spec fn favors_one_side(errors: [F64]) -> Bool {
  too_low = errors.count(error => error > 0.0)
  too_high = errors.count(error => error < 0.0)
  (too_low - too_high) * (too_low - too_high) > 4 * errors.size
}

fn median(values: [F64]) -> F64 {
  require values.size > 0

  claim if values.all(value => value > 0.0) { result > 0.0 }
  claim if values.all(value => value < 0.0) { result < 0.0 }

  sorted = values.sorted()
  proof midpoint_keeps_sign(sorted[(sorted.size - 1) / 2], sorted[sorted.size / 2])
  (sorted[(sorted.size - 1) / 2] + sorted[sorted.size / 2]) / 2.0
}

// Even the smallest F64, which is 5e-324, doesn't round to zero here.
proof fn midpoint_keeps_sign(a: F64, b: F64) {
  claim if a > 0.0 and b > 0.0 { (a + b) / 2.0 > 0.0 } by {
    prove a >= 5e-324 and b >= 5e-324
    prove a + b >= a + 5e-324
    prove a + 5e-324 >= 5e-324 + 5e-324
    prove (a + b) / 2.0 >= 1e-323 / 2.0
  }

  claim if a < 0.0 and b < 0.0 { (a + b) / 2.0 < 0.0 } by {
    prove a <= -5e-324 and b <= -5e-324
    prove a + b <= a + -5e-324
    prove a + -5e-324 <= -5e-324 + -5e-324
    prove (a + b) / 2.0 <= -1e-323 / 2.0
  }
}
