// Tells the errors that repeat from those that are noise.

// With fewer measurements than this, noise too often lands on one side every time.
pub const min_measurements = 5

// What the recent runs show at one sample.
pub type Finding =
  // The error keeps to one side of the target. This holds its median, which is positive if the
  // measurement is too low.
  | repeating(F64)
  // The error favors neither side. This holds its median size.
  | noise(F64)
  // Too few of the runs measured this sample.
  | unknown

// Takes the errors at one sample, from each run that measured it.
//
// This is a sign test. A test of the mean against the spread would take an error that learning is
// shrinking for noise, since it differs so much from run to run.
pub fn finding_of(errors: [F64]) -> Finding {
  claim (result is :unknown) == (errors.size < 5)

  // An error that's on the same side in every run is never dismissed as noise.
  claim if errors.all(error => error > 0.0) or errors.all(error => error < 0.0) {
    result is not :noise(_)
  }

  if errors.size < min_measurements { return :unknown }

  // For noise, the lead has a standard deviation of the square root of the count. It takes more
  // than two of those to count as repeating.
  lead = errors.count(error => error > 0.0) - errors.count(error => error < 0.0)
  if i128(lead) * lead > 4 * errors.size {
    :repeating(median(errors))
  } else {
    :noise(median(errors.map(error => error.abs())))
  }
}

fn median(values: [F64]) -> F64 {
  require values.size > 0

  sorted = values.sorted()
  (sorted[(sorted.size - 1) / 2] + sorted[sorted.size / 2]) / 2.0
}
