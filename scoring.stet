// Compares a run's errors with the best run's.

import ./tuning { Tuning }

// A run is partial if it isn't worse, but has too many gaps to be trusted as the best.
pub type Verdict = better | similar | partial | worse

// Only the samples that both runs measured are compared, so a run gains nothing by missing the
// place where it goes wrong.
pub fn judge(errors: [F64?], to_beat: [F64?], tuning: Tuning) -> Verdict {
  proved require errors.size == to_beat.size

  // A run with no sample to compare never displaces the best, and never causes a retreat.
  claim if every at, error in errors { error is none or to_beat[at] is none } { result == :partial }

  compared = where_known(errors, to_beat)
  run_error = root_mean_square(compared) else return :partial
  best_error = root_mean_square(where_known(to_beat, errors)) else panic("it has the same samples")
  if run_error > max(best_error * (1.0 + tuning.tolerance), tuning.error_floor) { return :worse }

  coverage = F64(known_count(compared)) / F64(known_count(to_beat))
  if coverage < tuning.min_coverage { return :partial }
  if run_error < best_error { :better } else { :similar }
}

// Returns the typical size of the errors that were measured, or none if there aren't any.
pub fn root_mean_square(errors: [F64?]) -> F64? {
  claim (result is none) == every error in errors { error is none }

  known = errors.filter_map(error => error)
  if known.is_empty() { return none }
  (known.sum(error => error * error) / F64(known.size)).sqrt()
}

fn known_count(errors: [F64?]) -> Int { errors.count(error => error is not none) }

// Keeps the errors at the positions that the other run measured.
fn where_known(errors: [F64?], other: [F64?]) -> List<F64?> {
  proved require errors.size == other.size

  List.filled_by(errors.size, at => if other[at] is none { none } else { errors[at] })
}
