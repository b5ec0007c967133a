// Compares a run's errors with the best run's.

part proofs/scoring

import ./tuning { Tuning }

// A run is partial if it isn't worse, but has too many gaps to be trusted as the best.
pub type Verdict = better | similar | partial | worse

// Only the samples that both runs measured are compared, so a run gains nothing by missing the
// place where it goes wrong.
pub fn judge(errors: [F64?], to_beat: [F64?], tuning: Tuning) -> Verdict {
  proved require errors.size == to_beat.size and tuning.is_valid(errors.size)

  claim result == verdict_on(errors, to_beat, tuning)

  // A run with no sample to compare never displaces the best, and never causes a retreat.
  claim if every at, error in errors { error is none or to_beat[at] is none } { result == :partial }

  // Whatever its gaps, a run can't win without being closer somewhere, or lose without being
  // further off somewhere.
  claim if is_nowhere_further(to_beat, errors) { result != :better } by {
    scores_keep_order(to_beat, errors)
  }

  claim if is_nowhere_further(errors, to_beat) { result != :worse } by {
    scores_keep_order(errors, to_beat)
  }

  compared = where_known(errors, to_beat)
  run_error = root_mean_square(compared) else return :partial
  best_error = root_mean_square(where_known(to_beat, errors)) else panic("it has the same samples")
  proof tolerance_only_adds(best_error, tuning.tolerance)
  if run_error > max(best_error * (1.0 + tuning.tolerance), tuning.error_floor) { return :worse }

  coverage = F64(known_count(compared)) / F64(known_count(to_beat))
  if coverage < tuning.min_coverage { return :partial }
  if run_error < best_error { :better } else { :similar }
}

// Returns the typical size of the errors that were measured, or none if there aren't any.
pub fn root_mean_square(errors: [F64?]) -> F64? {
  claim (result is none) == every error in errors { error is none }
  claim if result is some(size) {
    identical(size, typical_size(errors.filter_map(error => error)))
  }

  known = errors.filter_map(error => error)
  if known.is_empty() { return none }
  prove identical(
    known.sum(error => error * error),
    errors.filter_map(error => error).sum(error => error * error),
  )
  (known.sum(error => error * error) / F64(known.size)).sqrt()
}

fn known_count(errors: [F64?]) -> Int {
  claim result == errors.filter_map(error => error).size

  errors.count(error => error is not none)
}

// Keeps the errors at the positions that the other run measured.
fn where_known(errors: [F64?], other: [F64?]) -> List<F64?> {
  proved require errors.size == other.size

  claim identical(result.filter_map(error => error), shared_errors(errors, other))

  kept = List.filled_by(errors.size, at => if other[at] is none { none } else { errors[at] })
  proof keeps_shared_errors(kept, errors, other)
  kept
}

// The rules of scoring, for claims. They work on lists of plain numbers, which have no place for a
// missing sample, so one adds nothing to a sum and nothing to a count.
pub spec fn verdict_on(errors: [F64?], best: [F64?], tuning: Tuning) -> Verdict {
  ours = shared_errors(errors, best)
  theirs = shared_errors(best, errors)
  if ours.size == 0 { return :partial }
  if is_worse_than(errors, best, tuning) { return :worse }

  scored_count = best.count(error => error is not none)
  if F64(ours.size) / F64(scored_count) < tuning.min_coverage { return :partial }
  if typical_size(ours) < typical_size(theirs) { :better } else { :similar }
}

// Whether a run's score is above the other's, over the samples that both measured.
pub spec fn is_further_off(errors: [F64?], other: [F64?]) -> Bool {
  typical_size(shared_errors(errors, other)) > typical_size(shared_errors(other, errors))
}

// Whether it's so far above that the run counts toward a retreat.
pub spec fn is_worse_than(errors: [F64?], other: [F64?], tuning: Tuning) -> Bool {
  ours = shared_errors(errors, other)
  ours.size > 0
    and typical_size(ours) > typical_size(shared_errors(other, errors)) * (1.0 + tuning.tolerance)
    and typical_size(ours) > tuning.error_floor
}

pub spec fn typical_size(errors: [F64]) -> F64 {
  (errors.sum(error => error * error) / F64(errors.size)).sqrt()
}

// A run's errors at the samples that the other run measured too.
pub spec fn shared_errors(errors: [F64?], other: [F64?]) -> [F64] {
  claim result.size <= errors.size

  if errors.size == 0 or other.size == 0 { return [] }
  before = shared_errors(errors[..errors.size - 1], other[..other.size - 1])
  if errors[errors.size - 1] is some(error) and other[other.size - 1] is not none {
    before + [error]
  } else {
    before
  }
}

// Whether a run is at least as close to the target as the other, at each sample that both measured.
pub spec fn is_nowhere_further(errors: [F64?], other: [F64?]) -> Bool {
  errors.size == other.size and every at, error in errors {
    if error is some(ours) and other[at] is some(theirs) { ours.abs() <= theirs.abs() }
  }
}
