// Compares a run's errors with the best run's.

part proofs/scoring

import ./errors { is_part_of }
import ./tuning { Tuning }

// A run is partial if it isn't worse, but has too many gaps to be trusted as the best.
pub type Verdict = better | similar | partial | worse

// The scores of a run and of another, over the samples that both measured.
data Scores { ours: F64, theirs: F64, sample_count: Int }

// to_beat is the best run's errors, with other runs' standing in at its gaps. A run has to pass
// against both: without the stand-ins it could go wrong in a gap unnoticed, and with them alone, a
// large one would hide that it's further off everywhere else.
pub fn verdict_on(errors: [F64?], best: [F64?], to_beat: [F64?], tuning: Tuning) -> Verdict {
  proved require errors.size == to_beat.size and tuning.is_valid(errors.size)
  proved require is_part_of(best, to_beat)

  claim result == verdict_on_spec(errors, best, to_beat, tuning)

  // A run with no sample to compare never displaces the best, and never causes a retreat.
  claim if every at, error in errors { error is none or to_beat[at] is none } { result == :partial }

  // Whatever its gaps, a run can't win without being closer somewhere, or lose without being
  // further off somewhere.
  claim if is_nowhere_further(to_beat, errors) { result != :better } by {
    scores_keep_order(to_beat, errors)
  }

  claim if is_nowhere_further(errors, to_beat) { result != :worse } by {
    // Either comparison could make the run worse, so both have to be ruled out.
    closer_is_never_worse(errors, to_beat, tuning)
    closer_is_never_worse(errors, best, tuning)
  }

  direct = scores_of(errors, best)
  overall = scores_of(errors, to_beat)
  if exceeds_tolerance(direct, tuning) or exceeds_tolerance(overall, tuning) { return :worse }
  (some(against_best), some(against_all)) = (direct, overall) else return :partial

  coverage = F64(against_all.sample_count) / F64(known_count(to_beat))
  if coverage < tuning.min_coverage { return :partial }
  if against_best.ours > against_best.theirs { return :similar }
  if against_all.ours < against_all.theirs { :better } else { :similar }
}

// Returns none if the runs have no sample in common.
fn scores_of(errors: [F64?], other: [F64?]) -> Scores? {
  proved require errors.size == other.size

  claim (result is none) == (shared_errors(errors, other).size == 0)
  claim if every at, error in errors { error is none or other[at] is none } { result is none }
  claim if result is some(scores) {
    identical(scores.ours, typical_size(shared_errors(errors, other)))
      and identical(scores.theirs, typical_size(shared_errors(other, errors)))
      and scores.sample_count == shared_errors(errors, other).size
  }

  compared = where_known(errors, other)
  ours = try root_mean_square(compared)
  theirs = root_mean_square(where_known(other, errors)) else panic("it has the same samples")
  Scores { ours, theirs, sample_count: known_count(compared) }
}

fn exceeds_tolerance(scores: Scores?, tuning: Tuning) -> Bool {
  Scores { ours, theirs, .. } = scores else return false
  ours > theirs * (1.0 + tuning.tolerance) and ours > tuning.error_floor
}

// Returns the typical size of the errors that were measured, or none if there aren't any.
pub fn root_mean_square(errors: [F64?]) -> F64? {
  claim (result is none) == every error in errors { error is none }
  claim if result is some(size) {
    identical(size, typical_size(errors.filter_map(error => error)))
  }

  known = errors.filter_map(error => error)
  if known.is_empty() { return none }
  prove identical(
    known.sum(error => error * error),
    errors.filter_map(error => error).sum(error => error * error),
  )
  (known.sum(error => error * error) / F64(known.size)).sqrt()
}

fn known_count(errors: [F64?]) -> Int {
  claim result == errors.filter_map(error => error).size

  errors.count(error => error is not none)
}

// Keeps the errors at the positions that the other run measured.
fn where_known(errors: [F64?], other: [F64?]) -> List<F64?> {
  proved require errors.size == other.size

  claim identical(result.filter_map(error => error), shared_errors(errors, other))

  kept = List.filled_by(errors.size, at => if other[at] is none { none } else { errors[at] })
  proof keeps_shared_errors(kept, errors, other)
  kept
}

// The rules of scoring, for claims. They work on lists of plain numbers, which have no place for a
// missing sample, so one adds nothing to a sum and nothing to a count.
pub spec fn verdict_on_spec(
  errors: [F64?],
  best: [F64?],
  to_beat: [F64?],
  tuning: Tuning,
) -> Verdict {
  if is_worse_than(errors, best, tuning) or is_worse_than(errors, to_beat, tuning) { return :worse }
  compared = shared_errors(errors, to_beat)
  if compared.size == 0 or shared_errors(errors, best).size == 0 { return :partial }

  scored_count = to_beat.count(error => error is not none)
  if F64(compared.size) / F64(scored_count) < tuning.min_coverage { return :partial }
  if is_further_off(to_beat, errors) and not is_further_off(errors, best) {
    :better
  } else {
    :similar
  }
}

// Whether a run's score is above the other's, over the samples that both measured.
pub spec fn is_further_off(errors: [F64?], other: [F64?]) -> Bool {
  typical_size(shared_errors(errors, other)) > typical_size(shared_errors(other, errors))
}

// Whether it's so far above that the run counts toward a retreat.
pub spec fn is_worse_than(errors: [F64?], other: [F64?], tuning: Tuning) -> Bool {
  ours = shared_errors(errors, other)
  ours.size > 0
    and typical_size(ours) > typical_size(shared_errors(other, errors)) * (1.0 + tuning.tolerance)
    and typical_size(ours) > tuning.error_floor
}

pub spec fn typical_size(errors: [F64]) -> F64 {
  (errors.sum(error => error * error) / F64(errors.size)).sqrt()
}

// A run's errors at the samples that the other run measured too.
pub spec fn shared_errors(errors: [F64?], other: [F64?]) -> [F64] {
  claim result.size <= errors.size

  if errors.size == 0 or other.size == 0 { return [] }
  before = shared_errors(errors[..errors.size - 1], other[..other.size - 1])
  if errors[errors.size - 1] is some(error) and other[other.size - 1] is not none {
    before + [error]
  } else {
    before
  }
}

// Whether a run is at least as close to the target as the other, at each sample that both measured.
pub spec fn is_nowhere_further(errors: [F64?], other: [F64?]) -> Bool {
  errors.size == other.size and every at, error in errors {
    if error is some(ours) and other[at] is some(theirs) { ours.abs() <= theirs.abs() }
  }
}
