// The errors of one run. Each is the target minus the measurement, or none if that's missing.

import ./task { is_usable, max_magnitude }

pub type TraceError = wrong_sample_count(Int) | unusable_sample(Int) | nothing_measured

TraceError is Shown {
  fn text(self) -> Text {
    match self {
      :wrong_sample_count(needed) => "a completed run needs {needed} samples, with none for a gap"
      :unusable_sample(at) =>
        "sample {at} isn't a number within ±{max_magnitude}, so pass none if it's missing"
      :nothing_measured => "every sample of the run is missing"
    }
  }
}

// The samples before start have to be valid, but count as missing.
pub fn errors_of(target: [F64], measured: [F64?], start: Size) -> List<F64?> fails TraceError {
  spec counted = with_gaps_before(measured, start)

  proved require start <= target.size

  claim succeeds == (is_valid_trace(measured, target.size) and is_valid_trace(counted, target.size))
  claim if succeeds {
    result.size == target.size
      and every at, error in result { (error is none) == (counted[at] is none) }
  }

  claim if succeeds { identical(result, errors_in(target, counted)) }

  if measured.size != target.size { fail :wrong_sample_count(target.size) }
  for at, sample in measured {
    if sample is some(value) and not is_usable(value) { fail :unusable_sample(at) }
  }

  if measured[start..].all(sample => sample is none) { fail :nothing_measured }
  List.filled_by(target.size, at => {
    if at < start { none } else { measured[at].map(value => target[at] - value) }
  })
}

// Checks errors that come from a save. Each is the difference of two usable numbers.
pub fn could_be_errors(errors: [F64?], length: Int) -> Bool {
  claim result == are_valid_errors(errors, length)

  errors.size == length
    and errors.any(error => error is not none)
    and errors.all(error => error is not some(known) or known.abs() <= 2.0 * max_magnitude)
}

pub fn with_gaps_filled(errors: [F64?], others: [F64?]) -> List<F64?> {
  proved require errors.size == others.size

  claim is_filled_from(result, errors, others)

  List.filled_by(errors.size, at => errors[at] else others[at])
}

pub spec fn is_valid_trace(measured: [F64?], length: Int) -> Bool {
  measured.size == length
    and (any sample in measured { sample is not none })
    and every sample in measured {
      if sample is some(value) { -1e100 <= value <= 1e100 }
    }
}

pub spec fn are_valid_errors(errors: [F64?], length: Int) -> Bool {
  opaque

  errors.size == length and (any error in errors { error is not none }) and every error in errors {
    if error is some(value) { -2e100 <= value <= 2e100 }
  }
}

pub spec fn with_gaps_before(measured: [F64?], start: Int) -> [F64?] {
  claim result.size == measured.size

  range_list(0, measured.size).map(at => if at < start { none } else { measured[at] })
}

pub spec fn errors_in(target: [F64], measured: [F64?]) -> [F64?] {
  claim result.size == target.size

  range_list(0, target.size).map(at => {
    if at < measured.size and measured[at] is some(value) { some(target[at] - value) } else { none }
  })
}

// Whether each error is the preferred one, or the fallback where that's missing.
pub spec fn is_filled_from(errors: [F64?], preferred: [F64?], fallback: [F64?]) -> Bool {
  errors.size == preferred.size and errors.size == fallback.size and every at, error in errors {
    identical(error, if preferred[at] is none { fallback[at] } else { preferred[at] })
  }
}

// Whether the errors are the same as the others, apart from having more gaps.
pub spec fn is_part_of(errors: [F64?], others: [F64?]) -> Bool {
  errors.size == others.size
    and every at, error in errors { error is none or identical(error, others[at]) }
}

pub proof fn a_valid_trace_has_valid_errors(target: [F64], measured: [F64?]) {
  require is_valid_trace(measured, target.size), every value in target { is_usable(value) }

  claim are_valid_errors(errors_in(target, measured), target.size)

  errors = errors_in(target, measured)
  prove every at, error in errors {
    if error is some(value) { -2e100 <= value <= 2e100 }
  } by {
    if measured[at] is some(reading) { difference_is_bounded(target[at], reading) }
  }
}

proof fn difference_is_bounded(a: F64, b: F64) {
  require is_usable(a), is_usable(b)

  claim -2e100 <= a - b <= 2e100

  // Rounding keeps the order of numbers, so the extremes are at the ends of the two ranges.
  prove a - 1e100 <= a - b <= a - -1e100
  prove -1e100 - 1e100 <= a - 1e100
  prove a - -1e100 <= 1e100 - -1e100
}
