// Lemmas for the claims on scores. Most say that rounding never reverses the order of two scores.

part of scoring

proof fn keeps_shared_errors(kept: [F64?], errors: [F64?], other: [F64?]) {
  require kept.size == errors.size, other.size == errors.size
  require every at, error in kept {
    identical(error, if other[at] is none { none } else { errors[at] })
  }

  claim identical(kept.filter_map(error => error), shared_errors(errors, other))

  if kept.size > 0 {
    last = kept.size - 1
    keeps_shared_errors(kept[..last], errors[..last], other[..last])
  }
}

spec fn are_no_larger(small: [F64], large: [F64]) -> Bool {
  small.size == large.size and every at, value in small { value.abs() <= large[at].abs() }
}

proof fn scores_keep_order(close: [F64?], far: [F64?]) {
  require close.size == far.size <= Int.max_value()

  claim shared_errors(close, far).size == shared_errors(far, close).size
  claim if is_nowhere_further(close, far) and shared_errors(close, far).size > 0 {
    0.0 <= typical_size(shared_errors(close, far)) <= typical_size(shared_errors(far, close))
  }

  shared_errors_pair_up(close, far)
  if is_nowhere_further(close, far) {
    if shared_errors(close, far).size > 0 {
      sizes_keep_order(shared_errors(close, far), shared_errors(far, close))
    }
  }
}

proof fn closer_is_never_worse(close: [F64?], far: [F64?], tuning: Tuning) {
  require close.size == far.size <= Int.max_value(), tuning.is_valid(close.size)

  claim if is_nowhere_further(close, far) { not is_worse_than(close, far, tuning) }

  scores_keep_order(close, far)
  tolerance_only_adds(typical_size(shared_errors(far, close)), tuning.tolerance)
}

proof fn shared_errors_pair_up(close: [F64?], far: [F64?]) {
  require close.size == far.size

  claim shared_errors(close, far).size == shared_errors(far, close).size
  claim if is_nowhere_further(close, far) {
    are_no_larger(shared_errors(close, far), shared_errors(far, close))
  }

  if close.size > 0 {
    shared_errors_pair_up(close[..close.size - 1], far[..far.size - 1])
  }
}

proof fn sums_keep_order(small: [F64], large: [F64]) {
  require are_no_larger(small, large)

  claim 0.0 <= small.sum(error => error * error) <= large.sum(error => error * error)

  if small.size > 0 {
    last = small.size - 1
    sums_keep_order(small[..last], large[..last])
    squares_keep_order(small[last], large[last])
    adding_keeps_order(
      small[..last].sum(error => error * error),
      large[..last].sum(error => error * error),
      small[last] * small[last],
      large[last] * large[last],
    )
  }
}

proof fn squares_keep_order(small: F64, large: F64) {
  require small.abs() <= large.abs()

  claim 0.0 <= small * small <= large * large

  sign_is_lost(small)
  sign_is_lost(large)
  prove small.abs() * small.abs() <= small.abs() * large.abs() or small == 0.0
  prove small.abs() * large.abs() <= large.abs() * large.abs() or small == 0.0
}

proof fn sign_is_lost(value: F64) {
  require not value.is_nan()
  claim value * value == value.abs() * value.abs()
  prove value * value == (-value) * (-value)
}

proof fn adding_keeps_order(a: F64, b: F64, c: F64, d: F64) {
  require 0.0 <= a <= b, 0.0 <= c <= d

  claim 0.0 <= a + c <= b + d

  prove a + c <= b + c
}

proof fn tolerance_only_adds(error: F64, tolerance: F64) {
  require 0.0 <= tolerance <= 1e100

  claim if 0.0 <= error { not (error * (1.0 + tolerance) < error) }
}

proof fn sizes_keep_order(small: [F64], large: [F64]) {
  require are_no_larger(small, large), 0 < small.size <= Int.max_value()

  claim 0.0 <= typical_size(small) <= typical_size(large)

  sums_keep_order(small, large)
  roots_keep_order(small.sum(error => error * error), large.sum(error => error * error), small.size)
}

proof fn roots_keep_order(small: F64, large: F64, count: Int) {
  require 0.0 <= small <= large, 0 < count <= Int.max_value()

  claim 0.0 <= (small / F64(count)).sqrt() <= (large / F64(count)).sqrt()

  prove 0.0 <= small / F64(count) <= large / F64(count)
}
