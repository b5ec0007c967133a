// What the last few completed runs say about a sample, for when the next run misses it.

pub const recent_run_count = 4

pub type Recent =
  // The latest error that those runs measured there.
  | measured(F64)
  // They all missed it, but there have been fewer than four.
  | unknown
  // All four missed it.
  | lost

// The history holds each completed run's errors, oldest first.
pub fn recent_of(history: [List<F64?>], length: Size) -> List<Recent> {
  claim identical(result, recent_in(history, length))

  List.filled_by(length, at => recent_at(history, at))
}

fn recent_at(history: [List<F64?>], at: Size) -> Recent {
  for age in 1..=recent_run_count {
    if history.get(history.size - age)?.get(at) is some(some(error)) { return :measured(error) }
  }

  if history.size < recent_run_count { :unknown } else { :lost }
}

pub fn with_recent_errors(errors: [F64?], recents: [Recent]) -> List<F64?> {
  proved require errors.size == recents.size

  claim identical(result, filled_from_recent(errors, recents))

  List.filled_by(errors.size, at => errors[at] else recents[at].error())
}

fn Recent.error(self) -> F64? {
  if self is :measured(error) { error } else { none }
}

pub spec fn filled_from_recent(errors: [F64?], recents: [Recent]) -> [F64?] {
  range_list(0, errors.size).map(at => {
    if errors[at] is none and recents.get(at) is some(:measured(error)) {
      some(error)
    } else {
      errors[at]
    }
  })
}

pub spec fn recent_in(history: [List<F64?>], length: Int) -> [Recent] {
  range_list(0, length).map(at => {
    latest = past_error(history, 1, at)
      else past_error(history, 2, at)
      else past_error(history, 3, at)
      else past_error(history, 4, at)
    if latest is some(error) { return Recent.measured(error) }
    if history.size >= 4 { Recent.lost } else { Recent.unknown }
  })
}

// The error that a completed run measured. The latest run has an age of 1.
pub spec fn past_error(history: [List<F64?>], age: Int, at: Int) -> F64? {
  run = try history.get(history.size - age)
  try run.get(at)
}
