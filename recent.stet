// What the last few completed runs say about a sample, for when the next run misses it.

pub const recent_run_count = 4

pub type Recent =
  // The latest error that those runs measured there.
  | measured(F64)
  // They all missed it, but there have been fewer than four.
  | unknown
  // All four missed it, or only measured what other commands had caused.
  | lost

// The history holds each completed run's errors, oldest first. carried_over says which readings of
// the latest runs were caused by other commands.
pub fn recent_of(history: [List<F64?>], carried_over: [List<Bool>], length: Size) -> List<Recent> {
  claim result.size == length and identical(result, recent_in(history, carried_over, length))

  List.filled_by(length, at => recent_at(history, carried_over, at))
}

fn recent_at(history: [List<F64?>], carried_over: [List<Bool>], at: Size) -> Recent {
  var latest = Recent.unknown
  for age in 1..=recent_run_count {
    run = history.get(history.size - age) else return latest
    if latest is :unknown and run.get(at) is some(some(error)) { latest = :measured(error) }
    if own_error(history, carried_over, age, at) is not none { return latest }
  }

  :lost
}

// The error that a completed run measured, unless other commands caused it.
pub fn own_error(history: [List<F64?>], carried_over: [List<Bool>], age: Size, at: Int) -> F64? {
  if carried_over.get(carried_over.size - age)?.get(at) == true { return none }
  run = try history.get(history.size - age)
  try run.get(at)
}

pub fn with_recent_errors(errors: [F64?], recents: [Recent]) -> List<F64?> {
  proved require errors.size == recents.size

  claim identical(result, filled_from_recent(errors, recents))

  List.filled_by(errors.size, at => errors[at] else recents[at].error())
}

fn Recent.error(self) -> F64? {
  if self is :measured(error) { error } else { none }
}

pub spec fn filled_from_recent(errors: [F64?], recents: [Recent]) -> [F64?] {
  range_list(0, errors.size).map(at => {
    if errors[at] is none and recents.get(at) is some(:measured(error)) {
      some(error)
    } else {
      errors[at]
    }
  })
}

pub spec fn recent_in(history: [List<F64?>], carried_over: [List<Bool>], length: Int) -> [Recent] {
  range_list(0, length).map(at => {
    if history.size >= 4
        and every age in 1..=4 { own_error(history, carried_over, age, at) is none } {
      return Recent.lost
    }

    latest = past_error(history, 1, at)
      else past_error(history, 2, at)
      else past_error(history, 3, at)
      else past_error(history, 4, at)
    if latest is some(error) { Recent.measured(error) } else { Recent.unknown }
  })
}

// The error that a completed run measured. The latest run has an age of 1.
pub spec fn past_error(history: [List<F64?>], age: Int, at: Int) -> F64? {
  run = try history.get(history.size - age)
  try run.get(at)
}
