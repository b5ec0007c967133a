// What the last few completed runs say about a sample, for when the next run misses it.

pub const recent_run_count = 4

pub data Recent {
  // The latest error that those runs measured there.
  error: F64? = none,
  // Whether all four missed it, or only measured what other commands had caused.
  is_lost: Bool = false,
}

// The history holds each completed run's errors, oldest first. carried_over says which readings of
// the latest runs were caused by other commands.
pub fn recents_of(history: [List<F64?>], carried_over: [List<Bool>], length: Size) -> List<Recent> {
  claim result.size == length and identical(result, recents_of_spec(history, carried_over, length))

  List.filled_by(length, at => recent_at(history, carried_over, at))
}

fn recent_at(history: [List<F64?>], carried_over: [List<Bool>], at: Size) -> Recent {
  var error: F64? = none
  for age in 1..=recent_run_count {
    run = history.get(history.size - age) else return Recent { error }
    if error is none and run.get(at) is some(earlier) { error = earlier }
    if own_error(history, carried_over, age, at) is not none { return Recent { error } }
  }

  Recent { error, is_lost: true }
}

// The error that a completed run measured, unless other commands caused it.
pub fn own_error(history: [List<F64?>], carried_over: [List<Bool>], age: Size, at: Int) -> F64? {
  if carried_over.get(carried_over.size - age)?.get(at) == true { return none }
  run = try history.get(history.size - age)
  try run.get(at)
}

pub spec fn filled_from_recent(errors: [F64?], recents: [Recent]) -> [F64?] {
  range_list(0, min(errors.size, recents.size)).map(at => errors[at] else recents[at].error)
}

pub spec fn recents_of_spec(
  history: [List<F64?>],
  carried_over: [List<Bool>],
  length: Int,
) -> [Recent] {
  range_list(0, length).map(at => Recent {
    error: past_error(history, 1, at)
      else past_error(history, 2, at)
      else past_error(history, 3, at)
      else past_error(history, 4, at),
    is_lost: history.size >= 4
      and every age in 1..=4 { own_error(history, carried_over, age, at) is none },
  })
}

// The error that a completed run measured. The latest run has an age of 1.
pub spec fn past_error(history: [List<F64?>], age: Int, at: Int) -> F64? {
  run = try history.get(history.size - age)
  try run.get(at)
}
