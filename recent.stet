// What the last few completed runs say about a sample, for when the next run misses it.

import ./history { History, recent_run_count }

pub data Recent {
  // The latest error that those runs measured there.
  error: F64? = none,
  // Whether all four missed it, or only measured what other commands had caused.
  is_lost: Bool = false,
}

// Without lead-ins, as when the delay has been retuned to 0, earlier ones count as ordinary runs.
pub fn recents_of(history: History, has_lead_ins: Bool, length: Size) -> List<Recent> {
  claim result.size == length and identical(result, recents_of_spec(history, has_lead_ins, length))

  List.filled_by(length, at => recent_at(history, has_lead_ins, at))
}

fn recent_at(history: History, has_lead_ins: Bool, at: Size) -> Recent {
  var error: F64? = none
  for age in 1..=recent_run_count {
    run = history.past_run(age) else return Recent { error }
    measured = run.error_at(at) else continue
    if error is none { error = measured }
    if not (has_lead_ins and run.is_carried_over(at)) { return Recent { error } }
  }

  Recent { error, is_lost: true }
}

pub spec fn filled_from_recent(errors: [F64?], recents: [Recent]) -> [F64?] {
  range_list(0, min(errors.size, recents.size)).map(at => errors[at] else recents[at].error)
}

pub spec fn recents_of_spec(history: History, has_lead_ins: Bool, length: Int) -> [Recent] {
  range_list(0, length).map(at => Recent {
    error: past_error(history, 1, at)
      else past_error(history, 2, at)
      else past_error(history, 3, at)
      else past_error(history, 4, at),
    is_lost: history.errors.size >= 4 and every age in 1..=4 {
      past_error(history, age, at) is none
        or (has_lead_ins
          and history.past_run(age) is some(run)
          and run.carried_over.get(at) == true)
    },
  })
}

// The error that a completed run measured. The latest run has an age of 1.
pub spec fn past_error(history: History, age: Int, at: Int) -> F64? {
  run = try history.errors.get(history.errors.size - age)
  try run.get(at)
}
