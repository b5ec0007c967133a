// The latest completed runs.

// How many runs count as recent, and so speak for a sample that the next run misses.
pub const recent_run_count = 4

// The lists are laid out as a save has them, so that saving doesn't copy them. Both end with the
// latest run, and only past_run matches them up.
pub type History {
  // The errors of each run, oldest first.
  pub readonly errors: List<List<F64?>>,
  // This only covers the recent runs of a task that wraps. Saves before version 3 don't have it.
  pub readonly carried_over: List<List<Bool>>,
}

pub data PastRun {
  errors: [F64?],
  // Which of the first readings other commands caused (see lead_in.stet). Those past its end are
  // the run's own.
  carried_over: [Bool],
}

pub fn History.new() -> History { History { errors: [], carried_over: [] } }

pub fn History.from_saved(
  take errors: List<List<F64?>>,
  take carried_over: List<List<Bool>>,
) -> History {
  History { errors, carried_over }
}

// Adds the latest run, and forgets those that the report no longer covers. carried_over is none if
// the task doesn't wrap.
pub fn History.add(
  edit self,
  take errors: List<F64?>,
  take carried_over: List<Bool>?,
  report_runs: Int,
) {
  // The recent runs are only kept because the report covers them too. A tuning's report_runs is at
  // least five, which ensures that.
  proved require report_runs > recent_run_count

  @errors.push(errors)
  @errors.remove_range(0, max(0, @errors.size - report_runs))
  if take carried_over is some(flags) {
    @carried_over.push(flags)
    @carried_over.remove_range(0, max(0, @carried_over.size - recent_run_count))
  }
}

// The latest run has an age of 1.
pub fn History.past_run(self, age: Size) -> PastRun? {
  errors = try @errors.get(@errors.size - age)
  carried_over: [Bool] = @carried_over.get(@carried_over.size - age) else []
  PastRun { errors, carried_over }
}

pub fn PastRun.was_lead_in(self) -> Bool { @carried_over.has(true) }

pub fn PastRun.is_carried_over(self, at: Int) -> Bool { @carried_over.get(at) == true }

pub fn PastRun.error_at(self, at: Int) -> F64? { try @errors.get(at) }

// The error that the run measured, unless other commands caused it.
pub fn PastRun.own_error_at(self, at: Int) -> F64? {
  if @is_carried_over(at) { none } else { @error_at(at) }
}

pub fn PastRun.own_errors(self) -> List<F64?> {
  List.filled_by(@errors.size, at => @own_error_at(at))
}
