// If a task wraps, a run's first delay samples show the last commands of the run before. A reading
// is carried over if the command that caused it has changed since, and a run that has such a
// reading is a lead-in. It can't show how good its commands are, so they're run again.

part of relearn

// The commands of the last completed run.
type LastCommands =
  // The task doesn't wrap, so they never show in another run.
  | not_needed
  // The learner came from a save that doesn't have them, so they all count as having changed.
  | unknown
  | known(List<F64>)

fn Learner.last_command(self, at: Int) -> F64? {
  if @last_commands is :known(commands) { commands.get(at) } else { none }
}

fn Learner.repeats_last_commands(self) -> Bool {
  @last_commands is :known(commands) and commands == @commands
}

// How many of a run's samples show the run before.
fn Learner.overlap(self) -> Size {
  if @task.wraps { @tuning.delay } else { 0 }
}

// Once the delay has been retuned to 0, earlier lead-ins count as ordinary runs.
internal fn Learner.has_lead_ins(self) -> Bool { @overlap() > 0 }

// Says for each sample of the overlap whether its reading is carried over.
fn Learner.carried_into(self, run_errors: [F64?]) -> List<Bool> {
  proved require run_errors.size == @task.target.size

  claim result.size == @overlap()
  claim every at, is_carried in result { is_carried == @is_carried_over(run_errors, at) }

  start = @commands.size - @overlap()
  List.filled_by(@overlap(), at => {
    run_errors[at] is not none and @last_command(start + at) != @commands[start + at]
  })
}

// Fills a run's gaps from its lead-in, if it had one. Otherwise a sample that's missing in every
// other run might never be learned from. This never excuses a run that's worse by itself.
fn Learner.with_lead_in(self, run_errors: [F64?]) -> List<F64?> {
  proved require are_valid_errors(run_errors, @task.target.size)

  claim identical(result, @with_lead_in_spec(run_errors))
  claim are_valid_errors(result, @task.target.size)

  lead_in = @lead_in() else return run_errors
  if @is_worse_than_best(run_errors) { return run_errors }
  with_gaps_filled(run_errors, lead_in.own_errors())
}

// The last completed run, if it was a lead-in for the current commands.
fn Learner.lead_in(self) -> PastRun? {
  latest = try @history.past_run(1)
  if @has_lead_ins() and latest.was_lead_in() and @repeats_last_commands() { latest } else { none }
}

spec fn Learner.with_lead_in_spec(self, run_errors: [F64?]) -> [F64?] {
  opaque

  claim is_part_of(run_errors, result)
  claim if @is_worse_than_best_spec(run_errors) { identical(result, run_errors) }
  claim every at, error in result {
    identical(error, run_errors[at])
      or (identical(error, @past_error(1, at))
        and @has_own_reading(at)
        and @repeats_last_commands())
  }

  lead_in = @lead_in() else return run_errors
  if @is_worse_than_best_spec(run_errors) { return run_errors }
  range_list(0, run_errors.size).map(at => run_errors[at] else lead_in.own_error_at(at))
}

internal spec fn Learner.has_own_reading(self, at: Int) -> Bool {
  @history.past_run(1) is some(latest) and latest.own_error_at(at) is not none
}

spec fn Learner.is_carried_over(self, run_errors: [F64?], at: Int) -> Bool {
  cause = @commands.size + at - @tuning.delay
  was_run = if @last_commands is :known(last) { last.get(cause) } else { none }
  run_errors.get(at) is some(some(_)) and was_run != @commands.get(cause)
}

internal spec fn Learner.is_lead_in(self, trace: [F64?]) -> Bool {
  @task.wraps and any at in 0..@tuning.delay { @is_carried_over(@errors_for(trace), at) }
}

// Whether the next run can't be a lead-in, whatever it measures.
internal spec fn Learner.is_settled(self) -> Bool { @overlap() == 0 or @repeats_last_commands() }
