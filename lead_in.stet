// If a task wraps, a run's first delay samples show the last commands of the run before. A reading
// is carried over if the command that caused it has changed since, and a run that has such a
// reading is a lead-in. It can't show how good its commands are, so they're run again.

part of relearn

// How many of a run's samples show the run before.
internal fn Learner.overlap(self) -> Size {
  if @task.wraps { @tuning.delay } else { 0 }
}

// Says for each sample of the overlap whether its reading is carried over.
fn Learner.carried_into(self, run_errors: [F64?]) -> List<Bool> {
  proved require run_errors.size == @task.target.size

  claim result.size == @overlap()
  claim every at, is_carried in result { is_carried == @is_carried_over(run_errors, at) }

  start = @commands.size - @overlap()
  List.filled_by(@overlap(), at => {
    run_errors[at] is not none and @last_commands.get(start + at) != @commands[start + at]
  })
}

spec fn Learner.is_carried_over(self, run_errors: [F64?], at: Int) -> Bool {
  cause = @commands.size + at - @tuning.delay
  run_errors.get(at) is some(some(_)) and @last_commands.get(cause) != @commands.get(cause)
}

internal spec fn Learner.is_lead_in(self, trace: [F64?]) -> Bool {
  @task.wraps and any at in 0..@tuning.delay { @is_carried_over(@errors_for(trace), at) }
}

// Whether the next run can't be a lead-in, whatever it measures.
internal spec fn Learner.is_settled(self) -> Bool { @overlap() == 0 or @last_commands == @commands }
