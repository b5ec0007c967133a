// The terms that the claims on the public calls use.

part of relearn

// A trace, with gaps in place of any readings that an aborted run left in it.
internal spec fn Learner.counted_samples(self, trace: [F64?]) -> [F64?] {
  if @follows_abort { with_gaps_before(trace, @tuning.delay) } else { trace }
}

internal spec fn Learner.accepts(self, trace: [F64?]) -> Bool {
  is_valid_trace(trace, @task.target.size)
    and is_valid_trace(@counted_samples(trace), @task.target.size)
}

internal spec fn Learner.errors_for(self, trace: [F64?]) -> [F64?] {
  errors_in(@task.target, @counted_samples(trace))
}

internal spec fn Learner.filled_errors_for(self, trace: [F64?]) -> [F64?] {
  @with_lead_in_spec(@errors_for(trace))
}

internal spec fn Learner.has_to_repeat(self, trace: [F64?]) -> Bool {
  @is_lead_in(trace) or @hides_worse_run_spec(@errors_for(trace))
}

internal spec fn Learner.finds_machine_changed(self, trace: [F64?]) -> Bool {
  @needs_baseline
    and not @has_to_repeat(trace)
    and @is_worse_than_best_spec(@filled_errors_for(trace))
    and @worse_runs + 1 >= @tuning.patience
}

spec fn Learner.has_retreated_from(self, before: Learner) -> Bool {
  identical(@commands, before.best_commands)
    and identical(@best_commands, before.best_commands)
    and identical(@tuning, Tuning { ..before.tuning, gain: before.tuning.gain / 2.0 })
}

spec fn Learner.reported_runs(self) -> [List<F64?>] {
  @history[max(0, @history.size - @tuning.report_runs)..]
}

spec fn Learner.reported_errors(self, at: Int) -> [F64] {
  @reported_runs().filter_map(past => past[at])
}
