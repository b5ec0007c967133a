// The rules that the public calls in relearn.stet are proved to follow. In those that take
// `before`, that's the learner before the call, and self is the learner after it.

part of relearn

spec fn Learner.has_only_noted_abort(self, before: Learner) -> Bool {
  identical(self, if @task.wraps { Learner { ..before, follows_abort: true } } else { before })
}

// The best sequence is only ever replaced by one that was just run.
spec fn Learner.has_kept_best_unless_improved(self, before: Learner, outcome: Outcome) -> Bool {
  best = if outcome == :improved { before.commands } else { before.best_commands }
  identical(@best_commands, best)
}

spec fn Learner.has_kept_first_working_gain(self, before: Learner, outcome: Outcome) -> Bool {
  is_first = outcome == :improved and before.working_gain is none
  identical(@working_gain, if is_first { some(@tuning.gain) } else { before.working_gain })
}

// A retreat halves the gain, and a change in the machine brings back the one that worked. No run
// changes any other setting.
spec fn Learner.has_changed_gain_only_when_due(
  self,
  before: Learner,
  outcome: Outcome,
  has_machine_changed: Bool,
) -> Bool {
  gain = if outcome == :retreated {
    before.tuning.gain / 2.0
  } else if has_machine_changed {
    @working_gain else before.tuning.gain
  } else {
    before.tuning.gain
  }

  identical(@tuning, Tuning { ..before.tuning, gain })
}

// Worse runs leave the commands alone, until one uses up the patience and causes a retreat.
spec fn Learner.has_waited_out_patience(self, before: Learner, outcome: Outcome) -> Bool {
  match outcome {
    :worse => identical(@commands, before.commands)
      and @worse_runs == before.worse_runs + 1
      and @worse_runs < @tuning.patience
    :retreated => @has_retreated_from(before) and before.worse_runs + 1 >= @tuning.patience
    :baseline | :improved | :steady | :partial | :ignored => true
  }
}

// Every completed run is kept with its gaps, and only the oldest are forgotten.
spec fn Learner.has_kept_for_report(self, before: Learner, trace: [F64?]) -> Bool {
  kept = @history.errors
  earlier = before.history.errors
  kept.size == min(earlier.size + 1, @tuning.report_runs)
    and identical(kept[..kept.size - 1], earlier[earlier.size + 1 - kept.size..])
    and identical(kept[kept.size - 1], before.errors_for(trace))
}

// If the task wraps, the run's commands are kept, and so is which readings were carried over in
// each of the last four runs.
spec fn Learner.has_kept_for_lead_ins(self, before: Learner, trace: [F64?]) -> Bool {
  kept = @history.carried_over
  earlier = before.history.carried_over
  if not @task.wraps {
    return identical(@last_commands, before.last_commands) and kept == earlier
  }

  carried = kept.last() else return false
  (@last_commands is :known(last) and identical(last, before.commands))
    and kept.size == min(earlier.size + 1, 4)
    and identical(kept[..kept.size - 1], earlier[earlier.size + 1 - kept.size..])
    and carried.size == @tuning.delay
    and every at, is_carried in carried {
      is_carried == before.is_carried_over(before.errors_for(trace), at)
    }
}

// A run that has to be repeated changes neither the commands, the scores nor the gain.
spec fn Learner.has_only_remembered_run(self, before: Learner) -> Bool {
  identical(self, Learner {
    ..before,
    follows_abort: false,
    last_error: @last_error,
    history: @history,
    last_commands: @last_commands,
  })
}

// A trace, with gaps in place of any readings that an aborted run left in it.
internal spec fn Learner.counted_samples(self, trace: [F64?]) -> [F64?] {
  if @follows_abort { with_gaps_before(trace, @tuning.delay) } else { trace }
}

internal spec fn Learner.accepts(self, trace: [F64?]) -> Bool {
  is_valid_trace(trace, @task.target.size)
    and is_valid_trace(@counted_samples(trace), @task.target.size)
}

internal spec fn Learner.errors_for(self, trace: [F64?]) -> [F64?] {
  errors_in(@task.target, @counted_samples(trace))
}

// A trace's errors, with any gaps filled that its lead-in can fill.
internal spec fn Learner.filled_errors_for(self, trace: [F64?]) -> [F64?] {
  @with_lead_in_spec(@errors_for(trace))
}

// Whether a run can't show how good its commands are, so that they're run again.
internal spec fn Learner.has_to_repeat(self, trace: [F64?]) -> Bool {
  @is_lead_in(trace) or @hides_worse_run_spec(@errors_for(trace))
}

internal spec fn Learner.finds_machine_changed(self, run: Run) -> Bool {
  run is :completed(trace)
    and not @has_to_repeat(trace)
    and @uses_up_patience_after_retreat(@filled_errors_for(trace))
}

spec fn Learner.has_retreated_from(self, before: Learner) -> Bool {
  identical(@commands, before.best_commands)
    and identical(@best_commands, before.best_commands)
    and identical(@tuning, Tuning { ..before.tuning, gain: before.tuning.gain / 2.0 })
}

spec fn Learner.reported_runs(self) -> [List<F64?>] {
  @history.errors[max(0, @history.errors.size - @tuning.report_runs)..]
}

spec fn Learner.reported_errors(self, at: Int) -> [F64] {
  @reported_runs().filter_map(past => past[at])
}
