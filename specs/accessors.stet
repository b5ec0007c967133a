// What the laws in proved.stet need to say about a learner, since they can't name a private field.

part of relearn

internal spec fn Learner.awaits_baseline(self) -> Bool { @needs_baseline }

internal spec fn Learner.counts_every_sample(self) -> Bool { not @follows_abort }

internal spec fn Learner.past_error(self, age: Int, at: Int) -> F64? {
  recent.past_error(@history, age, at)
}

// Whether a sample is missing from a trace, and from so many completed runs before it.
internal spec fn Learner.has_missed(self, trace: [F64?], at: Int, run_count: Int) -> Bool {
  @counted_samples(trace).get(at) is some(none)
    and @history.errors.size >= run_count
    and every age in 1..=run_count { @past_error(age, at) is none }
}

internal spec fn Learner.is_after_abort_of(self, twin: Learner) -> Bool {
  twin.task.wraps and identical(self, Learner { ..twin, follows_abort: true })
}

internal spec fn Learner.has_to_beat(self, run_errors: [F64?]) -> Bool {
  identical(@best_errors, run_errors) and not @needs_baseline
}

internal spec fn Learner.best_run_missed(self, at: Int) -> Bool {
  @best_errors.get(at) is some(none)
}

internal spec fn Learner.is_in_row_after(self, run_errors: [F64?]) -> Bool {
  (@row_errors is some(latest) and identical(latest, run_errors))
    and not @needs_baseline
    and @is_worse_than_best_spec(run_errors)
}

internal spec fn Learner.last_run_is_part_of(self, run_errors: [F64?]) -> Bool {
  @history.errors.last() is some(latest) and is_part_of(latest, run_errors)
}

internal spec fn Learner.remembers_largest_of(self, gains: [F64]) -> Bool {
  largest = @working_gain else return gains.is_empty()
  gains.has(largest) and every gain in gains { gain.abs() <= largest.abs() }
}

internal spec fn Learner.has_held_since(self, before: Learner) -> Bool {
  identical(@task, before.task)
    and identical(@tuning, before.tuning)
    and identical(@commands, before.commands)
    and identical(@best_commands, before.best_commands)
    and identical(@best_errors, before.best_errors)
    and identical(@errors_to_beat, before.errors_to_beat)
}

internal spec fn Learner.carries_on_from(self, saved: Learner) -> Bool {
  identical(@last_error, saved.last_error) and identical(@snapshot(), Snapshot {
    ..saved.snapshot(),
    target: @task.target,
    commands: @commands,
    best_commands: @best_commands,
  })
}

internal spec fn Learner.starts_afresh_from(self, saved: Learner) -> Bool {
  identical(@commands, @best_commands)
    and @errors_to_beat.all(error => error is none)
    and @history.errors.is_empty()
    and @last_error is none
    and @worse_runs == 0
    and @needs_baseline
    and identical(@tuning, Tuning {
      ..saved.tuning,
      gain: saved.working_gain else saved.tuning.gain,
    })
    and identical(@working_gain, saved.working_gain)
    and @follows_abort == saved.follows_abort
    and identical(@last_commands, saved.last_commands)
}
