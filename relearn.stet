// Improves the commands for a repeated task from the errors of the previous run, and keeps the best
// sequence to fall back on. The method is known as iterative learning control.

pub module

// A panic would stop the machine that the caller is running.
must only panic explicitly

part judging, lead_in, saving, specs/accessors, specs/calls, specs/judging

import ./correction { corrected, is_correction }
import ./errors {
  are_valid_errors, could_be_errors, errors_in, errors_of, is_filled_from, is_part_of,
  is_valid_trace, with_gaps_before, with_gaps_filled,
}
import ./findings { finding_of }
import ./recent {
  Recent, filled_from_recent, own_error, recents_of_spec, recents_of, recent_run_count,
  with_recent_errors,
}
import ./scoring {
  Verdict, is_nowhere_further, verdict_on, root_mean_square, typical_size, verdict_on_spec,
}
import ./task { is_usable }
import ./tuning { is_no_stronger }

pub type Task = task.Task
pub type Stretch = task.Stretch
pub type Tuning = tuning.Tuning
pub type Finding = findings.Finding
pub type TaskError = task.TaskError
pub type TuningError = tuning.TuningError
pub type TraceError = errors.TraceError

// How a run ended. A completed one has a sample for each of the target's, with none for a gap.
pub type Run = completed([F64?]) | aborted

// What the learner made of a run.
pub type Outcome =
  // The run used the best commands, as the first run does, and so set the error to beat.
  | baseline
  // The run's commands are now the best.
  | improved
  // It was no better than the best, but within the tolerance.
  | steady
  // It had too many gaps to become the best, or missed the place where a worse run went wrong. Or
  // the task wraps, and it began by showing other commands, so it wasn't judged.
  | partial
  // It was worse than the best. The commands are kept, in case that was a passing disturbance.
  | worse
  // Too many runs were worse, so the best commands are back and the gain is halved.
  | retreated
  // It was aborted, and nothing was learned.
  | ignored

pub type Learner {
  pub readonly task: Task,
  // This holds the current gain, which a retreat lowers and a change in the machine can restore.
  pub readonly tuning: Tuning,
  // The commands to use for the next run.
  pub readonly commands: List<F64>,
  // The commands of the best run so far, or the first commands until there has been one.
  pub readonly best_commands: List<F64>,
  // The root mean square error of the last completed run, over the samples that it measured.
  pub readonly last_error: F64? = none,
  // How many runs in a row have been worse than the best, not counting partial or aborted ones.
  pub readonly worse_runs: Int = 0,
  // Whether the best commands have yet to be scored, since the start or the last retreat.
  needs_baseline: Bool = true,
  // Whether the next trace begins by showing an aborted run, as it does if the task wraps.
  follows_abort: Bool = false,
  // The largest gain that was current when a run improved, since the caller last changed the gain.
  working_gain: F64? = none,
  // The errors that the best run measured.
  best_errors: List<F64?>,
  // The same with the gaps filled from other runs, since otherwise the commands could go wrong
  // there unnoticed.
  errors_to_beat: List<F64?>,
  // During a row of worse runs, the latest error at each sample since the row began.
  row_errors: List<F64?>? = none,
  // The errors of the latest completed runs, oldest first.
  history: List<List<F64?>> = [],
  // If the task wraps, the commands of the last completed run. Any that aren't known are left out,
  // and count as having changed.
  last_commands: List<F64>,
  // If the task wraps, which readings were carried over in each of the last four completed runs.
  carried_over: List<List<Bool>> = [],
}
  claim @task.is_valid() and @tuning.is_valid(@task.target.size)
  claim if @working_gain is some(gain) { is_usable(gain) and is_no_stronger(@tuning.gain, gain) }
  claim if @follows_abort { @task.wraps }
  claim @worse_runs >= 0 and (@row_errors is none) == (@worse_runs == 0)
  claim if @needs_baseline { identical(@commands, @best_commands) }
  claim if @row_errors is some(latest) { are_valid_errors(latest, @task.target.size) }
  claim @errors_to_beat.size == @task.target.size and is_part_of(@best_errors, @errors_to_beat)
  claim every past in @history { are_valid_errors(past, @task.target.size) }
  claim if @history.last() is some(latest) {
    identical(@last_error, some(typical_size(latest.filter_map(error => error))))
  } else {
    @last_error is none
  }
  claim if @errors_to_beat.all(error => error is none) {
    @needs_baseline and @worse_runs == 0
  } else {
    not @history.is_empty()
      and are_valid_errors(@best_errors, @task.target.size)
      and are_valid_errors(@errors_to_beat, @task.target.size)
  }
  claim @task.allows(@commands) and @task.allows(@best_commands)
  claim every method { identical(@task, old @task) }

pub fn Learner.new(take task: Task, tuning: Tuning) -> Learner fails TaskError | TuningError {
  claim succeeds == ((old task).is_valid() and tuning.is_valid((old task).target.size))
  claim if succeeds {
    identical(result.task, old task)
      and identical(result.tuning, tuning)
      and identical(result.commands, (old task).first_commands)
      and identical(result.best_commands, (old task).first_commands)
  }

  // Before the first run, nothing counts as measured.
  claim if succeeds {
    result.errors_to_beat.all(error => error is none)
      and result.history.is_empty()
      and result.last_error is none
      and result.worse_runs == 0
      and result.needs_baseline
      and not result.follows_abort
      and result.working_gain is none
      and result.is_settled()
  }

  task.check()
  tuning.check(task.target.size)
  Learner {
    commands: task.first_commands,
    best_commands: task.first_commands,
    last_commands: if task.wraps { task.first_commands } else { [] },
    best_errors: List<F64?>.filled(task.target.size, none),
    errors_to_beat: List<F64?>.filled(task.target.size, none),
    task,
    tuning,
  }
}

// Takes the result of running the current commands, and works out the next ones. If the task
// wraps, the first delay samples after an aborted run show that run, so they count as missing.
pub fn Learner.record(edit self, run: Run) -> Outcome fails TraceError {
  claim fails == (run is :completed(trace) and not (old self).accepts(trace))
  claim if fails { identical(self, old self) }
  claim if run is :aborted {
    identical(
      self,
      if @task.wraps { Learner { ..old self, follows_abort: true } } else { old self },
    )
  }

  claim if succeeds and run is :completed(_) { not @follows_abort }
  claim if succeeds { (result == :ignored) == (run is :aborted) }

  // The best sequence is only ever replaced by one that was just run.
  claim if succeeds {
    identical(@best_commands, if result == :improved { old @commands } else { old @best_commands })
  }

  claim if succeeds and result == :retreated {
    @has_retreated_from(old self) and old @worse_runs + 1 >= @tuning.patience
  } else if succeeds and run is :completed(trace) and (old self).finds_machine_changed(trace) {
    identical(@tuning, Tuning { ..old @tuning, gain: @working_gain else old @tuning.gain })
  } else {
    identical(@tuning, old @tuning)
  }

  claim if succeeds and result == :improved and old @working_gain is none {
    identical(@working_gain, some(@tuning.gain))
  } else {
    identical(@working_gain, old @working_gain)
  }

  claim if succeeds and result == :worse {
    identical(@commands, old @commands)
      and @worse_runs == old @worse_runs + 1
      and @worse_runs < @tuning.patience
  }

  // A run that has to be repeated only counts in the report and last_error.
  claim if succeeds and run is :completed(trace) and (old self).has_to_repeat(trace) {
    result == :partial and identical(self, Learner {
      ..old self,
      follows_abort: false,
      last_error: @last_error,
      history: @history,
      last_commands: @last_commands,
      carried_over: @carried_over,
    })
  }

  claim if succeeds and run is :completed(_) {
    identical(@last_commands, if @task.wraps { old @commands } else { old @last_commands })
  }

  claim if succeeds and run is :completed(trace) and @task.wraps {
    @carried_over.last() is some(carried)
      and carried.size == @tuning.delay
      and every at, is_carried in carried {
        is_carried == (old self).is_carried_over((old self).errors_for(trace), at)
      }
  }

  claim if succeeds and run is :completed(trace) and not (old self).has_to_repeat(trace) {
    spec run_errors = (old self).filled_errors_for(trace)
    result == (old self).outcome_of(run_errors) and @has_scored(old self, run_errors, result)
  }

  claim if succeeds
      and run is :completed(trace)
      and not (old self).has_to_repeat(trace)
      and result is not :worse | :retreated {
    spec run_errors = (old self).filled_errors_for(trace)
    is_correction(@commands, @task, @tuning, old @commands, run_errors, (old self).recents())
  }

  // Every completed run is kept for the report with its gaps, and only the oldest are forgotten.
  claim if succeeds and run is :completed(trace) {
    @history.size == min(old @history.size + 1, @tuning.report_runs)
      and identical(@history[@history.size - 1], (old self).errors_for(trace))
      and identical(
        @history[..@history.size - 1],
        (old @history)[old @history.size + 1 - @history.size..],
      )
  }

  // The best sequence never gives way to a run that was nowhere closer to the target, and a run
  // that was nowhere further off never counts toward a retreat.
  claim if succeeds and run is :completed(trace) {
    spec missed_by = (old self).filled_errors_for(trace)
    (if is_nowhere_further(old @errors_to_beat, missed_by) { result != :improved })
      and if is_nowhere_further(missed_by, old @errors_to_beat) {
        result is not :worse | :retreated
      }
  }

  :completed(measured) = run else {
    @follows_abort = @task.wraps
    return :ignored
  }

  run_errors = errors_of(@task.target, measured, if @follows_abort { @tuning.delay } else { 0 })
  proof errors.a_valid_trace_has_valid_errors(@task.target, @counted_samples(measured))
  @record_errors(run_errors)
}

// Restores the best commands and halves the gain. record does this when runs get worse. Call it
// yourself if the commands are why a run was aborted, since an aborted run leaves them in place.
pub fn Learner.retreat(edit self) {
  claim @has_retreated_from(old self)
  claim identical(self, Learner {
    ..old self,
    commands: @commands,
    tuning: @tuning,
    worse_runs: 0,
    row_errors: none,
    needs_baseline: true,
  })

  @commands = @best_commands
  @tuning.gain /= 2.0
  @needs_baseline = true
  @end_row()
}

// Changes the settings for later runs, and keeps what has been learned. But a gain other than the
// current one forgets the gains that worked, so that none of them can override it.
pub fn Learner.retune(edit self, tuning: Tuning) fails TuningError {
  claim succeeds == tuning.is_valid(@task.target.size)
  claim if fails { identical(self, old self) }
  claim if succeeds {
    spec working_gain = if tuning.gain == old @tuning.gain { old @working_gain } else { none }
    identical(self, Learner { ..old self, tuning, working_gain })
  }

  tuning.check(@task.target.size)
  if tuning.gain != @tuning.gain { @working_gain = none }
  @tuning = tuning
}

// Says for each sample of the target whether its error repeats or is noise.
pub fn Learner.report(self) -> List<Finding> {
  claim result.size == @task.target.size

  // A finding comes from the runs that measured its sample, and a gap adds nothing to those.
  claim every at, finding in result { identical(finding, finding_of(@reported_errors(at))) }
  claim every at, finding in result {
    (finding is :unknown) == (@reported_runs().count(past => past[at] is not none) < 5)
  }

  runs = @history.last_items(@tuning.report_runs)
  List.filled_by(@task.target.size, at => finding_of(runs.filter_map(past => past[at])))
}
