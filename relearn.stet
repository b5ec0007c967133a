// Improves the commands for a repeated task from the errors of the previous run, and keeps the best
// sequence to fall back on. The method is known as iterative learning control.

pub module

// A panic would stop the machine that the caller is running.
must only panic explicitly

part judging, lead_in, saving, specs/accessors, specs/calls, specs/judging

import ./correction { corrected, is_correction }
import ./errors {
  are_valid_errors, could_be_errors, errors_in, errors_of, is_filled_from, is_part_of,
  is_valid_trace, with_gaps_before, with_gaps_filled,
}
import ./findings { finding_of }
import ./history { History, PastRun, recent_run_count }
import ./recent { Recent, filled_from_recent, recents_of, recents_of_spec }
import ./scoring {
  Verdict, is_nowhere_further, root_mean_square, typical_size, verdict_on, verdict_on_spec,
}
import ./task { is_usable }
import ./tuning { is_no_stronger }

pub type Task = task.Task
pub type Stretch = task.Stretch
pub type Tuning = tuning.Tuning
pub type Finding = findings.Finding
pub type TaskError = task.TaskError
pub type TuningError = tuning.TuningError
pub type TraceError = errors.TraceError

// How a run ended. A completed one has a sample for each of the target's, with none for a gap.
pub type Run = completed([F64?]) | aborted

// What the learner made of a run.
pub type Outcome =
  // The run used the best commands, as the first run does, and so set the error to beat.
  | baseline
  // The run's commands are now the best.
  | improved
  // It was no better than the best, but within the tolerance.
  | steady
  // It had too many gaps to become the best, or missed the place where a worse run went wrong. Or
  // the task wraps, and it began by showing other commands, so it wasn't judged.
  | partial
  // It was worse than the best. The commands are kept, in case that was a passing disturbance.
  | worse
  // Too many runs were worse, so the best commands are back and the gain is halved.
  | retreated
  // It was aborted, and nothing was learned.
  | ignored

pub type Learner {
  pub readonly task: Task,
  // This holds the current gain, which a retreat lowers and a change in the machine can restore.
  pub readonly tuning: Tuning,
  // The commands to use for the next run.
  pub readonly commands: List<F64>,
  // The commands of the best run so far, or the first commands until there has been one.
  pub readonly best_commands: List<F64>,
  // The root mean square error of the last completed run, over the samples that it measured.
  pub readonly last_error: F64? = none,
  // How many runs in a row have been worse than the best, not counting partial or aborted ones.
  pub readonly worse_runs: Int = 0,
  // Whether the best commands have yet to be scored, since the start or the last retreat.
  needs_baseline: Bool = true,
  // Whether the next trace begins by showing an aborted run, as it does if the task wraps.
  follows_abort: Bool = false,
  // The largest gain that was current when a run improved, since the caller last changed the gain.
  working_gain: F64? = none,
  // The errors that the best run measured.
  best_errors: List<F64?>,
  // The same with the gaps filled from other runs, since otherwise the commands could go wrong
  // there unnoticed.
  errors_to_beat: List<F64?>,
  // During a row of worse runs, the latest error at each sample since the row began.
  row_errors: List<F64?>? = none,
  history: History = History(),
  last_commands: LastCommands,
}
  claim @task.is_valid() and @tuning.is_valid(@task.target.size)
  claim if @working_gain is some(gain) { is_usable(gain) and is_no_stronger(@tuning.gain, gain) }
  claim if @follows_abort { @task.wraps }
  claim @worse_runs >= 0 and (@row_errors is none) == (@worse_runs == 0)
  claim if @needs_baseline { identical(@commands, @best_commands) }
  claim if @row_errors is some(latest) { are_valid_errors(latest, @task.target.size) }
  claim @errors_to_beat.size == @task.target.size and is_part_of(@best_errors, @errors_to_beat)
  claim every past in @history.errors { are_valid_errors(past, @task.target.size) }
  claim if @history.errors.last() is some(latest) {
    identical(@last_error, some(typical_size(latest.filter_map(error => error))))
  } else {
    @last_error is none
  }
  claim if @errors_to_beat.all(error => error is none) {
    @needs_baseline and @worse_runs == 0
  } else {
    not @history.errors.is_empty()
      and are_valid_errors(@best_errors, @task.target.size)
      and are_valid_errors(@errors_to_beat, @task.target.size)
  }
  claim match @last_commands {
    :not_needed => not @task.wraps
    :unknown => @task.wraps
    :known(last) => not last.is_empty()
  }
  claim @task.allows(@commands) and @task.allows(@best_commands)
  claim every method { identical(@task, old @task) }

pub fn Learner.new(take task: Task, tuning: Tuning) -> Learner fails TaskError | TuningError {
  claim succeeds == ((old task).is_valid() and tuning.is_valid((old task).target.size))
  claim if succeeds {
    identical(result.task, old task)
      and identical(result.tuning, tuning)
      and identical(result.commands, (old task).first_commands)
      and identical(result.best_commands, (old task).first_commands)
  }

  // Before the first run, nothing counts as measured.
  claim if succeeds {
    result.errors_to_beat.all(error => error is none)
      and result.history.errors.is_empty()
      and result.last_error is none
      and result.worse_runs == 0
      and result.needs_baseline
      and not result.follows_abort
      and result.working_gain is none
      and result.is_settled()
  }

  task.check()
  tuning.check(task.target.size)
  Learner {
    commands: task.first_commands,
    best_commands: task.first_commands,
    last_commands: if task.wraps { :known(task.first_commands) } else { :not_needed },
    best_errors: List<F64?>.filled(task.target.size, none),
    errors_to_beat: List<F64?>.filled(task.target.size, none),
    task,
    tuning,
  }
}

// Takes the result of running the current commands, and works out the next ones. If the task
// wraps, the first delay samples after an aborted run show that run, so they count as missing.
pub fn Learner.record(edit self, run: Run) -> Outcome fails TraceError {
  spec before = old self

  // Only a bad trace is refused, and it changes nothing.
  claim fails == (run is :completed(trace) and not before.accepts(trace))
  claim if fails { identical(self, before) }

  // An aborted run teaches nothing, and only leaves gaps in the next trace.
  claim if succeeds { (result == :ignored) == (run is :aborted) }
  claim if run is :aborted { @has_only_noted_abort(before) }
  claim if succeeds and run is :completed(_) { not @follows_abort }

  // The best commands and the gain only change for a reason, and patience decides a retreat.
  claim if succeeds { @has_kept_best_unless_improved(before, result) }
  claim if succeeds { @has_kept_first_working_gain(before, result) }
  claim if succeeds {
    @has_changed_gain_only_when_due(before, result, before.finds_machine_changed(run))
  }

  claim if succeeds { @has_waited_out_patience(before, result) }

  // A completed run is remembered. Unless it has to be repeated, it's judged and learned from.
  claim if succeeds and run is :completed(trace) {
    @has_kept_for_report(before, trace)
      and @has_kept_for_lead_ins(before, trace)
      and if before.has_to_repeat(trace) {
        result == :partial and @has_only_remembered_run(before)
      } else {
        @has_acted_on(before, before.filled_errors_for(trace), before.recents(), result)
      }
  }

  // No run wins or loses without a sample to show for it.
  claim if succeeds and run is :completed(trace) {
    before.has_evidence_for(before.filled_errors_for(trace), result)
  }

  :completed(measured) = run else {
    @follows_abort = @task.wraps
    return :ignored
  }

  run_errors = errors_of(@task.target, measured, if @follows_abort { @tuning.delay } else { 0 })
  proof errors.a_valid_trace_has_valid_errors(@task.target, @counted_samples(measured))
  @record_errors(run_errors)
}

// Restores the best commands and halves the gain. record does this when runs get worse. Call it
// yourself if the commands are why a run was aborted, since an aborted run leaves them in place.
pub fn Learner.retreat(edit self) {
  claim @has_retreated_from(old self)
  claim identical(self, Learner {
    ..old self,
    commands: @commands,
    tuning: @tuning,
    worse_runs: 0,
    row_errors: none,
    needs_baseline: true,
  })

  @commands = @best_commands
  @tuning.gain /= 2.0
  @needs_baseline = true
  @end_row()
}

// Changes the settings for later runs, and keeps what has been learned. But a gain other than the
// current one forgets the gains that worked, so that none of them can override it.
pub fn Learner.retune(edit self, tuning: Tuning) fails TuningError {
  claim succeeds == tuning.is_valid(@task.target.size)
  claim if fails { identical(self, old self) }
  claim if succeeds {
    spec working_gain = if tuning.gain == old @tuning.gain { old @working_gain } else { none }
    identical(self, Learner { ..old self, tuning, working_gain })
  }

  tuning.check(@task.target.size)
  if tuning.gain != @tuning.gain { @working_gain = none }
  @tuning = tuning
}

// Says for each sample of the target whether its error repeats or is noise.
pub fn Learner.report(self) -> List<Finding> {
  claim result.size == @task.target.size

  // A finding comes from the runs that measured its sample, and a gap adds nothing to those.
  claim every at, finding in result { identical(finding, finding_of(@reported_errors(at))) }
  claim every at, finding in result {
    (finding is :unknown) == (@reported_runs().count(past => past[at] is not none) < 5)
  }

  runs = @history.errors.last_items(@tuning.report_runs)
  List.filled_by(@task.target.size, at => finding_of(runs.filter_map(past => past[at])))
}
