// Improves the commands for a repeated task from the errors of the previous run, and keeps the best
// sequence to fall back on. The method is known as iterative learning control.

pub module

// A panic would stop the machine that the caller is running.
must only panic explicitly

part lead_in, saving

import ./correction { corrected, is_correction }
import ./errors {
  are_valid_errors, could_be_errors, errors_in, errors_of, is_filled_from, is_part_of,
  is_valid_trace, with_gaps_before, with_gaps_filled,
}
import ./findings { finding_of }
import ./recent {
  Recent, filled_from_recent, own_error, recents_of_spec, recents_of, recent_run_count,
  with_recent_errors,
}
import ./scoring {
  Verdict, is_nowhere_further, verdict_on, root_mean_square, typical_size, verdict_on_spec,
}
import ./task { is_usable }
import ./tuning { is_no_stronger }

pub type Task = task.Task
pub type Stretch = task.Stretch
pub type Tuning = tuning.Tuning
pub type Finding = findings.Finding
pub type TaskError = task.TaskError
pub type TuningError = tuning.TuningError
pub type TraceError = errors.TraceError

// How a run ended. A completed one has a sample for each of the target's, with none for a gap.
pub type Run = completed([F64?]) | aborted

// What the learner made of a run.
pub type Outcome =
  // The run used the best commands, as the first run does, and so set the error to beat.
  | baseline
  // The run's commands are now the best.
  | improved
  // It was no better than the best, but within the tolerance.
  | steady
  // It had too many gaps to become the best, or missed the place where a worse run went wrong. Or
  // the task wraps, and it began by showing other commands, so it wasn't judged.
  | partial
  // It was worse than the best. The commands are kept, in case that was a passing disturbance.
  | worse
  // Too many runs were worse, so the best commands are back and the gain is halved.
  | retreated
  // It was aborted, and nothing was learned.
  | ignored

pub type Learner {
  pub readonly task: Task,
  // This holds the current gain, which a retreat lowers and a change in the machine can restore.
  pub readonly tuning: Tuning,
  // The commands to use for the next run.
  pub readonly commands: List<F64>,
  // The commands of the best run so far, or the first commands until there has been one.
  pub readonly best_commands: List<F64>,
  // The root mean square error of the last completed run, over the samples that it measured.
  pub readonly last_error: F64? = none,
  // How many runs in a row have been worse than the best, not counting partial or aborted ones.
  pub readonly worse_runs: Int = 0,
  // Whether the best commands have yet to be scored, since the start or the last retreat.
  needs_baseline: Bool = true,
  // Whether the next trace begins by showing an aborted run, as it does if the task wraps.
  follows_abort: Bool = false,
  // The largest gain that was current when a run improved, since the caller last changed the gain.
  working_gain: F64? = none,
  // The errors that the best run measured.
  best_errors: List<F64?>,
  // The same with the gaps filled from other runs, since otherwise the commands could go wrong
  // there unnoticed.
  errors_to_beat: List<F64?>,
  // During a row of worse runs, the latest error at each sample since the row began.
  row_errors: List<F64?>? = none,
  // The errors of the latest completed runs, oldest first.
  history: List<List<F64?>> = [],
  // If the task wraps, the commands of the last completed run. Any that aren't known are left out,
  // and count as having changed.
  last_commands: List<F64>,
  // If the task wraps, which readings were carried over in each of the last four completed runs.
  carried_over: List<List<Bool>> = [],
}
  claim @task.is_valid() and @tuning.is_valid(@task.target.size)
  claim if @working_gain is some(gain) { is_usable(gain) and is_no_stronger(@tuning.gain, gain) }
  claim if @follows_abort { @task.wraps }
  claim @worse_runs >= 0 and (@row_errors is none) == (@worse_runs == 0)
  claim if @needs_baseline { identical(@commands, @best_commands) }
  claim if @row_errors is some(latest) { are_valid_errors(latest, @task.target.size) }
  claim @errors_to_beat.size == @task.target.size and is_part_of(@best_errors, @errors_to_beat)
  claim every past in @history { are_valid_errors(past, @task.target.size) }
  claim if @history.last() is some(latest) {
    identical(@last_error, some(typical_size(latest.filter_map(error => error))))
  } else {
    @last_error is none
  }
  claim if @errors_to_beat.all(error => error is none) {
    @needs_baseline and @worse_runs == 0
  } else {
    not @history.is_empty()
      and are_valid_errors(@best_errors, @task.target.size)
      and are_valid_errors(@errors_to_beat, @task.target.size)
  }
  claim @task.allows(@commands) and @task.allows(@best_commands)
  claim every method { identical(@task, old @task) }

pub fn Learner.new(take task: Task, tuning: Tuning) -> Learner fails TaskError | TuningError {
  claim succeeds == ((old task).is_valid() and tuning.is_valid((old task).target.size))
  claim if succeeds {
    identical(result.task, old task)
      and identical(result.tuning, tuning)
      and identical(result.commands, (old task).first_commands)
      and identical(result.best_commands, (old task).first_commands)
  }

  // Before the first run, nothing counts as measured.
  claim if succeeds {
    result.errors_to_beat.all(error => error is none)
      and result.history.is_empty()
      and result.last_error is none
      and result.worse_runs == 0
      and result.needs_baseline
      and not result.follows_abort
      and result.working_gain is none
      and result.is_settled()
  }

  task.check()
  tuning.check(task.target.size)
  Learner {
    commands: task.first_commands,
    best_commands: task.first_commands,
    last_commands: if task.wraps { task.first_commands } else { [] },
    best_errors: List<F64?>.filled(task.target.size, none),
    errors_to_beat: List<F64?>.filled(task.target.size, none),
    task,
    tuning,
  }
}

// Takes the result of running the current commands, and works out the next ones. If the task
// wraps, the first delay samples after an aborted run show that run, so they count as missing.
pub fn Learner.record(edit self, run: Run) -> Outcome fails TraceError {
  claim fails == (run is :completed(trace) and not (old self).accepts(trace))
  claim if fails { identical(self, old self) }
  claim if run is :aborted {
    identical(
      self,
      if @task.wraps { Learner { ..old self, follows_abort: true } } else { old self },
    )
  }

  claim if succeeds and run is :completed(_) { not @follows_abort }
  claim if succeeds { (result == :ignored) == (run is :aborted) }

  // The best sequence is only ever replaced by one that was just run.
  claim if succeeds {
    identical(@best_commands, if result == :improved { old @commands } else { old @best_commands })
  }

  claim if succeeds and result == :retreated {
    @has_retreated_from(old self) and old @worse_runs + 1 >= @tuning.patience
  } else if succeeds and run is :completed(trace) and (old self).finds_machine_changed(trace) {
    identical(@tuning, Tuning { ..old @tuning, gain: @working_gain else old @tuning.gain })
  } else {
    identical(@tuning, old @tuning)
  }

  claim if succeeds and result == :improved and old @working_gain is none {
    identical(@working_gain, some(@tuning.gain))
  } else {
    identical(@working_gain, old @working_gain)
  }

  claim if succeeds and result == :worse {
    identical(@commands, old @commands)
      and @worse_runs == old @worse_runs + 1
      and @worse_runs < @tuning.patience
  }

  // A run that has to be repeated only counts in the report and last_error.
  claim if succeeds and run is :completed(trace) and (old self).has_to_repeat(trace) {
    result == :partial and identical(self, Learner {
      ..old self,
      follows_abort: false,
      last_error: @last_error,
      history: @history,
      last_commands: @last_commands,
      carried_over: @carried_over,
    })
  }

  claim if succeeds and run is :completed(_) {
    identical(@last_commands, if @task.wraps { old @commands } else { old @last_commands })
  }

  claim if succeeds and run is :completed(trace) and @task.wraps {
    @carried_over.last() is some(carried)
      and carried.size == @tuning.delay
      and every at, is_carried in carried {
        is_carried == (old self).is_carried_over((old self).errors_for(trace), at)
      }
  }

  claim if succeeds and run is :completed(trace) and not (old self).has_to_repeat(trace) {
    spec run_errors = (old self).filled_errors_for(trace)
    result == (old self).outcome_of(run_errors) and @has_scored(old self, run_errors, result)
  }

  claim if succeeds
      and run is :completed(trace)
      and not (old self).has_to_repeat(trace)
      and result is not :worse | :retreated {
    spec run_errors = (old self).filled_errors_for(trace)
    is_correction(@commands, @task, @tuning, old @commands, run_errors, (old self).recents())
  }

  // Every completed run is kept for the report with its gaps, and only the oldest are forgotten.
  claim if succeeds and run is :completed(trace) {
    @history.size == min(old @history.size + 1, @tuning.report_runs)
      and identical(@history[@history.size - 1], (old self).errors_for(trace))
      and identical(
        @history[..@history.size - 1],
        (old @history)[old @history.size + 1 - @history.size..],
      )
  }

  // The best sequence never gives way to a run that was nowhere closer to the target, and a run
  // that was nowhere further off never counts toward a retreat.
  claim if succeeds and run is :completed(trace) {
    spec missed_by = (old self).filled_errors_for(trace)
    (if is_nowhere_further(old @errors_to_beat, missed_by) { result != :improved })
      and if is_nowhere_further(missed_by, old @errors_to_beat) {
        result is not :worse | :retreated
      }
  }

  :completed(measured) = run else {
    @follows_abort = @task.wraps
    return :ignored
  }

  run_errors = errors_of(@task.target, measured, if @follows_abort { @tuning.delay } else { 0 })
  proof errors.a_valid_trace_has_valid_errors(@task.target, @counted_samples(measured))
  @record_errors(run_errors)
}

// This never sees the trace, so a reading that was left out can't affect anything.
fn Learner.record_errors(edit self, take run_errors: List<F64?>) -> Outcome {
  proved require are_valid_errors(run_errors, @task.target.size)

  recents = recents_of(@history, @carried_lately(), run_errors.size)
  carried = @carried_into(run_errors)
  is_inconclusive = carried.has(true) or @hides_worse_run(run_errors, recents)
  filled = @with_lead_in(run_errors)

  @follows_abort = false
  if @task.wraps {
    @last_commands = @commands
    @carried_over.push(carried)
    @carried_over.remove_range(0, max(0, @carried_over.size - recent_run_count))
  }

  @last_error = root_mean_square(run_errors)
  @history.push(run_errors)
  @history.remove_range(0, max(0, @history.size - @tuning.report_runs))
  if is_inconclusive { :partial } else { @act_on(filled, recents) }
}

// Judges a run of the current commands, and then learns from it, waits or retreats.
fn Learner.act_on(edit self, run_errors: [F64?], recents: [Recent]) -> Outcome {
  proved require are_valid_errors(run_errors, @task.target.size) and not @history.is_empty()
  proved require recents.size == @task.target.size

  claim result == (old self).outcome_of(run_errors) and @has_scored(old self, run_errors, result)
  claim if result is not :worse | :retreated {
    is_correction(@commands, @task, @tuning, old @commands, run_errors, recents)
  }

  claim if is_nowhere_further(old @errors_to_beat, run_errors) { result != :improved }
  claim if is_nowhere_further(run_errors, old @errors_to_beat) { result is not :worse | :retreated }

  verdict = @verdict_in_row(run_errors)
  if (@needs_baseline and verdict != :worse)
      or (@commands == @best_commands and verdict is :better | :similar) {
    @score_best(run_errors)
    @learn_from(run_errors, recents)
    return :baseline
  }

  match verdict {
    :better => {
      // The gain never passes the first one that worked, so that's the largest.
      if @working_gain is none { @working_gain = @tuning.gain }
      @best_commands = @commands
      @score_best(run_errors)
      @learn_from(run_errors, recents)
      :improved
    }
    :similar => {
      @end_row()
      @learn_from(run_errors, recents)
      :steady
    }
    :partial => {
      // A row goes on, since this run may have missed the place that made the last one worse.
      if @worse_runs > 0 { @row_errors = @with_row_errors(run_errors) }
      @learn_from(run_errors, recents)
      :partial
    }
    :worse if @worse_runs < @tuning.patience - 1 => {
      @row_errors = @with_row_errors(run_errors)
      @worse_runs += 1
      :worse
    }
    :worse if @needs_baseline => {
      // The best commands keep doing worse, so it's the machine that has changed. Holding runs to
      // the old score would make every one of them worse from now on, and retreats may have left
      // too little gain to learn the change.
      if @working_gain is some(gain) { @tuning.gain = gain }
      @score_best(run_errors)
      @learn_from(run_errors, recents)
      :baseline
    }
    :worse => {
      @retreat()
      :retreated
    }
  }
}

// A trace, with gaps in place of any readings that an aborted run left in it.
internal spec fn Learner.counted_samples(self, trace: [F64?]) -> [F64?] {
  if @follows_abort { with_gaps_before(trace, @tuning.delay) } else { trace }
}

internal spec fn Learner.accepts(self, trace: [F64?]) -> Bool {
  is_valid_trace(trace, @task.target.size)
    and is_valid_trace(@counted_samples(trace), @task.target.size)
}

internal spec fn Learner.errors_for(self, trace: [F64?]) -> [F64?] {
  errors_in(@task.target, @counted_samples(trace))
}

internal spec fn Learner.filled_errors_for(self, trace: [F64?]) -> [F64?] {
  @with_lead_in_spec(@errors_for(trace))
}

internal spec fn Learner.recents(self) -> [Recent] {
  recents_of_spec(@history, @carried_lately(), @task.target.size)
}

// Whether a run after a retreat only passes by missing the place where a recent one went wrong. As
// the baseline, it would keep the old score there, and the next reading would cause another
// retreat.
fn Learner.hides_worse_run(self, run_errors: [F64?], recents: [Recent]) -> Bool {
  proved require run_errors.size == @task.target.size and identical(recents, @recents())

  claim result == @hides_worse_run_spec(run_errors)

  @needs_baseline
    and not @is_worse_than_best(run_errors)
    and @is_worse_than_best(with_recent_errors(run_errors, recents))
    and @history.last_items(recent_run_count).any(past => @is_worse_than_best(past))
}

fn Learner.is_worse_than_best(self, run_errors: [F64?]) -> Bool {
  proved require run_errors.size == @task.target.size

  claim result == @is_worse_than_best_spec(run_errors)

  verdict_on(run_errors, @best_errors, @errors_to_beat, @tuning) == :worse
}

spec fn Learner.hides_worse_run_spec(self, run_errors: [F64?]) -> Bool {
  opaque

  @needs_baseline
    and not @is_worse_than_best_spec(run_errors)
    and @is_worse_than_best_spec(filled_from_recent(run_errors, @recents()))
    and @had_worse_run_within(4)
}

internal spec fn Learner.had_worse_run_within(self, run_count: Int) -> Bool {
  any at, past in @history {
    at >= @history.size - run_count and @is_worse_than_best_spec(past)
  }
}

internal spec fn Learner.has_to_repeat(self, trace: [F64?]) -> Bool {
  @is_lead_in(trace) or @hides_worse_run_spec(@errors_for(trace))
}

// A gap doesn't show that an error has gone. So to end a row of worse runs, a run also has to pass
// with the row's errors in its gaps. Those never make it worse, since the disturbance may be over.
fn Learner.verdict_in_row(self, run_errors: [F64?]) -> Verdict {
  proved require run_errors.size == @task.target.size

  claim result == @verdict_in_row_spec(run_errors)

  verdict = verdict_on(run_errors, @best_errors, @errors_to_beat, @tuning)
  if @worse_runs == 0 or verdict is :partial | :worse { return verdict }
  match verdict_on(@with_row_errors(run_errors), @best_errors, @errors_to_beat, @tuning) {
    :better => verdict
    :similar => :similar
    :partial | :worse => :partial
  }
}

fn Learner.with_row_errors(self, run_errors: [F64?]) -> List<F64?> {
  proved require run_errors.size == @task.target.size

  claim identical(result, @with_row_errors_spec(run_errors))

  if @row_errors is some(earlier) { with_gaps_filled(run_errors, earlier) } else { run_errors }
}

// A run's errors, and where it has a gap, the last that was measured in the row of worse runs.
spec fn Learner.with_row_errors_spec(self, run_errors: [F64?]) -> [F64?] {
  earlier = @row_errors else return run_errors
  range_list(0, min(run_errors.size, earlier.size)).map(at => run_errors[at] else earlier[at])
}

spec fn Learner.verdict_in_row_spec(self, run_errors: [F64?]) -> Verdict {
  alone = verdict_on_spec(run_errors, @best_errors, @errors_to_beat, @tuning)
  in_row =
    verdict_on_spec(@with_row_errors_spec(run_errors), @best_errors, @errors_to_beat, @tuning)
  if alone == :worse { return :worse }
  if alone == :partial or in_row is :partial | :worse { return :partial }
  if alone == :better and in_row == :better { :better } else { :similar }
}

// The outcome that a completed run has earned.
spec fn Learner.outcome_of(self, run_errors: [F64?]) -> Outcome {
  match @verdict_in_row_spec(run_errors) {
    :worse if @worse_runs + 1 < @tuning.patience => :worse
    _ if @needs_baseline => :baseline
    :better | :similar if @commands == @best_commands => :baseline
    :better => :improved
    :similar => :steady
    :partial => :partial
    :worse => :retreated
  }
}

// What a completed run leaves for later ones to be judged by. Only a run of the best commands
// replaces an error to beat, and a gap never does.
spec fn Learner.has_scored(self, before: Learner, run_errors: [F64?], outcome: Outcome) -> Bool {
  is_score_kept = match outcome {
    :baseline | :improved => is_filled_from(@errors_to_beat, run_errors, before.errors_to_beat)
    :partial if before.worse_runs > 0 => identical(@errors_to_beat, before.errors_to_beat)
    :steady | :partial => is_filled_from(@errors_to_beat, before.errors_to_beat, run_errors)
    :worse | :retreated | :ignored => identical(@errors_to_beat, before.errors_to_beat)
  }

  worse_runs = match outcome {
    :baseline | :improved | :steady | :retreated => 0
    :partial | :ignored => before.worse_runs
    :worse => before.worse_runs + 1
  }

  best_errors = if outcome is :baseline | :improved { run_errors } else { before.best_errors }
  is_score_kept
    and identical(@best_errors, best_errors)
    and @needs_baseline == (outcome == :retreated or (outcome == :worse and before.needs_baseline))
    and @worse_runs == worse_runs
    and (if @row_errors is some(latest) {
      identical(latest, before.with_row_errors_spec(run_errors))
    })
}

fn Learner.score_best(edit self, run_errors: [F64?]) {
  proved require are_valid_errors(run_errors, @task.target.size) and not @history.is_empty()

  @needs_baseline = false
  @best_errors = run_errors
  @errors_to_beat = with_gaps_filled(run_errors, @errors_to_beat)
  @end_row()
}

fn Learner.end_row(edit self) {
  @worse_runs = 0
  @row_errors = none
}

fn Learner.learn_from(edit self, run_errors: [F64?], recents: [Recent]) {
  proved require are_valid_errors(run_errors, @task.target.size) and not @needs_baseline
  proved require recents.size == @task.target.size

  // Commands that may still be worse mustn't set the errors that they're judged by.
  if @worse_runs == 0 {
    @errors_to_beat = with_gaps_filled(@errors_to_beat, run_errors)
  }

  @commands = corrected(@task, @tuning, @commands, run_errors, recents)
}

// Restores the best commands and halves the gain. record does this when runs get worse. Call it
// yourself if the commands are why a run was aborted, since an aborted run leaves them in place.
pub fn Learner.retreat(edit self) {
  claim @has_retreated_from(old self)
  claim identical(self, Learner {
    ..old self,
    commands: @commands,
    tuning: @tuning,
    worse_runs: 0,
    row_errors: none,
    needs_baseline: true,
  })

  @commands = @best_commands
  @tuning.gain /= 2.0
  @needs_baseline = true
  @end_row()
}

spec fn Learner.has_retreated_from(self, before: Learner) -> Bool {
  identical(@commands, before.best_commands)
    and identical(@best_commands, before.best_commands)
    and identical(@tuning, Tuning { ..before.tuning, gain: before.tuning.gain / 2.0 })
}

// Changes the settings for later runs, and keeps what has been learned. But a gain other than the
// current one forgets the gains that worked, so that none of them can override it.
pub fn Learner.retune(edit self, tuning: Tuning) fails TuningError {
  claim succeeds == tuning.is_valid(@task.target.size)
  claim if fails { identical(self, old self) }
  claim if succeeds {
    spec working_gain = if tuning.gain == old @tuning.gain { old @working_gain } else { none }
    identical(self, Learner { ..old self, tuning, working_gain })
  }

  tuning.check(@task.target.size)
  if tuning.gain != @tuning.gain { @working_gain = none }
  @tuning = tuning
}

// Says for each sample of the target whether its error repeats or is noise.
pub fn Learner.report(self) -> List<Finding> {
  claim result.size == @task.target.size

  // A finding comes from the runs that measured its sample, and a gap adds nothing to those.
  claim every at, finding in result { identical(finding, finding_of(@reported_errors(at))) }
  claim every at, finding in result {
    (finding is :unknown) == (@reported_runs().count(past => past[at] is not none) < 5)
  }

  runs = @history.last_items(@tuning.report_runs)
  List.filled_by(@task.target.size, at => finding_of(runs.filter_map(past => past[at])))
}

spec fn Learner.reported_runs(self) -> [List<F64?>] {
  @history[max(0, @history.size - @tuning.report_runs)..]
}

spec fn Learner.reported_errors(self, at: Int) -> [F64] {
  @reported_runs().filter_map(past => past[at])
}

// These are for proved.stet, which can't name a private field.
internal spec fn Learner.awaits_baseline(self) -> Bool { @needs_baseline }

internal spec fn Learner.counts_every_sample(self) -> Bool { not @follows_abort }

internal spec fn Learner.past_error(self, age: Int, at: Int) -> F64? {
  recent.past_error(@history, age, at)
}

// Whether a sample is missing from a trace, and from so many completed runs before it.
internal spec fn Learner.has_missed(self, trace: [F64?], at: Int, run_count: Int) -> Bool {
  @counted_samples(trace).get(at) is some(none)
    and @history.size >= run_count
    and every age in 1..=run_count { @past_error(age, at) is none }
}

internal spec fn Learner.is_after_abort_of(self, twin: Learner) -> Bool {
  twin.task.wraps and identical(self, Learner { ..twin, follows_abort: true })
}

internal spec fn Learner.has_to_beat(self, run_errors: [F64?]) -> Bool {
  identical(@best_errors, run_errors) and not @needs_baseline
}

internal spec fn Learner.best_run_missed(self, at: Int) -> Bool {
  @best_errors.get(at) is some(none)
}

internal spec fn Learner.is_in_row_after(self, run_errors: [F64?]) -> Bool {
  (@row_errors is some(latest) and identical(latest, run_errors))
    and not @needs_baseline
    and @is_worse_than_best_spec(run_errors)
}

internal spec fn Learner.last_run_is_part_of(self, run_errors: [F64?]) -> Bool {
  @history.last() is some(latest) and is_part_of(latest, run_errors)
}

internal spec fn Learner.is_worse_than_best_spec(self, run_errors: [F64?]) -> Bool {
  verdict_on_spec(run_errors, @best_errors, @errors_to_beat, @tuning) == :worse
}

internal spec fn Learner.finds_machine_changed(self, trace: [F64?]) -> Bool {
  @needs_baseline
    and not @has_to_repeat(trace)
    and @is_worse_than_best_spec(@filled_errors_for(trace))
    and @worse_runs + 1 >= @tuning.patience
}

internal spec fn Learner.remembers_largest_of(self, gains: [F64]) -> Bool {
  largest = @working_gain else return gains.is_empty()
  gains.has(largest) and every gain in gains { gain.abs() <= largest.abs() }
}

internal spec fn Learner.has_held_since(self, before: Learner) -> Bool {
  identical(@task, before.task)
    and identical(@tuning, before.tuning)
    and identical(@commands, before.commands)
    and identical(@best_commands, before.best_commands)
    and identical(@best_errors, before.best_errors)
    and identical(@errors_to_beat, before.errors_to_beat)
}
