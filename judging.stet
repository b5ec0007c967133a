// Judges a completed run, and acts on the verdict. specs/judging.stet has the rules for this.

part of relearn

// This never sees the trace, so a reading that was left out can't affect anything.
//
// It has to read all that it needs from the past runs before it calls remember, or it would take
// this run for one of them.
fn Learner.record_errors(edit self, take run_errors: List<F64?>) -> Outcome {
  proved require are_valid_errors(run_errors, @task.target.size)

  // A lead-in isn't judged.
  carried_over = @carried_into(run_errors)
  if carried_over.has(true) {
    @remember(run_errors, carried_over)
    return :partial
  }

  recents = recents_of(@history, @has_lead_ins(), run_errors.size)
  is_held_up = @hides_worse_run(run_errors, recents)
  filled = @with_lead_in(run_errors)
  @remember(run_errors, carried_over)
  if is_held_up { :partial } else { @act_on(filled, recents) }
}

// Makes a completed run of the current commands the latest one.
fn Learner.remember(edit self, take run_errors: List<F64?>, take carried_over: List<Bool>) {
  proved require are_valid_errors(run_errors, @task.target.size)

  @follows_abort = false
  @last_error = root_mean_square(run_errors)
  if @task.wraps { @last_commands = :known(@commands) }
  @history.add(run_errors, if @task.wraps { carried_over } else { none }, @tuning.report_runs)
}

// Judges a run of the current commands, and then learns from it, waits or retreats.
fn Learner.act_on(edit self, run_errors: [F64?], recents: [Recent]) -> Outcome {
  proved require are_valid_errors(run_errors, @task.target.size) and not @history.errors.is_empty()
  proved require recents.size == @task.target.size

  claim @has_acted_on(old self, run_errors, recents, result)
  claim (old self).has_evidence_for(run_errors, result)
  claim @has_kept_best_unless_improved(old self, result)
  claim @has_kept_first_working_gain(old self, result)
  claim @has_changed_gain_only_when_due(
    old self,
    result,
    (old self).uses_up_patience_after_retreat(run_errors),
  )
  claim @has_waited_out_patience(old self, result)

  verdict = @verdict_in_row(run_errors)
  outcome = @outcome_of(verdict)
  if outcome == :worse {
    @row_errors = @with_row_errors(run_errors)
    @worse_runs += 1
    return outcome
  }

  if outcome == :retreated {
    @retreat()
    return outcome
  }

  if outcome == :improved {
    @best_commands = @commands

    // The gain never passes the first one that worked, so that's the largest.
    if @working_gain is none { @working_gain = @tuning.gain }
  }

  // Retreats may have left too little gain to learn a change in the machine.
  has_machine_changed = outcome == :baseline and verdict == :worse
  if has_machine_changed and @working_gain is some(gain) { @tuning.gain = gain }

  @update_scores(run_errors, outcome)
  @commands = corrected(@task, @tuning, @commands, run_errors, recents)
  outcome
}

fn Learner.outcome_of(self, verdict: Verdict) -> Outcome {
  claim result == @outcome_of_spec(verdict)

  if verdict == :worse and @worse_runs < @tuning.patience - 1 { return :worse }

  // This includes a worse run. If the best commands keep doing worse, the machine has changed, and
  // holding runs to the old score would make every one of them worse from now on.
  if @needs_baseline { return :baseline }
  if verdict == :worse { return :retreated }
  if verdict == :partial { return :partial }
  if @commands == @best_commands { return :baseline }
  if verdict == :better { :improved } else { :steady }
}

// Takes a run that's about to be learned from, and updates what later runs are judged by.
fn Learner.update_scores(edit self, run_errors: [F64?], outcome: Outcome) {
  proved require are_valid_errors(run_errors, @task.target.size) and not @history.errors.is_empty()
  proved require if outcome is :steady | :partial { not @needs_baseline }

  match outcome {
    :baseline | :improved => {
      @needs_baseline = false
      @best_errors = run_errors
      @errors_to_beat = with_gaps_filled(run_errors, @errors_to_beat)
      @end_row()
    }
    // The row goes on, since this run may have missed the place that made the last one worse. And
    // commands that may still be worse mustn't set the errors that they're judged by.
    :partial if @worse_runs > 0 => @row_errors = @with_row_errors(run_errors)
    :steady | :partial => {
      @errors_to_beat = with_gaps_filled(@errors_to_beat, run_errors)
      @end_row()
    }
    :worse | :retreated | :ignored => {}
  }
}

fn Learner.end_row(edit self) {
  @worse_runs = 0
  @row_errors = none
}

// A gap doesn't show that an error has gone. So to end a row of worse runs, a run also has to pass
// with the row's errors in its gaps. Those never make it worse, since the disturbance may be over.
fn Learner.verdict_in_row(self, run_errors: [F64?]) -> Verdict {
  proved require run_errors.size == @task.target.size

  claim result == @verdict_in_row_spec(run_errors)

  verdict = verdict_on(run_errors, @best_errors, @errors_to_beat, @tuning)
  if @worse_runs == 0 or verdict is :partial | :worse { return verdict }
  match verdict_on(@with_row_errors(run_errors), @best_errors, @errors_to_beat, @tuning) {
    :better => verdict
    :similar => :similar
    :partial | :worse => :partial
  }
}

fn Learner.with_row_errors(self, run_errors: [F64?]) -> List<F64?> {
  proved require run_errors.size == @task.target.size

  claim identical(result, @with_row_errors_spec(run_errors))

  if @row_errors is some(earlier) { with_gaps_filled(run_errors, earlier) } else { run_errors }
}

// Whether a run after a retreat only passes by missing the place where a recent one went wrong. As
// the baseline, it would keep the old score there, and the next reading would cause another
// retreat.
fn Learner.hides_worse_run(self, run_errors: [F64?], recents: [Recent]) -> Bool {
  proved require run_errors.size == @task.target.size and identical(recents, @recents())

  claim result == @hides_worse_run_spec(run_errors)

  @needs_baseline
    and not @is_worse_than_best(run_errors)
    and @is_worse_than_best(with_gaps_filled(run_errors, recents.map(recent => recent.error)))
    and @history.errors.last_items(recent_run_count).any(past => @is_worse_than_best(past))
}

fn Learner.is_worse_than_best(self, run_errors: [F64?]) -> Bool {
  proved require run_errors.size == @task.target.size

  claim result == @is_worse_than_best_spec(run_errors)

  verdict_on(run_errors, @best_errors, @errors_to_beat, @tuning) == :worse
}
