// The rules that judging.stet is proved to follow. A function whose name ends in _spec says what
// the one without that ending has to return. Keep the two separate, so that one slip can't change
// both.

part of relearn

// A run gets the outcome that it has earned, and corrects the commands unless it was worse.
spec fn Learner.has_acted_on(
  self,
  before: Learner,
  run_errors: [F64?],
  recents: [Recent],
  outcome: Outcome,
) -> Bool {
  outcome == before.outcome_of_spec(before.verdict_in_row_spec(run_errors))
    and @has_scored(before, run_errors, outcome)
    and if outcome is not :worse | :retreated {
      is_correction(@commands, @task, @tuning, before.commands, run_errors, recents)
    }
}

// The best sequence never gives way to a run that was nowhere closer to the target, and a run that
// was nowhere further off never counts toward a retreat.
spec fn Learner.has_evidence_for(self, run_errors: [F64?], outcome: Outcome) -> Bool {
  (if is_nowhere_further(@errors_to_beat, run_errors) { outcome != :improved })
    and if is_nowhere_further(run_errors, @errors_to_beat) { outcome is not :worse | :retreated }
}

spec fn Learner.uses_up_patience_after_retreat(self, run_errors: [F64?]) -> Bool {
  @needs_baseline and @is_worse_than_best_spec(run_errors) and @worse_runs + 1 >= @tuning.patience
}

// The outcome that a completed run has earned.
spec fn Learner.outcome_of_spec(self, verdict: Verdict) -> Outcome {
  match verdict {
    :worse if @worse_runs + 1 < @tuning.patience => :worse
    _ if @needs_baseline => :baseline
    :better | :similar if @commands == @best_commands => :baseline
    :better => :improved
    :similar => :steady
    :partial => :partial
    :worse => :retreated
  }
}

// What a completed run leaves for later ones to be judged by. Only a run of the best commands
// replaces an error to beat, and a gap never does.
spec fn Learner.has_scored(self, before: Learner, run_errors: [F64?], outcome: Outcome) -> Bool {
  is_score_kept = match outcome {
    :baseline | :improved => is_filled_from(@errors_to_beat, run_errors, before.errors_to_beat)
    :partial if before.worse_runs > 0 => identical(@errors_to_beat, before.errors_to_beat)
    :steady | :partial => is_filled_from(@errors_to_beat, before.errors_to_beat, run_errors)
    :worse | :retreated | :ignored => identical(@errors_to_beat, before.errors_to_beat)
  }

  worse_runs = match outcome {
    :baseline | :improved | :steady | :retreated => 0
    :partial | :ignored => before.worse_runs
    :worse => before.worse_runs + 1
  }

  best_errors = if outcome is :baseline | :improved { run_errors } else { before.best_errors }
  is_score_kept
    and identical(@best_errors, best_errors)
    and @needs_baseline == (outcome == :retreated or (outcome == :worse and before.needs_baseline))
    and @worse_runs == worse_runs
    and (if @row_errors is some(latest) {
      identical(latest, before.with_row_errors_spec(run_errors))
    })
}

spec fn Learner.verdict_in_row_spec(self, run_errors: [F64?]) -> Verdict {
  alone = verdict_on_spec(run_errors, @best_errors, @errors_to_beat, @tuning)
  in_row =
    verdict_on_spec(@with_row_errors_spec(run_errors), @best_errors, @errors_to_beat, @tuning)
  if alone == :worse { return :worse }
  if alone == :partial or in_row is :partial | :worse { return :partial }
  if alone == :better and in_row == :better { :better } else { :similar }
}

// A run's errors, and where it has a gap, the last that was measured in the row of worse runs.
spec fn Learner.with_row_errors_spec(self, run_errors: [F64?]) -> [F64?] {
  earlier = @row_errors else return run_errors
  range_list(0, min(run_errors.size, earlier.size)).map(at => run_errors[at] else earlier[at])
}

spec fn Learner.hides_worse_run_spec(self, run_errors: [F64?]) -> Bool {
  opaque

  @needs_baseline
    and not @is_worse_than_best_spec(run_errors)
    and @is_worse_than_best_spec(filled_from_recent(run_errors, @recents()))
    and @had_worse_run_within(4)
}

internal spec fn Learner.had_worse_run_within(self, run_count: Int) -> Bool {
  any at, past in @history.errors {
    at >= @history.errors.size - run_count and @is_worse_than_best_spec(past)
  }
}

internal spec fn Learner.is_worse_than_best_spec(self, run_errors: [F64?]) -> Bool {
  verdict_on_spec(run_errors, @best_errors, @errors_to_beat, @tuning) == :worse
}

internal spec fn Learner.recents(self) -> [Recent] {
  recents_of_spec(@history, @has_lead_ins(), @task.target.size)
}
