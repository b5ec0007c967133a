// The best run, and retreats.

part of proved

// Takes a learner in any state, and a run that becomes its best, gaps or not. If the runs after
// that are all worse than it, then within the patience the commands that it used are back.
// The gain that it left is halved too. A lead-in can add one run.
pub fn worse_runs_bring_back_the_best(start: Learner, good: [F64?], later: [List<F64?>]) -> Bool {
  spec target = start.task.target

  // Only the first of the later runs can be a lead-in, since the commands stay as they are after
  // it.
  spec possible_lead_ins = if start.has_lead_ins() { 1 } else { 0 }

  proved require later.size == start.tuning.patience + possible_lead_ins
  proved require start.accepts(good)
  proved require every trace in later {
    is_valid_trace(trace, target.size)
      and is_worse_than(errors_in(target, trace), start.filled_errors_for(good), start.tuning)
  }

  claim succeeds and result

  var learner = start
  if learner.record(:completed(good)) is not :baseline | :improved { return true }

  gain = learner.tuning.gain
  for at, trace in later {
    invariant at - possible_lead_ins <= learner.worse_runs < start.tuning.patience
    invariant at == 0 or learner.is_settled()
    invariant identical(learner.tuning, Tuning { ..start.tuning, gain })
    invariant identical(learner.task, start.task) and learner.best_commands == start.commands
    invariant learner.has_to_beat(start.filled_errors_for(good)) and learner.counts_every_sample()

    prove learner.is_worse_than_best_spec(learner.filled_errors_for(trace))
    spec is_lead_in = learner.is_lead_in(trace)
    prove learner.has_to_repeat(trace) == is_lead_in
    outcome = learner.record(:completed(trace))
    prove if is_lead_in { outcome == :partial } else { outcome is :worse | :retreated }
    if outcome == :retreated {
      return learner.commands == start.commands and learner.tuning.gain == gain / 2.0
    }
  }

  false
}

pub data Contest {
  is_best_kept: Bool,
  // Whether each run was still further off once any lead-in had filled its gaps.
  were_further_when_filled: ProofOnly<Bool>,
}

// Once a run has become the best, no run that's further off takes its place, whatever gaps either
// has. That lasts until the best commands are run again, and so get a new score.
pub fn further_runs_never_displace_the_best(
  start: Learner,
  good: [F64?],
  later: [List<F64?>],
) -> Contest {
  spec target = start.task.target

  proved require start.accepts(good)
  proved require every trace in later {
    is_valid_trace(trace, target.size)
      and is_further_off(errors_in(target, trace), start.filled_errors_for(good))
  }

  claim succeeds and if not start.has_lead_ins() { result.is_best_kept }
  claim succeeds and if result.were_further_when_filled { result.is_best_kept }

  var learner = start
  if learner.record(:completed(good)) is not :baseline | :improved {
    return Contest { is_best_kept: true, were_further_when_filled: proof_only(true) }
  }

  spec best = start.filled_errors_for(good)
  spec var were_further = true
  for trace in later {
    invariant if were_further {
      learner.best_commands == start.commands
        and (learner.has_to_beat(best) or learner.awaits_baseline())
    }

    invariant learner.counts_every_sample() and learner.has_lead_ins() == start.has_lead_ins()
    invariant were_further or start.has_lead_ins()

    spec were_further = were_further and is_further_off(learner.filled_errors_for(trace), best)
    if learner.record(:completed(trace)) == :baseline { break }
  }

  Contest {
    is_best_kept: learner.best_commands == start.commands,
    were_further_when_filled: proof_only(were_further),
  }
}

// Takes a learner that has just retreated, by itself or by a call. Fewer worse runs than its
// patience change neither its commands, its best ones, their score nor its gain.
pub fn a_disturbance_never_undoes_a_retreat(edit learner: Learner, later: [List<F64?>]) {
  spec start = old learner

  proved require learner.awaits_baseline() and learner.worse_runs == 0
  proved require later.size < learner.tuning.patience
  proved require every at, trace in later {
    spec target = learner.task.target
    if at == 0 {
      learner.accepts(trace) and learner.is_worse_than_best_spec(learner.errors_for(trace))
    } else {
      is_valid_trace(trace, target.size)
        and learner.is_worse_than_best_spec(errors_in(target, trace))
    }
  }

  spec lead_ins = if later.first() is some(first) and start.is_lead_in(first) { 1 } else { 0 }

  claim succeeds and learner.has_held_since(start) and learner.worse_runs == later.size - lead_ins

  for at, trace in later {
    invariant learner.has_held_since(start)
    invariant if at == 0 {
      identical(learner, start)
    } else {
      learner.is_settled() and learner.worse_runs == at - lead_ins
    }

    invariant learner.counts_every_sample() == (at > 0 or start.counts_every_sample())

    _ = learner.record(:completed(trace))
  }
}
