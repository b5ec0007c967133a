// Laws about several calls. Each function makes the calls as a user would, and its claims are
// proved for every input.

import ./correction { a_correction_stays_within_reach, is_within_reach }
import ./errors { errors_in, is_part_of, is_valid_trace }
import ./relearn { Learner, Outcome, Run, SaveError, Task, Tuning }
import ./scoring { is_further_off, is_worse_than }
import ./tuning { is_no_stronger }

// Takes a learner in any state, and a run that becomes its best, gaps or not. If the runs after
// that are all worse than it, then within the patience the commands that it used are back.
// The gain that it left is halved too. A lead-in can add one run.
pub fn worse_runs_bring_back_the_best(start: Learner, good: [F64?], later: [List<F64?>]) -> Bool {
  spec target = start.task.target

  proved require later.size == start.tuning.patience + min(start.overlap(), 1)
  proved require start.accepts(good)
  proved require every trace in later {
    is_valid_trace(trace, target.size)
      and is_worse_than(errors_in(target, trace), start.filled_errors_for(good), start.tuning)
  }

  claim succeeds and result

  var learner = start
  if learner.record(:completed(good)) is not :baseline | :improved { return true }

  gain = learner.tuning.gain
  for at, trace in later {
    invariant at - min(start.overlap(), 1) <= learner.worse_runs < start.tuning.patience
    invariant at == 0 or learner.is_settled()
    invariant identical(learner.tuning, Tuning { ..start.tuning, gain })
    invariant identical(learner.task, start.task) and learner.best_commands == start.commands
    invariant learner.has_to_beat(start.filled_errors_for(good)) and learner.counts_every_sample()

    prove learner.is_worse_than_best_spec(learner.filled_errors_for(trace))
    spec is_lead_in = learner.is_lead_in(trace)
    prove learner.has_to_repeat(trace) == is_lead_in
    outcome = learner.record(:completed(trace))
    prove if is_lead_in { outcome == :partial } else { outcome is :worse | :retreated }
    if outcome == :retreated {
      return learner.commands == start.commands and learner.tuning.gain == gain / 2.0
    }
  }

  false
}

// Once a run has become the best, no run that's further off takes its place, whatever gaps either
// has. That lasts until the best commands are run again, and so get a new score. A lead-in may fill
// a run's gaps, so the second result says whether each run was still further off with them filled.
pub fn further_runs_never_displace_the_best(
  start: Learner,
  good: [F64?],
  later: [List<F64?>],
) -> (Bool, ProofOnly<Bool>) {
  spec target = start.task.target

  proved require start.accepts(good)
  proved require every trace in later {
    is_valid_trace(trace, target.size)
      and is_further_off(errors_in(target, trace), start.filled_errors_for(good))
  }

  claim succeeds and if start.overlap() == 0 or result.1 { result.0 }

  var learner = start
  if learner.record(:completed(good)) is not :baseline | :improved {
    return (true, proof_only(true))
  }

  spec best = start.filled_errors_for(good)
  spec var were_further = true
  for trace in later {
    invariant if were_further {
      learner.best_commands == start.commands
        and (learner.has_to_beat(best) or learner.awaits_baseline())
    }

    invariant learner.counts_every_sample() and learner.overlap() == start.overlap()
    invariant were_further or start.overlap() > 0

    spec were_further = were_further and is_further_off(learner.filled_errors_for(trace), best)
    if learner.record(:completed(trace)) == :baseline { break }
  }

  (learner.best_commands == start.commands, proof_only(were_further))
}

// Takes a run that starts a row of worse ones. If later runs differ from it only by having more
// gaps, then however many there are, the row goes on until a retreat, and the best is kept. A row
// just after a retreat is left out, since gaps can only hold that one up for four runs.
pub fn gaps_never_clear_a_worse_run(start: Learner, bad: [F64?], later: [List<F64?>]) -> Bool {
  spec target = start.task.target

  proved require start.worse_runs == 0 and not start.awaits_baseline()
  proved require start.accepts(bad)
  proved require every trace in later {
    is_valid_trace(trace, target.size) and is_part_of(trace, start.counted_samples(bad))
  }

  claim succeeds and result

  var learner = start
  if learner.record(:completed(bad)) != :worse { return true }

  for trace in later {
    invariant identical(learner.task.target, target)
      and learner.best_commands == start.best_commands
    invariant learner.is_in_row_after(start.filled_errors_for(bad))
      and learner.counts_every_sample()
    invariant learner.last_run_is_part_of(start.filled_errors_for(bad))

    prove is_part_of(errors_in(target, trace), start.errors_for(bad))
    prove is_part_of(learner.filled_errors_for(trace), start.filled_errors_for(bad))
    outcome = learner.record(:completed(trace))
    prove outcome is :partial | :worse | :retreated
    if outcome == :retreated { return learner.commands == start.best_commands }
  }

  learner.worse_runs > 0 and learner.best_commands == start.best_commands
}

// Takes a learner that has just retreated, by itself or by a call. Fewer worse runs than its
// patience change neither its commands, its best ones, their score nor its gain.
pub fn a_disturbance_never_undoes_a_retreat(edit learner: Learner, later: [List<F64?>]) {
  spec start = old learner

  proved require learner.awaits_baseline() and learner.worse_runs == 0
  proved require later.size < learner.tuning.patience
  proved require every at, trace in later {
    spec target = learner.task.target
    if at == 0 {
      learner.accepts(trace) and learner.is_worse_than_best_spec(learner.errors_for(trace))
    } else {
      is_valid_trace(trace, target.size)
        and learner.is_worse_than_best_spec(errors_in(target, trace))
    }
  }

  spec lead_ins = if later.first() is some(first) and start.is_lead_in(first) { 1 } else { 0 }

  claim succeeds and learner.has_held_since(start) and learner.worse_runs == later.size - lead_ins

  for at, trace in later {
    invariant learner.has_held_since(start)
    invariant if at == 0 {
      identical(learner, start)
    } else {
      learner.is_settled() and learner.worse_runs == at - lead_ins
    }

    invariant learner.counts_every_sample() == (at > 0 or start.counts_every_sample())

    _ = learner.record(:completed(trace))
  }
}

// After a retreat and any lead-in, five completed runs in a row are never all partial.
pub fn gaps_hold_up_at_most_four_runs(start: Learner, later: [List<F64?>]) -> Bool {
  proved require start.awaits_baseline() and later.size == 5 and not start.is_lead_in(later[0])
  proved require every trace in later { start.accepts(trace) }

  claim succeeds and result

  var learner = start
  for at, trace in later {
    invariant at < 5 and learner.awaits_baseline() and learner.has_held_since(start)
    invariant not learner.had_worse_run_within(at)
    invariant if at == 0 { identical(learner, start) } else { learner.is_settled() }
    invariant learner.counts_every_sample() == (at > 0 or start.counts_every_sample())

    if learner.record(:completed(trace)) != :partial { return true }
  }

  false
}

// Takes a learner in any state, and any run, however wild. Unless that causes a retreat, no command
// moves further than max_move.
pub fn no_reading_throws_a_command(edit learner: Learner, run: Run) -> Outcome {
  spec start = old learner

  claim if start.tuning.max_move is some(furthest) and succeeds and result != :retreated {
    is_within_reach(learner.commands, start.commands, furthest)
  }

  outcome = learner.record(run)
  proof if run is :completed(trace)
      and not start.has_to_repeat(trace)
      and outcome is not :worse | :retreated {
    a_correction_stays_within_reach(
      learner.commands,
      learner.task,
      learner.tuning,
      start.commands,
      start.filled_errors_for(trace),
      start.recents(),
    )
  }

  outcome
}

// Takes a command whose own sample is missing, and was last measured up to four runs ago. If it's
// at a limit that the error then pushes against, only a retreat can move it.
pub fn a_gap_never_frees_a_command_from_its_limit(
  edit learner: Learner,
  trace: [F64?],
  at: Int,
  age: Int,
) -> Outcome {
  spec start = old learner
  spec sample = (at + start.tuning.delay) % start.commands.size

  proved require 0 <= at < learner.commands.size and 1 <= age <= 4

  claim if succeeds
      and result != :retreated
      and start.has_missed(trace, sample, age - 1)
      and start.past_error(age, sample) is some(error) {
    spec command = start.commands[at]
    spec push = learner.tuning.gain * error
    if (command == start.task.high and push > 0.0) or (command == start.task.low and push < 0.0) {
      identical(learner.commands[at], command)
    }
  }

  learner.record(:completed(trace))
}

// If a command's own sample is missing in five completed runs in a row, only a retreat can move it.
pub fn a_dead_sensor_stops_its_command(edit learner: Learner, trace: [F64?], at: Int) -> Outcome {
  spec start = old learner
  spec sample = (at + start.tuning.delay) % start.commands.size

  proved require 0 <= at < learner.commands.size

  claim if succeeds and result != :retreated and start.has_missed(trace, sample, 4) {
    identical(learner.commands[at], start.commands[at])
  }

  learner.record(:completed(trace))
}

// Takes two runs in a row of a task that wraps. If the second sets the score to beat, then each of
// its readings that came from the first was caused by a command that the best sequence has too.
pub fn the_best_is_scored_by_its_own_readings(
  edit learner: Learner,
  first: [F64?],
  second: [F64?],
) -> Outcome {
  spec start = old learner

  proved require learner.task.wraps

  claim if succeeds and result is :baseline | :improved {
    every at in 0..start.tuning.delay {
      spec cause = start.commands.size - start.tuning.delay + at
      second[at] is none or start.commands[cause] == learner.best_commands[cause]
    }
  }

  _ = learner.record(:completed(first))
  learner.record(:completed(second))
}

// Nor does a reading from other commands get into that score by filling a gap in the run after it.
pub fn a_lead_in_only_lends_its_own_readings(
  edit learner: Learner,
  first: [F64?],
  second: [F64?],
  third: [F64?],
  at: Int,
) -> Outcome {
  spec start = old learner
  spec cause = start.commands.size - start.tuning.delay + at

  proved require learner.task.wraps and 0 <= at < learner.tuning.delay

  claim if succeeds and result is :baseline | :improved and third[at] is none {
    start.commands[cause] == learner.best_commands[cause] or learner.best_run_missed(at)
  }

  _ = learner.record(:completed(first))
  spec repeated = learner.commands
  _ = learner.record(:completed(second))
  prove if start.commands[cause] != repeated[cause] { not learner.has_own_reading(at) }
  prove if third.get(at) is some(none) and start.commands[cause] != learner.commands[cause] {
    learner.filled_errors_for(third)[at] is none
  }

  learner.record(:completed(third))
}

// What a caller can do between two completed runs.
pub type Call = abort | retreat | retune(Tuning)

fn make_call(edit learner: Learner, call: Call) {
  match call {
    :abort => _ = learner.record(:aborted)
    :retreat => learner.retreat()
    :retune(tuning) => learner.retune(tuning) catch _ {}
  }
}

// Takes two copies of a learner whose task wraps. One has an aborted run, and then any trace. The
// other is given that trace with its first delay samples missing. They end up the same, so those
// readings affect nothing, and the aborted run has no other effect.
pub fn an_aborted_run_only_leaves_gaps(
  start: Learner,
  between: [Call],
  trace: [F64?],
) -> ProofOnly<Bool> {
  proved require start.task.wraps

  claim if succeeds { result }

  var learner = start, twin = start
  _ = learner.record(:aborted)
  for call in between {
    invariant learner.is_after_abort_of(twin)

    make_call(edit learner, call)
    make_call(edit twin, call)
  }

  delay = twin.tuning.delay
  with_gaps = List.filled_by(trace.size, at => if at < delay { none } else { trace[at] })
  prove identical(learner.errors_for(trace), twin.errors_for(with_gaps))
  is_same_outcome = learner.record(:completed(trace)) == twin.record(:completed(with_gaps))
  proof_only(is_same_outcome and identical(learner, twin))
}

// A learner that's resumed with the same task is the saved one in every field, bit for bit, so it
// answers every later call alike.
pub fn a_restart_changes_nothing(learner: Learner) -> Learner {
  claim succeeds and identical(result, learner)

  Learner.resume(learner.save(), learner.task)
}

// A save suits any valid task that has its length and wraps as it does. The commands are fitted,
// and the scores are kept exactly if they still apply.
pub fn an_edit_keeps_what_still_applies(learner: Learner, task: Task) -> Learner {
  claim succeeds
    == (task.is_valid()
      and task.target.size == learner.task.target.size
      and task.wraps == learner.task.wraps)
  claim if fails and task.is_valid() { fails SaveError.another_task }
  claim if succeeds {
    identical(result.task, task) and task.is_fit_of(result.best_commands, learner.best_commands)
  }

  claim if succeeds {
    if task.target == learner.task.target and result.best_commands == learner.best_commands {
      task.is_fit_of(result.commands, learner.commands) and result.carries_on_from(learner)
    } else {
      result.starts_afresh_from(learner)
    }
  }

  Learner.resume(learner.save(), task)
}

// A learner beside its user's own record of the gain. There's a method for each call that changes a
// learner, so the claims hold for every order of calls.
pub type Session { learner: Learner, last_set: F64, worked: List<F64> = [] }
  // The gain never changes sign by itself, and is never further from zero than it was last set.
  claim is_no_stronger(@learner.tuning.gain, @last_set)
  claim every gain in @worked { is_no_stronger(gain, @last_set) }
  claim @learner.remembers_largest_of(@worked)

pub fn Session.new(task: Task, tuning: Tuning) -> Session {
  Session { learner: Learner(task, tuning), last_set: tuning.gain }
}

// When a run shows that the machine has changed, the largest gain that has worked comes back. If
// none has, or the run shows no such thing, only a retreat changes the gain.
pub fn Session.record(edit self, run: Run) -> Outcome {
  spec start = old @learner

  claim if succeeds {
    spec gain = @learner.tuning.gain
    if run is :completed(trace) and start.finds_machine_changed(trace) and not @worked.is_empty() {
      @worked.has(gain) and every other in @worked { other.abs() <= gain.abs() }
    } else {
      gain == if result == :retreated { start.tuning.gain / 2.0 } else { start.tuning.gain }
    }
  }

  current = @learner.tuning.gain
  prove is_no_stronger(current / 2.0, current)
  outcome = @learner.record(run)
  if outcome == :improved { @worked.push(current) }
  outcome
}

pub fn Session.retreat(edit self) { @learner.retreat() }

pub fn Session.retune(edit self, tuning: Tuning) {
  current = @learner.tuning.gain
  @learner.retune(tuning)
  if tuning.gain != current {
    @last_set = tuning.gain
    @worked.clear()
  }
}

pub fn Session.restarted(self, task: Task) -> Session {
  Session { ..self, learner: Learner.resume(@learner.save(), task) }
}
