// What missing samples can never do.

part of proved

// Takes a run that starts a row of worse ones. If later runs differ from it only by having more
// gaps, then however many there are, the row goes on until a retreat, and the best is kept. A row
// just after a retreat is left out, since gaps can only hold that one up for four runs.
pub fn gaps_never_clear_a_worse_run(start: Learner, bad: [F64?], later: [List<F64?>]) -> Bool {
  spec target = start.task.target

  proved require start.worse_runs == 0 and not start.awaits_baseline()
  proved require start.accepts(bad)
  proved require every trace in later {
    is_valid_trace(trace, target.size) and is_part_of(trace, start.counted_samples(bad))
  }

  claim succeeds and result

  var learner = start
  if learner.record(:completed(bad)) != :worse { return true }

  for trace in later {
    // The best is kept throughout. Without this, the proof needs a long search.
    invariant identical(learner.task.target, target)
      and learner.best_commands == start.best_commands
    invariant learner.is_in_row_after(start.filled_errors_for(bad))
      and learner.counts_every_sample()
    invariant learner.last_run_is_part_of(start.filled_errors_for(bad))

    prove is_part_of(errors_in(target, trace), start.errors_for(bad))
    prove is_part_of(learner.filled_errors_for(trace), start.filled_errors_for(bad))
    outcome = learner.record(:completed(trace))
    prove outcome is :partial | :worse | :retreated
    if outcome == :retreated { return learner.commands == start.best_commands }
  }

  learner.worse_runs > 0 and learner.best_commands == start.best_commands
}

// After a retreat and any lead-in, five completed runs in a row are never all partial.
pub fn gaps_hold_up_at_most_four_runs(start: Learner, later: [List<F64?>]) -> Bool {
  proved require start.awaits_baseline() and later.size == 5 and not start.is_lead_in(later[0])
  proved require every trace in later { start.accepts(trace) }

  claim succeeds and result

  var learner = start
  for at, trace in later {
    invariant at < 5 and learner.awaits_baseline() and learner.has_held_since(start)
    invariant not learner.had_worse_run_within(at)
    invariant if at == 0 { identical(learner, start) } else { learner.is_settled() }
    invariant learner.counts_every_sample() == (at > 0 or start.counts_every_sample())

    if learner.record(:completed(trace)) != :partial { return true }
  }

  false
}

// Takes a command whose own sample is missing, and was last measured up to four runs ago. If it's
// at a limit that the error then pushes against, only a retreat can move it.
pub fn a_gap_never_frees_a_command_from_its_limit(
  edit learner: Learner,
  trace: [F64?],
  at: Int,
  age: Int,
) -> Outcome {
  spec start = old learner
  spec sample = (at + start.tuning.delay) % start.commands.size

  proved require 0 <= at < learner.commands.size and 1 <= age <= 4

  claim if succeeds
      and result != :retreated
      and start.has_missed(trace, sample, age - 1)
      and start.past_error(age, sample) is some(error) {
    spec command = start.commands[at]
    spec push = learner.tuning.gain * error
    if (command == start.task.high and push > 0.0) or (command == start.task.low and push < 0.0) {
      identical(learner.commands[at], command)
    }
  }

  prove if start.has_missed(trace, sample, age - 1) and start.past_error(age, sample) is not none {
    identical(start.recents()[sample].error, start.past_error(age, sample))
  }

  learner.record(:completed(trace))
}

// If a command's own sample is missing in five completed runs in a row, only a retreat can move it.
pub fn a_dead_sensor_stops_its_command(edit learner: Learner, trace: [F64?], at: Int) -> Outcome {
  spec start = old learner
  spec sample = (at + start.tuning.delay) % start.commands.size

  proved require 0 <= at < learner.commands.size

  claim if succeeds and result != :retreated and start.has_missed(trace, sample, 4) {
    identical(learner.commands[at], start.commands[at])
  }

  learner.record(:completed(trace))
}
