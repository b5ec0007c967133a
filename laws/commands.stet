// How far the commands can move.

part of proved

// Takes a learner in any state, and any run, however wild. Unless that causes a retreat, no command
// moves further than max_move.
pub fn no_reading_throws_a_command(edit learner: Learner, run: Run) -> Outcome {
  spec start = old learner

  claim if start.tuning.max_move is some(furthest) and succeeds and result != :retreated {
    is_within_reach(learner.commands, start.commands, furthest)
  }

  outcome = learner.record(run)
  proof if run is :completed(trace)
      and not start.has_to_repeat(trace)
      and outcome is not :worse | :retreated {
    a_correction_stays_within_reach(
      learner.commands,
      learner.task,
      learner.tuning,
      start.commands,
      start.filled_errors_for(trace),
      start.recents(),
    )
  }

  outcome
}
