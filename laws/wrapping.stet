// Tasks that wrap, where a run begins by showing the one before.

part of proved

// Takes two runs in a row of a task that wraps. If the second sets the score to beat, then each of
// its readings that came from the first was caused by a command that the best sequence has too.
pub fn the_best_is_scored_by_its_own_readings(
  edit learner: Learner,
  first: [F64?],
  second: [F64?],
) -> Outcome {
  spec start = old learner

  proved require learner.task.wraps

  claim if succeeds and result is :baseline | :improved {
    every at in 0..start.tuning.delay {
      spec cause = start.commands.size - start.tuning.delay + at
      second[at] is none or start.commands[cause] == learner.best_commands[cause]
    }
  }

  _ = learner.record(:completed(first))
  learner.record(:completed(second))
}

// Nor does a reading from other commands get into that score by filling a gap in the run after it.
pub fn a_lead_in_only_lends_its_own_readings(
  edit learner: Learner,
  first: [F64?],
  second: [F64?],
  third: [F64?],
  at: Int,
) -> Outcome {
  spec start = old learner
  spec cause = start.commands.size - start.tuning.delay + at

  proved require learner.task.wraps and 0 <= at < learner.tuning.delay

  claim if succeeds and result is :baseline | :improved and third[at] is none {
    start.commands[cause] == learner.best_commands[cause] or learner.best_run_missed(at)
  }

  _ = learner.record(:completed(first))
  spec repeated = learner.commands
  _ = learner.record(:completed(second))
  prove if start.commands[cause] != repeated[cause] { not learner.has_own_reading(at) }
  prove if third.get(at) is some(none) and start.commands[cause] != learner.commands[cause] {
    learner.filled_errors_for(third)[at] is none
  }

  learner.record(:completed(third))
}

// What a caller can do between two completed runs.
pub type Call = abort | retreat | retune(Tuning)

fn make_call(edit learner: Learner, call: Call) {
  match call {
    :abort => _ = learner.record(:aborted)
    :retreat => learner.retreat()
    :retune(tuning) => learner.retune(tuning) catch _ {}
  }
}

// Takes two copies of a learner whose task wraps. One has an aborted run, and then any trace. The
// other is given that trace with its first delay samples missing. They end up the same, so those
// readings affect nothing, and the aborted run has no other effect.
pub fn an_aborted_run_only_leaves_gaps(
  start: Learner,
  between: [Call],
  trace: [F64?],
) -> ProofOnly<Bool> {
  proved require start.task.wraps

  claim if succeeds { result }

  var learner = start, twin = start
  _ = learner.record(:aborted)
  for call in between {
    invariant learner.is_after_abort_of(twin)

    make_call(edit learner, call)
    make_call(edit twin, call)
  }

  delay = twin.tuning.delay
  with_gaps = List.filled_by(trace.size, at => if at < delay { none } else { trace[at] })
  prove identical(learner.errors_for(trace), twin.errors_for(with_gaps))
  prove learner.has_to_repeat(trace) == twin.has_to_repeat(with_gaps)
  prove identical(learner.filled_errors_for(trace), twin.filled_errors_for(with_gaps))
  is_same_outcome = learner.record(:completed(trace)) == twin.record(:completed(with_gaps))
  prove is_same_outcome and identical(learner.tuning, twin.tuning)
  prove identical(learner.commands, twin.commands)
  proof_only(is_same_outcome and identical(learner, twin))
}
