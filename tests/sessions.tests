// Short sessions whose answers were worked out by hand.

import relearn { Learner, Outcome, Task, Tuning }

pub const tens = Task {
  target: [10.0, 10.0, 10.0, 10.0],
  first_commands: [0.0, 0.0, 0.0, 0.0],
  low: -100.0,
  high: 100.0,
}

pub const usual = Tuning { gain: 0.5, delay: 0, smoothing: 0 }

// Records a run for each level, which it measures at every sample.
pub fn runs_of(edit learner: Learner, levels: [F64]) -> List<Outcome> {
  levels.map(level => learner.record(:completed(List.filled(4, some(level)))))
}

// Records a run, and checks that a restart just before it would have made no difference.
pub fn run_of(edit learner: Learner, trace: [F64?]) -> Outcome {
  var restarted = Learner.resume(learner.save(), learner.task)
  outcome = learner.record(:completed(trace))
  expect restarted.record(:completed(trace)) == outcome and restarted == learner
  outcome
}

// Its best run had an error of 1. With the usual gain, that run's commands were 4.
fn just_retreated(gain: F64 = usual.gain) -> Learner {
  var learner = Learner(tens, Tuning { ..usual, gain })
  expect runs_of(edit learner, [2.0, 9.0, 5.0, 5.0]) == [:baseline, :improved, :worse, :retreated]
  expect learner.commands == [8.0 * gain; 4] and learner.best_commands == learner.commands
  expect learner.tuning.gain == gain / 2.0
  learner
}

test "one disturbed run just after a retreat doesn't lose the best commands" {
  var learner = just_retreated()
  expect runs_of(edit learner, [2.0]) == [:worse]
  expect learner.commands == [4.0; 4] and learner.worse_runs == 1
  expect runs_of(edit learner, [9.0]) == [:baseline]
  expect learner.commands == [4.25; 4] and learner.tuning.gain == 0.25
  expect runs_of(edit learner, [13.0]) == [:worse]
  expect learner.best_commands == [4.0; 4]
}

test "after a retreat, the worse run that uses up the patience is the baseline" {
  var learner = Learner(tens, Tuning { ..usual, gain: 2.0 })
  expect runs_of(edit learner, [2.0, 30.0, 30.0, -6.0, -6.0])
    == [:baseline, :worse, :retreated, :worse, :baseline]
  expect learner.tuning.gain == 1.0 and learner.commands == [16.0; 4]
}

test "after a retreat, the fifth run that isn't worse is the baseline, whatever its gaps" {
  var learner = just_retreated()
  if each(false, true) {
    expect learner.record(:completed([9.0, 9.0, 9.0, 2.0])) == :worse
  }

  for _ in 0..4 {
    expect learner.record(:completed([9.0, none, none, none])) == :partial
  }

  expect learner.record(:completed([9.0, none, none, none])) == :baseline
  expect learner.commands == [4.25, 4.0, 4.0, 4.0] and learner.worse_runs == 0
}

test "calling retreat restarts the count of worse runs" {
  var learner = just_retreated()
  expect runs_of(edit learner, [2.0]) == [:worse]
  learner.retreat()
  expect runs_of(edit learner, [2.0, 2.0]) == [:worse, :baseline]
}

test "when the machine has changed, the gain that worked comes back, and is used at once" {
  gain = each(0.5, -0.5)
  var learner = just_retreated(gain)
  expect runs_of(edit learner, [2.0]) == [:worse]
  expect learner.record(:aborted) == :ignored
  expect runs_of(edit learner, [2.0]) == [:baseline]
  expect learner.tuning.gain == gain and learner.commands == [16.0 * gain; 4]
  expect learner.best_commands == [8.0 * gain; 4] and learner.worse_runs == 0
}

test "a gain that never worked doesn't come back" {
  var learner = Learner(tens, Tuning { ..usual, gain: 2.0 })
  expect runs_of(edit learner, [2.0, 30.0, 30.0, 2.0, 9.0, 5.0, 5.0])
    == [:baseline, :worse, :retreated, :baseline, :improved, :worse, :retreated]
  learner.retreat()
  expect learner.tuning.gain == 0.25 and learner.commands == [8.0; 4]
  expect runs_of(edit learner, [2.0, 2.0]) == [:worse, :baseline]
  expect learner.tuning.gain == 1.0 and learner.commands == [16.0; 4]
}

test "of two gains that worked, the one further from zero comes back, each time" {
  gain = each(0.5, -0.5)
  var learner = just_retreated(gain)
  expect runs_of(edit learner, [9.0, 9.5]) == [:baseline, :improved]
  for level in [5.0, 2.0] {
    expect runs_of(edit learner, [level; 4]) == [:worse, :retreated, :worse, :baseline]
    expect learner.tuning.gain == gain
  }
}

test "retuning to another gain forgets those that worked" {
  var learner = just_retreated()
  learner.retune(Tuning { ..usual, gain: 0.125 })
  expect runs_of(edit learner, [2.0, 2.0]) == [:worse, :baseline]
  expect learner.tuning.gain == 0.125 and learner.commands == [5.0; 4]
}

test "retuning that's refused, or keeps the current gain, forgets none" {
  var learner = just_retreated()
  expect learner.retune(Tuning { ..usual, gain: 0.125, patience: 0 }) fails :bad_patience
  learner.retune(Tuning { ..usual, gain: 0.25, patience: 1 })
  expect runs_of(edit learner, [2.0]) == [:baseline]
  expect learner.tuning.gain == 0.5 and learner.commands == [8.0; 4]
}

test "if the task wraps, the reading that an aborted run leaves in the next teaches nothing" {
  var learner = Learner(Task { ..tens, wraps: true }, Tuning { ..usual, delay: 1 })
  expect runs_of(edit learner, [2.0]) == [:baseline]
  expect learner.record(:aborted) == :ignored
  if each(false, true) {
    before = learner
    expect learner.record(:completed([0.0, none, none, none])) fails :nothing_measured
    expect learner == before
  }

  expect learner.record(:completed([0.0, 9.0, 9.0, 9.0])) == :partial
  expect learner.commands == [4.5, 4.5, 4.5, 4.0] and learner.last_error == 1.0
  expect runs_of(edit learner, [9.0]) == [:improved]
  expect learner.commands == [5.0, 5.0, 5.0, 4.5]
}

test "the readings that are left out follow the latest delay, and outlast a retreat" {
  var learner = Learner(Task { ..tens, wraps: true }, Tuning { ..usual, delay: each(0, 3) })
  _ = learner.record(:aborted)
  learner.retreat()
  learner.retune(Tuning { ..usual, delay: 2 })
  expect learner.record(:completed([0.0, 0.0, 8.0, 8.0])) == :baseline
  expect learner.commands == [1.0, 1.0, 0.0, 0.0] and learner.last_error == 2.0
}

test "a reading that would be left out still has to be a number" {
  var learner = Learner(Task { ..tens, wraps: true }, Tuning { ..usual, delay: 2 })
  _ = learner.record(:aborted)
  before = learner
  bad = each(F64.nan(), 1e101)
  expect learner.record(:completed([bad, 9.0, each(some(9.0), none), none])) fails :unusable_sample(
    0
  )
  expect learner.record(:completed([9.0])) fails :wrong_sample_count(4)
  expect learner == before
}

test "if the task doesn't wrap, every reading after an aborted run counts" {
  var learner = Learner(tens, Tuning { ..usual, delay: 1 })
  _ = learner.record(:aborted)
  expect learner.record(:completed([0.0, none, none, none])) == :baseline
  expect learner.last_error == 10.0
}

test "an error whose median is zero is noise" {
  var learner = Learner(tens, Tuning { ..usual, report_runs: 19 })
  _ = runs_of(edit learner, List.filled(9, 9.0) + List.filled(10, 10.0))
  expect learner.report() == [:noise(0.0); 4]
  _ = runs_of(edit learner, List.filled(10, 9.0) + List.filled(9, 10.0))
  expect learner.report() == [:repeating(1.0); 4]
}
