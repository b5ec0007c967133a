// The tasks and sessions that the tests share. Every run that's recorded here also checks that a
// restart just before it would have made no difference.

import relearn { Learner, Outcome, Task, Tuning }

pub const tens = Task { target: [10.0; 4], first_commands: [0.0; 4], low: -100.0, high: 100.0 }
pub const daily = Task { ..tens, wraps: true }

pub const usual = Tuning { gain: 0.5, delay: 0, smoothing: 0 }
pub const late = Tuning { ..usual, delay: 1 }

pub fn restarted(learner: Learner, task: Task) -> Learner { Learner.resume(learner.save(), task) }

pub fn record_trace(edit learner: Learner, trace: [F64?]) -> Outcome {
  var twin = restarted(learner, learner.task)
  outcome = learner.record(:completed(trace))
  expect twin.record(:completed(trace)) == outcome and twin == learner
  outcome
}

// Records a run for each level, which it measures at every sample.
pub fn record_levels(edit learner: Learner, levels: [F64]) -> List<Outcome> {
  levels.map(level => record_trace(edit learner, level_trace(learner.task, level)))
}

fn level_trace(task: Task, level: F64) -> List<F64?> { List.filled(task.target.size, some(level)) }

// Returns a new learner that has recorded these runs.
pub fn after_traces(traces: [List<F64?>], task: Task = tens, tuning: Tuning = usual) -> Learner {
  var learner = Learner(task, tuning)
  outcomes = traces.map(trace => record_trace(edit learner, trace))
  expect outcomes[0] == :baseline
  learner
}

pub fn after_levels(levels: [F64], task: Task = tens, tuning: Tuning = usual) -> Learner {
  after_traces(levels.map(level => level_trace(task, level)), task, tuning)
}

const fives: List<F64?> = [5.0, 5.0, 5.0, 5.0]

// Its best run had an error of 1. With the usual gain, that run's commands were 4.
pub fn just_retreated(gain: F64 = usual.gain, worse_trace: [F64?] = fives) -> Learner {
  var learner = Learner(tens, Tuning { ..usual, gain })
  expect record_levels(edit learner, [2.0, 9.0]) == [:baseline, :improved]
  expect record_trace(edit learner, worse_trace) == :worse
  expect record_trace(edit learner, worse_trace) == :retreated
  expect learner.commands == [8.0 * gain; 4] and learner.best_commands == learner.commands
  expect learner.tuning.gain == gain / 2.0
  learner
}
