// The tasks and sessions that the tests share. Every run that's recorded here also checks that a
// restart just before it would have made no difference.

import math { tau }
import relearn { Learner, Outcome, Task, Tuning }

pub const tens = Task { target: [10.0; 4], first_commands: [0.0; 4], low: -100.0, high: 100.0 }
pub const five_samples = Task { ..tens, target: [10.0; 5], first_commands: [0.0; 5] }
pub const daily = Task { ..tens, wraps: true }

// A load curve of 24 hours.
pub fn daily_curve() -> Task {
  target = List.filled_by(24, hour => 2.0 + (tau * F64(hour) / 24.0).cos())
  Task { target, first_commands: List.filled(24, 0.0), low: 0.0, high: 9.0, wraps: true }
}

pub const usual = Tuning { gain: 0.5, delay: 0, smoothing: 0 }
pub const late = Tuning { ..usual, delay: 1 }

pub fn restarted(learner: Learner, task: Task) -> Learner { Learner.resume(learner.save(), task) }

pub fn record_trace(edit learner: Learner, trace: [F64?]) -> Outcome {
  var twin = restarted(learner, learner.task)
  outcome = learner.record(:completed(trace))
  expect twin.record(:completed(trace)) == outcome and twin == learner
  outcome
}

// Records a run for each level, which it measures at every sample.
pub fn record_levels(edit learner: Learner, levels: [F64]) -> List<Outcome> {
  levels.map(level => record_trace(edit learner, at_every_sample(learner.task, level)))
}

// Records a run that misses the target by these errors.
pub fn record_with_errors(edit learner: Learner, errors: [F64?]) -> Outcome {
  trace =
    List.filled_by(errors.size, at => errors[at].map(error => learner.task.target[at] - error))
  record_trace(edit learner, trace)
}

pub fn record_off_by(edit learner: Learner, error: F64) -> Outcome {
  record_with_errors(edit learner, at_every_sample(learner.task, error))
}

fn at_every_sample(task: Task, value: F64) -> List<F64?> {
  List.filled(task.target.size, some(value))
}

// Returns a new learner that has recorded these runs.
pub fn after_traces(traces: [List<F64?>], task: Task = tens, tuning: Tuning = usual) -> Learner {
  var learner = Learner(task, tuning)
  outcomes = traces.map(trace => record_trace(edit learner, trace))
  expect outcomes[0] == :baseline
  learner
}

pub fn after_levels(levels: [F64], task: Task = tens, tuning: Tuning = usual) -> Learner {
  after_traces(levels.map(level => at_every_sample(task, level)), task, tuning)
}

const fives: List<F64?> = [5.0, 5.0, 5.0, 5.0]

// Its best run had an error of 1. With the usual gain, that run's commands were 4.
pub fn just_retreated(gain: F64 = usual.gain, worse_trace: [F64?] = fives) -> Learner {
  var learner = Learner(tens, Tuning { ..usual, gain })
  expect record_levels(edit learner, [2.0, 9.0]) == [:baseline, :improved]
  expect record_trace(edit learner, worse_trace) == :worse
  expect record_trace(edit learner, worse_trace) == :retreated
  expect learner.commands == [8.0 * gain; 4] and learner.best_commands == learner.commands
  expect learner.tuning.gain == gain / 2.0
  learner
}
