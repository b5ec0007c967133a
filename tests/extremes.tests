// The largest and smallest numbers that are accepted.

import relearn { Learner, Task, Tuning }

test "the largest numbers that are accepted overflow nothing" {
  length = 200
  huge = each(1e100, -1e100)
  task = Task {
    target: List.filled(length, huge),
    first_commands: List.filled(length, 0.0),
    low: -1e100,
    high: 1e100,
  }

  tuning = Tuning { gain: each(1e100, -1e100), delay: 0, smoothing: length, tolerance: 1e100 }
  var learner = Learner(task, tuning)
  for _ in 0..5 {
    _ = learner.record(:completed(List.filled(length, some(-huge))))
  }

  expect learner.last_error is some(error) and error.is_near(2e100, 1e90)
  expect learner.commands.all(command => command.abs() == 1e100)
  expect learner.report().all(finding => finding == :repeating(2.0 * huge))
}

table Number | value: F64 {
  lowest     | -1e100
  minus_one  | -1.0
  minus_zero | -0.0
  zero       | 0.0
  tiniest    | 5e-324
  third      | 1.0 / 3.0
  highest    | 1e100
}

// That a command isn't NaN is only checked at run time, by a panic that would stop the machine.
test "no mix of extreme numbers panics or gives NaN" (
  target: [Number; 3],
  gain: Number,
  runs: List<[Number?; 3]>,
  wraps: Bool,
) {
  task = Task {
    target: target.map(number => number.value),
    first_commands: [-0.0, 1e100, -1e100],
    low: -1e100,
    high: 1e100,
    wraps,
  }

  tuning = Tuning {
    gain: gain.value,
    delay: 1,
    smoothing: each(0, 1, 3),
    tolerance: each(0.0, 1e100),
    max_move: each(none, some(5e-324), some(1.0), some(1e100)),
  }

  var learner = Learner(task, tuning)
  for run in runs.repeat(3) {
    if run.all(sample => sample is none) { continue }
    before = learner.commands
    outcome = learner.record(:completed(run.map(sample => sample.map(number => number.value))))
    if outcome != :retreated and tuning.max_move is some(furthest) {
      for at, command in before {
        expect command - furthest <= learner.commands[at] <= command + furthest
      }
    }

    expect Learner.resume(learner.save(), task) == learner
    expect learner.commands.all(command => -1e100 <= command <= 1e100)
    expect learner.last_error is some(error) and error.is_finite()
    for finding in learner.report() {
      if finding is :repeating(error) | :noise(error) { expect error.is_finite() }
    }
  }
}
