// Sessions in which the runs before a gap decide what it does.

import random
import relearn { Learner, Outcome, Task, Tuning }
import ./sessions { run_of, tens, usual }

const smoothed = Tuning { ..usual, smoothing: 1 }

test "a gap at a command that's at its limit doesn't throw its neighbors" {
  sign = each(1.0, -1.0)
  task = Task {
    ..tens,
    target: [10.0, 200.0, 10.0].map(value => sign * value),
    first_commands: [12.0, 100.0, 12.0].map(value => sign * value),
  }

  var learner = Learner(task, smoothed)
  for run, (outcome, beside) in [(Outcome.baseline, 11.0), (:partial, 10.5), (:improved, 10.25)] {
    var measured = learner.commands.map(command => some(command))
    if run == 1 { measured[1] = none }
    expect run_of(edit learner, measured) == outcome
    expect learner.commands == [beside, 100.0, beside].map(value => sign * value)
  }
}

test "a gap with no recent error follows its neighbors away from a limit" {
  var learner = Learner(Task { ..tens, low: 0.0 }, smoothed)
  _ = run_of(edit learner, [8.0, none, 8.0, 8.0])
  expect learner.commands == [1.0; 4]
}

test "a recent error pushes by the gain that this correction uses" {
  var learner = Learner(Task { ..tens, high: 0.0 }, smoothed)
  _ = run_of(edit learner, [8.0, 8.0, 8.0, 8.0])
  learner.retune(Tuning { ..smoothed, gain: -0.5 })
  _ = run_of(edit learner, [8.0, none, 8.0, 8.0])
  expect learner.commands == [-1.0; 4]
}

test "a year of random gaps doesn't disturb the commands beside a stretch that's out of reach" {
  target = List.filled_by(24, at => if 17 <= at <= 19 { 200.0 } else { 40.0 })
  first_commands = target.map(value => min(value, 100.0))
  task = Task { target, first_commands, low: 0.0, high: 100.0 }
  var learner = Learner(task, Tuning { ..smoothed, error_floor: 0.3 })
  var rng = random.new(each(1..=5))
  for run in 1..=365 {
    measured = learner.commands.map(command => {
      if run > 1 and rng.chance(0.05) { none } else { some(command + 0.1 * rng.normal()) }
    })

    _ = run_of(edit learner, measured)
    for at, command in learner.commands {
      if target[at] == 40.0 { expect command.is_near(40.0, 1.0) }
    }
  }
}

test "a command follows its neighbors through four gaps in a row, and then waits for a reading" {
  var learner = Learner(tens, Tuning { ..smoothed, report_runs: each(5, 8) })
  for (guessed, others) in [(1, 1), (2, 2), (3, 3), (4, 4), (4, 5), (4, 6)] {
    _ = run_of(edit learner, [8.0, none, 8.0, 8.0])
    expect learner.commands == [others, guessed, others, others].map(command => F64(command))
  }

  _ = run_of(edit learner, [8.0, 8.0, 8.0, 8.0])
  expect learner.commands == [7.0, 5.0, 7.0, 7.0]
  _ = run_of(edit learner, [8.0, none, 8.0, 8.0])
  expect learner.commands == [8.0, 6.0, 8.0, 8.0]
}

test "commands that are never measured don't drift beside a step in the target" {
  target = List.filled(20, 0.0) + List.filled(20, 10.0)
  task = Task { ..tens, target, first_commands: List.filled(40, 0.0) }
  var learner = Learner(task, Tuning { ..usual, smoothing: 3 }), guessed = List<F64>()
  for run in 1..=2000 {
    var measured = learner.commands.map(command => some(command))
    measured[25..31].fill(none)
    _ = run_of(edit learner, measured)
    if run <= 4 { guessed = learner.commands[25..31] }
    expect learner.commands[25..31] == guessed and learner.commands.all(command => command <= 11.0)
  }
}
