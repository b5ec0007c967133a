// Runs with missing samples.

import random
import relearn { Learner, Outcome, Task, Tuning }
import ./helpers {
  after_traces, five_samples, just_retreated, record_off_by, record_trace, record_with_errors,
  restarted, tens, usual,
}

// Gaps in the best run

test "a place that the best run missed is still watched" {
  var learner = Learner(five_samples, usual)
  _ = record_off_by(edit learner, 2.0)
  expect record_with_errors(edit learner, [1.0, 1.0, none, 1.0, 1.0]) == :improved
  expect record_with_errors(edit learner, [0.5, 0.5, 9.0, 0.5, 0.5]) == :worse
}

test "a place that the first run missed is watched once it has been measured" {
  var learner = Learner(five_samples, usual)
  _ = record_with_errors(edit learner, [1.0, none, none, none, none])
  expect record_with_errors(edit learner, [none, 1.0, 1.0, 1.0, 1.0]) == :partial
  expect record_with_errors(edit learner, [none, 9.0, 9.0, 9.0, 9.0]) == :worse
}

test "a gap in the best run doesn't let a far worse run displace it" {
  var learner = Learner(five_samples, usual)
  _ = record_off_by(edit learner, 100.0)
  best = learner.commands
  expect record_with_errors(edit learner, [1.0, 1.0, none, 1.0, 1.0]) == :improved
  expect record_off_by(edit learner, 20.0) == :worse
  expect record_off_by(edit learner, 20.0) == :retreated
  expect learner.commands == best
}

test "a gap in the first run doesn't let a slightly worse run displace it" {
  var learner = Learner(five_samples, usual)
  _ = record_with_errors(edit learner, [8.0, 8.0, none, 8.0, 8.0])
  expect record_with_errors(edit learner, [8.0, 8.0, 50.0, 8.0, 8.0]) == :steady
  expect record_off_by(edit learner, 9.0) == :steady
  expect learner.best_commands == [0.0; 5]
}

// Gaps during a row of worse runs

test "commands that were worse don't become the best by missing the place where they went wrong" {
  var learner = Learner(five_samples, usual)
  _ = record_off_by(edit learner, 2.0)
  expect record_with_errors(edit learner, [1.0, 1.0, 50.0, 1.0, 1.0]) == :worse
  elsewhere = each(1.0, 2.0)
  expect record_with_errors(edit learner, [elsewhere, elsewhere, none, elsewhere, elsewhere])
    == :partial
  expect record_with_errors(edit learner, [0.5, 0.5, none, 0.5, 0.5]) == :partial
  expect record_with_errors(edit learner, [0.2, 0.2, 50.0, 0.2, 0.2]) == :retreated
  expect learner.commands == [0.0; 5]
}

test "a gap after a passing disturbance causes no retreat, and the row ends once it's measured" {
  var learner = Learner(five_samples, usual)
  expect [2.0, 50.0].map(error => record_off_by(edit learner, error)) == [:baseline, :worse]
  expect record_with_errors(edit learner, [1.0, 1.0, none, 1.0, 1.0]) == :partial
  expect record_with_errors(edit learner, [none, 0.5, 0.5, 0.5, 0.5]) == :improved
  expect learner.worse_runs == 0 and learner.tuning.gain == 0.5
}

// Commands whose samples are missing

const smoothed = Tuning { ..usual, smoothing: 1 }

test "a gap at a command that's at its limit doesn't throw its neighbors" {
  sign = each(1.0, -1.0)
  task = Task {
    ..tens,
    target: [10.0, 200.0, 10.0].map(value => sign * value),
    first_commands: [12.0, 100.0, 12.0].map(value => sign * value),
  }

  var learner = Learner(task, smoothed)
  for run, (outcome, beside) in [(Outcome.baseline, 11.0), (:partial, 10.5), (:improved, 10.25)] {
    var measured = learner.commands.map(command => some(command))
    if run == 1 { measured[1] = none }
    expect record_trace(edit learner, measured) == outcome
    expect learner.commands == [beside, 100.0, beside].map(value => sign * value)
  }
}

test "a gap with no recent error follows its neighbors away from a limit" {
  var learner = Learner(Task { ..tens, low: 0.0 }, smoothed)
  _ = record_trace(edit learner, [8.0, none, 8.0, 8.0])
  expect learner.commands == [1.0; 4]
}

test "a recent error pushes by the gain that this correction uses" {
  var learner = Learner(Task { ..tens, high: 0.0 }, smoothed)
  _ = record_trace(edit learner, [8.0, 8.0, 8.0, 8.0])
  learner.retune(Tuning { ..smoothed, gain: -0.5 })
  _ = record_trace(edit learner, [8.0, none, 8.0, 8.0])
  expect learner.commands == [-1.0; 4]
}

test "a year of random gaps doesn't disturb the commands beside a stretch that's out of reach" {
  target = List.filled_by(24, at => if 17 <= at <= 19 { 200.0 } else { 40.0 })
  first_commands = target.map(value => min(value, 100.0))
  task = Task { target, first_commands, low: 0.0, high: 100.0 }
  var learner = Learner(task, Tuning { ..smoothed, error_floor: 0.3 })
  var rng = random.new(each(1..=5))
  for run in 1..=365 {
    measured = learner.commands.map(command => {
      if run > 1 and rng.chance(0.05) { none } else { some(command + 0.1 * rng.normal()) }
    })

    _ = record_trace(edit learner, measured)
    for at, command in learner.commands {
      if target[at] == 40.0 { expect command.is_near(40.0, 1.0) }
    }
  }
}

test "a command follows its neighbors through four gaps in a row, and then waits for a reading" {
  var learner = Learner(tens, Tuning { ..smoothed, report_runs: each(5, 8) })
  for (guessed, others) in [(1, 1), (2, 2), (3, 3), (4, 4), (4, 5), (4, 6)] {
    _ = record_trace(edit learner, [8.0, none, 8.0, 8.0])
    expect learner.commands == [others, guessed, others, others].map(command => F64(command))
  }

  _ = record_trace(edit learner, [8.0, 8.0, 8.0, 8.0])
  expect learner.commands == [7.0, 5.0, 7.0, 7.0]
  _ = record_trace(edit learner, [8.0, none, 8.0, 8.0])
  expect learner.commands == [8.0, 6.0, 8.0, 8.0]
}

test "aborted runs don't count toward the gaps that stop a command, and a new target forgets them" {
  trace: List<F64?> = [8.0, none, 8.0, 8.0]
  var learner = after_traces([trace], tens, smoothed)
  expect learner.commands == [1.0; 4]
  for _ in 0..4 { _ = learner.record(:aborted) }
  for commands in [[2.0; 4], [3.0; 4], [4.0; 4], [5.0, 4.0, 5.0, 5.0]] {
    _ = record_trace(edit learner, trace)
    expect learner.commands == commands
  }

  learner = restarted(learner, Task { ..tens, target: [12.0; 4] })
  expect learner.commands == [0.0; 4]
  expect record_trace(edit learner, trace) == :baseline and learner.commands == [2.0; 4]
}

test "commands that are never measured don't drift beside a step in the target" {
  target = List.filled(20, 0.0) + List.filled(20, 10.0)
  task = Task { ..tens, target, first_commands: List.filled(40, 0.0) }
  var learner = Learner(task, Tuning { ..usual, smoothing: 3 }), guessed = List<F64>()
  for run in 1..=2000 {
    var measured = learner.commands.map(command => some(command))
    measured[25..31].fill(none)
    _ = record_trace(edit learner, measured)
    if run <= 4 { guessed = learner.commands[25..31] }
    expect learner.commands[25..31] == guessed and learner.commands.all(command => command <= 11.0)
  }
}

// Gaps just after a retreat

const good: List<F64?> = [9.0, 9.0, 9.0, 9.0]
const bad: List<F64?> = [9.0, 9.0, 5.0, 9.0]
const hiding: List<F64?> = [9.0, 9.0, none, 9.0]

test "after a retreat, a run that misses the place that went wrong settles nothing" {
  var learner = just_retreated(worse_trace: bad)
  expect [hiding, bad, hiding].map(trace => record_trace(edit learner, trace))
    == [:partial, :worse, :partial]
  expect learner.commands == [4.0; 4] and learner.worse_runs == 1
  expect learner.last_error == 1.0 and learner.report()[0] == :repeating(1.0)
  expect record_trace(edit learner, bad) == :baseline
  expect learner.tuning.gain == 0.5 and learner.commands == [4.5, 4.5, 6.5, 4.5]
}

test "after a retreat, the fifth run in a row to miss what went wrong is the baseline" {
  var learner = just_retreated(worse_trace: bad)
  has_aborts = each(false, true)
  for _ in 0..4 {
    expect record_trace(edit learner, hiding) == :partial and learner.commands == [4.0; 4]
    if has_aborts { _ = learner.record(:aborted) }
  }

  expect record_trace(edit learner, hiding) == :baseline
  expect learner.commands == [4.25, 4.25, 4.0, 4.25]
}

test "after a retreat, the fifth run that isn't worse is the baseline, whatever its gaps" {
  var learner = just_retreated()
  if each(false, true) {
    expect learner.record(:completed([9.0, 9.0, 9.0, 2.0])) == :worse
  }

  for _ in 0..4 {
    expect learner.record(:completed([9.0, none, none, none])) == :partial
  }

  expect learner.record(:completed([9.0, none, none, none])) == :baseline
  expect learner.commands == [4.25, 4.0, 4.0, 4.0] and learner.worse_runs == 0
}

test "after a retreat, a run that shows that the error has gone is the baseline, gaps or not" {
  var learner = just_retreated(worse_trace: bad)
  expect [hiding, good].map(trace => record_trace(edit learner, trace)) == [:partial, :baseline]
  expect learner.commands == [4.25; 4]

  learner = just_retreated(worse_trace: bad)
  expect record_trace(edit learner, [none, 9.0, 9.0, 9.0]) == :baseline
  expect learner.commands == [4.0, 4.25, 4.25, 4.25]
}

test "after a retreat that the caller makes, gaps hold up the baseline, by the current tuning" {
  var learner = Learner(tens, usual)
  expect [good, bad].map(trace => record_trace(edit learner, trace)) == [:baseline, :worse]
  learner.retreat()
  expect record_trace(edit learner, hiding) == :partial
  learner.retune(Tuning { ..learner.tuning, error_floor: 3.0 })
  expect record_trace(edit learner, hiding) == :baseline
}

test "recent errors hold nothing up unless one of the recent runs was worse" {
  var learner = Learner(tens, usual)
  _ = record_trace(edit learner, good)
  expect record_trace(edit learner, [10.0, 10.0, 8.0, 10.0]) == :steady
  learner.retreat()
  expect record_trace(edit learner, [8.0, 10.0, none, 10.0]) == :baseline
}

// Gaps that follow a pattern

// From run 21 on, one of six samples measures 5 less than its command. is_seen says in which runs
// that sample is measured, and repeats.
fn expect_to_learn_change(sample: Int, is_seen: [Bool], tuning: Tuning) {
  task = Task { ..tens, target: [10.0; 6], first_commands: [0.0; 6] }
  var learner = Learner(task, tuning), retreats = 0
  for run in 1..=200 {
    var shown = List.filled(tuning.delay, 10.0) + learner.commands[..6 - tuning.delay]
    if run >= 21 { shown[sample] -= 5.0 }

    var measured = shown.map(value => some(value))
    if not is_seen[run % is_seen.size] { measured[sample] = none }
    if record_trace(edit learner, measured) == :retreated { retreats += 1 }
  }

  expect learner.commands[sample - tuning.delay].is_near(15.0, 0.01)
  expect retreats <= 1
}

test "a change is learned where a sample is missing, or measured, in one run of every few" {
  period = each(2..=5)
  is_mostly_seen = each(true, false)
  is_seen = List.filled_by(period, run => (run > 0) == is_mostly_seen)
  expect_to_learn_change(2, is_seen, Tuning { ..usual, patience: each(1..=3) })
}

type Sample = Int where 2 <= it < 6
type Delay = Int where 0 <= it <= 2
type Patience = Int where 1 <= it <= 3
type GapLength = Int where 0 <= it <= 4

test "no pattern of gaps hides a change, if its sample is measured within every five runs" (
  gaps: [GapLength; 3],
  sample: Sample,
  delay: Delay,
  patience: Patience,
) {
  is_seen = gaps.flat_map(length => List.filled(length, false) + [true])
  expect_to_learn_change(sample, is_seen, Tuning { ..usual, delay, patience })
}
