// Worse runs, the retreat that they cause, and the runs just after it.

import relearn { Learner, Tuning }
import ./helpers {
  five_samples, just_retreated, record_levels, record_off_by, record_with_errors, tens, usual,
}

test "when runs get worse, the best commands come back with half the gain" {
  var learner = Learner(five_samples, usual)
  expect record_off_by(edit learner, 0.7) == :baseline
  best = learner.commands
  expect record_off_by(edit learner, 0.3) == :improved
  expect record_off_by(edit learner, 0.35) == :steady
  held = learner.commands
  expect record_off_by(edit learner, 0.4) == :worse
  expect learner.commands == held and held != best
  expect record_off_by(edit learner, 0.4) == :retreated
  expect learner.commands == best and learner.tuning.gain == 0.25
}

test "one bad run causes no retreat, unless patience is 1" {
  var learner = Learner(five_samples, usual)
  expect [2.0, 9.0, 1.0, 9.0, 1.0, 9.0].map(error => record_off_by(edit learner, error))
    == [:baseline, :worse, :improved, :worse, :steady, :worse]
  expect learner.tuning.gain == 0.5

  var hasty = Learner(five_samples, Tuning { ..usual, patience: 1 })
  expect [2.0, 9.0].map(error => record_off_by(edit hasty, error)) == [:baseline, :retreated]
}

test "one bad run doesn't spoil commands that had nothing left to correct" {
  var learner = Learner(five_samples, usual)
  expect [2.0, 0.0, 8.0, 0.0].map(error => record_off_by(edit learner, error))
    == [:baseline, :improved, :worse, :baseline]
  expect learner.commands == [1.0; 5]
    and learner.best_commands == [1.0; 5]
    and learner.tuning.gain == 0.5
}

test "a partial run doesn't put off a retreat" {
  var learner = Learner(five_samples, usual)
  _ = record_off_by(edit learner, 2.0)
  expect record_off_by(edit learner, 9.0) == :worse
  expect record_with_errors(edit learner, [1.0, none, none, none, none]) == :partial
  expect record_off_by(edit learner, 9.0) == :retreated
  expect learner.commands == [0.0; 5]
}

test "if the patience is lowered to the worse runs so far, the next one causes a retreat" {
  var learner = Learner(five_samples, Tuning { ..usual, patience: 3 })
  expect [2.0, 9.0, 9.0].map(error => record_off_by(edit learner, error))
    == [:baseline, :worse, :worse]
  learner.retune(Tuning { ..usual, patience: each(1, 2) })
  expect record_off_by(edit learner, 9.0) == :retreated
}

test "the caller can retreat, even before the first run" {
  var learner = Learner(five_samples, usual)
  learner.retreat()
  _ = record_off_by(edit learner, 4.0)
  expect learner.commands == [1.0; 5]
  learner.retreat()
  expect learner.commands == [0.0; 5] and learner.tuning.gain == 0.125
}

test "calling retreat restarts the count of worse runs" {
  var learner = just_retreated()
  expect record_levels(edit learner, [2.0]) == [:worse]
  learner.retreat()
  expect record_levels(edit learner, [2.0, 2.0]) == [:worse, :baseline]
}

test "after a retreat, the best commands are scored afresh" {
  var learner = Learner(five_samples, usual)
  expect [1.0, 8.0, 8.0, 8.0, 8.0, 6.0].map(error => record_off_by(edit learner, error))
    == [:baseline, :worse, :retreated, :worse, :baseline, :improved]
}

test "one disturbed run just after a retreat doesn't lose the best commands" {
  var learner = just_retreated()
  expect record_levels(edit learner, [2.0]) == [:worse]
  expect learner.commands == [4.0; 4] and learner.worse_runs == 1
  expect record_levels(edit learner, [9.0]) == [:baseline]
  expect learner.commands == [4.25; 4] and learner.tuning.gain == 0.25
  expect record_levels(edit learner, [13.0]) == [:worse]
  expect learner.best_commands == [4.0; 4]
}

test "after a retreat, the worse run that uses up the patience is the baseline" {
  var learner = Learner(tens, Tuning { ..usual, gain: 2.0 })
  expect record_levels(edit learner, [2.0, 30.0, 30.0, -6.0, -6.0])
    == [:baseline, :worse, :retreated, :worse, :baseline]
  expect learner.tuning.gain == 1.0 and learner.commands == [16.0; 4]
}
