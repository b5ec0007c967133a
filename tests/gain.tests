// Which gain comes back when the machine has changed.

import relearn { Learner, Tuning }
import ./helpers { just_retreated, record_levels, tens, usual }

test "when the machine has changed, the gain that worked comes back, and is used at once" {
  gain = each(0.5, -0.5)
  var learner = just_retreated(gain)
  expect record_levels(edit learner, [2.0]) == [:worse]
  expect learner.record(:aborted) == :ignored
  expect record_levels(edit learner, [2.0]) == [:baseline]
  expect learner.tuning.gain == gain and learner.commands == [16.0 * gain; 4]
  expect learner.best_commands == [8.0 * gain; 4] and learner.worse_runs == 0
}

test "a gain that never worked doesn't come back" {
  var learner = Learner(tens, Tuning { ..usual, gain: 2.0 })
  expect record_levels(edit learner, [2.0, 30.0, 30.0, 2.0, 9.0, 5.0, 5.0])
    == [:baseline, :worse, :retreated, :baseline, :improved, :worse, :retreated]
  learner.retreat()
  expect learner.tuning.gain == 0.25 and learner.commands == [8.0; 4]
  expect record_levels(edit learner, [2.0, 2.0]) == [:worse, :baseline]
  expect learner.tuning.gain == 1.0 and learner.commands == [16.0; 4]
}

test "of two gains that worked, the one further from zero comes back, each time" {
  gain = each(0.5, -0.5)
  var learner = just_retreated(gain)
  expect record_levels(edit learner, [9.0, 9.5]) == [:baseline, :improved]
  for level in [5.0, 2.0] {
    expect record_levels(edit learner, [level; 4]) == [:worse, :retreated, :worse, :baseline]
    expect learner.tuning.gain == gain
  }
}

test "retuning to another gain forgets those that worked" {
  var learner = just_retreated()
  learner.retune(Tuning { ..usual, gain: 0.125 })
  expect record_levels(edit learner, [2.0, 2.0]) == [:worse, :baseline]
  expect learner.tuning.gain == 0.125 and learner.commands == [5.0; 4]
}

test "retuning that's refused, or keeps the current gain, forgets none" {
  var learner = just_retreated()
  expect learner.retune(Tuning { ..usual, gain: 0.125, patience: 0 }) fails :bad_patience
  learner.retune(Tuning { ..usual, gain: 0.25, patience: 1 })
  expect record_levels(edit learner, [2.0]) == [:baseline]
  expect learner.tuning.gain == 0.5 and learner.commands == [8.0; 4]
}
