// Short sessions whose answers were worked out by hand.

import relearn { Learner, Tuning }
import ./helpers { daily, just_retreated, late, record_levels, tens, usual }

test "one disturbed run just after a retreat doesn't lose the best commands" {
  var learner = just_retreated()
  expect record_levels(edit learner, [2.0]) == [:worse]
  expect learner.commands == [4.0; 4] and learner.worse_runs == 1
  expect record_levels(edit learner, [9.0]) == [:baseline]
  expect learner.commands == [4.25; 4] and learner.tuning.gain == 0.25
  expect record_levels(edit learner, [13.0]) == [:worse]
  expect learner.best_commands == [4.0; 4]
}

test "after a retreat, the worse run that uses up the patience is the baseline" {
  var learner = Learner(tens, Tuning { ..usual, gain: 2.0 })
  expect record_levels(edit learner, [2.0, 30.0, 30.0, -6.0, -6.0])
    == [:baseline, :worse, :retreated, :worse, :baseline]
  expect learner.tuning.gain == 1.0 and learner.commands == [16.0; 4]
}

test "after a retreat, the fifth run that isn't worse is the baseline, whatever its gaps" {
  var learner = just_retreated()
  if each(false, true) {
    expect learner.record(:completed([9.0, 9.0, 9.0, 2.0])) == :worse
  }

  for _ in 0..4 {
    expect learner.record(:completed([9.0, none, none, none])) == :partial
  }

  expect learner.record(:completed([9.0, none, none, none])) == :baseline
  expect learner.commands == [4.25, 4.0, 4.0, 4.0] and learner.worse_runs == 0
}

test "calling retreat restarts the count of worse runs" {
  var learner = just_retreated()
  expect record_levels(edit learner, [2.0]) == [:worse]
  learner.retreat()
  expect record_levels(edit learner, [2.0, 2.0]) == [:worse, :baseline]
}

test "when the machine has changed, the gain that worked comes back, and is used at once" {
  gain = each(0.5, -0.5)
  var learner = just_retreated(gain)
  expect record_levels(edit learner, [2.0]) == [:worse]
  expect learner.record(:aborted) == :ignored
  expect record_levels(edit learner, [2.0]) == [:baseline]
  expect learner.tuning.gain == gain and learner.commands == [16.0 * gain; 4]
  expect learner.best_commands == [8.0 * gain; 4] and learner.worse_runs == 0
}

test "a gain that never worked doesn't come back" {
  var learner = Learner(tens, Tuning { ..usual, gain: 2.0 })
  expect record_levels(edit learner, [2.0, 30.0, 30.0, 2.0, 9.0, 5.0, 5.0])
    == [:baseline, :worse, :retreated, :baseline, :improved, :worse, :retreated]
  learner.retreat()
  expect learner.tuning.gain == 0.25 and learner.commands == [8.0; 4]
  expect record_levels(edit learner, [2.0, 2.0]) == [:worse, :baseline]
  expect learner.tuning.gain == 1.0 and learner.commands == [16.0; 4]
}

test "of two gains that worked, the one further from zero comes back, each time" {
  gain = each(0.5, -0.5)
  var learner = just_retreated(gain)
  expect record_levels(edit learner, [9.0, 9.5]) == [:baseline, :improved]
  for level in [5.0, 2.0] {
    expect record_levels(edit learner, [level; 4]) == [:worse, :retreated, :worse, :baseline]
    expect learner.tuning.gain == gain
  }
}

test "retuning to another gain forgets those that worked" {
  var learner = just_retreated()
  learner.retune(Tuning { ..usual, gain: 0.125 })
  expect record_levels(edit learner, [2.0, 2.0]) == [:worse, :baseline]
  expect learner.tuning.gain == 0.125 and learner.commands == [5.0; 4]
}

test "retuning that's refused, or keeps the current gain, forgets none" {
  var learner = just_retreated()
  expect learner.retune(Tuning { ..usual, gain: 0.125, patience: 0 }) fails :bad_patience
  learner.retune(Tuning { ..usual, gain: 0.25, patience: 1 })
  expect record_levels(edit learner, [2.0]) == [:baseline]
  expect learner.tuning.gain == 0.5 and learner.commands == [8.0; 4]
}

test "if the task wraps, the reading that an aborted run leaves in the next teaches nothing" {
  var learner = Learner(daily, late)
  expect record_levels(edit learner, [2.0]) == [:baseline]
  expect learner.record(:aborted) == :ignored
  if each(false, true) {
    before = learner
    expect learner.record(:completed([0.0, none, none, none])) fails :nothing_measured
    expect learner == before
  }

  expect learner.record(:completed([0.0, 9.0, 9.0, 9.0])) == :partial
  expect learner.commands == [4.5, 4.5, 4.5, 4.0] and learner.last_error == 1.0
  expect record_levels(edit learner, [9.0]) == [:improved]
  expect learner.commands == [5.0, 5.0, 5.0, 4.5]
}

test "the readings that are left out follow the latest delay, and outlast a retreat" {
  var learner = Learner(daily, Tuning { ..usual, delay: each(0, 3) })
  _ = learner.record(:aborted)
  learner.retreat()
  learner.retune(Tuning { ..usual, delay: 2 })
  expect learner.record(:completed([0.0, 0.0, 8.0, 8.0])) == :baseline
  expect learner.commands == [1.0, 1.0, 0.0, 0.0] and learner.last_error == 2.0
}

test "a reading that would be left out still has to be a number" {
  var learner = Learner(daily, Tuning { ..usual, delay: 2 })
  _ = learner.record(:aborted)
  before = learner
  bad = each(F64.nan(), 1e101)
  expect learner.record(:completed([bad, 9.0, each(some(9.0), none), none])) fails :unusable_sample(
    0
  )
  expect learner.record(:completed([9.0])) fails :wrong_sample_count(4)
  expect learner == before
}

test "if the task doesn't wrap, every reading after an aborted run counts" {
  var learner = Learner(tens, late)
  _ = learner.record(:aborted)
  expect learner.record(:completed([0.0, none, none, none])) == :baseline
  expect learner.last_error == 10.0
}

test "an error whose median is zero is noise" {
  var learner = Learner(tens, Tuning { ..usual, report_runs: 19 })
  _ = record_levels(edit learner, List.filled(9, 9.0) + List.filled(10, 10.0))
  expect learner.report() == [:noise(0.0); 4]
  _ = record_levels(edit learner, List.filled(10, 9.0) + List.filled(9, 10.0))
  expect learner.report() == [:repeating(1.0); 4]
}
