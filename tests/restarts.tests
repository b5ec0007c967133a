// Short sessions with restarts, whose answers were worked out by hand.

import relearn { Learner, Outcome, Stretch, Task, Tuning }
import ./helpers { after_levels, daily, five_samples, record_levels, restarted, tens, usual }

test "a restart before each run makes no difference" {
  levels = [2.0, 9.0, 5.0, 5.0, 2.0, 2.0]
  var learner = restarted(Learner(tens, usual), tens), outcomes = List<Outcome>()
  for level in levels {
    outcomes += record_levels(edit learner, [level])
    learner = restarted(learner, tens)
  }

  expect outcomes == [:baseline, :improved, :worse, :retreated, :worse, :baseline]
  expect learner.commands == [8.0; 4] and learner.best_commands == [4.0; 4]
  expect learner.tuning.gain == 0.5 and learner.last_error == 8.0
  expect learner.report() == [:repeating(6.5); 4]
  expect learner.save() == after_levels(levels).save()
}

test "a limit that only moves the next commands doesn't break a row of worse runs" {
  task = Task { ..tens, high: 4.25, first_commands: [1.0; 4] }
  var learner = restarted(after_levels([2.0, 9.0, 5.0]), task)
  expect learner.commands == [4.25; 4] and learner.best_commands == [4.0; 4]
  expect learner.worse_runs == 1 and learner.last_error == 5.0
  expect record_levels(edit learner, [5.0]) == [:retreated]
  expect learner.commands == [4.0; 4] and learner.tuning.gain == 0.25
}

test "an edit that moves the best commands starts afresh from them" {
  locked: List<Stretch> = [Stretch { start: 0, end: 1 }]
  task = Task { ..tens, high: 3.0, first_commands: [1.0; 4], locked }
  var learner = restarted(after_levels([2.0, 9.0, 5.0, 5.0, 2.0]), task)
  expect learner.commands == [1.0, 3.0, 3.0, 3.0] and learner.best_commands == learner.commands
  expect learner.tuning == usual and learner.worse_runs == 0 and learner.last_error is none
  expect learner.report() == [:unknown; 4]
  expect record_levels(edit learner, [12.0]) == [:baseline]
  expect learner.commands == [1.0, 2.0, 2.0, 2.0]
  learner.retreat()
  expect learner.commands == [1.0, 3.0, 3.0, 3.0] and learner.tuning.gain == 0.25
}

test "a new target brings back the gain that worked, which still counts as having worked" {
  var learner = restarted(after_levels([2.0, 9.0, 5.0, 5.0]), Task { ..tens, target: [12.0; 4] })
  expect learner.commands == [4.0; 4] and learner.tuning.gain == 0.5
  expect record_levels(edit learner, [9.0]) == [:baseline]
  expect learner.commands == [5.5; 4]
  expect record_levels(edit learner, [2.0; 4]) == [:worse, :retreated, :worse, :baseline]
  expect learner.tuning.gain == 0.5
}

test "if no gain has worked, a new target leaves the gain as it is" {
  learner = restarted(after_levels([9.0, 2.0, 2.0]), Task { ..tens, target: [12.0; 4] })
  expect learner.tuning.gain == 0.25 and learner.last_error is none
}

test "commands that are no longer locked keep their values, and can be corrected" {
  half_locked = Task { ..tens, locked: [Stretch { start: 0, end: 2 }] }
  unlocked = Task { ..tens, first_commands: [7.0; 4] }
  var learner = restarted(after_levels([2.0, 9.0], half_locked), unlocked)
  expect learner.commands == [0.0, 0.0, 4.5, 4.5] and learner.last_error == 1.0
  expect record_levels(edit learner, [9.5]) == [:improved]
  expect learner.commands == [0.25, 0.25, 4.75, 4.75]
}

test "changing 0 to -0 in the target or a locked command forgets nothing" {
  task = Task { ..tens, target: [0.0; 4], locked: [Stretch { start: 0, end: 1 }] }
  edited = Task { ..task, target: [-0.0; 4], first_commands: [-0.0; 4] }
  learner = restarted(after_levels([-8.0], task), edited)
  expect learner.commands == [0.0, 4.0, 4.0, 4.0] and learner.last_error == 8.0
  expect learner.commands[0].bits() == (-0.0).bits()
  expect learner.best_commands[0].bits() == (-0.0).bits()
}

test "a save doesn't grow with runs that the report no longer covers" {
  expect after_levels([9.0; 300]).save().size == after_levels([9.0; 8]).save().size
}

test "lowering report_runs can be undone after a restart, until the next run" {
  var learner = after_levels([11.0, 11.0, 11.0, 9.0, 9.0, 9.0, 9.0, 9.0])
  learner.retune(Tuning { ..usual, report_runs: 5 })
  learner = restarted(learner, tens)
  expect learner.report() == [:repeating(1.0); 4]
  learner.retune(usual)
  expect learner.report() == [:noise(1.0); 4]
}

fn whole_save() -> List<u8> { after_levels([2.0, 9.0, 5.0, 5.0, 2.0, 2.0]).save() }

test "a save that's cut short or has a byte added or changed is damaged, whatever it's for" {
  saved = whole_save()
  task = each(tens, five_samples)
  for size in 0..saved.size { expect Learner.resume(saved[..size], task) fails :damaged }
  for byte in 0..=255 {
    expect Learner.resume(saved + [u8(byte)], task) fails :damaged
  }

  var changed = copy saved
  for at, original in saved {
    for byte in 0..=255 {
      changed[at] = u8(byte)
      if byte != original { expect Learner.resume(changed, task) fails :damaged }
    }

    changed[at] = original
  }
}

test "a whole save is refused if the task has another length, or wraps differently" {
  expect Learner.resume(whole_save(), each(five_samples, daily)) fails :another_task
  expect restarted(Learner(each(five_samples, daily), usual), tens) fails :another_task
}

test "an invalid task gets its own error, whatever the bytes" {
  saved = whole_save()
  kept = saved[..each(0, 30, saved.size)]
  task = each(tens, five_samples)
  expect Learner.resume(kept, Task { ..task, low: 101.0 }) fails :unusable_limits
  expect Learner.resume(kept, Task { ..task, low: 1.0 }) fails :command_outside_limits(0)
}
