// Sessions with a limit on how far a command moves.

import relearn { Learner, Task, Tuning }
import ./helpers { after_levels, after_traces, daily, record_levels, tens, usual }

const gentle = Tuning { ..usual, max_move: 1.0 }

test "a large error is learned in steps, but judged and reported whole" {
  var learner = after_levels([2.0], tens, gentle)
  expect learner.commands == [1.0; 4] and learner.last_error == 8.0
  for (level, command) in [(4.0, 2.0), (8.0, 3.0), (9.0, 3.5), (9.5, 3.75)] {
    expect record_levels(edit learner, [level]) == [:improved]
    expect learner.commands == [command; 4]
  }

  expect learner.best_commands == [3.5; 4] and learner.tuning.gain == 0.5
  expect learner.report() == [:repeating(2.0); 4]
}

test "each command's move is cut on its own, and keeps its direction" {
  trace: List<F64?> = [2.0, 9.0, 11.0, 30.0]
  expect after_traces([trace], tens, gentle).commands == [1.0, 0.5, -0.5, -1.0]

  cooler = Tuning { ..gentle, gain: -0.5 }
  expect after_traces([trace], tens, cooler).commands == [-1.0, -0.5, 0.5, 1.0]

  fierce = Tuning { ..gentle, gain: 1e100 }
  expect after_traces([[-1e100, 10.0, 1e100, 9.0]], tens, fierce).commands == [1.0, 0.0, -1.0, 1.0]
}

test "a move is cut after the errors are smoothed" {
  tuning = Tuning { ..usual, smoothing: 1, max_move: 1.25 }
  expect after_traces([[10.0, 4.0, 10.0, 10.0]], tens, tuning).commands == [1.0, 1.25, 0.75, 0.0]
  expect after_traces([[10.0, -999.0, 10.0, 10.0]], tens, tuning).commands
    == [1.25, 1.25, 1.25, 0.0]
}

test "a command still stops at its limit, and what was cut off isn't owed" {
  var learner = after_traces([[2.0, 9.0, 2.0, 2.0]], Task { ..tens, high: 1.5 }, gentle)
  expect learner.commands == [1.0, 0.5, 1.0, 1.0]
  expect learner.record(:completed([4.0, 9.5, 4.0, 10.0])) == :improved
  expect learner.commands == [1.5, 0.75, 1.5, 1.0]
}

test "a move is cut at the command that its error is shifted to" {
  learner = after_traces([[9.0, 2.0, 10.0, 14.0]], daily, Tuning { ..gentle, delay: 1 })
  expect learner.commands == [1.0, 0.0, -1.0, 0.5]
}

test "retuning sets or removes max_move from the next run, and a restart keeps it" {
  var learner = after_levels([2.0], tens, usual)
  expect learner.commands == [4.0; 4]
  learner.retune(Tuning { ..usual, max_move: 0.25 })
  expect learner.commands == [4.0; 4]
  learner = Learner.resume(learner.save(), tens)
  _ = record_levels(edit learner, [6.0])
  expect learner.commands == [4.25; 4]
  learner.retune(Tuning { ..learner.tuning, max_move: none })
  _ = record_levels(edit learner, [7.0])
  expect learner.commands == [5.75; 4]
}

test "a max_move that's out of range is refused, after any other bad setting" {
  bad = Tuning { ..usual, max_move: some(each(0.0, -0.0, -1.0, F64.nan(), F64.infinity(), 2e100)) }
  expect Learner(tens, bad) fails :bad_max_move
  expect Learner(tens, Tuning { ..bad, report_runs: 4 }) fails :bad_report_runs

  var learner = Learner(tens, gentle)
  expect learner.retune(bad) fails :bad_max_move
  expect learner.retune(Tuning { ..bad, report_runs: 4 }) fails :bad_report_runs
  expect learner == Learner(tens, gentle)
}

test "the smallest and the largest max_move are accepted" {
  furthest = each(5e-324, 1e100)
  tuning = Tuning { ..usual, max_move: furthest }
  expect after_levels([2.0], tens, tuning).commands == [min(furthest, 4.0); 4]

  var learner = Learner(tens, gentle)
  learner.retune(tuning)
  expect learner.tuning == tuning
}

test "a retreat restores the best commands however far off they are, and learning stays gentle" {
  var learner = Learner(tens, gentle)
  expect record_levels(edit learner, [2.0; 3]) == [:baseline, :steady, :steady]
  expect learner.commands == [3.0; 4]
  if each(false, true) {
    learner.retreat()
  } else {
    expect record_levels(edit learner, [-999.0; 2]) == [:worse, :retreated]
  }

  expect learner.commands == [0.0; 4] and learner.tuning == Tuning { ..gentle, gain: 0.25 }
  expect record_levels(edit learner, [-999.0; 2]) == [:worse, :baseline]
  expect learner.commands == [1.0; 4]
}

test "an edited task's limits apply at once, and starting afresh keeps max_move" {
  saved = after_levels([2.0], tens, gentle).save()
  var learner = Learner.resume(saved, Task { ..tens, low: 50.0, first_commands: [60.0; 4] })
  expect learner.commands == [50.0; 4]
  expect record_levels(edit learner, [2.0]) == [:baseline]
  expect learner.commands == [51.0; 4]
}
