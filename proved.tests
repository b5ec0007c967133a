test "the laws about the best run apply to a real session" {
  task = Task { target: [1.0, 1.0], first_commands: [0.0, 0.0], low: -9.0, high: 9.0 }
  learner = Learner(task, Tuning { gain: 0.5, delay: 0 })
  expect worse_runs_bring_back_the_best(learner, [0.0, 0.0], [[5.0, none], [none, -5.0]])
  expect worse_runs_bring_back_the_best(learner, [0.0, none], [[5.0, 1.0], [-5.0, none]])
  expect further_runs_never_displace_the_best(
    learner,
    [0.0, none],
    [[-0.1, 9.0], [-0.1, 1.0]],
  ).is_best_kept
}

test "the law about gaps applies to a real session" {
  task = Task { target: [1.0, 1.0], first_commands: [0.0, 0.0], low: -9.0, high: 9.0 }
  var learner = Learner(task, Tuning { gain: 0.5, delay: 0, min_coverage: 0.5 })
  _ = learner.record(:completed([0.0, 0.0]))
  expect gaps_never_clear_a_worse_run(learner, [1.0, 9.0], [[1.0, none], [1.0, none]])
  expect learner.record(:completed([1.0, 9.0])) == :worse
}

test "the law about a disturbance after a retreat applies to a real session" {
  task = Task { target: [1.0, 1.0], first_commands: [0.0, 0.0], low: -9.0, high: 9.0 }
  var learner = Learner(task, Tuning { gain: 0.5, delay: 0, patience: 3 })
  _ = learner.record(:completed([0.0, 0.0]))
  learner.retreat()
  a_disturbance_never_undoes_a_retreat(edit learner, [[9.0, none], [1.0, -5.0]])
  expect learner.commands == [0.0, 0.0] and learner.worse_runs == 2
}

test "the law about max_move applies to a real session" {
  task = Task { target: [1.0, 1.0], first_commands: [0.0, 0.0], low: -9.0, high: 9.0 }
  var learner = Learner(task, Tuning { gain: 0.5, delay: 0, smoothing: 0, max_move: 2.0 })
  expect no_reading_throws_a_command(edit learner, :completed([-999.0, 999.0])) == :baseline
  expect learner.commands == [2.0, -2.0]
}
