const ones: List<F64> = [1.0, 1.0, 1.0, 1.0, 1.0]
const zeros: List<F64> = [0.0, 0.0, 0.0, 0.0, 0.0]
const level = Task { target: ones, first_commands: zeros, low: -100.0, high: 100.0 }
const usual = Tuning { gain: 0.5, delay: 0, smoothing: 0 }

test "a learner starts from the first commands, and corrects them after a run" {
  var learner = Learner(level, usual)
  expect learner.commands == zeros
  learner.record(:completed([0.0, 1.0, 2.0, none, -3.0]))
  expect learner.commands == [0.5, 0.0, -0.5, 0.0, 2.0]
}

test "a bad task or tuning is refused" {
  expect Learner(Task { ..level, low: 1.0 }, usual) fails TaskError.command_outside_limits(0)
  expect Learner(level, Tuning { ..usual, delay: 5 }) fails TuningError.bad_delay
}

test "an aborted run teaches nothing" {
  var learner = Learner(level, usual)
  before = learner
  learner.record(:aborted)
  expect learner == before
}

test "a trace that's cut short, empty or not made of numbers is refused, and changes nothing" {
  var learner = Learner(level, usual)
  before = learner
  bad = each(F64.nan(), F64.infinity(), -1e101)
  expect learner.record(:completed([0.0, 0.0])) fails :wrong_sample_count(5)
  expect learner.record(:completed([0.0, none, bad, 0.0, 0.0])) fails :unusable_sample(2)
  expect learner.record(:completed([none, none, none, none, none])) fails :nothing_measured
  expect learner == before
}
