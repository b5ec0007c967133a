import ./tests/helpers {
  five_samples, record_levels, record_off_by, record_with_errors, tens, usual,
}

test "a learner starts from the first commands, and corrects them after a run" {
  var learner = Learner(five_samples, usual)
  expect learner.commands == [0.0; 5]
  expect learner.record(:completed([9.0, 10.0, 11.0, none, 6.0])) == :baseline
  expect learner.commands == [0.5, 0.0, -0.5, 0.0, 2.0]
}

test "a bad task or tuning is refused" {
  expect Learner(Task { ..five_samples, low: 1.0 }, usual) fails TaskError.command_outside_limits(0)
  expect Learner(five_samples, Tuning { ..usual, delay: 5 }) fails TuningError.bad_delay
}

test "an aborted run teaches nothing" {
  var learner = Learner(five_samples, usual)
  _ = record_off_by(edit learner, 2.0)
  expect record_off_by(edit learner, 9.0) == :worse
  before = learner
  expect learner.record(:aborted) == :ignored
  expect learner == before
}

test "a trace that's cut short, empty or not made of numbers is refused, and changes nothing" {
  var learner = Learner(five_samples, usual)
  before = learner
  bad = each(F64.nan(), F64.infinity(), -1e101)
  expect learner.record(:completed([0.0, 0.0])) fails :wrong_sample_count(5)
  expect learner.record(:completed([0.0, none, bad, 0.0, 0.0])) fails :unusable_sample(2)
  expect learner.record(:completed([none, none, none, none, none])) fails :nothing_measured
  expect learner == before
}

test "the last error leaves out the missing samples" {
  var learner = Learner(five_samples, usual)
  expect learner.last_error is none
  _ = record_with_errors(edit learner, [3.0, none, none, -3.0, none])
  expect learner.last_error == 3.0
}

test "retuning keeps what was learned, and a bad tuning is refused" {
  var learner = Learner(five_samples, usual)
  _ = record_off_by(edit learner, 2.0)
  expect learner.retune(Tuning { ..usual, gain: 9.0, patience: 0 }) fails :bad_patience
  learner.retune(Tuning { ..usual, gain: 2.0 })
  expect record_off_by(edit learner, 1.0) == :improved
  expect learner.best_commands == [1.0; 5] and learner.commands == [3.0; 5]
}

test "the report tells repeating errors from noise, and doesn't take a gap for a zero" {
  var learner = Learner(five_samples, usual)
  expect learner.report() == [:unknown, :unknown, :unknown, :unknown, :unknown]
  for run in 0..8 {
    flipping = if run % 2 == 0 { 0.5 } else { -0.5 }
    five_times: F64? = if run < 5 { -3.0 } else { none }
    four_times: F64? = if run < 4 { -3.0 } else { none }
    _ = record_with_errors(edit learner, [2.0, flipping, five_times, four_times, none])
    _ = learner.record(:aborted)
  }

  expect learner.report() == [:repeating(2.0), :noise(0.5), :repeating(-3.0), :unknown, :unknown]
}

test "the report covers only the latest runs, and older ones are forgotten" {
  var learner = Learner(five_samples, usual)
  for _ in 0..20 { _ = record_off_by(edit learner, 2.0) }
  for _ in 0..5 { _ = record_off_by(edit learner, -1.0) }
  expect learner.report()[0] == :noise(1.0) and learner.history.errors.size == 8
  learner.retune(Tuning { ..usual, report_runs: 5 })
  expect learner.report()[0] == :repeating(-1.0)
}

test "raising report_runs doesn't bring back runs that were forgotten" {
  var learner = Learner(five_samples, Tuning { ..usual, report_runs: 5 })
  for _ in 0..3 { _ = record_off_by(edit learner, 2.0) }
  for _ in 0..5 { _ = record_off_by(edit learner, -1.0) }
  learner.retune(Tuning { ..usual, report_runs: 8 })
  expect learner.report()[0] == :repeating(-1.0)
  for _ in 0..3 { _ = record_off_by(edit learner, 2.0) }
  expect learner.report()[0] == :noise(1.0)
}

test "an error whose median is zero is noise" {
  var learner = Learner(tens, Tuning { ..usual, report_runs: 19 })
  _ = record_levels(edit learner, List.filled(9, 9.0) + List.filled(10, 10.0))
  expect learner.report() == [:noise(0.0); 4]
  _ = record_levels(edit learner, List.filled(10, 9.0) + List.filled(9, 10.0))
  expect learner.report() == [:repeating(1.0); 4]
}
