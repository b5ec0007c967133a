const ones: List<F64> = [1.0, 1.0, 1.0, 1.0, 1.0]
const zeros: List<F64> = [0.0, 0.0, 0.0, 0.0, 0.0]
const level = Task { target: ones, first_commands: zeros, low: -100.0, high: 100.0 }
const usual = Tuning { gain: 0.5, delay: 0, smoothing: 0 }

fn Learner.run_with(edit self, run_errors: [F64?]) -> Outcome {
  @record(:completed(run_errors.map(error => error.map(known => 1.0 - known))))
}

fn Learner.run_off_by(edit self, error: F64) -> Outcome { @run_with(List.filled(5, some(error))) }

test "a learner starts from the first commands, and corrects them after a run" {
  var learner = Learner(level, usual)
  expect learner.commands == zeros
  expect learner.record(:completed([0.0, 1.0, 2.0, none, -3.0])) == :baseline
  expect learner.commands == [0.5, 0.0, -0.5, 0.0, 2.0]
}

test "a bad task or tuning is refused" {
  expect Learner(Task { ..level, low: 1.0 }, usual) fails TaskError.command_outside_limits(0)
  expect Learner(level, Tuning { ..usual, delay: 5 }) fails TuningError.bad_delay
}

test "an aborted run teaches nothing" {
  var learner = Learner(level, usual)
  _ = learner.run_off_by(2.0)
  expect learner.run_off_by(9.0) == :worse
  before = learner
  expect learner.record(:aborted) == :ignored
  expect learner == before
}

test "a trace that's cut short, empty or not made of numbers is refused, and changes nothing" {
  var learner = Learner(level, usual)
  before = learner
  bad = each(F64.nan(), F64.infinity(), -1e101)
  expect learner.record(:completed([0.0, 0.0])) fails :wrong_sample_count(5)
  expect learner.record(:completed([0.0, none, bad, 0.0, 0.0])) fails :unusable_sample(2)
  expect learner.record(:completed([none, none, none, none, none])) fails :nothing_measured
  expect learner == before
}

test "the last error leaves out the missing samples" {
  var learner = Learner(level, usual)
  expect learner.last_error is none
  _ = learner.run_with([3.0, none, none, -3.0, none])
  expect learner.last_error == 3.0
}

test "when runs get worse, the best commands come back with half the gain" {
  var learner = Learner(level, usual)
  expect learner.run_off_by(0.7) == :baseline
  best = learner.commands
  expect learner.run_off_by(0.3) == :improved
  expect learner.run_off_by(0.35) == :steady
  held = learner.commands
  expect learner.run_off_by(0.4) == :worse
  expect learner.commands == held and held != best
  expect learner.run_off_by(0.4) == :retreated
  expect learner.commands == best and learner.tuning.gain == 0.25
}

test "one bad run causes no retreat, unless patience is 1" {
  var learner = Learner(level, usual)
  expect [2.0, 9.0, 1.0, 9.0, 1.0, 9.0].map(error => learner.run_off_by(error))
    == [:baseline, :worse, :improved, :worse, :steady, :worse]
  expect learner.tuning.gain == 0.5

  var hasty = Learner(level, Tuning { ..usual, patience: 1 })
  expect [2.0, 9.0].map(error => hasty.run_off_by(error)) == [:baseline, :retreated]
}

test "one bad run doesn't spoil commands that had nothing left to correct" {
  var learner = Learner(level, usual)
  expect [2.0, 0.0, 8.0, 0.0].map(error => learner.run_off_by(error))
    == [:baseline, :improved, :worse, :baseline]
  expect learner.commands == ones and learner.best_commands == ones and learner.tuning.gain == 0.5
}

test "a partial run doesn't put off a retreat" {
  var learner = Learner(level, usual)
  _ = learner.run_off_by(2.0)
  expect learner.run_off_by(9.0) == :worse
  expect learner.run_with([1.0, none, none, none, none]) == :partial
  expect learner.run_off_by(9.0) == :retreated
  expect learner.commands == zeros
}

test "commands that were worse don't become the best by missing the place where they went wrong" {
  var learner = Learner(level, usual)
  _ = learner.run_off_by(2.0)
  expect learner.run_with([1.0, 1.0, 50.0, 1.0, 1.0]) == :worse
  elsewhere = each(1.0, 2.0)
  expect learner.run_with([elsewhere, elsewhere, none, elsewhere, elsewhere]) == :partial
  expect learner.run_with([0.5, 0.5, none, 0.5, 0.5]) == :partial
  expect learner.run_with([0.2, 0.2, 50.0, 0.2, 0.2]) == :retreated
  expect learner.commands == zeros
}

test "a gap after a passing disturbance causes no retreat, and the row ends once it's measured" {
  var learner = Learner(level, usual)
  expect [2.0, 50.0].map(error => learner.run_off_by(error)) == [:baseline, :worse]
  expect learner.run_with([1.0, 1.0, none, 1.0, 1.0]) == :partial
  expect learner.run_with([none, 0.5, 0.5, 0.5, 0.5]) == :improved
  expect learner.worse_runs == 0 and learner.tuning.gain == 0.5
}

test "after a retreat, the best commands are scored afresh" {
  var learner = Learner(level, usual)
  expect [1.0, 8.0, 8.0, 8.0, 8.0, 6.0].map(error => learner.run_off_by(error))
    == [:baseline, :worse, :retreated, :worse, :baseline, :improved]
}

test "a place that the best run missed is still watched" {
  var learner = Learner(level, usual)
  _ = learner.run_off_by(2.0)
  expect learner.run_with([1.0, 1.0, none, 1.0, 1.0]) == :improved
  expect learner.run_with([0.5, 0.5, 9.0, 0.5, 0.5]) == :worse
}

test "a place that the first run missed is watched once it has been measured" {
  var learner = Learner(level, usual)
  _ = learner.run_with([1.0, none, none, none, none])
  expect learner.run_with([none, 1.0, 1.0, 1.0, 1.0]) == :partial
  expect learner.run_with([none, 9.0, 9.0, 9.0, 9.0]) == :worse
}

test "a gap in the best run doesn't let a far worse run displace it" {
  var learner = Learner(level, usual)
  _ = learner.run_off_by(100.0)
  best = learner.commands
  expect learner.run_with([1.0, 1.0, none, 1.0, 1.0]) == :improved
  expect learner.run_off_by(20.0) == :worse
  expect learner.run_off_by(20.0) == :retreated
  expect learner.commands == best
}

test "a gap in the first run doesn't let a slightly worse run displace it" {
  var learner = Learner(level, usual)
  _ = learner.run_with([8.0, 8.0, none, 8.0, 8.0])
  expect learner.run_with([8.0, 8.0, 50.0, 8.0, 8.0]) == :steady
  expect learner.run_off_by(9.0) == :steady
  expect learner.best_commands == zeros
}

test "the caller can retreat, even before the first run" {
  var learner = Learner(level, usual)
  learner.retreat()
  _ = learner.run_off_by(4.0)
  expect learner.commands == ones
  learner.retreat()
  expect learner.commands == zeros and learner.tuning.gain == 0.125
}

test "retuning keeps what was learned, and a bad tuning is refused" {
  var learner = Learner(level, usual)
  _ = learner.run_off_by(2.0)
  expect learner.retune(Tuning { ..usual, gain: 9.0, patience: 0 }) fails :bad_patience
  learner.retune(Tuning { ..usual, gain: 2.0 })
  expect learner.run_off_by(1.0) == :improved
  expect learner.best_commands == ones and learner.commands == [3.0; 5]
}

test "the report tells repeating errors from noise, and doesn't take a gap for a zero" {
  var learner = Learner(level, usual)
  expect learner.report() == [:unknown, :unknown, :unknown, :unknown, :unknown]
  for run in 0..8 {
    flipping = if run % 2 == 0 { 0.5 } else { -0.5 }
    five_times: F64? = if run < 5 { -3.0 } else { none }
    four_times: F64? = if run < 4 { -3.0 } else { none }
    _ = learner.run_with([2.0, flipping, five_times, four_times, none])
    _ = learner.record(:aborted)
  }

  expect learner.report() == [:repeating(2.0), :noise(0.5), :repeating(-3.0), :unknown, :unknown]
}

test "the report covers only the latest runs, and older ones are forgotten" {
  var learner = Learner(level, usual)
  for _ in 0..20 { _ = learner.run_off_by(2.0) }
  for _ in 0..5 { _ = learner.run_off_by(-1.0) }
  expect learner.report()[0] == :noise(1.0) and learner.history.size == 8
  learner.retune(Tuning { ..usual, report_runs: 5 })
  expect learner.report()[0] == :repeating(-1.0)
}

test "raising report_runs doesn't bring back runs that were forgotten" {
  var learner = Learner(level, Tuning { ..usual, report_runs: 5 })
  for _ in 0..3 { _ = learner.run_off_by(2.0) }
  for _ in 0..5 { _ = learner.run_off_by(-1.0) }
  learner.retune(Tuning { ..usual, report_runs: 8 })
  expect learner.report()[0] == :repeating(-1.0)
  for _ in 0..3 { _ = learner.run_off_by(2.0) }
  expect learner.report()[0] == :noise(1.0)
}

test "if the patience is lowered to the worse runs so far, the next one causes a retreat" {
  var learner = Learner(level, Tuning { ..usual, patience: 3 })
  expect [2.0, 9.0, 9.0].map(error => learner.run_off_by(error)) == [:baseline, :worse, :worse]
  learner.retune(Tuning { ..usual, patience: each(1, 2) })
  expect learner.run_off_by(9.0) == :retreated
}
