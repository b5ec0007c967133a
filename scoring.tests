const usual = Tuning { gain: 0.5, delay: 0 }
const fours: List<F64?> = [4.0, -4.0, 4.0, -4.0, 4.0]

fn all_of(error: F64) -> List<F64?> { List.filled(5, some(error)) }

// Judges a run with nothing standing in for the best run's gaps.
fn verdict(errors: [F64?], best: [F64?], tuning: Tuning) -> Verdict {
  verdict_on(errors, best, best, tuning)
}

expect root_mean_square([1.0, none, -7.0, none]) == 5.0
expect root_mean_square([none, none]) is none

test "a run is better below the best, and worse beyond the tolerance" {
  expect verdict(all_of(3.9), fours, usual) == :better
  expect verdict(all_of(each(4.0, 5.0)), fours, usual) == :similar
  expect verdict(all_of(5.1), fours, usual) == :worse
}

test "errors too small to square count as no error" {
  expect verdict(all_of(1e-150), all_of(1e-151), usual) == :worse
  expect verdict(all_of(1e-163), all_of(1e-170), usual) == :similar
}

test "a run at or under the error floor is never worse" {
  tuning = Tuning { ..usual, error_floor: 8.0 }
  expect verdict(all_of(8.0), fours, tuning) == :similar
  expect verdict(all_of(8.1), fours, tuning) == :worse
}

test "a run gains nothing by missing the place where the errors are large" {
  expect verdict([1.0, 1.0, none, 1.0, 1.0], [1.0, 1.0, 9.0, 1.0, 1.0], usual) == :similar
  expect verdict([2.0, 2.0, none, 2.0, 2.0], [1.0, 1.0, 9.0, 1.0, 1.0], usual) == :worse
}

test "a run loses nothing by measuring a place that the best run missed" {
  expect verdict([1.0, 1.0, 9.0, 1.0, 1.0], [2.0, 2.0, none, 2.0, 2.0], usual) == :better
}

test "a run with many gaps can be worse, but can't be better" {
  expect verdict([1.0, none, 1.0, 1.0, 1.0], fours, usual) == :better
  expect verdict([1.0, none, none, 1.0, 1.0], fours, usual) == :partial
  expect verdict([9.0, none, none, none, none], fours, usual) == :worse
}

test "samples that are never measured don't count against coverage" {
  expect verdict([1.0, none, none], [2.0, none, none], usual) == :better
}

test "runs with no sample in common can't be compared" {
  expect verdict([1.0, none], [none, 2.0], Tuning { ..usual, min_coverage: 0.0 }) == :partial
}

test "a stand-in can count against a run, but can't make up for its other samples" {
  best: List<F64?> = [4.0, 4.0, none]
  expect verdict_on([3.0, 3.0, 9.0], best, [4.0, 4.0, 1.0], usual) == :worse
  expect verdict_on([5.1, 5.1, 1.0], best, [4.0, 4.0, 99.0], usual) == :worse
  expect verdict_on([4.1, 4.1, 1.0], best, [4.0, 4.0, 99.0], usual) == :similar
}

test "a stand-in breaks a tie, as when the first run measured only what can't be corrected" {
  expect verdict_on([4.0, 1.0, 1.0], [4.0, none, none], [4.0, 2.0, 2.0], usual) == :better
}

test "a run that's compared with stand-ins alone can't become the best" {
  expect verdict_on([none, 1.0], [2.0, none], [2.0, 9.0], Tuning { ..usual, min_coverage: 0.0 })
    == :partial
}
