import random

test "an error that keeps to one side repeats, even as it's learned away" {
  expect finding_of([16.0, 8.0, 4.0, 2.0, 1.0]) == :repeating(4.0)
  expect finding_of([-1.0, -2.0, -1.0, -2.0, -1.0, -2.0]) == :repeating(-1.5)
}

test "one wild run in eight neither hides a repeating error nor inflates noise" {
  expect finding_of([2.0, 2.0, 2.0, -900.0, 2.0, 2.0, 2.0, 2.0]) == :repeating(2.0)
  expect finding_of([1.0, -1.0, 1.0, -900.0, 1.0, -1.0, 1.0, -1.0]) == :noise(1.0)
}

expect finding_of([3.0, 3.0, 3.0, 3.0]) == :unknown
expect finding_of([3.0, 3.0, -3.0, 3.0, 3.0]) == :noise(3.0)
expect finding_of([0.0; 8]) == :noise(0.0)

test "an error with a median of zero is noise of its median size, though one side leads" {
  expect finding_of(List.filled(12, 2.0) + List.filled(12, 0.0) + [-3.0]) == :noise(2.0)
}

test "a repeating error has the sign of the side that leads, however many runs were on target" {
  count = each(5..=40)
  size = each(1.0, 5e-324)
  for low in 0..=count {
    for high in 0..=count - low {
      errors =
        List.filled(low, size) + List.filled(high, -size) + List.filled(count - low - high, 0.0)
      if finding_of(errors) is :repeating(error) { expect error * F64(low - high) > 0.0 }
    }
  }
}

test "noise is seldom called repeating, and an error twice its size seldom noise" {
  count = each(5, 6, 7, 8, 20)
  var rng = random.new(1), false_alarms = 0, misses = 0
  for _ in 0..5000 {
    noise = List.filled_by(count, _ => rng.normal())
    if finding_of(noise) is :repeating(_) { false_alarms += 1 }
    if finding_of(noise.map(error => error + 2.0)) is :noise(_) { misses += 1 }
  }

  // The worst rates in theory are 7% with eight runs, and 15% with seven.
  expect false_alarms < 400
  expect misses < 850
}
