expect smooth([0.0, 0.0, 8.0, 0.0, 0.0], 1, false) == [0.0, 2.0, 4.0, 2.0, 0.0]
expect smooth([1.0, none, 3.0], 0, false) == [1.0, none, 3.0]

test "neither a gap nor an end pulls the mean toward zero" {
  expect smooth([6.0, none, 6.0, 6.0, none], 1, each(false, true)) == [6.0, 6.0, 6.0, 6.0, 6.0]
}

test "the middle of a long gap stays missing" {
  expect smooth([2.0, none, none, none, 4.0], 1, false) == [2.0, 2.0, none, 4.0, 4.0]
}

test "the ends are neighbors only if the trace wraps" {
  expect smooth([12.0, 0.0, 0.0, 0.0], 1, true) == [6.0, 3.0, 0.0, 3.0]
  expect smooth([12.0, 0.0, 0.0, 0.0], 1, false) == [8.0, 3.0, 0.0, 0.0]
}

test "a huge sample doesn't disturb those beyond the radius" {
  expect smooth([1e100, 1.0, 1.0, 1.0, 1.0, 1.0], 1, false)[2..] == [1.0, 1.0, 1.0, 1.0]
}

fn plain_mean(samples: [F64?], center: Int, radius: Int, wraps: Bool) -> F64? {
  var total = 0.0, total_weight = 0.0
  for offset in -radius..=radius {
    at = if wraps { (center + offset).floor_mod(samples.size) } else { center + offset }
    if 0 <= at < samples.size and samples[at] is some(value) {
      weight = F64(radius + 1 - offset.abs())
      total += weight * value
      total_weight += weight
    }
  }

  if total_weight == 0.0 { none } else { total / total_weight }
}

type Radius = Int where 0 <= it <= 12

// Sums of whole numbers don't round, so the two have to agree exactly.
test "smoothing matches a plain mean" (first: i16?, rest: List<i16?>, radius: Radius, wraps: Bool) {
  var samples: List<F64?> = [first.map(n => F64(n))]
  for sample in rest { samples.push(sample.map(n => F64(n))) }
  expected = List.filled_by(samples.size, at => plain_mean(samples, at, radius, wraps))
  expect smooth(samples, radius, wraps) == expected
}

// The proofs don't bound the rounding of the sums, so this does.
test "fractions are within rounding of a plain mean" (
  first: i16,
  rest: List<i16?>,
  radius: Radius,
  wraps: Bool,
) {
  scale = each(1e-90, 0.001, 1.0 / 3.0, 6e95)
  var samples: List<F64?> = [F64(first) * scale]
  for sample in rest { samples.push(sample.map(n => F64(n) * scale)) }
  largest = samples.filter_map(sample => sample.map(value => value.abs())).max() else 0.0
  for at, smoothed in smooth(samples, radius, wraps) {
    if plain_mean(samples, at, radius, wraps) is some(expected) {
      expect smoothed is some(value) and (value - expected).abs() <= 1e-14 * largest
    } else {
      expect smoothed is none
    }
  }
}
