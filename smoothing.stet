// Smooths a trace that has gaps.

part proofs/smoothing, proofs/whole_sums

// Returns the weighted mean of the samples within radius of each position, or none if they're all
// missing. A missing sample has no weight, so a gap doesn't pull the mean toward zero.
//
// The weights form a triangle, such as 1 2 3 2 1. Equal weights would invert some frequencies, and
// learning would then make those errors larger on every run.
pub fn smooth(samples: [F64?], radius: Size, wraps: Bool) -> List<F64?> {
  require samples.size > 0

  claim result.size == samples.size
  claim every at, value in result { identical(value, smoothed_at(samples, at, radius, wraps)) }

  var values = List<F64>(), weights = List<F64>()
  for at in -radius..samples.size + radius {
    // This is where a gap loses its weight.
    invariant every i, weight in weights {
      identical(weight, if sample_at(samples, i - radius, wraps) is none { 0.0 } else { 1.0 })
    }

    is_inside = wraps or 0 <= at < samples.size
    sample = if is_inside { samples[at.floor_mod(samples.size)] } else { none }
    (value, weight) = if sample is some(known) { (known, 1.0) } else { (0.0, 0.0) }
    values.push(value)
    weights.push(weight)
  }

  prove identical(values, padded_values(samples, radius, wraps))
  prove identical(weights, padded_weights(samples, radius, wraps))

  // Summing twice with equal weights gives the triangle.
  width = radius + 1
  totals = window_sums(window_sums(values, width), width)
  total_weights = window_sums(window_sums(weights, width), width)
  List.filled_by(samples.size, at => mean(totals[at], total_weights[at]))
}

fn mean(total: F64, weight: F64) -> F64? {
  if weight > 0.0 { total / weight } else { none }
}

// Returns the sum of each window of the given width, in a time that doesn't depend on the width.
//
// The values are cut into blocks of that width, so a window is the tail of one block and the head
// of the next. A running total would be simpler, but after one huge value its rounding error would
// spoil every later sum.
fn window_sums(values: [F64], width: Size) -> List<F64> {
  require 1 <= width <= values.size

  claim result.size == values.size - width + 1
  claim identical(result, rounded_sums(values, width))

  var sums = List.filled(values.size - width + 1, 0.0)
  for start in 0..sums.size by width {
    invariant start % width == 0 and sums.size == values.size - width + 1
    invariant every i in 0..min(start, sums.size) {
      identical(sums[i], rounded_sum(values, i, width))
    }

    var tail = 0.0
    for at in reverse start..start + width {
      invariant identical(tail, sum_down(values, at, start + width))
      invariant every i in at..min(start + width, sums.size) {
        identical(sums[i], sum_down(values, i, start + width))
      }

      tail += values[at]
      if at < sums.size { sums[at] = tail }
    }

    var head = 0.0
    for at in start + 1..min(start + width, sums.size) {
      invariant identical(head, sum_up(values, start + width, at + width - 1))
      invariant every i in 0..at { identical(sums[i], rounded_sum(values, i, width)) }

      head += values[at + width - 1]
      sums[at] += head
    }
  }

  sums
}

// What smooth gives at one position, bit for bit. The laws below say what that means.
pub spec fn smoothed_at(samples: [F64?], at: Int, radius: Int, wraps: Bool) -> F64? {
  require 0 <= at < samples.size, radius >= 0

  weight = triangle_sum(padded_weights(samples, radius, wraps), at, radius)
  if weight > 0.0 {
    triangle_sum(padded_values(samples, radius, wraps), at, radius) / weight
  } else {
    none
  }
}

// The sample at any position, even one that's past an end.
pub spec fn sample_at(samples: [F64?], at: Int, wraps: Bool) -> F64? {
  if 0 <= at < samples.size { return samples[at] }
  if wraps and samples.size > 0 { samples[at.floor_mod(samples.size)] } else { none }
}

// Whatever the samples are, the sum is divided by the weight of just those that were measured. So
// the result is missing exactly if they all are. With a far larger radius, the weights would round.
pub proof fn gaps_have_no_weight(samples: [F64?], at: Int, radius: Int, wraps: Bool) {
  require 0 <= at < samples.size, 0 <= radius <= 30_000_000

  spec weight = weighted_total(measured_flags(samples, radius, wraps), at + radius, radius, radius)
  spec total = triangle_sum(padded_values(samples, radius, wraps), at, radius)

  claim 0 <= weight <= 1_000_000_000_000_000
  claim (weight > 0)
    == any near in at - radius..=at + radius { sample_at(samples, near, wraps) is not none }
  claim identical(
    smoothed_at(samples, at, radius, wraps),
    if weight > 0 { some(total / F64(weight)) } else { none },
  )

  flags = measured_flags(samples, radius, wraps)
  triangle_is_exact(padded_weights(samples, radius, wraps), flags, at, radius, 1)
  weight_is_positive(samples, at, radius, radius, wraps)
}

// Where nothing rounds, as with whole numbers that are small enough, the result is exactly the
// weighted mean of the samples that were measured.
pub proof fn whole_numbers_get_the_weighted_mean(
  samples: [F64?],
  levels: [Int],
  largest: Int,
  at: Int,
  radius: Int,
  wraps: Bool,
) {
  require 0 <= at < samples.size, 0 <= radius <= 30_000_000, levels.size == samples.size
  require 1 <= largest, largest * (radius + 1) * (radius + 1) <= 1_000_000_000_000_000
  require every level in levels { -largest <= level <= largest }
  require every i, sample in samples {
    if sample is some(value) { value == F64(levels[i]) }
  }

  spec weight = weighted_total(measured_flags(samples, radius, wraps), at + radius, radius, radius)
  spec total =
    weighted_total(measured_levels(samples, levels, radius, wraps), at + radius, radius, radius)

  claim weight <= 1_000_000_000_000_000 and total.abs() <= 1_000_000_000_000_000
  claim if weight > 0 {
    smoothed_at(samples, at, radius, wraps) is some(value) and value == F64(total) / F64(weight)
  }

  gaps_have_no_weight(samples, at, radius, wraps)
  triangle_is_exact(
    padded_values(samples, radius, wraps),
    measured_levels(samples, levels, radius, wraps),
    at,
    radius,
    largest,
  )
}

// Adds up the numbers within reach of the center, with weights such as 1 2 3 2 1 for a radius of 2.
spec fn weighted_total(numbers: [Int], center: Int, radius: Int, reach: Int) -> Int {
  require 0 <= reach <= center, center + reach < numbers.size

  if reach == 0 { return (radius + 1) * numbers[center] }
  weighted_total(numbers, center, radius, reach - 1)
    + (radius + 1 - reach) * (numbers[center - reach] + numbers[center + reach])
}

// These two lists run from radius before the first sample to radius after the last.
spec fn measured_flags(samples: [F64?], radius: Int, wraps: Bool) -> [Int] {
  range_list(-radius, samples.size + radius)
    .map(at => if sample_at(samples, at, wraps) is none { 0 } else { 1 })
}

spec fn measured_levels(samples: [F64?], levels: [Int], radius: Int, wraps: Bool) -> [Int] {
  require levels.size == samples.size > 0

  range_list(-radius, samples.size + radius).map(at => if sample_at(samples, at, wraps) is none {
    0
  } else {
    levels[at.floor_mod(levels.size)]
  })
}
