// Says in which order smooth adds up its floats, since that decides how they round.

part of smoothing

spec fn padded_values(samples: [F64?], radius: Int, wraps: Bool) -> [F64] {
  range_list(-radius, samples.size + radius).map(at => sample_at(samples, at, wraps) else 0.0)
}

spec fn padded_weights(samples: [F64?], radius: Int, wraps: Bool) -> [F64] {
  range_list(-radius, samples.size + radius)
    .map(at => if sample_at(samples, at, wraps) is none { 0.0 } else { 1.0 })
}

spec fn triangle_sum(values: [F64], at: Int, radius: Int) -> F64 {
  require radius >= 0, 0 <= at < values.size - 2 * radius

  rounded_sum(rounded_sums(values, radius + 1), at, radius + 1)
}

spec fn rounded_sums(values: [F64], width: Int) -> [F64] {
  require 1 <= width <= values.size

  claim result.size == values.size - width + 1
  claim every at, sum in result { identical(sum, rounded_sum(values, at, width)) }

  range_list(0, values.size - width + 1).map(at => rounded_sum(values, at, width))
}

spec fn rounded_sum(values: [F64], at: Int, width: Int) -> F64 {
  if width < 1 { return 0.0 }
  block_end = at - at % width + width
  tail = sum_down(values, at, block_end)
  if at % width == 0 { tail } else { tail + sum_up(values, block_end, at + width) }
}

spec fn sum_down(values: [F64], start: Int, end: Int) -> F64 {
  decreases end - start

  if 0 <= start < end <= values.size {
    sum_down(values, start + 1, end) + values[start]
  } else {
    0.0
  }
}

spec fn sum_up(values: [F64], start: Int, end: Int) -> F64 {
  if 0 <= start < end <= values.size {
    sum_up(values, start, end - 1) + values[end - 1]
  } else {
    0.0
  }
}
