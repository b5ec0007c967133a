// Shows that smooth's sums are exact for whole numbers, and that summing twice gives the triangle.

part of smoothing

const exact_limit = 1_000_000_000_000_000  // An F64 holds every whole number up to this.

spec fn are_whole(values: [F64], numbers: [Int], largest: Int) -> Bool {
  values.size == numbers.size
    and 1 <= largest <= exact_limit
    and every at, number in numbers { -largest <= number <= largest and values[at] == F64(number) }
}

spec fn total_before(numbers: [Int], end: Int) -> Int {
  if 0 < end <= numbers.size { total_before(numbers, end - 1) + numbers[end - 1] } else { 0 }
}

spec fn totals_before(numbers: [Int], end: Int) -> Int {
  if end > 0 {
    totals_before(numbers, end - 1) + total_before(numbers, end - 1)
  } else {
    0
  }
}

spec fn exact_sums(numbers: [Int], width: Int) -> [Int] {
  require 1 <= width <= numbers.size

  claim result.size == numbers.size - width + 1
  claim every at, sum in result {
    sum == total_before(numbers, at + width) - total_before(numbers, at)
  }

  range_list(0, numbers.size - width + 1)
    .map(at => total_before(numbers, at + width) - total_before(numbers, at))
}

proof fn adding_is_exact(x: F64, y: F64, a: Int, b: Int) {
  require -exact_limit <= a <= exact_limit, -exact_limit <= b <= exact_limit
  require x == F64(a), y == F64(b)

  claim x + y == F64(a + b)

  prove F64(a) + F64(b) == F64(a + b)
}

proof fn stretch_is_exact(values: [F64], numbers: [Int], start: Int, end: Int, largest: Int) {
  require are_whole(values, numbers, largest), 0 <= start <= end <= values.size
  require largest * (end - start) <= exact_limit
  decreases end - start

  spec sum = total_before(numbers, end) - total_before(numbers, start)

  claim -largest * (end - start) <= sum <= largest * (end - start)
  claim sum_down(values, start, end) == F64(sum) and sum_up(values, start, end) == F64(sum)

  if start < end {
    stretch_is_exact(values, numbers, start + 1, end, largest)
    stretch_is_exact(values, numbers, start, end - 1, largest)
    adding_is_exact(
      sum_down(values, start + 1, end),
      values[start],
      sum - numbers[start],
      numbers[start],
    )
  }
}

proof fn window_is_exact(values: [F64], numbers: [Int], at: Int, width: Int, largest: Int) {
  require are_whole(values, numbers, largest), 0 <= at, 1 <= width, at + width <= values.size
  require largest * width <= exact_limit

  spec sum = total_before(numbers, at + width) - total_before(numbers, at)

  claim -largest * width <= sum <= largest * width
  claim rounded_sum(values, at, width) == F64(sum)

  block_end = at - at % width + width
  stretch_is_exact(values, numbers, at, block_end, largest)
  stretch_is_exact(values, numbers, block_end, at + width, largest)
  tail = total_before(numbers, block_end) - total_before(numbers, at)
  adding_is_exact(
    sum_down(values, at, block_end),
    sum_up(values, block_end, at + width),
    tail,
    sum - tail,
  )
}

proof fn sums_add_up(numbers: [Int], width: Int, end: Int) {
  require 1 <= width <= numbers.size, 0 <= end <= numbers.size - width + 1

  claim total_before(exact_sums(numbers, width), end)
    == totals_before(numbers, end + width)
      - totals_before(numbers, width)
      - totals_before(numbers, end)

  if end > 0 { sums_add_up(numbers, width, end - 1) }
}

proof fn weights_add_up(numbers: [Int], center: Int, radius: Int, reach: Int) {
  require 0 <= reach <= center, center + reach < numbers.size

  claim weighted_total(numbers, center, radius, reach)
    == (radius - reach) * (
      total_before(numbers, center + reach + 1) - total_before(numbers, center - reach)
    )
      + totals_before(numbers, center + reach + 2)
      - 2 * totals_before(numbers, center + 1)
      + totals_before(numbers, center - reach)

  if reach > 0 { weights_add_up(numbers, center, radius, reach - 1) }
}

proof fn triangle_is_exact(values: [F64], numbers: [Int], at: Int, radius: Int, largest: Int) {
  require are_whole(values, numbers, largest), radius >= 0, 0 <= at < values.size - 2 * radius
  require largest * (radius + 1) * (radius + 1) <= exact_limit

  spec total = weighted_total(numbers, at + radius, radius, radius)

  claim -exact_limit <= total <= exact_limit
  claim triangle_sum(values, at, radius) == F64(total)

  width = radius + 1
  prove every i, sum in exact_sums(numbers, width) {
    -largest * width <= sum <= largest * width and rounded_sums(values, width)[i] == F64(sum)
  } by {
    window_is_exact(values, numbers, i, width, largest)
  }

  window_is_exact(
    rounded_sums(values, width),
    exact_sums(numbers, width),
    at,
    width,
    largest * width,
  )
  sums_add_up(numbers, width, at)
  sums_add_up(numbers, width, at + width)
  weights_add_up(numbers, at + radius, radius, radius)
}

proof fn weight_is_positive(samples: [F64?], at: Int, radius: Int, reach: Int, wraps: Bool) {
  require 0 <= at < samples.size, 0 <= reach <= radius

  spec weight = weighted_total(measured_flags(samples, radius, wraps), at + radius, radius, reach)

  claim weight >= 0
  claim (weight > 0)
    == any near in at - reach..=at + reach { sample_at(samples, near, wraps) is not none }

  if reach > 0 { weight_is_positive(samples, at, radius, reach - 1, wraps) }
}
