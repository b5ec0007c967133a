// Smooths a trace that has gaps.

// Returns the weighted mean of the samples within radius of each position, or none if they're all
// missing. A missing sample has no weight, so a gap doesn't pull the mean toward zero.
//
// The weights form a triangle, such as 1 2 3 2 1. Equal weights would invert some frequencies, and
// learning would then make those errors larger on every run.
pub fn smooth(samples: [F64?], radius: Size, wraps: Bool) -> List<F64?> {
  require samples.size > 0

  claim result.size == samples.size

  var values = List<F64>(), weights = List<F64>()
  for at in -radius..samples.size + radius {
    is_inside = wraps or 0 <= at < samples.size
    sample = if is_inside { samples[at.floor_mod(samples.size)] } else { none }
    (value, weight) = if sample is some(known) { (known, 1.0) } else { (0.0, 0.0) }
    values.push(value)
    weights.push(weight)
  }

  // Summing twice with equal weights gives the triangle.
  width = radius + 1
  totals = window_sums(window_sums(values, width), width)
  total_weights = window_sums(window_sums(weights, width), width)
  List.filled_by(samples.size, at => mean(totals[at], total_weights[at]))
}

fn mean(total: F64, weight: F64) -> F64? {
  if weight > 0.0 { total / weight } else { none }
}

// Returns the sum of each window of the given width, in a time that doesn't depend on the width.
//
// The values are cut into blocks of that width, so a window is the tail of one block and the head
// of the next. A running total would be simpler, but after one huge value its rounding error would
// spoil every later sum.
fn window_sums(values: [F64], width: Size) -> List<F64> {
  require 1 <= width <= values.size

  claim result.size == values.size - width + 1

  var sums = List.filled(values.size - width + 1, 0.0)
  for start in 0..sums.size by width {
    var tail = 0.0
    for at in reverse start..start + width {
      tail += values[at]
      if at < sums.size { sums[at] = tail }
    }

    var head = 0.0
    for at in start + 1..min(start + width, sums.size) {
      head += values[at + width - 1]
      sums[at] += head
    }
  }

  sums
}
