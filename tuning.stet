// The settings that say how to learn.

import ./findings { min_measurements }
import ./task { is_usable, max_magnitude }

pub data Tuning {
  // How far a command moves for each unit of error. It's negative if raising a command lowers the
  // measurement, as with a cooler.
  gain: F64,
  // How many samples pass before a command shows in the measurement.
  delay: Int,
  // How many samples on each side an error is averaged with.
  smoothing: Int = 1,
  // A run is worse if its error is above the best run's by more than this fraction.
  tolerance: F64 = 0.25,
  // A run whose error is no more than this is never worse, however good the best run was.
  error_floor: F64 = 0.0,
  // To become the best, a run has to measure this fraction of the samples that the best is scored
  // on.
  min_coverage: F64 = 0.8,
  // How many worse runs in a row it takes to retreat.
  patience: Int = 2,
  // How many of the latest completed runs the report covers.
  report_runs: Int = 8,
  // The furthest that learning may move a command from one run to the next, in the commands' own
  // units. It doesn't limit a retreat, or fitting the commands to an edited task.
  max_move: F64? = none,
}

pub type TuningError =
  | bad_gain
  | bad_delay
  | bad_smoothing
  | bad_tolerance
  | bad_error_floor
  | bad_min_coverage
  | bad_patience
  | bad_report_runs
  | bad_max_move

TuningError is Shown {
  fn text(self) -> Text {
    match self {
      :bad_gain => "gain must be a number within ±{max_magnitude}"
      :bad_delay => "delay must be at least 0, and less than the length of the target"
      :bad_smoothing => "smoothing must be from 0 to the length of the target"
      :bad_tolerance => "tolerance must be from 0 to {max_magnitude}"
      :bad_error_floor => "error_floor must be from 0 to {max_magnitude}"
      :bad_min_coverage => "min_coverage must be from 0 to 1"
      :bad_patience => "patience must be at least 1"
      :bad_report_runs => "report_runs must be at least {min_measurements}"
      :bad_max_move => "max_move must be above 0, and at most {max_magnitude}"
    }
  }
}

// Checks the settings for a task of the given length.
internal fn Tuning.check(self, length: Size) fails TuningError {
  claim succeeds == @is_valid(length)

  if not is_usable(@gain) { fail :bad_gain }
  if not (0 <= @delay < length) { fail :bad_delay }
  if not (0 <= @smoothing <= length) { fail :bad_smoothing }
  if not (0.0 <= @tolerance <= max_magnitude) { fail :bad_tolerance }
  if not (0.0 <= @error_floor <= max_magnitude) { fail :bad_error_floor }
  if not (0.0 <= @min_coverage <= 1.0) { fail :bad_min_coverage }
  if @patience < 1 { fail :bad_patience }
  if @report_runs < min_measurements { fail :bad_report_runs }
  if @max_move is some(furthest) and not (0.0 < furthest <= max_magnitude) { fail :bad_max_move }
}

pub spec fn Tuning.is_valid(self, length: Int) -> Bool {
  -1e100 <= @gain <= 1e100
    and 0 <= @delay < length
    and 0 <= @smoothing <= length
    and 0.0 <= @tolerance <= 1e100
    and 0.0 <= @error_floor <= 1e100
    and 0.0 <= @min_coverage <= 1.0
    and @patience >= 1
    and @report_runs >= 5
    and if @max_move is some(furthest) { 0.0 < furthest <= 1e100 }
}

// Whether a gain lies between zero and the other.
pub spec fn is_no_stronger(gain: F64, other: F64) -> Bool {
  0.0 <= gain <= other or other <= gain <= 0.0
}
