// The settings that say how to learn.

import ./task { is_usable, max_magnitude }

pub data Tuning {
  // How far a command moves for each unit of error. It's negative if raising a command lowers the
  // measurement, as with a cooler.
  gain: F64,
  // How many samples pass before a command shows in the measurement.
  delay: Int,
  // How many samples on each side an error is averaged with.
  smoothing: Int = 1,
}

pub type TuningError = bad_gain | bad_delay | bad_smoothing

TuningError is Shown {
  fn text(self) -> Text {
    match self {
      :bad_gain => "gain must be a number within ±{max_magnitude}"
      :bad_delay => "delay must be at least 0, and less than the length of the target"
      :bad_smoothing => "smoothing must be from 0 to the length of the target"
    }
  }
}

// Checks the settings for a task of the given length.
pub fn Tuning.check(self, length: Size) fails TuningError {
  claim succeeds == @is_valid(length)

  if not is_usable(@gain) { fail :bad_gain }
  if not (0 <= @delay < length) { fail :bad_delay }
  if not (0 <= @smoothing <= length) { fail :bad_smoothing }
}

pub spec fn Tuning.is_valid(self, length: Int) -> Bool {
  -1e100 <= @gain <= 1e100 and 0 <= @delay < length and 0 <= @smoothing <= length
}
