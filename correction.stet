// Folds the errors of one run into the commands for the next.

import ./smoothing { smooth }
import ./task { Task }
import ./tuning { Tuning }

// An error is the target minus the measurement, or none where the sample is missing.
pub fn corrected(task: Task, tuning: Tuning, commands: [F64], errors: [F64?]) -> List<F64> {
  proved require task.is_valid() and tuning.is_valid(task.target.size)
  proved require task.allows(commands) and errors.size == commands.size

  claim task.allows(result)

  length = commands.size
  shifted = shift_back(errors, tuning.delay, task.wraps)
  locks = task.locks()
  can_move = List.filled_by(length, at => {
    shows_in_run = task.wraps or at + tuning.delay < length
    shows_in_run and not locks[at] and not is_pinned(task, commands[at], tuning.gain, shifted[at])
  })

  // The error of a command that can't move never goes away. If smoothing spread it, it would push
  // the neighbors further off on every run.
  fixable = List.filled_by(length, at => if can_move[at] { shifted[at] } else { none })
  smoothed = smooth(fixable, tuning.smoothing, task.wraps)
  List.filled_by(length, at => {
    if can_move[at] and smoothed[at] is some(error) {
      within_limits(task, commands[at] + tuning.gain * error)
    } else {
      commands[at]
    }
  })
}

// Lines each error up with the command that caused it.
fn shift_back(errors: [F64?], delay: Size, wraps: Bool) -> List<F64?> {
  List.filled_by(errors.size, at => {
    if wraps or at + delay < errors.size { errors[(at + delay) % errors.size] } else { none }
  })
}

// Whether a command is at a limit, and its own error asks it to go further.
fn is_pinned(task: Task, command: F64, gain: F64, error: F64?) -> Bool {
  known = error else return false
  step = gain * known
  (command == task.high and step > 0.0) or (command == task.low and step < 0.0)
}

fn within_limits(task: Task, command: F64) -> F64 {
  proved require task.low <= task.high

  claim task.low <= result <= task.high

  // NaN would pass through the clamp and reach the machine.
  if command.is_nan() { panic("inputs within max_magnitude can't overflow") }
  command.clamp(task.low, task.high)
}
