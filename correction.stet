// Folds the errors of one run into the commands for the next.

import ./recent { Recent }
import ./smoothing { gaps_have_no_weight, sample_at, smooth, smoothed_at }
import ./task { Task }
import ./tuning { Tuning }

// An error is the target minus the measurement, or none where the sample is missing.
pub fn corrected(
  task: Task,
  tuning: Tuning,
  commands: [F64],
  errors: [F64?],
  recents: [Recent],
) -> List<F64> {
  proved require task.is_valid() and tuning.is_valid(task.target.size)
  proved require task.allows(commands) and errors.size == recents.size == commands.size

  claim task.allows(result)
  claim is_correction(result, task, tuning, commands, errors, recents)

  length = commands.size
  shifted = shift_back(errors, tuning.delay, task.wraps)
  locks = task.locks()
  can_move = List.filled_by(length, at => {
    shows_in_run = task.wraps or at + tuning.delay < length
    command = commands[at]
    is_held = if shifted[at] is some(error) {
      is_pushed_against_limit(task, command, tuning.gain * error)
    } else {
      is_held_in_gap(task, command, tuning.gain, recents[(at + tuning.delay) % length])
    }

    shows_in_run and not locks[at] and not is_held
  })

  // The error of a command that can't move never goes away. If smoothing spread it, it would push
  // the neighbors further off on every run.
  fixable = List.filled_by(length, at => if can_move[at] { shifted[at] } else { none })
  prove every at, is_free in can_move {
    is_free == is_movable(task, tuning, commands, errors, recents, at)
  }

  prove identical(fixable, fixable_errors(task, tuning, commands, errors, recents))
  smoothed = smooth(fixable, tuning.smoothing, task.wraps)
  List.filled_by(length, at => {
    if can_move[at] and smoothed[at] is some(error) {
      within_limits(task, commands[at] + move_for(tuning, error))
    } else {
      commands[at]
    }
  })
}

// Lines each error up with the command that caused it.
fn shift_back(errors: [F64?], delay: Size, wraps: Bool) -> List<F64?> {
  List.filled_by(errors.size, at => {
    if wraps or at + delay < errors.size { errors[(at + delay) % errors.size] } else { none }
  })
}

// Whether a command whose sample is missing has gone so long without a reading that nothing would
// stop it from drifting, or is at a limit that its recent error pushes against.
fn is_held_in_gap(task: Task, command: F64, gain: F64, recent: Recent) -> Bool {
  recent.is_lost
    or (recent.error is some(error) and is_pushed_against_limit(task, command, gain * error))
}

fn is_pushed_against_limit(task: Task, command: F64, step: F64) -> Bool {
  (command == task.high and step > 0.0) or (command == task.low and step < 0.0)
}

fn move_for(tuning: Tuning, error: F64) -> F64 {
  step = tuning.gain * error
  if tuning.max_move is some(furthest) { step.clamp(-furthest, furthest) } else { step }
}

fn within_limits(task: Task, command: F64) -> F64 {
  proved require task.low <= task.high

  claim task.low <= result <= task.high
  claim identical(result, within_limits_spec(task, command))

  // NaN would pass through the clamp and reach the machine.
  if command.is_nan() { panic("inputs within max_magnitude can't overflow") }
  command.clamp(task.low, task.high)
}

// The rule for a correction, for claims. A command moves by the gain times the smoothed error, up
// to max_move, and stays bit for bit if it can't move or there's no such error.
pub spec fn is_correction(
  next: [F64],
  task: Task,
  tuning: Tuning,
  commands: [F64],
  errors: [F64?],
  recents: [Recent],
) -> Bool {
  fixable = fixable_errors(task, tuning, commands, errors, recents)
  next.size == commands.size and tuning.smoothing >= 0 and every at, command in commands {
    if is_movable(task, tuning, commands, errors, recents, at)
        and smoothed_at(fixable, at, tuning.smoothing, task.wraps) is some(error) {
      step = capped(tuning.gain * error, tuning.max_move)
      identical(next[at], within_limits_spec(task, command + step))
    } else {
      identical(next[at], command)
    }
  }
}

// The error that each command caused, or none if that's missing or the command can't move.
spec fn fixable_errors(
  task: Task,
  tuning: Tuning,
  commands: [F64],
  errors: [F64?],
  recents: [Recent],
) -> [F64?] {
  claim result.size == commands.size

  range_list(0, commands.size).map(at => {
    if is_movable(task, tuning, commands, errors, recents, at) {
      sample_at(errors, at + tuning.delay, task.wraps)
    } else {
      none
    }
  })
}

spec fn is_movable(
  task: Task,
  tuning: Tuning,
  commands: [F64],
  errors: [F64?],
  recents: [Recent],
  at: Int,
) -> Bool {
  command = commands.get(at) else return false
  if task.is_locked(at) or (not task.wraps and at + tuning.delay >= commands.size) { return false }
  measured = sample_at(errors, at + tuning.delay, task.wraps)
  earlier = recents.get((at + tuning.delay) % commands.size) else return false
  if measured is none and earlier.is_lost { return false }
  error = (measured else earlier.error) else return true
  not (command >= task.high and tuning.gain * error > 0.0)
    and not (command <= task.low and tuning.gain * error < 0.0)
}

spec fn capped(step: F64, max_move: F64?) -> F64 {
  furthest = max_move else return step
  if step > furthest { furthest } else if step < -furthest { -furthest } else { step }
}

spec fn within_limits_spec(task: Task, command: F64) -> F64 {
  if command < task.low { task.low } else if command > task.high { task.high } else { command }
}

// A command is never changed on no evidence: some sample within the smoothing of the one that it
// shows in has to be measured.
pub proof fn only_measurements_move_a_command(
  next: [F64],
  task: Task,
  tuning: Tuning,
  commands: [F64],
  errors: [F64?],
  recents: [Recent],
  at: Int,
) {
  require is_correction(next, task, tuning, commands, errors, recents), errors.size == commands.size
  require 0 <= at < commands.size, 0 <= tuning.delay < commands.size, tuning.smoothing <= 30_000_000
  require every near in at - tuning.smoothing..=at + tuning.smoothing {
    sample_at(errors, near + tuning.delay, task.wraps) is none
  }

  claim identical(next[at], commands[at])

  fixable = fixable_errors(task, tuning, commands, errors, recents)
  gaps_have_no_weight(fixable, at, tuning.smoothing, task.wraps)
  prove every near in at - tuning.smoothing..=at + tuning.smoothing {
    sample_at(fixable, near, task.wraps) is none
  } by {
    prove sample_at(errors, near + tuning.delay, task.wraps) is none
    prove (near.floor_mod(commands.size) + tuning.delay).floor_mod(commands.size)
      == (near + tuning.delay).floor_mod(commands.size)
  }
}

// Whether no command has moved too far. Each bound rounds just as a new command does.
pub spec fn is_within_reach(next: [F64], commands: [F64], furthest: F64) -> Bool {
  next.size == commands.size
    and every at, command in commands { command - furthest <= next[at] <= command + furthest }
}

pub proof fn a_correction_stays_within_reach(
  next: [F64],
  task: Task,
  tuning: Tuning,
  commands: [F64],
  errors: [F64?],
  recents: [Recent],
) {
  require task.is_valid(), tuning.is_valid(task.target.size), task.allows(commands)
  require task.allows(next), is_correction(next, task, tuning, commands, errors, recents)

  claim if tuning.max_move is some(furthest) { is_within_reach(next, commands, furthest) }

  furthest = tuning.max_move else return
  fixable = fixable_errors(task, tuning, commands, errors, recents)
  prove every at, command in commands { command - furthest <= next[at] <= command + furthest } by {
    a_step_stays_within_reach(command, 0.0, furthest)
    if smoothed_at(fixable, at, tuning.smoothing, task.wraps) is some(error) {
      a_step_stays_within_reach(command, capped(tuning.gain * error, tuning.max_move), furthest)
    }
  }
}

proof fn a_step_stays_within_reach(command: F64, step: F64, furthest: F64) {
  require -1e100 <= command <= 1e100, 0.0 < furthest <= 1e100

  claim command - furthest <= command <= command + furthest
  claim if -furthest <= step <= furthest {
    command - furthest <= command + step <= command + furthest
  }

  prove command - furthest == command + -furthest
}
