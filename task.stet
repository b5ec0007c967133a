// The job that repeats, as the user describes it before the first run.

// Errors are squared, summed and multiplied by the gain. Below this size, none of that can overflow
// an F64.
pub const max_magnitude = 1e100

// The samples from start up to, but not including, end.
pub data Stretch { start: Int, end: Int }

pub data Task {
  // The trace that each run should follow.
  target: List<F64>,
  // The commands for the first run, one for each sample of the target.
  first_commands: List<F64>,
  // The limits of every command.
  low: F64,
  high: F64,
  // The commands in these stretches keep their first values.
  locked: List<Stretch> = [],
  // Whether each run leads straight into the next, as days do, so that the last commands show up in
  // the first samples.
  wraps: Bool = false,
}

pub type TaskError =
  | empty_target
  | unusable_target(Int)
  | unusable_limits
  | wrong_command_count(Int)
  | command_outside_limits(Int)
  | bad_stretch(Stretch)

TaskError is Shown {
  fn text(self) -> Text {
    match self {
      :empty_target => "the target has no samples"
      :unusable_target(at) => "sample {at} of the target isn't a number within ±{max_magnitude}"
      :unusable_limits => "the limits must be numbers within ±{max_magnitude}, with low <= high"
      :wrong_command_count(needed) => "the target needs {needed} commands, one for each sample"
      :command_outside_limits(at) => "command {at} is outside the limits"
      :bad_stretch(stretch) => "{stretch.start}..{stretch.end} isn't a stretch of the commands"
    }
  }
}

// This is false for NaN and the infinities too.
pub fn is_usable(number: F64) -> Bool { -max_magnitude <= number <= max_magnitude }

internal fn Task.check(self) fails TaskError {
  claim succeeds == @is_valid()

  length = @target.size
  if length == 0 { fail :empty_target }
  if @target.find_where(value => not is_usable(value)) is some(at) { fail :unusable_target(at) }
  if not (is_usable(@low) and is_usable(@high) and @low <= @high) { fail :unusable_limits }
  if @first_commands.size != length { fail :wrong_command_count(length) }
  for at, command in @first_commands {
    if not (@low <= command <= @high) { fail :command_outside_limits(at) }
  }

  for stretch in @locked {
    if not (0 <= stretch.start <= stretch.end <= length) { fail :bad_stretch(stretch) }
  }
}

pub spec fn Task.is_valid(self) -> Bool {
  @target.size > 0
    and (every value in @target { -1e100 <= value <= 1e100 })
    and -1e100 <= @low <= @high <= 1e100
    and @first_commands.size == @target.size
    and (every command in @first_commands { @low <= command <= @high })
    and every stretch in @locked { 0 <= stretch.start <= stretch.end <= @target.size }
}

// Says for each command whether it's locked.
internal fn Task.locks(self) -> List<Bool> {
  proved require @is_valid()

  claim result.size == @target.size
  claim every at, is_locked in result { is_locked == @is_locked(at) }

  var locks = List.filled(@target.size, false)
  for stretch in @locked { locks[stretch.start..stretch.end].fill(true) }

  locks
}

// Changes commands that were learned for another version of the task, as little as this one allows.
internal fn Task.fitted(self, commands: [F64]) -> List<F64> {
  proved require @is_valid() and commands.size == @target.size
  proved require every command in commands { is_usable(command) }

  claim @is_fit_of(result, commands) and @allows(result)

  // Nothing that was learned is lost to a task that allows it.
  claim if @allows(commands) { identical(result, commands) }

  locks = @locks()
  List.filled_by(commands.size, at => {
    if locks[at] { @first_commands[at] } else { commands[at].clamp(@low, @high) }
  })
}

pub spec fn Task.is_fit_of(self, fitted: [F64], commands: [F64]) -> Bool {
  fitted.size == commands.size == @first_commands.size and every at, command in commands {
    if @is_locked(at) {
      identical(fitted[at], @first_commands[at])
    } else if command < @low {
      identical(fitted[at], @low)
    } else if command > @high {
      identical(fitted[at], @high)
    } else {
      identical(fitted[at], command)
    }
  }
}

pub spec fn Task.is_locked(self, at: Int) -> Bool {
  any stretch in @locked { stretch.start <= at < stretch.end }
}

// Whether a sequence has the right length, is within the limits and leaves the locked stretches as
// they were at first.
pub spec fn Task.allows(self, commands: [F64]) -> Bool {
  commands.size == @target.size
    and commands.size == @first_commands.size
    and (every command in commands { @low <= command <= @high })
    and every at, command in commands {
      if @is_locked(at) { identical(command, @first_commands[at]) }
    }
}
