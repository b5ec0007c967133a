// Saves a learner as bytes, and resumes it for a task that may have been edited since.

part of relearn

import bytes { Bytes }
import ./envelope { opened, sealed }

const save_version: u32 = 3

pub type SaveError =
  // The bytes aren't a whole, undamaged save, or hold a state that breaks a learner's rules.
  | damaged
  // The save is intact, but this release doesn't know its format.
  | unknown_version(Int)
  // The task's length, or whether it wraps, differs from the saved one's.
  | another_task

SaveError is Shown {
  fn text(self) -> Text {
    match self {
      :damaged => "the bytes aren't a whole, undamaged save"
      :unknown_version(version) => "this release can't read a save of version {version}"
      :another_task => "the save is for a task that differs in its length or in whether it wraps"
    }
  }
}

// What a save holds. Later releases have to go on reading it. Version 2 has no last_commands or
// carried_over, which are read as empty. Version 1 has no max_move either, which is read as none.
//
// Of the task, it has just what's needed to judge an edit. With the locks in it, a short save could
// list enough long stretches to take hours to check.
data Snapshot {
  target: List<F64>,
  wraps: Bool,
  tuning: Tuning,
  commands: List<F64>,
  best_commands: List<F64>,
  worse_runs: Int,
  needs_baseline: Bool,
  follows_abort: Bool,
  working_gain: F64?,
  best_errors: List<F64?>,
  errors_to_beat: List<F64?>,
  row_errors: List<F64?>?,
  history: List<List<F64?>>,
  last_commands: List<F64> = [],
  carried_over: List<List<Bool>> = [],
}

Snapshot is Bytes { is_saved = true }

// Returns bytes for the caller to store, and to pass to resume after a restart.
pub fn Learner.save(self) -> List<u8> {
  claim opened(result) is some(intact)
    and intact.version == save_version
    and bytes.spells(intact.contents, @snapshot())

  sealed(save_version, bytes.encode(@snapshot()))
}

fn Learner.snapshot(self) -> Snapshot {
  claim result.keeps_rules()

  Snapshot {
    target: @task.target,
    wraps: @task.wraps,
    tuning: @tuning,
    commands: @commands,
    best_commands: @best_commands,
    worse_runs: @worse_runs,
    needs_baseline: @needs_baseline,
    follows_abort: @follows_abort,
    working_gain: @working_gain,
    best_errors: @best_errors,
    errors_to_beat: @errors_to_beat,
    row_errors: @row_errors,
    history: @history.errors,
    last_commands: if @last_commands is :known(commands) { commands } else { [] },
    carried_over: @history.carried_over,
  }
}

// Carries on from a save, with its commands fitted to the task as it now stands. If that changes
// the best commands, or the target has changed, learning starts afresh from the fitted best.
pub fn Learner.resume(saved: [u8], take task: Task) -> Learner fails TaskError | SaveError {
  claim never panics
  claim if succeeds { identical(result.task, old task) }
  claim if not (old task).is_valid() {
    fails TaskError
  } else if opened(saved) is some(intact) {
    if intact.version is not 1 | 2 | 3 { fails SaveError.unknown_version(_) }
  } else {
    fails SaveError.damaged
  }

  task.check()
  intact = opened(saved) else fail SaveError.damaged
  if not (1 <= intact.version <= save_version) { fail SaveError.unknown_version(intact.version) }
  snapshot = bytes.try_decode<Snapshot>(intact.contents) else fail SaveError.damaged
  if not snapshot.keeps_rules() { fail SaveError.damaged }
  if snapshot.target.size != task.target.size or snapshot.wraps != task.wraps {
    fail SaveError.another_task
  }

  snapshot.into_learner(task)
}

// Whether a learner could be in this state without breaking its claims.
//
// Any last_commands and carried_over will do. They only decide which readings count, so nothing in
// them is worked into a command or a score. Their lengths don't matter either: a missing command
// counts as having changed, and a reading with no flag is the run's own.
fn Snapshot.keeps_rules(self) -> Bool {
  @tuning.check(@target.size) catch _ { return false }
  if @working_gain is some(gain) {
    if not is_usable(gain) { return false }
    if not (0.0 <= @tuning.gain <= gain or gain <= @tuning.gain <= 0.0) { return false }
  }

  if @follows_abort and not @wraps { return false }
  @target.all(is_usable) and @has_sound_commands() and @has_sound_errors()
}

fn Snapshot.has_sound_commands(self) -> Bool {
  if @commands.size != @target.size or @best_commands.size != @target.size { return false }
  for at, command in @commands {
    best = @best_commands[at]
    if not (is_usable(command) and is_usable(best)) { return false }
    if @needs_baseline and command.bits() != best.bits() { return false }
  }

  true
}

fn Snapshot.has_sound_errors(self) -> Bool {
  length = @target.size
  if not @history.all(past => could_be_errors(past, length)) { return false }
  if @worse_runs < 0 or (@row_errors is none) != (@worse_runs == 0) { return false }
  if @row_errors is some(latest) and not could_be_errors(latest, length) { return false }
  if @best_errors.size != length or @errors_to_beat.size != length { return false }
  for at, error in @best_errors {
    if error is some(known) and @errors_to_beat[at]?.bits() != known.bits() { return false }
  }

  // Until a run has been scored, there's nothing for one to be better or worse than.
  if @errors_to_beat.all(error => error is none) { return @needs_baseline and @worse_runs == 0 }
  not @history.is_empty()
    and could_be_errors(@best_errors, length)
    and could_be_errors(@errors_to_beat, length)
}

fn Snapshot.into_learner(take self, take task: Task) -> Learner {
  proved require @keeps_rules()
  proved require task.is_valid() and task.target.size == @target.size and task.wraps == @wraps

  last_commands = LastCommands.from_saved(@last_commands, @wraps)
  best_commands = task.fitted(@best_commands)
  if task.target != @target or best_commands != @best_commands {
    // The old scores no longer apply.
    return Learner {
      tuning: Tuning { ..@tuning, gain: @working_gain else @tuning.gain },
      commands: best_commands,
      best_commands,
      last_commands,
      follows_abort: @follows_abort,
      working_gain: @working_gain,
      best_errors: List<F64?>.filled(task.target.size, none),
      errors_to_beat: List<F64?>.filled(task.target.size, none),
      task,
    }
  }

  Learner {
    tuning: @tuning,
    commands: task.fitted(@commands),
    best_commands,
    last_error: if @history.last() is some(latest) { root_mean_square(latest) } else { none },
    worse_runs: @worse_runs,
    needs_baseline: @needs_baseline,
    follows_abort: @follows_abort,
    working_gain: @working_gain,
    best_errors: @best_errors,
    errors_to_beat: @errors_to_beat,
    row_errors: @row_errors,
    history: History.from_saved(@history, @carried_over),
    last_commands,
    task,
  }
}

fn LastCommands.from_saved(take saved: List<F64>, wraps: Bool) -> LastCommands {
  if not saved.is_empty() { return :known(saved) }
  if wraps { :unknown } else { :not_needed }
}
