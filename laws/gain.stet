// How the gain can change.

part of proved

// A learner beside its user's own record of the gain. There's a method for each call that changes a
// learner, so the claims hold for every order of calls.
pub type Session { learner: Learner, last_set: F64, worked: List<F64> = [] }
  // The gain never changes sign by itself, and is never further from zero than it was last set.
  claim is_no_stronger(@learner.tuning.gain, @last_set)
  claim every gain in @worked { is_no_stronger(gain, @last_set) }
  claim @learner.remembers_largest_of(@worked)

pub fn Session.new(task: Task, tuning: Tuning) -> Session {
  Session { learner: Learner(task, tuning), last_set: tuning.gain }
}

// When a run shows that the machine has changed, the largest gain that has worked comes back. If
// none has, or the run shows no such thing, only a retreat changes the gain.
pub fn Session.record(edit self, run: Run) -> Outcome {
  spec start = old @learner

  claim if succeeds {
    spec gain = @learner.tuning.gain
    if start.finds_machine_changed(run) and not @worked.is_empty() {
      @worked.has(gain) and every other in @worked { other.abs() <= gain.abs() }
    } else {
      gain == if result == :retreated { start.tuning.gain / 2.0 } else { start.tuning.gain }
    }
  }

  current = @learner.tuning.gain
  prove is_no_stronger(current / 2.0, current)
  outcome = @learner.record(run)
  if outcome == :improved { @worked.push(current) }
  outcome
}

pub fn Session.retreat(edit self) { @learner.retreat() }

pub fn Session.retune(edit self, tuning: Tuning) {
  current = @learner.tuning.gain
  @learner.retune(tuning)
  if tuning.gain != current {
    @last_set = tuning.gain
    @worked.clear()
  }
}

pub fn Session.restarted(self, task: Task) -> Session {
  Session { ..self, learner: Learner.resume(@learner.save(), task) }
}
