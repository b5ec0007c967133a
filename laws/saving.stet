// Saving and resuming.

part of proved

// A learner that's resumed with the same task is the saved one in every field, bit for bit, so it
// answers every later call alike.
pub fn a_restart_changes_nothing(learner: Learner) -> Learner {
  claim succeeds and identical(result, learner)

  Learner.resume(learner.save(), learner.task)
}

// A save suits any valid task that has its length and wraps as it does. The commands are fitted,
// and the scores are kept exactly if they still apply.
pub fn an_edit_keeps_what_still_applies(learner: Learner, task: Task) -> Learner {
  claim succeeds
    == (task.is_valid()
      and task.target.size == learner.task.target.size
      and task.wraps == learner.task.wraps)
  claim if fails and task.is_valid() { fails SaveError.another_task }
  claim if succeeds {
    identical(result.task, task) and task.is_fit_of(result.best_commands, learner.best_commands)
  }

  claim if succeeds {
    if task.target == learner.task.target and result.best_commands == learner.best_commands {
      task.is_fit_of(result.commands, learner.commands) and result.carries_on_from(learner)
    } else {
      result.starts_afresh_from(learner)
    }
  }

  Learner.resume(learner.save(), task)
}
