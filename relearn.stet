// Improves the commands for a repeated task from the errors of the previous run, and keeps the best
// sequence to fall back on. The method is known as iterative learning control.

pub module

import ./correction { corrected }
import ./errors { errors_of, is_valid_trace }
import ./task
import ./tuning

pub type Task = task.Task
pub type Stretch = task.Stretch
pub type Tuning = tuning.Tuning
pub type TaskError = task.TaskError
pub type TuningError = tuning.TuningError
pub type TraceError = errors.TraceError

// How a run ended. A completed one has a sample for each of the target's, with none for a gap.
pub type Run = completed([F64?]) | aborted

pub type Learner {
  pub readonly task: Task,
  pub readonly tuning: Tuning,
  // The commands to use for the next run.
  pub readonly commands: List<F64>,
}
  claim @task.is_valid() and @tuning.is_valid(@task.target.size)
  claim @task.allows(@commands)
  claim every method { identical(@task, old @task) }

pub fn Learner.new(take task: Task, tuning: Tuning) -> Learner fails TaskError | TuningError {
  claim succeeds == ((old task).is_valid() and tuning.is_valid((old task).target.size))
  claim if succeeds {
    identical(result.task, old task)
      and identical(result.tuning, tuning)
      and identical(result.commands, (old task).first_commands)
  }

  task.check()
  tuning.check(task.target.size)
  Learner { commands: task.first_commands, task, tuning }
}

// Takes the result of running the current commands, and works out the next ones.
pub fn Learner.record(edit self, run: Run) fails TraceError {
  claim fails == (run is :completed(trace) and not is_valid_trace(trace, @task.target.size))
  claim if fails or run is :aborted { identical(self, old self) }

  :completed(measured) = run else return
  run_errors = errors_of(@task.target, measured)
  @commands = corrected(@task, @tuning, @commands, run_errors)
}
