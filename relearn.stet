// Improves the commands for a repeated task from the errors of the previous run, and keeps the best
// sequence to fall back on. The method is known as iterative learning control.

pub module

import ./task

pub type Task = task.Task
pub type Stretch = task.Stretch
pub type TaskError = task.TaskError
