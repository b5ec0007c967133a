// Laws about several calls. Each function makes the calls as a user would, and is proved to return
// true for every input.

import ./errors { errors_in, is_valid_trace }
import ./relearn { Learner }
import ./scoring { verdict_on }

// Takes a learner in any state, and a run with no gaps that becomes its best. If the runs after
// that are all worse than it, then within the patience the commands that it used are back.
// The gain is halved too, unless the good run left nothing to correct.
pub fn worse_runs_bring_back_the_best(start: Learner, good: [F64?], later: [List<F64?>]) -> Bool {
  spec target = start.task.target

  proved require later.size == start.tuning.patience
  proved require is_valid_trace(good, target.size) and good.all(sample => sample is not none)
  proved require every trace in later {
    is_valid_trace(trace, target.size)
      and verdict_on(errors_in(target, trace), errors_in(target, good), start.tuning) == :worse
  }

  claim succeeds and result

  var learner = start
  if learner.record(:completed(good)) is not :baseline | :improved { return true }
  if learner.commands == start.commands { return true }

  for at, trace in later {
    invariant at < start.tuning.patience and learner.worse_runs == at
    invariant identical(learner.tuning, start.tuning) and identical(learner.task.target, target)
    invariant learner.best_commands == start.commands and learner.commands != start.commands
    invariant learner.has_to_beat(errors_in(target, good))

    if learner.record(:completed(trace)) == :retreated {
      return learner.commands == start.commands and learner.tuning.gain == start.tuning.gain / 2.0
    }
  }

  false
}
