// A million samples, smoothed over a tenth of them, have to be learned in reasonable time.

import relearn { Learner, Stretch, Task, Tuning }

const length = 1_000_000
const delay = 1000

fn main() {
  task = Task {
    target: List.filled(length, 8.0),
    first_commands: List.filled(length, 0.0),
    low: 0.0,
    high: 10.0,
    locked: [Stretch { start: 0, end: 10 }],
    wraps: true,
  }

  var learner = Learner(task, Tuning { gain: 0.5, delay, smoothing: length / 10 })
  for run in 0..19 {
    measured = List.filled_by(length, at => {
      is_missing = (at + run) % 10 == 0
      if is_missing { none } else { some(learner.commands[(at - delay).floor_mod(length)]) }
    })

    outcome = learner.record(:completed(measured))
    is_expected = if run % 2 == 1 { outcome == :partial } else { outcome is :baseline | :improved }
    if not is_expected { panic("run {run} was {outcome.name}") }
  }

  // The ten runs that aren't lead-ins each halve the error, gaps or not.
  if learner.commands[..10].any(command => command != 0.0) { panic("a locked command changed") }
  if learner.commands[10..].any(command => command != 8.0 - 8.0 / 1024.0) {
    panic("it didn't learn")
  }

  if learner.report().any(finding => finding is not :repeating(_)) { panic("the report is wrong") }

  start = Clock.monotonic()
  saved = learner.save()
  resumed = Learner.resume(saved, task)
  elapsed = Clock.monotonic() - start
  if elapsed >= 5s { panic("saving and resuming took {elapsed}") }
  if resumed != learner { panic("a restart changed the learner") }

  lowered = Learner.resume(saved, Task { ..task, high: 7.0 })
  if lowered.commands[10..].any(command => command != 7.0) { panic("the new limit didn't apply") }

  // A run is aborted, and the machine then reads 1 too low.
  _ = learner.record(:aborted)
  learner.retreat()
  cold_start = List.filled_by(length, at => some(if at < delay { 0.0 } else { 7.0 }))
  if learner.record(:completed(cold_start)) != :worse or learner.last_error != 1.0 {
    panic("the run after the aborted one was misjudged")
  }

  outcome = learner.record(:completed(List.filled(length, some(7.0))))
  if outcome != :baseline or learner.tuning.gain != 0.5 { panic("the gain didn't come back") }

  // One wild reading is smoothed over many commands, and none of them moves further than max_move.
  var gentle = Learner(task, Tuning { ..learner.tuning, max_move: 0.25 })
  var wild = List.filled(length, some(8.0))
  wild[length / 2] = -1e100
  _ = gentle.record(:completed(wild))
  if gentle.commands.max() != 0.25 { panic("max_move didn't apply") }
}
