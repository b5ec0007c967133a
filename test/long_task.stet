// Checks a task of a million samples, smoothed over a tenth of them, in reasonable time: learning,
// the report, saving, an aborted run and max_move.

import relearn { Learner, Stretch, Task, Tuning }

const length = 1_000_000
const delay = 1000
const tuning = Tuning { gain: 0.5, delay, smoothing: length / 10 }

fn main() {
  task = Task {
    target: List.filled(length, 8.0),
    first_commands: List.filled(length, 0.0),
    low: 0.0,
    high: 10.0,
    locked: [Stretch { start: 0, end: 10 }],
    wraps: true,
  }

  var learner = Learner(task, tuning)
  check_learning(edit learner)
  check_saving(learner)
  check_aborted_run(edit learner)
  check_max_move(task)
}

fn check_learning(edit learner: Learner) {
  for run in 0..19 {
    measured = List.filled_by(length, at => {
      is_missing = (at + run) % 10 == 0
      if is_missing { none } else { some(learner.commands[(at - delay).floor_mod(length)]) }
    })

    outcome = learner.record(:completed(measured))
    is_expected = if run % 2 == 1 { outcome == :partial } else { outcome is :baseline | :improved }
    if not is_expected { panic("run {run} was {outcome.name}") }
  }

  // The ten runs that aren't lead-ins each halve the error, gaps or not.
  if learner.commands[..10].any(command => command != 0.0) { panic("a locked command changed") }
  if learner.commands[10..].any(command => command != 8.0 - 8.0 / 1024.0) {
    panic("it didn't learn")
  }

  if learner.report().any(finding => finding is not :repeating(_)) { panic("the report is wrong") }
}

fn check_saving(trained: Learner) {
  start = Clock.monotonic()
  saved = trained.save()
  resumed = Learner.resume(saved, trained.task)
  elapsed = Clock.monotonic() - start
  if elapsed >= 5s { panic("saving and resuming took {elapsed}") }
  if resumed != trained { panic("a restart changed the learner") }

  lowered = Learner.resume(saved, Task { ..trained.task, high: 7.0 })
  if lowered.commands[10..].any(command => command != 7.0) { panic("the new limit didn't apply") }
}

// A run is aborted, and the machine then reads 1 too low.
fn check_aborted_run(edit trained: Learner) {
  _ = trained.record(:aborted)
  trained.retreat()
  cold_start = List.filled_by(length, at => some(if at < delay { 0.0 } else { 7.0 }))
  if trained.record(:completed(cold_start)) != :worse or trained.last_error != 1.0 {
    panic("the run after the aborted one was misjudged")
  }

  outcome = trained.record(:completed(List.filled(length, some(7.0))))
  if outcome != :baseline or trained.tuning.gain != 0.5 { panic("the gain didn't come back") }
}

// One wild reading is smoothed over many commands, and none of them moves further than max_move.
fn check_max_move(task: Task) {
  var gentle = Learner(task, Tuning { ..tuning, max_move: 0.25 })
  var wild = List.filled(length, some(8.0))
  wild[length / 2] = -1e100
  _ = gentle.record(:completed(wild))
  if gentle.commands.max() != 0.25 { panic("max_move didn't apply") }
}
