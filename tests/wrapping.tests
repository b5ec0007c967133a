// Tasks that wrap. With a delay, each run begins by showing the one before.

import random
import relearn { Learner, Task, Tuning }
import ./helpers {
  after_levels, daily, daily_curve, late, record_levels, record_trace, restarted, tens, usual,
}

// Lead-ins

test "new commands are run twice, and the lead-in only counts in the report and the last error" {
  var learner = Learner(daily, late)
  level = each(9.5, -999.0)
  expect record_levels(edit learner, [2.0, level]) == [:baseline, :partial]
  expect learner.commands == [4.0; 4] and learner.best_commands == [0.0; 4]
  expect learner.last_error == 10.0 - level and learner.worse_runs == 0
  expect record_levels(edit learner, [9.0, 9.0, 9.0]) == [:improved, :partial, :steady]
  expect learner.commands == [5.0; 4] and learner.report() == [:repeating(1.0); 4]
}

test "what the abandoned commands leave after a retreat isn't taken for a changed machine" {
  var learner = Learner(daily, Tuning { ..late, patience: 1 })
  expect record_levels(edit learner, [2.0, 9.0, 9.0, 5.0, 5.0]).last() == :retreated
  expect record_trace(edit learner, [5.0, 9.0, 9.0, 9.0]) == :partial
  expect record_levels(edit learner, [9.0]) == [:baseline] and learner.tuning.gain == 0.25
}

test "there's no lead-in if the last commands haven't changed" {
  var learner = Learner(daily, late)
  expect record_trace(edit learner, [10.0, 2.0, 2.0, 2.0]) == :baseline
  expect record_trace(edit learner, [10.0, 9.0, 9.0, 9.0]) == :improved
}

test "starting afresh after an edit needs a lead-in" {
  var learner = Learner(daily, late)
  _ = record_levels(edit learner, [2.0, 4.0])
  learner = Learner.resume(learner.save(), Task { ..daily, target: [12.0; 4] })
  expect record_levels(edit learner, [4.0, 0.0]) == [:partial, :baseline]
  expect learner.commands == [6.0; 4]
}

test "a lead-in fills the next run's gaps, but not with a reading that was carried over" {
  var learner = Learner(daily, late)
  _ = record_levels(edit learner, [2.0])
  _ = record_trace(edit learner, [2.0, 8.0, 8.0, 8.0])
  _ = record_trace(edit learner, [none, none, 9.0, 9.0])
  expect learner.commands == [5.0, 4.5, 4.5, 4.0] and learner.last_error == 1.0
}

test "a command stops following its neighbors if its only readings are carried over" {
  var learner = Learner(daily, Tuning { ..late, smoothing: 1 })
  for (others, last) in [(1.0, 1.0), (2.0, 2.0), (3.0, 2.0)] {
    if others > 1.0 { expect record_levels(edit learner, [8.0]) == [:partial] }
    _ = record_trace(edit learner, [none, 8.0, 8.0, 8.0])
    expect learner.commands == [others, others, others, last]
  }

  expect record_levels(edit learner, [8.0]) == [:steady]
  expect learner.commands == [4.0, 4.0, 4.0, 3.0]
}

test "a reading that was carried over is still a recent error, even if it's the only one" {
  var learner = Learner(daily, Tuning { ..late, min_coverage: 1.0 })
  _ = record_levels(edit learner, [9.0])
  for _ in 0..3 { _ = record_trace(edit learner, [none, 9.0, 9.0, 9.0]) }
  learner.retreat()
  expect record_trace(edit learner, [2.0, 9.0, 9.0, 9.0]) == :partial
  expect record_trace(edit learner, [none, 9.0, 9.0, 9.0]) == :partial
}

test "a lead-in doesn't excuse a run that's worse by itself" {
  var learner = Learner(daily, late)
  expect record_levels(edit learner, [8.0, 10.0]) == [:baseline, :partial]
  expect record_trace(edit learner, [none, none, 7.0, none]) == :worse
  expect learner.commands == [1.0; 4] and learner.last_error == 3.0
}

test "a lead-in's bad reading counts against the next run if that misses it, and no later one" {
  var learner = after_levels([8.0], daily, late)
  expect record_trace(edit learner, [9.0, 9.0, 0.0, 9.0]) == :partial
  expect record_trace(edit learner, [9.0, 9.0, none, 9.0]) == :worse
  expect learner.commands == [1.0; 4] and learner.last_error == 1.0
  expect record_levels(edit learner, [9.0]) == [:improved]
  expect learner.commands == [1.5; 4] and learner.best_commands == [1.0; 4]
}

test "a retreat needs no lead-in if no reading comes from the abandoned commands" {
  var learner = after_levels([2.0, 8.0], daily, late)
  learner.retreat()
  expect record_trace(edit learner, [none, none, 2.0, 2.0]) == :baseline
  expect learner.commands == [0.0, 2.0, 2.0, 0.0]

  learner = after_levels([2.0], daily, late)
  learner.retreat()
  expect record_levels(edit learner, [2.0]) == [:baseline]
  expect learner.commands == [2.0; 4]
}

test "a lead-in fills no gaps once the delay is retuned to 0" {
  var learner = after_levels([2.0, 8.0], daily, late)
  learner.retune(usual)
  expect record_trace(edit learner, [9.0, none, 9.0, 9.0]) == :partial
  expect learner.commands == [4.5, 4.0, 4.5, 4.5]
}

test "lead-ins start as soon as a delay is set" {
  var learner = after_levels([2.0], daily, usual)
  learner.retune(late)
  expect record_levels(edit learner, [9.0]) == [:partial] and learner.commands == [4.0; 4]
  expect record_levels(edit learner, [9.0]) == [:improved] and learner.commands == [4.5; 4]
}

// The readings that an aborted run leaves

test "the very first run isn't a lead-in, but an aborted run before it leaves out a cold start" {
  task = Task { ..daily, first_commands: [8.0; 4] }
  cold_start: List<F64?> = [0.0, 8.0, 8.0, 8.0]
  var learner = Learner(task, late)
  expect record_trace(edit learner, cold_start) == :baseline
  expect learner.commands == [9.0, 9.0, 9.0, 13.0]

  learner = Learner(task, late)
  _ = learner.record(:aborted)
  expect record_trace(edit learner, cold_start) == :baseline
  expect learner.commands == [9.0, 9.0, 9.0, 8.0] and learner.last_error == 2.0
}

test "a lead-in still fills the next completed run's gaps after an aborted run" {
  var learner = after_levels([2.0, 8.0], daily, late)
  _ = learner.record(:aborted)
  expect record_trace(edit learner, [0.0, none, 9.0, 9.0]) == :partial
  expect learner.commands == [5.0, 4.5, 4.5, 4.0] and learner.last_error == 1.0
}

test "if the task wraps, the reading that an aborted run leaves in the next teaches nothing" {
  var learner = Learner(daily, late)
  expect record_levels(edit learner, [2.0]) == [:baseline]
  expect learner.record(:aborted) == :ignored
  if each(false, true) {
    before = learner
    expect learner.record(:completed([0.0, none, none, none])) fails :nothing_measured
    expect learner == before
  }

  expect learner.record(:completed([0.0, 9.0, 9.0, 9.0])) == :partial
  expect learner.commands == [4.5, 4.5, 4.5, 4.0] and learner.last_error == 1.0
  expect record_levels(edit learner, [9.0]) == [:improved]
  expect learner.commands == [5.0, 5.0, 5.0, 4.5]
}

test "the readings that are left out follow the latest delay, and outlast a retreat" {
  var learner = Learner(daily, Tuning { ..usual, delay: each(0, 3) })
  _ = learner.record(:aborted)
  learner.retreat()
  learner.retune(Tuning { ..usual, delay: 2 })
  expect learner.record(:completed([0.0, 0.0, 8.0, 8.0])) == :baseline
  expect learner.commands == [1.0, 1.0, 0.0, 0.0] and learner.last_error == 2.0
}

test "a reading that would be left out still has to be a number" {
  var learner = Learner(daily, Tuning { ..usual, delay: 2 })
  _ = learner.record(:aborted)
  before = learner
  bad = each(F64.nan(), 1e101)
  expect learner.record(:completed([bad, 9.0, each(some(9.0), none), none])) fails :unusable_sample(
    0
  )
  expect learner.record(:completed([9.0])) fails :wrong_sample_count(4)
  expect learner == before
}

test "if the task doesn't wrap, every reading after an aborted run counts" {
  var learner = Learner(tens, late)
  _ = learner.record(:aborted)
  expect learner.record(:completed([0.0, none, none, none])) == :baseline
  expect learner.last_error == 10.0
}

test "the readings that an aborted run leaves are missing after a restart, even with a new target" {
  var learner = after_levels([2.0], daily, late)
  _ = learner.record(:aborted)

  var same = restarted(learner, daily)
  expect same.record(:completed([0.0, 9.0, 9.0, 9.0])) == :partial
  expect same.commands == [4.5, 4.5, 4.5, 4.0]

  var edited = restarted(learner, Task { ..daily, target: [12.0; 4] })
  expect edited.commands == [0.0; 4]
  expect edited.record(:completed([0.0, 9.0, 9.0, 9.0])) == :baseline
  expect edited.commands == [1.5, 1.5, 1.5, 0.0] and edited.last_error == 3.0
}

// Long sessions with a simulated machine

// Each sample measures the command that came `delay` before it, times that command's response.
type Machine { responses: List<F64>, pending: List<F64> }

fn Machine.new(learner: Learner, last_response: F64 = 1.0) -> Machine {
  Machine {
    responses: List.filled(learner.commands.size - 1, 1.0) + [last_response],
    pending: List.filled(learner.tuning.delay, 0.0),
  }
}

fn Machine.run(edit self, commands: [F64]) -> List<F64?> {
  var shown = @pending + List.filled_by(commands.size, at => @responses[at] * commands[at])
  @pending = shown.split_off(commands.size)
  shown.map(value => some(value))
}

test "a daily curve is learned across midnight" {
  target = daily_curve().target
  smoothing = each(0, 1)
  var learner = Learner(daily_curve(), Tuning { gain: 0.4, delay: 2, smoothing })
  var machine = Machine(learner), yesterday = learner.commands
  for _ in 0..40 {
    yesterday = learner.commands
    _ = record_trace(edit learner, machine.run(learner.commands))
  }

  // Smoothing hides a ripple from one hour to the next, so that's all that may be left.
  miss = List.filled_by(24, hour => target[hour] - yesterday[(hour + 22) % 24])
  for hour in 0..24 {
    expect (miss[(hour + 23) % 24] + 2.0 * miss[hour] + miss[(hour + 1) % 24]).abs() / 4.0 < 0.001
  }

  if smoothing == 0 { expect learner.last_error is some(error) and error < 0.001 }
}

test "the best daily curve never gets worse on traces that only show their own commands" {
  task = Task { ..daily_curve(), low: -9.0 }
  var learner = Learner(task, Tuning { gain: each(0.5, 0.9, 1.5, -0.5), delay: 2, smoothing: 0 })
  var machine = Machine(learner), best_miss = F64.infinity()
  for _ in 0..30 {
    _ = machine.run(learner.commands)  // This flushes out what the earlier commands left.
    _ = record_trace(edit learner, machine.run(learner.commands))
    miss = List
      .filled_by(24, hour => task.target[(hour + 2) % 24] - learner.best_commands[hour])
      .sum(error => error * error)
    expect miss <= best_miss
    best_miss = miss
  }
}

const hourly = Task { ..daily, target: [10.0; 24], first_commands: [0.0; 24] }

test "with a high gain, the best commands stay good, and learning settles" {
  (task, tuning, tolerance) = each(
    (daily, Tuning { ..late, gain: 1.2 }, 0.01),
    (hourly, Tuning { gain: 1.2, delay: 3 }, 1.5),
    (hourly, Tuning { gain: 3.0, delay: 3 }, 1.5),
    (hourly, Tuning { gain: 1.5, delay: 6 }, 1.5),
  )

  var learner = Learner(task, Tuning { ..tuning, patience: each(1..=3) })
  var machine = Machine(learner)
  for run in 1..=1000 {
    if run >= 100 {
      expect learner.commands.all(command => command.is_near(10.0, tolerance))
    }

    _ = record_trace(edit learner, machine.run(learner.commands))
    expect learner.best_commands.all(command => 0.0 <= command <= 20.0)
  }
}

test "the best commands stay good if the gain is only too high for the last command" {
  var learner = Learner(daily, Tuning { ..late, patience: each(1..=3) })
  var machine = Machine(learner, last_response: 5.0)
  for run in 1..=1000 {
    for at, wanted in [10.0, 10.0, 10.0, 2.0] {
      if run >= 200 { expect learner.commands[at].is_near(wanted, 0.01) }
    }

    _ = record_trace(edit learner, machine.run(learner.commands))
    expect 0.0 <= learner.best_commands[3] <= 5.0
  }
}

type Sample = Int where 0 <= it < 6
type Delay = Int where 1 <= it <= 3
type GapLength = Int where 0 <= it <= 4

test "a change is learned even if its sample is only measured in lead-ins" (
  sample: Sample,
  gap_length: GapLength,
  phase: GapLength,
  delay: Delay,
) {
  task = Task { ..daily, target: [10.0; 6], first_commands: [0.0; 6] }
  var learner = Learner(task, Tuning { ..usual, delay, error_floor: 0.001 })
  var machine = Machine(learner), rng = random.new(1)
  for run in 1..=200 {
    // The noise keeps the last commands changing, so that the lead-ins never end.
    var measured = machine.run(learner.commands.map(command => command + 1e-6 * rng.normal()))
    if run >= 21 {
      measured[sample] = measured[sample].map(value => value - 5.0)
    }

    if (run + phase) % (gap_length + 1) > 0 { measured[sample] = none }
    _ = record_trace(edit learner, measured)
  }

  expect learner.commands[(sample - delay).floor_mod(6)].is_near(15.0, 0.01)
}
