// Runs the package in a loop with simulated machines.

import math { tau }
import random
import relearn { Learner, Outcome, Stretch, Task, Tuning }
import ./helpers { daily_curve }

const length = 200

// A machine that follows its commands late and gradually, from a state of rest.
data Machine {
  response: F64 = 1.0,
  delay: Int = 3,
  lag: F64 = 0.5,
  offset: F64 = 0.0,
  noise: F64 = 0.0,
  gap_chance: F64 = 0.0,
}

fn Machine.run(self, commands: [F64], edit rng: random.Rng) -> List<F64?> {
  var trace = List<F64?>(), state = 0.0
  for at in 0..commands.size {
    if at >= @delay {
      state = @lag * state + (1.0 - @lag) * @response * commands[at - @delay]
    }

    reading = state + @offset * hump(at) + @noise * rng.normal()
    trace.push(if rng.chance(@gap_chance) { none } else { reading })
  }

  trace
}

// This rises smoothly from 0 to 1 and back, after a rest that's longer than any delay here.
fn hump(at: Int) -> F64 {
  if at < 20 { 0.0 } else { (1.0 - (tau * F64(at - 20) / F64(length - 20)).cos()) / 2.0 }
}

fn hump_task() -> Task {
  Task {
    target: List.filled_by(length, hump),
    first_commands: List.filled(length, 0.0),
    low: -5.0,
    high: 5.0,
  }
}

fn practice(edit learner: Learner, machine: Machine, runs: Int) -> List<Outcome> {
  var rng = random.new(7), outcomes = List<Outcome>()
  for _ in 0..runs {
    outcomes.push(learner.record(:completed(machine.run(learner.commands, edit rng))))
  }

  outcomes
}

// The largest miss in a stretch of the trace, without the sensor's noise or gaps.
fn worst_miss(commands: [F64], machine: Machine, start: Int = 0, end: Int = length) -> F64 {
  var rng = random.new(0), worst = 0.0
  trace = Machine { ..machine, noise: 0.0, gap_chance: 0.0 }.run(commands, edit rng)
  for at in start..end {
    worst = max(worst, (hump(at) - (trace[at] else panic("no gaps"))).abs())
  }

  worst
}

test "a machine that heats or cools learns its trace, and every run is better" {
  response = each(2.0, -2.0)
  machine = Machine { response }
  var learner = Learner(hump_task(), Tuning { gain: 0.5 / response, delay: 3 })
  expect practice(edit learner, machine, 20)[1..].all(outcome => outcome == :improved)
  expect worst_miss(learner.commands, machine) < 0.001
}

test "a trace is learned through noise and gaps" {
  machine = Machine { noise: 0.02, gap_chance: each(0.1, 0.6) }
  var learner = Learner(hump_task(), Tuning { gain: 0.5, delay: 3, smoothing: 8 })
  _ = practice(edit learner, machine, 20)
  expect worst_miss(learner.commands, machine) < 0.03
}

test "with max_move, a wild reading doesn't throw the machine, and it still learns its trace" {
  var learner = Learner(hump_task(), Tuning { gain: 0.5, delay: 3, max_move: 0.1 })
  var rng = random.new(7)
  var measured = Machine {}.run(learner.commands, edit rng)
  measured[100] = -999.0
  _ = learner.record(:completed(measured))
  expect learner.commands.max() == 0.1
  expect practice(edit learner, Machine {}, 25).all(outcome => outcome == :improved)
  expect worst_miss(learner.commands, Machine {}) < 0.001
}

test "a gain that's far too high is lowered until the runs converge" {
  var learner = Learner(hump_task(), Tuning { gain: each(3.0, 6.0, 10.0), delay: 3 })
  _ = practice(edit learner, Machine {}, 30)
  expect learner.tuning.gain <= 2.0
  expect worst_miss(learner.best_commands, Machine {}) < 0.01
}

// At twice the ideal gain, each correction overshoots by as much as it mends. The runs then get
// neither worse nor much better, so nothing lowers the gain again.
test "a gain that's halved to twice the ideal swings, but does no worse than the first run" {
  var learner = Learner(hump_task(), Tuning { gain: 8.0, delay: 3 })
  _ = practice(edit learner, Machine {}, 30)
  expect learner.tuning.gain == 2.0
  expect worst_miss(learner.commands, Machine {}) < 1.0
}

test "a gain of the wrong sign never displaces the first commands" {
  var learner = Learner(hump_task(), Tuning { gain: -0.5, delay: 3 })
  expect practice(edit learner, Machine {}, 50).has(:retreated)
  expect learner.best_commands == learner.task.first_commands
}

test "a wrong delay doesn't let the errors run away" {
  var learner = Learner(hump_task(), Tuning { gain: 0.8, delay: 12 })
  expect practice(edit learner, Machine {}, 300).has(:retreated)
  expect worst_miss(learner.commands, Machine {}) < 0.1
}

test "a trace is learned again after the machine has changed" {
  var learner = Learner(hump_task(), Tuning { gain: 0.5, delay: 3 })
  _ = practice(edit learner, Machine {}, 15)
  worn = Machine { offset: -0.3 }
  expect practice(edit learner, worn, 30).count(outcome => outcome == :retreated) == 1
  expect worst_miss(learner.commands, worn) < 0.001
}

test "a stretch that's locked or out of reach doesn't spoil the trace beside it" {
  machine = Machine { lag: 0.0 }
  locked = Task { ..hump_task(), locked: [Stretch { start: 67, end: 147 }] }
  task = each(locked, Task { ..hump_task(), high: 0.7 })
  var learner = Learner(task, Tuning { gain: 0.5, delay: 3, smoothing: 4 })
  expect not practice(edit learner, machine, 200).has(:retreated)
  expect worst_miss(learner.commands, machine, end: 70) < 0.002
  expect worst_miss(learner.commands, machine, start: 150) < 0.002
}

test "the report picks out the stretch that learning can't mend" {
  task = Task { ..hump_task(), locked: [Stretch { start: 97, end: 117 }] }
  var learner = Learner(task, Tuning { gain: 0.5, delay: 3, smoothing: 2 })
  _ = practice(edit learner, Machine { lag: 0.0, noise: 0.02 }, 25)
  report = learner.report()
  expect report[100..120].all(finding => finding is :repeating(error) and error > 0.9)
  expect report.count(finding => finding is :noise(size) and size < 0.06) >= 165
}

test "an error floor keeps a year of noise from wearing the gain away" {
  var learner = Learner(daily_curve(), Tuning { gain: 0.5, delay: 0, error_floor: 0.02 })
  var rng = random.new(1)
  for _ in 0..365 {
    measured = learner.commands.map(command => some(command + 0.01 * rng.normal()))
    _ = learner.record(:completed(measured))
  }

  expect learner.tuning.gain == 0.5
}

test "a weakened machine is learned, even after noise has worn the gain away" {
  target = List.filled_by(24, at => 5.0 + 3.0 * (tau * F64(at) / 24.0).sin())
  task = Task { target, first_commands: List.filled(24, 0.0), low: 0.0, high: 20.0 }
  var learner = Learner(task, Tuning { gain: 0.5, delay: 0 })
  var rng = random.new(each(1..=5))
  for run in 0..750 {
    response = if run < 700 { 1.0 } else { 0.8 }
    measured = learner.commands.map(command => some(response * command + 0.1 * rng.normal()))
    _ = learner.record(:completed(measured))
  }

  misses = List.filled_by(24, at => target[at] - 0.8 * learner.commands[at])
  expect (misses.sum(miss => miss * miss) / 24.0).sqrt() < 0.1
}

fn bits_of(commands: [F64]) -> List<u64> { commands.map(command => command.bits()) }

test "a noisy oven learns just the same, bit for bit, with a restart before each of 600 runs" {
  (gap_chance, has_odd_readings) = each((0.0, false), (0.15, false), (0.15, true))
  oven = Machine { noise: 0.02, gap_chance }
  task = Task {
    target: List.filled_by(30, at => hump(6 * at)),
    first_commands: List.filled(30, -0.0),
    low: 0.0,
    high: 5.0,
    locked: [Stretch { start: 0, end: 2 }],
  }

  var learner = Learner(task, Tuning { gain: 0.9, delay: 3 }), twin = copy learner
  var rng = random.new(7), outcomes = Set<Outcome>()
  for _ in 0..600 {
    learner = Learner.resume(learner.save(), task)
    var measured = oven.run(learner.commands, edit rng)
    for odd in [-0.0, 5e-324, 1e100] {
      if has_odd_readings and rng.chance(0.1) { measured[rng.below(measured.size)] = odd }
    }

    outcome = learner.record(:completed(measured))
    expect outcome == twin.record(:completed(measured))
    expect bits_of(learner.commands) == bits_of(twin.commands)
    outcomes.add(outcome)
  }

  expect learner == twin and learner.save() == twin.save()
  expect outcomes.has(:improved) and outcomes.has(:retreated)
}
