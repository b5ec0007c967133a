// Teaches a simulated oven its firing cycle. The gain starts too high, the thermometer is noisy and
// drops readings, and one run is aborted.

import random
import relearn { Finding, Learner, Stretch, Task, Tuning }

const minutes = 60
const room = 20.0
const purge_minutes = 6  // The heater has to stay off while the fan clears the oven.

// The oven should rest, heat to 200 degrees, hold that and cool a little.
fn wanted_temperature(minute: Int) -> F64 {
  if minute < 5 { return room }
  if minute < 25 { return room + 9.0 * F64(minute - 5) }
  if minute < 45 { 200.0 } else { 200.0 - 4.0 * F64(minute - 45) }
}

fn first_guess(minute: Int) -> F64 {
  if minute < purge_minutes { 0.0 } else { (wanted_temperature(minute) - room) / 3.5 }
}

// Each percent of power is worth 3 degrees in the end, and starts to show after 2 minutes.
fn fire(power: [F64], edit rng: random.Rng) -> List<F64?> {
  var readings = List<F64?>(), temperature = room
  for minute in 0..minutes {
    if minute >= 2 {
      temperature += 0.5 * (room + 3.0 * power[minute - 2] - temperature)
    }

    readings.push(if rng.chance(0.05) { none } else { temperature + 0.5 * rng.normal() })
  }

  readings
}

fn symbol(finding: Finding) -> Str {
  match finding {
    :repeating(error) => if error > 0.0 { "v" } else { "^" }
    :noise(_) => "."
    :unknown => "?"
  }
}

fn main() {
  task = Task {
    target: List.filled_by(minutes, wanted_temperature),
    first_commands: List.filled_by(minutes, first_guess),
    low: 0.0,
    high: 100.0,
    locked: [Stretch { start: 0, end: purge_minutes }],
  }

  var learner = Learner(task, Tuning { gain: 0.9, delay: 2 })
  var rng = random.new(1)
  for run in 1..=20 {
    readings = fire(learner.commands, edit rng)
    outcome = learner.record(if run == 6 { :aborted } else { :completed(readings) })
    var line = "run {run.zero_pad(2)}  gain {learner.tuning.gain.to_fixed(2)}  {outcome.name}"
    if outcome != :ignored and learner.last_error is some(error) {
      line = "{line.pad_end(30)} error {error.to_fixed(1)}"
    }

    Console.print(line)
  }

  Console.print("\nEach minute is too cold (v), too hot (^), only noisy (.) or unknown (?):")
  Console.print(learner.report().map(finding => "{symbol(finding)}").join(""))
}
