# relearn
A motion, a heating cycle or a daily load curve tends to go wrong in the same places every time. This package improves the whole command sequence from the errors of the previous run, a method known as iterative learning control. It shifts the errors back by the response delay, smooths them and folds them into the next run's commands. It keeps the best sequence, and retreats to it with half the gain if runs get worse.

Add it to a Stet program with `stet add PATH-TO-THIS-FOLDER control/relearn`.

```stet
import control/relearn { Learner, Stretch, Task, Tuning }

// This stands in for your machine, which here responds one sample late and 20% short.
// A sample that wasn't measured is none.
fn run_machine(commands: [F64]) -> List<F64?> {
  List.filled_by(commands.size, at => if at == 0 { none } else { some(0.8 * commands[at - 1]) })
}

fn main() {
  task = Task {
    target: [0.0, 0.0, 2.0, 4.0, 4.0, 2.0],
    first_commands: [0.0, 0.0, 0.0, 0.0, 0.0, 0.0],
    low: 0.0,
    high: 10.0,
    locked: [Stretch { start: 0, end: 1 }],
  }

  var learner = Learner(task, Tuning { gain: 0.6, delay: 1, smoothing: 0 })
  for _ in 0..12 {
    measured = run_machine(learner.commands)
    outcome = learner.record(:completed(measured))  // Pass :aborted if the run was stopped.
    if outcome == :retreated { Log.line("the gain is now {learner.tuning.gain}") }
  }

  Console.print(learner.best_commands.map(command => command.to_fixed(1)).join(" "))
  Console.print("{learner.report()[3].name}")
}
```
This prints `0.0 2.5 5.0 5.0 2.5 0.0`, and then `repeating`, since the small error that's left is always on one side. demo/main.stet teaches a noisy oven its firing cycle. Build it with `stet build demo/main.stet -o oven`.

## The learner
| Call or field | What it does |
|-|-|
| `Learner(task, tuning)` | Starts from the task's first commands, or fails with a `TaskError` or a `TuningError`. |
| `commands` | The sequence to run next. |
| `record(:completed(measured))` | Learns from a run of `commands`, and returns an outcome. It fails with a `TraceError` if the trace has the wrong length, holds NaN or has no samples at all. |
| `record(:aborted)` | Changes nothing. |
| `report()` | Gives `:repeating(median error)`, `:noise(median size)` or `:unknown` for each sample. |
| `best_commands`, `last_error` | The sequence to fall back on, and the last completed run's root mean square error. |
| `retreat()` | Restores the best commands and halves the gain. Call it if the commands are why a run was aborted. |
| `retune(tuning)` | Changes the settings, and keeps what has been learned. |

An error is the target minus the measurement. A `Stretch` leaves out its `end`. Set the task's `wraps` if each run leads straight into the next, as days do. Every number has to be within ±1e100, so that its square fits in an F64. The package saves nothing, so to carry on after a restart, keep `best_commands` and the gain, and start a new learner from them.

| Outcome | The run | The next commands |
|-|-|-|
| `:baseline` | used the best commands, as the first run does, and set the error to beat | are corrected |
| `:improved` | beat the best, and is now the best | are corrected |
| `:steady` | was no better, but within the tolerance | are corrected |
| `:partial` | wasn't worse, but had too many gaps to become the best | are corrected |
| `:worse` | was worse than the best | stay, in case it was a passing disturbance |
| `:retreated` | was worse once too often | are the best ones, and the gain is halved |
| `:ignored` | was aborted | stay |

## Tuning
| Setting | Default | Meaning |
|-|-|-|
| `gain` | | How far a command moves for each unit of error. If one unit of command moves the measurement by r, start near 0.5 / r, which is negative for a cooler. Near 2 / r, the runs swing without getting worse, so no retreat will mend that. |
| `delay` | | How many samples pass before a command shows in the measurement. |
| `smoothing` | 1 | How many samples on each side an error is averaged with. More lets in less noise, but finer detail is learned slowly or not at all. |
| `tolerance` | 0.25 | A run is worse if its error is above the best run's by more than this fraction. |
| `error_floor` | 0 | A run whose error is no more than this is never worse. Set it a little above your sensor's noise, or chance will keep lowering the gain once there's nothing left to learn. |
| `patience` | 2 | How many worse runs in a row it takes to retreat. |
| `min_coverage` | 0.8 | To become the best, a run has to measure this fraction of the samples that the best is scored on. Lower it if most runs are `:partial`. |
| `report_runs` | 8 | How many of the latest completed runs the report covers. A sample is `:unknown` unless five of them measured it. |

The report is a sign test: an error repeats if it's on one side of the target more often than chance would explain. By default it calls pure noise repeating at up to 7% of samples, so trust a stretch more than a lone sample.

A run takes time in proportion to its length, whatever the smoothing. A million samples take about 0.1 s a run, and 200 MB.

## What's proved
These hold for every input and every order of calls.
- The next commands and the best commands always have the target's length and stay within the limits. In a locked stretch, they're the first commands, bit for bit.
- An aborted run, a refused trace and a refused tuning change nothing at all. Valid input is never refused.
- A retreat restores the best commands bit for bit, and halves the gain. Recording a run only ever replaces the best commands with those that were just run, and then says `:improved`.
- A missing sample gives a missing error. A sample's finding is `:unknown` exactly when it's given fewer than five errors, and is never `:noise` if they're all on one side.
- No index or integer sum can panic.

That a new command isn't NaN is checked at run time, on every correction.

## What's only tested
The shifting and smoothing, which run counts as the best or as worse, when a retreat happens, and the rest of the report are tested against a plain model. That includes leaving missing errors out of corrections, scores and the report. Convergence is tested on simulated machines with lag, noise, gaps, wear and wrong settings. It depends on your machine and tuning, and isn't guaranteed.
