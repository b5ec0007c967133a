# relearn
A motion, a heating cycle or a daily load curve tends to go wrong in the same places every time. This package learns from each run of such a task, and gives you better commands for the next. The method is known as iterative learning control.

Time is divided into equal steps, called *samples*. You supply the *target*, which is the value that you want at each sample, and a first guess at the *commands* to send to your machine. After each run you supply the *trace*, which is what you measured. A sample's *error* is its target minus its measurement, and a sample that wasn't measured is a *gap*.

The learner matches each error with the command that caused it, and averages it with its neighbors. It then *corrects* the command by that error times a factor, called the *gain*. It also keeps the best commands so far. If runs keep getting worse, it *retreats*: it goes back to those commands and halves the gain.

## A first program
Add the package to a Stet program with `stet add PATH-TO-THIS-FOLDER control/relearn`. Put this in src/main.stet, and run it with `stet run src/main.stet`.

```stet
import control/relearn { Learner, Stretch, Task, Tuning }

// This stands in for your machine, which here responds one sample late and 20% short.
// A sample that wasn't measured is none.
fn run_machine(commands: [F64]) -> List<F64?> {
  List.filled_by(commands.size, at => if at == 0 { none } else { some(0.8 * commands[at - 1]) })
}

fn main() {
  task = Task {
    target: [0.0, 0.0, 2.0, 4.0, 4.0, 2.0],
    first_commands: [0.0, 0.0, 0.0, 0.0, 0.0, 0.0],
    low: 0.0,  // Every command stays between these two limits.
    high: 10.0,
    locked: [Stretch { start: 0, end: 1 }],  // Command 0 never changes. The end is left out.
  }

  var learner = Learner(task, Tuning { gain: 0.6, delay: 1, smoothing: 0 })
  for _ in 0..12 {
    measured = run_machine(learner.commands)
    outcome = learner.record(:completed(measured))  // Pass :aborted if the run was stopped.
    if outcome == :retreated { Log.line("the gain is now {learner.tuning.gain}") }
  }

  Console.print(learner.best_commands.map(command => command.to_fixed(1)).join(" "))
  Console.print("{learner.report()[3].name}")
}
```
This prints `0.0 2.5 5.0 5.0 2.5 0.0`, and then `repeating`, since the small error that's left is always on one side of the target. For a larger example, `stet run demo/main.stet` teaches a noisy oven its firing cycle.

## The calls
| Call or field | What it does |
|-|-|
| `Learner(task, tuning)` | Starts from the first commands. It fails with a `TaskError` or a `TuningError` if either is invalid. Every number has to be within ±1e100. |
| `commands`, `best_commands` | Hold the commands to run next, and the ones to fall back on. |
| `record(:completed(trace))` | Learns from a run of `commands`, and returns its outcome. It fails with a `TraceError` if the trace has the wrong length, holds a bad number or has only gaps. |
| `record(:aborted)` | Notes a run that was stopped early. |
| `last_error` | Holds the last completed run's root mean square error. |
| `worse_runs` | Counts the worse runs in a row. |
| `report()` | Says whether each sample's error is `:repeating(median error)`, `:noise(median size)` or `:unknown`. |
| `retreat()` | Retreats now. Call it if the commands are why a run was aborted. |
| `retune(tuning)` | Changes the settings from the next run, and keeps what has been learned. |
| `save()`, `Learner.resume(saved, task)` | Turn the learner into bytes for you to store, and back again. |

## Settings
| Field of `Tuning` | Default | Meaning |
|-|-|-|
| `gain` | | If one unit of command moves the measurement by r, start near 0.5 / r. That's negative for a cooler. |
| `delay` | | A command takes this many samples to show in the trace. |
| `smoothing` | 1 | Each error is averaged with this many samples on each side. More lets in less noise, but fine detail is learned slowly or not at all. |
| `tolerance` | 0.25 | A run is *worse* if its *score*, the root mean square of its errors, is above the best run's by more than this fraction. |
| `error_floor` | 0 | A score of no more than this is never worse. Set it a little above your sensor's noise, or chance will keep lowering the gain. |
| `patience` | 2 | It takes this many worse runs in a row to retreat. |
| `min_coverage` | 0.8 | To become the best, a run has to measure this fraction of the samples that the best is scored on. |
| `report_runs` | 8 | The report covers this many of the latest completed runs. It has to be at least 5. |
| `max_move` | none | A correction moves no command further than this. Choose the largest change that your machine could safely take by mistake. |

## Outcomes
| Outcome | The run | The commands |
|-|-|-|
| `:baseline` | used the best commands, as the first run does, and gave them a new score | are corrected |
| `:improved` | beat the best, and is now the best | are corrected |
| `:steady` | was neither better nor worse | are corrected |
| `:partial` | had too many gaps to become the best, or missed the place where a worse run went wrong | are corrected, except just after a retreat |
| `:worse` | was worse than the best | stay, in case it was a passing disturbance |
| `:retreated` | was worse, and used up the patience | go back to the best |
| `:ignored` | was aborted | stay |

After a retreat, the best commands are run for a new `:baseline`. If those runs use up the patience too, the learner concludes that *the machine has changed*, and takes the last of them as the `:baseline`.

## Tasks that wrap
A task *wraps* if each run leads straight into the next, as days do. Say so by setting its `wraps`. A run's first `delay` samples then show the last commands of the run before.

A run that has a reading from a command that has since changed is a *lead-in*. It's `:partial`, however good or bad it is, and the learner gives you the same commands again. It lends its other readings to that next run, to fill any gaps. So learning usually takes two runs for each correction. Record every run, and call `retreat()` if a lead-in is too bad to repeat.

After an aborted run, the next trace's first `delay` samples count as gaps. The learner assumes that the machine was already running the first commands, so **after a cold start, begin with `record(:aborted)`.**

## Saving and resuming
This program resumes, records one run and saves.

```stet
import control/relearn { Learner, Task, Tuning }
import io

fn run_machine(commands: [F64]) -> List<F64?> { commands.map(command => some(0.8 * command)) }

fn main() {
  task = Task { target: [2.0, 4.0, 2.0], first_commands: [0.0, 0.0, 0.0], low: 0.0, high: 10.0 }
  file: Path = "oven.save"
  var learner = if io.exists(file) {
    Learner.resume(io.read(file), task)
  } else {
    Learner(task, Tuning { gain: 0.6, delay: 0, smoothing: 0 })
  }

  // If a restart cuts this run short, the next start finds it recorded as aborted.
  var cut_short = copy learner
  _ = cut_short.record(:aborted)
  io.save(file, cut_short.save())

  outcome = learner.record(:completed(run_machine(learner.commands)))
  io.save(file, learner.save())
  Console.print("{outcome.name}")
}
```
Started twice, it prints `baseline`, and then `improved`.

Record a run that a restart cut short as aborted, since the learner can't know of it otherwise. Store the bytes in a way that a power cut can't tear, as `io.save` does.

You can resume with an edited task. The next and the best commands are then *fitted* to it: a locked one becomes the task's first command, and one that's outside the limits moves to the nearer limit, whatever `max_move` is. If that changes the best commands, or the target has changed, learning *starts afresh* from the fitted best commands, and forgets every recorded error.

Resuming fails with the first of these that applies:

| Error | Why |
|-|-|
| A `TaskError` | The task is invalid. |
| `SaveError.damaged` | The bytes aren't a whole, undamaged save. |
| `SaveError.unknown_version(version)` | This release only reads saves of versions 1 to 3. |
| `SaveError.another_task` | The task's length, or whether it wraps, has changed. |

## Limits
| What can happen | What you can do |
|-|-|
| A sensor that stays wrong walks its command to a limit, in spite of `max_move`. | Pass none for a reading that can't be true, and keep the limits safe. |
| One wild reading in the first run can make the commands that it spoiled the best. | Pass none for it, or set `max_move`. |
| With `max_move`, a gain that's too high can swing for good, with no retreat. | Retune to a lower gain if `last_error` stops falling and the report shows large `:noise`. |
| A retreat can undo many runs' moves at once, whatever `max_move` is. | Lower `min_coverage` if gaps make most runs `:partial`, so that the best keeps up. |
| A target that's edited before every run is never learned. | Edit it seldom, and only when it has moved enough to matter. |
| A command whose sample is never measured keeps whatever four runs guessed. | Mend the sensor, or lock the command at a value that you trust. |
| A large error that can't be corrected hides worse runs, so there's no retreat. | Give those samples a target that can be reached, or pass none for them. |
| `max_move` can make the overshoot beside an unreachable stretch larger and longer. | Start that stretch's commands at their limit, or lock them. |
| Passing disturbances can wear the gain away, if none has worked since you set it. | Raise `patience` above their length, or record them as aborted. Watch `tuning.gain`, and retune it. |
| If a sensor reads wild once and then dies, the best stays behind, and one more bad run undoes all that was learned since. | Pass none for wild readings. If `worse_runs` stays above 0, call `retreat()` while there's little to lose. |
| With smoothing, a sharp change at a sample that's missing in every other run may be only partly learned. | Retune to a smoothing of 0. |
| With a gain near 2 / r, runs swing without getting worse, so there's no retreat. | Retune to a gain near 0.5 / r. |
| By default, the report calls pure noise repeating at up to 7% of samples. | Trust a stretch of samples more than a lone one. |

A million samples take about 0.1 s a run, and 200 MB. Their save is up to 120 MB with the default report, and saving and resuming it take about half a second.

## What's proved
`stet prove` shows that these hold for every input and every order of calls, apart from what editing the task changes. In a score or a correction, a run includes any readings that its lead-in lent it. Rules about one call are claims on that call, and rules about several are in the files named here.

**Commands** (laws/commands.stet)
- The next and the best commands keep their length and stay within the limits. Locked ones never change.
- A refused trace or tuning changes nothing, and valid input is never refused.
- A command that's free to move is corrected by the gain times its smoothed error, up to `max_move` and the limits. No run moves it further than `max_move`, apart from rounding, unless it causes a retreat.
- No index or integer sum can panic.

**Retreats** (laws/retreats.stet)
- Each run gets the outcome that's described above, and only an `:improved` run replaces the best commands.
- A run is only `:improved` if it's closer to the target than the best at some sample, and only worse if it's further off at one. Where the best run had a gap, another run's error stands in.
- Until the next `:baseline`, a run with a higher score than the best never takes its place. The two are compared where both have readings.
- If a run becomes the best and your next `patience` calls all record worse runs, its commands come back exactly, with half the gain. A lead-in can add one run.
- After a retreat, fewer than `patience` worse runs change neither the commands, the best, its score nor the gain.

**The gain** (laws/gain.stet)
- It never changes sign by itself, and is never further from zero than you last set it.
- A gain has *worked* if it was current when a run was `:improved`, since you last set a different one. When the machine has changed or learning starts afresh, the one furthest from zero that has worked comes back, if any has. Otherwise only a retreat or retuning changes it.

**Gaps** (laws/gaps.stet)
- A gap never counts as zero error, in a correction, a score or the report.
- A command whose sample is a gap can only be corrected by its neighbors' errors. It isn't corrected if the four completed runs before missed that sample too, or if their latest error there pushes it against a limit that it's at.
- Once a `:worse` run starts the count of worse runs, the same readings with more gaps never clear it, except just after a retreat.
- If the five calls after a retreat and any lead-in all record completed runs, they aren't all `:partial`.

**Wrapping and aborted runs** (laws/wrapping.stet)
- The best is never scored by a reading from a command that has since changed, if the very first run follows a run of the first commands or an aborted one.
- A lead-in changes neither the commands, the best, its score, the gain nor `worse_runs`.
- An aborted run changes nothing, except that it leaves those first gaps if the task wraps.

**Saving** (laws/saving.stet and envelope.stet)
- Resuming with the same task gives the saved learner, bit for bit. An edited task is handled as described above.
- Whatever the bytes, resuming never panics. It fails, or gives a learner that keeps all of these rules.
- A save that's cut short, has extra bytes or has any one byte changed is refused.

**The report** (findings.stet)
- If the report's runs measured a sample n times, it's `:unknown` if n is under five. It's `:repeating` if the errors on one side of the target outnumber those on the other by more than 2√n, and their median isn't zero. Otherwise it's `:noise`.
- Errors that are all on one side are never called noise, or reported with the wrong sign.

### Where the proofs stop
- The best commands aren't proved to be good. Each `:baseline` replaces their score, which can get any amount worse, and a score says nothing about the commands behind a gap.
- A retreat may not lower the gain for long, since a disturbance or bad best commands can look like a change in the machine.
- A save's 64-bit checksum catches accidents, but not forgery. A forged save can hold commands that were never learned.
- What's proved about gaps in a correction is for a smoothing of up to 30 million.
- That a new command isn't NaN is checked on every correction, by a panic. Tests with the most extreme numbers don't reach it.

## What's only tested
- Learning converges on simulated machines with lag, noise, gaps, wear and wrong settings. That isn't guaranteed for yours.
- The smoothed error is the weighted mean, apart from rounding. That's only proved for whole numbers up to 1e15 / (smoothing + 1)².
- The report's medians are right, a repeating error has the sign of the side that leads, and noise is seldom called repeating.
- A refused task, tuning or trace gets the right error, as does a save whose state breaks the rules.
- Stored saves of every version can be read, the same calls give the same bytes, and saves take reasonable time and space.
- Sessions that use none of the later rules give the same answers as the release before `max_move`.

The tests also compare the learner with a slow, plain model. `stet test --scripts` runs them, and `sh slow/readme.sh` runs both examples above. NOTES.md has the finer rules.
