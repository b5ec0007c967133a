# relearn
A motion, a heating cycle or a daily load curve tends to go wrong in the same places every time. This package improves the whole command sequence from the errors of the previous run, a method known as iterative learning control. It shifts the errors back by the response delay, smooths them and folds them into the next run's commands. It keeps the best sequence, and retreats to it with half the gain if runs get worse.

Add it to a Stet program with `stet add PATH-TO-THIS-FOLDER control/relearn`.

```stet
import control/relearn { Learner, Stretch, Task, Tuning }

// This stands in for your machine, which here responds one sample late and 20% short.
// A sample that wasn't measured is none.
fn run_machine(commands: [F64]) -> List<F64?> {
  List.filled_by(commands.size, at => if at == 0 { none } else { some(0.8 * commands[at - 1]) })
}

fn main() {
  task = Task {
    target: [0.0, 0.0, 2.0, 4.0, 4.0, 2.0],
    first_commands: [0.0, 0.0, 0.0, 0.0, 0.0, 0.0],
    low: 0.0,
    high: 10.0,
    locked: [Stretch { start: 0, end: 1 }],
  }

  var learner = Learner(task, Tuning { gain: 0.6, delay: 1, smoothing: 0 })
  for _ in 0..12 {
    measured = run_machine(learner.commands)
    outcome = learner.record(:completed(measured))  // Pass :aborted if the run was stopped.
    if outcome == :retreated { Log.line("the gain is now {learner.tuning.gain}") }
  }

  Console.print(learner.best_commands.map(command => command.to_fixed(1)).join(" "))
  Console.print("{learner.report()[3].name}")
}
```
This prints `0.0 2.5 5.0 5.0 2.5 0.0`, and then `repeating`, since the small error that's left is always on one side. demo/main.stet teaches a noisy oven its firing cycle. Build it with `stet build demo/main.stet -o oven`.

## The learner
| Call or field | What it does |
|-|-|
| `Learner(task, tuning)` | Starts from the task's first commands, or fails with a `TaskError` or a `TuningError`. |
| `commands` | The sequence to run next. |
| `record(:completed(measured))` | Learns from a run of `commands`, and returns an outcome. It fails with a `TraceError` if the trace has the wrong length, holds NaN or has no samples that count. |
| `record(:aborted)` | Teaches nothing. If the task wraps, the next accepted trace's first `delay` samples show the aborted run, so they count as missing, by the delay in force then. They still have to be valid. |
| `report()` | Gives `:repeating(median error)`, `:noise(median size)` or `:unknown` for each sample. |
| `best_commands`, `last_error` | The sequence to fall back on, and the last completed run's root mean square error. |
| `retreat()` | Restores the best commands, halves the gain and restarts the count of worse runs. Call it if the commands are why a run was aborted. |
| `retune(tuning)` | Changes the settings, and keeps what has been learned. A gain other than the current one forgets the gains that have worked. |
| `save()` | Returns the learner as bytes, for you to store. It changes nothing and never fails, and the same calls give the same bytes. |
| `Learner.resume(saved, task)` | Carries on from those bytes, with the saved tuning and the task as it now stands, or fails with a `TaskError` or a `SaveError`. |

An error is the target minus the measurement. A `Stretch` leaves out its `end`. Set the task's `wraps` if each run leads straight into the next, as days do. Every number has to be within ±1e100, so that its square fits in an F64.

| Outcome | The run | The next commands |
|-|-|-|
| `:baseline` | set the error to beat, since it was the first, settled a retreat (see below), or was another of the best commands that wasn't partial or worse | are corrected |
| `:improved` | beat the best, and is now the best | are corrected |
| `:steady` | was no better, but within the tolerance | are corrected |
| `:partial` | wasn't worse, but had too many gaps to become the best, or missed the place where a worse run went wrong | are corrected, but stay just after a retreat |
| `:partial` | was a lead-in (see "Tasks that wrap") | stay |
| `:worse` | was worse than the best | stay, in case it was a passing disturbance |
| `:retreated` | was worse once too often | are the best ones, and the gain is halved |
| `:ignored` | was aborted | stay |

After a retreat, the first completed run that isn't worse or a lead-in is the `:baseline`, unless its gaps may hide what went wrong (see "Missing samples"). Worse runs get the usual patience. The one that uses it up shows that the machine has changed, and is the `:baseline`, never another retreat.

When the machine has changed, the gain goes back to the one furthest from zero that has worked, and that run's correction uses it. A gain has worked if it was the current one when a run was `:improved`. If none has, the gain stays. Apart from that, it only rises by itself when an edited task starts afresh, so a drift that's too slow to make runs worse doesn't bring it back. An `error_floor` keeps noise from wearing it down.

## Tasks that wrap
If the task wraps and has a delay, a run's first `delay` samples show the last commands of the run before. So there's one more rule: **a run that has a reading from a command that has since changed isn't judged, and its commands are run again.**

Such a run is a *lead-in*. It's `:partial`, however good or bad it is, and counts in the report and `last_error`. It changes neither the commands, the best, its score, the gain nor `worse_runs`. A correction, a retreat or an edit that changes the last `delay` commands is usually followed by one, so learning takes two runs for each correction, and a retreat comes one run later. Record every run, and call `retreat()` if a lead-in is too bad to repeat.

A lead-in's other readings aren't wasted. They fill the gaps of the run that repeats it, for that run's score and correction, unless it's worse without them.

The learner assumes that the machine was already running the first commands. If it wasn't, begin with `record(:aborted)`, which leaves out the first run's first `delay` samples.

## Missing samples
A sample's *recent error* is the latest one measured there in the four completed runs before the one that you're recording. Starting afresh after an edit forgets those runs.

A command whose own sample (after the delay) is missing follows its neighbors within the smoothing. But it stays as it is if:
- it's at a limit that its recent error pushes against, by the gain that this correction uses, or
- the sample was also missing in each of the four completed runs before. It moves again once the sample is measured.

After a retreat, including one that you call, a run that isn't worse is `:partial` if both of these are worse than the best, by the current score and tuning:
- that run, with its gaps filled by recent errors
- at least one of the four completed runs before it

Such a run counts in the report and `last_error`. It changes neither the commands, the best, its score, the gain nor `worse_runs`, and the next run is still just after the retreat.

## Saving and resuming
This program resumes, records one run and saves.

```stet
import control/relearn { Learner, Task, Tuning }
import io

fn run_machine(commands: [F64]) -> List<F64?> { commands.map(command => some(0.8 * command)) }

fn main() {
  task = Task { target: [2.0, 4.0, 2.0], first_commands: [0.0, 0.0, 0.0], low: 0.0, high: 10.0 }
  file: Path = "oven.save"
  var learner = if io.exists(file) {
    Learner.resume(io.read(file), task)
  } else {
    Learner(task, Tuning { gain: 0.6, delay: 0, smoothing: 0 })
  }

  // If a restart cuts this run short, the next start finds it recorded as aborted.
  var cut_short = copy learner
  _ = cut_short.record(:aborted)
  io.save(file, cut_short.save())

  outcome = learner.record(:completed(run_machine(learner.commands)))
  io.save(file, learner.save())
  Console.print("{outcome.name}")
}
```
Started twice, it prints `baseline`, and then `improved`.

**Record a run that a restart cut short as aborted,** either after resuming or ahead of time, as above. The learner can't know of it otherwise, and if the task wraps, it would learn from the readings that the run left. Store the bytes in a way that a power cut can't tear, as `io.save` does, since damage is noticed but not mended.

With the same task, a restart makes no difference. If you've edited the task, the next commands and the best commands are both fitted to it. In a locked stretch they become its first commands, and elsewhere one that's outside the limits moves to the nearer limit. The rest stay exactly as they are.

If the target is the same and fitting leaves the best commands the same, everything else carries on as saved. For this, 0 and -0 are the same. Otherwise the old scores no longer apply, so learning starts afresh:
- The fitted best commands are both the next commands and the ones to fall back on.
- Every recorded error is forgotten. The report is all `:unknown`, there's no `last_error`, `worse_runs` is 0, and the next accepted trace that isn't a lead-in is the `:baseline`, however bad it is.
- The gain goes back to the largest that has worked, if any has, and that one still counts as having worked. The other settings stay.
- If the task wraps, an aborted run still makes the next trace's first `delay` samples missing.

Resuming fails with the first of these that applies:

| Error | Why |
|-|-|
| A `TaskError` | The task is invalid, as it would be for a new learner. |
| `SaveError.damaged` | The bytes aren't a whole, undamaged save, or hold a state that breaks the package's rules. |
| `SaveError.unknown_version(version)` | The save is intact, but this release doesn't know its format. Today's is version 3, which later releases will go on reading. A save of version 1 resumes with no `max_move`. Versions 1 and 2 don't say which commands ran last, so a task that wraps and has a delay resumes from them with a lead-in. |
| `SaveError.another_task` | The task's length, or whether it wraps, differs from the saved one's. |

With a million samples and a full default report, a save is about 110 MB, or 120 MB if the task wraps, and saving and resuming take about half a second together.

## Tuning
| Setting | Default | Meaning |
|-|-|-|
| `gain` | | How far a command moves for each unit of error. If one unit of command moves the measurement by r, start near 0.5 / r, which is negative for a cooler. Near 2 / r, the runs swing without getting worse, so no retreat will mend that. |
| `delay` | | How many samples pass before a command shows in the measurement. |
| `smoothing` | 1 | How many samples on each side an error is averaged with. More lets in less noise, but finer detail is learned slowly or not at all. |
| `tolerance` | 0.25 | A run is worse if its error is above the best run's by more than this fraction. |
| `error_floor` | 0 | A run whose error is no more than this is never worse. Set it a little above your sensor's noise or step size, or chance will keep lowering the gain once there's nothing left to learn. |
| `patience` | 2 | How many worse runs in a row it takes to retreat. |
| `min_coverage` | 0.8 | To become the best, a run has to measure this fraction of the samples that the best is scored on. Lower it if most runs are `:partial`, or the best stays behind, and a retreat loses all that was learned since. |
| `report_runs` | 8 | How many of the latest completed runs the report covers. A sample is `:unknown` unless five of them measured it. |
| `max_move` | none | The furthest that learning may move a command from one run to the next, in the commands' own units. It has to be above 0 and at most 1e100. Choose the largest change that your machine could safely take by mistake. A small one takes more runs to learn a large error: with 2, a command that's 30 off needs at least 15. |

`max_move` keeps one bad reading from throwing the machine a long way. Each command's move is cut on its own, after smoothing, and the part that's cut off is dropped. Runs are still judged and reported by their whole errors, and the gain isn't changed to fit. Setting, changing or removing it by `retune` applies from the next run that you record. **It doesn't limit a retreat, or resuming with an edited task.** Those restore or fit the commands at once, however far that moves them.

The report is a sign test: an error repeats if it's on one side of the target more often than chance would explain, and its median isn't zero. By default it calls pure noise repeating at up to 7% of samples, so trust a stretch more than a lone sample.

A run takes time in proportion to its length plus that of each locked stretch, whatever the smoothing. A million samples take about 0.1 s a run, and 200 MB.

## Limits
| What can happen | What you can do |
|-|-|
| A sensor that stays wrong walks its command to a limit, in spite of `max_move`. | Pass none for a reading that can't be true, and keep the limits safe. |
| One wild reading in the first run can make the commands that it spoiled the best. | Pass none for it, or set `max_move`. |
| With `max_move`, a gain that's too high can swing for good, with no retreat. | Retune to a lower gain if `last_error` stops falling and the report shows large `:noise`. |
| A retreat can undo many runs' moves at once, whatever `max_move` is. | Lower `min_coverage` if gaps make most runs `:partial`, so that the best keeps up. |
| A target that's edited before every run is never learned. | Edit it seldom, and only when it has moved enough to matter. |
| A command whose sample is never measured keeps whatever four runs guessed. | Mend the sensor, or lock the command at a value that you trust. |
| A large error that can't be corrected hides worse runs, so there's no retreat. | Give those samples a target that can be reached, or pass none for them. |
| `max_move` can make the overshoot beside an unreachable stretch larger and longer. | Start that stretch's commands at their limit, or lock them. |
| Passing disturbances can wear the gain away, if none has worked since you set it. | Raise `patience` above their length, or record them as aborted. Watch `tuning.gain`, and retune it. |
| If a sensor reads wild once and then dies, the best stays behind, and one more bad run undoes all that was learned since. | Pass none for wild readings. If `worse_runs` stays above 0, call `retreat()` while there's little to lose. |
| With smoothing, a sharp change at a sample that's missing in every other run may be only partly learned. | Retune to a smoothing of 0. |

## What's proved
These hold for every input and every order of calls. Resuming with an edited task has its own rules, which come last, and the others apply between such edits. A gap is a sample that wasn't measured, or a reading that an aborted run left. In a score or a correction, a run includes any readings that its lead-in filled in.

**The commands**
- The next commands and the best commands always have the target's length and stay within the limits. In a locked stretch, they're the first commands, bit for bit.
- A refused trace or tuning changes nothing. A valid task, tuning or trace is never refused, unless the trace holds only what an aborted run left.
- An aborted run changes nothing, except that if the task wraps, the next accepted trace's first `delay` samples count as gaps.
- A correction moves each command by the gain times its shifted, smoothed error, cut to any `max_move`, and stops at the limits. A command stays as it is if it's locked, is at a limit that its own error pushes against, is one of the last `delay` in a task that doesn't wrap, or is held by a gap.
- While a command's sample is missing, only a retreat can move it if its recent error holds it at a limit, or the sample has been missing for five completed runs.
- With `max_move` set, recording a run moves no command further than that, apart from rounding, unless the run causes a retreat.
- No index or integer sum can panic.

**The best run, and retreats**
- Each run gets the outcome in the table above. It's compared with the best run by root mean square error, over the samples that both measured. NOTES.md has the rules for gaps.
- Only an `:improved` run replaces the best commands.
- If the task wraps, the run that sets the best's score is never scored by a reading from a command that has since changed. The first run is taken to follow a run of the first commands.
- A lead-in, or a run that's `:partial` just after a retreat, changes neither the commands, the best, its score, the gain nor `worse_runs`.
- A run is never `:improved` unless it was closer to the target than the best run at some sample. It's never `:worse` or `:retreated` unless it was further off at one. Where the best run had a gap, another run's error is used.
- `patience` worse runs in a row cause a retreat, and no other run does. If they come straight after a retreat, the last is the `:baseline` instead. A `:partial` or aborted run neither counts nor restarts the count.
- Gaps can't hide a bad run: if a `:worse` run starts the count, the same readings with more gaps never restart it. This doesn't hold straight after a retreat.
- If the five calls after a retreat and any lead-in all record completed runs, they aren't all `:partial`.
- A retreat restores the best commands bit for bit, and halves the gain. After it, fewer than `patience` worse runs change neither the commands, the best commands, their score nor the gain.
- If a run becomes the best, and your next `patience` calls all record runs that are worse than it, its commands are back by the last of them, whatever the gaps. If the task wraps and has a delay, it can take one more.
- Runs with a higher error than the best run never take its place, whatever the gaps. This lasts until the next `:baseline`, which gives the best commands a new score.

**The gain**
- It never changes sign by itself, and is never further from zero than you last set it, even across edits. Retuning with the current gain doesn't count as setting it.
- If `patience` worse runs come straight after a retreat and any lead-in, the gain goes back to the largest that has worked since you last set it, if any has. Otherwise only a retreat or retuning changes it.

**Gaps and the report**
- Smoothing gives a gap no weight, so it never counts as zero error. A command stays as it is if there are only gaps within its smoothing.
- A run's score and `last_error` leave gaps out. Where a new best run has a gap, later runs are still held to the earlier error there.
- The report on a sample uses just the n errors that the latest `report_runs` runs measured there. It's `:unknown` if n is under five. It's `:repeating` if those on one side of the target outnumber those on the other by more than 2√n, and their median isn't zero. Otherwise it's `:noise`.
- Errors that are all on one side are never called `:noise`, or reported with the wrong sign.

**Saving and resuming**
- Resuming a save with the same task always succeeds, and gives the saved learner in every field, bit for bit.
- With another valid task, it fails as `:another_task` if the length or the wrapping differs. Otherwise it succeeds, and follows the rules for an edited task under "Saving and resuming" above.
- Whatever the bytes and the task, resuming doesn't panic. It either fails, or gives a learner for that task that keeps all the rules here.
- A save that's cut short, has extra bytes or has any one byte changed is refused as `:damaged`, unless the task is invalid. An invalid task always gets a `TaskError`.

### Where the proofs stop
- **The best commands aren't proved to be good, or the best that you've run.** Each `:baseline` replaces their score, and after a retreat it can be any amount worse. One wild reading in a `:baseline` can let harmful commands become the best. And a score says nothing about commands whose effect the run didn't measure, such as those behind a gap.
- **A retreat isn't proved to lower the gain for long.** The learner takes `patience` worse runs after a retreat to mean that the machine has changed, though a disturbance or bad best commands look the same.
- **`max_move` limits each move, and not their total.** A sensor that stays wrong can take a command to its limit, one move at a time.
- Changes to several bytes of a save are left to a 64-bit checksum, which catches accidents but not forgery. A forged save still has to keep the rules, but can hold commands that were never learned.
- Scores and corrections are rounded as F64s. The smoothed error is proved to be the weighted mean only for whole numbers up to 1e15 / (smoothing + 1)². For other numbers, that's only tested.
- What's proved about gaps in a correction is for a smoothing of up to 30 million.

## What's checked at run time
That a new command isn't NaN is checked on every correction, by a panic. Tests with the most extreme numbers that are accepted don't reach it.

## What's only tested
- That the medians in the report are right, that a repeating error has the sign of the side that leads, and how often noise is called repeating.
- Which error a refused task, tuning or trace gets, and that a state that breaks the rules is called `:damaged`.
- The size of a save, that the same calls give the same bytes, that stored saves of versions 1 to 3 can be read, and the time and memory that resuming takes.
- That without `max_move`, the commands, outcomes and reports match those of the release before it, bit for bit, except where the rules under "Tasks that wrap" and "Missing samples" change them.
- Convergence, on simulated machines with lag, noise, gaps, wear and wrong settings. It depends on your machine and tuning, and isn't guaranteed.

A plain model also checks the outcomes, the commands, `last_error`, `worse_runs` and the report, with every setting varied and retuned, and the task edited at restarts. `sh slow/readme.sh` runs both examples above in a new program, which can take over a minute.
