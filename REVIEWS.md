# Reviews
The three bugs below, and the drift of a command that's never measured, have since been fixed. README.md gives the other points under "Limits".

## 2027-01-07, at d33ab2b
I tried the package through callers that aren't committed: the demo's oven with gains that are right, too high and of the wrong sign, with and without `max_move`; readings of -999 once, for a few runs and for good; about 3,400 simulated machines with lag, noise and gaps, wrapping and not, each beside a twin that was saved and resumed after every run; weekly disturbances with drift; edited targets; saves cut short, and saves with each byte changed and a new checksum; pure noise in the report; and a million samples with the widest smoothing or 10,000 locked stretches. Nothing panicked or was slow, and no restart made a difference. I found one bug.

Below, settings that aren't given are the defaults, and unless a case says otherwise, the machine measures exactly what it's commanded.

### Bug: on a task that wraps, a gain that's too high is never lowered for good, and the best commands run away to the limits
**Input.** The target is four 10s, the first commands are 0, the limits are ±100, and the task wraps. The gain is 1.2, the delay 1 and the smoothing 0. The machine never changes, and has no noise or gaps: each sample is the command before it, so sample 0 is the previous run's last command (0 in the first run). Record every run.

**The right answer.** The runs get worse, so the learner should go back to a good sequence and carry on with a lower gain. SPEC.md says that it keeps "the best sequence to fall back on" and "retreats with a lower gain if runs get worse", as does rule 5 in NOTES.md. README.md brings a gain back only "when the machine has changed", and this one hasn't. The second run's commands were 12, 12, 12, 12, so the sequence to fall back on should never be far worse than those. README.md does warn that the last commands "may be worse in a new best than in the old one", but not that this can go on without bound.

**What it did.** Each retreat halves the gain to 0.6, and two runs later it's 1.2 again. Each one restores a worse last command than the one before, where 10 is right:

| Retreat at run | 5 | 11 | 17 | 23 | 29 | 35 | 41 | 47 |
|-|-|-|-|-|-|-|-|-|
| Last command restored | 24 | -9.6 | 37.4 | -28.4 | 63.8 | -65.3 | 100 | -100 |

From then on it swings between the limits, and the runs that make 100 and -100 the best are called `:improved`. `last_error` reaches 55, against 10 before any learning. After 1,000 runs and 166 retreats, the gain is still 1.2.

It's the same with 24 samples, the default smoothing, a delay of 3 or 6 and a gain of 1.2 or 1.5. A gain of 3 falls to 1.5, and then does the same. A `patience` of 3 or an `error_floor` of 0.5 didn't help, and it also happened with lag, noise and gaps. With a `max_move` of 2, the best stayed within 2 of the target, but there were 60 retreats in 365 runs and the gain ended where it began. The first input converges if the task doesn't wrap, or if each sequence is run twice and only the second run is recorded.

### For the owner to decide
Each of these follows the rules as they're written, but could hurt a user. The worst is first.

1. **A sensor that stays broken walks a command to its limit, in spite of `max_move`.** The target and the first commands are four 10s, the limits ±100, the gain 0.5, the delay and smoothing 0, and `max_move` 1. Sample 1 reads -999 in every run. Command 1 climbs to 100, and every run after the first is `:steady`. If the sensor breaks later, there's one retreat, and then the same climb. The demo's oven, with a gain of 0.17 and a `max_move` of 2, reached 302 degrees against a target of 200. Should learning stop, or warn, when moving a command does no good?
2. **One wild reading in the first run makes the sequence that it spoiled the best.** Take the same task without `max_move`, and with -999 in the first run only. The second run, of 10, 100, 10, 10, is `:improved`. A user who sees the harm and calls `retreat()` gets 10, 100, 10, 10 back, and the perfect first commands are gone. Four wild runs in a row did the same to a trained oven, whose best sequence then peaked at 305 degrees. Setting `max_move` keeps the harm to one move.
3. **With `max_move`, a gain that's too high may never be lowered.** The target is four 10s, the first commands 0, the gain 3, the delay and smoothing 0, and `max_move` 4. The commands swing between 8 and 12 for all of 200 runs, with no retreat, and the report says `:noise(2)`. Without `max_move`, one retreat mends it and the error goes to 0. The demo's oven, at its own gain of 0.9, ends with an error of 6.8 with a `max_move` of 5, and 2.8 without. README.md warns of such swings only near a gain of 2 / r.
4. **A retreat can undo many runs' moves at once** (the open question in NOTES.md). The target is a hundred 50s, the first commands 0, the gain 0.5, the delay 0 and `max_move` 2, with noise of 0.5 and 30% of the samples missing at random. The commands reach 50, but every run after the first is `:partial`. Two runs with one -999 each then send them back to 0 in one step. With no gaps and a gain of the wrong sign, a retreat moved them 13 times `max_move`.
5. **A target that's edited before every run is never learned.** With a target of 10 that rises by 0.001 at each resume, as a daily forecast might, all 30 runs were `:baseline` runs of the first commands, and the error stayed at 10.

## 2027-01-07, at f2f4e15
The code is as it was in the review above, so I looked elsewhere: targets that are out of reach, with gaps and with `max_move`; gaps that follow a pattern or never end; a gain that's worn down before any has worked; and errors that can't be corrected. I found two bugs, and in each, every step follows the written rules but the result doesn't do what SPEC.md says.

My callers, which aren't committed, got the package by `stet add`. Nothing went wrong in testing and releasing one, in a report over 50,000 runs, or with forged saves that nest a million deep or claim 2^61 items.

Settings that aren't given are the defaults, with a gain of 0.5, a delay of 0 and limits of ±100. Unless a case says otherwise, the machine measures exactly what it's commanded. Runs count from 1, and samples from 0.

### Bug: one missing sample at a command that's at its limit throws the neighbors far off
**Input.** The target is 10, 200, 10, and the first commands are 10.01, 100, 10.01. Sample 1 is missing in run 2, and every other reading is exact.

**The right answer.** Commands 0 and 2 stay within 0.01 of 10, as they do without the gap. No reading says that they're further off. NOTES.md says that the error of a command that's held at a limit "isn't spread to its neighbors", and SPEC.md that missing samples "are never treated as zero error". A gap is no evidence that command 1 has stopped falling short.

**What it did.** Run 2 took command 1 off its limit, to 99.998. Run 3 then gave commands of 26.7, 100, 26.7. With a target of 10, 1000, 10, it gave 100, 100, 100. The runs of those commands were `:steady`, so there was no warning or retreat.

It keeps happening with ordinary gaps. I took 24 samples with a target of 40, but 200 at samples 17 to 19, limits of 0 and 100, the best possible first commands, noise of 0.1 and an `error_floor` of 0.3. With no gaps, the commands that should be 40 stayed within 0.2 of it for 365 runs. With 5% of the samples missing at random, one was more than 5 off after 164 to 318 of those runs, over five seeds, and up to 39 off, with no retreat. Locking samples 17 to 19 avoids it.

### Bug: if a sample is missing in every other run, a change there is never learned, and the gain is halved without end
**Input.** The target is six 10s, the first commands are 0, and the smoothing is 0. Sample 2 is missing in the even runs, which still meet `min_coverage`. From run 21 on, the machine gives 5 less than it's commanded at sample 2.

**The right answer.** Command 2 goes to 15, as it does after one retreat without the gaps. SPEC.md says that errors are folded into the next run's commands, and that missing samples are never treated as zero error. Here every measurement of the sample shows the same error, and only a gap ever suggests that it has gone. README.md does say that a run ends the row after a retreat "whatever its gaps", but not that this can stop all learning.

**What it did.** From run 21, the outcomes go round `:worse`, `:partial`, `:retreated` and `:baseline`. The gain is 4.8e-7 at run 100. By run 999, the error of 5 has been measured 490 times and command 2 is still 9.99, after 245 retreats and with a gain of 8.8e-75. The report calls that sample `:unknown`.

It's the same with the default smoothing and an `error_floor` of 0.5. With 24 samples, noise of 0.1, an `error_floor` of 0.3 and four samples that both change and go missing, it stuck in 20 of 20 tries. That held for gaps in every second run with a `patience` of 1 or 2, and in every third with 2 or 3. With 10% or 30% of the samples missing at random, it learned the change.

### For the owner to decide
README.md or NOTES.md names the rule behind each of these, but they could hurt a user. The worst is first.

1. **A command whose sample is never measured can go much further wrong than NOTES.md says.** It says "by the size of the step". The target is twenty 0s and then twenty 10s, the first commands are 0, the smoothing is 3, and samples 25 to 30 are never measured. Command 27, which should be 10, is 42 after 100 runs and 97 after 2,000, and every run after the first is `:improved`. With the default smoothing and samples 21 and 22 missing, command 21 reaches 28.6. README.md says to lock such commands, but a sensor can die unnoticed.
2. **A large error that can't be corrected turns retreats off.** The target is 300, 10, 10, 10, the first commands are 0, 9, 9, 9 with the first one locked, and the smoothing is 0. With a gain of 3, the other three end up swinging between -100 and 100. With -0.5, they go to -100 and stay. After 200 runs, both are `:steady` with the gain unchanged. If the first target is 0, retreats catch both.
3. **`max_move` can more than double the overshoot beside a stretch that's out of reach.** Of 24 samples, the target is 200 at samples 17 to 19 and 10 elsewhere, and the first commands are 10. Without `max_move`, command 16 peaks at 43, and is above 20 for 5 runs. With a `max_move` of 1, it climbs to 92, and is above 20 for 157 runs, with no retreat. README.md only warns that learning takes more runs.
4. **Passing disturbances can stop learning for good, in spite of `error_floor`.** The target and the first commands are four 10s, the smoothing is 0 and the `error_floor` 0.1. For 20 weeks, the last two runs of every seven read 1 low, and each such pair halves the gain, though the commands never moved. Then the machine reads 3 low for good. No gain has worked, so none comes back: 1,000 runs later the gain is 4.8e-7, the error is 2.999, and the runs are `:improved`. It's the same if a trained learner's gain is retuned to 0.4 before those weeks. Nor does resuming with a higher limit bring back a worn gain, so commands that were held at 8 had only reached 8.001 after 1,000 runs.
5. **A sensor that reads wild once and then dies leaves the learner one bad reading from losing everything.** The target is ten 10s, the first commands are 0, and the smoothing is 0. Sample 3 reads -999 in run 2, and is missing from then on. The other commands reach 10, but the runs are `:partial`, though they meet `min_coverage`. One -999 at sample 7 in run 100 then counts as the second worse run in a row, and all the commands go back to 0.
