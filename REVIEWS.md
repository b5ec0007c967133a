# Reviews

## 2027-01-07, at d33ab2b
I tried the package through callers that aren't committed: the demo's oven with gains that are right, too high and of the wrong sign, with and without `max_move`; readings of -999 once, for a few runs and for good; about 3,400 simulated machines with lag, noise and gaps, wrapping and not, each beside a twin that was saved and resumed after every run; weekly disturbances with drift; edited targets; saves cut short, and saves with each byte changed and a new checksum; pure noise in the report; and a million samples with the widest smoothing or 10,000 locked stretches. Nothing panicked or was slow, and no restart made a difference. I found one bug.

Below, settings that aren't given are the defaults, and unless a case says otherwise, the machine measures exactly what it's commanded.

### Bug: on a task that wraps, a gain that's too high is never lowered for good, and the best commands run away to the limits
**Input.** The target is four 10s, the first commands are 0, the limits are ±100, and the task wraps. The gain is 1.2, the delay 1 and the smoothing 0. The machine never changes, and has no noise or gaps: each sample is the command before it, so sample 0 is the previous run's last command (0 in the first run). Record every run.

**The right answer.** The runs get worse, so the learner should go back to a good sequence and carry on with a lower gain. SPEC.md says that it keeps "the best sequence to fall back on" and "retreats with a lower gain if runs get worse", as does rule 5 in NOTES.md. README.md brings a gain back only "when the machine has changed", and this one hasn't. The second run's commands were 12, 12, 12, 12, so the sequence to fall back on should never be far worse than those. README.md does warn that the last commands "may be worse in a new best than in the old one", but not that this can go on without bound.

**What it did.** Each retreat halves the gain to 0.6, and two runs later it's 1.2 again. Each one restores a worse last command than the one before, where 10 is right:

| Retreat at run | 5 | 11 | 17 | 23 | 29 | 35 | 41 | 47 |
|-|-|-|-|-|-|-|-|-|
| Last command restored | 24 | -9.6 | 37.4 | -28.4 | 63.8 | -65.3 | 100 | -100 |

From then on it swings between the limits, and the runs that make 100 and -100 the best are called `:improved`. `last_error` reaches 55, against 10 before any learning. After 1,000 runs and 166 retreats, the gain is still 1.2.

It's the same with 24 samples, the default smoothing, a delay of 3 or 6 and a gain of 1.2 or 1.5. A gain of 3 falls to 1.5, and then does the same. A `patience` of 3 or an `error_floor` of 0.5 didn't help, and it also happened with lag, noise and gaps. With a `max_move` of 2, the best stayed within 2 of the target, but there were 60 retreats in 365 runs and the gain ended where it began. The first input converges if the task doesn't wrap, or if each sequence is run twice and only the second run is recorded.

### For the owner to decide
Each of these follows the rules as they're written, but could hurt a user. The worst is first.

1. **A sensor that stays broken walks a command to its limit, in spite of `max_move`.** The target and the first commands are four 10s, the limits ±100, the gain 0.5, the delay and smoothing 0, and `max_move` 1. Sample 1 reads -999 in every run. Command 1 climbs to 100, and every run after the first is `:steady`. If the sensor breaks later, there's one retreat, and then the same climb. The demo's oven, with a gain of 0.17 and a `max_move` of 2, reached 302 degrees against a target of 200. Should learning stop, or warn, when moving a command does no good?
2. **One wild reading in the first run makes the sequence that it spoiled the best.** Take the same task without `max_move`, and with -999 in the first run only. The second run, of 10, 100, 10, 10, is `:improved`. A user who sees the harm and calls `retreat()` gets 10, 100, 10, 10 back, and the perfect first commands are gone. Four wild runs in a row did the same to a trained oven, whose best sequence then peaked at 305 degrees. Setting `max_move` keeps the harm to one move.
3. **With `max_move`, a gain that's too high may never be lowered.** The target is four 10s, the first commands 0, the gain 3, the delay and smoothing 0, and `max_move` 4. The commands swing between 8 and 12 for all of 200 runs, with no retreat, and the report says `:noise(2)`. Without `max_move`, one retreat mends it and the error goes to 0. The demo's oven, at its own gain of 0.9, ends with an error of 6.8 with a `max_move` of 5, and 2.8 without. README.md warns of such swings only near a gain of 2 / r.
4. **A retreat can undo many runs' moves at once** (the open question in NOTES.md). The target is a hundred 50s, the first commands 0, the gain 0.5, the delay 0 and `max_move` 2, with noise of 0.5 and 30% of the samples missing at random. The commands reach 50, but every run after the first is `:partial`. Two runs with one -999 each then send them back to 0 in one step. With no gaps and a gain of the wrong sign, a retreat moved them 13 times `max_move`.
5. **A target that's edited before every run is never learned.** With a target of 10 that rises by 0.001 at each resume, as a daily forecast might, all 30 runs were `:baseline` runs of the first commands, and the error stayed at 10.
