# Notes
README.md explains the terms. Besides those, a sample's *recent error* is the latest one measured there in the four completed runs before the one that I'm recording, and a *row* is the worse runs that `worse_runs` counts.

## Rules that must always hold
1. The commands always have the length that I started with, and each is within my limits.
2. A stretch that I locked never changes. After resuming, it holds the first commands of the task that I gave then.
3. A missing sample never counts as zero error: not in a correction, not in a run's score, and not in the report.
4. An aborted run teaches nothing. On a task that wraps, the valid readings that it leaves in the next trace never affect a command, a score or the report.
5. When runs get worse, I get the best recorded sequence back exactly, with a lower gain. After that, fewer than `patience` worse runs change neither my commands, my best sequence, its score nor my gain.
6. Input that's refused changes nothing.
7. The gain never changes sign by itself, and is never further from zero than I last set it.
8. Resumed with the same task, a learner answers every later call exactly as the saved one would, bit for bit.
9. Whatever bytes and task I give, resuming either fails or gives a learner that keeps every rule for that task. A save that's cut short, has extra bytes or has any one byte changed is refused as damaged. No bytes cause a panic, or take time or memory out of proportion to their size.
10. Every release reads the saves of all earlier ones.
11. With `max_move` set, learning never moves a command further than that from one run to the next, however wild the readings are, apart from the rounding of the new command. It doesn't limit a retreat or an edited task.
12. A command doesn't move by learning while its sample is missing, if its recent error holds it at a limit or the sample has been missing for five completed runs.
13. After a retreat, gaps alone hold up learning for at most four completed runs in a row.
14. On a task that wraps, commands never become the best on the strength of readings that other commands caused. The very first run is taken to follow a run of the first commands, so it isn't a lead-in.

## Other rules

### Corrections
- Smoothing uses triangular weights, such as 1 2 3 2 1, shared among the samples that were measured.
- A command that's locked, or is at a limit that its own error pushes against, stays as it is, and its error isn't spread to its neighbors.
- `max_move` has to be above 0. Each move is cut to it on its own, after smoothing, and the rest is dropped. Runs are still judged and reported by their whole errors. If `max_move` is under half the gap to the next F64, that command never moves.
- Unless the task wraps, the last `delay` commands never change, and the first `delay` errors correct nothing.

### Scores
- A run is compared with the best over the samples that both have, so it can be `:improved` though its `last_error` is higher. A tie keeps the older best, as does a run that has no sample in common with it.
- Errors that can't be corrected still count in a run's score and in the report.
- An error under about 1e-162 adds nothing to a score, since its square is too small for an F64.
- Where the best run has a gap, the error that the previous best had there stands in, or else the first error that's learned from there. A run is compared both with the stand-ins and without. It's worse if either says so. To become the best, it has to be closer with them, and no further off without them.

### Rows of worse runs, and the gain
- A `:partial` run, an aborted run or retuning doesn't break a row of worse runs. If `patience` is lowered to their number or below, the next worse run uses it up.
- During a row, a run is judged again with its gaps filled by the row's latest errors. If that's worse, the run is `:partial`, and unless that's better, it isn't `:improved`. So if the place that went wrong is never measured again, learning goes on, but the best stays as it is until a retreat. No error from a row becomes a stand-in.
- Any retreat ends a row, including one that I call. The first completed run after it that isn't worse or a lead-in is the `:baseline`, and ends any new row. But that run is `:partial` if it would be worse with its gaps filled by recent errors, and one of the four completed runs before it is worse too, both by the current score and tuning. It then changes as little as a lead-in does, and the next run is still just after the retreat.
- When the machine has changed, that run's own correction uses the gain that comes back. A drift that's too slow to make runs worse doesn't bring it back.
- Retuning with the current gain doesn't count as setting it, so a larger one that worked can still come back. 0 and -0 are the same gain.

### Gaps and tasks that wrap
- Every completed run counts among the four that give recent errors, in the report and in `last_error`, even one that was worse, was a lead-in or came before a retreat. An aborted run doesn't.
- A recent error pushes a command against its limit by the gain that the current correction uses.
- A lead-in's reading from a command that has since changed can be a recent error, but counts as missing toward the five runs that stop a command.
- A lead-in's other readings fill the gaps of the next completed run, for its score and correction. They only do if that run has the same commands, isn't worse without them, and there's still a delay.
- After an aborted run on a task that wraps, a refused trace, `retreat()`, retuning and starting afresh all leave the next accepted trace's first `delay` samples missing, by the delay in force then. They still have to be valid. A trace that this leaves empty is refused as `:nothing_measured`.

### The report
- A completed run leaves only the latest `report_runs` runs, so after that's raised, the report grows by a run at a time. After it's lowered, a save only shrinks at the next completed run, since until then raising it again brings the older runs back.
- An error of exactly zero is on neither side of the target.

### Tasks and saves
- First commands that are outside the limits are refused, and not clamped. That goes for a task that I resume with too, though only its locked ones are used.
- Starting afresh leaves no report, `last_error`, recent errors or row, and keeps every setting but the gain. The next accepted trace that isn't a lead-in is the `:baseline`, however bad it is. Any other edit keeps everything but what it fits. Changing 0 to -0 never starts afresh.
- A command that fitting moved stays moved if I later undo the edit, and forgotten errors don't come back.
- A save whose state breaks the rules is refused as damaged even if it's also for another task. One that was altered on purpose, with a new checksum and a state that keeps the rules, is accepted.
- Every save is of version 3, even if the task doesn't wrap, so an earlier release refuses it as `:unknown_version(3)`.
- A save of version 1 resumes with no `max_move`. Versions 1 and 2 don't say which commands ran last, so a task that wraps and has a delay resumes from them with a lead-in.
- A run takes time in proportion to its length plus that of each locked stretch, whatever the smoothing.
