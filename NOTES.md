# Notes

## Open questions about the spec
- **Is "the best recorded sequence" the one with the lowest error ever seen?** Here a sequence is judged by its latest measurement. When the best sequence is run again, as it is after a retreat, that run replaces its score. Otherwise a machine that has worn or warmed could never match its old score, and would retreat forever. The cost is that a disturbance during that one run makes the best sequence easier to displace.
- **Should the gain come back after a retreat?** The spec only lowers it, so it never rises unless the caller sets it.

## Rules that must always hold
1. The commands always have the length that I started with, and each is within my limits.
2. A stretch that I locked never changes.
3. A missing sample never counts as zero error: not in a correction, not in a run's score, and not in the report.
4. An aborted run teaches nothing.
5. When runs get worse, I get the best recorded sequence back exactly, with a lower gain.
6. Input that's refused changes nothing.
