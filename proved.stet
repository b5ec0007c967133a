// Laws about several calls. Each function makes the calls as a user would, and its claims are
// proved for every input. Each part has the laws behind one group in README.md's "What's proved".

part laws/commands, laws/gain, laws/gaps, laws/retreats, laws/saving, laws/wrapping

import ./correction { a_correction_stays_within_reach, is_within_reach }
import ./errors { errors_in, is_part_of, is_valid_trace }
import ./relearn { Learner, Outcome, Run, SaveError, Task, Tuning }
import ./scoring { is_further_off, is_worse_than }
import ./tuning { is_no_stronger }
