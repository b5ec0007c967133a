// Compares the answers with those of an earlier release.

import crc
import random
import relearn { Learner, Task, Tuning }
import ./helpers { tens }

// The checksum comes from the release before max_move, so never change it to make this test pass.
// It leaves out what has changed since: a delay on a task that wraps, and a gap that's at a limit
// or follows a retreat.
test "without max_move, the commands, outcomes and reports are as they were, bit for bit" {
  var rng = random.new(7), answers = List<u8>()
  for _ in 0..40 {
    task = Task { ..tens, first_commands: [0.0, -0.0, 0.1, 100.0], wraps: rng.chance(0.5) }
    delay = if task.wraps { 0 } else { rng.below(3) }
    tuning = Tuning { gain: 2.0 * rng.float() - 0.5, delay, smoothing: rng.below(3) }
    var learner = Learner(task, tuning), has_retreated = false
    for _ in 0..20 {
      var measured = learner.commands.map(command => some(0.8 * command + rng.float()))
      gap = rng.below(4)
      is_at_limit = gap >= delay and learner.commands[gap - delay].abs() == 100.0
      if rng.chance(0.3) and not (is_at_limit or has_retreated) { measured[gap] = none }
      if rng.chance(0.1) { measured[rng.below(4)] = -999.0 }

      outcome = learner.record(:completed(measured))
      if outcome != :worse { has_retreated = outcome == :retreated }
      answers.extend(outcome.name)
      for command in learner.commands { answers.put_le64(command.bits()) }
      for finding in learner.report() {
        answers.extend(finding.name)
        if finding is :repeating(error) | :noise(error) { answers.put_le64(error.bits()) }
      }
    }
  }

  expect crc.crc64(0, answers) == 5_256_914_914_430_626_070
}
