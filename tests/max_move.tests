// Sessions with and without a limit on how far a command moves.

import crc
import random
import relearn { Learner, Task, Tuning }
import ./sessions { tens }

// The checksum comes from the release before max_move, so never change it to make this test pass.
test "without max_move, the commands, outcomes and reports are as they were, bit for bit" {
  var rng = random.new(7), answers = List<u8>()
  for _ in 0..40 {
    task = Task { ..tens, first_commands: [0.0, -0.0, 0.1, 100.0], wraps: rng.chance(0.5) }
    tuning = Tuning { gain: 2.0 * rng.float() - 0.5, delay: rng.below(3), smoothing: rng.below(3) }
    var learner = Learner(task, tuning)
    for _ in 0..20 {
      var measured = learner.commands.map(command => some(0.8 * command + rng.float()))
      if rng.chance(0.2) { measured[rng.below(4)] = none }
      if rng.chance(0.1) { measured[rng.below(4)] = -999.0 }

      answers.extend(learner.record(:completed(measured)).name)
      for command in learner.commands { answers.put_le64(command.bits()) }
      for finding in learner.report() {
        answers.extend(finding.name)
        if finding is :repeating(error) | :noise(error) { answers.put_le64(error.bits()) }
      }
    }
  }

  expect crc.crc64(0, answers) == 2_492_495_263_254_766_143
}
