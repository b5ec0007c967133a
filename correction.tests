import ./task { Stretch }

const zeros: List<F64> = [0.0, 0.0, 0.0, 0.0]
const open = Task { target: zeros, first_commands: zeros, low: -10.0, high: 10.0 }
const sharp = Tuning { gain: 1.0, delay: 0, smoothing: 0 }
const smoothed = Tuning { ..sharp, smoothing: 1 }

fn first_correction(task: Task, tuning: Tuning, commands: [F64], errors: [F64?]) -> List<F64> {
  corrected(task, tuning, commands, errors, [Recent {}; 4])
}

test "each command moves by the gain times its error" {
  tuning = Tuning { ..sharp, gain: -0.5 }
  expect first_correction(open, tuning, [1.0; 4], [2.0, -2.0, 0.0, 4.0]) == [0.0, 2.0, 1.0, -1.0]
}

test "errors are shifted back by the delay, and around the end if the task wraps" {
  tuning = Tuning { ..sharp, delay: 1 }
  errors: List<F64?> = [1.0, 2.0, 3.0, 4.0]
  expect first_correction(open, tuning, zeros, errors) == [2.0, 3.0, 4.0, 0.0]
  expect first_correction(Task { ..open, wraps: true }, tuning, zeros, errors)
    == [2.0, 3.0, 4.0, 1.0]
}

test "a command that would only show after the run has ended is left alone" {
  tuning = Tuning { ..smoothed, delay: 2 }
  expect first_correction(open, tuning, zeros, [9.0, 9.0, 3.0, 3.0]) == [3.0, 3.0, 0.0, 0.0]
}

test "a gap is corrected as its neighbors are, or not at all" {
  expect first_correction(open, smoothed, zeros, [4.0, none, 4.0, 4.0]) == [4.0, 4.0, 4.0, 4.0]
  expect first_correction(open, smoothed, [1.0; 4], [4.0, none, none, none]) == [5.0, 5.0, 1.0, 1.0]
}

test "commands stop at their limits" {
  expect first_correction(open, sharp, zeros, [11.0, -11.0, 10.0, 1e100])
    == [10.0, -10.0, 10.0, 10.0]
}

test "a locked command stays, and its error doesn't spread to its neighbors" {
  task = Task { ..open, locked: [Stretch { start: 1, end: 3 }] }
  expect first_correction(task, smoothed, zeros, [1.0, 9.0, 9.0, 2.0]) == [1.0, 0.0, 0.0, 2.0]
}

test "the error of a command that's stuck at a limit doesn't spread to its neighbors" {
  gain = each(1.0, -1.0)
  commands = [10.0, 0.0, 0.0, -10.0]
  errors: List<F64?> = [9.0 * gain, 0.0, 0.0, -9.0 * gain]
  expect first_correction(open, Tuning { ..smoothed, gain }, commands, errors) == commands
}

test "a command can come away from its limit" {
  expect first_correction(open, sharp, [10.0, 0.0, 0.0, -10.0], [-1.0, 0.0, 0.0, 1.0])
    == [9.0, 0.0, 0.0, -9.0]
}
