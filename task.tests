fn ramp() -> Task {
  Task { target: [1.0, 2.0, 3.0], first_commands: [0.0, 5.0, 10.0], low: 0.0, high: 10.0 }
}

test "commands may start on their limits, and stretches may be empty or overlap" {
  locked: List<Stretch> = [
    Stretch { start: 1, end: 3 },
    Stretch { start: 0, end: 2 },
    Stretch { start: 3, end: 3 },
  ]

  Task { ..ramp(), locked }.check()
}

test "a task needs a target, and a command for each of its samples" {
  expect Task { ..ramp(), target: [] }.check() fails :empty_target
  expect Task { ..ramp(), first_commands: [0.0] }.check() fails :wrong_command_count(3)
}

test "numbers that can't be worked with are refused" {
  bad = each(F64.nan(), F64.infinity(), -1e101)
  expect Task { ..ramp(), target: [1.0, bad, 3.0] }.check() fails :unusable_target(1)
  expect Task { ..ramp(), low: bad }.check() fails :unusable_limits
  expect Task { ..ramp(), high: bad }.check() fails :unusable_limits
}

test "the limits have to be in order, and hold the first commands" {
  expect Task { ..ramp(), low: 11.0 }.check() fails :unusable_limits
  first_commands: List<F64> = [0.0, 0.0, each(-0.1, 10.1, F64.nan())]
  expect Task { ..ramp(), first_commands }.check() fails :command_outside_limits(2)
}

test "a locked stretch has to lie inside the commands" {
  (start, end) = each((-1, 2), (2, 1), (0, 4))
  expect Task { ..ramp(), locked: [Stretch { start, end }] }.check() fails :bad_stretch(_)
}

test "fitting moves a command to the nearer limit, or to its first value if it's locked" {
  expect ramp().fitted([-3.0, 7.0, 11.0]) == [0.0, 7.0, 10.0]
  partly_locked = Task { ..ramp(), locked: [Stretch { start: 1, end: 3 }] }
  expect partly_locked.fitted([11.0, 7.0, -3.0]) == [10.0, 5.0, 10.0]
}

test "fitting keeps the sign of a zero that's on a limit, unless it's locked" {
  zero = each(0.0, -0.0)
  task = Task {
    target: [1.0, 1.0],
    first_commands: [zero, zero],
    low: zero,
    high: zero,
    locked: [Stretch { start: 0, end: 1 }],
  }

  expect task.fitted([-zero, -zero]).map(command => command.bits()) == [zero.bits(), (-zero).bits()]
}

expect "{TaskError.unusable_target(4)}" == "sample 4 of the target isn't a number within ±1e+100"
