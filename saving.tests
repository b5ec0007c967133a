import crc
import random
import ./tests/helpers {
  after_levels, daily, late, record_levels, record_trace, restarted, tens, usual,
}

test "a save is of version 3, so that a release without lead-ins doesn't call it damaged" {
  saved = Learner(tens, usual).save()
  expect opened(saved)?.version == 3
}

// Users have saves like these, so never write one again to make a test pass.
const version_1: [u8] = embed "tests/version_1.save"
const version_2: [u8] = embed "tests/version_2.save"
const wrapping_version_2: [u8] = embed "tests/wrapping_version_2.save"
const version_3: [u8] = embed "tests/version_3.save"

test "a save that the first release wrote can still be read" {
  expect Learner.resume(version_1, daily).snapshot() == Snapshot {
    target: daily.target,
    wraps: true,
    tuning: Tuning {
      gain: 0.25,
      delay: 1,
      smoothing: 0,
      tolerance: 0.125,
      error_floor: 0.0625,
      min_coverage: 0.75,
      patience: 3,
      report_runs: 6,
    },
    commands: [4.0; 4],
    best_commands: [4.0; 4],
    worse_runs: 1,
    needs_baseline: true,
    follows_abort: true,
    working_gain: 0.5,
    best_errors: [1.0, none, 1.0, 1.0],
    errors_to_beat: [1.0, 8.0, 1.0, 1.0],
    row_errors: some([2.0, 1.0, none, 1.0]),
    history: [[8.0, 8.0, 8.0, 8.0], [1.0, none, 1.0, 1.0], [2.0, 1.0, none, 1.0]],
  }
}

test "a save from the release that added max_move can still be read" {
  learner = after_levels([2.0, 9.0, 5.0], tens, Tuning { ..usual, max_move: 0.75 })
  expect Learner.resume(version_2, tens) == learner
}

// The release before lead-ins wrote this save after a run of 2.
test "a save that doesn't say what was run last resumes with a lead-in" {
  var learner = Learner.resume(wrapping_version_2, daily)
  expect learner.commands == [4.0; 4] and learner.tuning == late
  expect record_levels(edit learner, [9.0, 9.0]) == [:partial, :improved]
}

test "a save from the release that added lead-ins can still be read" {
  var learner = Learner(daily, late)
  _ = record_levels(edit learner, [2.0, 8.0])
  expect Learner.resume(version_3, daily) == learner
}

// The checksum comes from the release that added lead-ins, so only change it with the version.
test "a save's bytes are as they were, even in a session that began with an earlier version's" {
  var rng = random.new(7), saves = List<u8>()
  starts = [
    Learner.resume(version_1, daily),
    Learner.resume(version_2, tens),
    Learner.resume(wrapping_version_2, daily),
    Learner.resume(version_3, daily),
  ]

  for start in starts.repeat(10) {
    var learner = copy start
    for _ in 0..30 {
      saves.extend(learner.save())
      match rng.below(20) {
        0 => _ = learner.record(:aborted)
        1 => learner.retreat()
        2 => learner.retune(Tuning { ..usual, delay: rng.below(3), report_runs: 5 + rng.below(4) })
        3 => learner = restarted(learner, Task { ..learner.task, target: [12.0; 4] })
        else => {
          var trace = learner.commands.map(command => some(command + 4.0 * rng.float()))
          if rng.chance(0.5) { trace[rng.below(2)] = none }
          _ = record_trace(edit learner, trace)
        }
      }
    }
  }

  // Each save ends with its own CRC-64, so a CRC-64 of them all would only show their sizes.
  expect crc.crc32(0, saves) == 3_578_341_999
}

// The rest of these tests forge saves, so that the checksum can't be what refuses them.

const pair = Task { target: [10.0, 10.0], first_commands: [0.0, 0.0], low: -100.0, high: 100.0 }
const single = Task { ..pair, target: [10.0], first_commands: [0.0] }

fn during_a_row() -> Snapshot {
  var learner = Learner(pair, usual)
  for reading in [2.0, 9.0, 5.0] { _ = learner.record(:completed([reading, reading])) }
  learner.snapshot()
}

fn Snapshot.save(self) -> List<u8> { sealed(save_version, bytes.encode(self)) }

test "an intact save of an unknown version is refused as that, whatever it holds or is for" {
  version = u32(each(0, 4, 0xffff_ffff))
  contents = bytes.encode(during_a_row())
  saved = sealed(version, contents[..each(0, contents.size)])
  expect Learner.resume(saved, each(pair, single)) fails SaveError.unknown_version(version)
  expect Learner.resume(saved[..saved.size - 1], pair) fails :damaged
}

test "an intact save whose state breaks a rule is damaged, even if it's for another task" {
  good = during_a_row()
  expect Learner.resume(good.save(), pair).save() == good.save()

  bad = each(
    Snapshot { ..good, target: [] },
    Snapshot { ..good, tuning: Tuning { ..usual, delay: 2 } },
    Snapshot { ..good, tuning: Tuning { ..usual, smoothing: 1 << 40 } },
    Snapshot { ..good, tuning: Tuning { ..usual, max_move: 0.0 } },
    Snapshot { ..good, commands: [4.5] },
    Snapshot { ..good, best_commands: [4.0; 3] },
    Snapshot { ..good, worse_runs: -1 },
    Snapshot { ..good, worse_runs: 0 },
    Snapshot { ..good, needs_baseline: true },
    Snapshot { ..good, needs_baseline: true, commands: [0.0; 2], best_commands: [-0.0; 2] },
    Snapshot { ..good, follows_abort: true },
    Snapshot { ..good, working_gain: 0.25 },
    Snapshot { ..good, working_gain: -0.5 },
    Snapshot { ..good, best_errors: [1.0, 2.0] },
    Snapshot { ..good, best_errors: [none, none] },
    Snapshot { ..good, best_errors: [1.0], errors_to_beat: [1.0] },
    Snapshot { ..good, row_errors: none },
    Snapshot { ..good, row_errors: some([5.0]) },
    Snapshot { ..good, row_errors: some([none, none]) },
    Snapshot { ..good, history: [] },
    Snapshot { ..good, history: [[5.0]] },
    Snapshot { ..good, history: [[none, none]] },
  )

  expect Learner.resume(bad.save(), each(pair, single)) fails :damaged
}

test "an intact save that holds a number that can't be worked with is damaged" {
  good = during_a_row()
  number = each(F64.nan(), F64.infinity(), 2.1e100, -2.1e100)
  bad = each(
    Snapshot { ..good, target: [10.0, number] },
    Snapshot { ..good, tuning: Tuning { ..usual, gain: number }, working_gain: none },
    Snapshot { ..good, tuning: Tuning { ..usual, max_move: number } },
    Snapshot { ..good, commands: [4.5, number] },
    Snapshot { ..good, best_commands: [4.0, number] },
    Snapshot { ..good, working_gain: number },
    Snapshot { ..good, best_errors: [1.0, none], errors_to_beat: [1.0, number] },
    Snapshot { ..good, row_errors: some([5.0, number]) },
    Snapshot { ..good, history: [[8.0, number], [5.0, 5.0]] },
  )

  expect Learner.resume(bad.save(), pair) fails :damaged
}

test "a save resumes and works, whatever its last_commands and carried_over hold" {
  good = after_levels([2.0, 8.0], daily, late).snapshot()
  last_commands: List<F64> = each([], [4.0], [F64.nan(); 9])
  carried_over: List<List<Bool>> = each([], [[]], List.filled(9, List.filled(9, true)))
  var learner = Learner.resume(Snapshot { ..good, last_commands, carried_over }.save(), daily)
  expect record_levels(edit learner, [9.0, 9.0]) == [:partial, :improved]
  expect learner.commands == [4.5; 4]
}

test "a list that says it's far longer than the bytes is refused without making room for it" {
  contents = bytes.encode(during_a_row())

  // These start a list, and a packed list of F64s, with 2^40 items.
  header: List<u8> = each([125, 0, 0, 0, 0, 0, 1], [241, 29, 0, 0, 0, 0, 0, 1])
  for at in 0..contents.size {
    saved = sealed(save_version, concat([contents[..at], header, contents[at..]]))
    expect Learner.resume(saved, pair) fails :damaged
  }
}

test "a save that's altered and sealed again is refused, or gives a learner that works" {
  contents = bytes.encode(during_a_row())
  bit = u8(1 << each(0..8))
  for at in 0..contents.size {
    var altered = copy contents
    altered[at] ^= bit
    var learner = Learner.resume(sealed(save_version, altered), pair) catch SaveError(error) {
      expect error is :damaged | :another_task
      continue
    }

    // An altered target starts afresh, and it then takes five runs to fill the report.
    for reading in [5.0, 2.0, 2.0, 9.0, 9.0] {
      _ = learner.record(:completed([reading, reading]))
      expect learner.commands.all(command => -100.0 <= command <= 100.0)
    }

    expect learner.report().all(finding => {
      finding is :repeating(error) | :noise(error) and error.is_finite()
    })
  }
}

expect "{SaveError.unknown_version(4)}" == "this release can't read a save of version 4"
