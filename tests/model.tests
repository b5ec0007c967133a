// Compares the package with a slow, plain version of the rules in README.md and NOTES.md.

import relearn { Finding, Learner, Outcome, Stretch, Task, Tuning }

const length = 5

data Model {
  task: Task,
  tuning: Tuning,
  commands: List<F64>,
  best: List<F64>,
  best_errors: Map<Int, F64> = Map(),
  worse_runs: Int = 0,
  runs: List<Map<Int, F64>> = [],
}

fn Model.record(edit self, measured: [F64?]) -> Outcome {
  var errors = Map<Int, F64>()
  for at, sample in measured {
    if sample is some(value) { errors[at] = @task.target[at] - value }
  }

  @runs.push(errors)
  outcome = @outcome(errors)
  if outcome == :retreated {
    @retreat()
  } else if outcome == :worse {
    @worse_runs += 1
  } else {
    is_best = outcome is :baseline | :improved
    if is_best { @best = @commands }
    if outcome != :partial { @worse_runs = 0 }
    for at, error in errors {
      if is_best or not @best_errors.has(at) { @best_errors[at] = error }
    }

    @commands = List.filled_by(length, at => @next_command(at, errors))
  }

  outcome
}

fn Model.retreat(edit self) {
  @commands = @best
  @tuning.gain *= 0.5
  @worse_runs = 0
}

fn Model.outcome(self, errors: Map<Int, F64>) -> Outcome {
  if @commands == @best { return :baseline }
  var squares = 0.0, best_squares = 0.0, count = 0.0
  for at, error in errors {
    best_error = @best_errors.get(at) else continue
    squares += error * error
    best_squares += best_error * best_error
    count += 1.0
  }

  if count == 0.0 { return :partial }
  score = (squares / count).sqrt()
  if score > (best_squares / count).sqrt() * (1.0 + @tuning.tolerance)
      and score > @tuning.error_floor {
    return if @worse_runs + 1 == @tuning.patience { :retreated } else { :worse }
  }

  if count / F64(@best_errors.size) < @tuning.min_coverage { return :partial }
  if squares < best_squares { :improved } else { :steady }
}

// Returns the sample that a command shows in, unless the command can't be changed.
fn Model.sample_of(self, at: Int, errors: Map<Int, F64>) -> Int? {
  if @task.locked.any(stretch => stretch.start <= at < stretch.end) { return none }
  if at + @tuning.delay >= length and not @task.wraps { return none }
  sample = (at + @tuning.delay) % length
  if errors.get(sample) is some(error) {
    if @commands[at] >= @task.high and error * @tuning.gain > 0.0 { return none }
    if @commands[at] <= @task.low and error * @tuning.gain < 0.0 { return none }
  }

  sample
}

fn Model.next_command(self, at: Int, errors: Map<Int, F64>) -> F64 {
  if @sample_of(at, errors) is none { return @commands[at] }
  var total = 0.0, total_weight = 0.0
  for near in at - @tuning.smoothing..=at + @tuning.smoothing {
    if not @task.wraps and not (0 <= near < length) { continue }
    sample = @sample_of(near.floor_mod(length), errors) else continue
    error = errors.get(sample) else continue
    weight = F64(@tuning.smoothing + 1 - (near - at).abs())
    total += weight * error
    total_weight += weight
  }

  if total_weight == 0.0 { return @commands[at] }
  min(max(@commands[at] + @tuning.gain * (total / total_weight), @task.low), @task.high)
}

fn Model.finding(self, at: Int) -> Finding {
  errors = @runs.last_items(@tuning.report_runs).filter_map(run => run.get(at))
  if errors.size < 5 { return :unknown }
  lead = errors.sum(error => if error == 0.0 { 0.0 } else { error.sign() })
  if lead.abs() > 2.0 * F64(errors.size).sqrt() { return :repeating(middle(errors)) }
  :noise(middle(errors.map(error => error.abs())))
}

fn middle(values: [F64]) -> F64 {
  var left = values.sorted()
  while left.size > 2 { left = copy left[1..left.size - 1] }
  left.sum() / F64(left.size)
}

type Position = Int where 0 <= it < length
type Level = Int where -6 <= it <= 6
type Patience = Int where 1 <= it <= 3

// The readings are whole numbers, so that sums don't round and the two have to agree exactly.
data Reading { level: Level, is_missing: Bool, is_seen_anyway: Bool }
type Step = run([Reading; 5]) | even_run(Level) | abort | retreat

data Setup {
  target: [Level; 5],
  locked: List<(Position, Position)>,
  wraps: Bool,
  gain: Level,
  delay: Position,
  smoothing: Position,
  error_floor: Position,
  patience: Patience,
}

fn model_of(setup: Setup) -> Model {
  first_commands: List<F64> = [0.0, 1.0, -4.0, 5.0, 2.0]
  task = Task {
    target: setup.target.map(level => F64(level)),
    first_commands,
    low: -4.0,
    high: 5.0,
    locked: setup.locked.first_items(2)
      .map(((a, b)) => Stretch { start: min(a, b), end: max(a, b) }),
    wraps: setup.wraps,
  }

  tuning = Tuning {
    gain: F64(setup.gain) / 4.0,
    delay: setup.delay,
    smoothing: setup.smoothing,
    error_floor: F64(setup.error_floor),
    patience: setup.patience,
  }

  Model { task, tuning, commands: first_commands, best: first_commands }
}

fn record_in_both(edit learner: Learner, edit model: Model, measured: [F64?]) {
  if measured.all(sample => sample is none) {
    expect learner.record(:completed(measured)) fails :nothing_measured
  } else {
    expect learner.record(:completed(measured)) == model.record(measured)
  }
}

// One reading in four is missing, so that some runs have enough coverage and some don't.
fn Reading.sample(self) -> F64? {
  if @is_missing and not @is_seen_anyway { none } else { F64(@level) }
}

test "the learner agrees with a plain model" (setup: Setup, steps: List<Step>) {
  var model = model_of(setup)
  var learner = Learner(model.task, model.tuning)

  // The steps are repeated, so that even a short list fills the report.
  for step in steps.repeat(3) {
    match step {
      :run(readings) => record_in_both(edit learner, edit model, readings.map(it => it.sample()))
      :even_run(level) =>
        record_in_both(edit learner, edit model, List.filled(length, some(F64(level))))
      :abort => expect learner.record(:aborted) == :ignored
      :retreat => {
        learner.retreat()
        model.retreat()
      }
    }

    expect learner.commands == model.commands and learner.best_commands == model.best
    expect learner.tuning == model.tuning
    expect learner.report() == List.filled_by(length, at => model.finding(at))
  }
}
