// Compares the package with a slow, plain version of the rules in README.md and NOTES.md.

import random
import relearn { Finding, Learner, Outcome, Stretch, Task, Tuning }

data Model {
  task: Task,
  tuning: Tuning,
  commands: List<F64>,
  best_commands: List<F64>,
  last_commands: List<F64>,
  best_errors: Map<Int, F64> = Map(),
  errors_to_beat: Map<Int, F64> = Map(),
  last_error: F64? = none,
  has_baseline: Bool = false,
  was_aborted: Bool = false,
  gains_that_worked: List<F64> = [],
  worse_runs: Int = 0,
  row: List<Map<Int, F64>> = [],
  runs: List<Map<Int, F64>> = [],
  last_four: List<Map<Int, F64>> = [],
  own_runs: List<Map<Int, F64>> = [],
  lead_in: Map<Int, F64> = Map(),
}

fn Model.length(self) -> Int { @task.target.size }

fn Model.has_lead_ins(self) -> Bool { @task.wraps and @tuning.delay > 0 }

fn Model.counted(self, measured: [F64?]) -> List<F64?> {
  if not (@task.wraps and @was_aborted) { return measured }
  List<F64?>.filled(@tuning.delay, none) + measured[@tuning.delay..]
}

fn Model.record(edit self, measured: [F64?]) -> Outcome {
  var errors = Map<Int, F64>()
  for at, sample in @counted(measured) {
    if sample is some(value) { errors[at] = @task.target[at] - value }
  }

  @was_aborted = false
  @runs.push(errors)
  while @runs.size > @tuning.report_runs { @runs.remove(0) }
  @last_error = (errors.values().sum(error => error * error) / F64(errors.size)).sqrt()
  own = @caused_by_commands(errors)
  is_repeat = @has_lead_ins() and @last_commands == @commands
  filled = if is_repeat and not @is_worse_than_best(errors) {
    latest_of([@lead_in, errors])
  } else {
    errors
  }

  @last_commands = @commands
  outcome: Outcome = if own != errors or @hides_worse_run(errors) {
    :partial
  } else {
    @act_on(filled)
  }

  @lead_in = if own != errors { own } else { Map() }
  @own_runs.push(own)
  @last_four.push(errors)
  if @last_four.size > 4 { @last_four.remove(0) }
  outcome
}

fn Model.caused_by_commands(self, take errors: Map<Int, F64>) -> Map<Int, F64> {
  shown = (@last_commands + @commands).last_items(@length() + @tuning.delay)
  if_repeated = (@commands + @commands).last_items(@length() + @tuning.delay)
  if @task.wraps { errors.retain((at, _) => shown[at] == if_repeated[at]) }
  errors
}

fn Model.hides_worse_run(self, errors: Map<Int, F64>) -> Bool {
  if @has_baseline or @is_worse_than_best(errors) { return false }
  @is_worse_than_best(latest_of(@last_four + [errors]))
    and @last_four.any(run => @is_worse_than_best(run))
}

fn Model.act_on(edit self, errors: Map<Int, F64>) -> Outcome {
  outcome = @outcome(errors)
  if outcome == :improved { @gains_that_worked.push(@tuning.gain) }
  if outcome == :baseline {
    @has_baseline = true
    if @is_worse_than_best(errors)
        and @gains_that_worked.max_by(gain => gain.abs()) is some(largest) {
      @tuning.gain = largest
    }
  }

  if outcome == :retreated {
    @retreat()
  } else if outcome == :worse {
    @worse_runs += 1
  } else {
    is_best = outcome is :baseline | :improved
    if is_best {
      @best_commands = @commands
      @best_errors = errors
    }

    if outcome != :partial { @worse_runs = 0 }
    for at, error in errors {
      if is_best or (@worse_runs == 0 and not @errors_to_beat.has(at)) {
        @errors_to_beat[at] = error
      }
    }

    @commands = List.filled_by(@length(), at => @next_command(at, errors))
  }

  if @worse_runs == 0 { @row.clear() } else { @row.push(errors) }
  outcome
}

fn latest_of(runs: [Map<Int, F64>]) -> Map<Int, F64> {
  var latest = Map<Int, F64>()
  for run in runs {
    for at, error in run { latest[at] = error }
  }

  latest
}

fn Model.retreat(edit self) {
  @commands = @best_commands
  @tuning.gain *= 0.5
  @has_baseline = false
  @worse_runs = 0
  @row.clear()
}

fn Model.retune(edit self, tuning: Tuning) {
  if tuning.gain != @tuning.gain { @gains_that_worked.clear() }
  @tuning = tuning
}

fn Model.resume(edit self, task: Task) {
  best_commands = fit(@best_commands, task)
  if task.target == @task.target and best_commands == @best_commands {
    self = Model { ..self, task, commands: fit(@commands, task), best_commands }
    return
  }

  gain = @gains_that_worked.max_by(worked => worked.abs()) else @tuning.gain
  tuning = Tuning { ..@tuning, gain }
  self = Model {
    task,
    tuning,
    commands: best_commands,
    best_commands,
    last_commands: @last_commands,
    was_aborted: @was_aborted,
    gains_that_worked: @gains_that_worked,
  }
}

fn fit(commands: [F64], task: Task) -> List<F64> {
  var fitted = commands.map(command => min(max(command, task.low), task.high))
  for stretch in task.locked {
    for at in stretch.start..stretch.end { fitted[at] = task.first_commands[at] }
  }

  fitted
}

fn Model.outcome(self, errors: Map<Int, F64>) -> Outcome {
  if @is_worse_than_best(errors) {
    if @worse_runs + 1 < @tuning.patience { return :worse }
    return if @has_baseline { :retreated } else { :baseline }
  }

  if not @has_baseline { return :baseline }
  if not errors.any((at, _) => @best_errors.has(at)) { return :partial }
  count = errors.count((at, _) => @errors_to_beat.has(at))
  if F64(count) / F64(@errors_to_beat.size) < @tuning.min_coverage { return :partial }

  latest = latest_of(@row + [errors])
  if @is_worse_than_best(latest) { return :partial }
  if @commands == @best_commands { return :baseline }
  if @is_better_than_best(errors) and @is_better_than_best(latest) { :improved } else { :steady }
}

fn Model.is_better_than_best(self, errors: Map<Int, F64>) -> Bool {
  score(errors, @best_errors) <= score(@best_errors, errors)
    and score(errors, @errors_to_beat) < score(@errors_to_beat, errors)
}

fn Model.is_worse_than_best(self, errors: Map<Int, F64>) -> Bool {
  [@best_errors, @errors_to_beat].any(other => {
    score(errors, other)
      > max(score(other, errors) * (1.0 + @tuning.tolerance), @tuning.error_floor)
  })
}

// Scores a run over the samples that the other has too. With none, it's 0, which is never worse.
fn score(errors: Map<Int, F64>, other: Map<Int, F64>) -> F64 {
  squares = errors.filter_map((at, error) => if other.has(at) { some(error * error) } else { none })
  if squares.is_empty() { 0.0 } else { (squares.sum() / F64(squares.size)).sqrt() }
}

// Returns the sample that a command shows in, unless the command can't be changed.
fn Model.sample_of(self, at: Int, errors: Map<Int, F64>) -> Int? {
  if @task.locked.any(stretch => stretch.start <= at < stretch.end) { return none }
  if at + @tuning.delay >= @length() and not @task.wraps { return none }
  sample = (at + @tuning.delay) % @length()
  earlier = if @has_lead_ins() { @own_runs.last_items(4) } else { @last_four }
  if (earlier + [errors]).count(run => not run.has(sample)) == 5 { return none }
  if latest_of(@last_four + [errors]).get(sample) is some(error) {
    if @commands[at] >= @task.high and error * @tuning.gain > 0.0 { return none }
    if @commands[at] <= @task.low and error * @tuning.gain < 0.0 { return none }
  }

  sample
}

fn Model.next_command(self, at: Int, errors: Map<Int, F64>) -> F64 {
  if @sample_of(at, errors) is none { return @commands[at] }
  var total = 0.0, total_weight = 0.0
  for near in at - @tuning.smoothing..=at + @tuning.smoothing {
    if not @task.wraps and not (0 <= near < @length()) { continue }
    sample = @sample_of(near.floor_mod(@length()), errors) else continue
    error = errors.get(sample) else continue
    weight = F64(@tuning.smoothing + 1 - (near - at).abs())
    total += weight * error
    total_weight += weight
  }

  if total_weight == 0.0 { return @commands[at] }
  var step = @tuning.gain * (total / total_weight)
  if @tuning.max_move is some(furthest) and step.abs() > furthest { step = step.sign() * furthest }
  min(max(@commands[at] + step, @task.low), @task.high)
}

fn Model.finding(self, at: Int) -> Finding {
  errors = @runs.last_items(@tuning.report_runs).filter_map(run => run.get(at))
  if errors.size < 5 { return :unknown }
  lead = errors.sum(error => if error == 0.0 { 0.0 } else { error.sign() })
  if lead.abs() > 2.0 * F64(errors.size).sqrt() and middle(errors) != 0.0 {
    return :repeating(middle(errors))
  }

  :noise(middle(errors.map(error => error.abs())))
}

fn middle(values: [F64]) -> F64 {
  var left = values.sorted()
  while left.size > 2 { left = copy left[1..left.size - 1] }
  left.sum() / F64(left.size)
}

const longest = 5

type Position = Int where 0 <= it < longest
type Level = Int where -6 <= it <= 6
type Patience = Int where 1 <= it <= 3
type ReportRuns = Int where 5 <= it <= 9
type MoveQuarters = Int where 1 <= it <= 12

// The readings are whole numbers, so that sums don't round and the two have to agree exactly.
data Reading { level: Level, is_missing: Bool, is_seen_anyway: Bool }

data Settings {
  gain: Level,
  delay: Position,
  smoothing: Int where 0 <= it <= longest,
  tolerance_quarters: Position,
  error_floor: Position,
  coverage_fifths: Int where 0 <= it <= 5,
  patience: Patience,
  report_runs: ReportRuns,
  max_move_quarters: MoveQuarters?,
}

type Edit = target(Position, Level) | limits(Level, Level) | lock(Position) | unlock | first(Level)

type Step =
  | run([Reading; 5])
  | even_run(Level)
  | abort
  | retreat
  | retune(Settings)
  | retune_keeping_gain(Settings)
  | bad_run(Position)
  | bad_retune(Settings)
  | restart(Edit?)

data Setup {
  target: [Level; 5],
  locked: List<(Position, Position)>,
  wraps: Bool,
  settings: Settings,
}

fn Settings.tuning(self, length: Int) -> Tuning {
  Tuning {
    gain: F64(@gain) / 4.0,
    delay: @delay % length,
    smoothing: min(@smoothing, length),
    tolerance: F64(@tolerance_quarters) / 4.0,
    error_floor: F64(@error_floor),
    min_coverage: F64(@coverage_fifths) / 5.0,
    patience: @patience,
    report_runs: @report_runs,
    max_move: @max_move_quarters.map(quarters => F64(quarters) / 4.0),
  }
}

fn model_of(setup: Setup, length: Int) -> Model {
  first_commands = copy [0.0, 1.0, -4.0, 5.0, 2.0][..length]
  task = Task {
    target: setup.target[..length].map(level => F64(level)),
    first_commands,
    low: -4.0,
    high: 5.0,
    locked: setup.locked.first_items(2)
      .map(((a, b)) => Stretch { start: min(min(a, b), length), end: min(max(a, b), length) }),
    wraps: setup.wraps,
  }

  Model {
    task,
    tuning: setup.settings.tuning(length),
    commands: first_commands,
    best_commands: first_commands,
    last_commands: first_commands,
  }
}

fn edited(take task: Task, change: Edit) -> Task {
  length = task.target.size
  match change {
    :target(at, level) => task.target[at % length] = F64(level)
    :limits(a, b) => {
      task.low = F64(min(a, b))
      task.high = F64(max(a, b))
    }
    :lock(at) => task.locked.push(Stretch { start: at % length, end: at % length + 1 })
    :unlock => task.locked.clear()
    :first(level) => task.first_commands.fill(F64(level))
  }

  for edit command in task.first_commands { command = command.clamp(task.low, task.high) }
  task
}

// One reading in four is missing, so that some runs have enough coverage and some don't.
fn Reading.sample(self) -> F64? {
  if @is_missing and not @is_seen_anyway { none } else { F64(@level) }
}

fn record_in_both(edit learner: Learner, edit model: Model, measured: [F64?]) {
  if model.counted(measured).all(sample => sample is none) {
    expect learner.record(:completed(measured)) fails :nothing_measured
  } else {
    expect learner.record(:completed(measured)) == model.record(measured)
  }
}

fn step_in_both(edit learner: Learner, edit model: Model, step: Step) {
  length = model.length()
  match step {
    :run(readings) =>
      record_in_both(edit learner, edit model, readings[..length].map(it => it.sample()))
    :even_run(level) =>
      record_in_both(edit learner, edit model, List.filled(length, some(F64(level))))
    :abort => {
      expect learner.record(:aborted) == :ignored
      model.was_aborted = true
    }
    :retreat => {
      learner.retreat()
      model.retreat()
    }
    :retune(settings) => {
      learner.retune(settings.tuning(length))
      model.retune(settings.tuning(length))
    }
    :retune_keeping_gain(settings) => {
      tuning = Tuning { ..settings.tuning(length), gain: model.tuning.gain }
      learner.retune(tuning)
      model.retune(tuning)
    }
    :bad_run(at) => {
      var measured = List.filled(length, some(0.0))
      measured[at % length] = F64.nan()
      expect learner.record(:completed(measured)) fails :unusable_sample(_)
    }
    :bad_retune(settings) => {
      tuning = Tuning { ..settings.tuning(length), report_runs: 4 }
      expect learner.retune(tuning) fails :bad_report_runs
    }
    :restart(change) => {
      task = if change is some(made) { edited(model.task, made) } else { model.task }
      learner = Learner.resume(learner.save(), task)
      model.resume(task)
    }
  }

  expect_agreement(learner, model)
}

fn expect_agreement(learner: Learner, model: Model) {
  expect learner.commands == model.commands and learner.best_commands == model.best_commands
  expect learner.task == model.task and learner.tuning == model.tuning
  expect learner.last_error == model.last_error and learner.worse_runs == model.worse_runs
  expect learner.report() == List.filled_by(model.length(), at => model.finding(at))
}

test "the learner agrees with a plain model" (setup: Setup, steps: List<Step>) {
  var model = model_of(setup, each(longest, 2, 1))
  var learner = Learner(model.task, model.tuning)

  // The steps are repeated, so that even a short list fills the report.
  for step in steps.repeat(3) { step_in_both(edit learner, edit model, step) }
}

// Generated lists are short and full of retreats, so they seldom hold a row of worse runs. Here
// most steps are runs, and the settings and the task change among them.
test "the learner agrees with the model over a long session" (
  setup: Setup,
  changes: List<Settings>,
  edits: List<Edit?>,
  seed: u32,
) {
  var model = model_of(setup, longest), rng = random.new(seed)
  var learner = Learner(model.task, model.tuning)
  for _ in 0..60 {
    if rng.chance(0.15) and rng.choice(changes) is some(settings) {
      step: Step = if rng.chance(0.5) { :retune(settings) } else { :retune_keeping_gain(settings) }
      step_in_both(edit learner, edit model, step)
    }

    if rng.chance(0.1) { step_in_both(edit learner, edit model, :abort) }
    if rng.chance(0.1) and rng.choice(edits) is some(change) {
      step_in_both(edit learner, edit model, :restart(change))
    }

    spread = 1 + rng.below(6)
    measured = model.task.target.map(value => {
      if rng.chance(0.2) { none } else { some(value + F64(rng.below(2 * spread) - spread)) }
    })

    record_in_both(edit learner, edit model, measured)
    expect_agreement(learner, model)
  }
}
