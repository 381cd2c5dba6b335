// Generates cases, and has a model that says what their reports should be. The model keeps an
// absolute clock, counts every run, and shares no code with the program.
import sim

pub data ModelTask {
  name: Text,
  budget: Int,
  is_critical: Bool,
  period: Int?,
  ran: Int = 0,
  shed: Int = 0,
  late: Int = 0,
}

// `recorded` has the time that a task took, by frame and task, where that isn't just its budget.
pub data Case {
  minor: Int,
  tasks: List<ModelTask>,
  frames: List<List<Int>>,
  length: Int,
  recorded: Map<(Int, Int), Int>,
}

// The critical budgets always fit, and the optional ones sometimes don't.
pub fn any_case(length: Int) -> Case {
  minor = any_minor()
  size = sim.one_of([1, 2, 3, 4, 6])
  var tasks = List<ModelTask>(), frames = List.filled(size, List<Int>())
  for id in 0..Sim.below(7) {
    is_critical = id < 3 and Sim.below(2) == 0
    period = if is_critical or Sim.below(3) == 0 { size.gcd(1 + Sim.below(6)) } else { none }
    budget = any_time(minor, if is_critical { 4 } else { 8 })
    tasks.push(ModelTask { name: "t{id}", budget, is_critical, period })
    for first in 0..size by (period else 1) {
      if period is none and Sim.below(3) == 0 { continue }
      edit frame = frames[first + Sim.below(period else 1)]
      frame.insert(Sim.below(frame.size + 1), id)
    }
  }

  var recorded = Map<(Int, Int), Int>()
  rarity = sim.one_of([2, 8, 40, 200])
  for frame in 0..length {
    for id in frames[frame % size] {
      if Sim.below(rarity) == 0 {
        recorded[(frame, id)] = any_time(minor, sim.one_of([4, 12, 39]))
      }
    }
  }

  Case { minor, tasks, frames, length, recorded }
}

// A table with no trace, whose optional tasks can be long enough to delay many frames.
pub fn any_overbooked_case() -> Case {
  var case = any_case(0)
  for edit task in case.tasks {
    if not task.is_critical { task.budget = any_time(case.minor, sim.one_of([12, 24, 71])) }
  }

  case
}

// A run in which no task exceeds its budget. The critical budgets take up much of each frame, and
// an optional task may come before them, so late frames often shed one for their sake.
pub fn any_tight_case(length: Int) -> Case {
  var case = any_case(0)
  while case.tasks.count(task => task.is_critical) < 2 or case.tasks.size < 4 { case = any_case(0) }
  for edit task in case.tasks {
    task.budget = if task.is_critical {
      case.minor / 3 - any_time(case.minor, 1)
    } else {
      any_time(case.minor, sim.one_of([4, 8]))
    }
  }

  for frame in 0..length {
    for id in case.frames[frame % case.frames.size] {
      if Sim.below(8) == 0 {
        case.recorded[(frame, id)] = Sim.below(case.tasks[id].budget + 1)
      }
    }
  }

  Case { ..case, length }
}

// From a microsecond to the longest that six frames can be, and around each change of unit.
fn any_minor() -> Int {
  if Sim.below(4) == 0 { return 1 + Sim.below(3_000_000) }
  longest = Int.max_value() / 6
  sim.one_of([1, 5, 12, 999, 1000, 12_000, 999_999, 1_000_000, 86_400_000_000, longest])
}

// Up to some twelfths of a minor frame. Most are whole twelfths, so that frames often end just on
// their deadlines, or a microsecond to either side.
pub fn any_time(minor: Int, twelfths: Int) -> Int {
  longest = Int(i128(minor) * twelfths / 12)
  if Sim.below(4) == 0 { return Sim.below(longest + 1) }
  round = Int(i128(minor) * Sim.below(twelfths + 1) / 12)
  (round + sim.one_of([0, 0, 0, 0, 1, -1])).clamp(0, longest)
}

// Writes a time by moving the point among its digits.
pub fn shown(micros: i128) -> Text {
  digits = "{micros}"
  (places, unit) = match digits.size {
    1..=3 => (0, "us")
    4..=6 => (3, "ms")
    else => (6, "s")
  }

  point = digits.size - places
  var fraction = copy digits[point..]
  while fraction.ends_with("0") { _ = fraction.pop() }
  "{digits[..point]}{if fraction.is_empty() { "" } else { "." }}{fraction}{unit}"
}

pub fn Case.schedule_text(self) -> Text {
  var file = "minor {shown(@minor)}\nmajor {@minor * @frames.size}us\n"
  for task in @tasks {
    kind = if task.is_critical { "critical" } else { "optional" }
    file.add(match task.period {
      some(period) =>
        "task {task.name} {kind} {shown(task.budget)} every {shown(period * @minor)}\n"
      none => "task {task.name} {kind} {task.budget}us\n"
    })
  }

  for frame in @frames {
    file.add("frame {frame.map(id => @tasks[id].name).join(" ")}\n")
  }

  file
}

pub fn Case.trace_lines(self) -> List<Text> {
  var lines = List<Text>()
  for frame in 0..@length {
    var times = ""
    for id, task in @tasks {
      if @recorded.get((frame, id)) is some(took) { times.add(" {task.name}={shown(took)}") }
    }

    if not times.is_empty() or frame == @length - 1 { lines.push("{frame}{times}") }
  }

  lines
}

// The model doesn't line up the summary's columns.
pub fn unaligned(report: Str) -> Text {
  report.lines().map(line => line.words().list().join(" ")).join("\n")
}

// Returns a task's deadline in one of a run's frames, if it's critical.
fn Case.period_end(self, id: Int, frame: Int) -> i128? {
  if not @tasks[id].is_critical { return none }
  period = @tasks[id].period else panic("a critical task has a period")
  i128((frame + 1).round_up(period)) * @minor
}

// Whether a late frame runs its optional task at position `at`, if its turn comes at `now`.
fn Case.has_time_for(self, frame: Int, at: Int, now: i128) -> Bool {
  listed = @frames[frame % @frames.size]
  var end = now + @tasks[listed[at]].budget
  for id in listed[at + 1..] {
    if @tasks[id].is_critical { end += @tasks[id].budget }
  }

  end <= i128(frame + 1) * @minor
}

pub fn Case.model_report(self, is_fast: Bool) -> Text {
  minor = i128(@minor)
  var tasks = copy @tasks, lines = List<Text>(), overruns = List<i128>()
  var now = i128(0), cause = 0, quiet_since: Int? = none
  for frame in 0..@length {
    due = frame * minor
    now = max(now, due)
    delay = now - due
    if delay == 0 { cause = frame }

    var ran = List<Text>(), shed = List<Text>()
    for at, id in @frames[frame % @frames.size] {
      edit task = tasks[id]
      if delay > 0 and not task.is_critical and not @has_time_for(frame, at, now) {
        task.shed += 1
        shed.push(task.name)
        continue
      }

      took = @recorded.get((frame, id)) else task.budget
      now += took
      task.ran += 1
      past = if @period_end(id, frame) is some(deadline) { now - deadline } else { 0 }
      task.late += Int(past > 0)
      ran.push(
        "{task.name} {shown(took)}" + if past > 0 { " ({shown(past)} past its period)" } else { "" }
      )
    }

    overrun = now - (due + minor)
    if overrun > 0 { overruns.push(overrun) }

    if is_fast and delay == 0 and overrun <= 0 {
      if quiet_since is not none { _ = lines.pop() }
      first = quiet_since else frame
      quiet_since = first
      span = if first == frame { "frame {frame}" } else { "frames {first}-{frame}" }
      lines.push("{span}: nothing overran")
      continue
    }

    quiet_since = none
    var parts = List<Text>()
    if delay > 0 { parts.push("started {shown(delay)} late") }
    parts.push(if ran.is_empty() { "ran nothing" } else { "ran {ran.join(", ")}" })
    if not shed.is_empty() {
      parts.push("shed {shed.join(", ")} because frame {cause} overran")
    }

    if overrun > 0 { parts.push("overran by {shown(overrun)}") }
    if overrun <= 0 and delay > 0 { parts.push("recovered") }
    lines.push("frame {frame} at {shown(due)}: {parts.join("; ")}")
  }

  behind = now - @length * minor
  ending = if behind > 0 { "still {shown(behind)} late" } else { "recovered" }
  verdict = match overruns.max() {
    some(worst) =>
      "{overruns.size.with_noun("overrun", "overruns")}, the worst by {shown(worst)}, {ending}"
    none => "no overruns"
  }

  lines.extend(["", "{@length.with_noun("frame", "frames")}, {verdict}", "task kind ran shed late"])
  for task in tasks {
    kind = if task.is_critical { "critical" } else { "optional" }
    lines.push("{task.name} {kind} {task.ran} {task.shed} {task.late}")
  }

  lines.join("\n")
}

// How late a task was at worst, and the minor frame that began those overruns.
pub data Worst { by: i128 = 0, cause: Int = 0 }

// Each task's worst in a run where, for each frame in turn, task `id` takes `took(frame, id)`,
// which is within its budget. A late frame asks `has_time(frame, at, now)` of each optional task.
fn Case.worst_with(
  self,
  frames: Int,
  took: fn(Int, Int) -> Int,
  has_time: fn(Int, Int, i128) -> Bool,
) -> List<Worst> {
  minor = i128(@minor)
  var worst = List.filled(@tasks.size, Worst {}), now = i128(0), cause = 0
  for frame in 0..frames {
    now = max(now, frame * minor)
    is_late = now > frame * minor
    if not is_late { cause = frame % @frames.size }
    for at, id in @frames[frame % @frames.size] {
      if is_late and not @tasks[id].is_critical and not has_time(frame, at, now) { continue }
      now += took(frame, id)
      deadline = @period_end(id, frame) else continue
      past = now - deadline
      if (past, -cause) > (worst[id].by, -worst[id].cause) { worst[id] = Worst { by: past, cause } }
    }
  }

  worst
}

pub fn Case.worst_in_run(self, frames: Int, took: fn(Int, Int) -> Int) -> List<Worst> {
  @worst_with(frames, took, (frame, at, now) => @has_time_for(frame, at, now))
}

// Returns what check says of each task. For each minor frame, it tries a long run in which tasks
// take no time before that frame, and their budgets from then on. Its late frames run nothing
// optional, since one that has time for an optional task recovers, and makes no task late.
fn Case.model_worst(self) -> List<Worst> {
  runs = List.filled_by(@frames.size, first => {
    @worst_with(
      6 * @frames.size,
      (frame, id) => if frame < first { 0 } else { @tasks[id].budget },
      (_, _, _) => false,
    )
  })

  List.filled_by(@tasks.size, id => {
    runs.map(run => run[id]).min_by(each => (-each.by, each.cause)) else panic("a frame")
  })
}

pub fn Case.model_not_ok_lines(self) -> List<Text> {
  var lines = List<Text>()
  for id, worst in @model_worst() {
    if worst.by == 0 { continue }
    lines.push(
      "not ok: {@tasks[id].name} can finish {shown(worst.by)} past its period "
        + "when minor frame {worst.cause} uses its budgets"
    )
  }

  lines
}
