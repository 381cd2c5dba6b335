// Compares whole reports with a model's. The model keeps an absolute clock, and counts every run.
// Its times are all under a millisecond, so that it can print them itself.
import sim
import ./schedule_file
import ./trace

const minor = 12

data ModelTask { name: Text, budget: Int, period: Int?, ran: Int = 0, shed: Int = 0, late: Int = 0 }

// `recorded` has the time that a task took, by frame and task, where the trace gives one.
data Case {
  tasks: List<ModelTask>,
  frames: List<List<Int>>,
  length: Int,
  recorded: Map<(Int, Int), Int>,
}

// The critical budgets always fit, and the optional ones sometimes don't.
fn any_case(length: Int) -> Case {
  size = sim.one_of([1, 2, 3, 4, 6])
  var tasks = List<ModelTask>(), frames = List.filled(size, List<Int>())
  for id in 0..Sim.below(5) {
    period = if id < 3 and Sim.below(2) == 0 { size.gcd(1 + Sim.below(6)) } else { none }
    tasks.push(ModelTask {
      name: "t{id}",
      budget: Sim.below(if period is none { 9 } else { 5 }),
      period,
    })

    for first in 0..size by (period else 1) {
      if period is none and Sim.below(3) == 0 { continue }
      edit frame = frames[first + Sim.below(period else 1)]
      frame.insert(Sim.below(frame.size + 1), id)
    }
  }

  var recorded = Map<(Int, Int), Int>()
  rarity = sim.one_of([2, 8, 40])
  for frame in 0..length {
    for id in frames[frame % size] {
      if Sim.below(rarity) == 0 { recorded[(frame, id)] = Sim.below(sim.one_of([5, 13, 40])) }
    }
  }

  Case { tasks, frames, length, recorded }
}

fn Case.real_report(self, is_fast: Bool) -> Text {
  var file = "minor {minor}us\nmajor {minor * @frames.size}us\n"
  for task in @tasks {
    file.add(match task.period {
      some(period) => "task {task.name} critical {task.budget}us every {period * minor}us\n"
      none => "task {task.name} optional {task.budget}us\n"
    })
  }

  for frame in @frames {
    file.add("frame {frame.map(id => @tasks[id].name).join(" ")}\n")
  }

  checked = Schedule(schedule_file.parse(file))
  var run = Run(checked, is_fast), reader = trace.Reader(checked), stretch = Timings(checked)
  var out = List<u8>()
  for frame in 0..@length {
    var times = ""
    for id, task in @tasks {
      if @recorded.get((frame, id)) is some(took) { times.add(" {task.name}={took}us") }
    }

    if times.is_empty() and frame < @length - 1 { continue }
    expect reader.read(checked, "{frame}{times}", edit stretch)
    run.advance(stretch, bytes => out.extend(bytes))
  }

  run.finish(bytes => out.extend(bytes))
  out.into_text() else panic("a report is UTF-8")
}

// Returns none if a time gets too long for the model to print.
fn Case.model_report(self, is_fast: Bool) -> Text? {
  var tasks = copy @tasks, lines = List<Text>(), overruns = List<Int>()
  var now = 0, cause = 0, quiet_since: Int? = none
  for frame in 0..@length {
    due = frame * minor
    now = max(now, due)
    delay = now - due
    if delay == 0 { cause = frame }

    var ran = List<Text>(), shed = List<Text>()
    for id in @frames[frame % @frames.size] {
      edit task = tasks[id]
      if delay > 0 and task.period is none {
        task.shed += 1
        shed.push(task.name)
        continue
      }

      took = @recorded.get((frame, id)) else task.budget
      now += took
      task.ran += 1
      past = if task.period is some(period) {
        now - (frame + 1).round_up(period) * minor
      } else {
        0
      }

      task.late += Int(past > 0)
      ran.push("{task.name} {took}us" + if past > 0 { " ({past}us past its period)" } else { "" })
    }

    overrun = now - (due + minor)
    if overrun >= 1000 { return none }
    if overrun > 0 { overruns.push(overrun) }

    if is_fast and delay == 0 and overrun <= 0 {
      if quiet_since is not none { _ = lines.pop() }
      first = quiet_since else frame
      quiet_since = first
      span = if first == frame { "frame {frame}" } else { "frames {first}-{frame}" }
      lines.push("{span}: nothing overran")
      continue
    }

    quiet_since = none
    var parts = List<Text>()
    if delay > 0 { parts.push("started {delay}us late") }
    parts.push(if ran.is_empty() { "ran nothing" } else { "ran {ran.join(", ")}" })
    if not shed.is_empty() {
      parts.push("shed {shed.join(", ")} because frame {cause} overran")
    }

    if overrun > 0 { parts.push("overran by {overrun}us") }
    if overrun <= 0 and delay > 0 { parts.push("recovered") }
    lines.push("frame {frame} at {due}us: {parts.join("; ")}")
  }

  behind = now - @length * minor
  ending = if behind > 0 { "still {behind}us late" } else { "recovered" }
  verdict = match overruns.max() {
    some(worst) =>
      "{overruns.size.with_noun("overrun", "overruns")}, the worst by {worst}us, {ending}"
    none => "no overruns"
  }

  lines.extend(["", "{@length.with_noun("frame", "frames")}, {verdict}", "task kind ran shed late"])
  for task in tasks {
    kind = if task.period is none { "optional" } else { "critical" }
    lines.push("{task.name} {kind} {task.ran} {task.shed} {task.late}")
  }

  lines.join("\n")
}

type Length = Int where 0 <= it <= 80

test "both modes print what a simple model does" (length: Length, is_fast: Bool) {
  case = any_case(length)
  expected = case.model_report(is_fast) else return

  // The model doesn't line up the summary's columns.
  actual = case.real_report(is_fast).lines().map(line => line.words().list().join(" ")).join("\n")
  expect actual == expected
}

data Lost {}

test "a stretch stops at the first line that can't be printed" {
  checked =
    Schedule(schedule_file.parse("minor 1s\nmajor 2s\ntask a optional 1.5s\nframe\nframe a"))
  var run = Run(checked, each(false, true))
  expect run.advance(Timings { last: 9, took: [0] }, line => {
    if line.contains("frame 3 at") { fail Lost {} }
  }) fails Lost {}

  expect run.dispatcher.frame == 4 and run.dispatcher.overruns == 2
}
