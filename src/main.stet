// The command line, and all of the program's input and output.
import cli
import io
import system
import ./lateness { can_happen, is_never_worse, worst_lateness }
import ./lines { Mistake }
import ./micros
import ./overview
import ./planner { Obstacle }
import ./rules { is_always_in_time, is_never_late }
import ./run { Run }
import ./schedule { Count, Positive, Rejected, Schedule, Table, Task }
import ./schedule_file
import ./simulation { SpikeTooLong, Spikes }
import ./timings { Timings }
import ./trace

// Plans a cyclic executive's frame table, checks it and runs it.
type Command =
  | plan(schedule: cli.File)  // print a schedule with its frames filled in
  | check(schedule: cli.File)  // check a table, and show how full its frames are
  | replay(schedule: cli.File, trace: cli.FileOrDash, ReplayOptions)  // run it on a recorded trace
  | simulate(schedule: cli.File, SimulateOptions)  // run it on a simulated clock

data ReplayOptions {
  fast: Bool,  // skip over the frames where nothing overran
}

data SimulateOptions {
  fast: Bool,              // skip over the frames where nothing overran
  frames: Positive,        // how many minor frames to run
  spike_every: Positive?,  // in one of every N frames, make a task exceed its budget, if it runs
  spike_up_to: Text?,      // the most that it's exceeded by, such as 25ms (default: a minor frame)
  seed: Int = 1,           // chooses the spikes
} where spike_up_to is none or spike_every is not none, "--spike-up-to needs --spike-every"

Command is cli.Cli
ReplayOptions is cli.Cli
SimulateOptions is cli.Cli { spike_up_to as "--spike-up-to TIME" }

type Failure = refused(messages: List<Text>) | cannot_run(Text) | output_lost(io.Error)

fn main() -> u8 {
  command = cli.read<Command>("cyclic") catch e { return cli.report(e) }
  var exit_code: u8 = 0
  io.with_stdout(add => {
    exit_code = execute(command, bytes => add(bytes) catch e { fail Failure.output_lost(e) })
  }) catch e {
    return match e {
      Failure(failure) => report_failure(failure)
      io.Error(reason) => report_failure(:output_lost(reason))
    }
  }

  exit_code
}

// Returns the exit code for a command that has printed its whole answer.
fn execute(command: Command, print: fn([u8]) fails Failure) -> u8 {
  match command {
    :plan(file) => plan(file, print)
    :check(file) => return check(load_schedule(file), print)
    :replay(file, trace_file, options) => replay(load_schedule(file), trace_file, options, print)
    :simulate(file, options) => simulate(load_schedule(file), options, print)
  }

  0
}

fn load_schedule(file: cli.File) -> Schedule {
  (_, table) = read_schedule_file(file, schedule_file.parse)
  schedule = Schedule(table) catch e { fail rejection(file.text(), e, table.minor, table.tasks) }
  warn_of_risks(file.text(), table)
  schedule
}

// Returns the file's bytes, and what `parse` makes of them.
fn read_schedule_file<T: Owned>(
  file: cli.File,
  parse: fn([u8]) -> T fails Mistake,
) -> (List<u8>, T) {
  bytes = io.read(file.path()) catch e { fail Failure.cannot_run("{e}") }
  parsed = parse(bytes) catch mistake { fail refusal(file.text(), mistake) }
  (bytes, parsed)
}

fn warn_of_risks(file_name: Str, table: Table) {
  for warning in overview.warnings(table) { warn(file_name, warning) }
}

fn plan(file: cli.File, print: fn([u8]) fails Failure) {
  (bytes, draft) = read_schedule_file(file, schedule_file.parse_draft)
  planned = planner.plan(draft) catch e {
    fail match e {
      Rejected(rejected) => rejection(file.text(), rejected, draft.minor, draft.tasks)
      Obstacle(obstacle) => Failure.refused(["{file.text()}: {obstacle.describe(draft)}"])
    }
  }

  table = planned.schedule.table
  filled = schedule_file.fill_in(bytes, table) catch _ { panic("the draft has no mistakes") }
  read_back = schedule_file.parse(filled) catch _ { panic("a planned file has no mistakes") }
  if read_back != table { panic("a planned file reads back as its table") }
  warn_of_risks(file.text(), table)
  if not planned.is_preferred {
    warn(file.text(), "this table fits, but may not be the preferred one")
  }

  print(filled)
}

fn check(schedule: Schedule, print: fn([u8]) fails Failure) -> u8 {
  // It says "ok" only if no run within the budgets has a late task.
  claim before overview.ok_line(_) { is_never_late(schedule.table) }

  // The table passes if no such run has one, and otherwise fails.
  claim if succeeds {
    result == if is_never_late(schedule.table) { 0 } else { 1 }
  }

  // Each "not ok" line is given a task's name, and the worst that can really happen to that task.
  claim before overview.not_ok_line(name, lateness) {
    any id, task in schedule.table.tasks {
      task.name == name
        and lateness.by > 0
        and is_never_worse(schedule.table, id, lateness)
        and can_happen(schedule.table, id, lateness)
    }
  }

  // No task that can be late is left out.
  claim if succeeds {
    every id, task in schedule.table.tasks {
      is_always_in_time(schedule.table, id) or is_named(task.name)
    }
  }

  print(overview.frames(schedule.table))
  worst = worst_lateness(schedule)
  if worst.all(lateness => lateness.by == 0) {
    print(overview.ok_line(schedule.table))
    return 0
  }

  for id, lateness in worst {
    if lateness.by > 0 {
      print(overview.not_ok_line(schedule.table.tasks[id].name, lateness))
    }
  }

  1
}

spec fn is_named(task: Str) -> Bool {
  any overview.not_ok_line(name, _) returned _ { name == task }
}

// Each line is run as it's read, so a trace can be of any length.
fn replay(
  schedule: Schedule,
  file: cli.FileOrDash,
  options: ReplayOptions,
  print: fn([u8]) fails Failure,
) {
  // There's no summary unless the trace had a frame line, and a frame has been run.
  claim before Run.finish(finished, _) {
    trace.Reader.read returned true and finished.dispatcher.frame > 0
  }

  // After a summary, and only then, its count of frames is compared with the trace's frame lines.
  claim warn_of_missing_frames.calls.size == Int(succeeds)
  claim before warn_of_missing_frames(_, lines, frames) {
    lines == trace.Reader.read.calls.count(call => call.result == true)
      and any Run.finish(finished, _) returned _ { frames == finished.dispatcher.frame }
  }

  var replayed = Run(schedule, options.fast)
  var reader = trace.Reader(schedule)
  var stretch = Timings(schedule)
  var recorded: Count = 0
  io.reader_or_stdin(file.path()).each_line(line => {
    // Each line is read, and if it has a frame, that's run with just the timings that it gave.
    claim trace.Reader.read(bytes: line) called
    claim if succeeds {
      after trace.Reader.read(_, _, _, timings) returned true {
        any Run.advance(_, given, _) returned _ { given == timings }
      }
    }

    has_frame = reader.read(schedule, line, edit stretch) catch e { fail refusal(file.text(), e) }
    if has_frame {
      recorded += 1
      replayed.advance(stretch, print)
    }
  }) catch io.Error(e) {
    fail Failure.cannot_run("{e}")
  }

  if replayed.dispatcher.frame == 0 {
    fail refusal(file.text(), Mistake { line: none, message: "the trace has no frames" })
  }

  replayed.finish(print)
  warn_of_missing_frames(file.text(), recorded, replayed.dispatcher.frame)
}

fn warn_of_missing_frames(file_name: Str, recorded: Count, frames: Count) {
  claim complain.calls.size == Int(recorded < frames)

  if recorded >= frames { return }
  warn(
    file_name,
    "the trace has only {recorded.with_commas()} of the run's "
      + "{frames.with_commas()} frames, and the rest took their budgets",
  )
}

fn simulate(schedule: Schedule, options: SimulateOptions, print: fn([u8]) fails Failure) {
  // It runs just as many frames as it was asked to.
  claim before Run.finish(finished, _) { finished.dispatcher.frame == options.frames }

  var simulated = Run(schedule, options.fast)
  spikes = options.spikes(schedule)
  simulation.each_stretch(
    schedule,
    options.frames,
    spikes,
    stretch => simulated.advance(stretch, print),
  ) catch SpikeTooLong(_) {
    fail Failure.cannot_run("a budget with the longest spike is more than a time can hold")
  }

  simulated.finish(print)
}

fn SimulateOptions.spikes(self, schedule: Schedule) -> Spikes? {
  window = try @spike_every
  text = @spike_up_to else return Spikes { window, longest: schedule.table.minor, seed: @seed }
  if micros.parse(text) is some(longest) and longest > 0 {
    return Spikes { window, longest, seed: @seed }
  }

  fail Failure.cannot_run("--spike-up-to needs a time above zero, such as 250us, 1.5ms or 2s")
}

fn refusal(file_name: Str, mistake: Mistake) -> Failure {
  place = if mistake.line is some(line) { "{file_name}:{line}" } else { "{file_name}" }
  :refused(["{place}: {mistake.message}"])
}

fn rejection(file_name: Str, rejected: Rejected, minor: Positive, tasks: [Task]) -> Failure {
  :refused(rejected.faults.map(fault => "{file_name}: {fault.describe(minor, tasks)}"))
}

// Says what went wrong, and returns the exit code.
fn report_failure(failure: Failure) -> u8 {
  match failure {
    :refused(messages) => {
      for message in messages { complain(message) }
      1
    }
    :cannot_run(message) => {
      complain(message)
      2
    }
    :output_lost(reason) => {
      complain("the output is incomplete: {reason.text()}")
      3
    }
  }
}

fn warn(file_name: Str, warning: Str) { complain("{file_name}: warning: {warning}") }

// Prints a line on standard error, with any control characters escaped.
fn complain(message: Str) { Log.line("cyclic: {system.unquoted_line(message)}") }
