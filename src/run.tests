// Compares whole reports with the model's.
import ./lateness { worst_lateness }
import ./micros
import ./model { Case, any_case, any_tight_case, unaligned }
import ./schedule_file
import ./trace

type Length = Int where 0 <= it <= 80

fn real_report(case: Case, is_fast: Bool) -> Text {
  schedule = Schedule(schedule_file.parse(case.schedule_text()))
  var run = Run(schedule, is_fast), reader = trace.Reader(schedule), stretch = Timings(schedule)
  var out = List<u8>()
  for line in case.trace_lines() {
    expect reader.read(schedule, line, edit stretch)
    run.advance(stretch, bytes => out.extend(bytes))
  }

  run.finish(bytes => out.extend(bytes))
  out.into_text() else panic("a report is UTF-8")
}

test "both modes print what a simple model does" (length: Length, is_fast: Bool) {
  case = any_case(length)
  expect unaligned(real_report(case, is_fast)) == case.model_report(is_fast)
}

test "tasks are shed for the critical ones after them just where the model sheds them" (
  is_fast: Bool,
) {
  case = any_tight_case(40)
  expect unaligned(real_report(case, is_fast)) == case.model_report(is_fast)
}

// This one doesn't depend on what the model sheds.
test "within the budgets, no task is later than check says" (is_fast: Bool) {
  case = any_tight_case(40)
  stated = worst_lateness(Schedule(schedule_file.parse(case.schedule_text())))
  words = real_report(case, is_fast).words().list()
  for at, word in words {
    late_by = word.strip_prefix("(") else continue
    id = case.tasks.find_where(task => task.name == words[at - 2]) else panic("a task is named")
    expect micros.parse(late_by) is some(time) and time <= stated[id].by
  }
}

data Lost {}

test "a stretch stops at the first line that can't be printed" {
  schedule =
    Schedule(schedule_file.parse("minor 1s\nmajor 2s\ntask a optional 1.5s\nframe\nframe a"))
  var run = Run(schedule, each(false, true))
  expect run.advance(Timings { last: 9, took: [0] }, line => {
    if line.contains("frame 3 at") { fail Lost {} }
  }) fails Lost {}

  expect run.dispatcher.frame == 4 and run.dispatcher.overruns == 2
}
