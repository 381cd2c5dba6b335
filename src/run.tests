// Compares whole reports with the model's.
import ./model { Case, any_case, unaligned }
import ./schedule_file
import ./trace

type Length = Int where 0 <= it <= 80

fn real_report(case: Case, is_fast: Bool) -> Text {
  checked = Schedule(schedule_file.parse(case.schedule_text()))
  var run = Run(checked, is_fast), reader = trace.Reader(checked), stretch = Timings(checked)
  var out = List<u8>()
  for line in case.trace_lines() {
    expect reader.read(checked, line, edit stretch)
    run.advance(stretch, bytes => out.extend(bytes))
  }

  run.finish(bytes => out.extend(bytes))
  out.into_text() else panic("a report is UTF-8")
}

test "both modes print what a simple model does" (length: Length, is_fast: Bool) {
  case = any_case(length)
  expect unaligned(real_report(case, is_fast)) == case.model_report(is_fast)
}

data Lost {}

test "a stretch stops at the first line that can't be printed" {
  checked =
    Schedule(schedule_file.parse("minor 1s\nmajor 2s\ntask a optional 1.5s\nframe\nframe a"))
  var run = Run(checked, each(false, true))
  expect run.advance(Timings { last: 9, took: [0] }, line => {
    if line.contains("frame 3 at") { fail Lost {} }
  }) fails Lost {}

  expect run.dispatcher.frame == 4 and run.dispatcher.overruns == 2
}
