// A run of a schedule, which prints its report as it goes.
import ./dispatcher { Dispatcher, Frame, Outcome, outcome_buffer, run_to_incident }
import ./report
import ./schedule { Count, Schedule }
import ./timings { Timings }

pub type Run {
  is_fast: Bool,
  dispatcher: Dispatcher,
  outcomes: List<Outcome>,
  reported: Count = 0,  // How many frames the report has covered.
  text: Text = "",      // Kept so that its memory is reused.
}

pub fn Run.new(schedule: Schedule, is_fast: Bool) -> Run {
  Run { is_fast, dispatcher: Dispatcher(schedule), outcomes: outcome_buffer(schedule.table) }
}

// Runs to the end of a stretch.
pub fn Run.advance<E>(edit self, stretch: Timings, print: fn([u8]) fails E) {
  while @next_to_report(stretch) is some(frame) {
    @text.clear()
    report.write_quiet(edit @text, @reported, frame.number)
    report.write_frame(edit @text, @dispatcher, frame, @outcomes)
    @reported = frame.number + 1
    print(@text)
  }
}

fn Run.next_to_report(edit self, stretch: Timings) -> Frame? {
  if @dispatcher.frame > stretch.last { return none }
  if @is_fast {
    return run_to_incident(edit @dispatcher, stretch, edit @outcomes)
  }

  @dispatcher.dispatch(stretch, edit @outcomes)
}

pub fn Run.finish<E>(self, print: fn([u8]) fails E) {
  var quiet = ""
  report.write_quiet(edit quiet, @reported, @dispatcher.frame)
  print(quiet + report.summary(@dispatcher))
}
