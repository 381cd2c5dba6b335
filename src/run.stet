// A run of a schedule, which prints its report as it goes.
import ./dispatcher { Dispatcher, Outcome, outcome_buffer, skip_quiet_frames }
import ./report
import ./schedule { Count, Schedule }
import ./timings { Timings }

pub type Run {
  is_fast: Bool,
  dispatcher: Dispatcher,
  outcomes: List<Outcome>,
  reported: Count = 0,  // How many frames the report has covered.
  text: Text = "",      // Kept so that its memory is reused.
}

pub fn Run.new(schedule: Schedule, is_fast: Bool) -> Run {
  Run { is_fast, dispatcher: Dispatcher(schedule), outcomes: outcome_buffer(schedule.table) }
}

// Runs to the end of a stretch.
pub fn Run.advance<E>(edit self, stretch: Timings, print: fn([u8]) fails E) {
  while @dispatcher.frame <= stretch.last {
    if @is_fast { skip_quiet_frames(edit @dispatcher, stretch) }
    frame = @dispatcher.dispatch(stretch, edit @outcomes)
    if @is_fast and frame.is_quiet() { continue }

    @text.clear()
    report.write_quiet(edit @text, @reported, frame.number)
    report.write_frame(edit @text, @dispatcher, frame, @outcomes)
    @reported = frame.number + 1
    print(@text)
  }
}

pub fn Run.finish<E>(self, print: fn([u8]) fails E) {
  var quiet = ""
  report.write_quiet(edit quiet, @reported, @dispatcher.frame)
  print(quiet + report.summary(@dispatcher))
}
