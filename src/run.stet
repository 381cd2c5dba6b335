// A run of a schedule, which prints its report as it goes.
import ./dispatcher { Dispatcher, Outcome, outcome_buffer }
import ./report
import ./schedule { Schedule }
import ./timings { Timings }

pub type Run { dispatcher: Dispatcher, outcomes: List<Outcome>, line: Text = "" }

pub fn Run.new(schedule: Schedule) -> Run {
  Run { dispatcher: Dispatcher(schedule), outcomes: outcome_buffer(schedule.table) }
}

// Runs to the end of a stretch.
pub fn Run.advance<E>(edit self, stretch: Timings, print: fn([u8]) fails E) {
  while @dispatcher.frame <= stretch.last {
    frame = @dispatcher.dispatch(stretch, edit @outcomes)
    @line.clear()
    report.write_frame(edit @line, @dispatcher, frame, @outcomes)
    print(@line)
  }
}

pub fn Run.finish<E>(self, print: fn([u8]) fails E) { print(report.summary(@dispatcher)) }
