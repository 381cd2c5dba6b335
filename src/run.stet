// A run of a schedule, which prints its report as it goes.
import ./dispatcher { Dispatcher, Outcome, outcome_buffer, skip_quiet_frames }
import ./report
import ./rules { is_quiet_at, is_shed, listed_in, past_period, resumes, state_at, times_taken }
import ./schedule { Count, Schedule }
import ./timings { Timings }

pub type Run {
  is_fast: Bool,
  pub readonly dispatcher: Dispatcher,
  outcomes: List<Outcome>,
  reported: Count = 0,  // How many frames the report has covered.
  text: Text = "",      // Kept so that its memory is reused.
}

pub fn Run.new(schedule: Schedule, is_fast: Bool) -> Run {
  claim result.is_fast == is_fast and result.dispatcher.schedule == schedule
  claim result.dispatcher.frame == 0

  Run { is_fast, dispatcher: Dispatcher(schedule), outcomes: outcome_buffer(schedule.table) }
}

// Runs to the end of a stretch.
pub fn Run.advance<E>(edit self, stretch: Timings, print: fn([u8]) fails E) {
  require @dispatcher.frame <= stretch.last

  spec table = (old @dispatcher).schedule.table
  spec start = (old @dispatcher).state()
  claim @dispatcher.schedule == old @dispatcher.schedule and @is_fast == old @is_fast

  // In either mode, it reaches the state that comes of running each frame once, in order.
  claim @dispatcher.state() == state_at(table, start, stretch, @dispatcher.frame)

  // It stops at the end of the stretch, unless printing fails first.
  claim if succeeds { @dispatcher.frame == stretch.last + 1 }

  // No frame is dispatched twice or out of order, and the plain mode dispatches them all.
  claim before Dispatcher.dispatch(state, _, _) {
    start.frame <= state.frame <= stretch.last
      and every Dispatcher.dispatch returned done { done.number < state.frame }
  }

  claim if succeeds and not @is_fast {
    Dispatcher.dispatch.calls.size == stretch.last + 1 - start.frame
  }

  // Each frame that overruns or starts late is reported, and in the plain mode so is every other.
  claim if succeeds {
    every number in start.frame..stretch.last + 1 {
      if not @is_fast or not is_quiet_at(table, start, stretch, number) { is_reported(number) }
    }
  }

  // A frame is reported with its own delay and overrun, and with the state that it left.
  claim before report.write_frame(_, state, frame, _) {
    state.state() == state_at(table, start, stretch, frame.number + 1)
      and frame.delay == state_at(table, start, stretch, frame.number).delay
      and frame.overrun == state.delay
  }

  // The report is given that frame's own tasks: which were shed, and the times of the others.
  claim before report.write_frame(_, _, frame, outcomes) {
    took = times_taken(table, stretch, frame.number)
    began = state_at(table, start, stretch, frame.number).start(took)
    every at, id in listed_in(table, frame.number) {
      outcomes[at].task == id and match outcomes[at].fate {
        :shed => is_shed(table, began, at)
        :ran(time, late_by) => not is_shed(table, began, at)
          and time == took[id]
          and late_by == past_period(table, began, at)
      }
    }
  }

  while @dispatcher.frame <= stretch.last {
    decreases stretch.last + 1 - @dispatcher.frame

    invariant @dispatcher.state() == state_at(table, start, stretch, @dispatcher.frame)
    invariant every number in start.frame..@dispatcher.frame {
      if not @is_fast or not is_quiet_at(table, start, stretch, number) { is_reported(number) }
    }

    spec from = @dispatcher.frame
    if @is_fast { skip_quiet_frames(edit @dispatcher, stretch) }
    proof resumes(table, start, stretch, from, @dispatcher.frame)
    prove every number in from..@dispatcher.frame {
      is_quiet_at(table, start, stretch, number)
    } by {
      resumes(table, start, stretch, from, number + 1)
    }

    frame = @dispatcher.dispatch(stretch, edit @outcomes)
    if @is_fast and frame.is_quiet() { continue }

    @text.clear()
    report.write_quiet(edit @text, @reported, frame.number)
    report.write_frame(edit @text, @dispatcher, frame, @outcomes)
    @reported = frame.number + 1
    print(@text)
  }
}

spec fn is_reported(number: Int) -> Bool {
  any report.write_frame(_, _, frame, _) returned _ { frame.number == number }
}

pub fn Run.finish<E>(self, print: fn([u8]) fails E) {
  // The summary is of this run.
  claim before report.summary(summed) { summed.state() == @dispatcher.state() }

  var quiet = ""
  report.write_quiet(edit quiet, @reported, @dispatcher.frame)
  print(quiet + report.summary(@dispatcher))
}
