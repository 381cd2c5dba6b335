// The proof that a critical task runs once in each of its periods. That's a rule about several
// calls of `dispatch`, so it's a claim on a function that makes them. The command doesn't call it.
import ./dispatcher { Dispatcher, outcome_buffer }
import ./micros { Micros }
import ./schedule { Positive, TaskId, keeps_period, listings }
import ./timings { Timings }

// Dispatches one period of a critical task, and counts the times that the task ran. The dispatcher
// may be in any state, and `times` may give each frame's tasks any times at all.
pub fn count_runs_in_period(
  edit dispatcher: Dispatcher,
  id: TaskId,
  period: Positive,
  times: [List<Micros>],
) -> Int {
  require dispatcher.schedule.table.tasks.get(id)?.kind == :critical(period)
  require dispatcher.frame % period == 0, times.size == period
  claim result == 1

  table = copy dispatcher.schedule.table
  spec start = dispatcher.frame
  spec first = start % table.frames.size
  proof period_is_inside_major_frame(start, period, table.frames.size)

  var outcomes = outcome_buffer(table), runs = 0
  for done, took in times {
    invariant dispatcher.frame == start + done and dispatcher.schedule.table == table
    invariant runs == listings(table.frames[first..first + done], id)

    // The period doesn't wrap around the end of the table.
    prove dispatcher.frame % table.frames.size == first + done

    frame = dispatcher.dispatch(Timings { last: dispatcher.frame, took }, edit outcomes)
    runs += outcomes[..table.tasks_in(frame.number).size].count(
      outcome => outcome.task == id and outcome.fate is :ran(_, _)
    )
  }

  runs
}

proof fn period_is_inside_major_frame(start: Int, period: Int, major: Int) {
  require start >= 0, period > 0, major > 0, start % period == 0, major % period == 0
  claim start % major % period == 0 and start % major + period <= major

  // Count in whole periods, both in a major frame and since this one began.
  per_major = major / period
  done = start / period - start / major * per_major
  prove start % major == done * period
}
