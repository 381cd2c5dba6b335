// Why a sound table lists a critical task once in each period of a whole run.
import ./rules { times_listed }
import ./schedule { Table, TaskId, is_sound, keeps_period, listings }

// Whether `count` is one for each period that's over by `frame`, and at most one for a period that
// has only begun. Any count will do for an optional task.
pub spec fn is_once_per_period(table: Table, id: TaskId, frame: Int, count: Int) -> Bool {
  some(:critical(period)) = table.tasks.get(id)?.kind else return true
  frame / period <= count <= frame / period + Int(frame % period > 0)
}

pub proof fn listed_once_per_period(table: Table, frames: Int) {
  require is_sound(table), frames >= 0
  claim every id in 0..table.tasks.size {
    is_once_per_period(table, id, frames, times_listed(table, id, frames))
  } by {
    if table.tasks[id].kind is :critical(period) {
      whole = frames / period
      whole_periods(table, id, period, whole)
      part_of_period(table, id, period, whole * period, frames % period)
    }
  }
}

proof fn whole_periods(table: Table, id: TaskId, period: Int, count: Int) {
  require table.tasks.get(id)?.kind is some(:critical(length)) and length == period
  require keeps_period(table, id), count >= 0
  decreases count
  claim times_listed(table, id, count * period) == count

  if count > 0 {
    whole_periods(table, id, period, count - 1)
    part_of_period(table, id, period, (count - 1) * period, period)
  }
}

// The first `done` frames of the period that begins with frame `start`.
proof fn part_of_period(table: Table, id: TaskId, period: Int, start: Int, done: Int) {
  require table.tasks.get(id)?.kind is some(:critical(length)) and length == period
  require keeps_period(table, id), start >= 0, start % period == 0, 0 <= done <= period

  spec count = times_listed(table, id, start + done) - times_listed(table, id, start)
  claim 0 <= count <= 1 and if done == period { count == 1 }

  period_is_inside_major_frame(start, period, table.frames.size)
  follows_table(table, id, start, done)
}

// A run's frames are the table's, as long as they don't wrap around its end.
proof fn follows_table(table: Table, id: TaskId, start: Int, done: Int) {
  spec first = start % table.frames.size

  require start >= 0, done >= 0, first + done <= table.frames.size
  decreases done

  claim times_listed(table, id, start + done)
    == times_listed(table, id, start) + listings(table.frames[first..first + done], id)

  if done > 0 { follows_table(table, id, start, done - 1) }
}

proof fn period_is_inside_major_frame(start: Int, period: Int, major: Int) {
  require start >= 0, period > 0, major > 0, start % period == 0, major % period == 0
  claim start % major % period == 0 and start % major + period <= major

  // Count in whole periods, both in a major frame and since this one began.
  per_major = major / period
  done = start / period - start / major * per_major
  prove start % major == done * period
}
