// How far a late frame can let its optional tasks go, without making `check`'s verdict false.
//
// A critical task that comes after an optional one has to wait for it. It can then push its frame
// past the deadline, and so delay the critical tasks of later frames too.
import ./lateness { worst_lateness }
import ./rules { is_too_late, listed_in, tolerance }
import ./schedule { Schedule, Table, Task, critical_budget, is_sound }

// For each task of each minor frame, the latest that it can end and leave time for the critical
// budgets that follow. That's measured from when its frame is due, and is none if there's no limit.
pub data Leeway { latest_ends: List<List<i128?>> }

pub fn Leeway.new(schedule: Schedule) -> Leeway {
  claim result.is_for(schedule.table)

  table = schedule.table
  worst = worst_lateness(schedule)
  var latest_ends = table.frames.map(frame => List.filled<i128?>(frame.size, none))
  var latest: i128? = none

  // This goes backward through two major frames, so that each task sees a whole one ahead of it.
  for number in reverse 0..2 * table.frames.size {
    invariant latest == latest_clock(table, number, 0)

    position = number % table.frames.size
    latest = latest.map(time => time + table.minor)
    for at, id in reverse table.frames[position] {
      invariant latest == latest_clock(table, number, at)
      invariant are_limits_from(table, latest_ends, number, at)

      latest_ends[position][at] = latest
      :critical(period) = table.tasks[id].kind else continue
      period_end = i128(period - position % period) * table.minor
      limit = period_end + max(worst[id].by - 1, 0)
      latest = min(latest else limit, limit) - table.tasks[id].budget
    }
  }

  Leeway { latest_ends }
}

// Whether the task at position `at` of a minor frame can end as late as `end`.
pub fn Leeway.allows(self, position: Size, at: Size, end: i128) -> Bool {
  not (@latest_ends[position][at] is some(latest) and end > latest)
}

pub spec fn Leeway.is_for(self, table: Table) -> Bool { are_limits_from(table, @latest_ends, 0, 0) }

// Whether each task has an entry, and those from position `first` of that frame on are right.
spec fn are_limits_from(table: Table, latest_ends: [List<i128?>], frame: Int, first: Int) -> Bool {
  latest_ends.size == table.frames.size and every position, ends in latest_ends {
    ends.size == table.frames[position].size and every at, latest in ends {
      if position > frame or (position == frame and at >= first) {
        latest == latest_clock(table, position, at + 1)
      }
    }
  }
}

// The latest that a frame's tasks from position `at` on can begin.
pub spec fn latest_clock(table: Table, frame: Int, at: Int) -> Int? {
  decreases (2 * table.frames.size - frame, listed_in(table, frame).size - at)

  if frame >= 2 * table.frames.size { return none }
  id = listed_in(table, frame).get(at)
    else return (try latest_clock(table, frame + 1, 0)) + table.minor

  later = latest_clock(table, frame, at + 1)
  some(Task { budget, kind: :critical(period), .. }) = table.tasks.get(id) else return later
  limit = (period - frame % table.frames.size % period) * table.minor + tolerance(table, id)
  min(later else limit, limit) - budget
}

// The rules find a critical task too late just when that time has passed.
pub proof fn latest_clock_is_exact(table: Table, frame: Int, at: Int, clock: Int) {
  spec listed = listed_in(table, frame)

  require frame >= 0, at >= 0
  decreases (2 * table.frames.size - frame, listed.size - at)

  claim is_too_late(table, frame, at, clock)
    == (latest_clock(table, frame, at) is some(latest) and clock > latest)

  if frame < 2 * table.frames.size {
    if listed.get(at) is some(id) {
      latest_clock_is_exact(table, frame, at + 1, clock + critical_budget(table, [id]))
    } else {
      latest_clock_is_exact(table, frame + 1, 0, clock - table.minor)
    }
  }
}

// No task is held back for critical budgets that can end inside their own frame.
pub proof fn work_that_fits_is_in_time(table: Table, frame: Int, at: Int, clock: Int) {
  spec listed = listed_in(table, frame)

  require is_sound(table), frame >= 0, 0 <= at <= listed.size
  decreases (2 * table.frames.size - frame, listed.size - at)

  claim if clock + critical_budget(table, listed[at..]) <= table.minor {
    not is_too_late(table, frame, at, clock)
  }

  if frame < 2 * table.frames.size {
    if listed.get(at) is some(id) {
      work_that_fits_is_in_time(table, frame, at + 1, clock + critical_budget(table, [id]))
    } else {
      work_that_fits_is_in_time(table, frame + 1, 0, clock - table.minor)
    }
  }
}
