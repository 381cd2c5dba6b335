// How far a late frame can let its optional tasks go, without making `check`'s verdict false.
//
// A critical task that comes after an optional one has to wait for it. It can then push its frame
// past the deadline, and so delay the critical tasks of later frames too.
import ./lateness { worst_lateness }
import ./rules { is_too_late }
import ./schedule { Schedule, Table }

// For each task of each minor frame, the latest that it can end and leave time for the critical
// budgets that follow. That's measured from when its frame is due, and is none if there's no limit.
pub data Leeway { latest_ends: List<List<i128?>> }

pub fn Leeway.new(schedule: Schedule) -> Leeway {
  claim result.is_for(schedule.table)

  table = schedule.table
  worst = worst_lateness(schedule)
  var latest_ends = table.frames.map(frame => List.filled<i128?>(frame.size, none))
  var latest: i128? = none

  // This goes backward through two major frames, so that each task sees a whole one ahead of it.
  for number in reverse 0..2 * table.frames.size {
    position = number % table.frames.size
    latest = latest.map(time => time + table.minor)
    for at, id in reverse table.frames[position] {
      latest_ends[position][at] = latest
      :critical(period) = table.tasks[id].kind else continue
      period_end = i128(period - position % period) * table.minor
      limit = period_end + max(worst[id].by - 1, 0)
      latest = min(latest else limit, limit) - table.tasks[id].budget
    }
  }

  Leeway { latest_ends }
}

// Whether the task at position `at` of a minor frame can end as late as `end`.
pub fn Leeway.allows(self, position: Size, at: Size, end: i128) -> Bool {
  not (@latest_ends[position][at] is some(latest) and end > latest)
}

pub spec fn Leeway.is_for(self, table: Table) -> Bool {
  @latest_ends.size == table.frames.size and every position, ends in @latest_ends {
    ends.size == table.frames[position].size
      and every at, latest in ends { is_limit(table, position, at + 1, latest) }
  }
}

// Whether that's the latest that a frame's tasks from position `at` on can begin.
spec fn is_limit(table: Table, frame: Int, at: Int, latest: i128?) -> Bool {
  every clock: Int {
    is_too_late(table, frame, at, clock) == (latest is some(limit) and clock > limit)
  }
}
