// How late each critical task can be, in any run where no task exceeds its budget.
//
// The worst begins with a frame that starts on time and uses its full budgets. Each late frame
// after it either recovers, or wins back at least the time that its critical budgets leave spare.
part bounds, witnesses

import ./frame_time {
  clock_at_budgets, clock_is_bounded, clock_never_goes_back, critical_only_times, full_times,
  idle_times, late_frame_catches_up,
}
import ./micros { Micros, Total }
import ./rules { Finish, listed_in, listed_tasks_keep_budgets, state_after }
import ./schedule { Schedule, Table, TaskId, critical_budget, full_budget, is_sound }

// The most by which some work can pass a deadline. `cause` is the minor frame that started on time
// and began the overruns. It means nothing if `by` is 0.
pub data WorstCase { by: Total = 0, cause: Size = 0 }

pub spec fn is_never_worse(table: Table, id: Int, worst: WorstCase) -> Bool {
  every finish: Finish {
    if finish.is_within_budgets(table, id) and finish.late_by(table) > 0 {
      finish.late_by(table) < worst.by
        or (finish.late_by(table) == worst.by and finish.cause(table) >= worst.cause)
    }
  }
}

pub spec fn can_happen(table: Table, id: Int, worst: WorstCase) -> Bool {
  any finish: Finish {
    finish.is_within_budgets(table, id)
      and finish.late_by(table) == worst.by
      and finish.cause(table) == worst.cause
  }
}

// Returns the most by which each task can finish past its period, by its id.
pub fn worst_lateness(schedule: Schedule) -> List<WorstCase> {
  claim result.size == schedule.table.tasks.size

  // No run within the budgets makes a task any later, or just as late from a lower frame.
  claim every id, worst in result { is_never_worse(schedule.table, id, worst) }

  // There's no false alarm: some run within the budgets makes it just that late, from that frame.
  claim every id, worst in result { worst.by == 0 or can_happen(schedule.table, id, worst) }

  table = schedule.table
  var worst = List.filled(table.tasks.size, WorstCase {})
  var delay = WorstCase {}  // How late the frame can start, which is how far the last can overrun.

  // Overruns can carry over into the second major frame. A third would add nothing, since a late
  // frame never falls further behind.
  for number in 0..2 * table.frames.size {
    invariant worst.size == table.tasks.size
    invariant every task, each in worst { each.by == 0 or can_happen(table, task, each) }
    invariant as_bound(delay) == latest_start(table, number)
    invariant every earlier in 0..number {
      covers(table, worst, earlier, listed_in(table, earlier).size)
    }

    position = number % table.frames.size
    var full: i128 = 0, critical: i128 = 0
    for at, id in table.frames[position] {
      invariant worst.size == table.tasks.size
      invariant every task, each in worst { each.by == 0 or can_happen(table, task, each) }
      invariant full == full_budget(table, table.frames[position][..at])
      invariant critical == critical_budget(table, table.frames[position][..at])
      invariant every earlier in 0..number {
        covers(table, worst, earlier, listed_in(table, earlier).size)
      }

      invariant covers(table, worst, number, at)

      full += table.tasks[id].budget
      :critical(period) = table.tasks[id].kind else continue
      critical += table.tasks[id].budget
      period_end = i128(period - position % period) * table.minor
      found = past_deadline(position, delay, full, critical, period_end)
      prove as_bound(found) == latest_finish(table, number, at)
      prove found.by == 0 or can_happen(table, id, found) by {
        bound_is_reached(table, number, at, found)
      }

      worst[id] = worse(worst[id], found)
    }

    delay = past_deadline(position, delay, full, critical, table.minor)
  }

  proof covers_every_run(table, worst)
  worst
}

// How far past a deadline some of a frame's work can end. At worst, the frame either starts on time
// and does the `full` work, or starts late and does just the `critical` part.
//
// A late frame may run an optional task too, but that's never the worst case. It does so only if
// the critical tasks after it can still end inside the frame, and no deadline comes sooner than
// that. `late_frame_catches_up` proves it.
fn past_deadline(
  position: Size,
  delay: WorstCase,
  full: Total,
  critical: Total,
  deadline: Total,
) -> WorstCase {
  if_on_time = WorstCase { by: max(full - deadline, 0), cause: position }
  if_late = WorstCase { by: max(delay.by + critical - deadline, 0), cause: delay.cause }
  worse(if_on_time, if_late)
}

// A tie goes to the lower frame.
fn worse(a: WorstCase, b: WorstCase) -> WorstCase {
  if b.by > a.by or (b.by == a.by and b.cause < a.cause) { b } else { a }
}
