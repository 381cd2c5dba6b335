// What the rules say of the time that one frame takes.
import ./rules {
  Start, clock_after, is_shed, keeps_budgets, listed_in, past_period, times_late, times_shed,
}
import ./schedule { Table, critical_budget, full_budget }

pub proof fn clock_is_bounded(table: Table, start: Start, count: Int) {
  spec listed = listed_in(table, start.frame)

  require keeps_budgets(table, start.frame, start.took), 0 <= count <= listed.size
  decreases count

  claim clock_after(table, start, count) <= start.delay + full_budget(table, listed[..count])

  if count > 0 { clock_is_bounded(table, start, count - 1) }
}

pub proof fn clock_never_goes_back(table: Table, start: Start, first: Int, last: Int) {
  require 0 <= first <= last
  decreases last
  claim clock_after(table, start, first) <= clock_after(table, start, last)

  if first < last { clock_never_goes_back(table, start, first, last - 1) }
}

pub proof fn on_time_frame_takes_budgets(table: Table, start: Start, count: Int) {
  spec listed = listed_in(table, start.frame)

  require 0 <= count <= listed.size
  decreases count

  claim if start.delay == 0 and start.took == table.tasks.map(task => task.budget) {
    clock_after(table, start, count) == full_budget(table, listed[..count])
  }

  if count > 0 { on_time_frame_takes_budgets(table, start, count - 1) }
}

// Whether the tasks that run keep to their budgets. A shed task's time doesn't matter.
pub spec fn runs_within_budgets(table: Table, start: Start) -> Bool {
  every at, id in listed_in(table, start.frame) {
    is_shed(table, start, at) or (start.took.get(id) else 0) <= table.tasks[id].budget
  }
}

// Either only critical tasks have run, or the rest of them can still end inside the frame.
pub proof fn late_frame_catches_up(table: Table, start: Start, count: Int) {
  spec listed = listed_in(table, start.frame)
  spec clock = clock_after(table, start, count)

  require 0 <= count <= listed.size
  decreases count

  claim if start.delay > 0 and runs_within_budgets(table, start) {
    clock <= start.delay + critical_budget(table, listed[..count])
      or clock + critical_budget(table, listed[count..]) <= table.minor
  }

  if count > 0 { late_frame_catches_up(table, start, count - 1) }
}

pub proof fn fitting_frame_loses_nothing(table: Table, start: Start) {
  spec listed = listed_in(table, start.frame)
  spec fits = start.delay == 0
    and keeps_budgets(table, start.frame, start.took)
    and full_budget(table, listed) <= table.minor

  require start.frame >= 0

  claim if fits {
    clock_after(table, start, listed.size) <= table.minor and every id in 0..table.tasks.size {
      times_shed(table, start, id, listed.size) == 0
        and times_late(table, start, id, listed.size) == 0
    }
  }

  if fits {
    clock_is_bounded(table, start, listed.size)
    prove every at in 0..listed.size { past_period(table, start, at) == 0 }
  }
}
