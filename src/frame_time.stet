// What the rules say of the time that one frame takes.
import ./micros { Micros }
import ./rules {
  Start, clock_after, listed_in, listed_tasks_keep_budgets, past_period, times_late, times_shed,
  unshed_tasks_keep_budgets,
}
import ./schedule { Table, critical_budget, full_budget }

pub proof fn clock_is_bounded(table: Table, start: Start, count: Int) {
  spec listed = listed_in(table, start.frame)

  require listed_tasks_keep_budgets(table, start.frame, start.took), 0 <= count <= listed.size
  decreases count

  claim clock_after(table, start, count) <= start.delay + full_budget(table, listed[..count])

  if count > 0 { clock_is_bounded(table, start, count - 1) }
}

pub proof fn clock_never_goes_back(table: Table, start: Start, first: Int, last: Int) {
  require 0 <= first <= last
  decreases last
  claim clock_after(table, start, first) <= clock_after(table, start, last)

  if first < last { clock_never_goes_back(table, start, first, last - 1) }
}

// Three sets of times that the tasks may take, by their ids.
pub spec fn idle_times(table: Table) -> List<Micros> { table.tasks.map(_ => Micros(0)) }

pub spec fn full_times(table: Table) -> List<Micros> { table.tasks.map(task => task.budget) }

// With these, it makes no difference which optional tasks are shed.
pub spec fn critical_only_times(table: Table) -> List<Micros> {
  table.tasks.map(task => if task.kind is :critical(_) { task.budget } else { Micros(0) })
}

pub proof fn clock_at_budgets(table: Table, start: Start, count: Int) {
  spec listed = listed_in(table, start.frame)
  spec spent = clock_after(table, start, count) - start.delay

  require 0 <= count <= listed.size
  decreases count

  claim if start.took == idle_times(table) { spent == 0 }
  claim if start.took == critical_only_times(table) {
    spent == critical_budget(table, listed[..count])
  }

  claim if start.took == full_times(table) and start.delay == 0 {
    spent == full_budget(table, listed[..count])
  }

  if count > 0 { clock_at_budgets(table, start, count - 1) }
}

// Either only critical tasks have run, or the rest of them can still end inside the frame.
pub proof fn late_frame_catches_up(table: Table, start: Start, count: Int) {
  spec listed = listed_in(table, start.frame)
  spec clock = clock_after(table, start, count)

  require 0 <= count <= listed.size
  decreases count

  claim if start.delay > 0 and unshed_tasks_keep_budgets(table, start) {
    clock <= start.delay + critical_budget(table, listed[..count])
      or clock + critical_budget(table, listed[count..]) <= table.minor
  }

  if count > 0 { late_frame_catches_up(table, start, count - 1) }
}

// Whether a frame starts on time, its budgets fit, and no task would exceed its own.
pub spec fn fits_on_time(table: Table, start: Start) -> Bool {
  start.delay == 0
    and listed_tasks_keep_budgets(table, start.frame, start.took)
    and full_budget(table, listed_in(table, start.frame)) <= table.minor
}

// Whether a frame ends by its deadline, with no task shed or late.
pub spec fn loses_nothing(table: Table, start: Start) -> Bool {
  count = listed_in(table, start.frame).size
  clock_after(table, start, count) <= table.minor and every id in 0..table.tasks.size {
    times_shed(table, start, id, count) == 0 and times_late(table, start, id, count) == 0
  }
}

pub proof fn fitting_frame_loses_nothing(table: Table, start: Start) {
  spec listed = listed_in(table, start.frame)

  require start.frame >= 0

  claim if fits_on_time(table, start) { loses_nothing(table, start) }

  if fits_on_time(table, start) {
    clock_is_bounded(table, start, listed.size)
    prove every at in 0..listed.size { past_period(table, start, at) == 0 }
  }
}
