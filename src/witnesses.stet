// The runs that reach the bounds, which show that no alarm is false.
part of lateness

// A run in which no task takes any time.
spec fn idle_run(table: Table, frames: Int) -> [List<Micros>] {
  claim result.size == max(frames, 0)
  claim every frame, took in result { listed_tasks_keep_budgets(table, frame, took) }

  if frames <= 0 { return [] }
  idle_run(table, frames - 1) + [idle_times(table)]
}

// A run that leaves the next frame as late as it can be. It's idle until the frame that's to blame,
// in which each task takes its budget. From there on, only the critical tasks take any time.
spec fn slowest_run(table: Table, frames: Int) -> [List<Micros>] {
  claim result.size == max(frames, 0)
  claim every frame, took in result { listed_tasks_keep_budgets(table, frame, took) }

  if frames <= 0 { return [] }
  last = frames - 1
  is_fresh =
    begins_in(table, last, latest_start(table, frames), listed_in(table, last), table.minor)
  if is_fresh {
    idle_run(table, last) + [full_times(table)]
  } else {
    slowest_run(table, last) + [critical_only_times(table)]
  }
}

// Whether a bound comes of this frame's starting on time, and not of a delay that it was left.
spec fn begins_in(table: Table, frame: Int, bound: Bound, tasks: [TaskId], deadline: Int) -> Bool {
  bound.by == 0
    or (bound.by == full_budget(table, tasks) - deadline
      and bound.cause == frame % table.frames.size)
}

proof fn bound_is_reached(table: Table, frame: Int, at: Int, found: WorstCase) {
  spec listed = listed_in(table, frame)

  require is_sound(table), frame >= 0, 0 <= at < listed.size
  require as_bound(found) == latest_finish(table, frame, at)

  claim found.by == 0 or can_happen(table, listed[at], found)

  if found.by > 0 and table.tasks[listed[at]].kind is :critical(period) {
    tasks = listed[..at + 1]
    period_end = (period - frame % table.frames.size % period) * table.minor
    is_fresh = begins_in(table, frame, as_bound(found), tasks, period_end)
    earlier = if is_fresh { idle_run(table, frame) } else { slowest_run(table, frame) }
    took = if is_fresh { full_times(table) } else { critical_only_times(table) }
    finish = Finish { earlier, took, at }

    idle_run_is_on_time(table, frame)
    slowest_run_is_latest(table, frame)
    period_ends(table, frame, period)
    clock_at_budgets(table, state_after(table, earlier).start(took), at + 1)
    clock_at_budgets(table, state_after(table, earlier).start(took), listed.size)
    prove critical_budget(table, tasks) <= critical_budget(table, listed) <= table.minor

    // This is the finish that `can_happen` asks for.
    prove finish.is_within_budgets(table, listed[at])
    prove finish.late_by(table) == found.by and finish.cause(table) == found.cause
  }
}

proof fn idle_run_is_on_time(table: Table, frames: Int) {
  decreases frames
  claim state_after(table, idle_run(table, frames)).delay == 0

  if frames > 0 {
    idle_run_is_on_time(table, frames - 1)
    start = state_after(table, idle_run(table, frames - 1)).start(idle_times(table))
    clock_at_budgets(table, start, listed_in(table, frames - 1).size)
  }
}

proof fn slowest_run_is_latest(table: Table, frames: Int) {
  spec state = state_after(table, slowest_run(table, frames))
  spec latest = latest_start(table, frames)

  require is_sound(table)
  decreases frames

  claim state.delay == latest.by or latest.by == 0
  claim if latest.by > 0 { state.cause % table.frames.size == latest.cause }

  if frames > 0 {
    last = frames - 1
    slowest_run_is_latest(table, last)
    idle_run_is_on_time(table, last)
    count = listed_in(table, last).size
    clock_at_budgets(
      table,
      state_after(table, idle_run(table, last)).start(full_times(table)),
      count,
    )
    clock_at_budgets(
      table,
      state_after(table, slowest_run(table, last)).start(critical_only_times(table)),
      count,
    )
  }
}
