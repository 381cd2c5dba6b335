// Why two major frames are enough to find the worst of every run.
part of lateness

// A WorstCase whose numbers have no limit.
spec data Bound { by: Int, cause: Int }

spec fn as_bound(worst: WorstCase) -> Bound { Bound { by: worst.by, cause: worst.cause } }

spec fn is_no_worse(a: Bound, b: Bound) -> Bool {
  a.by <= 0 or a.by < b.by or (a.by == b.by and a.cause >= b.cause)
}

// How far past a deadline some of a minor frame's tasks can end.
spec fn latest_end(
  table: Table,
  position: Int,
  delay: Bound,
  tasks: [TaskId],
  deadline: Int,
) -> Bound {
  on_time = max(full_budget(table, tasks) - deadline, 0)
  late = max(delay.by + critical_budget(table, tasks) - deadline, 0)
  if late > on_time or (late == on_time and delay.cause < position) {
    Bound { by: late, cause: delay.cause }
  } else {
    Bound { by: on_time, cause: position }
  }
}

// How late a run's nth frame can start.
spec fn latest_start(table: Table, frame: Int) -> Bound {
  claim result.by >= 0

  if frame <= 0 { return Bound { by: 0, cause: 0 } }
  before = latest_start(table, frame - 1)
  latest_end(
    table,
    (frame - 1) % table.frames.size,
    before,
    listed_in(table, frame - 1),
    table.minor,
  )
}

// How far past its period the task at position `at` of a run's nth frame can finish.
spec fn latest_finish(table: Table, frame: Int, at: Int) -> Bound {
  listed = listed_in(table, frame)
  id = listed.get(at) else return Bound { by: 0, cause: 0 }
  some(:critical(period)) = table.tasks.get(id)?.kind else return Bound { by: 0, cause: 0 }
  position = frame % table.frames.size
  period_end = (period - position % period) * table.minor
  latest_end(table, position, latest_start(table, frame), listed[..at + 1], period_end)
}

// Whether `worst` allows for each of a frame's first `count` tasks.
spec fn covers(table: Table, worst: [WorstCase], frame: Int, count: Int) -> Bool {
  every at, id in listed_in(table, frame) {
    if at < count {
      id < worst.size and is_no_worse(latest_finish(table, frame, at), as_bound(worst[id]))
    }
  }
}

proof fn covers_every_run(table: Table, worst: [WorstCase]) {
  require is_sound(table), worst.size == table.tasks.size
  require every frame in 0..2 * table.frames.size {
    covers(table, worst, frame, listed_in(table, frame).size)
  }

  claim every id, lateness in worst { is_never_worse(table, id, lateness) } by {
    prove every finish: Finish {
      if finish.is_within_budgets(table, id) {
        is_no_worse(
          Bound { by: finish.late_by(table), cause: finish.cause(table) },
          as_bound(lateness),
        )
      }
    } by {
      frame = finish.earlier.size
      twin = table.frames.size + frame % table.frames.size
      finish_is_bounded(table, finish, id)
      second_lap_is_worst(table, frame)
      prove twin % table.frames.size == frame % table.frames.size
      prove covers(table, worst, twin, listed_in(table, twin).size)
      prove is_no_worse(
        latest_finish(table, frame, finish.at),
        latest_finish(table, twin, finish.at),
      )
      prove is_no_worse(latest_finish(table, twin, finish.at), as_bound(lateness))
    }
  }
}

proof fn finish_is_bounded(table: Table, finish: Finish, id: Int) {
  require is_sound(table), finish.is_within_budgets(table, id)
  claim is_no_worse(
    Bound { by: finish.late_by(table), cause: finish.cause(table) },
    latest_finish(table, finish.earlier.size, finish.at),
  )

  frame = finish.earlier.size
  listed = listed_in(table, frame)
  start = state_after(table, finish.earlier).start(finish.took)
  start_is_bounded(table, finish.earlier)
  if table.tasks[id].kind is :critical(period) {
    period_ends(table, frame, period)
    clock_is_bounded(table, start, finish.at + 1)
    clock_never_goes_back(table, start, finish.at + 1, listed.size)
    late_frame_catches_up(table, start, finish.at + 1)
  }
}

proof fn start_is_bounded(table: Table, run: [List<Micros>]) {
  spec state = state_after(table, run)

  require every frame, took in run { listed_tasks_keep_budgets(table, frame, took) }
  decreases run.size

  claim is_no_worse(
    Bound { by: state.delay, cause: state.cause % table.frames.size },
    latest_start(table, run.size),
  )

  if run.last() is some(took) {
    earlier = run[..run.size - 1]
    start = state_after(table, earlier).start(took)
    count = listed_in(table, earlier.size).size
    start_is_bounded(table, earlier)
    clock_is_bounded(table, start, count)
    late_frame_catches_up(table, start, count)
  }
}

// A period's end, as the rules give it and as measured from when the frame is due.
proof fn period_ends(table: Table, frame: Int, period: Int) {
  spec left = period - frame % table.frames.size % period

  require frame >= 0, period > 0, table.frames.size % period == 0

  claim (frame / period + 1) * period * table.minor == frame * table.minor + left * table.minor
  claim left * table.minor >= table.minor

  prove frame % table.frames.size % period == frame % period
}

// No frame can start later than the one in its place in the second major frame.
proof fn second_lap_is_worst(table: Table, frame: Int) {
  spec size = table.frames.size

  require is_sound(table), frame >= 0
  decreases frame

  claim is_no_worse(latest_start(table, frame), latest_start(table, size + frame % size))

  if frame > 0 {
    second_lap_is_worst(table, frame - 1)
    carried_delay_never_grows(table, size)
  }
}

// A delay in the second major frame either began there, or is what's left of the one carried in.
proof fn carried_delay_never_grows(table: Table, position: Int) {
  spec size = table.frames.size

  require is_sound(table), 0 <= position <= size
  decreases position

  claim is_no_worse(latest_start(table, size + position), latest_start(table, position))
    or is_no_worse(latest_start(table, size + position), latest_start(table, size))

  if position > 0 {
    carried_delay_never_grows(table, position - 1)

    // At worst a late frame takes its critical budgets, as `past_deadline` explains. They fit, so
    // it adds nothing to the delay.
    prove critical_budget(table, listed_in(table, position - 1)) <= table.minor
  }
}
