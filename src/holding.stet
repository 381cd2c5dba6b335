// Why the optional tasks that a late frame runs can't make `check`'s verdict false.
//
// A point in a run is *safe* if `is_too_late` is false there. An optional task runs only if it ends
// at a safe point, and within the budgets, each point after that is safe until the run recovers.
part of lateness

// A late frame is at a safe point, or else didn't start at one and has only done critical work.
proof fn late_frame_stays_safe(table: Table, start: Start, count: Int) {
  spec listed = listed_in(table, start.frame)
  spec position = start.frame % table.frames.size
  spec clock = progress(table, start, count).clock

  require start.frame >= 0, start.delay > 0, not start.has_exceeded
  require keeps_budgets(table, start.frame, start.took), 0 <= count <= listed.size
  decreases count

  claim not is_too_late(table, position, count, clock)
    or (is_too_late(table, position, 0, start.delay)
      and clock <= start.delay + critical_budget(table, listed[..count]))

  if count > 0 {
    before = progress(table, start, count - 1).clock
    late_frame_stays_safe(table, start, count - 1)
    progress_is_bounded(table, start, count - 1)
    earlier_is_safer(table, position, count, clock, before + table.tasks[listed[count - 1]].budget)
  }
}

proof fn earlier_is_safer(table: Table, frame: Int, at: Int, early: Int, late: Int) {
  spec listed = listed_in(table, frame)

  require frame >= 0, at >= 0, early <= late
  decreases (2 * table.frames.size - frame, listed.size - at)

  claim if is_too_late(table, frame, at, early) { is_too_late(table, frame, at, late) }

  if frame < 2 * table.frames.size {
    if listed.get(at) is some(id) {
      budget = critical_budget(table, [id])
      earlier_is_safer(table, frame, at + 1, early + budget, late + budget)
    } else {
      earlier_is_safer(table, frame + 1, 0, early - table.minor, late - table.minor)
    }
  }
}

// If a frame ends at a safe point, the next one starts at one, even in a new major frame.
proof fn next_frame_is_safe(table: Table, frame: Int, end: Int) {
  spec size = table.frames.size

  require is_sound(table), frame >= 0

  claim if not is_too_late(table, frame % size, listed_in(table, frame).size, end) {
    not is_too_late(table, (frame + 1) % size, 0, end - table.minor)
  }

  one_lap_is_enough(table, 0, 0, end - table.minor, end - table.minor)
}

// Looking a major frame further ahead finds nothing new, since the `delay` that's carried into one
// doesn't grow while only critical tasks run.
proof fn one_lap_is_enough(table: Table, position: Int, at: Int, clock: Int, delay: Int) {
  spec size = table.frames.size
  spec listed = listed_in(table, position)

  require is_sound(table), 0 <= position < size, 0 <= at <= listed.size
  require clock + critical_budget(table, listed[at..]) - table.minor <= delay
  decreases (size - position, listed.size - at)

  claim if is_too_late(table, position, at, clock) {
    is_too_late(table, size + position, at, clock) or is_too_late(table, size, 0, delay)
  }

  if listed.get(at) is some(id) {
    one_lap_is_enough(table, position, at + 1, clock + critical_budget(table, [id]), delay)
  } else if position + 1 < size {
    // The next frame's critical budgets fit, so they add nothing to the delay.
    prove critical_budget(table, listed_in(table, position + 1)) <= table.minor
    one_lap_is_enough(table, position + 1, 0, clock - table.minor, delay)
  } else {
    earlier_is_safer(table, size, 0, clock - table.minor, delay)
  }
}
