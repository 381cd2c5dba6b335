// What a frame has to do, written as plainly as it can be. Only claims use this, so none of it is
// built. It shares no code with the dispatcher that it judges.
import ./micros { Micros }
import ./schedule { Table, TaskId }

// A frame that's about to run. `delay` is how late it starts, and task `id` would take `took[id]`.
pub spec data Start { frame: Int, delay: Int, took: List<Micros> }

// The major frame repeats forever.
pub spec fn listed_in(table: Table, frame: Int) -> [TaskId] {
  table.frames.get(frame % table.frames.size) else []
}

// How often a task is listed in a run's first frames.
pub spec fn times_listed(table: Table, id: TaskId, frames: Int) -> Int {
  if frames <= 0 { return 0 }
  times_listed(table, id, frames - 1) + listed_in(table, frames - 1).count_of(id)
}

pub spec fn is_shed(table: Table, id: Int, is_late: Bool) -> Bool {
  is_late and table.tasks.get(id)?.kind == :optional
}

// The time that a frame's tasks take, or just its critical ones if it started late.
pub spec fn work(table: Table, tasks: [TaskId], took: [Micros], is_late: Bool) -> Int {
  tasks.sum(id => if is_shed(table, id, is_late) { 0 } else { took.get(id) else 0 })
}

// How long after the end of its period the frame's task at position `at` finishes, by the clock.
// That's 0 if it's in time or has no period.
pub spec fn past_period(table: Table, start: Start, at: Int) -> Int {
  listed = listed_in(table, start.frame)
  id = listed.get(at) else return 0
  some(:critical(period)) = table.tasks.get(id)?.kind else return 0
  begins = start.frame * table.minor + start.delay
  finish = begins + work(table, listed[..at + 1], start.took, start.delay > 0)
  max(finish - (start.frame / period + 1) * period * table.minor, 0)
}

// How often a task finishes after its period, among the first `count` that the frame lists.
pub spec fn times_late(table: Table, start: Start, id: Int, count: Int) -> Int {
  listed = listed_in(table, start.frame)
  range_list(0, count).count(at => listed.get(at) == id and past_period(table, start, at) > 0)
}
