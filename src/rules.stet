// What a frame and a run have to do, written as plainly as it can be. Only claims use this, so none
// of it is built. It shares no code with the dispatcher that it judges.
import ./micros { Micros }
import ./schedule { Table, Task, TaskId, critical_budget }
import ./timings { Timings }

// A frame that's about to run. `delay` is how late it starts, and task `id` would take `took[id]`.
pub spec data Start { frame: Int, delay: Int, took: List<Micros> }

// The major frame repeats forever.
pub spec fn listed_in(table: Table, frame: Int) -> [TaskId] {
  table.frames.get(frame % table.frames.size) else []
}

// How often a task is listed in a run's first frames.
pub spec fn times_listed(table: Table, id: TaskId, frames: Int) -> Int {
  if frames <= 0 { return 0 }
  times_listed(table, id, frames - 1) + listed_in(table, frames - 1).count_of(id)
}

// Whether the frame's task at position `at` is shed, if its turn comes at `clock`. That's measured
// from when the frame was due to start.
pub spec fn sheds(table: Table, start: Start, at: Int, clock: Int) -> Bool {
  listed = listed_in(table, start.frame)
  id = listed.get(at) else return false
  some(Task { budget, kind: :optional(_), .. }) = table.tasks.get(id) else return false
  start.delay > 0 and clock + budget + critical_budget(table, listed[at + 1..]) > table.minor
}

// The time since the frame was due to start, once its first `count` tasks have had their turns.
pub spec fn clock_after(table: Table, start: Start, count: Int) -> Int {
  if count <= 0 { return start.delay }
  before = clock_after(table, start, count - 1)
  id = listed_in(table, start.frame).get(count - 1) else return before
  if sheds(table, start, count - 1, before) { return before }
  before + (start.took.get(id) else 0)
}

pub spec fn is_shed(table: Table, start: Start, at: Int) -> Bool {
  sheds(table, start, at, clock_after(table, start, at))
}

// How often a task is shed, among the first `count` that the frame lists.
pub spec fn times_shed(table: Table, start: Start, id: Int, count: Int) -> Int {
  listed = listed_in(table, start.frame)
  range_list(0, count).count(at => listed.get(at) == id and is_shed(table, start, at))
}

// How long after the end of its period the frame's task at position `at` finishes, by the clock.
// That's 0 if it's in time or optional.
pub spec fn past_period(table: Table, start: Start, at: Int) -> Int {
  listed = listed_in(table, start.frame)
  id = listed.get(at) else return 0
  some(:critical(period)) = table.tasks.get(id)?.kind else return 0
  finish = start.frame * table.minor + clock_after(table, start, at + 1)
  max(finish - (start.frame / period + 1) * period * table.minor, 0)
}

// How often a task finishes after its period, among the first `count` that the frame lists.
pub spec fn times_late(table: Table, start: Start, id: Int, count: Int) -> Int {
  listed = listed_in(table, start.frame)
  range_list(0, count).count(at => listed.get(at) == id and past_period(table, start, at) > 0)
}

// All that a run has to show for its frames so far. The lists have a count for each task.
pub spec data State {
  frame: Int,
  delay: Int,
  cause: Int,
  overruns: Int,
  worst_overrun: Int,
  ran: List<Int>,
  shed: List<Int>,
  late: List<Int>,
}

pub spec fn State.start(self, took: [Micros]) -> Start {
  Start { frame: @frame, delay: @delay, took }
}

// The state after one more frame, in which task `id` would take `took[id]`.
pub spec fn next_state(table: Table, state: State, took: [Micros]) -> State {
  listed = listed_in(table, state.frame)
  is_late = state.delay > 0
  start = state.start(took)
  overrun = max(clock_after(table, start, listed.size) - table.minor, 0)
  State {
    frame: state.frame + 1,
    delay: overrun,
    cause: if overrun > 0 and not is_late { state.frame } else { state.cause },
    overruns: state.overruns + Int(overrun > 0),
    worst_overrun: max(state.worst_overrun, overrun),
    ran: plus(state.ran, id => times_in(listed, id) - times_shed(table, start, id, listed.size)),
    shed: plus(state.shed, id => times_shed(table, start, id, listed.size)),
    late: plus(state.late, id => times_late(table, start, id, listed.size)),
  }
}

spec fn times_in(listed: [TaskId], id: Int) -> Int { listed.count(each => each == id) }

spec fn plus(counts: [Int], more: fn(Int) -> Int) -> List<Int> {
  range_list(0, counts.size).map(id => counts[id] + more(id))
}

// Each task takes its budget, except in the last frame of the stretch.
pub spec fn times_taken(table: Table, stretch: Timings, frame: Int) -> List<Micros> {
  if frame == stretch.last { stretch.took } else { table.tasks.map(task => task.budget) }
}

// The state after running each frame of a stretch in turn, up to but not including `frame`.
pub spec fn state_at(table: Table, start: State, stretch: Timings, frame: Int) -> State {
  decreases frame - start.frame
  claim result.frame == max(frame, start.frame)

  if frame <= start.frame { return start }
  before = state_at(table, start, stretch, frame - 1)
  next_state(table, before, times_taken(table, stretch, frame - 1))
}

// Whether a frame of that run starts on time, and doesn't overrun.
pub spec fn is_quiet_at(table: Table, start: State, stretch: Timings, frame: Int) -> Bool {
  state_at(table, start, stretch, frame).delay == 0
    and state_at(table, start, stretch, frame + 1).delay == 0
}

// A stretch can be run in two goes.
pub proof fn resumes(table: Table, start: State, stretch: Timings, middle: Int, end: Int) {
  require start.frame <= middle <= end
  decreases end - middle
  claim state_at(table, state_at(table, start, stretch, middle), stretch, end)
    == state_at(table, start, stretch, end)

  if middle < end { resumes(table, start, stretch, middle, end - 1) }
}

// The state after a whole run, in whose nth frame task `id` would take `run[n][id]`.
pub spec fn state_after(table: Table, run: [List<Micros>]) -> State {
  claim result.frame == run.size and result.delay >= 0

  if run.last() is some(took) {
    return next_state(table, state_after(table, run[..run.size - 1]), took)
  }

  counts = table.tasks.map(_ => 0)
  State {
    frame: 0,
    delay: 0,
    cause: 0,
    overruns: 0,
    worst_overrun: 0,
    ran: counts,
    shed: counts,
    late: counts,
  }
}

// No task that the frame lists would exceed its budget, even one that's shed.
pub spec fn listed_tasks_keep_budgets(table: Table, frame: Int, took: [Micros]) -> Bool {
  every id in listed_in(table, frame) { (took.get(id) else 0) <= table.tasks[id].budget }
}

// This asks less, since a shed task's time doesn't matter.
pub spec fn unshed_tasks_keep_budgets(table: Table, start: Start) -> Bool {
  every at, id in listed_in(table, start.frame) {
    is_shed(table, start, at) or (start.took.get(id) else 0) <= table.tasks[id].budget
  }
}

// One time that a task finishes. It's at position `at` of the frame that follows the `earlier`
// ones, and in that frame task `id` would take `took[id]`.
pub spec data Finish { earlier: List<List<Micros>>, took: List<Micros>, at: Int }

// Whether it's this task that finishes, in a run where no task has exceeded its budget.
pub spec fn Finish.is_within_budgets(self, table: Table, id: Int) -> Bool {
  listed_in(table, @earlier.size).get(@at) == id
    and listed_tasks_keep_budgets(table, @earlier.size, @took)
    and every frame, took in @earlier { listed_tasks_keep_budgets(table, frame, took) }
}

pub spec fn Finish.late_by(self, table: Table) -> Int {
  past_period(table, state_after(table, @earlier).start(@took), @at)
}

// For a finish that's late, the minor frame that started on time and began the overruns.
pub spec fn Finish.cause(self, table: Table) -> Int {
  next_state(table, state_after(table, @earlier), @took).cause % table.frames.size
}

// The task is never late in a run of any length, so long as no task exceeds its budget.
pub spec fn is_always_in_time(table: Table, id: Int) -> Bool {
  every finish: Finish {
    if finish.is_within_budgets(table, id) { finish.late_by(table) == 0 }
  }
}

pub spec fn is_never_late(table: Table) -> Bool {
  every id in 0..table.tasks.size { is_always_in_time(table, id) }
}
