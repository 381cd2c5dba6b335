// The frame table, and what it takes for one to be run.
import ./micros { Micros, Total }

pub type Count = Int where it >= 0
pub type Positive = Int where it > 0

// A period is a number of minor frames.
pub type Kind = critical(period: Positive) | optional(period: Positive?)

pub fn Kind.period(self) -> Positive? {
  match self {
    :critical(period) => period
    :optional(period) => period
  }
}

pub data Task { name: Text, budget: Micros, kind: Kind }

// A task's position in `Table.tasks`.
pub type TaskId = Size

// A table as its engineer wrote it. `frames` is one major frame. Each of its minor frames lasts for
// `minor` microseconds, and lists tasks in the order that they run.
pub data Table { minor: Positive, tasks: List<Task>, frames: List<List<TaskId>> }
  where frames.size > 0, frames.all(frame => frame.all(id => id < tasks.size))

// A table whose frames are still to be filled in. `frames` is empty if none was written, and
// `frame_count` may then be far more than would fit in memory.
pub data Draft {
  minor: Positive,
  frame_count: Positive,
  tasks: List<Task>,
  frames: List<List<TaskId>>,
}
  where frames.size == 0 or frames.size == frame_count,
    frames.all(frame => frame.all(id => id < tasks.size))

// A table that can be run, since it's *sound*: its critical budgets fit, and it keeps its periods.
// `check` may still call it "not ok", if an optional task can make a critical one late.
pub type Schedule {
  pub readonly table: Table,
  pub readonly budgets: List<Micros>,

  // For each minor frame, the first from there on whose full budgets don't fit, or else the end of
  // the major frame.
  next_overbooked: List<Size>,
}
  claim is_sound(@table)
  claim @budgets == @table.tasks.map(task => task.budget)
  claim @next_overbooked.size == @table.frames.size
  claim every from, next in @next_overbooked { is_next_overbooked(@table, from, next) }

pub type Fault =
  | overloaded(frame: Size, load: Total)  // The critical budgets alone don't fit.
  | uneven_period(task: TaskId)           // The major frame isn't a whole number of its periods.
  | off_period(task: TaskId, first: Size, last: Size, listings: Size)

pub data Rejected { faults: List<Fault> }

pub spec fn is_sound(table: Table) -> Bool {
  (every frame in table.frames { critical_budget(table, frame) <= table.minor })
    and (every id in 0..table.tasks.size { keeps_period(table, id) })
}

pub spec fn critical_budget(table: Table, frame: [TaskId]) -> Int {
  frame.sum(id => if table.tasks.get(id) is some(Task { budget, kind: :critical(_), .. }) {
    budget
  } else {
    0
  })
}

pub spec fn full_budget(table: Table, frame: [TaskId]) -> Int {
  frame.sum(id => table.tasks.get(id)?.budget else 0)
}

pub spec fn is_overbooked(table: Table, position: Int) -> Bool {
  table.frames.get(position) is some(frame) and full_budget(table, frame) > table.minor
}

spec fn is_next_overbooked(table: Table, from: Int, next: Int) -> Bool {
  from <= next <= table.frames.size
    and (next == table.frames.size or is_overbooked(table, next))
    and every position in from..next { not is_overbooked(table, position) }
}

// Whether a task, if it has a period, is listed exactly once in each of its periods.
pub spec fn keeps_period(table: Table, id: Int) -> Bool {
  (some(:critical(period)) | some(:optional(some(period)))) =
    table.tasks.get(id)?.kind else return true
  is_once_in_each(table.frames, id, period)
}

spec fn is_once_in_each(frames: [List<TaskId>], id: Int, period: Positive) -> Bool {
  frames.size % period == 0 and every first in 0..frames.size - period + 1 {
    if first % period == 0 { listings(frames[first..first + period], id) == 1 }
  }
}

pub spec fn is_listed(frames: [List<TaskId>], id: TaskId) -> Bool {
  any frame in frames { frame.has(id) }
}

pub spec fn listings(frames: [List<TaskId>], id: Int) -> Int {
  frames.sum(frame => frame.count(listed => listed == id))
}

pub fn Schedule.new(table: Table) -> Schedule {
  claim succeeds == is_sound(table)
  claim if succeeds { result.table == table }

  var faults = overloaded_frames(table)
  for id, task in table.tasks {
    period = task.kind.period() else continue
    if period_fault(table.frames, id, period) is some(fault) { faults.push(fault) }
  }

  if not faults.is_empty() { fail Rejected { faults } }
  budgets = table.tasks.map(task => task.budget)
  Schedule { table, budgets, next_overbooked: find_overbooked(table) }
}

fn find_overbooked(table: Table) -> List<Size> {
  claim result.size == table.frames.size
  claim every from, next in result { is_next_overbooked(table, from, next) }

  var found = List.filled(table.frames.size, Size(0)), next = table.frames.size
  for position in reverse 0..table.frames.size {
    invariant is_next_overbooked(table, position, next)

    if table.full_load(table.frames[position]) > table.minor { next = position }
    found[position] = next
  }

  found
}

// Returns the first of a run's frames, from `from` on, whose full budgets don't fit, or `limit` if
// that comes sooner.
pub fn Schedule.first_overbooked(self, from: Count, limit: Count) -> Count {
  require from <= limit
  claim never panics
  claim from <= result <= limit
  claim every frame in from..result { not is_overbooked(@table, frame % @table.frames.size) }
  claim result == limit or is_overbooked(@table, result % @table.frames.size)

  size = @table.frames.size
  if @next_overbooked[0] == size { return limit }

  // If this major frame has no more of them, it's the first of the next major frame.
  position = from % size
  next = if @next_overbooked[position] < size {
    @next_overbooked[position]
  } else {
    size + @next_overbooked[0]
  }

  from + min(next - position, limit - from)
}

fn overloaded_frames(table: Table) -> List<Fault> {
  claim result.is_empty()
    == every frame in table.frames { critical_budget(table, frame) <= table.minor }

  var faults = List<Fault>()
  for position, frame in table.frames {
    load = table.critical_load(frame)
    if load > table.minor { faults.push(:overloaded(position, load)) }
  }

  faults
}

// Finds the first period in which a task isn't listed exactly once.
pub fn period_fault(frames: [List<TaskId>], id: TaskId, period: Positive) -> Fault? {
  claim (result is none) == is_once_in_each(frames, id, period)

  if frames.size % period != 0 { return :uneven_period(id) }
  for first in 0..frames.size - period + 1 {
    if first % period != 0 { continue }
    count = frames[first..first + period].sum(frame => frame.count(listed => listed == id))
    if count != 1 { return :off_period(id, first, first + period - 1, count) }
  }

  none
}

// Whether each task is in any of the frames, by its id.
pub fn find_listed(frames: [List<TaskId>], task_count: Size) -> List<Bool> {
  claim result.size == task_count
  claim every id, is_found in result { is_found == is_listed(frames, id) }

  var found = List.filled(task_count, false)
  for frame in frames {
    for id in frame { found[id] = true }
  }

  found
}

pub fn Table.is_critical(self, id: TaskId) -> Bool { @tasks[id].kind is :critical(_) }

// Returns the tasks of a run's nth minor frame. The major frame repeats forever.
pub fn Table.tasks_in(self, frame: Count) -> [TaskId] { @frames[frame % @frames.size] }

pub fn Table.critical_load(self, frame: [TaskId]) -> Total {
  claim result == critical_budget(self, frame)

  var load: i128 = 0
  for id in frame {
    if @tasks[id].kind is :critical(_) { load += @tasks[id].budget }
  }

  load
}

// Adds up all of a frame's budgets, critical and optional.
pub fn Table.full_load(self, frame: [TaskId]) -> Total {
  claim result == full_budget(self, frame)

  var load: i128 = 0
  for id in frame { load += @tasks[id].budget }
  load
}

pub fn Fault.describe(self, minor: Positive, tasks: [Task]) -> Text {
  match self {
    :overloaded(frame, load) => "minor frame {frame} has {micros.text(load)} of critical budgets, "
      + "but lasts {micros.text(minor)}"
    :uneven_period(id) => "the period of {tasks[id].name} doesn't divide the major frame"
    :off_period(id, first, last, count) => {
      span = if first == last { "frame {first}" } else { "frames {first}-{last}" }
      "{tasks[id].name} has to be listed once in minor {span}, but is listed {count} times"
    }
  }
}
