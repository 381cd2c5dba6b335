// The executive. It runs one minor frame at a time, and no frame is ever dropped or cut short.
//
// A frame *overruns* if it ends after its deadline. The next one then starts late, and sheds its
// optional tasks. The schedule has *recovered* once a frame ends by its deadline again.
part fast

import ./micros { Micros, Total }
import ./schedule { Count, Schedule, Table, TaskId, critical_budget, full_budget }
import ./timings { Timings }

pub data Tally { shed: Count = 0, late: Count = 0 }

pub type Dispatcher {
  pub readonly schedule: Schedule,
  pub readonly frame: Count = 0,     // The next frame to run, counted from the start of the run.
  pub readonly lateness: Total = 0,  // How far the previous frame overran.
  pub readonly cause: Count = 0,     // The frame that began the latest series of overruns.
  pub readonly overruns: Count = 0,
  pub readonly worst_overrun: Total = 0,
  pub readonly tallies: List<Tally>,  // One for each task.
} where tallies.size == schedule.table.tasks.size
  // No critical task has ever been shed.
  claim every id, tally in @tallies {
    if tally.shed > 0 { @schedule.table.tasks[id].kind is :optional }
  }

  // Nothing is shed until something has overrun.
  claim if @overruns == 0 {
    @lateness == 0 and every tally in @tallies { tally.shed == 0 }
  }

// `late_by` is how long after the end of its period a critical task finished, or else 0.
pub type Fate = ran(took: Micros, late_by: Total) | shed

pub data Outcome { task: TaskId, fate: Fate }

// A frame that has been dispatched.
pub data Frame { number: Count, started_late: Total, overrun: Total }

pub fn Dispatcher.new(take schedule: Schedule) -> Dispatcher {
  claim result.frame == 0 and result.overruns == 0

  tallies = List.filled(schedule.table.tasks.size, Tally {})
  Dispatcher { schedule, tallies }
}

// Makes room for any one frame's outcomes, so that `dispatch` doesn't have to.
pub fn outcome_buffer(table: Table) -> List<Outcome> {
  var size: Size = 0
  for frame in table.frames { size = max(size, frame.size) }
  List.filled(size, Outcome { task: 0, fate: :shed })
}

// The time that a frame's tasks take, or just its critical ones if it's shedding.
pub spec fn work(table: Table, tasks: [TaskId], took: [Micros], is_shedding: Bool) -> Int {
  tasks.sum(id => {
    is_optional = table.tasks.get(id)?.kind == :optional
    if is_shedding and is_optional { 0 } else { took.get(id) else 0 }
  })
}

// Runs the next frame, and writes what became of each of its tasks to the start of `outcomes`.
pub fn Dispatcher.dispatch(edit self, timings: Timings, edit outcomes: [Outcome]) -> Frame {
  require timings.took.size == @schedule.table.tasks.size
  require outcomes.size >= @schedule.table.tasks_in(@frame).size
  claim never allocates
  claim never frees
  claim terminates

  spec table = (old @schedule).table
  spec listed = table.tasks_in(old @frame)
  spec took = timings.in_frame(old @schedule, old @frame)
  spec was_late = old @lateness > 0

  // Frames follow each other, with none left out.
  claim @frame == old @frame + 1
  claim result == Frame { number: old @frame, started_late: old @lateness, overrun: @lateness }

  // Each listed task runs, in order, unless it's optional and the previous frame overran.
  claim every at, id in listed {
    outcomes[at].task == id
      and (outcomes[at].fate is :shed) == (was_late and table.tasks[id].kind is :optional)
  }

  // An overrun is always detected, and measured exactly.
  claim @lateness == max(old @lateness + work(table, listed, took, was_late) - table.minor, 0)
  claim @overruns == old @overruns + Int(@lateness > 0)
  claim @worst_overrun == max(old @worst_overrun, @lateness)
  claim @cause == if @lateness > 0 and not was_late { old @frame } else { old @cause }

  // A task is marked late just if it's critical, and ends after its period does by the clock.
  claim every at in 0..listed.size {
    (outcomes[at].fate is :ran(_, late_by) and late_by > 0) == ends_late(old self, took, at)
  }

  // However long the optional tasks would take, a late frame wins back all of its spare time if
  // its critical tasks keep to their budgets. Those fit, so it never falls further behind.
  claim if was_late and keeps_critical_budgets(table, listed, took) {
    @lateness <= max(old @lateness - (table.minor - critical_budget(table, listed)), 0)
      and @lateness <= old @lateness
  }

  // A quiet frame changes nothing but the frame number.
  claim if result.is_quiet() { identical(self, Dispatcher { ..old self, frame: @frame }) }

  // A frame that starts on time and takes its budgets is quiet just if they fit.
  claim if not was_late and old @frame != timings.last {
    result.is_quiet() == (full_budget(table, listed) <= table.minor)
  }

  started_late = @lateness
  var clock: i128 = started_late  // The time since this frame was due to start.
  tasks = @schedule.table.tasks_in(@frame)
  times = timings.in_frame(@schedule, @frame)
  for at, id in tasks {
    invariant clock == started_late + work(table, listed[..at], took, was_late)
    invariant every done in 0..at {
      (outcomes[done].fate is :ran(_, past) and past > 0) == ends_late(old self, took, done)
    }

    if started_late > 0 and @schedule.table.tasks[id].kind is :optional {
      @tallies[id].shed += 1
      outcomes[at] = Outcome { task: id, fate: :shed }
    } else {
      clock += times[id]
      late_by = time_past_period(@schedule.table, id, @frame, clock)
      if late_by > 0 { @tallies[id].late += 1 }
      outcomes[at] = Outcome { task: id, fate: :ran(times[id], late_by) }
    }
  }

  @lateness = max(clock - @schedule.table.minor, 0)
  if @lateness > 0 {
    if started_late == 0 { @cause = @frame }
    @overruns += 1
    @worst_overrun = max(@worst_overrun, @lateness)
  }

  @frame += 1
  Frame { number: @frame - 1, started_late, overrun: @lateness }
}

// Whether the task at position `at` of the next frame is critical, and ends after its period does.
pub spec fn ends_late(before: Dispatcher, took: [Micros], at: Int) -> Bool {
  table = before.schedule.table
  listed = table.tasks_in(before.frame)
  id = listed.get(at) else return false
  :critical(period) = table.tasks[id].kind else return false
  start = before.frame * table.minor + before.lateness
  finish = start + work(table, listed[..at + 1], took, before.lateness > 0)
  finish > (before.frame / period + 1) * period * table.minor
}

pub spec fn keeps_critical_budgets(table: Table, tasks: [TaskId], took: [Micros]) -> Bool {
  every id in tasks {
    if table.tasks.get(id) is some(task) and task.kind is :critical(_) {
      (took.get(id) else 0) <= task.budget
    }
  }
}

// How long after the end of its period a task finished, or 0 if it was in time or has no period.
// `finish` is measured from when its frame was due to start.
fn time_past_period(table: Table, id: TaskId, frame: Count, finish: Total) -> Total {
  if finish <= table.minor { return 0 }
  :critical(period) = table.tasks[id].kind else return 0
  frames_left = period - frame % period
  max(finish - i128(frames_left) * table.minor, 0)
}
