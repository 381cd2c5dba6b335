// The executive. It runs one minor frame at a time, and no frame is ever dropped or cut short.
//
// A frame *overruns* if it ends after its deadline. The next one then starts late, and sheds each
// optional task that wouldn't leave time for the critical ones after it. The schedule has
// *recovered* once a frame ends by its deadline again.
part fast

import ./frame_time { clock_at_budgets, fitting_frame_loses_nothing, late_frame_catches_up }
import ./listings { count_listings }
import ./micros { Micros, Total }
import ./periods { is_once_per_period, listed_once_per_period }
import ./rules {
  Start, State, clock_after, is_quiet_at, is_shed, listed_in, next_state, past_period, state_at,
  times_late, times_listed, times_shed, times_taken, listed_tasks_keep_budgets,
  unshed_tasks_keep_budgets,
}
import ./schedule { Count, Schedule, Table, TaskId, critical_budget, full_budget, is_overbooked }
import ./timings { Timings }

pub data Tally { shed: Count = 0, late: Count = 0 }

// How many times each task has run, by its id.
pub spec data Runs { by_task: List<Int> }

pub type Dispatcher {
  pub readonly schedule: Schedule,
  pub readonly frame: Count = 0,  // The next frame to run, counted from the start of the run.
  pub readonly delay: Total = 0,  // How late it starts, which is how far the last overran.
  pub readonly cause: Count = 0,  // The frame that began the latest series of overruns.
  pub readonly overruns: Count = 0,
  pub readonly worst_overrun: Total = 0,
  pub readonly tallies: List<Tally>,  // One for each task.

  // Only proofs keep this count, since keeping it for real would slow down each of the fast jumps.
  pub readonly runs: ProofOnly<Runs>,
} where tallies.size == schedule.table.tasks.size
  // No frame has been dropped: each time that a task was listed, it either ran or was shed.
  claim @runs.by_task.size == @tallies.size and every id, tally in @tallies {
    @runs.by_task[id] + tally.shed == times_listed(@schedule.table, id, @frame)
  }

  // Each critical task has run once in each of its periods.
  claim every id, runs in @runs.by_task { is_once_per_period(@schedule.table, id, @frame, runs) }

  // No critical task has ever been shed.
  claim every id, tally in @tallies {
    if tally.shed > 0 { @schedule.table.tasks[id].kind is :optional(_) }
  }

  // Nothing is shed until something has overrun.
  claim if @overruns == 0 {
    @delay == 0 and every tally in @tallies { tally.shed == 0 }
  }

// `late_by` is how long after the end of its period a critical task finished, or else 0.
pub type Fate = ran(took: Micros, late_by: Total) | shed

pub data Outcome { task: TaskId, fate: Fate }

// A frame that has been dispatched. Its `overrun` is the next one's `delay`.
pub data Frame { number: Count, delay: Total, overrun: Total }

pub fn Dispatcher.new(take schedule: Schedule) -> Dispatcher {
  claim result.schedule == schedule
  claim result.frame == 0 and result.overruns == 0 and result.worst_overrun == 0
  claim every tally in result.tallies { tally == Tally { shed: 0, late: 0 } }

  tallies = List.filled(schedule.table.tasks.size, Tally {})
  Dispatcher { schedule, tallies, runs: proof_only(Runs { by_task: tallies.map(_ => 0) }) }
}

pub spec fn Dispatcher.state(self) -> State {
  State {
    frame: @frame,
    delay: @delay,
    cause: @cause,
    overruns: @overruns,
    worst_overrun: @worst_overrun,
    ran: @runs.by_task,
    shed: @tallies.map(tally => tally.shed),
    late: @tallies.map(tally => tally.late),
  }
}

// Returns how many times each task has run.
pub fn Dispatcher.times_ran(self) -> List<Int> {
  claim result == @runs.by_task

  var counts = count_listings(@schedule.table, @frame)
  for id, tally in @tallies { counts[id] -= tally.shed }
  counts
}

// Makes room for any one frame's outcomes, so that `dispatch` doesn't have to.
pub fn outcome_buffer(table: Table) -> List<Outcome> {
  var size: Size = 0
  for frame in table.frames { size = max(size, frame.size) }
  List.filled(size, Outcome { task: 0, fate: :shed })
}

// Runs the next frame, and writes what became of each of its tasks to the start of `outcomes`.
pub fn Dispatcher.dispatch(edit self, timings: Timings, edit outcomes: [Outcome]) -> Frame {
  require timings.took.size == @schedule.table.tasks.size
  require outcomes.size >= @schedule.table.tasks_in(@frame).size
  claim never allocates
  claim never frees
  claim terminates

  spec table = (old @schedule).table
  spec listed = listed_in(table, old @frame)
  spec took = times_taken(table, timings, old @frame)
  spec was_late = old @delay > 0
  spec start = Start { frame: old @frame, delay: old @delay, took }

  // Frames follow each other, with none left out.
  claim @frame == old @frame + 1 and @schedule == old @schedule
  claim result == Frame { number: old @frame, delay: old @delay, overrun: @delay }

  // Each listed task runs, in order, unless the rules say that it's shed.
  claim every at, id in listed {
    outcomes[at].task == id and (outcomes[at].fate is :shed) == is_shed(table, start, at)
  }

  // Whatever the rules say, a frame that starts on time runs all of its tasks.
  claim if not was_late {
    every at in 0..listed.size { outcomes[at].fate is :ran(_, _) }
  }

  // A late frame runs an optional task exactly when there's time left for both its budget and the
  // critical budgets after it.
  claim if was_late {
    every at, id in listed {
      left = table.minor - start.delay - time_used(outcomes[..at])
      task = table.tasks[id]
      needed = task.budget + critical_budget(table, listed[at + 1..])
      match outcomes[at].fate {
        :ran(_, _) => task.kind is :critical(_) or needed <= left
        :shed => needed > left
      }
    }
  }

  // An overrun is always detected, and measured exactly.
  claim @delay == max(clock_after(table, start, listed.size) - table.minor, 0)
  claim @overruns == old @overruns + Int(@delay > 0)
  claim @worst_overrun == max(old @worst_overrun, @delay)
  claim @cause == if @delay > 0 and not was_late { old @frame } else { old @cause }

  // A task that ran is given its own time, and how far past its period it ended by the clock.
  claim every at, id in listed {
    if outcomes[at].fate is :ran(time, late_by) {
      time == took[id] and late_by == past_period(table, start, at)
    }
  }

  // Each run, each shed and each late finish is counted once, against its own task.
  claim every id, runs in @runs.by_task {
    runs
      == (old @runs).by_task[id] + outcomes[..listed.size].count(
        outcome => outcome.task == id and outcome.fate is :ran(_, _)
      )
  }

  claim every id, tally in @tallies {
    tally.shed == (old @tallies)[id].shed + times_shed(table, start, id, listed.size)
  }

  claim every id, tally in @tallies {
    tally.late == (old @tallies)[id].late + times_late(table, start, id, listed.size)
  }

  // Together, those make one step of a run.
  claim @state() == next_state(table, (old self).state(), took)

  // Whatever their order, if the tasks that run keep to their budgets, a late frame recovers or
  // wins back all of its spare time. So it doesn't fall further behind.
  claim if was_late and unshed_tasks_keep_budgets(table, start) {
    @delay <= max(old @delay - (table.minor - critical_budget(table, listed)), 0)
      and @delay <= old @delay
  }

  // A frame that starts on time loses nothing, if its budgets fit and no task exceeds its own.
  claim if not was_late and full_budget(table, listed) <= table.minor {
    if listed_tasks_keep_budgets(table, start.frame, took) {
      @delay == 0 and @tallies == old @tallies
    }
  }

  // A quiet frame changes nothing that's stored but the frame number.
  claim if result.is_quiet() {
    identical(self, Dispatcher { ..old self, frame: @frame, runs: @runs })
  }

  // A frame that starts on time and takes its budgets is quiet just if they fit.
  claim if not was_late and old @frame != timings.last {
    result.is_quiet() == (full_budget(table, listed) <= table.minor)
  }

  delay = @delay
  var clock: i128 = delay  // The time since this frame was due to start.
  tasks = @schedule.table.tasks_in(@frame)
  times = timings.in_frame(@schedule, @frame)

  // A late frame reserves the budgets of the critical tasks that are still to run.
  var reserved: i128 = if delay > 0 { @schedule.table.critical_load(tasks) } else { 0 }
  for at, id in tasks {
    invariant clock == clock_after(table, start, at)
    invariant if was_late { reserved == critical_budget(table, listed[at..]) }
    invariant every done in 0..at {
      if outcomes[done].fate is :ran(time, past) {
        time == took[listed[done]] and past == past_period(table, start, done)
      }
    }

    invariant @runs.by_task.size == @tallies.size and every task, runs in @runs.by_task {
      runs
        == (old @runs).by_task[task]
          + listed[..at].count_of(task)
          - times_shed(table, start, task, at)
    }

    invariant every task, runs in @runs.by_task {
      runs
        == (old @runs).by_task[task]
          + outcomes[..at].count(outcome => outcome.task == task and outcome.fate is :ran(_, _))
    }

    invariant every task, tally in @tallies {
      tally.shed == (old @tallies)[task].shed + times_shed(table, start, task, at)
    }

    invariant every task, tally in @tallies {
      tally.late == (old @tallies)[task].late + times_late(table, start, task, at)
    }

    budget = @schedule.budgets[id]
    is_critical = @schedule.table.is_critical(id)
    if delay > 0 and is_critical { reserved -= budget }
    if delay > 0 and not is_critical and clock + budget + reserved > @schedule.table.minor {
      @tallies[id].shed += 1
      outcomes[at] = Outcome { task: id, fate: :shed }
    } else {
      clock += times[id]
      @runs = proof_only(Runs { by_task: @runs.by_task.with_item_at(id, @runs.by_task[id] + 1) })
      late_by = time_past_period(@schedule.table, id, @frame, clock)
      prove late_by == past_period(table, start, at)
      if late_by > 0 { @tallies[id].late += 1 }
      outcomes[at] = Outcome { task: id, fate: :ran(times[id], late_by) }
    }
  }

  @delay = max(clock - @schedule.table.minor, 0)
  if @delay > 0 {
    if delay == 0 { @cause = @frame }
    @overruns += 1
    @worst_overrun = max(@worst_overrun, @delay)
  }

  @frame += 1
  proof listed_once_per_period(table, @frame)
  proof clock_at_budgets(table, start, listed.size)
  proof late_frame_catches_up(table, start, listed.size)
  proof fitting_frame_loses_nothing(table, start)
  prove every at in 0..listed.size {
    clock_after(table, start, at) == start.delay + time_used(outcomes[..at])
  } by {
    outcomes_add_up(table, start, outcomes, at)
  }

  // Comparing the lists one at a time keeps the proof quick.
  spec expected = next_state(table, (old self).state(), took)
  prove @runs.by_task == expected.ran
  prove @tallies.map(tally => tally.shed) == expected.shed
  prove @tallies.map(tally => tally.late) == expected.late

  Frame { number: @frame - 1, delay: delay, overrun: @delay }
}

spec fn time_used(outcomes: [Outcome]) -> Int {
  outcomes.sum(outcome => if outcome.fate is :ran(took, _) { took } else { 0 })
}

proof fn outcomes_add_up(table: Table, start: Start, outcomes: [Outcome], count: Int) {
  spec listed = listed_in(table, start.frame)

  require 0 <= count <= listed.size <= outcomes.size
  require every at, id in listed {
    match outcomes[at].fate {
      :ran(took, _) => not is_shed(table, start, at) and start.took.get(id) == took
      :shed => is_shed(table, start, at)
    }
  }

  decreases count

  claim clock_after(table, start, count) == start.delay + time_used(outcomes[..count])

  if count > 0 { outcomes_add_up(table, start, outcomes, count - 1) }
}

// How long after the end of its period a task finished, or 0 if it was in time or optional.
// `finish` is measured from when its frame was due to start.
fn time_past_period(table: Table, id: TaskId, frame: Count, finish: Total) -> Total {
  if finish <= table.minor { return 0 }
  :critical(period) = table.tasks[id].kind else return 0
  frames_left = period - frame % period
  max(finish - i128(frames_left) * table.minor, 0)
}
