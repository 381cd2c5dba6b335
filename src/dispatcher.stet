// The executive. It runs one minor frame at a time, and no frame is ever dropped or cut short.
//
// A frame *overruns* if it ends after its deadline. The next one then starts late, and sheds each
// optional task that wouldn't leave time for the critical ones after it. The schedule has
// *recovered* once a frame ends by its deadline again.
part dispatch_claims, fast

import ./frame_time {
  clock_at_budgets, clock_never_goes_back, fits_on_time, fitting_frame_loses_nothing, full_times,
  late_frame_catches_up, loses_nothing,
}
import ./listings { count_listings }
import ./micros { Micros, Total }
import ./periods { is_once_per_period, listed_once_per_period }
import ./rules {
  Start, State, clock_after, is_quiet_at, is_shed, listed_in, next_state, past_period, state_at,
  times_late, times_listed, times_shed, times_taken, unshed_tasks_keep_budgets,
}
import ./schedule { Count, Schedule, Table, TaskId, critical_budget, full_budget, is_overbooked }
import ./timings { Timings }

pub data Tally { shed: Count = 0, late: Count = 0 }

// How many times each task has run, by its id.
pub spec data Runs { by_task: List<Int> }

pub type Dispatcher {
  pub readonly schedule: Schedule,
  pub readonly frame: Count = 0,  // The next frame to run, counted from the start of the run.
  pub readonly delay: Total = 0,  // How late it starts, which is how far the last overran.
  pub readonly cause: Count = 0,  // The frame that began the latest series of overruns.
  pub readonly overruns: Count = 0,
  pub readonly worst_overrun: Total = 0,
  pub readonly tallies: List<Tally>,  // One for each task.

  // Only proofs keep this count, since keeping it for real would slow down each of the fast jumps.
  pub readonly runs: ProofOnly<Runs>,
} where tallies.size == schedule.table.tasks.size
  // No frame has been dropped: each time that a task was listed, it either ran or was shed.
  claim @runs.by_task.size == @tallies.size and every id, tally in @tallies {
    @runs.by_task[id] + tally.shed == times_listed(@schedule.table, id, @frame)
  }

  // Each critical task has run once in each of its periods.
  claim every id, runs in @runs.by_task { is_once_per_period(@schedule.table, id, @frame, runs) }

  // No critical task has ever been shed.
  claim every id, tally in @tallies {
    if tally.shed > 0 { @schedule.table.tasks[id].kind is :optional(_) }
  }

  // Nothing is shed until something has overrun.
  claim if @overruns == 0 {
    @delay == 0 and every tally in @tallies { tally.shed == 0 }
  }

// `late_by` is how long after the end of its period a critical task finished, or else 0.
pub type Fate = ran(took: Micros, late_by: Total) | shed

pub data Outcome { task: TaskId, fate: Fate }

// A frame that has been dispatched. Its `overrun` is the next one's `delay`.
pub data Frame { number: Count, delay: Total, overrun: Total }

pub fn Dispatcher.new(take schedule: Schedule) -> Dispatcher {
  claim result.schedule == schedule
  claim result.frame == 0 and result.overruns == 0 and result.worst_overrun == 0
  claim every tally in result.tallies { tally == Tally { shed: 0, late: 0 } }

  tallies = List.filled(schedule.table.tasks.size, Tally {})
  Dispatcher { schedule, tallies, runs: proof_only(Runs { by_task: tallies.map(_ => 0) }) }
}

pub spec fn Dispatcher.state(self) -> State {
  State {
    frame: @frame,
    delay: @delay,
    cause: @cause,
    overruns: @overruns,
    worst_overrun: @worst_overrun,
    ran: @runs.by_task,
    shed: @tallies.map(tally => tally.shed),
    late: @tallies.map(tally => tally.late),
  }
}

// Returns how many times each task has run.
pub fn Dispatcher.times_ran(self) -> List<Int> {
  claim result == @runs.by_task

  var counts = count_listings(@schedule.table, @frame)
  for id, tally in @tallies { counts[id] -= tally.shed }
  counts
}

// Makes room for any one frame's outcomes, so that `dispatch` doesn't have to.
pub fn outcome_buffer(table: Table) -> List<Outcome> {
  var size: Size = 0
  for frame in table.frames { size = max(size, frame.size) }
  List.filled(size, Outcome { task: 0, fate: :shed })
}

// Chooses which of a frame's tasks are shed. A late frame has `reserved` the budgets of the
// critical tasks that are still to run.
type Shedder = on_time | late(reserved: i128)

fn Shedder.new(table: Table, tasks: [TaskId], delay: Total) -> Shedder {
  if delay > 0 { :late(table.critical_load(tasks)) } else { :on_time }
}

// The program's main rule. It's asked of each task in order, when its turn comes at `clock`.
fn Shedder.must_shed(edit self, table: Table, id: TaskId, clock: Total) -> Bool {
  :late(reserved) = edit self else return false
  task = table.tasks[id]
  if task.kind is :optional(_) { return clock + task.budget + reserved > table.minor }
  reserved -= task.budget
  false
}

// Runs the next frame, and writes what became of each of its tasks to the start of `outcomes`. The
// terms that its claims use are in src/dispatch_claims.stet.
pub fn Dispatcher.dispatch(edit self, timings: Timings, edit outcomes: [Outcome]) -> Frame {
  require timings.took.size == @schedule.table.tasks.size
  require outcomes.size >= @schedule.table.tasks_in(@frame).size
  claim never allocates
  claim never frees
  claim terminates

  spec table = (old @schedule).table
  spec start = (old self).state().start(times_taken(table, timings, old @frame))

  // It makes one step of a run, just as src/rules.stet says.
  claim @state() == next_state(table, (old self).state(), start.took)
  claim sheds_by_the_rules(table, start, outcomes)
  claim times_by_the_rules(table, start, outcomes)

  // These are a second check. They restate those rules, or say what has to follow from them.
  claim is_next_frame(old self, self, result)
  claim runs_all_if_on_time(table, start, outcomes)
  claim runs_what_fits_if_late(table, start, outcomes)
  claim records_overrun(old self, self, start)
  claim counts_each_fate(old self, self, start, outcomes)
  claim catches_up_if_late(table, start, result.overrun)
  claim loses_nothing_if_it_fits(old self, self, start)
  claim is_quiet_if_budgets_fit(table, start, timings, result)

  // A quiet frame changes nothing that's stored but the frame number.
  claim if result.is_quiet() {
    identical(self, Dispatcher { ..old self, frame: @frame, runs: @runs })
  }

  number = @frame
  delay = @delay
  took = timings.in_frame(@schedule, number)
  end = take_turns(@schedule.table, number, delay, took, edit outcomes, edit @tallies)
  @runs = proof_only(@runs.plus(outcomes[..listed_in(table, number).size]))

  overrun = max(end - @schedule.table.minor, 0)
  if overrun > 0 {
    if delay == 0 { @cause = number }
    @overruns += 1
    @worst_overrun = max(@worst_overrun, overrun)
  }

  @frame += 1
  @delay = overrun
  proof follows_from_the_rules(old self, start, outcomes)
  Frame { number, delay, overrun }
}

// Runs or sheds each of a frame's tasks, in order, and returns when the last one ends. Task `id`
// would take `took[id]`. Times are measured from when the frame was due to start.
inline fn take_turns(
  table: Table,
  frame: Count,
  delay: Total,
  took: [Micros],
  edit outcomes: [Outcome],
  edit tallies: [Tally],
) -> Total {
  proved require outcomes.size >= table.tasks_in(frame).size
  proved require took.size == tallies.size == table.tasks.size

  spec start = Start { frame, delay, took }
  spec listed = listed_in(table, frame)
  claim result == clock_after(table, start, listed.size)
  claim sheds_by_the_rules(table, start, outcomes)
  claim times_by_the_rules(table, start, outcomes)
  claim are_tallied(table, start, listed.size, old tallies, tallies)

  tasks = table.tasks_in(frame)
  var clock = delay, shedder = Shedder.new(table, tasks, delay)
  for at, id in tasks {
    invariant clock == clock_after(table, start, at)
    invariant shedder.is_ready_for(table, delay, listed[at..])
    invariant are_tallied(table, start, at, old tallies, tallies)

    if shedder.must_shed(table, id, clock) {
      tallies[id].shed += 1
      outcomes[at] = Outcome { task: id, fate: :shed }
    } else {
      clock += took[id]
      late_by = time_past_period(table, id, frame, clock)
      if late_by > 0 { tallies[id].late += 1 }
      outcomes[at] = Outcome { task: id, fate: :ran(took[id], late_by) }
    }
  }

  clock
}

// How long after the end of its period a task finished, or 0 if it was in time or optional.
// `finish` is measured from when its frame was due to start.
fn time_past_period(table: Table, id: TaskId, frame: Count, finish: Total) -> Total {
  if finish <= table.minor { return 0 }
  :critical(period) = table.tasks[id].kind else return 0
  frames_left = period - frame % period
  max(finish - i128(frames_left) * table.minor, 0)
}
