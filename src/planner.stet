// Fills in a draft's frames. The tasks that it lists are *kept*, and the others are *placed*.
part plan_rules

import ./frame_time { clock_is_bounded }
import ./micros { Micros, Total }
import ./placing { NoRoom, Spot, is_within, place, taken }
import ./rules {
  Finish, is_always_in_time, is_never_late, listed_in, listed_tasks_keep_budgets, state_after,
}
import ./schedule {
  Count, Draft, Fault, Rejected, Schedule, Table, TaskId, find_listed, full_budget, is_listed,
  is_sound, period_fault,
}
import ./search { GaveUp }
import ./spacing { Job, has_no_way, is_way, load }

const max_frames = 100_000
const max_steps = 2_000_000_000

pub type Obstacle =
  | too_many_frames
  | overfull(frame: Size)
  | too_much_work(needed: Total)
  | no_room(task: TaskId)
  | gave_up(steps: Count)

// `is_preferred` is false if the steps ran out before the preferred table was settled.
pub data Plan { schedule: Schedule, is_preferred: Bool }

// Fails with Rejected for broken periods, and otherwise with the first Obstacle that applies.
pub fn plan(draft: Draft, steps: Count = max_steps) -> Plan {
  // A plan has the draft's tasks, each in some frame. The kept ones are just where they were.
  claim if succeeds { fills_in(draft, result.schedule.table) }

  // Each frame's budgets all fit, so no task is late in a run that keeps to them.
  claim if succeeds {
    all_fit(result.schedule.table) and is_never_late(result.schedule.table)
  }

  // A draft that lists all of its tasks, as a plan does, stays as it is.
  claim if succeeds and is_complete(draft) { result.schedule.table.frames == draft.frames }

  // There's "no room" only if each way of spacing the placed tasks evenly overfills some frame.
  claim if fails Obstacle.no_room(_) { has_no_even_table(draft) }

  // Once the tasks have their spots, there's a plan.
  claim if place returned _ { succeeds }

  kept = kept_table(draft)
  spare = spare_time(kept)
  jobs = jobs_in_turn(kept)
  needed = time_needed(kept, jobs)
  if needed > i128(kept.minor) * kept.frames.size { fail Obstacle.too_much_work(needed) }

  proof no_way_means_no_table(draft, kept, spare, jobs)
  placement = place(spare, jobs, steps) catch e {
    fail match e {
      NoRoom(no_room) => Obstacle.no_room(no_room.job.id)
      GaveUp(_) => Obstacle.gave_up(steps)
    }
  }

  spots = placement.spots.sorted_by(spot => spot.job.id)
  table = with_spots(kept, spots)
  proof spots_fill_in(draft, kept, spare, spots, table)
  proof fitting_table_is_never_late(table)
  schedule = Schedule(table) catch _ { panic("a planned table is sound") }
  Plan { schedule, is_preferred: placement.is_preferred }
}

// Returns the table of just the kept tasks.
fn kept_table(draft: Draft) -> Table {
  claim if succeeds { is_kept_table(draft, result) }
  claim never (fails Obstacle.no_room(_))

  faults = period_faults(draft)
  if not faults.is_empty() { fail Rejected { faults } }
  if draft.frame_count > max_frames { fail Obstacle.too_many_frames }

  var frames = copy draft.frames
  frames.grow_to(draft.frame_count, [])
  Table { minor: draft.minor, tasks: draft.tasks, frames }
}

fn period_faults(draft: Draft) -> List<Fault> {
  var faults = List<Fault>()
  for id, is_kept in find_listed(draft.frames, draft.tasks.size) {
    period = draft.tasks[id].kind.period() else continue
    if is_kept {
      if period_fault(draft.frames, id, period) is some(fault) { faults.push(fault) }
    } else if draft.frame_count % period != 0 {
      faults.push(:uneven_period(id))
    }
  }

  faults
}

fn spare_time(kept: Table) -> List<Micros> {
  claim if succeeds { is_spare_time(kept, result) }
  claim never (fails Obstacle.no_room(_))

  var spare = List<Micros>()
  for position, frame in kept.frames {
    used = kept.full_load(frame)
    if used > kept.minor { fail Obstacle.overfull(position) }
    spare.push(kept.minor - Int(used))
  }

  spare
}

// Returns the tasks to place, in the order that they choose.
fn jobs_in_turn(kept: Table) -> List<Job> {
  claim is_permutation(result, jobs_to_place(kept, kept.tasks.size))

  size = kept.frames.size
  var jobs = List<Job>()
  for id, is_kept in find_listed(kept.frames, kept.tasks.size) {
    invariant jobs == jobs_to_place(kept, id)

    task = kept.tasks[id]
    if not is_kept {
      jobs.push(Job { id, budget: task.budget, period: task.kind.period() else size })
    }
  }

  // A job's time in a major frame is in exact proportion to its budget divided by its period.
  jobs.sort_by(job => (job.period != 1, -time_per_major(job, size)))
  jobs
}

fn time_per_major(job: Job, frame_count: Size) -> Total {
  i128(job.budget) * (frame_count / job.period)
}

fn time_needed(kept: Table, jobs: [Job]) -> Total {
  var needed: Total = 0
  for frame in kept.frames { needed += kept.full_load(frame) }
  for job in jobs { needed += time_per_major(job, kept.frames.size) }
  needed
}

// The spots are in the order that their tasks were declared.
fn with_spots(kept: Table, spots: [Spot]) -> Table {
  proved require every spot in spots { spot.offset < spot.job.period }
  claim has_spots(kept, spots, result)

  var gained = List.filled(kept.frames.size, List<TaskId>())
  for at, spot in spots {
    invariant every position, ids in gained { ids == due_in(spots[..at], position) }

    add_spot(edit gained, spot)
  }

  frames = List.filled_by(gained.size, position => {
    merged(kept, kept.frames[position], gained[position])
  })

  Table { minor: kept.minor, tasks: kept.tasks, frames }
}

fn add_spot(edit frames: [List<TaskId>], spot: Spot) {
  proved require spot.offset < spot.job.period
  claim every position, ids in frames { ids == (old frames)[position] + due_in([spot], position) }

  for position in spot.offset..frames.size by spot.job.period {
    invariant position % spot.job.period == spot.offset
    invariant every at, ids in frames {
      ids == (old frames)[at] + if at < position { due_in([spot], at) } else { [] }
    }

    frames[position].push(spot.job.id)
  }
}

// Placed critical tasks go just after the last kept one, and placed optional tasks go last.
fn merged(table: Table, kept: [TaskId], placed: [TaskId]) -> List<TaskId> {
  claim is_merged(table, kept, placed, result)

  cut = if kept.find_last_where(id => table.is_critical(id)) is some(last) { last + 1 } else { 0 }
  critical = placed.filter(id => table.is_critical(id))
  optional = placed.filter(id => not table.is_critical(id))
  proof kept_tasks_stay(table, kept, cut, critical, optional)
  kept[..cut] + critical + kept[cut..] + optional
}

pub fn Obstacle.describe(self, draft: Draft) -> Text {
  match self {
    :too_many_frames => "too many frames: the major frame has {draft.frame_count.with_commas()}, "
      + "and plan takes up to {max_frames.with_commas()}"
    :overfull(frame) => "minor frame {frame} is already overfull"
    :too_much_work(needed) => "the tasks need {micros.text(needed)} of each "
      + "{micros.text(i128(draft.minor) * draft.frame_count)} major frame"
    :no_room(id) => "no room for {draft.tasks[id].name} at even spacing"
    :gave_up(steps) =>
      "gave up after {steps.with_commas()} steps of searching, so a table may or may not exist"
  }
}
