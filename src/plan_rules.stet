// What a plan has to do, in the terms that its claims use, and why it does.
part of planner

// The tasks that a draft lists in a minor frame.
spec fn kept_in(draft: Draft, position: Int) -> [TaskId] { draft.frames.get(position) else [] }

spec fn fills_in(draft: Draft, table: Table) -> Bool {
  table.minor == draft.minor
    and table.tasks == draft.tasks
    and table.frames.size == draft.frame_count
    and (every id in 0..table.tasks.size { is_listed(table.frames, id) })
    and every position, frame in table.frames {
      frame.filter(id => is_listed(draft.frames, id)) == kept_in(draft, position)
    }
}

spec fn all_fit(table: Table) -> Bool {
  every frame in table.frames { full_budget(table, frame) <= table.minor }
}

spec fn is_complete(draft: Draft) -> Bool {
  draft.frames.size > 0 and every id in 0..draft.tasks.size { is_listed(draft.frames, id) }
}

// The time that a task takes in a minor frame if it's placed, in frame `offsets[id]` of each
// period.
spec fn placed_time(draft: Draft, id: Int, offsets: [Int], position: Int) -> Int {
  task = draft.tasks.get(id) else return 0
  period = match task.kind {
    :critical(frames) | :optional(some(frames)) => frames
    :optional(none) => draft.frame_count
  }

  is_due = position % period == (offsets.get(id) else 0).floor_mod(period)
  if is_due and not is_listed(draft.frames, id) { task.budget } else { 0 }
}

spec fn time_in(draft: Draft, offsets: [Int], position: Int) -> Int {
  kept_in(draft, position).sum(id => draft.tasks.get(id)?.budget else 0)
    + range_list(0, draft.tasks.size).sum(id => placed_time(draft, id, offsets, position))
}

spec fn has_no_even_table(draft: Draft) -> Bool {
  every offsets: List<Int> {
    any position in 0..draft.frame_count { time_in(draft, offsets, position) > draft.minor }
  }
}

spec fn is_kept_table(draft: Draft, kept: Table) -> Bool {
  kept.minor == draft.minor
    and kept.tasks == draft.tasks
    and kept.frames.size == draft.frame_count
    and (every position, frame in kept.frames { frame == kept_in(draft, position) })
    and (every id: TaskId { is_listed(kept.frames, id) == is_listed(draft.frames, id) })
}

spec fn is_spare_time(kept: Table, spare: [Micros]) -> Bool {
  spare.size == kept.frames.size and every position, time in spare {
    time == kept.minor - full_budget(kept, kept.frames[position])
  }
}

spec fn is_to_place(kept: Table, job: Job) -> Bool {
  kept.tasks.get(job.id) is some(task)
    and not is_listed(kept.frames, job.id)
    and job.budget == task.budget
}

// The jobs for those of the first `count` tasks that aren't kept.
spec fn jobs_to_place(kept: Table, count: Int) -> [Job] {
  claim every job in result { is_to_place(kept, job) }
  claim every id in 0..min(count, kept.tasks.size) {
    is_listed(kept.frames, id) or any job in result { job.id == id }
  }

  if count <= 0 { return [] }
  id = count - 1
  earlier = jobs_to_place(kept, id)
  task = kept.tasks.get(id) else return earlier
  if is_listed(kept.frames, id) { return earlier }
  period = match task.kind {
    :critical(frames) | :optional(some(frames)) => frames
    :optional(none) => kept.frames.size
  }

  earlier + [Job { id, budget: task.budget, period }]
}

proof fn no_way_means_no_table(draft: Draft, kept: Table, spare: [Micros], jobs: [Job]) {
  spec declared = jobs_to_place(kept, kept.tasks.size)

  require is_kept_table(draft, kept), is_spare_time(kept, spare), is_permutation(jobs, declared)

  claim if has_no_way(spare, jobs) { has_no_even_table(draft) }

  prove every offsets: List<Int> {
    is_way(spare, jobs, offsets)
      or any position in 0..draft.frame_count { time_in(draft, offsets, position) > draft.minor }
  } by {
    prove every position, time in spare {
      time_in(draft, offsets, position) == draft.minor - time + load(jobs, offsets, position)
    } by {
      jobs_take_their_time(draft, kept, offsets, position, kept.tasks.size)
    }
  }
}

proof fn jobs_take_their_time(
  draft: Draft,
  kept: Table,
  offsets: [Int],
  position: Int,
  count: Int,
) {
  require is_kept_table(draft, kept), 0 <= count <= kept.tasks.size
  decreases count
  claim load(jobs_to_place(kept, count), offsets, position)
    == range_list(0, count).sum(id => placed_time(draft, id, offsets, position))

  if count > 0 {
    jobs_take_their_time(draft, kept, offsets, position, count - 1)
  }
}

// The tasks whose spots are in a minor frame.
spec fn due_in(spots: [Spot], position: Int) -> [TaskId] {
  spots.filter(spot => position % spot.job.period == spot.offset).map(spot => spot.job.id)
}

spec fn is_merged(table: Table, kept: [TaskId], placed: [TaskId], frame: [TaskId]) -> Bool {
  full_budget(table, frame) == full_budget(table, kept) + full_budget(table, placed)
    and (every id in kept { frame.has(id) })
    and (every id in placed { frame.has(id) })
    and if (every id in kept { is_listed(table.frames, id) })
        and (every id in placed { not is_listed(table.frames, id) }) {
          frame.filter(id => is_listed(table.frames, id)) == kept
        }
}

spec fn has_spots(kept: Table, spots: [Spot], table: Table) -> Bool {
  table.minor == kept.minor
    and table.tasks == kept.tasks
    and table.frames.size == kept.frames.size
    and every position, frame in table.frames {
      is_merged(kept, kept.frames[position], due_in(spots, position), frame)
    }
}

// Whether these are spots for just the tasks that aren't kept, and each is inside the major frame.
spec fn are_for_placed_tasks(kept: Table, spots: [Spot]) -> Bool {
  (every spot in spots {
    is_to_place(kept, spot.job) and spot.offset < kept.frames.size
  })
    and every id in 0..kept.tasks.size {
      is_listed(kept.frames, id) or any spot in spots { spot.job.id == id }
    }
}

proof fn spots_fill_in(draft: Draft, kept: Table, spare: [Micros], spots: [Spot], table: Table) {
  require is_kept_table(draft, kept), is_spare_time(kept, spare), has_spots(kept, spots, table)
  require are_for_placed_tasks(kept, spots), is_within(spare, spots)
  claim fills_in(draft, table) and all_fit(table)
  claim if is_complete(draft) { table.frames == draft.frames }

  prove every position, frame in table.frames { full_budget(table, frame) <= table.minor } by {
    due_tasks_take_their_time(kept, spots, position)
  }

  prove every position, frame in table.frames {
    frame.filter(id => is_listed(draft.frames, id)) == kept_in(draft, position)
  } by {
    prove every id in due_in(spots, position) { not is_listed(kept.frames, id) }
    filter_same(frame, id => is_listed(draft.frames, id), id => is_listed(kept.frames, id))
  }

  prove every spot in spots { is_listed(table.frames, spot.job.id) } by {
    prove due_in(spots, spot.offset).has(spot.job.id)
  }
}

proof fn due_tasks_take_their_time(kept: Table, spots: [Spot], position: Int) {
  require every spot in spots { is_to_place(kept, spot.job) }
  claim full_budget(kept, due_in(spots, position)) == taken(spots, position)
}

proof fn kept_tasks_stay(table: Table, kept: [TaskId], cut: Int, middle: [TaskId], last: [TaskId]) {
  require 0 <= cut <= kept.size
  claim if (every id in kept { is_listed(table.frames, id) })
      and (every id in middle { not is_listed(table.frames, id) })
      and (every id in last { not is_listed(table.frames, id) }) {
    (kept[..cut] + middle + kept[cut..] + last).filter(id => is_listed(table.frames, id)) == kept
  }
}

// If every frame's budgets all fit, no frame can start late, and no task can end late.
proof fn fitting_table_is_never_late(table: Table) {
  require all_fit(table)
  claim if is_sound(table) { is_never_late(table) }

  if is_sound(table) {
    prove every id in 0..table.tasks.size { is_always_in_time(table, id) } by {
      prove every finish: Finish {
        if finish.is_within_budgets(table, id) { finish.late_by(table) == 0 }
      } by {
        fitting_frames_start_on_time(table, finish.earlier)
        clock_is_bounded(
          table,
          state_after(table, finish.earlier).start(finish.took),
          finish.at + 1,
        )
      }
    }
  }
}

proof fn fitting_frames_start_on_time(table: Table, run: [List<Micros>]) {
  require all_fit(table)
  require every frame, took in run { listed_tasks_keep_budgets(table, frame, took) }
  decreases run.size
  claim state_after(table, run).delay == 0

  if run.last() is some(took) {
    earlier = run[..run.size - 1]
    fitting_frames_start_on_time(table, earlier)
    clock_is_bounded(
      table,
      state_after(table, earlier).start(took),
      listed_in(table, earlier.size).size,
    )
  }
}
