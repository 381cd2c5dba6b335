// What a plan has to do, in the terms that its claims use, and why it does.
part of planner

// The tasks that a draft lists in a minor frame.
spec fn kept_in(draft: Draft, position: Int) -> [TaskId] { draft.frames.get(position) else [] }

// The time that a task takes in a minor frame if it's placed, in frame `offsets[id]` of each
// period.
spec fn placed_time(draft: Draft, id: Int, offsets: [Int], position: Int) -> Int {
  task = draft.tasks.get(id) else return 0
  period = match task.kind {
    :critical(frames) | :optional(some(frames)) => frames
    :optional(none) => draft.frame_count
  }

  is_due = position % period == (offsets.get(id) else 0).floor_mod(period)
  if is_due and not is_listed(draft.frames, id) { task.budget } else { 0 }
}

spec fn time_in(draft: Draft, offsets: [Int], position: Int) -> Int {
  kept_in(draft, position).sum(id => draft.tasks.get(id)?.budget else 0)
    + range_list(0, draft.tasks.size).sum(id => placed_time(draft, id, offsets, position))
}

spec fn has_no_even_table(draft: Draft) -> Bool {
  every offsets: List<Int> {
    any position in 0..draft.frame_count { time_in(draft, offsets, position) > draft.minor }
  }
}

spec fn is_kept_table(draft: Draft, kept: Table) -> Bool {
  kept.minor == draft.minor
    and kept.tasks == draft.tasks
    and kept.frames.size == draft.frame_count
    and (every position, frame in kept.frames { frame == kept_in(draft, position) })
    and (every id: TaskId { is_listed(kept.frames, id) == is_listed(draft.frames, id) })
}

spec fn is_spare_time(kept: Table, spare: [Micros]) -> Bool {
  spare.size == kept.frames.size and every position, time in spare {
    time == kept.minor - full_budget(kept, kept.frames[position])
  }
}

// The jobs for those of the first `count` tasks that aren't kept.
spec fn jobs_to_place(kept: Table, count: Int) -> [Job] {
  if count <= 0 { return [] }
  id = count - 1
  earlier = jobs_to_place(kept, id)
  task = kept.tasks.get(id) else return earlier
  if is_listed(kept.frames, id) { return earlier }
  period = match task.kind {
    :critical(frames) | :optional(some(frames)) => frames
    :optional(none) => kept.frames.size
  }

  earlier + [Job { id, budget: task.budget, period }]
}

proof fn no_way_means_no_table(draft: Draft, kept: Table, spare: [Micros], jobs: [Job]) {
  spec declared = jobs_to_place(kept, kept.tasks.size)

  require is_kept_table(draft, kept), is_spare_time(kept, spare), is_permutation(jobs, declared)

  claim if has_no_way(spare, jobs) { has_no_even_table(draft) }

  prove every offsets: List<Int> {
    is_way(spare, jobs, offsets)
      or any position in 0..draft.frame_count { time_in(draft, offsets, position) > draft.minor }
  } by {
    prove every position, time in spare {
      time_in(draft, offsets, position) == draft.minor - time + load(jobs, offsets, position)
    } by {
      permutation_sum(jobs, declared, job => job.share(job.offset_in(offsets), position))
      jobs_take_their_time(draft, kept, offsets, position, kept.tasks.size)
    }
  }
}

proof fn jobs_take_their_time(
  draft: Draft,
  kept: Table,
  offsets: [Int],
  position: Int,
  count: Int,
) {
  require is_kept_table(draft, kept), 0 <= count <= kept.tasks.size
  decreases count
  claim load(jobs_to_place(kept, count), offsets, position)
    == range_list(0, count).sum(id => placed_time(draft, id, offsets, position))

  if count > 0 {
    jobs_take_their_time(draft, kept, offsets, position, count - 1)
  }
}
