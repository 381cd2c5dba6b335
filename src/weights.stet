// Why jobs that outweigh the room for them have no way to fit.
part of crowding

spec fn weight(scale: Scale, time: Int) -> Int {
  match scale {
    :whole(unit) => time / unit
    :exact(unit) => if time < unit { 0 } else { time }
  }
}

spec fn room_weight(scale: Scale, rooms: [Micros]) -> Int { rooms.sum(time => weight(scale, time)) }

spec fn group_weight(scale: Scale, groups: [Group]) -> Int {
  groups.sum(group => group.count * weight(scale, group.room))
}

// Each job is weighed once for each time that it runs in `span` frames.
spec fn job_weight(scale: Scale, jobs: [Job], span: Int) -> Int {
  jobs.sum(job => span / job.period * weight(scale, job.budget))
}

spec fn weight_in(scale: Scale, job: Job, offsets: [Int], frame: Int) -> Int {
  if frame % job.period == job.offset_in(offsets) { weight(scale, job.budget) } else { 0 }
}

spec fn frame_weight(scale: Scale, jobs: [Job], offsets: [Int], frame: Int) -> Int {
  jobs.sum(job => weight_in(scale, job, offsets, frame))
}

proof fn outweighed(scale: Scale, spare: [Micros], jobs: [Job], span: Positive, room: [Micros]) {
  spec inside = jobs.filter(job => span % job.period == 0)

  require room.size == span, every offset, time in room { has_frame(spare, span, offset, time) }
  require job_weight(scale, inside, span) > room_weight(scale, room)

  claim has_no_way(spare, jobs)

  prove every offsets: List<Int> { not is_way(spare, jobs, offsets) } by {
    if is_way(spare, jobs, offsets) {
      folds(spare, jobs, span, room, offsets)
      first_frames_weigh(scale, room, inside, offsets, span)
      prove every job in inside {
        weight_until(scale, job, offsets, span) == span / job.period * weight(scale, job.budget)
      } by {
        counts_runs(scale, job, offsets, span)
      }
    }
  }
}

// The jobs that repeat within a span have the same load in all of the frames at one of its offsets.
proof fn folds(spare: [Micros], jobs: [Job], span: Positive, room: [Micros], offsets: [Int]) {
  spec inside = jobs.filter(job => span % job.period == 0)

  require every offset, time in room { has_frame(spare, span, offset, time) }
  require is_way(spare, jobs, offsets)

  claim is_way(room, inside, offsets)

  prove every frame, _ in spare {
    load(inside, offsets, frame % span) <= load(jobs, offsets, frame)
  }
}

// What a job weighs in the frames before `end`.
spec fn weight_until(scale: Scale, job: Job, offsets: [Int], end: Int) -> Int {
  if end <= 0 { return 0 }
  weight_until(scale, job, offsets, end - 1) + weight_in(scale, job, offsets, end - 1)
}

proof fn counts_runs(scale: Scale, job: Job, offsets: [Int], end: Int) {
  spec runs = end / job.period + Int(job.offset_in(offsets) < end % job.period)

  require end >= 0
  decreases end

  claim weight_until(scale, job, offsets, end) == runs * weight(scale, job.budget)

  if end > 0 { counts_runs(scale, job, offsets, end - 1) }
}

proof fn first_frames_weigh(scale: Scale, room: [Micros], jobs: [Job], offsets: [Int], end: Int) {
  require is_way(room, jobs, offsets), 0 <= end <= room.size
  decreases end
  claim jobs.sum(job => weight_until(scale, job, offsets, end)) <= room_weight(scale, room[..end])

  if end > 0 {
    first_frames_weigh(scale, room, jobs, offsets, end - 1)
    frame_weighs(scale, jobs, offsets, end - 1, room[end - 1])
  }
}

// Jobs that fit in a frame together weigh no more than its time does.
proof fn frame_weighs(scale: Scale, jobs: [Job], offsets: [Int], frame: Int, time: Int) {
  require load(jobs, offsets, frame) <= time
  decreases jobs.size
  claim frame_weight(scale, jobs, offsets, frame) <= weight(scale, time)

  if jobs.last() is some(job) {
    share = job.share(job.offset_in(offsets), frame)
    frame_weighs(scale, jobs[..jobs.size - 1], offsets, frame, time - share)

    // Splitting a time never adds to its weight. Any new scale has to keep to this.
    prove weight(scale, time - share) + weight(scale, share) <= weight(scale, time)
  }
}
