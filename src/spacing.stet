// Evenly spaced tasks, and the spare time that they take from each minor frame.
//
// Such a task's *offset* is the frame of each of its periods that it runs in. `spare` is the time
// that's left in each frame of the major frame.
import ./micros { Micros }
import ./schedule { Positive, TaskId }

// A task that has to be placed. Its period divides the major frame.
pub data Job { id: TaskId, budget: Micros, period: Positive }

// The time that a job takes in a frame, if it's at this offset.
pub spec fn Job.share(self, offset: Int, frame: Int) -> Int {
  if frame % @period == offset { @budget } else { 0 }
}

// The offset that a job is given by `offsets`, which go by id. Any list gives it one.
pub spec fn Job.offset_in(self, offsets: [Int]) -> Int {
  claim 0 <= result < @period

  (offsets.get(@id) else 0).floor_mod(@period)
}

pub spec fn load(jobs: [Job], offsets: [Int], frame: Int) -> Int {
  claim result >= 0

  jobs.sum(job => job.share(job.offset_in(offsets), frame))
}

// Whether the jobs all fit at those offsets.
pub spec fn is_way(spare: [Micros], jobs: [Job], offsets: [Int]) -> Bool {
  every frame, time in spare { load(jobs, offsets, frame) <= time }
}

pub spec fn has_no_way(spare: [Micros], jobs: [Job]) -> Bool {
  every offsets: List<Int> { not is_way(spare, jobs, offsets) }
}

// Whether `left` is what the job leaves of `spare`.
pub spec fn Job.leaves(self, spare: [Micros], offset: Int, left: [Micros]) -> Bool {
  left.size == spare.size
    and every frame, time in left { time == spare[frame] - @share(offset, frame) }
}

pub fn Job.fits(self, spare: [Micros], offset: Size) -> Bool {
  require offset < @period
  claim result == every frame, time in spare { @share(offset, frame) <= time }

  for frame in offset..spare.size by @period {
    if spare[frame] < @budget { return false }
  }

  true
}

pub fn Job.reserve(self, edit spare: [Micros], offset: Size) {
  require offset < @period
  claim @leaves(old spare, offset, spare)

  for frame in offset..spare.size by @period {
    invariant frame % @period == offset and spare.size == (old spare).size

    spare[frame] -= @budget
  }
}

pub fn Job.release(self, edit spare: [Micros], offset: Size) {
  require offset < @period
  claim @leaves(spare, offset, old spare)

  for frame in offset..spare.size by @period {
    invariant frame % @period == offset and spare.size == (old spare).size

    spare[frame] += @budget
  }
}

// Returns the room at each offset of a period, which is the time that's left in its fullest frame.
pub fn rooms(spare: [Micros], period: Positive) -> List<Micros> {
  claim result.size == period <= spare.size
  claim every offset, room in result { has_frame(spare, period, offset, room) }

  var least = copy spare[..period]
  for first in period..spare.size by period {
    invariant first % period == 0 and least.size == period

    for offset in 0..period { least[offset] = min(least[offset], spare[first + offset]) }
  }

  least
}

// Whether some frame at this offset has just that much time left.
pub spec fn has_frame(spare: [Micros], period: Positive, offset: Int, room: Int) -> Bool {
  any frame, time in spare { frame % period == offset and time == room }
}

// Whether no way has this job take this offset.
pub spec fn is_ruled_out(spare: [Micros], jobs: [Job], job: Job, offset: Int) -> Bool {
  every offsets: List<Int> {
    not is_way(spare, jobs, offsets) or job.offset_in(offsets) != offset
  }
}

pub proof fn ruled_out_by_a_frame(spare: [Micros], jobs: [Job], at: Int, offset: Int) {
  require 0 <= at < jobs.size
  require any frame, time in spare { jobs[at].share(offset, frame) > time }
  claim is_ruled_out(spare, jobs, jobs[at], offset)
}

pub proof fn ruled_out_by_the_rest(
  spare: [Micros],
  jobs: [Job],
  at: Int,
  offset: Int,
  left: [Micros],
) {
  require 0 <= at < jobs.size, jobs[at].leaves(spare, offset, left)
  require has_no_way(left, jobs.without(at))
  claim is_ruled_out(spare, jobs, jobs[at], offset)
}

pub proof fn none_is_left(spare: [Micros], jobs: [Job], job: Job) {
  require every offset in 0..job.period { is_ruled_out(spare, jobs, job, offset) }
  claim has_no_way(spare, jobs)

  prove every offsets: List<Int> { not is_way(spare, jobs, offsets) } by {
    prove is_ruled_out(spare, jobs, job, job.offset_in(offsets))
  }
}
