// Has jobs choose their offsets in turn.
import ./micros { Micros }
import ./schedule { Count }
import ./search { GaveUp, Search }
import ./spacing { Job, has_no_way, is_way, load, rooms }

pub data Spot { job: Job, offset: Size }

// `is_preferred` is false if the steps ran out before each job's choice was settled.
pub data Placement { spots: List<Spot>, is_preferred: Bool }

pub spec fn taken(spots: [Spot], frame: Int) -> Int {
  spots.sum(spot => spot.job.share(spot.offset, frame))
}

pub spec fn is_within(spare: [Micros], spots: [Spot]) -> Bool {
  (every spot in spots { spot.offset < spot.job.period <= spare.size })
    and every frame, time in spare { taken(spots, frame) <= time }
}

// The first job that can't be placed, however the earlier ones choose.
pub data NoRoom { job: Job }

// Each job takes the offset that it most prefers, of those that leave a way to place the rest. If
// the steps run out before that's settled, it takes its offset in the latest way that was found.
// Steps are counted only in a search, so jobs that all get their first choice never give up.
pub fn place(spare: [Micros], jobs: [Job], max_steps: Count) -> Placement {
  claim if succeeds {
    result.spots.map(spot => spot.job) == jobs and is_within(spare, result.spots)
  }

  claim if fails NoRoom(_) { has_no_way(spare, jobs) }

  // It never gives up once it has found a way to place them all.
  claim if find_first_way returned _ { succeeds }

  var search = Search(jobs.map(job => job.id + 1).max() else 0, max_steps)
  find_first_way(edit search, spare, jobs)

  var left = copy spare, spots = List<Spot>(), is_preferred = true
  for turn, job in jobs {
    invariant left.size == spare.size
      and every frame, time in left { time == spare[frame] - taken(spots, frame) }

    // The latest way places this job and the rest in what's left, whether or not `choose` gives up.
    offset = choose(edit search, left, job, jobs[turn + 1..]) catch GaveUp(_) {
      is_preferred = false
      search.offset_of(job)
    }

    job.reserve(edit left, offset)
    spots.push(Spot { job, offset })
  }

  Placement { spots, is_preferred }
}

// Adds one job at a time, and moves the earlier ones only if it doesn't fit beside them.
fn find_first_way(edit search: Search, spare: [Micros], jobs: [Job]) {
  claim if fails NoRoom(_) { has_no_way(spare, jobs) }

  // The first jobs may run in every frame. They have no choice, so no search has to move them.
  var fixed = 0, beside_fixed = copy spare
  var left = copy spare
  for turn, job in jobs {
    // This is why a search that finds no way beside the fixed jobs shows that there's none at all.
    invariant fixed <= turn and is_left_by(spare, jobs[..fixed], beside_fixed)

    room = rooms(left, job.period)
    offset = most_preferred(room)
    if room[offset] < job.budget {
      search.put_first(job)
      left = search.find_way(beside_fixed, jobs[fixed..=turn]) else {
        proof more_jobs_have_no_way(spare, jobs, fixed, turn + 1, beside_fixed)
        fail NoRoom { job }
      }

      continue
    }

    job.reserve(edit left, offset)
    search.add_to_way(job, offset)
    if job.period == 1 and fixed == turn {
      job.reserve(edit beside_fixed, offset)
      fixed += 1
    }
  }
}

// Returns the job's most preferred offset, of those that leave a way to place the rest. Its offset
// in the latest way is known to, so only the ones that it prefers to that need a search.
fn choose(edit search: Search, spare: [Micros], job: Job, rest: [Job]) -> Size {
  claim job.period <= spare.size

  room = rooms(spare, job.period)
  var offset = most_preferred(room)
  loop {
    if room[offset] < job.budget { panic("the way that was found has room for this job") }
    if offset == search.offset_of(job) { return offset }

    var left = copy spare
    job.reserve(edit left, offset)
    if search.find_way(left, rest) is not none { return offset }
    offset = next_preferred(room, offset)
  }
}

// The offset whose fullest frame is least full, and then the earliest.
fn most_preferred(room: [Int]) -> Size {
  room.find_max_by(time => time) else panic("a period has a frame")
}

// The most preferred of the offsets that are less preferred than `tried`.
fn next_preferred(room: [Micros], tried: Size) -> Size {
  var best: Size? = none
  for offset, time in room {
    is_untried = time < room[tried] or (time == room[tried] and offset > tried)
    if is_untried and (best is not some(other) or time > room[other]) { best = offset }
  }

  best else panic("the job's offset in the latest way is still to be tried")
}

// Whether `left` is what the jobs leave of `spare`, at any offsets.
spec fn is_left_by(spare: [Micros], jobs: [Job], left: [Micros]) -> Bool {
  left.size == spare.size and every offsets: List<Int> {
    every frame, time in left { time == spare[frame] - load(jobs, offsets, frame) }
  }
}

proof fn more_jobs_have_no_way(spare: [Micros], jobs: [Job], first: Int, end: Int, left: [Micros]) {
  require 0 <= first <= end <= jobs.size
  require is_left_by(spare, jobs[..first], left), has_no_way(left, jobs[first..end])
  claim has_no_way(spare, jobs)

  prove every offsets: List<Int> {
    if is_way(spare, jobs, offsets) { is_way(left, jobs[first..end], offsets) }
  }
}
