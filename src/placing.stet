// Has jobs choose their offsets in turn.
import ./micros { Micros }
import ./schedule { Count }
import ./search { Search }
import ./spacing { Job, rooms }

pub data Spot { job: Job, offset: Size }

// The first job that can't be placed, however the earlier ones choose.
pub data NoRoom { job: Job }

// Each job takes the offset that it most prefers, of those that leave a way to place the rest.
// Steps are counted only in a search, so jobs that all get their first choice never give up.
pub fn place(spare: [Micros], jobs: [Job], max_steps: Count) -> List<Spot> {
  var search = Search(jobs.map(job => job.id + 1).max() else 0, max_steps)
  find_first_way(edit search, spare, jobs)

  var left = copy spare, spots = List<Spot>()
  for turn, job in jobs {
    offset = choose(edit search, left, job, jobs[turn + 1..])
    job.reserve(edit left, offset)
    spots.push(Spot { job, offset })
  }

  spots
}

// Adds one job at a time, and moves the earlier ones only if it doesn't fit beside them.
fn find_first_way(edit search: Search, spare: [Micros], jobs: [Job]) {
  // The first jobs may run in every frame. They have no choice, so no search has to move them.
  var fixed = 0, beside_fixed = copy spare
  var left = copy spare
  for turn, job in jobs {
    room = rooms(left, job.period)
    offset = most_preferred(room)
    if room[offset] < job.budget {
      search.put_first(job)
      left = search.find_way(beside_fixed, jobs[fixed..=turn]) else fail NoRoom { job }
      continue
    }

    job.reserve(edit left, offset)
    search.offsets[job.id] = offset
    if job.period == 1 and fixed == turn {
      job.reserve(edit beside_fixed, offset)
      fixed += 1
    }
  }
}

// The search's offsets are a way to place this job and the rest, and it leaves them as one.
fn choose(edit search: Search, spare: [Micros], job: Job, rest: [Job]) -> Size {
  var room: List<Int> = rooms(spare, job.period).map(time => Int(time))
  loop {
    offset = most_preferred(room)
    if room[offset] < job.budget { panic("the way that was found has room for this job") }
    if offset == search.offsets[job.id] { return offset }

    var left = copy spare
    job.reserve(edit left, offset)
    if search.find_way(left, rest) is not none { return offset }
    room[offset] = -1  // This one is ruled out.
  }
}

// The offset whose fullest frame is least full, and then the earliest.
fn most_preferred(room: [Int]) -> Size {
  room.find_max_by(time => time) else panic("a period has a frame")
}
