// Finds some way to place a set of jobs, or that there's none.
//
// It backtracks over every offset of every job, so the order of its tries decides only how long it
// takes. The jobs that have most often found no room go first, and it starts again now and then to
// move them up. A few jobs that clash are then tried on their own, however many others there are.
import ./crowding { is_crowded }
import ./effort
import ./micros { Micros }
import ./schedule { Count }
import ./spacing {
  Job, has_no_way, is_ruled_out, none_is_left, ruled_out_by_a_frame, ruled_out_by_the_rest,
}

pub data GaveUp {}

// It learns from each question, since the next is nearly the same. The lists go by a job's id.
//
// `offsets` is the *latest way* that was found. Only `add_to_way`, and a `find_way` that finds one,
// change it. So it's still a way after the search has found none or given up, and a caller may
// fall back on it.
pub type Search {
  offsets: List<Size>,
  dead_ends: List<Count>,  // How often each job has found no room at all.
  steps_left: Count,
  backtracks_left: Count = 0,  // Until it starts again.
}

type Outcome = found | no_way | start_again

pub fn Search.new(task_count: Size, max_steps: Count) -> Search {
  Search {
    offsets: List.filled(task_count, Size(0)),
    dead_ends: List.filled(task_count, Count(0)),
    steps_left: max_steps,
  }
}

// Where the job is in the latest way.
pub fn Search.offset_of(self, job: Job) -> Size { @offsets[job.id] }

// Adds a job to the latest way, at an offset where the caller has seen that it fits.
pub fn Search.add_to_way(edit self, job: Job, offset: Size) { @offsets[job.id] = offset }

// Has the next search begin with this job.
pub fn Search.put_first(edit self, job: Job) {
  @spend(effort.to_put_first(@dead_ends.size))
  @dead_ends[job.id] = 1 + (@dead_ends.max() else panic("the job has a count"))
}

// If the jobs all fit, this moves them in the latest way, and returns the time that they leave
// spare.
pub fn Search.find_way(edit self, spare: [Micros], jobs: [Job]) -> List<Micros>? {
  claim if succeeds and result is none { has_no_way(spare, jobs) }
  claim if fails or result is none { @offsets == old @offsets }

  var backtracks: Count = 0
  loop {
    @spend(effort.to_begin(spare.size, jobs.size))
    @backtracks_left = backtracks
    var left = copy spare, open = copy jobs
    match @place_all(edit left, edit open) {
      :found => return left
      :no_way => return none
      :start_again => {}
    }

    if backtracks == 0 and @rules_out(spare, jobs) { return none }
    backtracks = effort.next_backtracks(backtracks)
  }
}

fn Search.place_all(edit self, edit spare: [Micros], edit open: List<Job>) -> Outcome {
  claim if succeeds and result is :no_way {
    spare == old spare and open == old open and has_no_way(old spare, old open)
  }

  claim if fails or result is not :found { @offsets == old @offsets }

  at = open.find_max_by(job => @dead_ends[job.id]) else return :found
  @spend(effort.to_pick(open.size))
  job = open[at]
  latest = @offsets[job.id]
  var tries = 0
  for turn in 0..job.period {
    // Each offset that has been tried is ruled out, and has left nothing changed.
    invariant spare == old spare and open == old open
    invariant turn == 0 or (latest < job.period and is_ruled_out(old spare, old open, job, latest))
    invariant every tried in 0..if turn <= latest { turn - 1 } else { turn } {
      is_ruled_out(old spare, old open, job, tried)
    }

    // The job's latest offset goes first, and then the others in order.
    offset = if turn == 0 { latest } else if turn <= latest { turn - 1 } else { turn }
    @spend(effort.to_try(job, spare.size))
    if not job.fits(spare, offset) {
      // No way has this offset, since one of its frames is too full already.
      proof ruled_out_by_a_frame(old spare, old open, at, offset)
      continue
    }

    // Counting is slow, so it waits until a first try has failed.
    tries += 1
    if tries == 2 and @rules_out(spare, open) { return :no_way }

    // If the last job fits, a way has been found, and it's too late to give up.
    if open.size > 1 { @spend(effort.to_take(job, spare.size)) }
    job.reserve(edit spare, offset)
    _ = open.remove(at)
    spec left = spare
    outcome = @place_all(edit spare, edit open)
    if outcome is :found { @offsets[job.id] = offset }
    if outcome is not :no_way { return outcome }
    if @backtracks_left == 0 { return :start_again }
    @backtracks_left -= 1
    proof ruled_out_by_the_rest(old spare, old open, at, offset, left)
    open.insert(at, job)
    job.release(edit spare, offset)
  }

  proof none_is_left(old spare, old open, job)
  if tries == 0 { @dead_ends[job.id] += 1 }
  :no_way
}

// Whether counting shows that the jobs can't all fit.
fn Search.rules_out(edit self, spare: [Micros], jobs: [Job]) -> Bool {
  claim if succeeds and result { has_no_way(spare, jobs) }

  var spans = Set.of([spare.size])
  for job in jobs { spans.add(job.period) }
  for span in spans {
    var steps: Count = 0
    is_too_many = is_crowded(spare, jobs, span, edit steps)
    @spend(steps)
    if is_too_many { return true }
  }

  false
}

// The prices are in src/effort.stet, which says why changing one changes what `plan` prints.
fn Search.spend(edit self, steps: Count) {
  if steps > @steps_left { fail GaveUp {} }
  @steps_left -= steps
}
