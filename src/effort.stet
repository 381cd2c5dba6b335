// How the search spends its steps. A step is about one look at one frame or job.
//
// These numbers are part of `plan`'s answer, and not just of its speed. They decide where the steps
// run out, and so which drafts give up, and which table comes with the warning that it may not be
// the preferred one. src/placing.tests pins some of the counts.
import ./schedule { Count }
import ./spacing { Job }

// Moving a job to the front looks at each task's dead ends.
pub fn to_put_first(tasks: Size) -> Count { tasks }

// Each attempt copies the frames and the jobs.
pub fn to_begin(frames: Size, jobs: Size) -> Count { frames + jobs }

// Picking a job is a call, a look at each open job, and a move of them all to take it out. This
// price also bounds the recursion's depth, by the square root of the limit on steps.
pub fn to_pick(open_jobs: Size) -> Count { 10 + 2 * open_jobs }

// Trying an offset looks at each of its frames.
pub fn to_try(job: Job, frames: Size) -> Count { frames / job.period }

// Taking an offset also pays for giving it back.
pub fn to_take(job: Job, frames: Size) -> Count { 2 * frames / job.period }

// Counting looks at each frame. It sorts the offsets and puts the jobs in a set, which cost more.
pub fn to_group(frames: Size, offsets: Int, jobs: Size) -> Count {
  frames + 20 * offsets + 20 * jobs
}

// Each unit has two scales, and weighing a job or a group on one is about three looks.
pub fn to_weigh(jobs: Size, groups: Size) -> Count { 6 * (jobs + groups) }

// How often the next attempt may backtrack before it starts again. The first may not at all. Short
// attempts soon move the jobs that clash to the front, and since they grow, one of them will
// finish.
pub fn next_backtracks(latest: Count) -> Count { latest + 50 + latest / 4 }
