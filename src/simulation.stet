// A simulated clock. Each task takes its budget, except in a *spike*, when one takes longer.
import random
import ./schedule { Count, Positive, Schedule }
import ./timings { Timings }

// One spike falls at random in each window of `window` frames, and adds up to `longest`
// microseconds to one of that frame's tasks.
pub data Spikes { window: Positive, longest: Positive, seed: Int }

// A task's budget and the longest spike add up to more than a time can hold.
pub data SpikeTooLong {}

// Calls `visit` with each stretch of a run of `frames` frames.
pub fn each_stretch<E>(
  schedule: Schedule,
  frames: Positive,
  spikes: Spikes?,
  visit: fn(Timings) fails E,
) {
  var stretch = Timings(schedule), covered: Count = 0
  if spikes is some(Spikes { window, longest, seed }) {
    if schedule.budgets.any(budget => budget > Int.max_value() - longest) { fail SpikeTooLong {} }

    var rng = random.new(seed)
    for index in 0..frames.ceil_div(window) {
      offset = rng.below(window)
      if offset >= frames - index * window { break }
      frame = index * window + offset
      id = rng.choice(schedule.table.tasks_in(frame)) else continue
      stretch.reset(schedule, frame)
      stretch.took[id] += rng.between(1, longest)
      visit(stretch)
      covered = frame + 1
    }
  }

  if covered < frames {
    stretch.reset(schedule, frames - 1)
    visit(stretch)
  }
}
