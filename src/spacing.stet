// Evenly spaced tasks, and the spare time that they take from each minor frame.
//
// Such a task's *offset* is the frame of each of its periods that it runs in. `spare` is the time
// that's left in each frame of the major frame.
import ./micros { Micros }
import ./schedule { Positive, TaskId }

// A task that has to be placed. Its period divides the major frame.
pub data Job { id: TaskId, budget: Micros, period: Positive }

pub fn Job.fits(self, spare: [Micros], offset: Size) -> Bool {
  for frame in offset..spare.size by @period {
    if spare[frame] < @budget { return false }
  }

  true
}

pub fn Job.reserve(self, edit spare: [Micros], offset: Size) {
  for frame in offset..spare.size by @period { spare[frame] -= @budget }
}

pub fn Job.release(self, edit spare: [Micros], offset: Size) {
  for frame in offset..spare.size by @period { spare[frame] += @budget }
}

// Returns the room at each offset of a period, which is the time that's left in its fullest frame.
pub fn rooms(spare: [Micros], period: Positive) -> List<Micros> {
  var least = copy spare[..period]
  for first in period..spare.size by period {
    for offset in 0..period { least[offset] = min(least[offset], spare[first + offset]) }
  }

  least
}
