// How long the tasks take in a stretch of frames. A run is a series of these stretches.
import ./micros { Micros }
import ./rules { listed_in }
import ./schedule { Count, Schedule }

// The frame after it has to have a number too.
pub type FrameNumber = Int where 0 <= it < Int.max_value()

// The stretch ends with frame `last`, in which task `id` takes `took[id]`. In the frames before
// that one, each task takes its budget.
pub data Timings { last: FrameNumber, took: List<Micros> }

pub fn Timings.new(schedule: Schedule) -> Timings { Timings { last: 0, took: schedule.budgets } }

// Starts a stretch that ends with frame `last`, whose tasks take their budgets until they're set.
pub fn Timings.reset(edit self, schedule: Schedule, last: FrameNumber) {
  claim @last == last and @took.size == old @took.size

  // No time is left over from an earlier stretch.
  claim every id in listed_in(schedule.table, last) {
    @took.get(id) == schedule.table.tasks[id].budget
  }

  @last = last
  for id in schedule.table.tasks_in(last) { @took[id] = schedule.budgets[id] }
}

// Returns the time that each task takes in a frame, by its id.
pub fn Timings.in_frame(self, schedule: Schedule, frame: Count) -> [Micros] {
  if frame == @last { @took[..] } else { schedule.budgets[..] }
}
