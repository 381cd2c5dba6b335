// Reads a recorded trace, a line at a time. A line has a frame's number, and the times that its
// tasks took. The tasks and the frames that are left out take their budgets.
//
//   0 sense=1.9ms pid=3.2ms
//   7 log=17ms
import ./lines { Mistake }
import ./schedule { Schedule, TaskId }
import ./timings { FrameNumber, Timings }

pub type Reader {
  ids: Map<Text, TaskId>,
  line: Int = 0,
  previous: FrameNumber? = none,

  // For each task, the latest line whose frame lists it, and the latest that gave its time.
  listed_on: List<Int>,
  timed_on: List<Int>,
}

pub fn Reader.new(schedule: Schedule) -> Reader {
  tasks = schedule.table.tasks
  var ids = Map<Text, TaskId>()
  for id, task in tasks { ids[task.name] = id }
  Reader { ids, listed_on: List.filled(tasks.size, 0), timed_on: List.filled(tasks.size, 0) }
}

// Reads the next line into `timings`. Returns false if it's blank.
pub fn Reader.read(edit self, schedule: Schedule, bytes: [u8], edit timings: Timings) -> Bool {
  // Each stretch ends after the one before it.
  claim if succeeds and result {
    @previous == timings.last and timings.last > (old @previous else -1)
  }

  claim if succeeds and not result { @previous == old @previous and timings == old timings }

  @line += 1
  var words = lines.content(@line, bytes).words()
  first = words.next() else return false
  frame = frame_number(first) else fail @mistake("expected a frame's number, but got '{first}'")
  if @previous is some(previous) and frame <= previous {
    fail @mistake("frame {frame} can't come after frame {previous}")
  }

  @previous = frame
  timings.reset(schedule, frame)
  for id in schedule.table.tasks_in(frame) { @listed_on[id] = @line }
  while words.next() is some(word) {
    (name, some(time)) = word.cut('=') else fail @mistake("expected TASK=TIME, but got '{word}'")
    id = @ids.get(name) else fail @mistake("there's no task named '{name}'")
    if @listed_on[id] != @line { fail @mistake("{name} isn't scheduled in frame {frame}") }
    if @timed_on[id] == @line { fail @mistake("{name} is timed twice") }
    @timed_on[id] = @line
    timings.took[id] = lines.read_time(@line, time)
  }

  true
}

fn frame_number(word: Str) -> FrameNumber? { FrameNumber.of(try word.parse_digits(10)) }

fn Reader.mistake(self, message: Str) -> Mistake { Mistake { line: @line, message } }
