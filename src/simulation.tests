import ./schedule_file

type Small = Int where 1 <= it <= 40

fn example() -> Schedule {
  tasks = "task a optional 10us\ntask b optional 20us"
  Schedule(schedule_file.parse("minor 1s\nmajor 2s\n{tasks}\nframe a b\nframe b"))
}

// Returns each frame's time over its budgets.
fn extra_times(frames: Positive, spikes: Spikes?) -> List<Int> {
  schedule = example()
  var extras = List<Int>()
  each_stretch(schedule, frames, spikes, stretch => {
    expect stretch.last >= extras.size
    for frame in extras.size..=stretch.last {
      took = stretch.in_frame(schedule, frame)
      extras.push(schedule.table.tasks_in(frame).sum(id => took[id] - schedule.budgets[id]))
    }
  })

  extras
}

test "without spikes, each task takes its budget" { expect extra_times(3, none) == [0, 0, 0] }

test "each window has one spike" (frames: Small, window: Small, longest: Small, seed: Int) {
  extras = extra_times(frames, Spikes { window, longest, seed })
  expect extras.size == frames and extras.all(extra => 0 <= extra <= longest)
  for chunk in extras.chunks(window) {
    count = chunk.count(extra => extra > 0)
    expect count == 1 or (count == 0 and chunk.size < window)
  }
}

test "spikes reach each frame of a window, each task of a frame and each length" {
  schedule = example()
  var seen = Set<(Int, Int, Int)>()
  each_stretch(schedule, 3000, Spikes { window: 3, longest: 4, seed: 1 }, stretch => {
    for id in schedule.table.tasks_in(stretch.last) {
      extra = stretch.took[id] - schedule.budgets[id]
      if extra > 0 { seen.add((stretch.last % 6, id, extra)) }
    }
  })

  // The windows and the table line up again every six frames.
  for frame in 0..6 {
    for id in schedule.table.tasks_in(frame) {
      for extra in 1..=4 { expect seen.has((frame, id, extra)) }
    }
  }
}

test "a seed gives the same run each time, however long it goes on" {
  spikes = Spikes { window: 4, longest: 1000, seed: 1 }
  expect extra_times(30, spikes) == extra_times(50, spikes)[..30]
  expect extra_times(30, spikes) != extra_times(30, Spikes { ..spikes, seed: 2 })
}

test "the largest numbers don't overflow" (seed: Int) {
  largest = Int.max_value()
  var last = 0
  spikes = Spikes { window: largest - 1, longest: largest - 20, seed }
  each_stretch(example(), largest, spikes, stretch => { last = stretch.last })
  expect last == largest - 1
  expect extra_times(1, Spikes { ..spikes, longest: largest - 19 }) fails SpikeTooLong {}
}
