import ./schedule_file

// Two frames of 10 ms. The order of the tasks is the order of the times that `run` takes.
fn example() -> Dispatcher {
  text = """
    minor 10ms
    major 20ms
    task log optional 3ms
    task sense critical 2ms every 10ms
    task pid critical 4ms every 20ms
    frame log sense pid
    frame sense log
    """
  Dispatcher(Schedule(schedule_file.parse(text)))
}

fn Dispatcher.run(edit self, took: [Micros]) -> List<Fate> {
  var outcomes = outcome_buffer(@schedule.table)
  frame = @dispatch(Timings { last: @frame, took }, edit outcomes)
  outcomes[..@schedule.table.tasks_in(frame.number).size].map(outcome => outcome.fate)
}

test "a frame that ends just on its deadline hasn't overrun" {
  var dispatcher = example()
  expect dispatcher.run([4000, 2000, 4000]) == [:ran(4000, 0), :ran(2000, 0), :ran(4000, 0)]
  expect dispatcher.run([3000, 2000, 0]) == [:ran(2000, 0), :ran(3000, 0)]
  expect dispatcher.overruns == 0
}

test "the smallest overrun sheds the optional work that doesn't fit, and then it comes back" {
  (sense, log) = each((6999, Fate.ran(3000, 0)), (7000, Fate.shed))
  var dispatcher = example()
  expect not dispatcher.run([4001, 2000, 4000]).has(:shed)
  expect dispatcher.lateness == 1
  expect dispatcher.run([3000, sense, 0]) == [:ran(sense, 0), log]
  expect dispatcher.lateness == 0
  expect not dispatcher.run([3000, 2000, 4000]).has(:shed)
}

test "a long overrun delays the critical tasks, but each of them still runs" {
  var dispatcher = example()
  expect dispatcher.run([19_000, 2000, 4000])
    == [:ran(19_000, 0), :ran(2000, 11_000), :ran(4000, 5000)]
  expect dispatcher.run([3000, 2000, 4000]) == [:ran(2000, 7000), :shed]

  // log would just fit by itself, but sense and pid come after it. pid ends after this frame's
  // deadline, but its period has another frame to go.
  expect dispatcher.run([3000, 1000, 4000]) == [:shed, :ran(1000, 0), :ran(4000, 0)]
  expect dispatcher.run([3000, 2000, 4000]) == [:ran(2000, 0), :ran(3000, 0)]
  expect dispatcher.lateness == 0 and dispatcher.cause == 0
  expect dispatcher.overruns == 3 and dispatcher.worst_overrun == 15_000
  expect dispatcher.tallies == [Tally { shed: 2 }, Tally { late: 2 }, Tally { late: 1 }]
  expect dispatcher.times_ran() == [2, 4, 2]
}

// Runs the second frame of a table of 10us frames, after a first whose tasks took `took`.
fn second_frame(table: Str, took: [Micros]) -> List<Fate> {
  var dispatcher = Dispatcher(Schedule(schedule_file.parse("minor 10us\n{table}")))
  _ = dispatcher.run(took)
  dispatcher.run(dispatcher.schedule.budgets)
}

// This first frame overruns by 2us at its budgets.
const overbooked = "task a critical 6us every 10us\ntask o optional 6us\nframe a o"

test "a task runs ahead of a critical one that then ends just as its period does" {
  table = "major 20us\n{overbooked}\ntask p optional 2us\nframe p a"
  expect second_frame(table, [6, 6, 2]) == [:ran(2, 0), :ran(6, 0)]
}

test "a task is shed for a critical one, whether or not a budget was exceeded" {
  table = "major 20us\n{overbooked}\ntask p optional 3us\nframe p a"
  expect second_frame(table, [6, 6, 3]) == [:shed, :ran(6, 0)]
  expect second_frame(table, [5, 7, 3]) == [:shed, :ran(6, 0)]
}

test "a later critical task counts for its budget, even if it turns out quicker" {
  table = "minor 10us\nmajor 20us\n{overbooked}\ntask p optional 3us\nframe p a"
  var dispatcher = Dispatcher(Schedule(schedule_file.parse(table)))
  _ = dispatcher.run([6, 7, 3])
  expect dispatcher.run([1, 6, 3]) == [:shed, :ran(1, 0)]
  _ = dispatcher.run([6, 6, 3])
  expect dispatcher.run([6, 6, 3]) == [:shed, :ran(6, 0)]
}

test "a task may not make its frame overrun, even if no critical task would be late" {
  (budget, fate) = each((1, Fate.ran(1, 0)), (2, Fate.shed), (3, Fate.shed), (4, Fate.shed))
  table = """
    major 30us
    task o optional 12us
    task p optional {budget}us
    task a critical 7us every 30us
    task b critical 8us every 30us
    frame o
    frame p a
    frame b
    """
  expect second_frame(table, [12, budget, 7, 8]) == [fate, :ran(7, 0)]
}

test "a critical task runs once in each period of a run that never recovers" {
  table = schedule_file.parse("""
    minor 1ms
    major 4ms
    task pid critical 1ms every 2ms
    task log optional 1ms
    frame log pid
    frame
    frame log
    frame pid
    """)
  var overloaded = Dispatcher(Schedule(table))
  for periods in 1..=4 {
    fates = overloaded.run([5000, 9000]) + overloaded.run([5000, 9000])
    expect fates.count(fate => fate is :ran(5000, _)) == 1
    expect overloaded.times_ran()[0] == periods
  }

  expect overloaded.overruns == 8
}

test "the longest times don't overflow the clock" {
  var dispatcher = example()
  longest = Int.max_value()
  for _ in 0..2 { _ = dispatcher.run([longest, longest, longest]) }
  expect dispatcher.lateness == i128(longest) * 4 - 20_000
}

test "the fast mode stops at a frame whose own budgets overrun it" {
  text = "minor 1s\nmajor 4s\ntask a optional 1.5s\nframe\nframe\nframe a\nframe"
  var state = Dispatcher(Schedule(schedule_file.parse(text)))
  var outcomes = outcome_buffer(state.schedule.table), dispatched = List<Int>()
  stretch = Timings { last: 10, took: [1_000_000] }
  while state.frame <= stretch.last {
    skip_quiet_frames(edit state, stretch)
    dispatched.push(state.dispatch(stretch, edit outcomes).number)
  }

  expect dispatched == [2, 3, 6, 7, 10] and state.overruns == 2
}

// The proof that the two agree leaves out any call on which the plain loop panics.
test "the plain loop gets as far as the skip does" {
  set_max_claim_steps(20_000_000)
  var plain = example(), fast = example()
  stretch = Timings { last: 1001, took: [0, 0, 0] }
  dispatch_quiet_frames(edit plain, stretch)
  skip_quiet_frames(edit fast, stretch)
  expect plain.frame == 1001 and fast.frame == 1001 and plain.schedule == fast.schedule
  expect (plain.lateness, plain.cause, plain.overruns, plain.worst_overrun, plain.tallies)
    == (fast.lateness, fast.cause, fast.overruns, fast.worst_overrun, fast.tallies)
}
