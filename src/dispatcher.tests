import ./schedule_file

fn dispatcher_for(text: Str) -> Dispatcher { Dispatcher(Schedule(schedule_file.parse(text))) }

// Two frames of 10 ms. The order of the tasks is the order of the times that `run` takes.
fn example() -> Dispatcher {
  text = """
    minor 10ms
    major 20ms
    task log optional 3ms
    task sense critical 2ms every 10ms
    task pid critical 4ms every 20ms
    frame log sense pid
    frame sense log
    """
  dispatcher_for(text)
}

fn Dispatcher.run(edit self, took: [Micros]) -> List<Fate> {
  var outcomes = outcome_buffer(@schedule.table)
  frame = @dispatch(Timings { last: @frame, took }, edit outcomes)
  outcomes[..@schedule.table.tasks_in(frame.number).size].map(outcome => outcome.fate)
}

test "a frame that ends just on its deadline hasn't overrun" {
  var dispatcher = example()
  expect dispatcher.run([4000, 2000, 4000]) == [:ran(4000, 0), :ran(2000, 0), :ran(4000, 0)]
  expect dispatcher.run([3000, 2000, 0]) == [:ran(2000, 0), :ran(3000, 0)]
  expect dispatcher.overruns == 0
}

test "the smallest overrun sheds the optional work that doesn't fit, and then it comes back" {
  (sense, log) = each((6999, Fate.ran(3000, 0)), (7000, Fate.shed))
  var dispatcher = example()
  expect not dispatcher.run([4001, 2000, 4000]).has(:shed)
  expect dispatcher.delay == 1
  expect dispatcher.run([3000, sense, 0]) == [:ran(sense, 0), log]
  expect dispatcher.delay == 0
  expect not dispatcher.run([3000, 2000, 4000]).has(:shed)
}

test "a long overrun delays the critical tasks, but each of them still runs" {
  var dispatcher = example()
  expect dispatcher.run([19_000, 2000, 4000])
    == [:ran(19_000, 0), :ran(2000, 11_000), :ran(4000, 5000)]
  expect dispatcher.run([3000, 2000, 4000]) == [:ran(2000, 7000), :shed]

  // log would just fit by itself, but sense and pid come after it. pid ends after this frame's
  // deadline, but its period has another frame to go.
  expect dispatcher.run([3000, 1000, 4000]) == [:shed, :ran(1000, 0), :ran(4000, 0)]
  expect dispatcher.run([3000, 2000, 4000]) == [:ran(2000, 0), :ran(3000, 0)]
  expect dispatcher.delay == 0 and dispatcher.cause == 0
  expect dispatcher.overruns == 3 and dispatcher.worst_overrun == 15_000
  expect dispatcher.tallies == [Tally { shed: 2 }, Tally { late: 2 }, Tally { late: 1 }]
  expect dispatcher.times_ran() == [2, 4, 2]
}

// Times are in microseconds. The first frame, of `a` and `o`, overruns. In the second, `p` is ahead
// of `a`, whose budget is 6.
table LateFrame | p_budget: Micros | first_a: Micros | first_o: Micros | second_a: Micros
    | p_fate: Fate {
  exact_fit         | 2 | 6 | 6 | 6 | :ran(2, 0)
  too_long          | 3 | 6 | 6 | 6 | :shed
  after_a_spike     | 3 | 5 | 7 | 6 | :shed
  a_turns_out_quick | 3 | 6 | 7 | 1 | :shed
}

test "a late frame leaves a later critical task its budget, whatever the tasks really take" {
  case = each(LateFrame.all)
  var dispatcher = dispatcher_for("""
    minor 10us
    major 20us
    task a critical 6us every 10us
    task o optional 6us
    task p optional {case.p_budget}us
    frame a o
    frame p a
    """)
  _ = dispatcher.run([case.first_a, case.first_o, case.p_budget])
  expect dispatcher.run([case.second_a, 6, case.p_budget]) == [case.p_fate, :ran(case.second_a, 0)]

  // It's the same in the next major frame, where each task takes its budget.
  _ = dispatcher.run([6, 6, case.p_budget])
  expect dispatcher.run([6, 6, case.p_budget]) == [case.p_fate, :ran(6, 0)]
}

test "a late frame leaves that time even for a critical task whose period has longer to go" {
  (budget, fate) = each((1, Fate.ran(1, 0)), (2, Fate.shed), (3, Fate.shed), (4, Fate.shed))
  var dispatcher = dispatcher_for("""
    minor 10us
    major 30us
    task o optional 12us
    task p optional {budget}us
    task a critical 7us every 30us
    task b critical 8us every 30us
    frame o
    frame p a
    frame b
    """)
  _ = dispatcher.run([12, budget, 7, 8])
  expect dispatcher.run([12, budget, 7, 8]) == [fate, :ran(7, 0)]
}

test "a critical task runs once in each period of a run that never recovers" {
  var overloaded = dispatcher_for("""
    minor 1ms
    major 4ms
    task pid critical 1ms every 2ms
    task log optional 1ms
    frame log pid
    frame
    frame log
    frame pid
    """)
  for periods in 1..=4 {
    fates = overloaded.run([5000, 9000]) + overloaded.run([5000, 9000])
    expect fates.count(fate => fate is :ran(5000, _)) == 1
    expect overloaded.times_ran()[0] == periods
  }

  expect overloaded.overruns == 8
}

test "the longest times don't overflow the clock" {
  var dispatcher = example()
  longest = Int.max_value()
  for _ in 0..2 { _ = dispatcher.run([longest, longest, longest]) }
  expect dispatcher.delay == i128(longest) * 4 - 20_000
}

test "the fast mode stops at a frame whose own budgets overrun it" {
  text = "minor 1s\nmajor 4s\ntask a optional 1.5s\nframe\nframe\nframe a\nframe"
  var state = dispatcher_for(text)
  var outcomes = outcome_buffer(state.schedule.table), dispatched = List<Int>()
  stretch = Timings { last: 10, took: [1_000_000] }
  while state.frame <= stretch.last {
    skip_quiet_frames(edit state, stretch)
    dispatched.push(state.dispatch(stretch, edit outcomes).number)
  }

  expect dispatched == [2, 3, 6, 7, 10] and state.overruns == 2
}

// The proof that the two agree leaves out any call on which the plain loop panics.
test "the plain loop gets as far as the skip does" {
  set_max_claim_steps(20_000_000)
  var plain = example(), fast = example()
  stretch = Timings { last: 1001, took: [0, 0, 0] }
  dispatch_quiet_frames(edit plain, stretch)
  skip_quiet_frames(edit fast, stretch)
  expect plain.frame == 1001 and fast.frame == 1001 and plain.schedule == fast.schedule
  expect (plain.delay, plain.cause, plain.overruns, plain.worst_overrun, plain.tallies)
    == (fast.delay, fast.cause, fast.overruns, fast.worst_overrun, fast.tallies)
}
