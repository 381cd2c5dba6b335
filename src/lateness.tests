import sim
import ./model { any_overbooked_case }
import ./schedule_file

fn worst_for(text: Str) -> List<WorstCase> { worst_lateness(Schedule(schedule_file.parse(text))) }

test "no run within the budgets is worse than the worst that's found" (length: u8) {
  case = any_overbooked_case()
  found = worst_for(case.schedule_text())
  seen = case.worst_in_run(length, (_, id) => {
    budget = case.tasks[id].budget
    sim.one_of([budget, budget, budget, 0, Sim.below(budget + 1)])
  })

  for id, worst in seen {
    expect worst.by <= found[id].by
    if worst.by > 0 and worst.by == found[id].by { expect worst.cause >= found[id].cause }
  }
}

test "a tie goes to the lowest frame, even when there's never time to recover in" {
  worst = worst_for("""
    minor 10us
    major 30us
    task a critical 10us every 10us
    task o optional 1us
    frame a
    frame a o
    frame o a
    """)
  expect worst[0] == WorstCase { by: 1, cause: 1 }
}

test "the last frame's overrun can reach the end of the next major frame" {
  worst = worst_for("""
    minor 10us
    major 30us
    task a critical 1us every 30us
    task o optional 39us
    frame
    frame
    frame a o
    """)
  expect worst[0] == WorstCase { by: 1, cause: 2 }
}

test "the longest budgets don't overflow" {
  longest = Int.max_value()
  tasks = "task a critical 1us every 1us\ntask o optional {longest}us\ntask p optional {longest}us"
  expect worst_for("minor 1us\nmajor 1us\n{tasks}\nframe o p a")[0].by == i128(longest) * 2
}
