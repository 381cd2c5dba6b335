import ./schedule { Schedule }
import ./schedule_file

test "a critical task runs once in each period of a run that never recovers" {
  table = schedule_file.parse("""
    minor 1ms
    major 4ms
    task pid critical 1ms every 2ms
    task log optional 1ms
    frame log pid
    frame
    frame log
    frame pid
    """)
  var overloaded = Dispatcher(Schedule(table))
  for _ in 0..4 {
    expect count_runs_in_period(edit overloaded, 0, 2, [[5000, 9000], [5000, 9000]]) == 1
  }

  expect overloaded.overruns == 8
}
