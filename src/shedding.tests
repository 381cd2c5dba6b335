// Tests of which optional tasks a late frame sheds, by the whole reports of replay and simulate.
import server/scenarios
import ./main { sense_and_log }
import ./reports { expect_replay, expect_simulation, overbooked }

// Whether there's time for an optional task.

test "a late frame runs an optional task that fits" with scenarios {
  schedule = """
    minor 10ms
    major 20ms
    task a critical 6ms every 10ms
    task o optional 6ms
    task p optional 1ms
    frame a o
    frame a p
    """
  report = """
    frame 0 at 0us: ran a 6ms, o 6ms; overran by 2ms
    frame 1 at 10ms: started 2ms late; ran a 6ms, p 1ms; recovered
    frame 2 at 20ms: ran a 6ms, o 6ms; overran by 2ms
    frame 3 at 30ms: started 2ms late; ran a 6ms, p 1ms; recovered

    4 frames, 2 overruns, the worst by 2ms, recovered
    task  kind      ran  shed  late
    a     critical    4     0     0
    o     optional    2     0     0
    p     optional    2     0     0
    """
  expect_simulation(schedule, "--frames 4", report, overbooked(0, by: "2ms"))
}

test "an exact fit runs, and a microsecond more is shed" with scenarios {
  report = """
    frame 0 at 0us: ran sense 2ms, log 12ms; overran by 4ms
    frame 1 at 10ms: started 4ms late; ran sense 2ms, log 4ms; recovered
    frame 2 at 20ms: ran sense 2ms, log 4ms
    frame 3 at 30ms: ran sense 2ms, log 12.001ms; overran by 4.001ms
    frame 4 at 40ms: started 4.001ms late; ran sense 2ms; shed log because frame 3 overran; recovered
    frame 5 at 50ms: ran sense 2ms, log 4ms

    6 frames, 2 overruns, the worst by 4.001ms, recovered
    task   kind      ran  shed  late
    sense  critical    6     0     0
    log    optional    5     1     0
    """
  expect_replay(sense_and_log, "0 log=12ms\n3 log=12.001ms\n5\n", report)
}

test "the tasks after a shed one still get their turns" with scenarios {
  schedule = """
    minor 10ms
    major 10ms
    task a critical 2ms every 10ms
    task big optional 5ms
    task small optional 2ms
    task tiny optional 1ms
    frame a big small tiny
    """
  report = """
    frame 0 at 0us: ran a 6ms, big 5ms, small 2ms, tiny 1ms; overran by 4ms
    frame 1 at 10ms: started 4ms late; ran a 2ms, small 2ms, tiny 1ms; shed big because frame 0 overran; recovered
    frame 2 at 20ms: ran a 4ms, big 5ms, small 2ms, tiny 1ms; overran by 2ms
    frame 3 at 30ms: started 2ms late; ran a 2ms, big 5ms, tiny 1ms; shed small because frame 2 overran; recovered

    4 frames, 2 overruns, the worst by 4ms, recovered
    task   kind      ran  shed  late
    a      critical    4     0     0
    big    optional    3     1     0
    small  optional    3     1     0
    tiny   optional    4     0     0
    """
  expect_replay(schedule, "0 a=6ms\n2 a=4ms\n3\n", report)
}

test "a task is judged by its budget, and the earlier ones by what they took" with scenarios {
  schedule = """
    minor 10ms
    major 10ms
    task a critical 4ms every 10ms
    task o optional 4ms
    frame a o
    """
  report = """
    frame 0 at 0us: ran a 4ms, o 9ms; overran by 3ms
    frame 1 at 10ms: started 3ms late; ran a 2ms, o 1ms; recovered
    frame 2 at 20ms: ran a 4ms, o 9ms; overran by 3ms
    frame 3 at 30ms: started 3ms late; ran a 4ms; shed o because frame 2 overran; recovered

    4 frames, 2 overruns, the worst by 3ms, recovered
    task  kind      ran  shed  late
    a     critical    4     0     0
    o     optional    3     1     0
    """
  expect_replay(schedule, "0 o=9ms\n1 a=2ms o=1ms\n2 o=9ms\n3 o=1ms\n", report)
}

test "an optional task that has a period is shed like any other, and is never late" with scenarios {
  schedule = """
    minor 10ms
    major 20ms
    task sense critical 2ms every 10ms
    task log optional 4ms every 10ms
    frame sense log
    frame sense log
    """
  without_time = """
    frame 0 at 0us: ran sense 2ms, log 13ms; overran by 5ms
    frame 1 at 10ms: started 5ms late; ran sense 2ms; shed log because frame 0 overran; recovered
    frame 2 at 20ms: ran sense 2ms, log 4ms

    3 frames, 1 overrun, the worst by 5ms, recovered
    task   kind      ran  shed  late
    sense  critical    3     0     0
    log    optional    2     1     0
    """
  with_time = """
    frame 0 at 0us: ran sense 2ms, log 11ms; overran by 3ms
    frame 1 at 10ms: started 3ms late; ran sense 2ms, log 4ms; recovered
    frame 2 at 20ms: ran sense 2ms, log 4ms

    3 frames, 1 overrun, the worst by 3ms, recovered
    task   kind      ran  shed  late
    sense  critical    3     0     0
    log    optional    3     0     0
    """
  (trace, report) = each(("0 log=13ms\n2\n", without_time), ("0 log=11ms\n2\n", with_time))
  expect_replay(schedule, trace, report)
}

// The time that's left for the critical tasks after it.

test "a task that fits by itself is shed if a critical one after it then wouldn't" with scenarios {
  schedule = """
    minor 10ms
    major 20ms
    task a critical 6ms every 10ms
    task o optional 6ms
    task p optional 3ms
    task q optional 1ms
    frame a o
    frame p q a
    """
  report = """
    frame 0 at 0us: ran a 6ms, o 6ms; overran by 2ms
    frame 1 at 10ms: started 2ms late; ran q 1ms, a 6ms; shed p because frame 0 overran; recovered

    2 frames, 1 overrun, the worst by 2ms, recovered
    task  kind      ran  shed  late
    a     critical    2     0     0
    o     optional    1     0     0
    p     optional    0     1     0
    q     optional    1     0     0
    """
  expect_simulation(schedule, "--frames 2", report, overbooked(0, by: "2ms"))
}

test "a critical task outranks an optional one that fits, before a spike and after it"
    with scenarios {
  schedule = """
    minor 10ms
    major 20ms
    task a critical 6ms every 10ms
    task o optional 6ms
    task p optional 4ms
    frame a o
    frame p a
    """
  report = """
    frame 0 at 0us: ran a 6.001ms, o 6ms; overran by 2.001ms
    frame 1 at 10ms: started 2.001ms late; ran a 6ms; shed p because frame 0 overran; recovered
    frame 2 at 20ms: ran a 6ms, o 6ms; overran by 2ms
    frame 3 at 30ms: started 2ms late; ran a 6ms; shed p because frame 2 overran; recovered

    4 frames, 2 overruns, the worst by 2.001ms, recovered
    task  kind      ran  shed  late
    a     critical    4     0     0
    o     optional    2     0     0
    p     optional    0     2     0
    """
  expect_replay(schedule, "0 a=6.001ms\n1\n2\n3\n", report, warnings: overbooked(0, by: "2ms"))
}

test "an exact fit ahead of a critical task runs, and a microsecond more is shed" with scenarios {
  schedule = """
    minor 10ms
    major 10ms
    task o optional 3ms
    task a critical 4ms every 10ms
    frame o a
    """
  report = """
    frame 0 at 0us: ran o 9ms, a 4ms (3ms past its period); overran by 3ms
    frame 1 at 10ms: started 3ms late; ran o 3ms, a 4ms; recovered
    frame 2 at 20ms: ran o 9.001ms, a 4ms (3.001ms past its period); overran by 3.001ms
    frame 3 at 30ms: started 3.001ms late; ran a 4ms; shed o because frame 2 overran; recovered
    frame 4 at 40ms: ran o 3ms, a 4ms

    5 frames, 2 overruns, the worst by 3.001ms, recovered
    task  kind      ran  shed  late
    o     optional    4     1     0
    a     critical    5     0     2
    """
  expect_replay(schedule, "0 o=9ms\n2 o=9.001ms\n4\n", report)
}

test "time is left for a later critical task, however long its period is" with scenarios {
  schedule = """
    minor 10ms
    major 20ms
    task big optional 4ms
    task small optional 2ms
    task slow critical 3ms every 20ms
    task tail optional 1ms
    task log optional 5ms
    frame big small slow tail
    frame log
    """
  report = """
    frame 0: nothing overran
    frame 1 at 10ms: ran log 14ms; overran by 4ms
    frame 2 at 20ms: started 4ms late; ran small 2ms, slow 3ms, tail 1ms; shed big because frame 1 overran; recovered
    frame 3: nothing overran

    4 frames, 1 overrun, the worst by 4ms, recovered
    task   kind      ran  shed  late
    big    optional    1     1     0
    small  optional    2     0     0
    slow   critical    2     0     0
    tail   optional    2     0     0
    log    optional    2     0     0
    """
  expect_replay(schedule, "1 log=14ms\n3\n", report, is_fast: true)
}

// Recovering.

test "one spike doesn't leave a critical task late for good" with scenarios {
  schedule = """
    minor 10ms
    major 10ms
    task o optional 5ms
    task a critical 5ms every 10ms
    frame o a
    """
  report = """
    frame 0: nothing overran
    frame 1 at 10ms: ran o 8ms, a 5ms (3ms past its period); overran by 3ms
    frame 2 at 20ms: started 3ms late; ran a 5ms; shed o because frame 1 overran; recovered
    frames 3-999: nothing overran

    1,000 frames, 1 overrun, the worst by 3ms, recovered
    task  kind       ran  shed  late
    o     optional   999     1     0
    a     critical  1000     0     1
    """
  expect_replay(schedule, "1 o=8ms\n999\n", report, is_fast: true)
}

test "a long optional task at the end of a frame doesn't stop it recovering" with scenarios {
  schedule = """
    minor 10ms
    major 10ms
    task o optional 5ms
    task a critical 5ms every 10ms
    task dump optional 15ms
    frame o a dump
    """
  report = """
    frame 0 at 0us: ran o 5ms, a 5ms, dump 15ms; overran by 15ms
    frame 1 at 10ms: started 15ms late; ran a 5ms (10ms past its period); shed o, dump because frame 0 overran; overran by 10ms
    frame 2 at 20ms: started 10ms late; ran a 5ms (5ms past its period); shed o, dump because frame 0 overran; overran by 5ms
    frame 3 at 30ms: started 5ms late; ran a 5ms; shed o, dump because frame 0 overran; recovered
    frame 4 at 40ms: ran o 5ms, a 5ms, dump 15ms; overran by 15ms
    frame 5 at 50ms: started 15ms late; ran a 5ms (10ms past its period); shed o, dump because frame 4 overran; overran by 10ms

    6 frames, 5 overruns, the worst by 15ms, still 10ms late
    task  kind      ran  shed  late
    o     optional    2     4     0
    a     critical    6     0     3
    dump  optional    2     4     0
    """
  expect_simulation(schedule, "--frames 6", report, overbooked(0, by: "15ms"))
}

test "an overrun by a task that was let in doesn't break the series" with scenarios {
  schedule = """
    minor 10ms
    major 10ms
    task a critical 2ms every 10ms
    task o optional 3ms every 10ms
    frame a o
    """
  report = """
    frames 0-1: nothing overran
    frame 2 at 20ms: ran a 2ms, o 10ms; overran by 2ms
    frame 3 at 30ms: started 2ms late; ran a 2ms, o 12ms; overran by 6ms
    frame 4 at 40ms: started 6ms late; ran a 2ms; shed o because frame 2 overran; recovered
    frames 5-7: nothing overran

    8 frames, 2 overruns, the worst by 6ms, recovered
    task  kind      ran  shed  late
    a     critical    8     0     0
    o     optional    7     1     0
    """
  expect_replay(schedule, "2 o=10ms\n3 o=12ms\n7\n", report, is_fast: true)
}

test "the fast mode prints a late frame that sheds nothing" with scenarios {
  schedule = """
    minor 10ms
    major 10ms
    task o optional 1ms
    task a critical 2ms every 10ms
    frame o a
    """
  report = """
    frame 0 at 0us: ran o 1ms, a 11ms (2ms past its period); overran by 2ms
    frame 1 at 10ms: started 2ms late; ran o 1ms, a 2ms; recovered
    frames 2-3: nothing overran

    4 frames, 1 overrun, the worst by 2ms, recovered
    task  kind      ran  shed  late
    o     optional    4     0     0
    a     critical    4     0     1
    """
  expect_replay(schedule, "0 a=11ms\n3\n", report, is_fast: true)
}
