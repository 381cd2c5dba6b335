// Tests of `cyclic check`.
import server/scenarios { CommandResult, run_command, write_file }
import ./main { kiln, with_tool }
import ./model { any_case, any_overbooked_case }
import ./reports { expect_replay, expect_simulation, overbooked }

const optional_first = """
  minor 10ms
  major 10ms
  task o optional 25ms
  task a critical 2ms every 10ms
  frame o a
  """

// Expects this output, and these warnings of the table, which simulate has to give too.
fn expect_check(schedule: Str, exit_code: Int, output: Str, warnings: Str = "") {
  with_tool(() => {
    write_file("s", schedule)
    expect run_command("check s")
      == CommandResult { exit_code, stdout: "{output}\n", stderr: warnings }
    expect run_command("simulate s --frames 1").stderr == warnings
  })
}

// Tables that pass.

test "check shows how full each frame is" with scenarios {
  output = """
    frame  critical  optional  tasks
        0       6ms       3ms  sense pid display
        1       5ms       4ms  sense safety log
        2       6ms       3ms  sense pid display
        3       2ms       4ms  sense log
    ok: 4 minor frames of 10ms. The critical budgets fit, and each critical task is listed once in each period.
    """
  expect_check(kiln, 0, output)
}

test "check passes a table whose late frame has time for all of its tasks" with scenarios {
  schedule = """
    minor 10ms
    major 20ms
    task a critical 6ms every 10ms
    task o optional 6ms
    task p optional 1ms
    frame a o
    frame a p
    """
  output = """
    frame  critical  optional  tasks
        0       6ms       6ms  a o
        1       6ms       1ms  a p
    ok: 2 minor frames of 10ms. The critical budgets fit, and each critical task is listed once in each period.
    """
  expect_check(schedule, 0, output, overbooked(0, by: "2ms"))
}

test "check passes an overrun that has a task finish just as its period ends" with scenarios {
  schedule = """
    minor 10ms
    major 20ms
    task a critical 6ms every 10ms
    task o optional 8ms
    task p optional 1ms
    frame a o
    frame a p
    """
  output = """
    frame  critical  optional  tasks
        0       6ms       8ms  a o
        1       6ms       1ms  a p
    ok: 2 minor frames of 10ms. The critical budgets fit, and each critical task is listed once in each period.
    """
  expect_check(schedule, 0, output, overbooked(0, by: "4ms"))
}

// Tables that are refused, or are "not ok".

test "check refuses a table, with all of its faults" with scenarios {
  stderr = """
    cyclic: s: minor frame 0 has 2s of critical budgets, but lasts 1s
    cyclic: s: a has to be listed once in minor frame 1, but is listed 0 times

    """
  with_tool(() => {
    write_file("s", "minor 1s\nmajor 2s\ntask a critical 2s every 1s\nframe a\nframe")
    expect run_command("check s") == CommandResult { exit_code: 1, stderr }
  })
}

test "check warns of what's risky, even as it fails the table" with scenarios {
  stderr = """
    cyclic: s: warning: minor frame 0 overruns by 1us if its tasks use their budgets
    cyclic: s: warning: c isn't in any frame
    cyclic: s: warning: the critical budgets fill every frame, which leaves no time to recover in

    """
  with_tool(() => {
    tasks = "task a critical 1s every 1s\ntask b optional 1us\ntask c optional 1s"
    write_file("s", "minor 1s\nmajor 1s\n{tasks}\nframe a b")
    result = run_command("check s")
    expect result.exit_code == 1 and result.stderr == stderr
    expect result.stdout.contains("not ok: a can finish 1us past its period")
  })
}

test "check fails a table whose optional task makes the next in its frame late" with scenarios {
  output = """
    frame  critical  optional  tasks
        0       2ms      25ms  o a
    not ok: a can finish 17ms past its period when minor frame 0 uses its budgets
    """
  expect_check(optional_first, 1, output, overbooked(0, by: "17ms"))
}

test "check fails a table whose overrun makes a task late in the next major frame" with scenarios {
  schedule = """
    minor 10ms
    major 10ms
    task a critical 2ms every 10ms
    task o optional 25ms
    frame a o
    """
  output = """
    frame  critical  optional  tasks
        0       2ms      25ms  a o
    not ok: a can finish 9ms past its period when minor frame 0 uses its budgets
    """
  expect_check(schedule, 1, output, overbooked(0, by: "17ms"))
}

test "check lets a frame start on time, though it's always late at full budgets" with scenarios {
  schedule = """
    minor 10ms
    major 20ms
    task a critical 2ms every 10ms
    task o optional 9ms
    task p optional 20ms
    frame a o
    frame a p
    """
  output = """
    frame  critical  optional  tasks
        0       2ms       9ms  a o
        1       2ms      20ms  a p
    not ok: a can finish 4ms past its period when minor frame 1 uses its budgets
    """
  expect_check(schedule, 1, output, overbooked(0, by: "1ms") + overbooked(1, by: "12ms"))
}

test "check names each late task as it was declared, and the lowest frame of a tie" with scenarios {
  schedule = """
    minor 10ms
    major 40ms
    task safety critical 3ms every 40ms
    task sense critical 2ms every 10ms
    task pid critical 4ms every 20ms
    task display optional 30ms
    task log optional 4ms
    frame sense pid display
    frame sense safety log
    frame sense pid display
    frame sense log
    """
  output = """
    frame  critical  optional  tasks
        0       6ms      30ms  sense pid display
        1       5ms       4ms  sense safety log
        2       6ms      30ms  sense pid display
        3       2ms       4ms  sense log
    not ok: safety can finish 1ms past its period when minor frame 0 uses its budgets
    not ok: sense can finish 18ms past its period when minor frame 0 uses its budgets
    not ok: pid can finish 7ms past its period when minor frame 0 uses its budgets
    """
  expect_check(schedule, 1, output, overbooked(0, by: "26ms") + overbooked(2, by: "26ms"))
}

test "a table that fails check for a late task can still be run" with scenarios {
  report = """
    frame 0 at 0us: ran o 25ms, a 2ms (17ms past its period); overran by 17ms
    frame 1 at 10ms: started 17ms late; ran a 2ms (9ms past its period); shed o because frame 0 overran; overran by 9ms
    frame 2 at 20ms: started 9ms late; ran a 2ms (1ms past its period); shed o because frame 0 overran; overran by 1ms
    frame 3 at 30ms: started 1ms late; ran a 2ms; shed o because frame 0 overran; recovered

    4 frames, 3 overruns, the worst by 17ms, recovered
    task  kind      ran  shed  late
    o     optional    1     3     0
    a     critical    4     0     3
    """
  warnings = overbooked(0, by: "17ms")
  expect_simulation(optional_first, "--frames 4", report, warnings)
  expect_replay(optional_first, "3", report, warnings: warnings)
}

// Generated tables.

test "check finds the late tasks that the model does" (is_overbooked: Bool) with scenarios {
  case = if is_overbooked { any_overbooked_case() } else { any_case(0) }
  expected = case.model_not_ok_lines()
  with_tool(() => {
    write_file("s", case.schedule_text())
    result = run_command("check s")
    verdict = result.stdout.lines()[1 + case.frames.size..]
    if expected.is_empty() {
      expect result.exit_code == 0 and verdict.size == 1 and verdict[0].starts_with("ok: ")
    } else {
      expect result.exit_code == 1 and verdict.join("\n") == expected.join("\n")
    }
  })
}
