// These tests run the real main on a simulated machine.
import server/scenarios { CommandResult, run_command, start_command, write_file }
import ./model { any_case, any_overbooked_case }
import ./reports { missing_frames }

pub const kiln: Str = embed "../examples/kiln.schedule"
pub const kiln_trace: Str = embed "../examples/kiln.trace"

pub const sense_and_log = """
  minor 10ms
  major 10ms
  task sense critical 2ms every 10ms
  task log optional 4ms
  frame sense log
  """

pub fn with_tool(scene: fn()) {
  scenarios.run(main, autostart: false, () => {
    write_file("kiln", kiln)
    write_file("trace", kiln_trace)
    scene()
  })
}

test "check shows how full each frame is" with scenarios {
  stdout = """
    frame  critical  optional  tasks
        0       6ms       3ms  sense pid display
        1       5ms       4ms  sense safety log
        2       6ms       3ms  sense pid display
        3       2ms       4ms  sense log
    ok: 4 minor frames of 10ms. The critical budgets fit, and each critical task is listed once in each period.

    """
  with_tool(() => { expect run_command("check kiln") == CommandResult { stdout } })
}

test "check refuses a table, with all of its faults" with scenarios {
  stderr = """
    cyclic: s: minor frame 0 has 2s of critical budgets, but lasts 1s
    cyclic: s: a has to be listed once in minor frame 1, but is listed 0 times

    """
  with_tool(() => {
    write_file("s", "minor 1s\nmajor 2s\ntask a critical 2s every 1s\nframe a\nframe")
    expect run_command("check s") == CommandResult { exit_code: 1, stderr }
  })
}

test "check warns of what's risky, even as it fails the table" with scenarios {
  stderr = """
    cyclic: s: warning: minor frame 0 overruns by 1us if its tasks use their budgets
    cyclic: s: warning: c isn't in any frame
    cyclic: s: warning: the critical budgets fill every frame, which leaves no time to recover in

    """
  with_tool(() => {
    tasks = "task a critical 1s every 1s\ntask b optional 1us\ntask c optional 1s"
    write_file("s", "minor 1s\nmajor 1s\n{tasks}\nframe a b")
    result = run_command("check s")
    expect result.exit_code == 1 and result.stderr == stderr
    expect result.stdout.contains("not ok: a can finish 1us past its period")
  })
}

// Checks a table of 10ms frames, which must have a frame that's overbooked.
fn expect_check(schedule: Str, exit_code: Int, output: Str) {
  with_tool(() => {
    write_file("s", "minor 10ms\n{schedule}")
    result = run_command("check s")
    expect result.exit_code == exit_code
    expect result.stdout == "frame  critical  optional  tasks\n{output}\n"
    expect result.stderr.contains("overruns")
    expect result.stderr == run_command("simulate s --frames 1").stderr
  })
}

const optional_first = """
  major 10ms
  task o optional 25ms
  task a critical 2ms every 10ms
  frame o a
  """

test "check fails a table whose optional task makes the next in its frame late" with scenarios {
  output = """
        0       2ms      25ms  o a
    not ok: a can finish 17ms past its period when minor frame 0 uses its budgets
    """
  expect_check(optional_first, 1, output)
}

test "check fails a table whose overrun makes a task late in the next major frame" with scenarios {
  schedule = "major 10ms\ntask a critical 2ms every 10ms\ntask o optional 25ms\nframe a o"
  output = """
        0       2ms      25ms  a o
    not ok: a can finish 9ms past its period when minor frame 0 uses its budgets
    """
  expect_check(schedule, 1, output)
}

test "check passes an overrun that has a task finish just as its period ends" with scenarios {
  tasks = "task a critical 6ms every 10ms\ntask o optional 8ms\ntask p optional 1ms"
  output = """
        0       6ms       8ms  a o
        1       6ms       1ms  a p
    ok: 2 minor frames of 10ms. The critical budgets fit, and each critical task is listed once in each period.
    """
  expect_check("major 20ms\n{tasks}\nframe a o\nframe a p", 0, output)
}

test "check lets a frame start on time, though it's always late at full budgets" with scenarios {
  tasks = "task a critical 2ms every 10ms\ntask o optional 9ms\ntask p optional 20ms"
  output = """
        0       2ms       9ms  a o
        1       2ms      20ms  a p
    not ok: a can finish 4ms past its period when minor frame 1 uses its budgets
    """
  expect_check("major 20ms\n{tasks}\nframe a o\nframe a p", 1, output)
}

test "check names each late task as it was declared, and the lowest frame of a tie" with scenarios {
  schedule = """
    major 40ms
    task safety critical 3ms every 40ms
    task sense critical 2ms every 10ms
    task pid critical 4ms every 20ms
    task display optional 30ms
    task log optional 4ms
    frame sense pid display
    frame sense safety log
    frame sense pid display
    frame sense log
    """
  output = """
        0       6ms      30ms  sense pid display
        1       5ms       4ms  sense safety log
        2       6ms      30ms  sense pid display
        3       2ms       4ms  sense log
    not ok: safety can finish 1ms past its period when minor frame 0 uses its budgets
    not ok: sense can finish 18ms past its period when minor frame 0 uses its budgets
    not ok: pid can finish 7ms past its period when minor frame 0 uses its budgets
    """
  expect_check(schedule, 1, output)
}

test "a table that fails check for a late task can still be run" with scenarios {
  (command, warning) =
    each(("simulate s --frames 4", ""), ("replay s -", missing_frames("-", 1, 4)))
  stdout = """
    frame 0 at 0us: ran o 25ms, a 2ms (17ms past its period); overran by 17ms
    frame 1 at 10ms: started 17ms late; ran a 2ms (9ms past its period); shed o because frame 0 overran; overran by 9ms
    frame 2 at 20ms: started 9ms late; ran a 2ms (1ms past its period); shed o because frame 0 overran; overran by 1ms
    frame 3 at 30ms: started 1ms late; ran a 2ms; shed o because frame 0 overran; recovered

    4 frames, 3 overruns, the worst by 17ms, recovered
    task  kind      ran  shed  late
    o     optional    1     3     0
    a     critical    4     0     3

    """
  stderr = "cyclic: s: warning: minor frame 0 overruns by 17ms if its tasks use their budgets\n"
  with_tool(() => {
    write_file("s", "minor 10ms\n{optional_first}")
    expect run_command(command, input: "3") == CommandResult { stdout, stderr: stderr + warning }
  })
}

test "a run is refused or warned just as check is" with scenarios {
  command = each("replay s -", "simulate s --frames 1")
  with_tool(() => {
    write_file("s", "minor 1s\nmajor 1s\ntask a critical 2s every 1s\nframe a")
    expect run_command(command).exit_code == 1 and run_command(command) == run_command("check s")

    frames = "frame a\n".repeat(5)
    write_file("s", "minor 1s\nmajor 5s\ntask a optional 2s\n{frames}")
    result = run_command(command, input: "0")
    expect result.exit_code == 0 and result.stderr.lines().size == 5
    expect result.stderr == run_command("check s").stderr
  })
}

test "an optional task has to keep a period that it's given" with scenarios {
  command = each("check s", "replay s -", "simulate s --frames 1")
  (period, fault) = each(
    ("20ms", "log has to be listed once in minor frames 2-3, but is listed 0 times"),
    ("40ms", ""),
    ("30ms", "the period of log doesn't divide the major frame"),
  )

  with_tool(() => {
    tasks = "task sense critical 2ms every 10ms\ntask log optional 4ms every {period}"
    frames = "frame sense log\nframe sense\nframe sense\nframe sense"
    write_file("s", "minor 10ms\nmajor 40ms\n{tasks}\n{frames}\n")
    result = run_command(command, input: "0")
    if fault.is_empty() {
      expect result.exit_code == 0 and result.stderr == ""
    } else {
      expect result == CommandResult { exit_code: 1, stderr: "cyclic: s: {fault}\n" }
    }
  })
}

test "check passes a table whose late frame has time for all of its tasks" with scenarios {
  tasks = "task a critical 6ms every 10ms\ntask o optional 6ms\ntask p optional 1ms"
  output = """
        0       6ms       6ms  a o
        1       6ms       1ms  a p
    ok: 2 minor frames of 10ms. The critical budgets fit, and each critical task is listed once in each period.
    """
  expect_check("major 20ms\n{tasks}\nframe a o\nframe a p", 0, output)
}

test "a mistake in a schedule file is placed, and its control characters are escaped"
    with scenarios {
  with_tool(() => {
    write_file("s", "minor 1s\n\u{1b}[2J")
    stderr = "cyclic: s:2: expected minor, major, task or frame, but got '\\x1b[2J'\n"
    expect run_command("check s") == CommandResult { exit_code: 1, stderr }
    write_file("s", "")
    expect run_command("check s")
      == CommandResult { exit_code: 1, stderr: "cyclic: s: there's no 'minor LENGTH' line\n" }
  })
}

test "check finds the late tasks that the model does" (is_overbooked: Bool) with scenarios {
  case = if is_overbooked { any_overbooked_case() } else { any_case(0) }
  expected = case.model_not_ok_lines()
  with_tool(() => {
    write_file("s", case.schedule_text())
    result = run_command("check s")
    verdict = result.stdout.lines()[1 + case.frames.size..]
    if expected.is_empty() {
      expect result.exit_code == 0 and verdict.size == 1 and verdict[0].starts_with("ok: ")
    } else {
      expect result.exit_code == 1 and verdict.join("\n") == expected.join("\n")
    }
  })
}

test "a missing file or a wrong command line exits with 2" with scenarios {
  with_tool(() => {
    expect run_command("check x")
      == CommandResult { exit_code: 2, stderr: "cyclic: \"x\": no such file or folder\n" }
    expect run_command("replay kiln x") == run_command("check x")
    expect run_command("plan x") == run_command("check x")
    expect run_command("check").exit_code == 2
    expect run_command("--help").stdout.contains("usage")
  })
}

test "a reader that goes away ends the tool with 141" with scenarios {
  with_tool(() => {
    process = start_command("check kiln")
    process.close_output()
    expect process.wait_for_exit(1m) == 141
  })
}
