// These tests run the real main on a simulated machine.
import server/scenarios { CommandResult, run_command, start_command, write_file }

const kiln: [u8] = embed "../examples/kiln.schedule"

fn with_tool(scene: fn()) {
  scenarios.run(main, autostart: false, () => {
    write_file("kiln", kiln)
    scene()
  })
}

test "check shows how full each frame is" with scenarios {
  stdout = """
    frame  critical  optional  tasks
        0       6ms       3ms  sense pid display
        1       5ms       4ms  sense safety log
        2       6ms       3ms  sense pid display
        3       2ms       4ms  sense log
    ok: 4 minor frames of 10ms. The critical budgets fit, and each critical task is listed once in each period.

    """
  with_tool(() => { expect run_command("check kiln") == CommandResult { stdout } })
}

test "check refuses a table, with all of its faults" with scenarios {
  stderr = """
    cyclic: s: minor frame 0 has 2s of critical budgets, but lasts 1s
    cyclic: s: a has to be listed once in minor frame 1, but is listed 0 times

    """
  with_tool(() => {
    write_file("s", "minor 1s\nmajor 2s\ntask a critical 2s every 1s\nframe a\nframe")
    expect run_command("check s") == CommandResult { exit_code: 1, stderr }
  })
}

test "check warns of what's allowed but risky" with scenarios {
  stderr = """
    cyclic: s: warning: minor frame 0 overruns by 1us if its tasks use their budgets
    cyclic: s: warning: c isn't in any frame
    cyclic: s: warning: the critical budgets fill every frame, which leaves no time to recover in

    """
  with_tool(() => {
    tasks = "task a critical 1s every 1s\ntask b optional 1us\ntask c optional 1s"
    write_file("s", "minor 1s\nmajor 1s\n{tasks}\nframe a b")
    result = run_command("check s")
    expect result.exit_code == 0 and result.stderr == stderr
  })
}

test "a mistake in a schedule file is placed, and its control characters are escaped"
    with scenarios {
  with_tool(() => {
    write_file("s", "minor 1s\n\u{1b}[2J")
    stderr = "cyclic: s:2: expected minor, major, task or frame, but got '\\x1b[2J'\n"
    expect run_command("check s") == CommandResult { exit_code: 1, stderr }
    write_file("s", "")
    expect run_command("check s")
      == CommandResult { exit_code: 1, stderr: "cyclic: s: there's no 'minor LENGTH' line\n" }
  })
}

test "a missing file or a wrong command line exits with 2" with scenarios {
  with_tool(() => {
    expect run_command("check x")
      == CommandResult { exit_code: 2, stderr: "cyclic: \"x\": no such file or folder\n" }
    expect run_command("check").exit_code == 2
    expect run_command("--help").stdout.contains("usage")
  })
}

test "a reader that goes away ends the tool with 141" with scenarios {
  with_tool(() => {
    process = start_command("check kiln")
    process.close_output()
    expect process.wait_for_exit(1m) == 141
  })
}
