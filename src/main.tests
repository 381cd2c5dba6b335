// Tests of what the commands have in common, and the fixtures that their tests share. Each command
// has its own file, such as src/check_command.tests.
import server/scenarios { CommandResult, run_command, start_command, write_file }

pub const kiln: Str = embed "../examples/kiln.schedule"

pub const sense_and_log = """
  minor 10ms
  major 10ms
  task sense critical 2ms every 10ms
  task log optional 4ms
  frame sense log
  """

// Lets `scene` run the real main on a simulated machine, which has the file "kiln".
pub fn with_tool(scene: fn()) {
  scenarios.run(main, autostart: false, () => {
    write_file("kiln", kiln)
    scene()
  })
}

test "a run is refused or warned just as check is" with scenarios {
  command = each("replay s -", "simulate s --frames 1")
  with_tool(() => {
    write_file("s", "minor 1s\nmajor 1s\ntask a critical 2s every 1s\nframe a")
    expect run_command(command).exit_code == 1 and run_command(command) == run_command("check s")

    frames = "frame a\n".repeat(5)
    write_file("s", "minor 1s\nmajor 5s\ntask a optional 2s\n{frames}")
    result = run_command(command, input: "0")
    expect result.exit_code == 0 and result.stderr.lines().size == 5
    expect result.stderr == run_command("check s").stderr
  })
}

test "an optional task has to keep a period that it's given" with scenarios {
  command = each("check s", "replay s -", "simulate s --frames 1")
  (period, fault) = each(
    ("20ms", "log has to be listed once in minor frames 2-3, but is listed 0 times"),
    ("40ms", ""),
    ("30ms", "the period of log doesn't divide the major frame"),
  )

  with_tool(() => {
    tasks = "task sense critical 2ms every 10ms\ntask log optional 4ms every {period}"
    frames = "frame sense log\nframe sense\nframe sense\nframe sense"
    write_file("s", "minor 10ms\nmajor 40ms\n{tasks}\n{frames}\n")
    result = run_command(command, input: "0")
    if fault.is_empty() {
      expect result.exit_code == 0 and result.stderr == ""
    } else {
      expect result == CommandResult { exit_code: 1, stderr: "cyclic: s: {fault}\n" }
    }
  })
}

test "a mistake in a schedule file is placed, and its control characters are escaped"
    with scenarios {
  with_tool(() => {
    write_file("s", "minor 1s\n\u{1b}[2J")
    stderr = "cyclic: s:2: expected minor, major, task or frame, but got '\\x1b[2J'\n"
    expect run_command("check s") == CommandResult { exit_code: 1, stderr }
    write_file("s", "")
    expect run_command("check s")
      == CommandResult { exit_code: 1, stderr: "cyclic: s: there's no 'minor LENGTH' line\n" }
  })
}

test "a missing file or a wrong command line exits with 2" with scenarios {
  with_tool(() => {
    expect run_command("check x")
      == CommandResult { exit_code: 2, stderr: "cyclic: \"x\": no such file or folder\n" }
    expect run_command("replay kiln x") == run_command("check x")
    expect run_command("plan x") == run_command("check x")
    expect run_command("check").exit_code == 2
    expect run_command("--help").stdout.contains("usage")
  })
}

test "a reader that goes away ends the tool with 141" with scenarios {
  with_tool(() => {
    process = start_command("check kiln")
    process.close_output()
    expect process.wait_for_exit(1m) == 141
  })
}
