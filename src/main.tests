// These tests run the real main on a simulated machine.
import sim
import server/scenarios { CommandResult, run_command, start_command, write_file }
import ./layout { laid_out, line_endings }
import ./model { Case, any_case, any_overbooked_case, any_time, shown, unaligned }
import ./reports { Length, expect_model_reports, missing_frames }

const kiln: [u8] = embed "../examples/kiln.schedule"
const kiln_trace: [u8] = embed "../examples/kiln.trace"

pub const sense_and_log = """
  minor 10ms
  major 10ms
  task sense critical 2ms every 10ms
  task log optional 4ms
  frame sense log
  """

pub fn with_tool(scene: fn()) {
  scenarios.run(main, autostart: false, () => {
    write_file("kiln", kiln)
    write_file("trace", kiln_trace)
    scene()
  })
}

test "check shows how full each frame is" with scenarios {
  stdout = """
    frame  critical  optional  tasks
        0       6ms       3ms  sense pid display
        1       5ms       4ms  sense safety log
        2       6ms       3ms  sense pid display
        3       2ms       4ms  sense log
    ok: 4 minor frames of 10ms. The critical budgets fit, and each critical task is listed once in each period.

    """
  with_tool(() => { expect run_command("check kiln") == CommandResult { stdout } })
}

test "check refuses a table, with all of its faults" with scenarios {
  stderr = """
    cyclic: s: minor frame 0 has 2s of critical budgets, but lasts 1s
    cyclic: s: a has to be listed once in minor frame 1, but is listed 0 times

    """
  with_tool(() => {
    write_file("s", "minor 1s\nmajor 2s\ntask a critical 2s every 1s\nframe a\nframe")
    expect run_command("check s") == CommandResult { exit_code: 1, stderr }
  })
}

test "check warns of what's risky, even as it fails the table" with scenarios {
  stderr = """
    cyclic: s: warning: minor frame 0 overruns by 1us if its tasks use their budgets
    cyclic: s: warning: c isn't in any frame
    cyclic: s: warning: the critical budgets fill every frame, which leaves no time to recover in

    """
  with_tool(() => {
    tasks = "task a critical 1s every 1s\ntask b optional 1us\ntask c optional 1s"
    write_file("s", "minor 1s\nmajor 1s\n{tasks}\nframe a b")
    result = run_command("check s")
    expect result.exit_code == 1 and result.stderr == stderr
    expect result.stdout.contains("not ok: a can finish 1us past its period")
  })
}

// Checks a table of 10ms frames, which must have a frame that's overbooked.
fn expect_check(schedule: Str, exit_code: Int, output: Str) {
  with_tool(() => {
    write_file("s", "minor 10ms\n{schedule}")
    result = run_command("check s")
    expect result.exit_code == exit_code
    expect result.stdout == "frame  critical  optional  tasks\n{output}\n"
    expect result.stderr.contains("overruns")
    expect result.stderr == run_command("simulate s --frames 1").stderr
  })
}

const optional_first = """
  major 10ms
  task o optional 25ms
  task a critical 2ms every 10ms
  frame o a
  """

test "check fails a table whose optional task makes the next in its frame late" with scenarios {
  output = """
        0       2ms      25ms  o a
    not ok: a can finish 17ms past its period when minor frame 0 uses its budgets
    """
  expect_check(optional_first, 1, output)
}

test "check fails a table whose overrun makes a task late in the next major frame" with scenarios {
  schedule = "major 10ms\ntask a critical 2ms every 10ms\ntask o optional 25ms\nframe a o"
  output = """
        0       2ms      25ms  a o
    not ok: a can finish 9ms past its period when minor frame 0 uses its budgets
    """
  expect_check(schedule, 1, output)
}

test "check passes an overrun that has a task finish just as its period ends" with scenarios {
  tasks = "task a critical 6ms every 10ms\ntask o optional 8ms\ntask p optional 1ms"
  output = """
        0       6ms       8ms  a o
        1       6ms       1ms  a p
    ok: 2 minor frames of 10ms. The critical budgets fit, and each critical task is listed once in each period.
    """
  expect_check("major 20ms\n{tasks}\nframe a o\nframe a p", 0, output)
}

test "check lets a frame start on time, though it's always late at full budgets" with scenarios {
  tasks = "task a critical 2ms every 10ms\ntask o optional 9ms\ntask p optional 20ms"
  output = """
        0       2ms       9ms  a o
        1       2ms      20ms  a p
    not ok: a can finish 4ms past its period when minor frame 1 uses its budgets
    """
  expect_check("major 20ms\n{tasks}\nframe a o\nframe a p", 1, output)
}

test "check names each late task as it was declared, and the lowest frame of a tie" with scenarios {
  schedule = """
    major 40ms
    task safety critical 3ms every 40ms
    task sense critical 2ms every 10ms
    task pid critical 4ms every 20ms
    task display optional 30ms
    task log optional 4ms
    frame sense pid display
    frame sense safety log
    frame sense pid display
    frame sense log
    """
  output = """
        0       6ms      30ms  sense pid display
        1       5ms       4ms  sense safety log
        2       6ms      30ms  sense pid display
        3       2ms       4ms  sense log
    not ok: safety can finish 1ms past its period when minor frame 0 uses its budgets
    not ok: sense can finish 18ms past its period when minor frame 0 uses its budgets
    not ok: pid can finish 7ms past its period when minor frame 0 uses its budgets
    """
  expect_check(schedule, 1, output)
}

test "a table that fails check for a late task can still be run" with scenarios {
  (command, warning) =
    each(("simulate s --frames 4", ""), ("replay s -", missing_frames("-", 1, 4)))
  stdout = """
    frame 0 at 0us: ran o 25ms, a 2ms (17ms past its period); overran by 17ms
    frame 1 at 10ms: started 17ms late; ran a 2ms (9ms past its period); shed o because frame 0 overran; overran by 9ms
    frame 2 at 20ms: started 9ms late; ran a 2ms (1ms past its period); shed o because frame 0 overran; overran by 1ms
    frame 3 at 30ms: started 1ms late; ran a 2ms; shed o because frame 0 overran; recovered

    4 frames, 3 overruns, the worst by 17ms, recovered
    task  kind      ran  shed  late
    o     optional    1     3     0
    a     critical    4     0     3

    """
  stderr = "cyclic: s: warning: minor frame 0 overruns by 17ms if its tasks use their budgets\n"
  with_tool(() => {
    write_file("s", "minor 10ms\n{optional_first}")
    expect run_command(command, input: "3") == CommandResult { stdout, stderr: stderr + warning }
  })
}

test "a run is refused or warned just as check is" with scenarios {
  command = each("replay s -", "simulate s --frames 1")
  with_tool(() => {
    write_file("s", "minor 1s\nmajor 1s\ntask a critical 2s every 1s\nframe a")
    expect run_command(command).exit_code == 1 and run_command(command) == run_command("check s")

    frames = "frame a\n".repeat(5)
    write_file("s", "minor 1s\nmajor 5s\ntask a optional 2s\n{frames}")
    result = run_command(command, input: "0")
    expect result.exit_code == 0 and result.stderr.lines().size == 5
    expect result.stderr == run_command("check s").stderr
  })
}

test "an optional task has to keep a period that it's given" with scenarios {
  command = each("check s", "replay s -", "simulate s --frames 1")
  (period, fault) = each(
    ("20ms", "log has to be listed once in minor frames 2-3, but is listed 0 times"),
    ("40ms", ""),
    ("30ms", "the period of log doesn't divide the major frame"),
  )

  with_tool(() => {
    tasks = "task sense critical 2ms every 10ms\ntask log optional 4ms every {period}"
    frames = "frame sense log\nframe sense\nframe sense\nframe sense"
    write_file("s", "minor 10ms\nmajor 40ms\n{tasks}\n{frames}\n")
    result = run_command(command, input: "0")
    if fault.is_empty() {
      expect result.exit_code == 0 and result.stderr == ""
    } else {
      expect result == CommandResult { exit_code: 1, stderr: "cyclic: s: {fault}\n" }
    }
  })
}

test "check passes a table whose late frame has time for all of its tasks" with scenarios {
  tasks = "task a critical 6ms every 10ms\ntask o optional 6ms\ntask p optional 1ms"
  output = """
        0       6ms       6ms  a o
        1       6ms       1ms  a p
    ok: 2 minor frames of 10ms. The critical budgets fit, and each critical task is listed once in each period.
    """
  expect_check("major 20ms\n{tasks}\nframe a o\nframe a p", 0, output)
}

test "a mistake in a schedule file is placed, and its control characters are escaped"
    with scenarios {
  with_tool(() => {
    write_file("s", "minor 1s\n\u{1b}[2J")
    stderr = "cyclic: s:2: expected minor, major, task or frame, but got '\\x1b[2J'\n"
    expect run_command("check s") == CommandResult { exit_code: 1, stderr }
    write_file("s", "")
    expect run_command("check s")
      == CommandResult { exit_code: 1, stderr: "cyclic: s: there's no 'minor LENGTH' line\n" }
  })
}

test "replay reports what ran, what was shed and why" with scenarios {
  stdout = """
    frame 0 at 0us: ran sense 1.9ms, pid 3.75ms, display 2.6ms
    frame 1 at 10ms: ran sense 2ms, safety 3ms, log 4ms
    frame 2 at 20ms: ran sense 2ms, pid 4ms, display 3ms
    frame 3 at 30ms: ran sense 2ms, log 21ms; overran by 13ms
    frame 4 at 40ms: started 13ms late; ran sense 2ms (5ms past its period), pid 4ms; shed display because frame 3 overran; overran by 9ms
    frame 5 at 50ms: started 9ms late; ran sense 2ms (1ms past its period), safety 3ms; shed log because frame 3 overran; overran by 4ms
    frame 6 at 60ms: started 4ms late; ran sense 2ms, pid 4ms; shed display because frame 3 overran; recovered
    frame 7 at 70ms: ran sense 2ms, log 4ms
    frame 8 at 80ms: ran sense 2ms, pid 4ms, display 3ms
    frame 9 at 90ms: ran sense 2ms, safety 3ms, log 4ms

    10 frames, 3 overruns, the worst by 13ms, recovered
    task     kind      ran  shed  late
    sense    critical   10     0     2
    pid      critical    5     0     0
    safety   critical    3     0     0
    display  optional    3     2     0
    log      optional    4     1     0

    """
  with_tool(() => {
    expect run_command("replay kiln trace")
      == CommandResult { stdout, stderr: missing_frames("trace", 3, 10) }
    expect run_command("replay kiln -", input: kiln_trace)
      == CommandResult { stdout, stderr: missing_frames("-", 3, 10) }
  })
}

test "the summary covers a trace that ends late" with scenarios {
  with_tool(() => {
    expect run_command("replay kiln -", input: "0 pid=6ms").stdout
      .contains("\n1 frame, 1 overrun, the worst by 1ms, still 1ms late\n")
  })
}

const one_frame = """
  minor 10ms
  major 10ms
  task a critical 2ms every 10ms
  task o optional 3ms
  frame a o
  """

test "a trace that has no frame line is a mistake" with scenarios {
  input = each("", "# recorder started\n\n", " \t\r\n#0", "\u{feff}")
  name = each("t", "-")
  mode = each("", " --fast")
  with_tool(() => {
    write_file("s", one_frame)
    write_file("t", input)
    expect run_command("replay s {name}{mode}", input)
      == CommandResult { exit_code: 1, stderr: "cyclic: {name}: the trace has no frames\n" }
  })
}

test "a frame's number alone is a frame line" with scenarios {
  input = "# recorder started\n0\n"
  summary = """

    1 frame, no overruns
    task  kind      ran  shed  late
    a     critical    1     0     0
    o     optional    1     0     0

    """
  with_tool(() => {
    write_file("s", one_frame)
    expect run_command("replay s -", input)
      == CommandResult { stdout: "frame 0 at 0us: ran a 2ms, o 3ms\n{summary}" }
    expect run_command("replay s - --fast", input)
      == CommandResult { stdout: "frame 0: nothing overran\n{summary}" }
  })
}

test "replay warns of a trace that has lost its lines" with scenarios {
  stdout = """
    frames 0-1000: nothing overran

    1,001 frames, no overruns
    task   kind       ran  shed  late
    sense  critical  1001     0     0
    log    optional  1001     0     0

    """
  stderr = "cyclic: rig.trace: warning: the trace has only 2 of the run's 1,001 frames, "
    + "and the rest took their budgets\n"
  with_tool(() => {
    write_file("s", sense_and_log)
    write_file("rig.trace", "0 sense=1ms\n1000 sense=1ms\n")
    expect run_command("replay s rig.trace --fast") == CommandResult { stdout, stderr }
  })
}

test "replay warns of frames before the trace's first, and counts no comment or blank line"
    with scenarios {
  stdout = """
    frame 0 at 0us: ran sense 2ms, log 4ms
    frame 1 at 10ms: ran sense 2ms, log 4ms
    frame 2 at 20ms: ran sense 2ms, log 4ms

    3 frames, no overruns
    task   kind      ran  shed  late
    sense  critical    3     0     0
    log    optional    3     0     0

    """
  stderr = "cyclic: -: warning: the trace has only 1 of the run's 3 frames, "
    + "and the rest took their budgets\n"
  with_tool(() => {
    write_file("s", sense_and_log)
    expect run_command("replay s -", input: "# the recorder started late\n\n2\n")
      == CommandResult { stdout, stderr }
  })
}

test "a mistake in a trace ends the report there, with no summary" with scenarios {
  with_tool(() => {
    expect run_command("replay kiln -", input: "0\n1 pid=1ms\n2") == CommandResult {
      exit_code: 1,
      stdout: "frame 0 at 0us: ran sense 2ms, pid 4ms, display 3ms\n",
      stderr: "cyclic: -:2: pid isn't scheduled in frame 1\n",
    }
  })
}

test "a trace whose lines end with CR alone is refused, and not taken for one comment"
    with scenarios {
  with_tool(() => {
    expect run_command("replay kiln -", input: kiln_trace.replace("\n", "\r")) == CommandResult {
      exit_code: 1,
      stderr: "cyclic: -:1: a line has to end with LF or CR LF, and not with CR alone\n",
    }
  })
}

test "simulate gives each task its budget, unless it's asked for spikes" with scenarios {
  with_tool(() => {
    simulated = run_command("simulate kiln --frames 6")
    expect simulated.stderr == ""
    expect run_command("replay kiln -", input: "5")
      == CommandResult { ..simulated, stderr: missing_frames("-", 1, 6) }

    spiky = "simulate kiln --frames 40 --spike-every 10 --spike-up-to 1s"
    expect run_command(spiky).stdout.contains("shed log because")
    expect run_command(spiky) == run_command("{spiky} --seed 1")
    expect run_command(spiky) != run_command("{spiky} --seed 2")
  })
}

test "a spike is up to one minor frame, unless an option says otherwise" with scenarios {
  with_tool(() => {
    spiky = "simulate kiln --frames 40 --spike-every 2"
    expect run_command(spiky).stdout.contains("overran by")
    expect run_command(spiky) == run_command("{spiky} --spike-up-to 10ms")
  })
}

test "replay prints what the model does" (length: Length) with scenarios {
  case = any_case(length)
  with_tool(() => {
    write_file("s", case.schedule_text())
    write_file("t", case.trace_lines().join("\n"))
    expect_model_reports("replay s t", case)
  })
}

test "check finds the late tasks that the model does" (is_overbooked: Bool) with scenarios {
  case = if is_overbooked { any_overbooked_case() } else { any_case(0) }
  expected = case.model_not_ok_lines()
  with_tool(() => {
    write_file("s", case.schedule_text())
    result = run_command("check s")
    verdict = result.stdout.lines()[1 + case.frames.size..]
    if expected.is_empty() {
      expect result.exit_code == 0 and verdict.size == 1 and verdict[0].starts_with("ok: ")
    } else {
      expect result.exit_code == 1 and verdict.join("\n") == expected.join("\n")
    }
  })
}

test "comments, blank lines and line endings don't change a report" (length: Length)
    with scenarios {
  case = any_case(length)
  with_tool(() => {
    write_file("s", laid_out(case.schedule_text(), line_endings))
    write_file("t", laid_out(case.trace_lines().join("\n"), line_endings))
    expect_model_reports("replay s t", case)
  })
}

test "however a file's lines end, none is lost: the run is refused, or its report is right" (
  length: Length,
) with scenarios {
  case = any_case(length)
  odd_file = sim.one_of(["s", "t"])
  odd_endings = sim.one_of([["\r"], line_endings + ["\r"]])
  with_tool(() => {
    for (name, text) in [("s", case.schedule_text()), ("t", case.trace_lines().join("\n"))] {
      write_file(name, laid_out(text, if name == odd_file { odd_endings } else { line_endings }))
    }

    result = run_command("replay s t")
    if result.exit_code == 0 {
      expect unaligned(result.stdout) == case.model_report(false)
    } else {
      expect result.exit_code == 1 and result.stderr.contains("cyclic: {odd_file}:")
      expect case.model_report(false).starts_with(unaligned(result.stdout))
        and not result.stdout.contains("\n\n")
    }
  })
}

test "replay warns exactly when its summary counts frames that the trace didn't have" (
  length: Length,
  is_fast: Bool,
) with scenarios {
  rarity = sim.one_of([1, 2, 10, 200])
  var lines = List<Text>()
  for frame in 0..length {
    if frame < length - 1 and Sim.below(rarity) == 0 { continue }
    lines.push("{frame}{sim.one_of(["", " sense=1ms", " sense=25ms"])}")
  }

  input = laid_out(lines.join("\n"), line_endings)
  name = sim.one_of(["t", "-"])
  command = "replay kiln {name}{if is_fast { " --fast" } else { "" }}"
  with_tool(() => {
    write_file("t", input)
    result = run_command(command, input)
    expect result.exit_code == 0
    expect result.stdout.contains("\n\n{length.with_noun("frame", "frames")}, ")
    expect result.stderr
      == if lines.size < length { missing_frames(name, lines.size, length) } else { "" }

    // A mistake leaves no summary to warn of.
    write_file("t", input + "oops")
    refused = run_command(command, input: input + "oops")
    expect refused.exit_code == 1 and refused.stderr.lines().size == 1
    expect refused.stderr.ends_with("but got 'oops'\n")
  })
}

// Returns the time of each task that a plain report shows taking anything but its budget.
fn spikes_in(report: Str, case: Case) -> Map<(Int, Int), Int> {
  var spikes = Map<(Int, Int), Int>()
  for frame, line in report.lines()[..case.length] {
    ran = line.split(';').first_where(part => part.contains(" ran ")) else ""
    words = ran.words().list()
    for id, task in case.tasks {
      at = words.find(task.name) else continue
      took = micros.parse(words[at + 1].trim_suffix(",")) else panic("a time follows a name")
      if took != task.budget { spikes[(frame, id)] = took }
    }
  }

  spikes
}

// Where the spikes fall is up to the program, so the model is given the ones that it reports.
test "simulate prints what the model does" (length: Length, seed: Int) with scenarios {
  case = any_case(length)
  window = sim.one_of([1, 2, 3, 7, 20, 100])
  longest = max(any_time(case.minor, sim.one_of([4, 12, 39])), 1)
  options = "--spike-every {window} --spike-up-to {shown(longest)} --seed={seed}"
  command = "simulate s --frames {length} {options}"
  with_tool(() => {
    write_file("s", case.schedule_text())
    expect_model_reports("simulate s --frames {length}", Case { ..case, recorded: Map() })

    report = run_command(command).stdout
    spikes = spikes_in(report, case)
    expect_model_reports(command, Case { ..case, recorded: spikes })
    for (_, id), took in spikes { expect 1 <= took - case.tasks[id].budget <= longest }

    // Each window has one spike, unless it fell on an empty frame, on a shed task or past the end.
    for index, lines in report.lines()[..length].chunks(window).list() {
      count = spikes.keys().count(((frame, _)) => frame / window == index)
      may_miss = lines.size < window
        or lines.any(line => line.contains("ran nothing") or line.contains("; shed "))
      expect count == 1 or (count == 0 and may_miss)
    }
  })
}

test "simulate refuses options that make no sense" with scenarios {
  options = each(
    "",
    "--frames 0",
    "--frames 1 --spike-every 0",
    "--frames 1 --spike-up-to 1ms",
    "--frames 1 --spike-every 1 --spike-up-to 0ms",
    "--frames 1 --spike-every 1 --spike-up-to 5",
    "--frames 1 --spike-every 1 --spike-up-to 9223372036854775807us",
  )

  with_tool(() => {
    result = run_command("simulate kiln {options}")
    expect result.exit_code == 2 and result.stdout == ""
  })
}

test "the fast mode gives each quiet stretch one line" with scenarios {
  with_tool(() => {
    plain = run_command("replay kiln trace").stdout.lines().map(line => "{line}\n")
    stdout = "frames 0-2: nothing overran\n{plain[3..7].join("")}"
      + "frames 7-9: nothing overran\n{plain[10..].join("")}"
    expect run_command("replay kiln trace --fast")
      == CommandResult { stdout, stderr: missing_frames("trace", 3, 10) }
  })
}

test "the fast mode gets through the longest run at once" with scenarios {
  stdout = """
    frames 0-9223372036854775806: nothing overran

    9,223,372,036,854,775,807 frames, no overruns
    task     kind                      ran  shed  late
    sense    critical  9223372036854775807     0     0
    pid      critical  4611686018427387904     0     0
    safety   critical  2305843009213693952     0     0
    display  optional  4611686018427387904     0     0
    log      optional  4611686018427387903     0     0

    """
  with_tool(() => {
    expect run_command("simulate kiln --fast --frames {Int.max_value()}")
      == CommandResult { stdout }
  })
}

test "an overrun at the end of the longest run is placed and measured exactly" with scenarios {
  stdout = """
    frames 0-9223372036854775802: nothing overran
    frame 9223372036854775803 at 92233720368547758.03s: ran sense 2ms, log 17ms; overran by 9ms
    frame 9223372036854775804 at 92233720368547758.04s: started 9ms late; ran sense 2ms (1ms past its period), pid 4ms; shed display because frame 9223372036854775803 overran; overran by 5ms
    frame 9223372036854775805 at 92233720368547758.05s: started 5ms late; ran sense 2ms, safety 3ms; shed log because frame 9223372036854775803 overran; recovered
    frame 9223372036854775806: nothing overran

    9,223,372,036,854,775,807 frames, 2 overruns, the worst by 9ms, recovered
    task     kind                      ran  shed  late
    sense    critical  9223372036854775807     0     1
    pid      critical  4611686018427387904     0     0
    safety   critical  2305843009213693952     0     0
    display  optional  4611686018427387903     1     0
    log      optional  4611686018427387902     1     0

    """
  with_tool(() => {
    input = "9223372036854775803 log=17ms\n9223372036854775806"
    expect run_command("replay kiln - --fast", input)
      == CommandResult { stdout, stderr: missing_frames("-", 2, Int.max_value()) }
  })
}

test "a missing file or a wrong command line exits with 2" with scenarios {
  with_tool(() => {
    expect run_command("check x")
      == CommandResult { exit_code: 2, stderr: "cyclic: \"x\": no such file or folder\n" }
    expect run_command("replay kiln x") == run_command("check x")
    expect run_command("plan x") == run_command("check x")
    expect run_command("check").exit_code == 2
    expect run_command("--help").stdout.contains("usage")
  })
}

test "a reader that goes away ends the tool with 141" with scenarios {
  with_tool(() => {
    process = start_command("check kiln")
    process.close_output()
    expect process.wait_for_exit(1m) == 141
  })
}
