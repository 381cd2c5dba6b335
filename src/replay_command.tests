// Tests of `cyclic replay`. Those of what a late frame sheds are in src/shedding.tests.
import sim
import server/scenarios { CommandResult, run_command, write_file }
import ./layout { laid_out, line_endings }
import ./main { kiln, sense_and_log, with_tool }
import ./model { any_case, unaligned }
import ./reports { Length, expect_model_reports, expect_replay, missing_frames }

const kiln_trace: Str = embed "../examples/kiln.trace"

const one_frame = """
  minor 10ms
  major 10ms
  task a critical 2ms every 10ms
  task o optional 3ms
  frame a o
  """

// The report.

test "replay reports what ran, what was shed and why" with scenarios {
  report = """
    frame 0 at 0us: ran sense 1.9ms, pid 3.75ms, display 2.6ms
    frame 1 at 10ms: ran sense 2ms, safety 3ms, log 4ms
    frame 2 at 20ms: ran sense 2ms, pid 4ms, display 3ms
    frame 3 at 30ms: ran sense 2ms, log 21ms; overran by 13ms
    frame 4 at 40ms: started 13ms late; ran sense 2ms (5ms past its period), pid 4ms; shed display because frame 3 overran; overran by 9ms
    frame 5 at 50ms: started 9ms late; ran sense 2ms (1ms past its period), safety 3ms; shed log because frame 3 overran; overran by 4ms
    frame 6 at 60ms: started 4ms late; ran sense 2ms, pid 4ms; shed display because frame 3 overran; recovered
    frame 7 at 70ms: ran sense 2ms, log 4ms
    frame 8 at 80ms: ran sense 2ms, pid 4ms, display 3ms
    frame 9 at 90ms: ran sense 2ms, safety 3ms, log 4ms

    10 frames, 3 overruns, the worst by 13ms, recovered
    task     kind      ran  shed  late
    sense    critical   10     0     2
    pid      critical    5     0     0
    safety   critical    3     0     0
    display  optional    3     2     0
    log      optional    4     1     0
    """
  expect_replay(kiln, kiln_trace, report)
}

test "the fast mode gives each quiet stretch one line" with scenarios {
  report = """
    frames 0-2: nothing overran
    frame 3 at 30ms: ran sense 2ms, log 21ms; overran by 13ms
    frame 4 at 40ms: started 13ms late; ran sense 2ms (5ms past its period), pid 4ms; shed display because frame 3 overran; overran by 9ms
    frame 5 at 50ms: started 9ms late; ran sense 2ms (1ms past its period), safety 3ms; shed log because frame 3 overran; overran by 4ms
    frame 6 at 60ms: started 4ms late; ran sense 2ms, pid 4ms; shed display because frame 3 overran; recovered
    frames 7-9: nothing overran

    10 frames, 3 overruns, the worst by 13ms, recovered
    task     kind      ran  shed  late
    sense    critical   10     0     2
    pid      critical    5     0     0
    safety   critical    3     0     0
    display  optional    3     2     0
    log      optional    4     1     0
    """
  expect_replay(kiln, kiln_trace, report, is_fast: true)
}

test "a frame may run nothing, and a task that's in no frame is still summed up" with scenarios {
  schedule = """
    minor 10ms
    major 30ms
    task pump critical 3ms every 30ms
    task log optional 6ms
    task spare optional 1ms
    frame pump
    frame
    frame log
    """
  report = """
    frame 0 at 0us: ran pump 27ms; overran by 17ms
    frame 1 at 10ms: started 17ms late; ran nothing; overran by 7ms
    frame 2 at 20ms: started 7ms late; ran nothing; shed log because frame 0 overran; recovered
    frame 3 at 30ms: ran pump 3ms

    4 frames, 2 overruns, the worst by 17ms, recovered
    task   kind      ran  shed  late
    pump   critical    2     0     0
    log    optional    0     1     0
    spare  optional    0     0     0
    """
  warnings = "cyclic: s: warning: spare isn't in any frame\n"
  expect_replay(schedule, "0 pump=27ms\n1\n2\n3\n", report, warnings: warnings)
}

test "the summary covers a trace that ends late" with scenarios {
  with_tool(() => {
    expect run_command("replay kiln -", input: "0 pid=6ms").stdout
      .contains("\n1 frame, 1 overrun, the worst by 1ms, still 1ms late\n")
  })
}

test "an overrun at the end of the longest run is placed and measured exactly" with scenarios {
  report = """
    frames 0-9223372036854775802: nothing overran
    frame 9223372036854775803 at 92233720368547758.03s: ran sense 2ms, log 17ms; overran by 9ms
    frame 9223372036854775804 at 92233720368547758.04s: started 9ms late; ran sense 2ms (1ms past its period), pid 4ms; shed display because frame 9223372036854775803 overran; overran by 5ms
    frame 9223372036854775805 at 92233720368547758.05s: started 5ms late; ran sense 2ms, safety 3ms; shed log because frame 9223372036854775803 overran; recovered
    frame 9223372036854775806: nothing overran

    9,223,372,036,854,775,807 frames, 2 overruns, the worst by 9ms, recovered
    task     kind                      ran  shed  late
    sense    critical  9223372036854775807     0     1
    pid      critical  4611686018427387904     0     0
    safety   critical  2305843009213693952     0     0
    display  optional  4611686018427387903     1     0
    log      optional  4611686018427387902     1     0
    """
  trace = "9223372036854775803 log=17ms\n9223372036854775806"
  expect_replay(kiln, trace, report, is_fast: true)
}

test "replay prints what the model does" (length: Length) with scenarios {
  case = any_case(length)
  with_tool(() => {
    write_file("s", case.schedule_text())
    write_file("t", case.trace_lines().join("\n"))
    expect_model_reports("replay s t", case)
  })
}

// Reading a trace.

test "a frame's number alone is a frame line" with scenarios {
  trace = "# recorder started\n0\n"
  summary = """
    1 frame, no overruns
    task  kind      ran  shed  late
    a     critical    1     0     0
    o     optional    1     0     0
    """
  expect_replay(one_frame, trace, "frame 0 at 0us: ran a 2ms, o 3ms\n\n{summary}")
  expect_replay(one_frame, trace, "frame 0: nothing overran\n\n{summary}", is_fast: true)
}

test "a trace that has no frame line is a mistake" with scenarios {
  input = each("", "# recorder started\n\n", " \t\r\n#0", "\u{feff}")
  name = each("t", "-")
  mode = each("", " --fast")
  with_tool(() => {
    write_file("s", one_frame)
    write_file("t", input)
    expect run_command("replay s {name}{mode}", input)
      == CommandResult { exit_code: 1, stderr: "cyclic: {name}: the trace has no frames\n" }
  })
}

test "a mistake in a trace ends the report there, with no summary" with scenarios {
  with_tool(() => {
    expect run_command("replay kiln -", input: "0\n1 pid=1ms\n2") == CommandResult {
      exit_code: 1,
      stdout: "frame 0 at 0us: ran sense 2ms, pid 4ms, display 3ms\n",
      stderr: "cyclic: -:2: pid isn't scheduled in frame 1\n",
    }
  })
}

test "a repeated frame is a mistake, and its line's number counts the comments" with scenarios {
  input = "# the recorder repeated a line\n1 log=9ms\n2\n2\n3\n"
  stdout = """
    frame 0 at 0us: ran sense 2ms, pid 4ms, display 3ms
    frame 1 at 10ms: ran sense 2ms, safety 3ms, log 9ms; overran by 4ms
    frame 2 at 20ms: started 4ms late; ran sense 2ms, pid 4ms; shed display because frame 1 overran; recovered

    """
  stderr = "cyclic: -:4: frame 2 can't come after frame 2\n"
  with_tool(() => {
    expect run_command("replay kiln -", input) == CommandResult { exit_code: 1, stdout, stderr }
  })
}

test "a trace whose lines end with CR alone is refused, and not taken for one comment"
    with scenarios {
  with_tool(() => {
    expect run_command("replay kiln -", input: kiln_trace.replace("\n", "\r")) == CommandResult {
      exit_code: 1,
      stderr: "cyclic: -:1: a line has to end with LF or CR LF, and not with CR alone\n",
    }
  })
}

test "comments, blank lines and line endings don't change a report" (length: Length)
    with scenarios {
  case = any_case(length)
  with_tool(() => {
    write_file("s", laid_out(case.schedule_text(), line_endings))
    write_file("t", laid_out(case.trace_lines().join("\n"), line_endings))
    expect_model_reports("replay s t", case)
  })
}

test "however a file's lines end, none is lost: the run is refused, or its report is right" (
  length: Length,
) with scenarios {
  case = any_case(length)
  odd_file = sim.one_of(["s", "t"])
  odd_endings = sim.one_of([["\r"], line_endings + ["\r"]])
  with_tool(() => {
    for (name, text) in [("s", case.schedule_text()), ("t", case.trace_lines().join("\n"))] {
      write_file(name, laid_out(text, if name == odd_file { odd_endings } else { line_endings }))
    }

    result = run_command("replay s t")
    if result.exit_code == 0 {
      expect unaligned(result.stdout) == case.model_report(false)
    } else {
      expect result.exit_code == 1 and result.stderr.contains("cyclic: {odd_file}:")
      expect case.model_report(false).starts_with(unaligned(result.stdout))
        and not result.stdout.contains("\n\n")
    }
  })
}

// The warning of missing frames.

test "replay warns of a trace that has lost its lines" with scenarios {
  trace = "0 sense=1ms\n1000 sense=1ms\n"
  report = """
    frames 0-1000: nothing overran

    1,001 frames, no overruns
    task   kind       ran  shed  late
    sense  critical  1001     0     0
    log    optional  1001     0     0
    """
  expect_replay(sense_and_log, trace, report, is_fast: true)

  stderr = "cyclic: rig.trace: warning: the trace has only 2 of the run's 1,001 frames, "
    + "and the rest took their budgets\n"
  with_tool(() => {
    write_file("s", sense_and_log)
    write_file("rig.trace", trace)
    expect run_command("replay s rig.trace --fast").stderr == stderr
  })
}

test "replay warns of frames before the trace's first, and counts no comment or blank line"
    with scenarios {
  trace = "# the recorder started late\n\n2\n"
  report = """
    frame 0 at 0us: ran sense 2ms, log 4ms
    frame 1 at 10ms: ran sense 2ms, log 4ms
    frame 2 at 20ms: ran sense 2ms, log 4ms

    3 frames, no overruns
    task   kind      ran  shed  late
    sense  critical    3     0     0
    log    optional    3     0     0
    """
  expect_replay(sense_and_log, trace, report)

  stderr = "cyclic: -: warning: the trace has only 1 of the run's 3 frames, "
    + "and the rest took their budgets\n"
  with_tool(() => {
    write_file("s", sense_and_log)
    expect run_command("replay s -", input: trace).stderr == stderr
  })
}

test "replay warns exactly when its summary counts frames that the trace didn't have" (
  length: Length,
  is_fast: Bool,
) with scenarios {
  rarity = sim.one_of([1, 2, 10, 200])
  var lines = List<Text>()
  for frame in 0..length {
    if frame < length - 1 and Sim.below(rarity) == 0 { continue }
    lines.push("{frame}{sim.one_of(["", " sense=1ms", " sense=25ms"])}")
  }

  input = laid_out(lines.join("\n"), line_endings)
  name = sim.one_of(["t", "-"])
  command = "replay kiln {name}{if is_fast { " --fast" } else { "" }}"
  with_tool(() => {
    write_file("t", input)
    result = run_command(command, input)
    expect result.exit_code == 0
    expect result.stdout.contains("\n\n{length.with_noun("frame", "frames")}, ")
    expect result.stderr
      == if lines.size < length { missing_frames(name, lines.size, length) } else { "" }

    // A mistake leaves no summary to warn of.
    write_file("t", input + "oops")
    refused = run_command(command, input: input + "oops")
    expect refused.exit_code == 1 and refused.stderr.lines().size == 1
    expect refused.stderr.ends_with("but got 'oops'\n")
  })
}
