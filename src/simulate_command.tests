// Tests of `cyclic simulate`. Those of what a late frame sheds are in src/shedding.tests.
import sim
import server/scenarios { CommandResult, run_command, write_file }
import ./main { kiln, with_tool }
import ./micros
import ./model { Case, any_case, any_time, shown }
import ./reports { Length, expect_model_reports, expect_simulation, missing_frames }

test "simulate gives each task its budget, unless it's asked for spikes" with scenarios {
  with_tool(() => {
    simulated = run_command("simulate kiln --frames 6")
    expect simulated.stderr == ""
    expect run_command("replay kiln -", input: "5")
      == CommandResult { ..simulated, stderr: missing_frames("-", 1, 6) }

    spiky = "simulate kiln --frames 40 --spike-every 10 --spike-up-to 1s"
    expect run_command(spiky).stdout.contains("shed log because")
    expect run_command(spiky) == run_command("{spiky} --seed 1")
    expect run_command(spiky) != run_command("{spiky} --seed 2")
  })
}

test "a spike is up to one minor frame, unless an option says otherwise" with scenarios {
  with_tool(() => {
    spiky = "simulate kiln --frames 40 --spike-every 2"
    expect run_command(spiky).stdout.contains("overran by")
    expect run_command(spiky) == run_command("{spiky} --spike-up-to 10ms")
  })
}

test "a seed always gives the same spikes" with scenarios {
  report = """
    frames 0-6: nothing overran
    frame 7 at 70ms: ran sense 22.991ms (12.991ms past its period), log 4ms; overran by 16.991ms
    frame 8 at 80ms: started 16.991ms late; ran sense 2ms (8.991ms past its period), pid 4ms (2.991ms past its period); shed display because frame 7 overran; overran by 12.991ms
    frame 9 at 90ms: started 12.991ms late; ran sense 2ms (4.991ms past its period), safety 3ms; shed log because frame 7 overran; overran by 7.991ms
    frame 10 at 100ms: started 7.991ms late; ran sense 2ms, pid 4ms; shed display because frame 7 overran; overran by 3.991ms
    frame 11 at 110ms: started 3.991ms late; ran sense 2ms, log 4ms; recovered
    frames 12-18: nothing overran
    frame 19 at 190ms: ran sense 2ms, log 25.82ms; overran by 17.82ms
    frame 20 at 200ms: started 17.82ms late; ran sense 12.093ms (19.913ms past its period), pid 4ms (13.913ms past its period); shed display because frame 19 overran; overran by 23.913ms
    frame 21 at 210ms: started 23.913ms late; ran sense 2ms (15.913ms past its period), safety 3ms; shed log because frame 19 overran; overran by 18.913ms
    frame 22 at 220ms: started 18.913ms late; ran sense 2ms (10.913ms past its period), pid 4ms (4.913ms past its period); shed display because frame 19 overran; overran by 14.913ms
    frame 23 at 230ms: started 14.913ms late; ran sense 2ms (6.913ms past its period); shed log because frame 19 overran; overran by 6.913ms
    frame 24 at 240ms: started 6.913ms late; ran sense 2ms, pid 4ms; shed display because frame 19 overran; overran by 2.913ms
    frame 25 at 250ms: started 2.913ms late; ran sense 2ms, safety 3ms; shed log because frame 19 overran; recovered
    frames 26-29: nothing overran

    30 frames, 10 overruns, the worst by 23.913ms, recovered
    task     kind      ran  shed  late
    sense    critical   30     0     7
    pid      critical   15     0     3
    safety   critical    8     0     0
    display  optional   10     5     0
    log      optional   11     4     0
    """
  options = "--frames 30 --spike-every 10 --spike-up-to 25ms --seed 7 --fast"
  expect_simulation(kiln, options, report)
}

test "the fast mode gets through the longest run at once" with scenarios {
  report = """
    frames 0-9223372036854775806: nothing overran

    9,223,372,036,854,775,807 frames, no overruns
    task     kind                      ran  shed  late
    sense    critical  9223372036854775807     0     0
    pid      critical  4611686018427387904     0     0
    safety   critical  2305843009213693952     0     0
    display  optional  4611686018427387904     0     0
    log      optional  4611686018427387903     0     0
    """
  expect_simulation(kiln, "--fast --frames {Int.max_value()}", report)
}

test "simulate refuses a table whose critical budgets are a microsecond too long" with scenarios {
  schedule = """
    minor 10ms
    major 20ms
    task sense critical 2ms every 10ms
    task pid critical 8.001ms every 20ms
    frame sense
    frame sense pid
    """
  stderr = "cyclic: s: minor frame 1 has 10.001ms of critical budgets, but lasts 10ms\n"
  with_tool(() => {
    write_file("s", schedule)
    expect run_command("simulate s --frames 4") == CommandResult { exit_code: 1, stderr }
  })
}

test "simulate refuses options that make no sense" with scenarios {
  options = each(
    "",
    "--frames 0",
    "--frames 1 --spike-every 0",
    "--frames 1 --spike-up-to 1ms",
    "--frames 1 --spike-every 1 --spike-up-to 0ms",
    "--frames 1 --spike-every 1 --spike-up-to 5",
    "--frames 1 --spike-every 1 --spike-up-to 9223372036854775807us",
  )

  with_tool(() => {
    result = run_command("simulate kiln {options}")
    expect result.exit_code == 2 and result.stdout == ""
  })
}

test "simulate says that a spike's length is no use without spikes" with scenarios {
  with_tool(() => {
    result = run_command("simulate kiln --frames 10 --spike-up-to 5ms")
    expect result.exit_code == 2 and result.stdout == ""
    expect result.stderr.contains("--spike-up-to needs --spike-every")
  })
}

// Returns the time of each task that a plain report shows taking anything but its budget.
fn spikes_in(report: Str, case: Case) -> Map<(Int, Int), Int> {
  var spikes = Map<(Int, Int), Int>()
  for frame, line in report.lines()[..case.length] {
    ran = line.split(';').first_where(part => part.contains(" ran ")) else ""
    words = ran.words().list()
    for id, task in case.tasks {
      at = words.find(task.name) else continue
      took = micros.parse(words[at + 1].trim_suffix(",")) else panic("a time follows a name")
      if took != task.budget { spikes[(frame, id)] = took }
    }
  }

  spikes
}

// Where the spikes fall is up to the program, so the model is given the ones that it reports.
test "simulate prints what the model does" (length: Length, seed: Int) with scenarios {
  case = any_case(length)
  window = sim.one_of([1, 2, 3, 7, 20, 100])
  longest = max(any_time(case.minor, sim.one_of([4, 12, 39])), 1)
  options = "--spike-every {window} --spike-up-to {shown(longest)} --seed={seed}"
  command = "simulate s --frames {length} {options}"
  with_tool(() => {
    write_file("s", case.schedule_text())
    expect_model_reports("simulate s --frames {length}", Case { ..case, recorded: Map() })

    report = run_command(command).stdout
    spikes = spikes_in(report, case)
    expect_model_reports(command, Case { ..case, recorded: spikes })
    for (_, id), took in spikes { expect 1 <= took - case.tasks[id].budget <= longest }

    // Each window has one spike, unless it fell on an empty frame, on a shed task or past the end.
    for index, lines in report.lines()[..length].chunks(window).list() {
      count = spikes.keys().count(((frame, _)) => frame / window == index)
      may_miss = lines.size < window
        or lines.any(line => line.contains("ran nothing") or line.contains("; shed "))
      expect count == 1 or (count == 0 and may_miss)
    }
  })
}
