// Tests of `cyclic simulate`. Those of what a late frame sheds are in src/shedding.tests.
import sim
import server/scenarios { CommandResult, run_command, write_file }
import ./main { kiln, with_tool }
import ./micros
import ./model { Case, any_case, any_time, shown }
import ./reports { Length, expect_model_reports, expect_simulation, missing_frames }

test "simulate gives each task its budget, unless it's asked for spikes" with scenarios {
  with_tool(() => {
    simulated = run_command("simulate kiln --frames 6")
    expect simulated.stderr == ""
    expect run_command("replay kiln -", input: "5")
      == CommandResult { ..simulated, stderr: missing_frames("-", 1, 6) }

    spiky = "simulate kiln --frames 40 --spike-every 10 --spike-up-to 1s"
    expect run_command(spiky).stdout.contains("shed log because")
    expect run_command(spiky) == run_command("{spiky} --seed 1")
    expect run_command(spiky) != run_command("{spiky} --seed 2")
  })
}

test "a spike is up to one minor frame, unless an option says otherwise" with scenarios {
  with_tool(() => {
    spiky = "simulate kiln --frames 40 --spike-every 2"
    expect run_command(spiky).stdout.contains("overran by")
    expect run_command(spiky) == run_command("{spiky} --spike-up-to 10ms")
  })
}

test "the fast mode gets through the longest run at once" with scenarios {
  report = """
    frames 0-9223372036854775806: nothing overran

    9,223,372,036,854,775,807 frames, no overruns
    task     kind                      ran  shed  late
    sense    critical  9223372036854775807     0     0
    pid      critical  4611686018427387904     0     0
    safety   critical  2305843009213693952     0     0
    display  optional  4611686018427387904     0     0
    log      optional  4611686018427387903     0     0
    """
  expect_simulation(kiln, "--fast --frames {Int.max_value()}", report)
}

test "simulate refuses options that make no sense" with scenarios {
  options = each(
    "",
    "--frames 0",
    "--frames 1 --spike-every 0",
    "--frames 1 --spike-up-to 1ms",
    "--frames 1 --spike-every 1 --spike-up-to 0ms",
    "--frames 1 --spike-every 1 --spike-up-to 5",
    "--frames 1 --spike-every 1 --spike-up-to 9223372036854775807us",
  )

  with_tool(() => {
    result = run_command("simulate kiln {options}")
    expect result.exit_code == 2 and result.stdout == ""
  })
}

// Returns the time of each task that a plain report shows taking anything but its budget.
fn spikes_in(report: Str, case: Case) -> Map<(Int, Int), Int> {
  var spikes = Map<(Int, Int), Int>()
  for frame, line in report.lines()[..case.length] {
    ran = line.split(';').first_where(part => part.contains(" ran ")) else ""
    words = ran.words().list()
    for id, task in case.tasks {
      at = words.find(task.name) else continue
      took = micros.parse(words[at + 1].trim_suffix(",")) else panic("a time follows a name")
      if took != task.budget { spikes[(frame, id)] = took }
    }
  }

  spikes
}

// Where the spikes fall is up to the program, so the model is given the ones that it reports.
test "simulate prints what the model does" (length: Length, seed: Int) with scenarios {
  case = any_case(length)
  window = sim.one_of([1, 2, 3, 7, 20, 100])
  longest = max(any_time(case.minor, sim.one_of([4, 12, 39])), 1)
  options = "--spike-every {window} --spike-up-to {shown(longest)} --seed={seed}"
  command = "simulate s --frames {length} {options}"
  with_tool(() => {
    write_file("s", case.schedule_text())
    expect_model_reports("simulate s --frames {length}", Case { ..case, recorded: Map() })

    report = run_command(command).stdout
    spikes = spikes_in(report, case)
    expect_model_reports(command, Case { ..case, recorded: spikes })
    for (_, id), took in spikes { expect 1 <= took - case.tasks[id].budget <= longest }

    // Each window has one spike, unless it fell on an empty frame, on a shed task or past the end.
    for index, lines in report.lines()[..length].chunks(window).list() {
      count = spikes.keys().count(((frame, _)) => frame / window == index)
      may_miss = lines.size < window
        or lines.any(line => line.contains("ran nothing") or line.contains("; shed "))
      expect count == 1 or (count == 0 and may_miss)
    }
  })
}
