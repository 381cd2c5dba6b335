// Tests of `cyclic plan`: the tables that it prints, why it refuses, and then generated drafts.
import server/scenarios { CommandResult, run_command, write_file }
import ./layout { laid_out, line_endings }
import ./main { with_tool }
import ./plan_model { any_draft, model_plan }

const no_time_to_recover =
  "cyclic: s: warning: the critical budgets fill every frame, which leaves no time to recover in\n"

// Expects the output to pass check with the same warnings, and to stay as it is if it's planned.
fn expect_plan(schedule: Str, stdout: Str, stderr: Str = "") {
  with_tool(() => {
    write_file("s", schedule)
    expect run_command("plan s") == CommandResult { stdout, stderr }
    write_file("s", stdout)
    expect run_command("plan s") == CommandResult { stdout, stderr }
    checked = run_command("check s")
    expect checked.exit_code == 0 and checked.stderr == stderr
  })
}

fn expect_no_plan(schedule: Str, messages: [Str]) {
  stderr = messages.map(message => "cyclic: s: {message}\n").join("")
  with_tool(() => {
    write_file("s", schedule)
    expect run_command("plan s") == CommandResult { exit_code: 1, stderr }
  })
}

test "plan adds the frame lines to a file that has none" with scenarios {
  schedule = """
    # A kiln controller.
    minor 10ms
    major 40ms

    task log     optional 4ms every 20ms
    task sense   critical 2ms every 10ms  # The thermocouple.
    task pid     critical 4ms every 20ms
    task safety  critical 3ms every 40ms
    task display optional 3ms

    """
  frames = "frame sense safety log\nframe sense pid display\nframe sense log\nframe sense pid\n"
  expect_plan(schedule, schedule + frames)
}

test "plan places new tasks around the kept ones" with scenarios {
  tasks = """
    minor 10ms
    major 40ms
    task sense critical 2ms every 10ms
    task pid   critical 4ms every 20ms
    task log   optional 3ms
    task fan   critical 1ms every 20ms
    task beep  optional 2ms
    """
  before = """
    frame  sense  pid   # as tested
    frame  log  sense   # the card is slow
    # The second half.
    frame  sense  pid
    frame  sense  log
    """
  after = """
    frame sense pid beep # as tested
    frame log sense fan # the card is slow
    # The second half.
    frame  sense  pid
    frame sense fan log
    """
  expect_plan("{tasks}\n{before}\n", "{tasks}\n{after}\n")
}

test "plan keeps a byte-order mark and a line that gains nothing, but ends lines with LF"
    with scenarios {
  kept = "\u{feff}  frame  pid   # as tested\n"
  rest = """
    minor 10ms
    major 20ms

    task pid critical 4ms every 20ms
    task log optional 3ms
    task fan critical 2ms every 20ms

    """
  draft = "{kept}  frame  log   # the card is slow\n{rest}".replace("\n", "\r\n")
  expect_plan(draft, "{kept}frame fan log # the card is slow\n{rest}")
}

test "plan finds an exact fit that the first choices would miss" with scenarios {
  schedule = """
    minor 12ms
    major 24ms
    task a critical 6ms every 24ms
    task b critical 6ms every 24ms
    task c critical 4ms every 24ms
    task d optional 4ms every 24ms
    task e critical 4ms every 24ms

    """
  expect_plan(schedule, "{schedule}frame a b\nframe c e d\n")
}

test "plan gives check's warnings for its result, and not for the draft" with scenarios {
  schedule = "minor 1s\nmajor 1s\ntask o optional 0us\ntask a critical 1s every 1s\n"
  expect_plan(schedule, "{schedule}frame a o\n", no_time_to_recover)
}

test "plan names the first task, in the order of choosing, that has no room" with scenarios {
  tasks = "task valve critical 5ms every 30ms\ntask pid critical 6ms every 20ms"
  expect_no_plan("minor 10ms\nmajor 60ms\n{tasks}\ntask log optional 1ms\n", [
    "no room for valve at even spacing",
  ])
}

test "plan finds that a task is too long to fit beside one in every frame" with scenarios {
  var schedule = "minor 10ms\nmajor 1s\ntask sense critical 2ms every 10ms\n"
  for n in 0..24 { schedule.add("task t{n} critical 1ms every 100ms\n") }
  expect_no_plan("{schedule}task flush optional 8.5ms\n", ["no room for flush at even spacing"])
}

test "plan says how much the tasks need, if that's too much" with scenarios {
  schedule = """
    minor 10ms
    major 40ms
    task sense critical 6ms every 10ms
    task pid critical 4ms every 20ms
    task log optional 4ms every 20ms
    task flush optional 5ms

    """
  expect_no_plan(schedule, ["the tasks need 45ms of each 40ms major frame"])
  expect_no_plan(schedule + "frame flush\nframe\nframe flush\nframe", [
    "the tasks need 50ms of each 40ms major frame",
  ])
}

test "plan reports mistakes and broken periods ahead of anything else" with scenarios {
  expect_no_plan("minor 1s\nmajor 3s\nframe", ["the major frame needs 3 frame lines, but has 1"])
  expect_no_plan("minor 1us\nmajor 1s\ntask a optional 1s every 3us", [
    "the period of a doesn't divide the major frame",
  ])

  tasks = "task a critical 2s every 1s\ntask b critical 1s every 3s\ntask c critical 1s every 1s"
  expect_no_plan("minor 1s\nmajor 2s\n{tasks}\nframe a\nframe", [
    "a has to be listed once in minor frame 1, but is listed 0 times",
    "the period of b doesn't divide the major frame",
  ])
}

test "plan refuses too many frames without laying them out" with scenarios {
  count = each(100_001, Int.max_value())
  expect_no_plan("minor 1us\nmajor {count}us\ntask a optional 1s every 1us", [
    "too many frames: the major frame has {count.with_commas()}, and plan takes up to 100,000",
  ])
}

test "plan refuses one frame too many, though the tasks would fit" with scenarios {
  expect_no_plan("minor 10ms\nmajor 1000.01s\ntask sense critical 2ms every 10ms\n", [
    "too many frames: the major frame has 100,001, and plan takes up to 100,000",
  ])
}

test "plan names the lowest overfull frame, whichever kind of task fills it" with scenarios {
  tasks = "task a {each("critical", "optional")} 1.1s every 4s\ntask b critical 9s every 4s"
  expect_no_plan("minor 1s\nmajor 4s\n{tasks}\nframe\nframe\nframe a\nframe b", [
    "minor frame 2 is already overfull",
  ])
}

test "plan names an overfull frame, and not the task that's left to place" with scenarios {
  schedule = """
    minor 10ms
    major 40ms
    task pid critical 4ms every 40ms
    task log optional 7ms
    task dump optional 11ms
    task fan critical 1ms every 20ms
    frame log
    frame pid log
    frame
    frame dump
    """
  expect_no_plan(schedule, ["minor frame 1 is already overfull"])
}

test "plan's sums of the longest times don't overflow" with scenarios {
  longest = "{Int.max_value()}us"
  tasks = "task a optional {longest} every 1us\ntask b optional {longest}"
  expect_no_plan("minor 1us\nmajor 3us\n{tasks}", [
    "the tasks need 36893488147419.103228s of each 3us major frame",
  ])

  schedule = "minor {longest}\nmajor {longest}\ntask a optional {longest}\n"
  expect_plan(schedule, "{schedule}frame a\n")
}

test "plan prints what the model does" (has_frame_lines: Bool) with scenarios {
  draft = any_draft()
  var text = draft.schedule_text()
  if not has_frame_lines and draft.frames.all(frame => frame.is_empty()) {
    text = text.replace("frame \n", "")
  }

  match model_plan(draft) {
    :refused(message) => expect_no_plan(text, [message])
    :planned(planned) => {
      // The model's empty frame lines end with a space, which one that plan adds doesn't have.
      var expected = planned.schedule_text()
      if not text.contains("frame") { expected = expected.replace("frame \n", "frame\n") }
      is_full = planned.frames.all(frame => {
        frame.sum(id => if planned.tasks[id].is_critical { planned.tasks[id].budget } else { 0 })
          == planned.minor
      })

      expect_plan(text, expected, if is_full { no_time_to_recover } else { "" })
    }
  }
}

test "however a file is laid out, plan keeps its lines, and its output is final" (seed: u8)
    with scenarios {
  draft = any_draft()
  :planned(planned) = model_plan(draft) else return
  mark = if seed % 2 == 0 { "\u{feff}" } else { "" }
  text = mark + laid_out(draft.schedule_text(), line_endings)
  with_tool(() => {
    write_file("s", text)
    result = run_command("plan s")
    expect result.exit_code == 0 and not result.stdout.contains("\r\n")
    printed = result.stdout.split('\n').list()
    for at, line in text.split('\n').list() {
      expect printed[at].cut('#').1?.trim() == line.cut('#').1?.trim()
      if not line.trim().starts_with("frame") { expect printed[at].trim() == line.trim() }
    }

    write_file("s", result.stdout)
    expect run_command("plan s") == result
    write_file("model", planned.schedule_text())
    expect run_command("check s").stdout == run_command("check model").stdout
    expect run_command("simulate s --frames 24").stdout.contains("24 frames, no overruns")
  })
}
