// Compares the whole of what `replay` or `simulate` prints with what it should.
import server/scenarios { CommandResult, run_command, write_file }
import ./main { with_tool }
import ./model { Case, unaligned }

// The length of a generated run, in frames.
pub type Length = Int where 1 <= it <= 60

// What every command says of an overbooked frame, in the schedule file "s".
pub fn overbooked(frame: Int, by: Str) -> Text {
  "cyclic: s: warning: minor frame {frame} overruns by {by} if its tasks use their budgets\n"
}

// What replay says of a trace that has only some of its run's frames.
pub fn missing_frames(trace_name: Str, recorded: Int, frames: Int) -> Text {
  "cyclic: {trace_name}: warning: the trace has only {recorded.with_commas()} of the run's "
    + "{frames.with_commas()} frames, and the rest took their budgets\n"
}

// Expects this report, and these warnings of the table, which check has to give too.
pub fn expect_simulation(schedule: Str, options: Str, report: Str, warnings: Str = "") {
  with_tool(() => {
    write_file("s", schedule)
    expect run_command("check s").stderr == warnings
    expect run_command("simulate s {options}")
      == CommandResult { stdout: "{report}\n", stderr: warnings }
  })
}

// The same for a trace, both in a file and on standard input. If the trace leaves frames out, the
// warning of that has to come last.
pub fn expect_replay(
  schedule: Str,
  trace: Str,
  report: Str,
  is_fast: Bool = false,
  warnings: Str = "",
) {
  recorded = trace.lines().filter_map(line => line.words().first()?.to_int())
  frames = 1 + (recorded.last() else panic("the trace has a frame"))
  with_tool(() => {
    write_file("s", schedule)
    write_file("t", trace)
    expect run_command("check s").stderr == warnings
    for name in ["t", "-"] {
      missing = if recorded.size < frames {
        missing_frames(name, recorded.size, frames)
      } else {
        ""
      }

      expect run_command("replay s {name}{if is_fast { " --fast" } else { "" }}", input: trace)
        == CommandResult { stdout: "{report}\n", stderr: "{warnings}{missing}" }
    }
  })
}

// Runs a command in both modes, and compares each report with the model's.
pub fn expect_model_reports(command: Str, case: Case) {
  for is_fast in [false, true] {
    result = run_command(if is_fast { "{command} --fast" } else { "{command}" })
    expect result.exit_code == 0
    expect unaligned(result.stdout) == case.model_report(is_fast)
  }
}
