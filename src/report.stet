// The words of a run's report.
import unicode
import ./dispatcher { Dispatcher, Frame, Outcome }
import ./micros
import ./schedule { Count, Table }

// Appends one line for the frames from `first` up to but not including `end`, if there are any.
pub fn write_quiet(edit out: Text, first: Count, end: Count) {
  if first == end { return }
  if first + 1 == end { out.add("frame {first}") } else { out.add("frames {first}-{end - 1}") }
  out.add(": nothing overran\n")
}

// Appends the line for the frame that has just been dispatched.
pub fn write_frame(edit out: Text, state: Dispatcher, frame: Frame, buffer: [Outcome]) {
  table = state.schedule.table
  outcomes = buffer[..table.tasks_in(frame.number).size]

  out.add("frame {frame.number} at ")
  micros.write(edit out, i128(frame.number) * table.minor)
  out.add(": ")
  if frame.delay > 0 {
    out.add("started ")
    micros.write(edit out, frame.delay)
    out.add(" late; ")
  }

  write_ran(edit out, table, outcomes)
  write_shed(edit out, table, outcomes, state.cause)
  if frame.overrun > 0 {
    out.add("; overran by ")
    micros.write(edit out, frame.overrun)
  } else if frame.delay > 0 {
    out.add("; recovered")
  }

  out.push('\n')
}

fn write_ran(edit out: Text, table: Table, outcomes: [Outcome]) {
  var is_first = true
  for outcome in outcomes {
    :ran(took, late_by) = outcome.fate else continue
    out.add(if is_first { "ran " } else { ", " })
    is_first = false
    out.add("{table.tasks[outcome.task].name} ")
    micros.write(edit out, took)
    if late_by > 0 {
      out.add(" (")
      micros.write(edit out, late_by)
      out.add(" past its period)")
    }
  }

  if is_first { out.add("ran nothing") }
}

fn write_shed(edit out: Text, table: Table, outcomes: [Outcome], cause: Count) {
  var is_first = true
  for outcome in outcomes {
    if outcome.fate is not :shed { continue }
    out.add(if is_first { "; shed " } else { ", " })
    is_first = false
    out.add(table.tasks[outcome.task].name)
  }

  if not is_first { out.add(" because frame {cause} overran") }
}

pub fn summary(state: Dispatcher) -> Text {
  var out = "\n{state.frame.with_noun("frame", "frames")}, "
  if state.overruns == 0 {
    out.add("no overruns\n")
  } else {
    overruns = state.overruns.with_noun("overrun", "overruns")
    ending = if state.delay > 0 { "still {micros.text(state.delay)} late" } else { "recovered" }

    out.add("{overruns}, the worst by {micros.text(state.worst_overrun)}, {ending}\n")
  }

  table = state.schedule.table
  ran = state.times_ran()
  var rows: List<List<Text>> = [["task", "kind", "ran", "shed", "late"]]
  for id, task in table.tasks {
    tally = state.tallies[id]
    kind = if task.kind is :optional(_) { "optional" } else { "critical" }
    rows.push([task.name, kind, "{ran[id]}", "{tally.shed}", "{tally.late}"])
  }

  out + unicode.format_table(rows, [:left, :left, :right, :right, :right])
}
