// The words of `check`'s overview and verdict, and of the warnings that every command gives.
import unicode
import ./lateness { WorstCase }
import ./micros
import ./schedule { Table, find_listed }

pub fn frames(table: Table) -> Text {
  var rows: List<List<Text>> = [["frame", "critical", "optional", "tasks"]]
  for position, frame in table.frames {
    critical = table.critical_load(frame)
    optional = table.full_load(frame) - critical
    names = frame.map(id => table.tasks[id].name).join(" ")
    rows.push(["{position}", micros.text(critical), micros.text(optional), names])
  }

  unicode.format_table(rows, [:right, :right, :right])
}

pub fn ok_line(table: Table) -> Text {
  count = table.frames.size.with_noun("minor frame", "minor frames")
  "ok: {count} of {micros.text(table.minor)}. "
    + "The critical budgets fit, and each critical task is listed once in each period.\n"
}

pub fn not_ok_line(name: Str, worst: WorstCase) -> Text {
  "not ok: {name} can finish {micros.text(worst.by)} past its period "
    + "when minor frame {worst.cause} uses its budgets\n"
}

pub fn warnings(table: Table) -> List<Text> {
  var found = List<Text>()
  for position, frame in table.frames {
    excess = table.full_load(frame) - table.minor
    if excess > 0 {
      found.push(
        "minor frame {position} overruns by {micros.text(excess)} if its tasks use their budgets"
      )
    }
  }

  is_listed = find_listed(table.frames, table.tasks.size)
  for id, task in table.tasks {
    if not is_listed[id] { found.push("{task.name} isn't in any frame") }
  }

  if table.frames.all(frame => table.critical_load(frame) == table.minor) {
    found.push("the critical budgets fill every frame, which leaves no time to recover in")
  }

  found
}
